// Names many units by a few places, as /bail:2-48/cup:1-4 names 188 cups. Every step is numbered,
// so that a place names the same units whatever the catalog or the upgrades become.
import ./names { Number }
import ./unit_path

// A place with `count` units, all of which go with one part number.
pub data Group { number: Number, count: Int, place: Text }

// Units whose paths are the same as far as `outer`. The steps in `inner` go on from there.
data Block { number: Number, count: Int, outer: Str, inner: Text }

// Like blocks, side by side in one position of the unit at `outer`.
data Run { block: Block, position: Str, first: Int, last: Int }

// Takes each unit's number and path, in the order of the paths, and keeps that order.
pub fn group(units: [(Number, Str)]) -> List<Group> {
  var blocks = units.map(((number, path)) => Block { number, count: 1, outer: path, inner: "" })
  while blocks.any(block => block.outer != "/") {
    found = runs(blocks)
    blocks = []
    for run in take found { blocks.push(run.joined()) }
  }

  blocks.map(Block { number, count, inner, .. } => {
    Group { number, count, place: if inner.is_empty() { "/" } else { inner } }
  })
}

// Goes one step toward the top of the machine. A block that's already there has no position.
fn runs(take blocks: List<Block>) -> List<Run> {
  var found = List<Run>(), latest = Map<(Number, Str, Str, Text), Int>()
  for block in take blocks {
    (outer, position, index) = unit_path.split_last(block.outer) else {
      found.push(Run { block, position: "", first: 0, last: 0 })
      continue
    }

    edit at = latest.get_or_insert((block.number, outer, position, block.inner), found.size)
    if at < found.size and found[at].last + 1 == index {
      found[at].last = index
      found[at].block.count += block.count
    } else {
      at = found.size
      found.push(Run { block: Block { ..block, outer }, position, first: index, last: index })
    }
  }

  found
}

fn Run.joined(take self) -> Block {
  if @position.is_empty() { return @block }
  span = if @first == @last { "{@first}" } else { "{@first}-{@last}" }
  Block { ..@block, inner: "/{@position}:{span}{@block.inner}" }
}
