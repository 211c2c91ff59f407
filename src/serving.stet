// Shares out a packing list's pieces and adapters among the units that were ordered.
import ./catalog { View }
import ./load { Load, Pick }
import ./machine { Unit }
import ./names { Number }
import ./tally { Line, Quantity, Tally }
import ./unit_path

// What the list has for one unit.
pub type Share = supplied(piece: Number, adapters: List<Line>) | short(wanted: Number)

// Many units have like shares, so each has just the index of its own.
pub data Served { path: Text, share: Size }

// The units are in the order of their paths.
pub data Serving { units: List<Served>, shares: List<Share> }

pub fn Serving.share_of(self, unit: Served) -> read Share { @shares[unit.share] }

// How many of a part are in the share of the unit with this index.
pub spec fn Serving.given(self, at: Int, part: Number) -> Int {
  claim result >= 0

  unit = @units.get(at) else return 0
  some(:supplied(piece, adapters)) = @shares.get(unit.share) else return 0
  Int(piece == part) + tally.count_of(adapters, part)
}

// Adds up the units' shares.
pub fn Serving.total(self) -> Tally {
  claim every part: Number {
    result.get(part) == range_list(0, @units.size).sum(at => @given(at, part))
  }

  var counts = Tally()
  for done, unit in @units {
    invariant every part: Number {
      counts.get(part) == range_list(0, done).sum(at => @given(at, part))
    }

    if @share_of(unit) is :supplied(piece, adapters) {
      counts.add(piece, 1)
      counts.add_lines(adapters)
    }
  }

  counts
}

pub fn serve(view: View, van: Load, take ordered: List<Unit>) -> Serving {
  ordered.sort_with((a, b) => unit_path.comes_before(a.path, b.path))

  var pieces = Pool(van.picks), adapters = Pool(van.adapters)
  var units = ordered.map(unit => Served { path: unit.path, share: 0 }), shares = Map<Share, Size>()
  for at in turns(units) {
    share = next_share(view, edit pieces, edit adapters, ordered[at].number)
    units[at].share = shares.get_or_insert(share, shares.size)
  }

  Serving { units, shares: shares.keys() }
}

// The units' indexes, in the order that they're served. Fitting a whole part ends what's inside it,
// so the units in there are the ones to go without.
pub fn turns(units: [Served]) -> List<Int> {
  paths = Set.of(units.map(unit => unit.path))
  is_inner = units.map(unit => unit_path.end_of_outer(unit.path, paths) != unit.path.size)
  List.filled_by(units.size, at => at).sorted_by(at => is_inner[at])
}

fn next_share(view: View, edit pieces: Pool, edit adapters: Pool, wanted: Number) -> Share {
  drawn = pieces.draw(wanted, 1)
  piece = drawn.first()?.number else return :short(wanted)

  // An adapter may need others. This ends, since no part in a catalog needs itself.
  var all = Tally(), newest = copy drawn
  while not newest.is_empty() {
    needed = load.adapters_for(view, newest).lines()
    newest.clear()
    for need in needed {
      found = adapters.draw(need.number, need.count)
      if found.sum(line => line.count) < need.count { panic("a list has all of its adapters") }
      newest.append(found)
    }

    all.add_lines(newest)
  }

  :supplied(piece, all.lines())
}

// What's yet to be given out, under the number that was called for.
type Pool { left: Map<Number, List<Line>> }

fn Pool.new(picks: [Pick]) -> Pool {
  var left = Map<Number, List<Line>>()
  for pick in load.in_order(picks) {
    left.get_or_insert(pick.wanted, []).push(Line { number: pick.part, count: pick.count })
  }

  Pool { left }
}

// Takes as many as there are, up to `most`, in the order of the list's rows.
fn Pool.draw(edit self, wanted: Number, most: Quantity) -> List<Line> {
  edit lines = @left.get(wanted) else return []
  var drawn = List<Line>(), lacking = most
  for edit line in lines {
    count = min(lacking, line.count)
    if count == 0 { continue }
    drawn.push(Line { number: line.number, count })
    line.count -= count
    lacking -= count
  }

  drawn
}
