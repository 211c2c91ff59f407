// Shares out a packing list's pieces and adapters among the units that were ordered.
import ./adapters { supply_each_need }
import ./catalog { View }
import ./load { Load, Pick }
import ./machine { Unit }
import ./names { Number }
import ./pile { Lot, Pile }
import ./tally { Line, Quantity, Tally }
import ./unit_path

// What the list has for one unit.
pub type Share = supplied(piece: Number, adapters: List<Line>) | short(wanted: Number)

// Many units have like shares, so each has just the index of its own.
pub data Served { path: Text, share: Size }

// The units are in the order of their paths.
pub data Serving { units: List<Served>, shares: List<Share> }

pub fn Serving.share_of(self, unit: Served) -> read Share { @shares[unit.share] }

// How many of a part are in the share of the unit with this index.
pub spec fn Serving.given(self, at: Int, part: Number) -> Int {
  claim result >= 0

  unit = @units.get(at) else return 0
  some(:supplied(piece, adapters)) = @shares.get(unit.share) else return 0
  Int(piece == part) + tally.count_of(adapters, part)
}

// Adds up the units' shares.
pub fn Serving.total(self) -> Tally {
  claim every part: Number {
    result.get(part) == range_list(0, @units.size).sum(at => @given(at, part))
  }

  var counts = Tally()
  for done, unit in @units {
    invariant every part: Number {
      counts.get(part) == range_list(0, done).sum(at => @given(at, part))
    }

    if @share_of(unit) is :supplied(piece, adapters) {
      counts.add(piece, 1)
      counts.add_lines(adapters)
    }
  }

  counts
}

pub fn serve(view: View, packed: Load, take ordered: List<Unit>) -> Serving {
  ordered.sort_with((a, b) => unit_path.comes_before(a.path, b.path))

  var pieces = pile_of(packed.picks), adapter_pile = pile_of(packed.adapters)
  var units = ordered.map(unit => Served { path: unit.path, share: 0 }), shares = Map<Share, Size>()
  for at in turns(units) {
    share = next_share(view, edit pieces, edit adapter_pile, ordered[at].number)
    units[at].share = shares.get_or_insert(share, shares.size)
  }

  Serving { units, shares: shares.keys() }
}

// The units' indexes, in the order that they're served. Fitting a whole part ends what's inside it,
// so the units in there are the ones to go without.
pub fn turns(units: [Served]) -> List<Int> {
  paths = Set.of(units.map(unit => unit.path))
  is_inner = units.map(unit => unit_path.end_of_outer(unit.path, paths) != unit.path.size)
  List.filled_by(units.size, at => at).sorted_by(at => is_inner[at])
}

// Each pick goes under the number that was called for, with the list's first row on top.
fn pile_of(picks: [Pick]) -> Pile {
  var pieces = Pile.of([])
  for Pick { wanted, part, count } in reverse load.in_order(picks) {
    pieces.put_under(wanted, Lot { line: Line { number: part, count }, holder: none })
  }

  pieces
}

fn next_share(view: View, edit pieces: Pile, edit adapter_pile: Pile, wanted: Number) -> Share {
  piece = pieces.draw(wanted, 1)?.line.number else return :short(wanted)
  var all = Tally()
  supply_each_need(view, piece, need => {
    found = adapter_pile.draw_up_to(need.number, need.count)
    if found.sum(line => line.count) < need.count { panic("a list has all of its adapters") }
    all.add_lines(found)
    found
  })

  :supplied(piece, all.lines())
}
