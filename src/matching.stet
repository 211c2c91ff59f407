// Gives pieces to the numbers that are called for, each of which may take any of its options. Where
// two could use one piece, the one that has another choice makes way.
import ./catalog { View }
import ./load { Pick }
import ./names { Number }
import ./offers
import ./pile { Lot, Pile }
import ./tally { Line, Quantity, Tally }

// Under each piece's number, how many have gone to each number that was called for.
pub type Matching { given: Map<Number, Tally> = Map() }

pub fn Matching.new() -> Matching { Matching {} }

pub fn Matching.picks(self) -> List<Pick> {
  var found = List<Pick>()
  for part, takers in @given {
    found.append(takers.lines().map(it => Pick { wanted: it.number, part, count: it.count }))
  }

  found
}

// Makes as much of this very pick as the pile allows, and returns how much.
pub fn Matching.give(edit self, edit pieces: Pile, pick: Pick) -> Quantity {
  count = pieces.draw_up_to(pick.part, pick.count).sum(line => line.count)
  @given.get_or_insert(pick.part, Tally()).add(pick.wanted, count)
  count
}

// How a piece could help. Up to `most` would go to `wanted`, which would hand on as many of
// `freed`.
data Route { wanted: Number, freed: Number?, most: Quantity }

// Meets as much of a need as can be met along with the earlier ones, and returns what that took.
pub fn Matching.supply(edit self, view: View, edit pieces: Pile, need: Line) -> List<Lot> {
  var drawn = List<Lot>(), lacking = need.count
  while lacking > 0 {
    routes = @routes(view, need.number, lacking)
    part = pieces.uppermost(routes.keys()) else break
    lot = pieces.draw(part, routes[part].most) else panic("that part is in the pile")
    @hand_on(routes, part, lot.line.count)
    lacking -= lot.line.count
    drawn.push(lot)
  }

  drawn
}

// All the pieces that could help, beginning with the options for `wanted`.
fn Matching.routes(self, view: View, wanted: Number, most: Quantity) -> Map<Number, Route> {
  var found =
    Map.of(offers.options(view, wanted), part => (part, Route { wanted, freed: none, most }))
  var next = 0
  while next < found.size {
    freed = copy found.key_at(next)
    next += 1
    for holder in (@given.get(freed) else continue).lines() {
      route = Route { wanted: holder.number, freed, most: min(holder.count, found[freed].most) }
      for part in offers.options(view, holder.number) {
        if not found.has(part) { found[part] = route }
      }
    }
  }

  found
}

fn Matching.hand_on(edit self, routes: Map<Number, Route>, first: Number, count: Quantity) {
  var part = copy first
  loop {
    route = routes[part]
    @given.get_or_insert(part, Tally()).add(route.wanted, count)
    part = route.freed else return
    @given[part].add(route.wanted, -count)
  }
}
