// Chooses, from current stock, which parts and kits to bring for an order.
import ./load { Depot, Load, Pick }
import ./names { Number }
import ./offers
import ./tally { Line, Tally }

// A kit's other parts may need adapters that come in more kits. That could go on until the shelf is
// bare, as when the only adapters are those that each kit needs for itself.
const max_kit_rounds = 8

pub data PackingList {
  load: Load,
  short: Tally,  // the installed parts that there's nothing for today
}

// `wants` counts the installed parts that are to be replaced.
pub fn plan(depot: Depot, wants: Tally) -> PackingList {
  // A part with few options chooses first, so that one with many doesn't take all it could have.
  in_turn = wants.lines().sorted_by(want => offers.options(depot.view, want.number).size)
  var van = Load.of(depot, [], Tally()) else panic("an empty van needs no adapters")

  // A kit that's brought for one part may supply another that was short, so go round again.
  loop {
    before = cost(van)
    for want in in_turn { fill(depot, edit van, want) }

    for pick in copy van.picks { use_spares(depot, edit van, pick.wanted, pick.part) }

    for kit in van.kits.lines() { put_back(depot, edit van, kit.number) }

    if cost(van) == before { break }
  }

  PackingList { short: wants.beyond(load.count_wanted(van.picks)), load: van }
}

// Every change to the van lowers this, so the search ends. Filling the order matters most.
fn cost(van: Load) -> (Int, Int, Int) {
  (-van.picks.sum(pick => pick.count), van.kits.total(), van.loose.total())
}

fn fill(depot: Depot, edit van: Load, want: Line) {
  var left = want.count - load.count_wanted(van.picks).get(want.number)
  for part in offers.options(depot.view, want.number) {
    (count, fuller) = largest(min(left, supply(depot, van, part)), count => {
      picks = with_pick(van.picks, Pick { wanted: want.number, part, count })
      from_stock(depot, picks, van.kits)
    }) else continue

    van = fuller
    left -= count
  }
}

// The most of a part that could still be picked, if adapters were no problem.
fn supply(depot: Depot, van: Load, part: Number) -> Int {
  in_other_kits = offers.kits(depot.view, part).sum(kit => {
    (depot.shelves.level(kit) - van.kits.get(kit)) * depot.view.catalog.count_in_kit(kit, part)
  })

  picked = van.picks.sum(pick => if pick.part == part { pick.count } else { 0 })
  depot.shelves.level(part) + van.boxed.get(part) + in_other_kits - picked
}

// Where a kit has a spare part that can do the same job, uses that in place of `part`.
fn use_spares(depot: Depot, edit van: Load, wanted: Number, part: Number) {
  for other in offers.options(depot.view, wanted) {
    pick = van.picks.first_where(it => it.wanted == wanted and it.part == part) else return
    count = min(pick.count, van.spare(other))
    if other == part or count == 0 { continue }

    var picks = van.picks.filter(it => it != pick)
    if count < pick.count { picks.push(Pick { ..pick, count: pick.count - count }) }
    picks = with_pick(picks, Pick { wanted, part: other, count })
    var lighter = from_stock(depot, picks, copy van.kits) else continue
    for kit in offers.kits(depot.view, part) { put_back(depot, edit lighter, kit) }

    if cost(lighter) < cost(van) { van = lighter }
  }
}

// Leaves behind as many of a kit as the other kits and the shelf can make up for.
fn put_back(depot: Depot, edit van: Load, kit: Number) {
  (_, lighter) = largest(van.kits.get(kit), count => {
    var kits = copy van.kits
    kits.add(kit, -count)
    fewer = try Load.of(depot, van.picks, kits)
    if fewer.is_in_stock(depot.shelves) { fewer } else { none }
  }) else return

  van = lighter
}

fn with_pick(take picks: List<Pick>, extra: Pick) -> List<Pick> {
  match picks.find_where(pick => pick.wanted == extra.wanted and pick.part == extra.part) {
    some(index) => picks[index].count += extra.count
    none => picks.push(extra)
  }

  picks
}

// A load for these picks that's all in stock, with more kits where the loose parts run out.
fn from_stock(depot: Depot, picks: [Pick], take kits: Tally) -> Load? {
  for _ in 0..max_kit_rounds {
    van = try Load.of(depot, picks, kits)
    if van.is_in_stock(depot.shelves) { return van }
    kits = with_more_kits(depot, van)
    if kits.total() == van.kits.total() { return none }
  }

  none
}

fn with_more_kits(depot: Depot, van: Load) -> Tally {
  parts = depot.view.catalog
  var kits = copy van.kits, added = Tally()
  for Line { number: part, count } in van.loose.lines() {
    for kit in offers.kits(depot.view, part) {
      lacking = count - depot.shelves.level(part) - added.get(part)
      if lacking <= 0 { break }
      enough = lacking.ceil_div(parts.count_in_kit(kit, part))
      more = min(enough, depot.shelves.level(kit) - kits.get(kit))
      kits.add(kit, more)
      for content in parts.item(kit).contents { added.add(content.part, more * content.count) }
    }
  }

  kits
}

// Searches for the largest count, from 1 to `most`, for which `attempt` gives a load. It tries
// `most` and 1 first, since it's usually all or nothing.
fn largest(most: Int, attempt: fn(Int) -> Load?) -> (Int, Load)? {
  var best: (Int, Load)? = none, low = 1, high = most, count = most
  while low <= high {
    if attempt(count) is some(van) {
      best = (count, van)
      low = count + 1
    } else {
      high = count - 1
    }

    count = if best is none { 1 } else { (low + high) / 2 }
  }

  best
}
