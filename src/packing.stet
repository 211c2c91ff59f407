// Chooses, from current stock, which parts and kits to bring for an order. It fills the order
// greedily, leaves behind what isn't needed (trimming.stet), and then tries harder for the parts
// that are still short (topping_up.stet).
part covering, substituting, topping_up, trimming

import ./load { Depot, Load, Pick }
import ./matching { Matching }
import ./names { Number }
import ./offers
import ./pile { Pile }
import ./tally { Line, Quantity, Tally }

// A kit's other parts may need adapters that come in more kits. That could go on until the shelf is
// bare, as when the only adapters are those that each kit needs for itself.
const max_kit_rounds = 8

pub data PackingList {
  load: Load,
  short: Tally,  // the installed parts that there's nothing for today
}

spec fn are_allowed(depot: Depot, kits: Tally) -> Bool {
  every kit: Number { kits.get(kit) == 0 or offers.is_for(depot.view, kit) }
}

// What's true of the load at every step of the search.
spec fn is_sound(depot: Depot, packed: Load) -> Bool {
  packed.is_valid(depot.view) and packed.is_on(depot.shelves) and are_allowed(depot, packed.kits)
}

spec fn is_within(packed: Load, wants: Tally) -> Bool {
  every wanted: Number { load.picked_for(packed.picks, wanted) <= wants.get(wanted) }
}

// The load is sound, and each part that's wanted is either supplied or reported short, but not
// both.
pub spec fn PackingList.is_right(self, depot: Depot, wants: Tally) -> Bool {
  is_sound(depot, @load)
    and @load.has_no_waste(depot.view)
    and has_no_needless_shortage(depot, @load, wants)
    and every wanted: Number {
      load.picked_for(@load.picks, wanted) + @short.get(wanted) == wants.get(wanted)
    }
}

// `wants` counts the installed parts that are to be replaced.
pub fn plan(depot: Depot, wants: Tally) -> PackingList {
  claim result.is_right(depot, wants)

  // A part with few options chooses first, so that one with many doesn't take all it could have.
  in_turn = wants.lines().sorted_by(want => offers.options(depot.view, want.number).size)
  var packed = from_stock(depot, [], Tally()) else panic("an empty load needs no stock")

  // A kit that's brought for one part may supply another that was short, so go round again.
  loop {
    before = cost(packed)
    for want in in_turn { fill(depot, edit packed, wants, want.number) }

    for pick in copy packed.picks { swap_for_spares(depot, edit packed, pick.wanted, pick.part) }

    for kit in packed.kits.lines() { swap_kits_for_loose(depot, edit packed, kit.number) }

    if cost(packed) != before or drop_waste(depot, edit packed) { continue }
    if top_up(depot, edit packed, wants) { continue }

    // This comes last, so that a part that's short has the first call on spare pieces.
    if not drop_covered_kits(depot, edit packed, wants) { break }
  }

  PackingList { short: wants.beyond(load.count_wanted(packed.picks)), load: packed }
}

// Every change to the load lowers this, so the search ends. Filling the order matters most.
fn cost(packed: Load) -> (Int, Int, Int) {
  (-packed.picks.sum(pick => pick.count), packed.kits.total(), packed.loose.total())
}

fn fill(depot: Depot, edit packed: Load, wants: Tally, wanted: Number) {
  proved require is_sound(depot, packed) and is_within(packed, wants)
  claim is_sound(depot, packed) and is_within(packed, wants)

  for part in offers.options(depot.view, wanted) {
    left = wants.get(wanted) - load.count_wanted(packed.picks).get(wanted)
    most = min(left, supply(depot, packed, part))
    best = largest(most, n => with_more(depot, packed, wanted, part, n)) else continue
    prove best.count <= left
    packed = best.made
  }
}

fn with_more(depot: Depot, packed: Load, wanted: Number, part: Number, count: Int) -> Load? {
  proved require is_sound(depot, packed) and offers.options(depot.view, wanted).has(part)
  claim if result is some(fuller) { is_sound(depot, fuller) }
  claim if result is some(fuller) {
    every number: Number {
      load.picked_for(fuller.picks, number)
        == load.picked_for(packed.picks, number) + if number == wanted { count } else { 0 }
    }
  }

  from_stock(depot, load.adjusted(copy packed.picks, wanted, part, count), copy packed.kits)
}

// The most of a part that could still be picked, if adapters were no problem.
fn supply(depot: Depot, packed: Load, part: Number) -> Int {
  in_other_kits = offers.kits(depot.view, part).sum(kit => {
    (depot.shelves.level(kit) - packed.kits.get(kit)) * depot.view.catalog.count_in_kit(kit, part)
  })

  picked = packed.picks.sum(pick => if pick.part == part { pick.count } else { 0 })
  depot.shelves.level(part) + packed.boxed.get(part) + in_other_kits - picked
}

// A load for these picks that's all in stock, with more kits where the loose parts run out.
fn from_stock(depot: Depot, picks: [Pick], take kits: Tally) -> Load? {
  proved require load.are_offered(depot.view, picks) and are_allowed(depot, kits)
  claim if result is some(packed) { is_sound(depot, packed) and packed.picks == picks }

  for _ in 0..max_kit_rounds {
    packed = try Load.of(depot, picks, kits)
    if packed.is_in_stock(depot.shelves) { return packed }
    kits = with_more_kits(depot, packed)
    if kits.total() == packed.kits.total() { return none }
  }

  none
}

fn with_more_kits(depot: Depot, packed: Load) -> Tally {
  proved require are_allowed(depot, packed.kits)
  claim are_allowed(depot, result)

  parts = depot.view.catalog
  var kits = copy packed.kits, added = Tally()
  for Line { number: part, count } in packed.loose.lines() {
    for kit in offers.kits(depot.view, part) {
      lacking = count - depot.shelves.level(part) - added.get(part)
      if lacking <= 0 { break }
      enough = lacking.ceil_div(parts.count_in_kit(kit, part))
      more = min(enough, depot.shelves.level(kit) - kits.get(kit))
      kits.add(kit, more)
      for content in parts.item(kit).contents { added.add(content.part, more * content.count) }
    }
  }

  kits
}

data Success<T> { count: Int, made: T }

// Searches for the largest count up to `most` from which `attempt` makes something. It tries `most`
// and 1 first, since it's usually all or nothing. It's inline so that the proof of
// `Draft.supply`, which recurses through it, can see inside.
inline fn largest<T>(most: Int, attempt: pure fn(Int) -> T?) -> Success<T>? {
  if most < 1 { return none }
  if attempt(most) is some(made) { return Success { count: most, made } }
  if most == 1 or attempt(1) is none { return none }

  var good = 1, bad = most
  while bad - good > 1 {
    middle = good + (bad - good) / 2
    if attempt(middle) is none { bad = middle } else { good = middle }
  }

  // It's made again, since the callers' proofs would know nothing of one that the loop had kept.
  Success { count: good, made: attempt(good) else panic("that count has just worked") }
}
