// A load is what a packing list takes off the shelf. Given which parts will be fitted and which
// kits are brought, this works out the adapters and the loose parts. packing.stet makes those
// choices, and can't get around this.
part amending, proofs/load

import ./catalog { Need, View }
import ./names { Number }
import ./offers
import ./stock { Stock }
import ./tally { Line, Quantity, Tally }

// What there is to choose from, for one machine.
pub data Depot { view: View, shelves: read Stock }

// `count` of `part` will be fitted where `wanted` is called for.
pub data Pick { wanted: Number, part: Number, count: Quantity }

pub type Load {
  pub readonly picks: List<Pick> = [],     // for what was ordered
  pub readonly adapters: List<Pick> = [],  // for what those, and the kits' other parts, need
  pub readonly kits: Tally = Tally(),
  pub readonly boxed: Tally = Tally(),  // the parts inside the kits
  pub readonly loose: Tally = Tally(),  // the parts that come off the shelf by themselves
  used: Tally = Tally(),                // the parts that the picks and the adapters take
}

// ## The rules

spec fn in_kit(view: View, kit: Line, part: Number) -> Int {
  item = view.catalog.items.get(kit.number) else return 0
  item.contents.sum(content => if content.part == part { kit.count * content.count } else { 0 })
}

pub spec fn in_one_kit(view: View, kit: Number, part: Number) -> Int {
  claim result >= 0

  in_kit(view, Line { number: kit, count: 1 }, part)
}

spec fn needed_by(view: View, part: Line, adapter: Number) -> Int {
  item = view.catalog.items.get(part.number) else return 0
  item.needs.sum(need => if calls_for(view, need, adapter) { part.count * need.count } else { 0 })
}

spec fn calls_for(view: View, need: Need, adapter: Number) -> Bool {
  need.adapter == adapter and need.condition.holds(view.build)
}

pub spec fn picked_for(picks: [Pick], wanted: Number) -> Int {
  picks.sum(pick => if pick.wanted == wanted { pick.count } else { 0 })
}

// `count` more have been picked for `wanted`, and as many as before for everything else.
pub spec fn has_more(picks: [Pick], before: [Pick], wanted: Number, count: Int) -> Bool {
  every number: Number {
    picked_for(picks, number)
      == picked_for(before, number) + if number == wanted { count } else { 0 }
  }
}

pub spec fn picked(picks: [Pick], part: Number) -> Int {
  picks.sum(pick => if pick.part == part { pick.count } else { 0 })
}

pub spec fn needed_for(view: View, parts: [Line], adapter: Number) -> Int {
  claim result >= 0

  parts.sum(part => needed_by(view, part, adapter))
}

// All the parts in the load, loose or in a kit.
spec fn Load.parts(self) -> [Line] { @boxed.lines() + @loose.lines() }

// **Adapters.** Every part in the load has each adapter that it needs, and no others come.
pub spec fn Load.has_its_adapters(self, view: View) -> Bool {
  every adapter: Number {
    picked_for(@adapters, adapter) == needed_for(view, @parts(), adapter)
  }
}

// **Kits.** The loose parts are exactly those that will be fitted and that the kits don't have.
pub spec fn Load.counts_its_kits(self, view: View) -> Bool {
  @counts_its_boxes(view) and every part: Number {
    @used.get(part) == picked(@picks + @adapters, part)
      and @loose.get(part) == max(picked(@picks + @adapters, part) - @boxed.get(part), 0)
  }
}

spec fn Load.counts_its_boxes(self, view: View) -> Bool {
  every part: Number {
    @boxed.get(part) == @kits.lines().sum(kit => in_kit(view, kit, part))
  }
}

// **Stock.** The shelf has every kit and every loose part.
pub spec fn Load.is_on(self, shelves: Stock) -> Bool {
  every number: Number {
    @kits.get(number) <= shelves.level(number) and @loose.get(number) <= shelves.level(number)
  }
}

// Each part is one that may be fitted where it was picked for.
pub spec fn are_offered(view: View, picks: [Pick]) -> Bool {
  every pick in picks { offers.options(view, pick.wanted).has(pick.part) }
}

// ## Making a load

// Returns none if a part needs an adapter that can't be had. The load may need more than is on the
// shelf, which `is_in_stock` tells.
pub fn Load.of(depot: Depot, picks: [Pick], kits: Tally) -> Load? {
  claim if result is some(load) { load.picks == picks and identical(load.kits, kits) }
  claim if result is some(load) { load.has_its_adapters(depot.view) }
  claim if result is some(load) { load.counts_its_kits(depot.view) }
  claim if result is some(load) { are_offered(depot.view, load.adapters) }

  var load = Load { picks, kits, boxed: unpack(depot.view, kits.lines()) }

  // An adapter may need others. This ends, since no part in a catalog needs itself.
  loop {
    invariant load.has_no_surplus(depot.view)

    needed = load.recount(depot.view)
    missing = needed.beyond(count_wanted(load.adapters)).lines()
    if missing.is_empty() { return load }
    more = try load.choose_adapters(depot, missing)
    load.adapters.append(more)
  }
}

// True while adapters are being added. The loose parts may not have been counted since.
spec fn Load.has_no_surplus(self, view: View) -> Bool {
  every number: Number {
    picked_for(@adapters, number) <= needed_for(view, @parts(), number)
      and @loose.get(number) <= max(picked(@picks + @adapters, number) - @boxed.get(number), 0)
  }
}

// Works out the loose parts again, and returns the adapters that all the load's parts need.
fn Load.recount(edit self, view: View) -> Tally {
  claim identical(self, Load { ..old self, used: @used, loose: @loose })
  claim every number: Number {
    @used.get(number) == picked(@picks + @adapters, number)
      and @loose.get(number) == max(@used.get(number) - @boxed.get(number), 0)
      and result.get(number) == needed_for(view, @parts(), number)
  }

  claim if (old self).has_no_surplus(view) { @has_no_surplus(view) } by {
    more_parts_need_more(view, (old self).parts(), @parts())
  }

  @used = count_parts((copy @picks) + (copy @adapters))
  @loose = @used.beyond(@boxed)
  adapters_for(view, @boxed.lines() + @loose.lines())
}

// How many of a part are in the kits, with nothing to be fitted to.
pub fn Load.spare(self, part: Number) -> Int { max(@boxed.get(part) - @used.get(part), 0) }

pub fn Load.is_in_stock(self, shelves: Stock) -> Bool {
  claim result == @is_on(shelves)

  @kits.lines().all(kit => kit.count <= shelves.level(kit.number))
    and @loose.lines().all(part => part.count <= shelves.level(part.number))
}

// Takes adapters from the kits first, and then from the shelf. Any that are still lacking are
// picked all the same, since a kit that's added later may supply them.
fn Load.choose_adapters(self, depot: Depot, missing: [Line]) -> List<Pick>? {
  claim if result is some(picks) { are_offered(depot.view, picks) }
  claim if result is some(picks) {
    every adapter: Number {
      picked_for(picks, adapter) <= tally.count_of(missing, adapter)
    }
  }

  var chosen = List<Pick>(), used = copy @used

  // Only the adapters with the fewest options choose now. The others wait for a later call, when
  // it's known what these need in turn.
  fewest = missing.map(line => offers.options(depot.view, line.number).size).min()
  for Line { number: wanted, count } in missing {
    spec before = chosen
    if count > stock.max_level { return none }
    options = offers.options(depot.view, wanted)
    if options.size != fewest { continue }

    // An option's own adapters may have run out, unless it's in a kit and so already has them.
    simplest_first = options.sorted_by(part => depot.view.needs(part).size)
    var left = count
    for source in Source.all {
      preferred = if source is :packed_kits { options } else { simplest_first }
      for part in preferred {
        invariant left >= 0 and has_more(chosen, before, wanted, count - left)

        available = match source {
          :packed_kits => @boxed.get(part) - used.get(part)
          :shelf => @boxed.get(part) + depot.shelves.level(part) - used.get(part)
          :more_kits => if @can_add_kit_for(depot, part) { left } else { 0 }
          :nowhere_yet => left
        }

        taken = min(left, available)
        if taken <= 0 { continue }
        chosen.push(Pick { wanted, part, count: taken })
        used.add(part, taken)
        left -= taken
      }
    }

    if left > 0 { return none }
  }

  chosen
}

type Source = packed_kits | shelf | more_kits | nowhere_yet

fn Load.can_add_kit_for(self, depot: Depot, part: Number) -> Bool {
  offers.kits(depot.view, part).any(kit => @kits.get(kit) < depot.shelves.level(kit))
}

// ## Arithmetic

// The order of a packing list's rows.
pub fn in_order(picks: [Pick]) -> List<Pick> { picks.sorted_by(pick => pick.part[..]) }

// Picks more of a part, or fewer if `change` is negative.
pub fn adjusted(take picks: List<Pick>, wanted: Number, part: Number, change: Int) -> List<Pick> {
  claim every number: Number {
    picked_for(result, number)
      == picked_for(old picks, number) + if number == wanted { change } else { 0 }
  }

  claim every number: Number {
    picked(result, number) == picked(old picks, number) + if number == part { change } else { 0 }
  }

  claim every pick in result {
    (pick.wanted == wanted and pick.part == part) or (old picks).has(pick)
  }

  match picks.find_where(pick => pick.wanted == wanted and pick.part == part) {
    some(index) if picks[index].count + change == 0 => _ = picks.remove(index)
    some(index) => picks[index].count += change
    none => picks.push(Pick { wanted, part, count: change })
  }

  picks
}

// Adds more picks, each to an earlier one like it if there is one.
pub fn merged(take picks: List<Pick>, more: [Pick]) -> List<Pick> {
  claim every number: Number {
    picked_for(result, number) == picked_for(old picks, number) + picked_for(more, number)
  }

  claim every pick in result {
    any it in old picks + more { it.wanted == pick.wanted and it.part == pick.part }
  }

  for pick in more { picks = adjusted(picks, pick.wanted, pick.part, pick.count) }

  picks
}

fn count_parts(picks: [Pick]) -> Tally {
  claim every part: Number { result.get(part) == picked(picks, part) }

  var counts = Tally()
  for pick in picks { counts.add(pick.part, pick.count) }

  counts
}

pub fn count_wanted(picks: [Pick]) -> Tally {
  claim every wanted: Number { result.get(wanted) == picked_for(picks, wanted) }

  var counts = Tally()
  for pick in picks { counts.add(pick.wanted, pick.count) }

  counts
}

pub fn unpack(view: View, kits: [Line]) -> Tally {
  claim every part: Number { result.get(part) == kits.sum(kit => in_kit(view, kit, part)) }

  var counts = Tally()
  for kit in kits {
    for content in view.catalog.item(kit.number).contents {
      counts.add(content.part, kit.count * content.count)
    }
  }

  counts
}

pub fn adapters_for(view: View, parts: [Line]) -> Tally {
  claim every adapter: Number { result.get(adapter) == needed_for(view, parts, adapter) }

  var counts = Tally()
  for part in parts {
    for need in view.catalog.item(part.number).needs {
      if need.condition.holds(view.build) { counts.add(need.adapter, part.count * need.count) }
    }
  }

  counts
}
