// What goes in the van. Given which parts will be fitted and which kits are brought, this works out
// the adapters and the loose parts. packing.stet makes those choices, and can't get around this.
import ./catalog { View }
import ./names { Number }
import ./offers
import ./stock { Stock }
import ./tally { Line, Quantity, Tally }

// What there is to choose from, for one machine.
pub data Depot { view: View, shelves: read Stock }

// `count` of `part` will be fitted where `wanted` is called for.
pub data Pick { wanted: Number, part: Number, count: Quantity }

pub type Load {
  pub readonly picks: List<Pick> = [],     // for what was ordered
  pub readonly adapters: List<Pick> = [],  // for what those, and the kits' other parts, need
  pub readonly kits: Tally = Tally(),
  pub readonly boxed: Tally = Tally(),  // the parts inside the kits
  pub readonly loose: Tally = Tally(),  // the parts that come off the shelf by themselves
  used: Tally = Tally(),                // the parts that the picks and the adapters take
}

// ## The rules

spec fn in_kit(view: View, kit: Line, part: Number) -> Int {
  item = view.catalog.items.get(kit.number) else return 0
  item.contents.sum(content => if content.part == part { kit.count * content.count } else { 0 })
}

spec fn needed_by(view: View, part: Line, adapter: Number) -> Int {
  item = view.catalog.items.get(part.number) else return 0
  item.needs.sum(need => {
    applies = need.adapter == adapter and need.condition.holds(view.build)
    if applies { part.count * need.count } else { 0 }
  })
}

pub spec fn picked_for(picks: [Pick], wanted: Number) -> Int {
  picks.sum(pick => if pick.wanted == wanted { pick.count } else { 0 })
}

spec fn picked(picks: [Pick], part: Number) -> Int {
  picks.sum(pick => if pick.part == part { pick.count } else { 0 })
}

// **Adapters.** Every part in the van, loose or in a kit, has each adapter that it needs.
pub spec fn Load.has_its_adapters(self, view: View) -> Bool {
  every adapter: Number {
    picked_for(@adapters, adapter)
      >= (@boxed.lines() + @loose.lines()).sum(part => needed_by(view, part, adapter))
  }
}

// **Kits.** The loose parts are exactly those that will be fitted and that the kits don't have.
pub spec fn Load.counts_its_kits(self, view: View) -> Bool {
  every part: Number {
    @boxed.get(part) == @kits.lines().sum(kit => in_kit(view, kit, part))
      and @loose.get(part) == max(picked(@picks + @adapters, part) - @boxed.get(part), 0)
  }
}

// **Stock.** The shelf has every kit and every loose part.
pub spec fn Load.is_on(self, shelves: Stock) -> Bool {
  every number: Number {
    @kits.get(number) <= shelves.level(number) and @loose.get(number) <= shelves.level(number)
  }
}

// Each part is one that may be fitted where it was picked for.
pub spec fn are_offered(view: View, picks: [Pick]) -> Bool {
  every pick in picks { offers.options(view, pick.wanted).has(pick.part) }
}

// ## Making a load

// Returns none if a part needs an adapter that can't be had. The load may need more than is on the
// shelf, which `is_in_stock` tells.
pub fn Load.of(depot: Depot, picks: [Pick], kits: Tally) -> Load? {
  claim if result is some(load) { load.picks == picks and identical(load.kits, kits) }
  claim if result is some(load) { load.has_its_adapters(depot.view) }
  claim if result is some(load) { load.counts_its_kits(depot.view) }
  claim if result is some(load) { are_offered(depot.view, load.adapters) }

  var load = Load { picks, kits, boxed: unpack(depot.view, kits.lines()) }

  // An adapter may need others. This ends, since no part in a catalog needs itself.
  loop {
    load.used = count_parts((copy picks) + (copy load.adapters))
    load.loose = load.used.beyond(load.boxed)
    needed = adapters_for(depot.view, load.boxed.lines() + load.loose.lines())
    missing = needed.beyond(count_wanted(load.adapters)).lines()
    if missing.is_empty() { return load }
    more = try load.choose_adapters(depot, missing)
    load.adapters.append(more)
  }
}

// How many of a part are in the kits, with nothing to be fitted to.
pub fn Load.spare(self, part: Number) -> Int { max(@boxed.get(part) - @used.get(part), 0) }

pub fn Load.is_in_stock(self, shelves: Stock) -> Bool {
  claim if result { @is_on(shelves) }

  @kits.lines().all(kit => kit.count <= shelves.level(kit.number))
    and @loose.lines().all(part => part.count <= shelves.level(part.number))
}

// Takes adapters from the kits first, and then from the shelf. Any that are still lacking are
// picked all the same, since a kit that's added later may supply them.
fn Load.choose_adapters(self, depot: Depot, missing: [Line]) -> List<Pick>? {
  claim if result is some(picks) { are_offered(depot.view, picks) }

  var chosen = List<Pick>(), used = copy @used

  // Only the adapters with the fewest options choose now. The others wait for a later call, when
  // it's known what these need in turn.
  fewest = missing.map(line => offers.options(depot.view, line.number).size).min()
  for Line { number: wanted, count } in missing {
    if count > stock.max_level { return none }
    options = offers.options(depot.view, wanted)
    if options.size != fewest { continue }

    // An option's own adapters may have run out, unless it's in a kit and so already has them.
    simplest_first = options.sorted_by(part => depot.view.needs(part).size)
    var left = count
    for source in Source.all {
      preferred = if source is :packed_kits { options } else { simplest_first }
      for part in preferred {
        available = match source {
          :packed_kits => @boxed.get(part) - used.get(part)
          :shelf => @boxed.get(part) + depot.shelves.level(part) - used.get(part)
          :more_kits => if @can_add_kit_for(depot, part) { left } else { 0 }
          :nowhere_yet => left
        }

        taken = min(left, available)
        if taken <= 0 { continue }
        chosen.push(Pick { wanted, part, count: taken })
        used.add(part, taken)
        left -= taken
      }
    }

    if left > 0 { return none }
  }

  chosen
}

type Source = packed_kits | shelf | more_kits | nowhere_yet

fn Load.can_add_kit_for(self, depot: Depot, part: Number) -> Bool {
  offers.kits(depot.view, part).any(kit => @kits.get(kit) < depot.shelves.level(kit))
}

// ## Arithmetic

fn count_parts(picks: [Pick]) -> Tally {
  claim every part: Number { result.get(part) == picked(picks, part) }

  var counts = Tally()
  for pick in picks { counts.add(pick.part, pick.count) }

  counts
}

pub fn count_wanted(picks: [Pick]) -> Tally {
  claim every wanted: Number { result.get(wanted) == picked_for(picks, wanted) }

  var counts = Tally()
  for pick in picks { counts.add(pick.wanted, pick.count) }

  counts
}

fn unpack(view: View, kits: [Line]) -> Tally {
  claim every part: Number { result.get(part) == kits.sum(kit => in_kit(view, kit, part)) }

  var counts = Tally()
  for kit in kits {
    for content in view.catalog.item(kit.number).contents {
      counts.add(content.part, kit.count * content.count)
    }
  }

  counts
}

fn adapters_for(view: View, parts: [Line]) -> Tally {
  claim every adapter: Number {
    result.get(adapter) == parts.sum(part => needed_by(view, part, adapter))
  }

  var counts = Tally()
  for part in parts {
    for need in view.catalog.item(part.number).needs {
      if need.condition.holds(view.build) { counts.add(need.adapter, part.count * need.count) }
    }
  }

  counts
}
