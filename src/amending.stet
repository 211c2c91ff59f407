// Changes to a load that keep the adapters it has. `Load.of` chooses them all again, and may then
// fail to find what it found before.
part of load

// ## Adding a part

pub spec data Pieces { lines: List<Line> }

// One more `part` could be supplied by adding these pieces to the van. They're all that one `kit`
// holds, if there's a kit, and some that are left on the shelf. Together with the van's spare
// pieces, they have that part and all the adapters that they list themselves.
pub spec fn Load.could_add(self, depot: Depot, part: Number, kit: Number?, extra: Pieces) -> Bool {
  (kit is not some(number) or @kits.get(number) < depot.shelves.level(number))
    and every piece: Number { @has_enough(depot, part, kit, extra, piece) }
}

pub spec fn Load.has_enough(
  self,
  depot: Depot,
  part: Number,
  kit: Number?,
  extra: Pieces,
  piece: Number,
) -> Bool {
  added = tally.count_of(extra.lines, piece)
  needed = needed_for(depot.view, extra.lines, piece)
  boxed = if kit is some(number) { in_one_kit(depot.view, number, piece) } else { 0 }
  0 <= added - boxed <= depot.shelves.level(piece) - @loose.get(piece)
    and @spare(piece) + added >= needed + Int(piece == part)
    and (needed == 0 or offers.is_for(depot.view, piece))
}

// A load for more picks, with `count` more of `kit`. Each new adapter is the very number that the
// catalog lists. Returns none unless it's all in stock.
pub fn Load.with_listed_adapters(
  self,
  depot: Depot,
  picks: [Pick],
  kit: Number?,
  count: Quantity,
) -> Load? {
  proved require @has_its_adapters(depot.view) and @counts_its_kits(depot.view)
  proved require @is_on(depot.shelves) and are_offered(depot.view, @adapters)
  proved require every part: Number { picked(picks, part) >= picked(@picks, part) }
  claim if result is some(load) {
    load.picks == picks
      and load.has_its_adapters(depot.view)
      and load.counts_its_kits(depot.view)
      and load.is_on(depot.shelves)
      and are_offered(depot.view, load.adapters)
      and every number: Number { kit == number or load.kits.get(number) == @kits.get(number) }
  }

  // It finds a way to add one part whenever there is one.
  claim every part: Number {
    every extra: Pieces {
      if count == 1 and @is_way_to(picks, depot, part, kit, extra) { result is not none }
    }
  }

  var load = Load { ..copy self, picks }
  if kit is some(number) { load.add_kits(depot.view, number, count) }
  var needed = load.recount(depot.view)
  proof more_parts_need_more(depot.view, @parts(), load.parts())
  loop {
    invariant are_offered(depot.view, load.adapters) and load.adds_as_listed(self)
    invariant load.has_no_surplus(depot.view)
    invariant every part: Number {
      every extra: Pieces {
        if count == 1 and @is_way_to(picks, depot, part, kit, extra) {
          load.needs_at_most(depot.view, self, extra)
        }
      }
    }

    invariant load.counts_its_kits(depot.view)
    invariant every number: Number {
      needed.get(number) == needed_for(depot.view, load.parts(), number)
    }

    prove every part: Number {
      every extra: Pieces {
        if count == 1 and @is_way_to(picks, depot, part, kit, extra) {
          load.is_within(depot, self, extra)
        }
      }
    } by {
      stays_within(self, load, depot, part, kit, extra)
    }

    if not load.is_in_stock(depot.shelves) { return none }
    missing = needed.beyond(count_wanted(load.adapters)).lines()
    if missing.is_empty() { return load }
    load.adapters.append(try as_listed(depot.view, missing))
    needed = load.recount(depot.view)
  }
}

fn as_listed(view: View, adapters: [Line]) -> List<Pick>? {
  claim (result is none) == any line in adapters { not offers.is_for(view, line.number) }
  claim if result is some(picks) {
    are_offered(view, picks) and every number: Number {
      picked_for(picks, number) == tally.count_of(adapters, number)
        and picked(picks, number) == picked_for(picks, number)
    }
  }

  if not adapters.all(line => offers.options(view, line.number).has(line.number)) { return none }
  adapters.map(line => Pick { wanted: line.number, part: line.number, count: line.count })
}

// A negative `change` takes kits away. The loose parts have to be counted again afterward.
fn Load.add_kits(edit self, view: View, kit: Number, change: Int) {
  proved require @counts_its_boxes(view)
  claim identical(self, Load { ..old self, kits: @kits, boxed: @boxed }) and @counts_its_boxes(view)
  claim every number: Number {
    @kits.get(number) == (old @kits).get(number) + (if number == kit { change } else { 0 })
  }

  claim every part: Number {
    @boxed.get(part) == (old @boxed).get(part) + change * in_one_kit(view, kit, part)
  } by {
    kits_add_up(view, (old @kits).lines(), @kits.lines(), kit, change, part)
  }

  @kits.add(kit, change)
  @boxed = unpack(view, @kits.lines())
}
