// Changes to a load that keep the adapters it has. `Load.of` chooses them all again, and may then
// fail to find what it found before.
part of load

// ## Adding a part

pub spec data Pieces { lines: List<Line> }

// One more `part` could be supplied by adding these pieces to the load. They're all that one `kit`
// holds, if there's a kit, and some that are left on the shelf. Together with the load's spare
// pieces, they have that part and all the adapters that they list themselves.
pub spec fn Load.could_add(self, depot: Depot, part: Number, kit: Number?, extra: Pieces) -> Bool {
  (kit is not some(number) or @kits.get(number) < depot.shelves.level(number))
    and every piece: Number { @has_enough(depot, part, kit, extra, piece) }
}

pub spec fn Load.has_enough(
  self,
  depot: Depot,
  part: Number,
  kit: Number?,
  extra: Pieces,
  piece: Number,
) -> Bool {
  added = tally.count_of(extra.lines, piece)
  needed = needed_for(depot.view, extra.lines, piece)
  boxed = if kit is some(number) { in_one_kit(depot.view, number, piece) } else { 0 }
  0 <= added - boxed <= depot.shelves.level(piece) - @loose.get(piece)
    and @spare(piece) + added >= needed + Int(piece == part)
    and (needed == 0 or offers.is_for(depot.view, piece))
}

// A load for more picks, with `count` more of `kit`. Each new adapter is the very number that the
// catalog lists. Returns none unless it's all in stock.
pub fn Load.with_listed_adapters(
  self,
  depot: Depot,
  picks: [Pick],
  kit: Number?,
  count: Quantity,
) -> Load? {
  proved require @has_its_adapters(depot.view) and @counts_its_kits(depot.view)
  proved require @is_on(depot.shelves) and are_offered(depot.view, @adapters)
  proved require every part: Number { picked(picks, part) >= picked(@picks, part) }
  claim if result is some(load) {
    load.picks == picks
      and load.has_its_adapters(depot.view)
      and load.counts_its_kits(depot.view)
      and load.is_on(depot.shelves)
      and are_offered(depot.view, load.adapters)
      and every number: Number { kit == number or load.kits.get(number) == @kits.get(number) }
  }

  // It finds a way to add one part whenever there is one.
  claim every part: Number {
    every extra: Pieces {
      if count == 1 and @is_way_to(picks, depot, part, kit, extra) { result is not none }
    }
  }

  var load = Load { ..copy self, picks }
  if kit is some(number) { load.add_kits(depot.view, number, count) }
  var needed = load.recount(depot.view)
  proof more_parts_need_more(depot.view, @parts(), load.parts())
  loop {
    invariant are_offered(depot.view, load.adapters) and load.adds_as_listed(self)
    invariant load.has_no_surplus(depot.view)
    invariant every part: Number {
      every extra: Pieces {
        if count == 1 and @is_way_to(picks, depot, part, kit, extra) {
          load.needs_at_most(depot.view, self, extra)
        }
      }
    }

    invariant load.counts_its_kits(depot.view)
    invariant every number: Number {
      needed.get(number) == needed_for(depot.view, load.parts(), number)
    }

    prove every part: Number {
      every extra: Pieces {
        if count == 1 and @is_way_to(picks, depot, part, kit, extra) {
          load.is_within(depot, self, extra)
        }
      }
    } by {
      stays_within(self, load, depot, part, kit, extra)
    }

    if not load.is_in_stock(depot.shelves) { return none }
    missing = needed.beyond(count_wanted(load.adapters)).lines()
    if missing.is_empty() { return load }
    load.adapters.append(try as_listed(depot.view, missing))
    needed = load.recount(depot.view)
  }
}

fn as_listed(view: View, adapters: [Line]) -> List<Pick>? {
  claim (result is none) == any line in adapters { not offers.is_for(view, line.number) }
  claim if result is some(picks) {
    are_offered(view, picks) and every number: Number {
      picked_for(picks, number) == tally.count_of(adapters, number)
        and picked(picks, number) == picked_for(picks, number)
    }
  }

  if not adapters.all(line => offers.options(view, line.number).has(line.number)) { return none }
  adapters.map(line => Pick { wanted: line.number, part: line.number, count: line.count })
}

// A load with as many of these adapters as it needs, or none if they're too few.
pub fn Load.from_adapters(view: View, picks: [Pick], adapters: [Pick], kits: Tally) -> Load? {
  proved require are_offered(view, picks) and are_offered(view, adapters)
  claim if result is some(load) {
    load.is_valid(view) and every number: Number {
      picked_for(load.picks, number) == picked_for(picks, number)
        and load.kits.get(number) <= kits.get(number)
    }
  }

  var load = Load { picks, adapters, kits, boxed: unpack(view, kits.lines()) }
  needed = load.recount(view)
  if not needed.beyond(count_wanted(adapters)).lines().is_empty() { return none }
  load.drop_surplus_adapters(view)
  load
}

// A negative `change` takes kits away. The loose parts have to be counted again afterward.
fn Load.add_kits(edit self, view: View, kit: Number, change: Int) {
  proved require @counts_its_boxes(view)
  claim identical(self, Load { ..old self, kits: @kits, boxed: @boxed }) and @counts_its_boxes(view)
  claim every number: Number {
    @kits.get(number) == (old @kits).get(number) + (if number == kit { change } else { 0 })
  }

  claim every part: Number {
    @boxed.get(part) == (old @boxed).get(part) + change * in_one_kit(view, kit, part)
  } by {
    kits_add_up(view, (old @kits).lines(), @kits.lines(), kit, change, part)
  }

  @kits.add(kit, change)
  @boxed = unpack(view, @kits.lines())
}

// ## Leaving things behind

// **Kits.** Every kit has to be opened, and nothing comes loose while a kit has a spare piece that
// may take its place.
pub spec fn Load.has_no_waste(self, view: View) -> Bool {
  (every kit in @kits.lines() { @opens_all(view, kit.number) })
    and @uses_spares(view, @picks)
    and @uses_spares(view, @adapters)
}

// Too few of some part are spare to fill one of these kits again.
spec fn Load.opens_all(self, view: View, kit: Number) -> Bool {
  any part: Number { @spare(part) < in_one_kit(view, kit, part) }
}

spec fn Load.uses_spares(self, view: View, picks: [Pick]) -> Bool {
  every pick in picks {
    pick.count == 0
      or @loose.get(pick.part) == 0
      or every other in offers.options(view, pick.wanted) { @spare(other) == 0 }
  }
}

pub spec fn Load.is_valid(self, view: View) -> Bool {
  @has_its_adapters(view)
    and @counts_its_kits(view)
    and are_offered(view, @picks)
    and are_offered(view, @adapters)
}

// It supplies as much as `other`, with no more of anything.
pub spec fn Load.does_the_job_of(self, other: Load) -> Bool {
  every number: Number {
    picked_for(@picks, number) == picked_for(other.picks, number)
      and @kits.get(number) <= other.kits.get(number)
      and @loose.get(number) <= other.loose.get(number)
  }
}

// Leaves out one thing that isn't needed, or returns none.
pub fn Load.lighter(self, view: View) -> Load? {
  proved require @is_valid(view)
  claim if result is some(load) {
    load.is_valid(view) and load.does_the_job_of(self)
  } else {
    @has_no_waste(view)
  }

  var load = copy self
  if @unopened_kits(view) is some(kits) {
    load.add_kits(view, kits.number, -kits.count)
  } else if @with_a_spare(view, @picks) is some(picks) {
    load.picks = picks
  } else {
    load.adapters = try @with_a_spare(view, @adapters)
  }

  proof more_parts_need_more(view, load.parts(), @parts())
  load.drop_surplus_adapters(view)
  load
}

fn Load.unopened_kits(self, view: View) -> Line? {
  claim if result is some(found) {
    every part: Number {
      0 <= found.count * in_one_kit(view, found.number, part) <= @spare(part)
    }
  } else {
    every kit in @kits.lines() { @opens_all(view, kit.number) }
  }

  for kit in @kits.lines() {
    count = @count_unopened(view, kit)
    if count > 0 { return Line { ..kit, count } }
  }

  none
}

fn Load.count_unopened(self, view: View, kit: Line) -> Quantity {
  claim every part: Number {
    0 <= result * in_one_kit(view, kit.number, part) <= @spare(part)
  }

  claim result > 0 or kit.count == 0 or @opens_all(view, kit.number)

  contents = unpack(view, [Line { ..kit, count: 1 }])
  prove every part: Number { contents.get(part) == in_one_kit(view, kit.number, part) }
  pieces = contents.lines()
  var count = kit.count
  for done, piece in pieces {
    invariant every it in pieces[..done] { count * it.count <= @spare(it.number) }

    count = min(count, @spare(piece.number) / piece.count)
  }

  count
}

// Changes one of these picks, so that a kit's spare pieces take the place of loose ones.
fn Load.with_a_spare(self, view: View, picks: [Pick]) -> List<Pick>? {
  proved require are_offered(view, picks)
  claim if result is none { @uses_spares(view, picks) }
  claim if result is some(changed) {
    are_offered(view, changed) and every number: Number {
      picked_for(changed, number) == picked_for(picks, number)
        and picked(changed, number) <= picked(picks, number) + @spare(number)
    }
  }

  for done, Pick { wanted, part, count } in picks {
    invariant @uses_spares(view, picks[..done])

    loose = min(count, @loose.get(part))
    if loose == 0 { continue }
    options = offers.options(view, wanted)
    other = options.first_where(it => @spare(it) > 0) else continue
    moved = min(loose, @spare(other))
    return adjusted(adjusted(copy picks, wanted, part, -moved), wanted, other, moved)
  }

  none
}

// True while adapters are being dropped. The loose parts may not have been counted since.
spec fn Load.lacks_no_adapter(self, view: View) -> Bool {
  every number: Number {
    picked_for(@adapters, number) >= needed_for(view, @parts(), number)
      and @loose.get(number) >= picked(@picks + @adapters, number) - @boxed.get(number)
  }
}

fn Load.drop_surplus_adapters(edit self, view: View) {
  proved require @lacks_no_adapter(view) and @counts_its_boxes(view)
  proved require are_offered(view, @picks) and are_offered(view, @adapters)
  claim @is_valid(view) and @does_the_job_of(old self)

  loop {
    invariant @lacks_no_adapter(view) and are_offered(view, @adapters)
    invariant identical(self, Load { ..old self, adapters: @adapters, used: @used, loose: @loose })
    invariant @does_the_job_of(old self)

    spec before = @parts()
    needed = @recount(view)
    proof more_parts_need_more(view, @parts(), before)
    surplus = count_wanted(@adapters).beyond(needed)
    prove every number: Number {
      surplus.get(number) == 0 or any it in @adapters { it.wanted == number }
    }

    Pick { wanted, part, count } =
      @adapters.first_where(it => surplus.get(it.wanted) > 0) else return
    @adapters = adjusted(copy @adapters, wanted, part, -min(count, surplus.get(wanted)))
  }
}
