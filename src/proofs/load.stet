// Why more parts never need fewer adapters.
part of load

spec fn needed_by_one(view: View, part: Number, adapter: Number) -> Int {
  claim result >= 0

  needed_by(view, Line { number: part, count: 1 }, adapter)
}

proof fn needs_multiply(view: View, line: Line, adapter: Number) {
  claim needed_by(view, line, adapter) == line.count * needed_by_one(view, line.number, adapter)

  if view.catalog.items.get(line.number) is some(item) {
    lines_multiply(view, item.needs, line.count, adapter)
  }
}

proof fn lines_multiply(view: View, needs: [Need], count: Int, adapter: Number) {
  claim needs.sum(need => if calls_for(view, need, adapter) { count * need.count } else { 0 })
    == count * needs.sum(need => if calls_for(view, need, adapter) { need.count } else { 0 })

  if needs.size > 0 {
    lines_multiply(view, needs[..needs.size - 1], count, adapter)
  }
}

spec fn weigh(lines: [Line], weight: fn(Number) -> Int) -> Int {
  lines.sum(line => line.count * weight(line.number))
}

proof fn weight_splits(lines: [Line], weight: fn(Number) -> Int, number: Number) {
  spec others = lines.filter(it => it.number != number)
  claim weigh(lines, weight)
    == tally.count_of(lines, number) * weight(number) + weigh(others, weight)
  claim every other: Number {
    tally.count_of(others, other) == if other == number { 0 } else { tally.count_of(lines, other) }
  }

  if lines.size > 0 { weight_splits(lines[..lines.size - 1], weight, number) }
}

proof fn more_weighs_more(fewer: [Line], more: [Line], weight: fn(Number) -> Int) {
  require every number: Number {
    weight(number) >= 0 and tally.count_of(fewer, number) <= tally.count_of(more, number)
  }

  decreases fewer.size
  claim weigh(fewer, weight) <= weigh(more, weight)

  if fewer.first() is some(first) {
    spec number = first.number
    weight_splits(fewer, weight, number)
    weight_splits(more, weight, number)
    more_weighs_more(
      fewer.filter(it => it.number != number),
      more.filter(it => it.number != number),
      weight,
    )
  }
}

proof fn more_parts_need_more_of(view: View, fewer: [Line], more: [Line], adapter: Number) {
  require every part: Number { tally.count_of(fewer, part) <= tally.count_of(more, part) }
  claim needed_for(view, fewer, adapter) <= needed_for(view, more, adapter)

  prove every line: Line {
    needed_by(view, line, adapter) == line.count * needed_by_one(view, line.number, adapter)
  } by {
    needs_multiply(view, line, adapter)
  }

  more_weighs_more(fewer, more, part => needed_by_one(view, part, adapter))
}

proof fn more_parts_need_more(view: View, fewer: [Line], more: [Line]) {
  require every part: Number { tally.count_of(fewer, part) <= tally.count_of(more, part) }
  claim every adapter: Number {
    needed_for(view, fewer, adapter) <= needed_for(view, more, adapter)
  } by {
    more_parts_need_more_of(view, fewer, more, adapter)
  }
}

// ## Kits

proof fn contents_multiply(contents: [catalog.Content], count: Int, part: Number) {
  claim contents.sum(it => if it.part == part { count * it.count } else { 0 })
    == count * contents.sum(it => if it.part == part { it.count } else { 0 })

  if contents.size > 0 {
    contents_multiply(contents[..contents.size - 1], count, part)
  }
}

proof fn kits_add_up(
  view: View,
  before: [Line],
  after: [Line],
  kit: Number,
  change: Int,
  part: Number,
) {
  require every number: Number {
    tally.count_of(after, number)
      == tally.count_of(before, number) + if number == kit { change } else { 0 }
  }

  claim after.sum(it => in_kit(view, it, part))
    == before.sum(it => in_kit(view, it, part)) + change * in_one_kit(view, kit, part)

  prove every line: Line {
    in_kit(view, line, part) == line.count * in_one_kit(view, line.number, part)
  } by {
    if view.catalog.items.get(line.number) is some(item) {
      contents_multiply(item.contents, line.count, part)
    }
  }

  spec others_before = before.filter(it => it.number != kit)
  spec others_after = after.filter(it => it.number != kit)
  weight_splits(before, it => in_one_kit(view, it, part), kit)
  weight_splits(after, it => in_one_kit(view, it, part), kit)
  more_weighs_more(others_before, others_after, it => in_one_kit(view, it, part))
  more_weighs_more(others_after, others_before, it => in_one_kit(view, it, part))
}

// ## Load.with_listed_adapters

// `picks` has one more `part` than this load, and adding `extra` would supply it.
pub spec fn Load.is_way_to(
  self,
  picks: [Pick],
  depot: Depot,
  part: Number,
  kit: Number?,
  extra: Pieces,
) -> Bool {
  opaque
  @could_add(depot, part, kit, extra) and every number: Number {
    picked(picks, number) == picked(@picks, number) + Int(number == part)
  }
}

spec fn Load.needs_at_most(self, view: View, first: Load, extra: Pieces) -> Bool {
  every number: Number {
    more = picked_for(@adapters, number) - picked_for(first.adapters, number)
    more <= needed_for(view, extra.lines, number)
  }
}

spec fn Load.adds_as_listed(self, first: Load) -> Bool {
  every number: Number {
    picked(@adapters, number) - picked(first.adapters, number)
        == picked_for(@adapters, number) - picked_for(first.adapters, number)
      and picked_for(@adapters, number) >= picked_for(first.adapters, number)
  }
}

spec fn Load.is_within(self, depot: Depot, first: Load, extra: Pieces) -> Bool {
  @is_on(depot.shelves) and every number: Number {
    more = needed_for(depot.view, @parts(), number) - picked_for(first.adapters, number)
    more <= needed_for(depot.view, extra.lines, number)
      and (more <= 0 or offers.is_for(depot.view, number))
  }
}

proof fn stays_within(
  first: Load,
  load: Load,
  depot: Depot,
  part: Number,
  kit: Number?,
  extra: Pieces,
) {
  require first.has_its_adapters(depot.view),
    first.counts_its_kits(depot.view),
    first.is_on(depot.shelves)
  require first.is_way_to(load.picks, depot, part, kit, extra)
  require load.counts_its_kits(depot.view),
    load.needs_at_most(depot.view, first, extra),
    load.adds_as_listed(first)
  require every number: Number {
    load.kits.get(number) == first.kits.get(number) + Int(kit == number)
      and load.boxed.get(number)
        == first.boxed.get(number)
          + if kit is some(it) { in_one_kit(depot.view, it, number) } else { 0 }
  }

  claim load.is_within(depot, first, extra)

  prove every number: Number {
    first.has_enough(depot, part, kit, extra, number)
      and tally.count_of(load.parts(), number)
        <= tally.count_of(first.parts() + extra.lines, number)
      and load.loose.get(number) <= depot.shelves.level(number)
  }

  more_parts_need_more(depot.view, load.parts(), first.parts() + extra.lines)
}
