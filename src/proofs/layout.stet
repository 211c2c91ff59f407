// Why a path is enough to tell one unit from another.
part of layout

pub proof fn has_outer_place(layout: Layout, steps: [Step], size: Int) {
  require 0 <= size <= steps.size
  claim if layout.has_place(steps) { layout.has_place(steps[..size]) }

  if size < steps.size { has_outer_place(layout, steps[..steps.size - 1], size) }
}

// `unit` is `outer`, or is somewhere inside it.
pub spec fn Layout.holds(self, outer: Spot, unit: Spot) -> Bool {
  decreases max(unit.path.size - outer.path.size, 0)
  claim if result { outer.path.is_prefix_of(unit.path) }

  unit == outer
    or (outer.path.size < unit.path.size and any inner in @inside(outer) { @holds(inner, unit) })
}

pub spec fn Layout.has(self, unit: Spot) -> Bool { @holds(@top(), unit) }

pub proof fn holds_inner(layout: Layout, outer: Spot, middle: Spot, inner: Spot) {
  require layout.holds(outer, middle), layout.inside(middle).has(inner)
  decreases max(middle.path.size - outer.path.size, 0)
  claim layout.holds(outer, inner)

  prove every next in layout.inside(outer) {
    if layout.holds(next, middle) { layout.holds(next, inner) }
  } by {
    holds_inner(layout, next, middle, inner)
  }
}

proof fn step_stays_inside(layout: Layout, outer: Spot, step: Step) {
  require layout.has_room(outer, step)
  claim every inner in layout.step_from(outer, step) { layout.inside(outer).has(inner) }

  if layout.positions(outer.number).first_where(it => it.name == step.position) is some(position) {
    spec row = layout.row(outer, position, 1, position.count)
    prove every i, inner in layout.step_from(outer, step) {
      inner == row[i + (step.span?.first else 1) - 1]
    }
  }
}

pub proof fn has_all_at(layout: Layout, steps: [Step]) {
  require layout.has_place(steps)
  claim every unit in layout.at(steps) { layout.has(unit) }

  if steps.last() is some(step) {
    has_all_at(layout, steps[..steps.size - 1])
    prove every outer in layout.at(steps[..steps.size - 1]) {
      every inner in layout.step_from(outer, step) { layout.has(inner) }
    } by {
      step_stays_inside(layout, outer, step)
      holds_inner(layout, layout.top(), outer, inner)
    }
  }
}

// Neither is inside the other.
spec fn are_apart(a: Spot, b: Spot) -> Bool {
  not a.path.is_prefix_of(b.path) and not b.path.is_prefix_of(a.path)
}

spec fn are_all_apart(units: [Spot]) -> Bool {
  every i in 0..units.size {
    every j in 0..i { are_apart(units[i], units[j]) }
  }
}

proof fn insides_are_apart(a: Spot, b: Spot, in_a: Spot, in_b: Spot) {
  require a.path.is_prefix_of(in_a.path), b.path.is_prefix_of(in_b.path)
  claim if are_apart(a, b) { are_apart(in_a, in_b) }
}

spec fn are_groups_apart(these: [Spot], those: [Spot]) -> Bool {
  every a in these {
    every b in those { are_apart(a, b) }
  }
}

proof fn joined_are_apart<T: Exact>(items: [T], group: fn(T) -> List<Spot>) {
  require every item in items { are_all_apart(group(item)) }
  require every i in 0..items.size {
    every j in 0..i { are_groups_apart(group(items[i]), group(items[j])) }
  }

  claim are_all_apart(items.flat_map(group))

  if items.last() is some(last) {
    spec earlier = items[..items.size - 1]
    joined_are_apart(earlier, group)
    prove are_groups_apart(group(last), earlier.flat_map(group))
  }
}

proof fn row_is_apart(layout: Layout, outer: Spot, position: Position, first: Int, last: Int) {
  claim are_all_apart(layout.row(outer, position, first, last))
}

proof fn rows_are_apart(layout: Layout, outer: Spot, a: Position, b: Position) {
  require a.name != b.name
  claim are_groups_apart(layout.row(outer, a, 1, a.count), layout.row(outer, b, 1, b.count))
}

proof fn inside_is_apart(layout: Layout, outer: Spot) {
  claim are_all_apart(layout.inside(outer))

  spec all = layout.positions(outer.number)

  // This comes from the claim on catalog.Item.
  prove every i in 0..all.size {
    every j in 0..i { all[i].name != all[j].name }
  }

  prove every it in all { are_all_apart(layout.row(outer, it, 1, it.count)) } by {
    row_is_apart(layout, outer, it, 1, it.count)
  }

  prove every i in 0..all.size {
    every j in 0..i {
      are_groups_apart(
        layout.row(outer, all[i], 1, all[i].count),
        layout.row(outer, all[j], 1, all[j].count),
      )
    }
  } by {
    rows_are_apart(layout, outer, all[i], all[j])
  }

  joined_are_apart(all, it => layout.row(outer, it, 1, it.count))
}

pub proof fn inside_has(layout: Layout, outer: Spot, position: Position, index: Int) {
  require layout.positions(outer.number).has(position), 1 <= index <= position.count
  claim layout.inside(outer).has(layout.spot_in(outer, position, index))

  prove layout.row(outer, position, 1, position.count)[index - 1]
    == layout.spot_in(outer, position, index)
}

pub proof fn inside_is_found_by_name(layout: Layout, outer: Spot) {
  spec all = layout.positions(outer.number)
  claim every a in all {
    every b in all { a.name != b.name or a == b }
  }

  claim every inner in layout.inside(outer) {
    any position in all {
      any index in 1..=position.count { inner == layout.spot_in(outer, position, index) }
    }
  }
}

pub proof fn path_names_one_unit(layout: Layout, outer: Spot, a: Spot, b: Spot) {
  require layout.holds(outer, a), layout.holds(outer, b), a.path == b.path
  decreases max(a.path.size - outer.path.size, 0)
  claim a == b

  inside_is_apart(layout, outer)
  prove every over_a in layout.inside(outer) {
    every over_b in layout.inside(outer) {
      if layout.holds(over_a, a) and layout.holds(over_b, b) { a == b }
    }
  } by {
    insides_are_apart(over_a, over_b, a, b)
    path_names_one_unit(layout, over_a, a, b)
  }
}

// ## Walk.gather

// What's true of the units that the walk has dealt with, and those that it has yet to.
pub spec fn Layout.is_walking(self, roots: [Spot], done: [Spot], pending: [Spot]) -> Bool {
  (every unit in done + pending { @is_under(roots, unit) })
    and (every root in roots { done.has(root) or pending.has(root) })
    and (every unit: Spot { done.count_of(unit) <= 1 })
    and every unit in done {
      @is_whole(unit.number)
        or every inner in @inside(unit) { done.has(inner) or pending.has(inner) }
    }
}

spec fn Layout.is_under(self, roots: [Spot], unit: Spot) -> Bool {
  @has(unit) and every part: Spot {
    if @covers(unit, part) { @any_covers(roots, part) }
  }
}

pub proof fn walk_starts(layout: Layout, places: [Place]) {
  require every it in places { layout.has_place(it.steps) }
  claim layout.is_walking(layout.at_all(places), [], layout.at_all(places).reversed())

  prove every it in places {
    every root in layout.at(it.steps) { layout.has(root) }
  } by {
    has_all_at(layout, it.steps)
  }
}

pub proof fn walk_goes_on(layout: Layout, roots: [Spot], done: [Spot], rest: [Spot], next: Spot) {
  require layout.is_walking(roots, done, rest + [next])
  claim if any unit in done { unit.path == next.path } {
    layout.is_walking(roots, done, rest)
  } else if layout.is_whole(next.number) {
    layout.is_walking(roots, done + [next], rest)
  } else {
    layout.is_walking(roots, done + [next], rest + layout.inside(next).reversed())
  }

  prove layout.is_under(roots, next)
  prove every unit in done { layout.is_under(roots, unit) }
  prove every unit in rest { layout.is_under(roots, unit) }
  prove every unit in done {
    if unit.path == next.path { unit == next }
  } by {
    path_names_one_unit(layout, layout.top(), unit, next)
  }

  if not layout.is_whole(next.number) {
    prove every inner in layout.inside(next) { layout.is_under(roots, inner) } by {
      holds_inner(layout, layout.top(), next, inner)
    }
  }
}

proof fn walk_misses_nothing(layout: Layout, roots: [Spot], done: [Spot], outer: Spot, part: Spot) {
  require layout.is_walking(roots, done, []), done.has(outer), layout.covers(outer, part)
  decreases max(part.path.size - outer.path.size, 0)
  claim done.has(part)

  if not layout.is_whole(outer.number) {
    prove every inner in layout.inside(outer) {
      if layout.covers(inner, part) { done.has(part) }
    } by {
      walk_misses_nothing(layout, roots, done, inner, part)
    }
  }
}

pub spec fn Layout.parts_among(self, units: [Spot]) -> Inventory {
  Inventory { parts: units.filter(unit => @is_whole(unit.number)) }
}

pub proof fn walk_ends(layout: Layout, roots: [Spot], done: [Spot]) {
  require layout.is_walking(roots, done, [])
  claim layout.is_inventory(layout.parts_among(done), roots)

  prove every root in roots {
    every part: Spot {
      if layout.covers(root, part) { done.has(part) }
    }
  } by {
    walk_misses_nothing(layout, roots, done, root, part)
  }

  prove every part in done {
    if layout.is_whole(part.number) { layout.covers(part, part) and layout.any_covers(roots, part) }
  }
}
