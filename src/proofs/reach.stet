// Why fitting, unfitting and upgrading take away no other fitting's place.
part of reach

// Whether a path is a place depends only on the fittings at the places around it.
pub proof fn outer_records_decide(parts: Catalog, a: Machine, b: Machine, goal: [u8]) {
  require a.model == b.model, a.build.serial == b.build.serial
  require a.has_disturbed_homes_of(b)
  require every outer: Text {
    if is_around(outer, goal) and is_place(parts, a, outer) and is_place(parts, b, outer) {
      a.record_at(outer) == b.record_at(outer)
    }
  }

  claim is_place(parts, a, goal) == is_place(parts, b, goal)

  prove every build: Build {
    if build.serial == a.build.serial {
      finds(layout.of(parts, a.built_as(build)), ['/'], a.model, goal)
        == finds(layout.of(parts, b.built_as(build)), ['/'], a.model, goal)
    }
  } by {
    finds_too(parts, a.built_as(build), b.built_as(build), ['/'], a.model, goal)
    finds_too(parts, b.built_as(build), a.built_as(build), ['/'], a.model, goal)
  }
}

pub proof fn upgrade_keeps_place(parts: Catalog, was: Machine, now: Machine, goal: [u8]) {
  require now.is_same_but_for_upgrades(was), is_place(parts, was, goal)
  claim is_place(parts, now, goal)

  prove every path: Text { leads_as_far(was, now, path) }
  prove every build: Build {
    if finds(layout.of(parts, was.built_as(build)), ['/'], was.model, goal) {
      finds(layout.of(parts, now.built_as(build)), ['/'], was.model, goal)
    }
  } by {
    finds_too(parts, was.built_as(build), now.built_as(build), ['/'], was.model, goal)
  }
}

// Whatever `a` may be taken to have at this path, so may `b`.
spec fn leads_as_far(a: Machine, b: Machine, path: [u8]) -> Bool {
  a.record_at(path)?.number == b.record_at(path)?.number
    and a.record_at(path)?.listed == b.record_at(path)?.listed
    and (b.has_hidden(path) or not a.has_hidden(path))
}

spec fn is_around(outer: [u8], path: [u8]) -> Bool {
  outer.is_prefix_of(path) and outer.size < path.size
}

proof fn finds_too(
  parts: Catalog,
  a: Machine,
  b: Machine,
  outer: [u8],
  number: Number,
  goal: [u8],
) {
  require identical(a.build, b.build)
  require every path: Text {
    if is_around(path, goal)
        and finds(layout.of(parts, a), outer, number, path)
        and finds(layout.of(parts, b), outer, number, path) {
      leads_as_far(a, b, path)
    }
  }

  decreases max(goal.size - outer.size, 0)
  claim if finds(layout.of(parts, a), outer, number, goal) {
    finds(layout.of(parts, b), outer, number, goal)
  }

  prove every position in layout.of(parts, a).positions(number) {
    every index in 1..=position.count {
      if finds_in(layout.of(parts, a), outer, position, index, goal) {
        finds_in(layout.of(parts, b), outer, position, index, goal)
      }
    }
  } by {
    spec inner = unit_path.inside(outer, position.name, index)
    if is_around(inner, goal) {
      prove finds(layout.of(parts, a), outer, number, inner)
        and finds(layout.of(parts, b), outer, number, inner)
      spec fitted = a.would_show(parts, inner, position.number)
      prove fitted == b.would_show(parts, inner, position.number)
      finds_too(parts, a, b, inner, fitted, goal)
      if a.has_hidden(inner) {
        prove b.has_hidden(inner)
        finds_too(parts, a, b, inner, position.number, goal)
      }
    }
  }
}

spec fn finds_in(whole: Layout, outer: [u8], position: Position, index: Int, goal: [u8]) -> Bool {
  inner = unit_path.inside(outer, position.name, index)
  finds(whole, inner, whole.installed.would_show(whole.view.catalog, inner, position.number), goal)
    or (whole.installed.has_hidden(inner) and finds(whole, inner, position.number, goal))
}

pub proof fn units_are_places(parts: Catalog, installed: Machine, steps: [Step]) {
  require layout.of(parts, installed).has_place(steps)
  claim every unit in layout.of(parts, installed).at(steps) {
    is_place(parts, installed, unit.path)
  }

  spec whole = layout.of(parts, installed)
  layout.has_all_at(whole, steps)
  prove every unit in whole.at(steps) { is_place(parts, installed, unit.path) } by {
    finds_what_is_held(whole, whole.top(), unit)
  }
}

proof fn finds_what_is_held(whole: Layout, outer: Spot, unit: Spot) {
  require whole.holds(outer, unit)
  decreases max(unit.path.size - outer.path.size, 0)
  claim finds(whole, outer.path, outer.number, unit.path)

  prove every inner in whole.inside(outer) {
    if whole.holds(inner, unit) { finds(whole, inner.path, inner.number, unit.path) }
  } by {
    finds_what_is_held(whole, inner, unit)
  }
}
