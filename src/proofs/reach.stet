// Why fitting and unfitting take away no other fitting's place.
part of reach

// Whether a path is a place depends only on the fittings at the places around it.
pub proof fn outer_records_decide(parts: Catalog, a: Machine, b: Machine, goal: [u8]) {
  require a.model == b.model, a.build.serial == b.build.serial
  require every outer: Text {
    if is_around(outer, goal) { a.record_at(outer) == b.record_at(outer) }
  }

  claim every hidden: PathSizes {
    is_place(parts, a, goal, hidden) == is_place(parts, b, goal, hidden)
  }

  prove every hidden: PathSizes {
    every build: Build {
      finds(layout.of(parts, a.built_as(build)), ['/'], a.model, goal, hidden)
        == finds(layout.of(parts, b.built_as(build)), ['/'], a.model, goal, hidden)
    }
  } by {
    finds_alike(parts, a.built_as(build), b.built_as(build), ['/'], a.model, goal, hidden)
  }
}

spec fn is_around(outer: [u8], path: [u8]) -> Bool {
  outer.is_prefix_of(path) and outer.size < path.size
}

proof fn finds_alike(
  parts: Catalog,
  a: Machine,
  b: Machine,
  outer: [u8],
  number: Number,
  goal: [u8],
  hidden: PathSizes,
) {
  require identical(a.build, b.build)
  require every path: Text {
    if is_around(path, goal) { a.record_at(path) == b.record_at(path) }
  }

  decreases max(goal.size - outer.size, 0)
  claim finds(layout.of(parts, a), outer, number, goal, hidden)
    == finds(layout.of(parts, b), outer, number, goal, hidden)

  prove every position in layout.of(parts, a).positions(number) {
    every index in 1..=position.count {
      finds_in(layout.of(parts, a), outer, position, index, goal, hidden)
        == finds_in(layout.of(parts, b), outer, position, index, goal, hidden)
    }
  } by {
    spec inner = unit_path.inside(outer, position.name, index)
    if is_around(inner, goal) {
      finds_alike(
        parts,
        a,
        b,
        inner,
        a.shows_with(parts, inner, position.number, hidden),
        goal,
        hidden,
      )
    }
  }
}

spec fn finds_in(
  whole: Layout,
  outer: [u8],
  position: Position,
  index: Int,
  goal: [u8],
  hidden: PathSizes,
) -> Bool {
  inner = unit_path.inside(outer, position.name, index)
  finds(
    whole,
    inner,
    whole.installed.shows_with(whole.view.catalog, inner, position.number, hidden),
    goal,
    hidden,
  )
}

pub proof fn units_are_places(parts: Catalog, installed: Machine, steps: [Step]) {
  require layout.of(parts, installed).has_place(steps)
  claim every unit in layout.of(parts, installed).at(steps) {
    is_place_now(parts, installed, unit.path)
  }

  spec whole = layout.of(parts, installed)
  layout.has_all_at(whole, steps)
  prove every unit in whole.at(steps) {
    every hidden: PathSizes {
      if installed.hides_just(parts, unit.path, hidden) {
        is_place(parts, installed, unit.path, hidden)
      }
    }
  } by {
    finds_what_is_held(whole, whole.top(), unit, hidden)
  }
}

// It's a place with just the fittings hidden that are hidden now.
pub spec fn is_place_now(parts: Catalog, installed: Machine, path: [u8]) -> Bool {
  every hidden: PathSizes {
    if installed.hides_just(parts, path, hidden) { is_place(parts, installed, path, hidden) }
  }
}

proof fn finds_what_is_held(whole: Layout, outer: Spot, unit: Spot, hidden: PathSizes) {
  require whole.holds(outer, unit),
    whole.installed.hides_just(whole.view.catalog, unit.path, hidden)
  decreases max(unit.path.size - outer.path.size, 0)
  claim finds(whole, outer.path, outer.number, unit.path, hidden)

  prove every inner in whole.inside(outer) {
    if whole.holds(inner, unit) {
      number = whole.installed.shows_with(whole.view.catalog, inner.path, inner.listed, hidden)
      finds(whole, inner.path, number, unit.path, hidden)
    }
  } by {
    finds_what_is_held(whole, inner, unit, hidden)
    prove inner.path.last() == '/' and whole.as_shown(inner) == inner
    prove unit.path[..inner.path.size] == inner.path
  }
}
