// Why a fitting changes what's shown at its own place, and nowhere else.
part of layout

pub proof fn paths_differ(layout: Layout, steps: [Step], units: [Unit]) {
  require spots(units) == layout.at(steps)
  claim machine.are_distinct(units) and is_flat(spots(units))

  place_is_apart(layout, steps)
}

pub proof fn others_are_kept(parts: Catalog, before: Machine, after: Machine, units: [Unit]) {
  require after.is_unchanged_outside(before, units)
  claim of(parts, before).agrees_outside(of(parts, after), spots(units))
}

// The two differ only in what's fitted strictly inside these units.
spec fn Layout.agrees_down_to(self, other: Layout, units: [Spot]) -> Bool {
  @is_built_like(other) and every it: Spot {
    @agrees_at(other, it) or any unit in units {
      unit.path.is_prefix_of(it.path) and unit.path.size < it.path.size
    }
  }
}

proof fn step_changes_numbers_alone(before: Layout, after: Layout, outers: [Spot], step: Step) {
  require before.is_built_like(after)
  claim outers.flat_map(it => after.step_from(it, step))
    == outers.flat_map(it => before.step_from(it, step)).map(it => after.as_shown(it))

  if outers.last() is some(last) {
    step_changes_numbers_alone(before, after, outers[..outers.size - 1], step)
    prove after.step_from(last, step) == before.step_from(last, step).map(it => after.as_shown(it))
  }
}

proof fn step_goes_down(layout: Layout, steps: [Step]) {
  require steps.size > 0
  claim every it in layout.at(steps) {
    layout.as_shown(it) == it and any outer in layout.at(steps[..steps.size - 1]) {
      outer.path.is_prefix_of(it.path) and outer.path.size < it.path.size
    }
  }

  prove every outer in layout.at(steps[..steps.size - 1]) {
    every it in layout.step_from(outer, steps[steps.size - 1]) {
      layout.as_shown(it) == it
        and outer.path.is_prefix_of(it.path)
        and outer.path.size < it.path.size
    }
  }
}

proof fn outer_units_stay(before: Layout, after: Layout, steps: [Step]) {
  require before.agrees_down_to(after, before.at(steps))
  claim after.at(steps) == before.at(steps)

  if steps.last() is some(step) {
    spec earlier = steps[..steps.size - 1]
    step_goes_down(before, steps)
    outer_units_stay(before, after, earlier)
    step_changes_numbers_alone(before, after, before.at(earlier), step)
    place_is_apart(before, steps)
    prove every it in before.at(steps) { before.agrees_at(after, it) and after.as_shown(it) == it }
  }
}

pub proof fn nothing_has_moved(before: Layout, after: Layout, steps: [Step]) {
  require before.agrees_outside(after, [])
  claim after.at(steps) == before.at(steps)

  outer_units_stay(before, after, steps)
}

pub proof fn fitting_is_shown(before: Layout, after: Layout, steps: [Step], number: Number) {
  require before.agrees_outside(after, before.at(steps))
  require every it in before.at(steps) { after.as_shown(it).number == number }
  claim steps.size == 0 or after.at(steps) == renumbered(before.at(steps), number)

  if steps.last() is some(step) {
    spec earlier = steps[..steps.size - 1]
    step_goes_down(before, steps)
    outer_units_stay(before, after, earlier)
    step_changes_numbers_alone(before, after, before.at(earlier), step)
  }
}
