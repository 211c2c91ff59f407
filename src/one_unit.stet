// What's at one unit's path, with the upgrades that its machine has now. Unlike a Walk, this has no
// limit on depth.
import ./catalog { Catalog }
import ./layout { Spot }
import ./machine { Machine, Unit }
import ./names { Number }
import ./offers
import ./unit_path

// A lookup finds a unit at this path, and shows the part that was fitted there.
pub spec fn is_shown(parts: Catalog, installed: Machine, path: [u8]) -> Bool {
  any unit: Spot {
    layout.of(parts, installed).has(unit)
      and unit.path == path
      and installed.record_at(path)?.number == unit.number
      and not installed.hides(parts, path)
  }
}

pub fn shows_fitting(parts: Catalog, installed: Machine, path: Str) -> Bool {
  claim result == is_shown(parts, installed, path)

  unit = unit_at(parts, installed, path) else return false
  installed.unhidden_record(parts, path)?.number == unit.number
}

// A lookup finds a unit at this path, and the piece is one of its options.
pub spec fn is_option_at(parts: Catalog, installed: Machine, path: [u8], piece: Number) -> Bool {
  any unit: Spot {
    layout.of(parts, installed).has(unit)
      and unit.path == path
      and offers.is_option(layout.of(parts, installed).view, unit.number, piece)
  }
}

pub fn may_fit(parts: Catalog, installed: Machine, path: Str, piece: Number) -> Bool {
  claim result == is_option_at(parts, installed, path, piece)

  unit = unit_at(parts, installed, path) else return false
  offers.options(installed.view(parts), unit.number).has(piece)
}

fn unit_at(parts: Catalog, installed: Machine, goal: Str) -> Unit? {
  spec whole = layout.of(parts, installed)
  claim if result is some(found) { found.path == goal and whole.has(layout.spot(found)) }
  claim every it: Spot {
    if it.path == goal.bytes and whole.has(it) {
      result is some(found) and layout.spot(found) == it
    }
  }

  var unit = installed.whole()
  while unit.path != goal {
    invariant every it: Spot {
      if it.path == goal.bytes and whole.has(it) { whole.holds(layout.spot(unit), it) }
    }

    inner = try step_toward(parts, installed, unit, goal)
    proof layout.holds_inner(whole, whole.top(), layout.spot(unit), layout.spot(inner))
    unit = inner
  }

  unit
}

// The unit in `outer` that `goal` is, or is inside.
fn step_toward(parts: Catalog, installed: Machine, outer: Unit, goal: Str) -> Unit? {
  spec whole = layout.of(parts, installed)
  spec inside = whole.inside(layout.spot(outer))
  claim if result is some(unit) { inside.has(layout.spot(unit)) }
  claim every inner in inside {
    if inner.path.is_prefix_of(goal.bytes) { result is some(unit) and layout.spot(unit) == inner }
  }

  proof layout.inside_is_found_by_name(whole, layout.spot(outer))
  next = try unit_path.next_toward(outer.path, goal)
  position = try installed.view(parts).position(outer.number, next.name)
  if not (1 <= next.index <= position.count) { return none }
  proof layout.inside_has(whole, layout.spot(outer), position, next.index)
  installed.unit_in(parts, outer, position, next.index)
}
