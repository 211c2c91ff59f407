// Records what has been fitted at a place in a machine.
import ./catalog { Catalog }
import ./layout
import ./machine { Machine, Undone, Unit }
import ./names { Number }
import ./offers
import ./place { Place }
import ./reach
import ./refusal { Refusal }
import ./unit_path
import ./walk { Walk }

pub spec fn is_recorded(
  parts: Catalog,
  was: Machine,
  now: Machine,
  target: Place,
  number: Number,
) -> Bool {
  before = layout.of(parts, was)
  after = layout.of(parts, now)
  units = before.at(target.steps)

  // **Only forward.** The part is for this machine, and what each unit showed leads to it.
  is_forward = offers.is_for(before.view, number)
    and every unit in units { parts.leads_to(unit.number, number) }

  // **Fittings.** A later lookup of this place finds the same units, each with the new part.
  is_shown = after.at(target.steps) == layout.renumbered(units, number)

  // Every unit that isn't at this place or inside it shows what it did.
  before.has_place(target.steps)
    and is_forward
    and is_shown
    and before.agrees_outside(after, units)
    and now.has_steps_back_to(was, units)
    and now.notes_what_was_hidden(was, parts, units)
}

// Returns the place's units.
pub fn record(
  edit installed: Machine,
  parts: Catalog,
  target: Place,
  number: Number,
) -> List<Unit> {
  claim if succeeds { is_recorded(parts, old installed, installed, target, number) }
  claim if succeeds {
    layout.spots(result) == layout.of(parts, old installed).at(target.steps)
  }

  // A new catalog may sell a model as a part, but no lookup would show a fitting at the top.
  if target.steps.is_empty() { fail Refusal.does_not_fit }

  spec before = layout.of(parts, installed)
  var walker = Walk(parts, installed)
  units = walker.units_at(target)
  proof layout.paths_differ(before, target.steps, units)
  pieces = Map.of(units, unit => (unit.path, number))
  prove every unit in units { pieces.get(unit.path) == number }
  installed.fit(parts, units, pieces)
  prove every unit in units { offers.is_option(before.view, unit.number, number) }
  proof layout.fitting_is_shown(before, layout.of(parts, installed), target.steps, number)
  units
}

// There's a place that FIT accepts, and that has just this unit.
pub spec fn is_named(parts: Catalog, installed: Machine, unit: Unit) -> Bool {
  any target: Place {
    1 <= target.steps.size <= 32
      and layout.of(parts, installed).has_place(target.steps)
      and layout.of(parts, installed).at(target.steps) == [layout.spot(unit)]
  }
}

// **DONE.** Each piece has gone on a unit that FIT could name, and was an option for what that unit
// showed. Nothing outside those units has changed, and the machine isn't over its limit.
pub spec fn are_recorded(
  parts: Catalog,
  was: Machine,
  now: Machine,
  pieces: Map<Text, Number>,
  units: [Unit],
) -> Bool {
  are_fitted = every unit in units {
    is_named(parts, was, unit)
      and pieces.get(unit.path) is some(piece)
      and offers.is_option(layout.of(parts, was).view, unit.number, piece)
      and now.shows(parts, unit.path, unit.listed) == piece
  }

  are_fitted
    and (every path, _ in pieces {
      any unit in units { unit.path == path }
    })
    and now.is_unchanged_outside(was, units)
    and now.has_steps_back_to(was, layout.spots(units))
    and now.notes_what_was_hidden(was, parts, layout.spots(units))
    and now.fittings.size <= 100_000
}

// Records a piece at each of these units' paths, as a FIT of each would. Returns the units.
pub fn record_each(
  edit installed: Machine,
  parts: Catalog,
  pieces: Map<Text, Number>,
) -> List<Unit> {
  proved require unit_path.are_flat(pieces)
  claim if succeeds {
    are_recorded(parts, old installed, installed, pieces, result)
  }

  var units = List<Unit>()
  for path, _ in pieces {
    invariant every unit in units { pieces.has(unit.path) and is_named(parts, installed, unit) }
    invariant every done: Text {
      (pieces.has(done) and not _rest.has(done)) == any unit in units { unit.path == done }
    }

    invariant machine.are_distinct(units)

    units.push(named_unit(parts, installed, path))
  }

  prove layout.is_flat(layout.spots(units))
  installed.fit(parts, units, pieces)
  units
}

// Looks a unit up by its place, as FIT would, and so refuses one that FIT couldn't name.
fn named_unit(parts: Catalog, installed: Machine, path: Str) -> Unit {
  claim if succeeds { result.path == path and is_named(parts, installed, result) }

  target = Place {}.follow(place.of_path(path))
  if target.steps.is_empty() { fail Refusal.does_not_fit }
  var walker = Walk(parts, installed)
  found = walker.units_at(target)
  if found.size != 1 or found[0].path != path { panic("a unit's path names just that unit") }
  found[0]
}

// Each fitted unit at this place has gone one step back, and every unit outside shows what it did.
pub spec fn is_taken_back(parts: Catalog, was: Machine, now: Machine, target: Place) -> Bool {
  before = layout.of(parts, was)
  after = layout.of(parts, now)
  units = before.at(target.steps)
  now.is_a_step_back_from(was, parts, units) and before.agrees_outside(after, units)
}

// Returns the fittings that the place's units had.
pub fn take_back(edit installed: Machine, parts: Catalog, target: Place) -> List<Undone> {
  claim if succeeds { is_taken_back(parts, old installed, installed, target) }
  claim if succeeds {
    result.size == layout.of(parts, old installed)
      .at(target.steps)
      .count(it => (old installed).record_at(it.path) is not none)
  }

  spec before = layout.of(parts, installed)
  var walker = Walk(parts, installed)
  units = walker.units_at(target)
  proof layout.paths_differ(before, target.steps, units)
  undone = installed.unfit(parts, units)
  proof layout.others_are_kept(parts, before.installed, installed, units)
  undone
}

// **Undoing.** On a machine that the server would start with, UNFIT of the place that was just
// fitted puts back every fitting, even a hidden one, and every place has the units that it had.
pub proof fn unfit_undoes_fit(
  parts: Catalog,
  was: Machine,
  fitted: Machine,
  undone: Machine,
  target: Place,
  number: Number,
) {
  require was.has_known_numbers(parts), reach.places_all(parts, was)
  require is_recorded(parts, was, fitted, target, number)
  require is_taken_back(parts, fitted, undone, target)
  claim undone.model == was.model and undone.build == was.build
  claim every path: Text { undone.record_at(path) == was.record_at(path) }
  claim every other: Place {
    layout.of(parts, undone).at(other.steps) == layout.of(parts, was).at(other.steps)
  } by {
    layout.nothing_has_moved(layout.of(parts, was), layout.of(parts, undone), other.steps)
  }

  spec units = layout.of(parts, was).at(target.steps)
  prove undone.is_a_step_back_from(fitted, parts, units)
  prove every path: Text { undone.record_at(path) == was.record_at(path) } by {
    none_is_lost(parts, was, undone, path)
  }
}

// The fittings around one are back, so it has the place that it had.
proof fn none_is_lost(parts: Catalog, was: Machine, undone: Machine, goal: Text) {
  require reach.places_all(parts, was), undone.model == was.model, undone.build == was.build
  require every path: Text {
    undone.record_at(path) == was.record_at(path)
      or (was.record_at(path) is some(it)
        and not reach.is_place(parts, undone, path, it.hidden_around))
  }

  decreases goal.size
  claim undone.record_at(goal) == was.record_at(goal)

  prove every outer: Text {
    if outer.size < goal.size { undone.record_at(outer) == was.record_at(outer) }
  } by {
    none_is_lost(parts, was, undone, outer)
  }

  reach.outer_records_decide(parts, undone, was, goal)
}
