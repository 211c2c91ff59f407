// Records what has been fitted at a place in a machine.
import ./catalog { Catalog }
import ./layout
import ./machine { Machine }
import ./names { Number }
import ./offers
import ./place { Place }
import ./refusal { Refusal }
import ./walk { Walk }

pub spec fn is_recorded(
  parts: Catalog,
  was: Machine,
  now: Machine,
  target: Place,
  number: Number,
) -> Bool {
  before = layout.of(parts, was)
  after = layout.of(parts, now)
  units = before.at(target.steps)

  // **Only forward.** The part is for this machine, and what each unit showed leads to it.
  is_forward = offers.is_for(before.view, number)
    and every unit in units { parts.leads_to(unit.number, number) }

  // **Fittings.** A later lookup of this place finds the same units, each with the new part.
  is_shown = after.at(target.steps) == layout.renumbered(units, number)

  // Every unit that isn't at this place or inside it shows what it did.
  is_forward
    and is_shown
    and before.agrees_outside(after, units)
    and now.has_steps_back_to(was, units)
}

// Returns how many units the place has.
pub fn record(edit installed: Machine, parts: Catalog, target: Place, number: Number) -> Int {
  claim if succeeds { is_recorded(parts, old installed, installed, target, number) }

  // A new catalog may sell a model as a part, but no lookup would show a fitting at the top.
  if target.steps.is_empty() { fail Refusal.does_not_fit }

  spec before = layout.of(parts, installed)
  var walker = Walk(parts, installed)
  units = walker.units_at(target)
  proof layout.paths_differ(before, target.steps, units)
  installed.fit(parts, units, number)
  proof layout.others_are_kept(parts, before.installed, installed, units)
  proof layout.fitting_is_shown(before, layout.of(parts, installed), target.steps, number)
  units.size
}

// Each fitted unit at this place has gone one step back, and every unit outside shows what it did.
pub spec fn is_taken_back(parts: Catalog, was: Machine, now: Machine, target: Place) -> Bool {
  before = layout.of(parts, was)
  after = layout.of(parts, now)
  units = before.at(target.steps)
  now.is_a_step_back_from(was, parts, units) and before.agrees_outside(after, units)
}

// Returns how many of the place's units had a fitting.
pub fn take_back(edit installed: Machine, parts: Catalog, target: Place) -> Int {
  claim if succeeds { is_taken_back(parts, old installed, installed, target) }
  claim if succeeds {
    result == layout.of(parts, old installed)
      .at(target.steps)
      .count(it => (old installed).record_at(it.path) is not none)
  }

  spec before = layout.of(parts, installed)
  var walker = Walk(parts, installed)
  units = walker.units_at(target)
  proof layout.paths_differ(before, target.steps, units)
  count = installed.unfit(parts, units)
  proof layout.others_are_kept(parts, before.installed, installed, units)
  count
}
