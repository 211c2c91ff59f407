// Records what has been fitted at a place in a machine.
import ./catalog { Catalog }
import ./layout
import ./machine { Machine }
import ./names { Number }
import ./offers
import ./place { Place }
import ./walk { Walk }

// Returns how many units the place has.
pub fn record(edit installed: Machine, parts: Catalog, target: Place, number: Number) -> Int {
  spec before = layout.of(parts, old installed)

  // **Only forward.** The part was on offer for what a lookup showed at each unit.
  claim if succeeds {
    every unit in before.at(target.steps) { offers.options(before.view, unit.number).has(number) }
  }

  // **Fittings.** A later lookup of this place finds the same units, each with the new part.
  claim if succeeds and target.steps.size > 0 {
    layout.of(parts, installed).at(target.steps)
      == layout.renumbered(before.at(target.steps), number)
  }

  // Every unit that isn't at this place or inside it shows what it did.
  claim if succeeds {
    before.agrees_outside(layout.of(parts, installed), before.at(target.steps))
  }

  var walker = Walk(parts, installed)
  units = walker.units_at(target)
  proof layout.paths_differ(before, target.steps, units)
  installed.fit(parts, units, number)
  proof layout.others_are_kept(parts, before.installed, installed, units)
  proof layout.fitting_is_shown(before, layout.of(parts, installed), target.steps, number)
  units.size
}

pub fn forget(edit installed: Machine, parts: Catalog, target: Place) {
  spec before = layout.of(parts, old installed)
  claim if succeeds {
    before.agrees_outside(layout.of(parts, installed), before.at(target.steps))
  }

  var walker = Walk(parts, installed)
  units = walker.units_at(target)
  installed.unfit(parts, units)
  proof layout.others_are_kept(parts, before.installed, installed, units)
}
