// Why the server can always start again on its catalog. This module has only claims.
import ./catalog { Catalog }
import ./fitting
import ./layout
import ./machine { Machine, Unit }
import ./names { Number, Serial }
import ./place { Place }
import ./reach

// **Restarts.** If the catalog has a place for every fitting, it still has after an upgrade.
pub proof fn upgrade_keeps_places(parts: Catalog, was: Machine, now: Machine) {
  require reach.places_all(parts, was), now.is_same_but_for_upgrades(was)
  claim reach.places_all(parts, now)

  prove every path: Text {
    if now.record_at(path) is some(it) { reach.is_place(parts, now, path, it.hidden_around) }
  } by {
    reach.outer_records_decide(parts, was, now, path)
  }
}

// And after a SERIAL.
pub proof fn serial_keeps_places(parts: Catalog, was: Machine, serial: Serial) {
  require reach.places_all(parts, was)
  require serial == was.build.serial or was.may_have_serial(parts, serial)
  claim reach.places_all(parts, was.with_serial(serial))
}

// And after a FIT.
pub proof fn fit_keeps_places(
  parts: Catalog,
  was: Machine,
  now: Machine,
  target: Place,
  number: Number,
) {
  require reach.places_all(parts, was), fitting.is_recorded(parts, was, now, target, number)
  claim reach.places_all(parts, now)

  reach.units_are_places(parts, was, target.steps)
  prove every path: Text {
    if now.record_at(path) is some(it) { reach.is_place(parts, now, path, it.hidden_around) }
  } by {
    reach.outer_records_decide(parts, was, now, path)
  }
}

// And after a DONE.
pub proof fn done_keeps_places(
  parts: Catalog,
  was: Machine,
  now: Machine,
  pieces: Map<Text, Number>,
  fitted: [Unit],
) {
  require reach.places_all(parts, was), fitting.are_recorded(parts, was, now, pieces, fitted)
  claim reach.places_all(parts, now)

  prove every target: Place {
    if layout.of(parts, was).has_place(target.steps) {
      every unit in layout.of(parts, was).at(target.steps) {
        reach.is_place_now(parts, was, unit.path)
      }
    }
  } by {
    reach.units_are_places(parts, was, target.steps)
  }

  prove every path: Text {
    if now.record_at(path) is some(it) { reach.is_place(parts, now, path, it.hidden_around) }
  } by {
    reach.outer_records_decide(parts, was, now, path)
  }
}

// And after an UNFIT, which brings back no part that the catalog has dropped either.
pub proof fn unfit_keeps_places(parts: Catalog, was: Machine, now: Machine, target: Place) {
  require reach.places_all(parts, was), fitting.is_taken_back(parts, was, now, target)
  claim reach.places_all(parts, now)
  claim if was.has_known_numbers(parts) { now.has_known_numbers(parts) }

  spec units = layout.of(parts, was).at(target.steps)
  prove every path: Text {
    if now.record_at(path) is some(it)
        and not any unit in units { was.is_fitted_around(unit, path) } {
      reach.is_place(parts, now, path, it.hidden_around)
    }
  } by {
    reach.outer_records_decide(parts, was, now, path)
  }
}
