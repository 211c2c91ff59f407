// The replies that show what's at a place in a machine.
import ./catalog { Catalog, View }
import ./machine { Machine }
import ./names { Name, Number }
import ./place { Place }
import ./reply
import ./walk { Walk }

// Lists the positions inside a place, with their totals over all of its units.
pub fn list(parts: Catalog, installed: Machine, target: Place) -> Text {
  var walker = Walk(parts, installed), totals = Map<(Name, Number), Int>()
  for outer in walker.units_at(target) {
    for (name, unit) in walker.inside(outer) { totals.increment((name, unit.number)) }
  }

  view = installed.view(parts)
  rows = totals.map(((name, number), count) => "{name}: {count} x {describe(view, number)}")
  reply.listing(rows.sorted(), target.text())
}

fn describe(view: View, number: Number) -> Text {
  warning = if view.suits(number) { "" } else { " (not for this machine)" }
  view.catalog.describe(number) + warning
}
