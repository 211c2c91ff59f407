// The replies that show what's at a place in a machine.
import ./catalog { Catalog, View }
import ./machine { Machine }
import ./names { Name, Number }
import ./offers
import ./place { Place }
import ./reply
import ./stock { Stock }
import ./walk { Walk }

// Lists the positions inside a place, with their totals over all of its units.
pub fn list(parts: Catalog, installed: Machine, target: Place) -> Text {
  var walker = Walk(parts, installed), totals = Map<(Name, Number), Int>()
  for outer in walker.units_at(target) {
    for (name, unit) in walker.inside(outer) { totals.increment((name, unit.number)) }
  }

  view = installed.view(parts)
  rows = totals.map(((name, number), count) => "{name}: {count} x {describe(view, number)}")
  reply.listing(rows.sorted(), target.text())
}

// Lists the parts at a place, each followed by what may be fitted there.
pub fn find(parts: Catalog, installed: Machine, shelves: Stock, target: Place) -> Text {
  view = installed.view(parts)
  var walker = Walk(parts, installed), rows = List<Text>()
  for number, count in walker.count_parts([target]) {
    rows.push("has {count} x {describe(view, number)}")
    choices = offers.options(view, number).flat_map(option => option_rows(view, shelves, option))
    if choices.is_empty() { rows.push("  nothing can be offered") } else { rows.extend(choices) }
  }

  reply.listing(rows, target.text())
}

// A discontinued part is left out once it has run out.
fn option_rows(view: View, shelves: Stock, option: Number) -> List<Text> {
  if view.catalog.item(option).is_discontinued and shelves.level(option) == 0 { return [] }
  ["  use {describe_stock(view, shelves, option)}"]
}

fn describe_stock(view: View, shelves: Stock, number: Number) -> Text {
  "{describe(view, number)}, {shelves.level(number)} in stock"
}

fn describe(view: View, number: Number) -> Text {
  text = view.catalog.describe(number)
  if not view.suits(number) { return "{text} (not for this machine)" }
  if view.catalog.item(number).is_discontinued { "{text} (discontinued)" } else { text }
}
