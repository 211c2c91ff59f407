// The replies that show what's at a place in a machine.
import ./catalog { Catalog, View }
import ./machine { Machine }
import ./names { Name, Number }
import ./offers
import ./place { Place }
import ./reply
import ./stock { Stock }
import ./tally { Line }
import ./walk { Walk }

// Lists the positions inside a place, with their totals over all of its units.
pub fn list(parts: Catalog, installed: Machine, target: Place) -> Text {
  var walker = Walk(parts, installed)
  totals = walker.count_inside(target)
  view = installed.view(parts)
  rows = totals.map(((name, number), count) => "{name}: {count} x {describe(view, number)}")
  reply.listing(rows.sorted(), target.text())
}

// Lists the parts at a place, each followed by what may be fitted there.
pub fn find(parts: Catalog, installed: Machine, shelves: Stock, target: Place) -> Text {
  view = installed.view(parts)
  var walker = Walk(parts, installed), rows = List<Text>()
  for Line { number, count } in walker.count_parts([target]).lines() {
    rows.push("has {count} x {describe(view, number)}")
    rows.append(choice_rows(view, shelves, number))
  }

  reply.listing(rows, target.text())
}

fn choice_rows(view: View, shelves: Stock, wanted: Number) -> List<Text> {
  // allow(may-not-terminate): no part in a catalog needs itself
  rows = offers.options(view, wanted).flat_map(option => option_rows(view, shelves, option))
  if rows.is_empty() { ["  nothing can be offered"] } else { indented(rows) }
}

fn option_rows(view: View, shelves: Stock, option: Number) -> List<Text> {
  kits = offers.kits(view, option)
  has_run_out = shelves.level(option) == 0 and kits.all(kit => shelves.level(kit) == 0)
  if view.catalog.item(option).is_discontinued and has_run_out { return [] }

  var rows: List<Text> = ["use {describe_stock(view, shelves, option)}"]
  for kit in kits { rows.push("  comes in {describe_stock(view, shelves, kit)}") }

  for need in view.needs(option) {
    rows.push("  each needs {need.count} x {describe(view, need.adapter)}")
    rows.append(indented(choice_rows(view, shelves, need.adapter)))
  }

  rows
}

fn indented(rows: [Text]) -> List<Text> { rows.map(row => "  {row}") }

fn describe_stock(view: View, shelves: Stock, number: Number) -> Text {
  "{describe(view, number)}, {shelves.level(number)} in stock"
}

fn describe(view: View, number: Number) -> Text {
  text = view.catalog.describe(number)
  if not view.suits(number) { return "{text} (not for this machine)" }
  if view.catalog.item(number).is_discontinued { "{text} (discontinued)" } else { text }
}
