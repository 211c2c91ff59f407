// The replies that show what's at a place in a machine.
import ./catalog { Catalog, View }
import ./layout
import ./load { Depot }
import ./machine { Machine }
import ./names { Name, Number }
import ./outline { Entry, Row }
import ./place { Place }
import ./reply
import ./stock { Stock }
import ./tally { Tally }
import ./walk { Walk }

// Lists the positions inside a place, with their totals over all of its units.
pub fn list(parts: Catalog, installed: Machine, target: Place) -> Text {
  var walker = Walk(parts, installed)
  totals = walker.count_inside(target)
  view = installed.view(parts)
  rows = totals.map(((name, number), count) => "{name}: {count} x {describe(view, number)}")
  reply.listing(rows.sorted(), target.text())
}

// Lists the parts at a place, each followed by what may be fitted there.
pub fn find(parts: Catalog, installed: Machine, shelves: Stock, target: Place) -> Text {
  view = installed.view(parts)
  rows = find_rows(parts, installed, shelves, target)
  reply.listing(
    rows.map(row => "  ".repeat(row.depth) + entry_text(view, shelves, row.entry)),
    target.text(),
  )
}

fn find_rows(parts: Catalog, installed: Machine, shelves: Stock, target: Place) -> List<Row> {
  spec here = Depot { view: installed.view(parts), shelves }
  claim if succeeds {
    outline.has_nothing_extra(here, result, 0) and outline.lacks_nothing(here, result)
  }

  // The outermost rows count the parts at the place.
  claim if succeeds {
    any totals: Tally {
      layout.of(parts, installed).is_counted([target], totals)
        and outline.at_depth(result, 0) == totals.lines().map(line => Entry.installed(line))
    }
  }

  var walker = Walk(parts, installed)
  counted = walker.count_parts([target]).lines().map(line => Entry.installed(line))
  outline.of(Depot { view: installed.view(parts), shelves }, counted)
}

fn entry_text(view: View, shelves: Stock, entry: Entry) -> Text {
  match entry {
    :installed(line) => "has {line.count} x {describe(view, line.number)}"
    :option(part) => "use {describe_stock(view, shelves, part)}"
    :kit(kit) => "comes in {describe_stock(view, shelves, kit)}"
    :adapter(need) => "each needs {need.count} x {describe(view, need.adapter)}"
    :no_option => "nothing can be offered"
  }
}

fn describe_stock(view: View, shelves: Stock, number: Number) -> Text {
  "{describe(view, number)}, {shelves.level(number)} in stock"
}

fn describe(view: View, number: Number) -> Text {
  text = view.catalog.describe(number)
  if not view.suits(number) { return "{text} (not for this machine)" }
  if view.catalog.item(number).is_discontinued { "{text} (discontinued)" } else { text }
}
