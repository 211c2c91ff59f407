// What FIND shows: each installed part, with its options under it, and their kits and adapters
// under those.
part proofs/outline

import ./catalog { Need }
import ./load { Depot }
import ./names { Number }
import ./offers
import ./tally { Line }

pub type Entry = installed(Line) | option(Number) | kit(Number) | adapter(Need) | no_option

pub data Row { depth: Size, entry: Entry }

// ## The rules

// It may be fitted there, and hasn't been discontinued and run out.
spec fn is_on_offer(depot: Depot, wanted: Number, part: Number) -> Bool {
  offers.options(depot.view, wanted).has(part) and is_available(depot, part)
}

spec fn is_available(depot: Depot, number: Number) -> Bool {
  depot.view.catalog.items.get(number)?.is_discontinued == false
    or depot.shelves.level(number) > 0
    or any kit: Number {
      offers.is_kit_for(depot.view, number, kit) and depot.shelves.level(kit) > 0
    }
}

spec fn is_choice(depot: Depot, wanted: Number, entry: Entry) -> Bool {
  match entry {
    :option(part) => is_on_offer(depot, wanted, part)
    :no_option => every part: Number { not is_on_offer(depot, wanted, part) }
    else => false
  }
}

spec fn belongs_under(depot: Depot, outer: Entry, inner: Entry) -> Bool {
  opaque
  match (outer, inner) {
    (:installed(line), _) => is_choice(depot, line.number, inner)
    (:adapter(need), _) => is_choice(depot, need.adapter, inner)
    (:option(part), :kit(kit)) =>
      offers.is_kit_for(depot.view, part, kit) and is_available(depot, kit)
    (:option(part), :adapter(need)) => depot.view.has_need(part, need)
    else => false
  }
}

// By its indent, row `inner` is directly under row `outer`.
spec fn is_under(rows: [Row], outer: Int, inner: Int) -> Bool {
  0 <= outer < inner < rows.size
    and rows[inner].depth == rows[outer].depth + 1
    and every between in outer + 1..inner { rows[between].depth > rows[outer].depth }
}

// No row is shown except under one that it belongs under.
pub spec fn has_nothing_extra(depot: Depot, rows: [Row], top: Int) -> Bool {
  every inner, row in rows {
    row.depth == top or (row.depth > top and has_reason(depot, rows, inner))
  }
}

spec fn has_reason(depot: Depot, rows: [Row], inner: Int) -> Bool {
  any outer in 0..rows.size {
    is_under(rows, outer, inner) and belongs_under(depot, rows[outer].entry, rows[inner].entry)
  }
}

// **Adapters.** Each row has under it all that belongs there, so no option lacks an adapter.
pub spec fn lacks_nothing(depot: Depot, rows: [Row]) -> Bool {
  every outer, row in rows {
    every entry: Entry {
      if belongs_under(depot, row.entry, entry) { has_under(rows, outer, entry) }
    }
  }
}

spec fn has_under(rows: [Row], outer: Int, entry: Entry) -> Bool {
  any inner in 0..rows.size { rows[inner].entry == entry and is_under(rows, outer, inner) }
}

pub spec fn at_depth(rows: [Row], depth: Int) -> [Entry] {
  rows.filter(row => row.depth == depth).map(row => row.entry)
}

// ## Making the rows

pub fn of(depot: Depot, entries: [Entry], depth: Size = 0) -> List<Row> {
  claim at_depth(result, depth) == entries
  claim has_nothing_extra(depot, result, depth)
  claim lacks_nothing(depot, result)

  var rows = List<Row>()
  for entry in entries {
    head = Row { depth, entry }

    // allow(may-not-terminate): no part in a catalog needs itself
    below = of(depot, details(depot, entry), depth + 1)
    proof heading_keeps_rules(depot, head, below)
    proof joining_keeps_rules(depot, rows, [head] + below, depth)
    rows.append([head] + below)
  }

  rows
}

fn details(depot: Depot, entry: Entry) -> List<Entry> {
  claim every inner: Entry { result.has(inner) == belongs_under(depot, entry, inner) }

  // Nothing is offered that has been discontinued and run out, whether it's a part or a kit.
  claim every inner in result {
    if inner is :option(number) | :kit(number) { is_available(depot, number) }
  }

  match entry {
    :installed(line) => choices(depot, line.number)
    :adapter(need) => choices(depot, need.adapter)
    :option(part) => {
      kits = offers.kits(depot.view, part).filter(kit => can_be_had(depot, kit))
      kits.map(kit => Entry.kit(kit)) + depot.view.needs(part).map(need => Entry.adapter(need))
    }
    :kit(_) | :no_option => []
  }
}

fn choices(depot: Depot, wanted: Number) -> List<Entry> {
  claim every entry: Entry { result.has(entry) == is_choice(depot, wanted, entry) }

  found = offers.options(depot.view, wanted).filter(part => can_be_had(depot, part))
  prove every part: Number { found.has(part) == is_on_offer(depot, wanted, part) }
  prove found.is_empty() or is_on_offer(depot, wanted, found[0])
  if found.is_empty() { [:no_option] } else { found.map(part => Entry.option(part)) }
}

fn can_be_had(depot: Depot, number: Number) -> Bool {
  claim result == is_available(depot, number)

  not depot.view.catalog.item(number).is_discontinued
    or depot.shelves.level(number) > 0
    or offers.kits(depot.view, number).any(kit => depot.shelves.level(kit) > 0)
}
