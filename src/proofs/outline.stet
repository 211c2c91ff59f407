// Why FIND's rules survive putting its rows together.
part of outline

proof fn later_row_keeps_rules(depot: Depot, first: [Row], second: [Row], at: Int) {
  require first.size <= at < first.size + second.size
  claim if has_reason(depot, second, at - first.size) { has_reason(depot, first + second, at) }
  claim every entry: Entry {
    if has_under(second, at - first.size, entry) { has_under(first + second, at, entry) }
  }
}

spec fn keeps_rules_at(depot: Depot, rows: [Row], top: Int, at: Int) -> Bool {
  rows.get(at) is some(row)
    and (row.depth == top or (row.depth > top and has_reason(depot, rows, at)))
    and every entry: Entry {
      if belongs_under(depot, row.entry, entry) { has_under(rows, at, entry) }
    }
}

proof fn joining_keeps_rules(depot: Depot, first: [Row], second: [Row], top: Int) {
  require has_nothing_extra(depot, first, top), lacks_nothing(depot, first)
  require has_nothing_extra(depot, second, top), lacks_nothing(depot, second)
  claim has_nothing_extra(depot, first + second, top) and lacks_nothing(depot, first + second)
}

proof fn heading_keeps_rules(depot: Depot, head: Row, below: [Row]) {
  require has_nothing_extra(depot, below, head.depth + 1), lacks_nothing(depot, below)
  require every entry: Entry {
    at_depth(below, head.depth + 1).has(entry) == belongs_under(depot, head.entry, entry)
  }

  claim has_nothing_extra(depot, [head] + below, head.depth)
    and lacks_nothing(depot, [head] + below)
  claim at_depth([head] + below, head.depth) == [head.entry]

  spec rows = [head] + below

  prove keeps_rules_at(depot, rows, head.depth, 0)
  prove every at in 1..rows.size { keeps_rules_at(depot, rows, head.depth, at) } by {
    later_row_keeps_rules(depot, [head], below, at)
  }
}
