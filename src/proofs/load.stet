// Why more parts never need fewer adapters.
part of load

spec fn needed_by_one(view: View, part: Number, adapter: Number) -> Int {
  claim result >= 0

  needed_by(view, Line { number: part, count: 1 }, adapter)
}

proof fn needs_multiply(view: View, line: Line, adapter: Number) {
  claim needed_by(view, line, adapter) == line.count * needed_by_one(view, line.number, adapter)

  if view.catalog.items.get(line.number) is some(item) {
    lines_multiply(view, item.needs, line.count, adapter)
  }
}

proof fn lines_multiply(view: View, needs: [Need], count: Int, adapter: Number) {
  claim needs.sum(need => if calls_for(view, need, adapter) { count * need.count } else { 0 })
    == count * needs.sum(need => if calls_for(view, need, adapter) { need.count } else { 0 })

  if needs.size > 0 {
    lines_multiply(view, needs[..needs.size - 1], count, adapter)
  }
}

proof fn needs_split(view: View, parts: [Line], part: Number, adapter: Number) {
  claim needed_for(view, parts, adapter)
    == tally.count_of(parts, part) * needed_by_one(view, part, adapter)
      + needed_for(view, parts.filter(it => it.number != part), adapter)
  claim every other: Number {
    tally.count_of(parts.filter(it => it.number != part), other)
      == if other == part { 0 } else { tally.count_of(parts, other) }
  }

  if parts.last() is some(last) {
    needs_split(view, parts[..parts.size - 1], part, adapter)
    needs_multiply(view, last, adapter)
  }
}

proof fn more_parts_need_more_of(view: View, fewer: [Line], more: [Line], adapter: Number) {
  require every part: Number { tally.count_of(fewer, part) <= tally.count_of(more, part) }
  decreases fewer.size
  claim needed_for(view, fewer, adapter) <= needed_for(view, more, adapter)

  if fewer.first() is some(first) {
    spec part = first.number
    needs_split(view, fewer, part, adapter)
    needs_split(view, more, part, adapter)
    more_parts_need_more_of(
      view,
      fewer.filter(it => it.number != part),
      more.filter(it => it.number != part),
      adapter,
    )
  }
}

proof fn more_parts_need_more(view: View, fewer: [Line], more: [Line]) {
  require every part: Number { tally.count_of(fewer, part) <= tally.count_of(more, part) }
  claim every adapter: Number {
    needed_for(view, fewer, adapter) <= needed_for(view, more, adapter)
  } by {
    more_parts_need_more_of(view, fewer, more, adapter)
  }
}
