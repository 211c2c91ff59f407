// Why counting units one at a time gives the product of the catalog's counts.
part of layout

spec fn Layout.count_under(self, parts: [Spot], outer: Spot, number: Number) -> Int {
  parts.count(it => it.number == number and @covers(outer, it))
}

spec fn Layout.count_under_any(self, parts: [Spot], outers: [Spot], number: Number) -> Int {
  parts.count(it => it.number == number and @any_covers(outers, it))
}

proof fn counts_add_up(layout: Layout, parts: [Spot], outers: [Spot], number: Number) {
  require are_all_apart(outers)
  claim layout.count_under_any(parts, outers, number)
    == outers.sum(it => layout.count_under(parts, it, number))

  if outers.last() is some(last) {
    spec earlier = outers[..outers.size - 1]
    counts_add_up(layout, parts, earlier, number)
    prove every part in parts {
      every other in earlier {
        if layout.covers(last, part) and layout.covers(other, part) { are_apart(part, part) }
      }
    } by {
      insides_are_apart(last, other, part, part)
    }
  }
}

proof fn place_is_apart(layout: Layout, steps: [Step]) {
  claim are_all_apart(layout.at(steps))

  if steps.last() is some(step) {
    spec outers = layout.at(steps[..steps.size - 1])
    place_is_apart(layout, steps[..steps.size - 1])
    prove every outer in outers { are_all_apart(layout.step_from(outer, step)) } by {
      if layout.positions(outer.number).first_where(it => it.name == step.position)
          is some(position) {
        row_is_apart(
          layout,
          outer,
          position,
          step.span?.first else 1,
          step.span?.last else position.count,
        )
      }
    }

    joined_are_apart(outers, outer => layout.step_from(outer, step))
  }
}

proof fn row_multiplies(layout: Layout, outer: Spot, position: Position, part: Number, depth: Int) {
  require layout.is_as_built(outer)
  claim layout.row(outer, position, 1, position.count)
      .sum(it => layout.quantity(it.number, part, depth))
    == position.count * layout.quantity(position.number, part, depth)
  claim every inner in layout.row(outer, position, 1, position.count) {
    inner.number == position.number and layout.is_as_built(inner)
  }

  spec row = layout.row(outer, position, 1, position.count)
  prove every inner in row {
    outer.path.is_prefix_of(inner.path) and outer.path.size < inner.path.size
  }

  prove every inner in row { inner.number == position.number }
}

proof fn rows_multiply(
  layout: Layout,
  outer: Spot,
  positions: [Position],
  part: Number,
  depth: Int,
) {
  require layout.is_as_built(outer)
  claim positions
      .flat_map(it => layout.row(outer, it, 1, it.count))
      .sum(it => layout.quantity(it.number, part, depth))
    == positions.sum(it => it.count * layout.quantity(it.number, part, depth))

  if positions.last() is some(last) {
    rows_multiply(layout, outer, positions[..positions.size - 1], part, depth)
    row_multiplies(layout, outer, last, part, depth)
  }
}

proof fn unit_multiplies(layout: Layout, parts: [Spot], outer: Spot, part: Number, depth: Int) {
  require layout.is_as_built(outer), layout.nests_within(outer.number, depth)
  require every it: Spot {
    if layout.covers(outer, it) { parts.count_of(it) == 1 }
  }

  decreases max(depth, 0)
  claim layout.count_under(parts, outer, part) == layout.quantity(outer.number, part, depth)

  if layout.is_whole(outer.number) {
    prove layout.covers(outer, outer)
  } else {
    spec inners = layout.inside(outer)
    prove every it in layout.positions(outer.number) {
      every inner in layout.row(outer, it, 1, it.count) {
        layout.is_as_built(inner) and layout.nests_within(inner.number, depth - 1)
      }
    }

    prove every inner in inners {
      layout.count_under(parts, inner, part) == layout.quantity(inner.number, part, depth - 1)
    } by {
      unit_multiplies(layout, parts, inner, part, depth - 1)
    }

    prove every it in parts { layout.covers(outer, it) == layout.any_covers(inners, it) }
    inside_is_apart(layout, outer)
    counts_add_up(layout, parts, inners, part)
    rows_multiply(layout, outer, layout.positions(outer.number), part, depth - 1)
    sum_same(
      inners,
      it => layout.count_under(parts, it, part),
      it => layout.quantity(it.number, part, depth - 1),
    )
  }
}

proof fn place_multiplies(
  layout: Layout,
  found: Inventory,
  steps: [Step],
  part: Number,
  depth: Int,
) {
  require layout.is_inventory(found, layout.at(steps))
  require every unit in layout.at(steps) {
    layout.is_as_built(unit) and layout.nests_within(unit.number, depth)
  }

  claim found.parts.count(it => it.number == part)
    == layout.at(steps).sum(it => layout.quantity(it.number, part, depth))

  spec units = layout.at(steps)
  prove every unit in units {
    layout.count_under(found.parts, unit, part) == layout.quantity(unit.number, part, depth)
  } by {
    unit_multiplies(layout, found.parts, unit, part, depth)
  }

  place_is_apart(layout, steps)
  counts_add_up(layout, found.parts, units, part)
}

proof fn sizes_multiply(outers: [Spot], group: fn(Spot) -> List<Spot>, width: Int) {
  require every outer in outers { group(outer).size == width }
  claim outers.flat_map(group).size == outers.size * width
}
