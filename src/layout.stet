// What one machine is made of, written plainly for claims. walk.stet is proved to agree with it.
part proofs/layout, proofs/fittings, proofs/multiplying

import ./catalog { Catalog, Position, View }
import ./machine { Machine, Unit }
import ./names { Name, Number }
import ./place { Place, Step }
import ./tally { Tally }
import ./unit_path

pub spec data Layout { view: View, installed: Machine }

// A Unit, as a proof can build one.
pub spec data Spot { path: List<u8>, number: Number, listed: Number }

pub spec fn of(parts: Catalog, installed: Machine) -> Layout {
  Layout { view: View { catalog: parts, build: installed.build }, installed }
}

pub spec fn spot(unit: Unit) -> Spot {
  Spot { path: unit.path.bytes, number: unit.number, listed: unit.listed }
}

pub spec fn spots(units: [Unit]) -> [Spot] { units.map(unit => spot(unit)) }

pub spec fn Layout.top(self) -> Spot {
  Spot { path: ['/'], number: @installed.model, listed: @installed.model }
}

pub spec fn Layout.positions(self, number: Number) -> [Position] {
  item = @view.catalog.items.get(number) else return []
  item.positions.filter(position => @view.has_position(number, position))
}

pub spec fn Layout.spot_in(self, outer: Spot, position: Position, index: Int) -> Spot {
  path = unit_path.inside(outer.path, position.name, index)
  listed = position.number
  Spot { path, number: @installed.shows(@view.catalog, path, listed), listed }
}

pub spec fn Layout.row(self, outer: Spot, position: Position, first: Int, last: Int) -> [Spot] {
  range_list(first, last + 1).map(index => @spot_in(outer, position, index))
}

// All that's directly inside a unit.
pub spec fn Layout.inside(self, outer: Spot) -> [Spot] {
  claim every inner in result {
    outer.path.is_prefix_of(inner.path) and outer.path.size < inner.path.size
  }

  @positions(outer.number).flat_map(position => @row(outer, position, 1, position.count))
}

pub spec fn Layout.step_from(self, outer: Spot, step: Step) -> [Spot] {
  position = @positions(outer.number).first_where(it => it.name == step.position) else return []
  @row(outer, position, step.span?.first else 1, step.span?.last else position.count)
}

// The units that a place names.
pub spec fn Layout.at(self, steps: [Step]) -> [Spot] {
  step = steps.last() else return [@top()]
  @at(steps[..steps.size - 1]).flat_map(outer => @step_from(outer, step))
}

// Each step finds something, and none counts past the end of a position.
pub spec fn Layout.has_place(self, steps: [Step]) -> Bool {
  step = steps.last() else return true
  earlier = steps[..steps.size - 1]
  @has_place(earlier)
    and @at(steps).size > 0
    and every outer in @at(earlier) { @has_room(outer, step) }
}

pub spec fn Layout.has_room(self, outer: Spot, step: Step) -> Bool {
  position = @positions(outer.number).first_where(it => it.name == step.position) else return true
  (step.span?.last else 1) <= position.count
}

// How many of `number` a unit has in the position with this name.
pub spec fn Layout.count_inside(self, outer: Spot, name: Name, number: Number) -> Int {
  @positions(outer.number).sum(position => @count_in_row(outer, position, name, number))
}

pub spec fn Layout.count_in_row(
  self,
  outer: Spot,
  position: Position,
  name: Name,
  number: Number,
) -> Int {
  if position.name != name { return 0 }
  @row(outer, position, 1, position.count).count(it => it.number == number)
}

// ## Before and after a fitting

// None of these units is inside another.
pub spec fn is_flat(units: [Spot]) -> Bool {
  every a in units {
    every b in units { not a.path.is_prefix_of(b.path) or a.path == b.path }
  }
}

pub spec fn renumbered(units: [Spot], number: Number) -> [Spot] {
  units.map(it => Spot { ..it, number })
}

pub spec fn Layout.as_shown(self, unit: Spot) -> Spot {
  Spot { ..unit, number: @installed.shows(@view.catalog, unit.path, unit.listed) }
}

spec fn Layout.is_built_like(self, other: Layout) -> Bool {
  identical(@view, other.view) and @installed.model == other.installed.model
}

spec fn Layout.agrees_at(self, other: Layout, unit: Spot) -> Bool {
  @as_shown(unit) == other.as_shown(unit)
}

// The two differ only in what's fitted at these units, or inside them.
pub spec fn Layout.agrees_outside(self, other: Layout, units: [Spot]) -> Bool {
  @is_built_like(other) and every it: Spot {
    @agrees_at(other, it) or any unit in units { unit.path.is_prefix_of(it.path) }
  }
}

// ## What an order covers

// A part is ordered whole, and so is an assembly that isn't for this machine, to be reported short.
pub spec fn Layout.is_whole(self, number: Number) -> Bool {
  @view.catalog.items.get(number)?.kind is some(:part | :kit) or not @view.allows(number)
}

// Replacing `outer` means replacing `part`: it's that part, or an assembly with that part in it.
pub spec fn Layout.covers(self, outer: Spot, part: Spot) -> Bool {
  decreases max(part.path.size - outer.path.size, 0)
  claim if result {
    outer.path.is_prefix_of(part.path) and @is_whole(part.number)
  }

  if @is_whole(outer.number) { return part == outer }
  outer.path.size < part.path.size and any inner in @inside(outer) { @covers(inner, part) }
}

pub spec fn Layout.at_all(self, places: [Place]) -> [Spot] { places.flat_map(it => @at(it.steps)) }

pub spec fn Layout.any_covers(self, outers: [Spot], part: Spot) -> Bool {
  any outer in outers { @covers(outer, part) }
}

pub spec data Inventory { parts: List<Spot> }

// The inventory has each part that these units cover, just once, and nothing else.
pub spec fn Layout.is_inventory(self, found: Inventory, outers: [Spot]) -> Bool {
  every part: Spot { found.parts.count_of(part) == Int(@any_covers(outers, part)) }
}

// **Quantities.** `totals` counts each part at these places once, however many of them share it.
pub spec fn Layout.is_counted(self, places: [Place], totals: Tally) -> Bool {
  any found: Inventory {
    @is_inventory(found, @at_all(places)) and every number: Number {
      totals.get(number) == found.parts.count(it => it.number == number)
    }
  }
}

// ## Multiplying

// How many of `part` one `number` holds by the catalog, looking down through `depth` assemblies.
pub spec fn Layout.quantity(self, number: Number, part: Number, depth: Int) -> Int {
  decreases max(depth, 0)

  if @is_whole(number) { return Int(number == part) }
  if depth <= 0 { return 0 }
  @positions(number).sum(it => it.count * @quantity(it.number, part, depth - 1))
}

// That's deep enough to reach all of its parts.
pub spec fn Layout.nests_within(self, number: Number, depth: Int) -> Bool {
  decreases max(depth, 0)

  @is_whole(number)
    or (depth > 0 and every it in @positions(number) { @nests_within(it.number, depth - 1) })
}

// Nothing has been fitted inside this unit.
pub spec fn Layout.is_as_built(self, unit: Spot) -> Bool {
  every path: Text {
    if unit.path.is_prefix_of(path.bytes) and path.size > unit.path.size {
      not @installed.fittings.has(path)
    }
  }
}

// **Quantities.** If nothing has been fitted inside a place, what's counted there is the
// catalog's counts, multiplied down each branch and added up across them.
pub proof fn quantities_multiply(
  layout: Layout,
  target: Place,
  totals: Tally,
  part: Number,
  depth: Int,
) {
  require layout.is_counted([target], totals)
  require every unit in layout.at(target.steps) {
    layout.is_as_built(unit) and layout.nests_within(unit.number, depth)
  }

  claim totals.get(part)
    == layout.at(target.steps).sum(it => layout.quantity(it.number, part, depth))

  prove every found: Inventory {
    if layout.is_inventory(found, layout.at(target.steps)) {
      found.parts.count(it => it.number == part)
        == layout.at(target.steps).sum(it => layout.quantity(it.number, part, depth))
    }
  } by {
    place_multiplies(layout, found, target.steps, part, depth)
  }
}

// A place's own steps multiply too: bail:3-5/cup is 3 times the cups that a bail has.
pub proof fn steps_multiply(layout: Layout, steps: [Step], step: Step, position: Position) {
  require every outer in layout.at(steps) {
    layout.positions(outer.number).first_where(it => it.name == step.position) == position
  }

  claim layout.at(steps + [step]).size
    == layout.at(steps).size
      * if step.span is some(span) { span.last - span.first + 1 } else { position.count }

  spec width = if step.span is some(span) { span.last - span.first + 1 } else { position.count }
  sizes_multiply(layout.at(steps), outer => layout.step_from(outer, step), width)
}
