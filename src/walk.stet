// Descends through one machine's assemblies. It visits each unit by itself, such as each of 200
// liners, since any one of them can be replaced without the others.
import ./catalog { Catalog, Position, View }
import ./layout { Layout, Spot, spot, spots }
import ./machine { Machine, Unit }
import ./names { Name, Number }
import ./place { Place, Span, Step }
import ./refusal { Refusal }
import ./tally { Tally }

// For one request. A large rotary has some 10,000 units.
const max_visits = 200_000

pub type Walk { installed: read Machine, view: View, visits: Int = 0 }

pub spec fn Walk.layout(self) -> Layout { Layout { view: @view, installed: @installed } }

pub fn Walk.new(parts: Catalog, installed: Machine) -> Walk {
  claim identical(result.layout(), layout.of(parts, installed))

  Walk { installed, view: installed.view(parts) }
}

pub fn Walk.units_at(edit self, target: Place) -> List<Unit> {
  claim if succeeds { spots(result) == @layout().at(target.steps) }
  claim if succeeds or @visits <= max_visits { succeeds == @layout().has_place(target.steps) }

  var units: List<Unit> = [@installed.whole()]
  for done, step in target.steps {
    invariant spots(units) == @layout().at(target.steps[..done])

    proof layout.has_outer_place(@layout(), target.steps, done + 1)
    units = @take_step(units, step)
  }

  units
}

pub fn check_place(parts: Catalog, installed: Machine, target: Place) {
  var walker = Walk(parts, installed)
  _ = walker.units_at(target)
}

// Skips the units that lack the position, since a few may have been replaced by another design.
fn Walk.take_step(edit self, outers: [Unit], step: Step) -> List<Unit> {
  claim if succeeds {
    spots(result) == spots(outers).flat_map(outer => @layout().step_from(outer, step))
  }

  claim if succeeds or @visits <= max_visits {
    succeeds
      == (spots(outers).flat_map(outer => @layout().step_from(outer, step)).size > 0
        and every outer in spots(outers) { @layout().has_room(outer, step) })
  }

  var found = List<Unit>()
  for done, outer in outers {
    invariant spots(found) == spots(outers)[..done].flat_map(it => @layout().step_from(it, step))
    invariant every earlier in spots(outers)[..done] { @layout().has_room(earlier, step) }

    position = @view.position(outer.number, step.position) else continue
    found.append(@visit(outer, position, step.span))
  }

  if found.is_empty() { fail Refusal.no_place }
  found
}

// How many there are of each part or assembly in each position, over all of a place's units.
pub fn Walk.count_inside(edit self, target: Place) -> Map<(Name, Number), Int> {
  claim if succeeds {
    every key: (Name, Number) {
      (result.get(key) else 0)
        == @layout().at(target.steps).sum(outer => @layout().count_inside(outer, key.0, key.1))
    }
  }

  claim if succeeds {
    every _, count in result { count > 0 }
  }

  var totals = Map<(Name, Number), Int>()
  outers = @units_at(target)
  for done, outer in outers {
    invariant every key: (Name, Number) {
      (totals.get(key) else 0)
        == spots(outers)[..done].sum(it => @layout().count_inside(it, key.0, key.1))
    }

    spec before = totals
    positions = @view.positions(outer.number)
    for index, position in positions {
      invariant every key: (Name, Number) {
        (totals.get(key) else 0)
          == (before.get(key) else 0)
            + positions[..index].sum(it => @layout().count_in_row(spot(outer), it, key.0, key.1))
      }

      add_row(edit totals, position.name, @visit(outer, position, none))
    }
  }

  totals
}

fn add_row(edit totals: Map<(Name, Number), Int>, name: Name, units: [Unit]) {
  proved require every _, count in totals { count > 0 }
  claim every _, count in totals { count > 0 }
  claim every key: (Name, Number) {
    (totals.get(key) else 0)
      == ((old totals).get(key) else 0)
        + if key.0 == name { spots(units).count(it => it.number == key.1) } else { 0 }
  }

  for unit in units { totals.get_or_insert((name, unit.number), 0) += 1 }
}

fn Walk.inside(edit self, outer: Unit) -> List<Unit> {
  claim if succeeds { spots(result) == @layout().inside(spot(outer)) }

  var found = List<Unit>()
  positions = @view.positions(outer.number)
  for done, position in positions {
    invariant spots(found)
      == positions[..done].flat_map(it => @layout().row(spot(outer), it, 1, it.count))

    found.append(@visit(outer, position, none))
  }

  found
}

// What it takes to replace all that's at these places: how many there are of each installed part.
pub fn Walk.count_parts(edit self, targets: [Place]) -> Tally {
  claim if succeeds { @layout().is_counted(targets, result) }

  @gather(targets, keeps_units: false).totals
}

// The parts that `count_parts` counts.
pub fn Walk.parts_at(edit self, targets: [Place]) -> List<Unit> {
  claim if succeeds {
    @layout().is_inventory(layout.Inventory { parts: spots(result) }, @layout().at_all(targets))
  }

  @gather(targets, keeps_units: true).units
}

data Gathered { totals: Tally, units: List<Unit> }

// An assembly stands for the parts in it, and a unit that two places share counts once. Keeping the
// units takes much more memory than counting them.
fn Walk.gather(edit self, targets: [Place], keeps_units: Bool) -> Gathered {
  claim if succeeds { @layout().is_counted(targets, result.totals) }
  claim if succeeds and keeps_units {
    @layout()
      .is_inventory(layout.Inventory { parts: spots(result.units) }, @layout().at_all(targets))
  }

  var totals = Tally(), units = List<Unit>(), seen = Set<Text>()
  var pending = @units_at_all(targets).reversed()
  spec whole = @layout()
  spec roots = whole.at_all(targets)
  spec var done: List<Spot> = []
  proof layout.walk_starts(whole, targets)
  while pending.pop() is some(unit) {
    invariant whole.is_walking(roots, done, spots(pending))
    invariant every path: Text {
      seen.has(path) == any it in done { it.path == path.bytes }
    }

    invariant every number: Number {
      totals.get(number) == whole.parts_among(done).parts.count(it => it.number == number)
    }

    invariant not keeps_units or spots(units) == whole.parts_among(done).parts

    proof layout.walk_goes_on(whole, roots, done, spots(pending), spot(unit))
    if not seen.add(unit.path) { continue }
    spec done = done + [spot(unit)]

    // An assembly that isn't for this machine is counted, so that it's reported as unavailable.
    if @view.catalog.is_sold(unit.number) or not @view.suits(unit.number) {
      totals.add(unit.number, 1)
      if keeps_units { units.push(unit) }
    } else {
      pending.append(@inside(unit).reversed())
    }
  }

  proof layout.walk_ends(whole, roots, done)
  Gathered { totals, units }
}

fn Walk.units_at_all(edit self, targets: [Place]) -> List<Unit> {
  claim if succeeds { spots(result) == @layout().at_all(targets) }
  claim if succeeds {
    every target in targets { @layout().has_place(target.steps) }
  }

  var found = List<Unit>()
  for target in targets { found.append(@units_at(target)) }

  found
}

fn Walk.visit(edit self, outer: Unit, position: Position, span: Span?) -> List<Unit> {
  claim if succeeds {
    spots(result)
      == @layout().row(spot(outer), position, span?.first else 1, span?.last else position.count)
  }

  first = span?.first else 1
  last = span?.last else position.count
  if last > position.count { fail Refusal.no_place }
  count = last - first + 1
  @visits += count
  if @visits > max_visits { fail Refusal.too_large }
  List.filled_by(
    count,
    offset => @installed.unit_in(@view.catalog, outer, position, first + offset),
  )
}
