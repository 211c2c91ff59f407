// Descends through one machine's assemblies. It visits each unit by itself, such as each of 200
// liners, since any one of them can be replaced without the others.
import ./catalog { Catalog, Position, View }
import ./machine { Machine, Unit }
import ./names { Name, Number }
import ./place { Place, Span, Step }
import ./refusal { Refusal }
import ./tally { Tally }

// For one request. A large rotary has some 10,000 units.
const max_visits = 200_000

pub type Walk { installed: read Machine, view: View, visits: Int = 0 }

pub fn Walk.new(parts: Catalog, installed: Machine) -> Walk {
  Walk { installed, view: installed.view(parts) }
}

pub fn Walk.units_at(edit self, target: Place) -> List<Unit> {
  var units: List<Unit> = [@installed.whole()]
  for step in target.steps { units = @take_step(units, step) }

  units
}

// Skips the units that lack the position, since a few may have been replaced by another design.
fn Walk.take_step(edit self, outers: [Unit], step: Step) -> List<Unit> {
  var found = List<Unit>()
  for outer in outers {
    positions = @view.positions(outer.number)
    position = positions.first_where(it => it.name == step.position) else continue
    found.append(@visit(outer, position, step.span))
  }

  if found.is_empty() { fail Refusal.no_place }
  found
}

// The units that are directly inside this one, each with the name of its position.
pub fn Walk.inside(edit self, outer: Unit) -> List<(Name, Unit)> {
  var found = List<(Name, Unit)>()
  for position in @view.positions(outer.number) {
    for unit in @visit(outer, position, none) { found.push((position.name, unit)) }
  }

  found
}

// What it takes to replace all that's at these places: how many there are of each installed part.
// An assembly stands for the parts in it, and a unit that two places share counts once.
pub fn Walk.count_parts(edit self, targets: [Place]) -> Tally {
  var totals = Tally(), seen = Set<Text>()
  var pending = targets.flat_map(target => @units_at(target)).reversed()
  while pending.pop() is some(unit) {
    if not seen.add(unit.path) { continue }

    // An assembly that isn't for this machine is counted, so that it's reported as unavailable.
    if @view.catalog.is_sold(unit.number) or not @view.suits(unit.number) {
      totals.add(unit.number, 1)
    } else {
      for (_, inner) in reverse @inside(unit) { pending.push(inner) }
    }
  }

  totals
}

fn Walk.visit(edit self, outer: Unit, position: Position, span: Span?) -> List<Unit> {
  first = span?.first else 1
  last = span?.last else position.count
  if last > position.count { fail Refusal.no_place }
  count = last - first + 1
  @visits += count
  if @visits > max_visits { fail Refusal.too_large }
  List.filled_by(
    count,
    offset => @installed.unit_in(@view.catalog, outer, position, first + offset),
  )
}
