// Whether a catalog has a place for a unit of one machine. A place that upgrades hide is still
// there, so this looks for any choice of upgrades under which a lookup would find the unit.
import ./catalog { Catalog, View }
import ./condition { Condition }
import ./machine { Machine }
import ./names { Name, Number }
import ./unit_path

data Search { parts: read Catalog, installed: read Machine, goal: Str }

pub fn has_place(parts: Catalog, installed: Machine, path: Str) -> Bool {
  Search { parts, installed, goal: path }.is_inside("/", installed.model, Condition {})
}

// Looks in the unit at `outer`, which is a `number`. The upgrades have to meet `assumed`, which has
// the conditions of all the catalog's lines that led here.
fn Search.is_inside(self, outer: Str, number: Number, assumed: Condition) -> Bool {
  if outer == @goal { return true }
  next = unit_path.next_toward(outer, @goal) else return false
  item = @parts.item(number)
  for position in item.positions {
    if position.name != next.name or not (1 <= next.index <= position.count) { continue }
    placed = assumed.joined(position.condition)
    ways: List<Condition> = if item.only.is_empty() {
      [placed]
    } else {
      item.only.map(only => placed.joined(only))
    }

    for way in ways {
      is_possible = way.holds(way.least_build(@installed.build.serial))
      if is_possible and @is_through(next.path, position.number, way) { return true }
    }
  }

  false
}

// Looks in the unit at `path`, where the catalog lists `listed`.
fn Search.is_through(self, path: Str, listed: Number, assumed: Condition) -> Bool {
  if path == @goal { return true }
  fitting = @installed.fittings.get(path) else return @is_inside(path, listed, assumed)
  if fitting.listed == listed { return @is_inside(path, fitting.number, assumed) }

  // Whether this fitting has been displaced may depend on the upgrades too.
  deciding = deciding_upgrades(@parts, listed, fitting.number)
  if deciding.first_where(it => not assumed.mentions(it)) is some(upgrade) {
    return @is_through(path, listed, assumed.joined(Condition { required: [upgrade] }))
      or @is_through(path, listed, assumed.joined(Condition { excluded: [upgrade] }))
  }

  view = View { catalog: @parts, build: assumed.least_build(@installed.build.serial) }
  @is_inside(
    path,
    if fitting.still_stands(view, listed) { fitting.number } else { listed },
    assumed,
  )
}

// All the upgrades that bear on whether `fitted` is an option for `listed`.
fn deciding_upgrades(parts: Catalog, listed: Number, fitted: Number) -> List<Name> {
  links = parts.successors(listed).keys().flat_map(older => copy parts.item(older).replacements)
  conditions = links.map(link => link.condition) + parts.item(fitted).only
  conditions.flat_map(it => it.required + it.excluded)
}
