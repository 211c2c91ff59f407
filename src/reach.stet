// Whether a catalog has a place for a unit of one machine. A place that upgrades hide is still
// there, so this looks for any choice of upgrades under which a lookup would find the unit.
part proofs/reach

import ./catalog { Catalog, Position, View }
import ./condition { Build, Condition }
import ./layout { Layout, Spot }
import ./machine { Machine, Unit }
import ./names { Name, Number }
import ./offers
import ./place { Step }
import ./unit_path { PathSizes }

// With some choice of upgrades, a lookup finds a unit at this path, if just these fittings around
// it are hidden.
pub spec fn is_place(parts: Catalog, installed: Machine, path: [u8], hidden: PathSizes) -> Bool {
  any build: Build {
    build.serial == installed.build.serial
      and finds(layout.of(parts, installed.built_as(build)), ['/'], installed.model, path, hidden)
  }
}

pub spec fn places_all(parts: Catalog, installed: Machine) -> Bool {
  every path: Text {
    if installed.fittings.get(path) is some(it) {
      is_place(parts, installed, path, it.record.hidden_around)
    }
  }
}

// There's a unit at `goal`, at or inside the `number` that's at `outer`.
spec fn finds(whole: Layout, outer: [u8], number: Number, goal: [u8], hidden: PathSizes) -> Bool {
  decreases max(goal.size - outer.size, 0)
  claim if result { outer.is_prefix_of(goal) }

  outer == goal
    or (outer.size < goal.size and any position in whole.positions(number) {
      any index in 1..=position.count {
        finds(
          whole,
          unit_path.inside(outer, position.name, index),
          whole.installed.shows_with(
            whole.view.catalog,
            unit_path.inside(outer, position.name, index),
            position.number,
            hidden,
          ),
          goal,
          hidden,
        )
      }
    })
}

data Search { parts: read Catalog, installed: read Machine, goal: Str, hidden: read PathSizes }

spec fn Search.layout(self, build: Build) -> Layout {
  layout.of(@parts, @installed.built_as(build))
}

spec fn Search.allows(self, assumed: Condition, build: Build) -> Bool {
  build.serial == @installed.build.serial and assumed.holds(build)
}

spec fn Search.finds_through(self, build: Build, path: [u8], listed: Number) -> Bool {
  finds(@layout(build), path, @shows(build, path, listed), @goal, @hidden)
}

spec fn Search.shows(self, build: Build, path: [u8], listed: Number) -> Number {
  @installed.built_as(build).shows_with(@parts, path, listed, @hidden)
}

pub fn has_place(parts: Catalog, installed: Machine, path: Str, hidden: PathSizes) -> Bool {
  claim result == is_place(parts, installed, path, hidden)

  Search { parts, installed, goal: path, hidden }.is_inside("/", installed.model, Condition {})
}

// Looks in the `number` that's at `outer`. The upgrades have to meet `assumed`, which has the
// conditions of all the catalog's lines that led here.
fn Search.is_inside(self, outer: Str, number: Number, assumed: Condition) -> Bool {
  proved require assumed.holds(assumed.least_build(@installed.build.serial))
  decreases (max(@goal.size - outer.size, 0), 0)
  claim result == any build: Build {
    @allows(assumed, build) and finds(@layout(build), outer, number, @goal, @hidden)
  }

  if outer == @goal { return true }
  next = unit_path.next_toward(outer, @goal) else return false
  ways = ways_in(@parts, number, next.name, next.index)
  prove every build: Build {
    finds(@layout(build), outer, number, @goal, @hidden) == any way in ways {
      way.condition.holds(build) and @finds_through(build, next.path, way.number)
    }
  }

  for way in ways {
    open = @open_upgrades(next.path, way.number)

    // allow(deep-input): A path has 32 steps at most, and each tries an upgrade only once.
    if @is_through(next.path, way.number, assumed.joined(way.condition), open) { return true }
  }

  false
}

// On a machine that meets `condition`, the catalog lists `number` for some unit.
data Way { number: Number, condition: Condition }

fn ways_in(parts: Catalog, outer: Number, name: Str, index: Int) -> List<Way> {
  claim every build: Build {
    every number: Number {
      (any way in result { way.number == number and way.condition.holds(build) })
        == any position: Position {
          View { catalog: parts, build }.has_position(outer, position)
            and position.name == name
            and 1 <= index <= position.count
            and position.number == number
        }
    }
  }

  item = parts.item(outer)
  only: List<Condition> = if item.only.is_empty() { [Condition {}] } else { item.only }
  var found = List<Way>()
  for done, position in item.positions {
    invariant every build: Build {
      every number: Number {
        (any way in found { way.number == number and way.condition.holds(build) })
          == ((any it in only { it.holds(build) }) and any it in item.positions[..done] {
            it.condition.holds(build)
              and it.name == name
              and 1 <= index <= it.count
              and it.number == number
          })
      }
    }

    if position.name != name or not (1 <= index <= position.count) { continue }
    found.append(only.map(it => Way {
      number: position.number,
      condition: it.joined(position.condition),
    }))
  }

  found
}

// Looks in the unit at `path`, where the catalog lists `listed`. Whether its fitting has been
// displaced may depend on the `open` upgrades, so each of those is tried both ways.
fn Search.is_through(self, path: Str, listed: Number, assumed: Condition, open: [Name]) -> Bool {
  proved require @is_decided_by(open, path, listed, assumed)
  decreases (max(@goal.size - path.size, 0), 1 + open.size)
  claim result == any build: Build {
    @allows(assumed, build) and @finds_through(build, path, listed)
  }

  least = assumed.least_build(@installed.build.serial)
  if not assumed.holds(least) { return false }
  if path == @goal { return true }
  if open.first() is some(upgrade) {
    return @is_through(path, listed, assumed.joined(Condition { required: [upgrade] }), open[1..])
      or @is_through(path, listed, assumed.joined(Condition { excluded: [upgrade] }), open[1..])
  }

  view = View { catalog: @parts, build: least }
  is_fitted = not @hidden.has(path.size)
    and @installed.fittings.get(path) is some(fitting)
    and fitting.record.still_stands(view, listed)
  @is_inside(
    path,
    if is_fitted { @installed.fittings[path].record.number } else { listed },
    assumed,
  )
}

// Among the builds that meet `assumed`, no other upgrades change what's shown at `path`.
spec fn Search.is_decided_by(
  self,
  upgrades: [Name],
  path: Str,
  listed: Number,
  assumed: Condition,
) -> Bool {
  every a: Build {
    every b: Build {
      if @allows(assumed, a) and @allows(assumed, b) and agree_on(upgrades, a, b) {
        @shows(a, path, listed) == @shows(b, path, listed)
      }
    }
  }
}

fn Search.open_upgrades(self, path: Str, listed: Number) -> List<Name> {
  claim every assumed: Condition { @is_decided_by(result, path, listed, assumed) }

  fitting = @installed.fittings.get(path) else return []
  if fitting.record.listed == listed { return [] }
  upgrades_in(offers.deciding_conditions(@parts, listed, fitting.record.number))
}

spec fn agree_on(upgrades: [Name], a: Build, b: Build) -> Bool {
  a.serial == b.serial and every it in upgrades { a.upgrades.has(it) == b.upgrades.has(it) }
}

fn upgrades_in(conditions: [Condition]) -> List<Name> {
  claim every a: Build {
    every b: Build {
      if agree_on(result, a, b) { condition.are_alike(conditions, a, b) }
    }
  }

  var found = Set<Name>()
  for done, next in conditions {
    invariant every it in conditions[..done] {
      (every name in it.required { found.has(name) })
        and every name in it.excluded { found.has(name) }
    }

    found.extend(next.required)
    found.extend(next.excluded)
  }

  found.keys()
}
