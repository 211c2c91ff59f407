// One installed machine, and what has been done to it.
import ./catalog { Catalog, Position, View }
import ./condition { Build }
import ./names { Name, Number, Serial }
import ./offers
import ./refusal { Refusal }

const max_fittings = 100_000

// `listed` is what the catalog had in that position at the time.
pub data Fitting { number: Number, listed: Number }

pub data Machine {
  model: Number,
  build: Build,
  fittings: Map<Text, Fitting> = Map(),  // the latest one at each unit's path
}

// One physical part or assembly. Its path numbers every step, as in /bail:7/pulsator:1/.
pub data Unit {
  path: Text,
  number: Number,  // what's there now
  listed: Number,  // what the catalog has there
}

pub fn Machine.new(parts: Catalog, model: Number, serial: Serial) -> Machine {
  if parts.kind(model) != :model { fail Refusal.no_model }
  installed = Machine { model, build: Build { serial } }
  if not installed.view(parts).suits(model) { fail Refusal.wrong_serial }
  installed
}

pub fn Machine.view(self, parts: Catalog) -> View { View { catalog: parts, build: @build } }

pub fn Machine.whole(self) -> Unit { Unit { path: "/", number: @model, listed: @model } }

pub fn Machine.unit_in(self, parts: Catalog, outer: Unit, position: Position, index: Int) -> Unit {
  path = "{outer.path}{position.name}:{index}/"
  listed = position.number
  if @fittings.get(path) is some(fitting) and fitting.still_stands(parts, listed) {
    return Unit { path, number: fitting.number, listed }
  }

  Unit { path, number: listed, listed }
}

// An upgrade that puts another part in a position has displaced what was fitted there, unless that
// would mean going back to an older part.
fn Fitting.still_stands(self, parts: Catalog, listed_now: Number) -> Bool {
  @listed == listed_now or parts.successors(listed_now).has(@number)
}

// Records that each of these units has been replaced by a new `number`.
pub fn Machine.fit(edit self, parts: Catalog, units: [Unit], number: Number) {
  // Only a part that could have been offered is recorded.
  claim if succeeds {
    every unit in units {
      offers.options((old self).view(parts), unit.number).has(number)
    }
  }

  claim if succeeds {
    every unit in units { @fittings.get(unit.path)?.number == number }
  }

  if not units.all(unit => offers.options(@view(parts), unit.number).has(number)) {
    fail Refusal.does_not_fit
  }

  @forget_fittings(units)  // What had been fitted inside the old parts went away with them.
  for unit in units {
    @fittings[unit.path] = Fitting { number, listed: unit.listed }
  }

  if @fittings.size > max_fittings { fail Refusal.full }
}

// Corrects a mistake, by putting these units back as the catalog has them. It refuses an assembly,
// so that one slip can't wipe a whole machine's record.
pub fn Machine.unfit(edit self, parts: Catalog, units: [Unit]) {
  if not units.all(unit => parts.is_sold(unit.number)) { fail Refusal.not_a_part }
  @forget_fittings(units)
}

fn Machine.forget_fittings(edit self, units: [Unit]) {
  paths = Set.of(units.map(unit => unit.path))
  @fittings.retain((path, _) => not is_within_any(path, paths))
}

fn is_within_any(path: Str, outer_paths: Set<Text>) -> Bool {
  for end in 1..=path.size {
    if path[end - 1] == '/' and outer_paths.has(path[..end]) { return true }
  }

  false
}

// A number that this machine's record has, and that a new edition of the catalog has dropped.
pub fn Machine.unknown_number(self, parts: Catalog) -> Number? {
  if not parts.items.has(@model) { return @model }
  for _, fitting in @fittings {
    if not parts.items.has(fitting.number) { return fitting.number }
  }

  none
}

pub fn Machine.add_upgrade(edit self, parts: Catalog, upgrade: Name) {
  // A misspelled upgrade would quietly leave the wrong parts on offer.
  if not parts.upgrades.has(upgrade) { fail Refusal.no_upgrade }
  @build.upgrades.push_unique(upgrade)
}

pub fn Machine.remove_upgrade(edit self, upgrade: Name) {
  if not @build.upgrades.has(upgrade) { fail Refusal.no_upgrade }
  @build.upgrades.retain(other => other != upgrade)
}
