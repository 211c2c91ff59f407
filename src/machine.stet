// One installed machine, and what has been done to it.
import ./catalog { Catalog, Position, View }
import ./condition { Build }
import ./names { Name, Number, Serial }
import ./refusal { Refusal }

pub data Machine { model: Number, build: Build }

// One physical part or assembly. Its path numbers every step, as in /bail:7/pulsator:1/.
pub data Unit { path: Text, number: Number }

pub fn Machine.new(parts: Catalog, model: Number, serial: Serial) -> Machine {
  if parts.kind(model) != :model { fail Refusal.no_model }
  installed = Machine { model, build: Build { serial } }
  if not installed.view(parts).suits(model) { fail Refusal.wrong_serial }
  installed
}

pub fn Machine.view(self, parts: Catalog) -> View { View { catalog: parts, build: @build } }

pub fn Machine.whole(self) -> Unit { Unit { path: "/", number: @model } }

pub fn Machine.unit_in(self, outer: Unit, position: Position, index: Int) -> Unit {
  Unit { path: "{outer.path}{position.name}:{index}/", number: position.number }
}

// A number that this machine's record has, and that a new edition of the catalog has dropped.
pub fn Machine.unknown_number(self, parts: Catalog) -> Number? {
  if parts.items.has(@model) { none } else { @model }
}

pub fn Machine.add_upgrade(edit self, parts: Catalog, upgrade: Name) {
  // A misspelled upgrade would quietly leave the wrong parts on offer.
  if not parts.upgrades.has(upgrade) { fail Refusal.no_upgrade }
  @build.upgrades.push_unique(upgrade)
}

pub fn Machine.remove_upgrade(edit self, upgrade: Name) {
  if not @build.upgrades.has(upgrade) { fail Refusal.no_upgrade }
  @build.upgrades.retain(other => other != upgrade)
}
