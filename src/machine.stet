// One installed machine, and what has been done to it.
part hiding, old_fitting, step_back

import server/store
import ./catalog { Catalog, Position, View }
import ./condition { Build }
import ./home { Home, Level }
import ./layout { Spot, spots }
import ./names { Name, Number, Serial }
import ./offers
import ./reach
import ./refusal { FittingInWay, Refusal }
import ./unit_path { PathSizes }
import ./one_unit

const max_fittings = 100_000

// Counts the times that parts have been fitted to one machine, so a later fitting has a higher
// one. It's 0 in those that were saved before there were jobs.
pub type Stamp = Int

// An index into a machine's `homes`.
pub type HomeId = Int

// What one FIT recorded of one unit.
pub data Record {
  number: Number,
  listed: Number,  // what the catalog had in that position at the time
  stamp: Stamp = 0,
  home: HomeId? = none,           // none if it isn't inside a part, or is older than homes
  hidden_around: PathSizes = [],  // the fittings around it that were hidden at the time
}

// A unit's latest record. Those in its step back have none of their own, so the history is never
// more than one deep.
pub data Fitting { record: Record, step_back: StepBack = Map() }

pub Fitting is store.Row {
  version = 2
  fn upgrade(take old: FittingV1) -> Fitting { old.upgraded() }
}

// The fittings that one FIT ended, kept for UNFIT. Their paths start from the fitted unit, so its
// own is under "".
pub type StepBack = Map<Text, Record>

// A fitting that UNFIT has taken back.
pub data Undone { path: Text, stamp: Stamp }

// Only this module can change one, so the claims below cover every way that a fitting comes or
// goes.
pub type Machine {
  pub readonly model: Number,
  pub readonly build: Build,
  pub readonly fittings: Map<Text, Fitting> = Map(),  // the latest one at each unit's path
  pub readonly latest_stamp: Stamp = 0,
  pub readonly homes: List<Home> = [],  // Fittings that were made in like parts share one.
}

pub Machine is store.Row

// One physical part or assembly. unit_path.stet describes its path.
pub type Unit {
  pub readonly path: Text,
  pub readonly number: Number,  // what's there now
  pub readonly listed: Number,  // what the catalog has there
}
  claim @path.ends_with("/")

pub fn Machine.new(parts: Catalog, model: Number, serial: Serial) -> Machine {
  if parts.kind(model) != :model { fail Refusal.no_model }
  installed = Machine { model, build: Build { serial } }
  if not installed.view(parts).suits(model) { fail Refusal.wrong_serial }
  installed
}

pub fn Machine.view(self, parts: Catalog) -> View { View { catalog: parts, build: @build } }

pub fn Machine.whole(self) -> Unit { Unit { path: "/", number: @model, listed: @model } }

pub spec fn Machine.built_as(self, build: Build) -> Machine { Machine { ..self, build } }

// What a lookup shows at a path where the catalog lists `listed`.
pub spec fn Machine.shows(self, parts: Catalog, path: [u8], listed: Number) -> Number {
  if @hides(parts, path) { listed } else { @would_show(parts, path, listed) }
}

// And what it would show if the fitting there weren't hidden.
spec fn Machine.would_show(self, parts: Catalog, path: [u8], listed: Number) -> Number {
  if path.size > Size.max_items() or not is_utf8(path) { return listed }  // No Text is like that.
  fitting = @fittings.get(path) else return listed
  view = View { catalog: parts, build: @build }
  if fitting.record.listed == listed or offers.is_option(view, listed, fitting.record.number) {
    fitting.record.number
  } else {
    listed
  }
}

pub fn Machine.unit_in(self, parts: Catalog, outer: Unit, position: Position, index: Int) -> Unit {
  claim result.path.bytes == unit_path.inside(outer.path.bytes, position.name, index)
  claim result.listed == position.number
  claim result.number == @shows(parts, result.path.bytes, position.number)

  // A fitting that was made in another part's place brings no offer that the listed part wouldn't.
  claim @fittings.get(result.path)?.record.listed == position.number or every part: Number {
    if offers.is_option(@view(parts), result.number, part) {
      offers.is_option(@view(parts), position.number, part)
    }
  }

  path = "{outer.path}{position.name}:{index}/"
  listed = position.number
  if @unhidden_record(parts, path) is some(record) and record.still_stands(@view(parts), listed) {
    return Unit { path, number: record.number, listed }
  }

  Unit { path, number: listed, listed }
}

pub fn Record.still_stands(self, view: View, listed_now: Number) -> Bool {
  offers.still_stands(view, @number, @listed, listed_now)
}

// Records that each of these units has been replaced by the new piece that's under its path.
pub fn Machine.fit(edit self, parts: Catalog, units: [Unit], pieces: Map<Text, Number>) {
  proved require every unit in units { pieces.has(unit.path) }

  // Only a part that could have been offered is recorded.
  claim if succeeds {
    every unit in units {
      offers.options((old self).view(parts), unit.number).has(pieces[unit.path])
    }
  }

  // One that could have been is only refused for lack of room.
  claim if every unit in units {
    offers.options((old self).view(parts), unit.number).has(pieces[unit.path])
  } {
    succeeds or (fails :full and @fittings.size > max_fittings)
  }

  claim if succeeds {
    every unit in units { @fittings.get(unit.path)?.record.number == pieces[unit.path] }
  }

  // **Fittings.** Lookups now show it there, and every unit outside these keeps its fitting.
  claim if succeeds and are_distinct(units) {
    every unit in units { @shows(parts, unit.path, unit.listed) == pieces[unit.path] }
  }

  claim if succeeds { @fittings.size <= max_fittings }
  claim @is_unchanged_outside(old self, units)
  claim if succeeds and layout.is_flat(spots(units)) { @has_steps_back_to(old self, spots(units)) }
  claim if succeeds { @notes_what_was_hidden(old self, parts, spots(units)) }

  if not units.all(unit => offers.options(@view(parts), unit.number).has(pieces[unit.path])) {
    fail Refusal.does_not_fit
  }

  hidden = units.map(unit => @hidden_around(parts, unit.path))
  homes = @add_homes(parts, units)
  steps_back = @steps_back(units)
  @forget_fittings(units)  // What had been fitted inside the old parts went away with them.
  @latest_stamp += 1
  spec cleared = self
  for done, unit in units {
    invariant every path: Text {
      if any it in units[..done] { it.path == path } {
        @fittings.get(path) is some(fitting)
          and fitting.record.number == pieces.get(path)
          and @replaced_home(fitting.record.home) is none
          and (old self).hides_just(parts, path, fitting.record.hidden_around)
          and identical(fitting.step_back, steps_back.get(path) else Map())
      } else {
        @is_same_at(cleared, path)
      }
    }

    record = Record {
      number: pieces[unit.path],
      listed: unit.listed,
      stamp: @latest_stamp,
      home: homes[done],
      hidden_around: hidden[done],
    }

    @fittings[unit.path] = Fitting { record, step_back: steps_back.get(unit.path) else Map() }
  }

  if @fittings.size > max_fittings { fail Refusal.full }
}

// Corrects a mistake, by taking back the latest FIT of each of these units. Returns the fittings
// of those that had one. It refuses an assembly, since FIT never puts one on.
pub fn Machine.unfit(edit self, parts: Catalog, units: [Unit]) -> List<Undone> {
  claim succeeds == every unit in units { parts.is_sold(unit.number) }
  claim @is_unchanged_outside(old self, units)
  claim if succeeds {
    result.size == units.count(unit => (old @fittings).has(unit.path))
  }

  claim if succeeds and layout.is_flat(spots(units)) {
    @is_a_step_back_from(old self, parts, spots(units))
  }

  if not units.all(unit => parts.is_sold(unit.number)) { fail Refusal.not_a_part }
  fitted = units.filter(unit => @fittings.has(unit.path))
  undone = fitted.map(unit => Undone { path: unit.path, stamp: @fittings[unit.path].record.stamp })
  earlier = @earlier_fittings(fitted)
  @forget_fittings(fitted)
  @bring_back(parts, earlier)
  prove every path: Text {
    if is_within(path, fitted) {
      @has_back(parts, path, earlier.get(path))
    } else {
      @is_same_at(old self, path)
    }
  }

  prove if layout.is_flat(spots(units)) {
    every unit in fitted {
      every path: Text {
        if path.starts_with(unit.path) { earlier.get(path) == (old self).kept_at(unit.path, path) }
      }
    }
  }

  prove every unit in fitted {
    spots(units).has(layout.spot(unit)) and (old self).record_at(unit.path) is not none
  }

  undone
}

pub spec fn are_distinct(units: [Unit]) -> Bool {
  every i in 0..units.size {
    every j in 0..i { units[i].path != units[j].path }
  }
}

// The path is that of one of these units, or of something inside one.
spec fn is_within(path: Str, units: [Unit]) -> Bool {
  any unit in units { unit.path.ends_with("/") and path.starts_with(unit.path) }
}

pub spec fn Machine.is_unchanged_outside(self, before: Machine, units: [Unit]) -> Bool {
  @judges_like(before) and every path: Text { is_within(path, units) or @is_same_at(before, path) }
}

fn Machine.forget_fittings(edit self, units: [Unit]) {
  claim @is_unchanged_outside(old self, units)
  claim every path: Text {
    if is_within(path, units) { not @fittings.has(path) }
  }

  paths = Set.of(units.map(unit => unit.path))
  @fittings.retain((path, _) => unit_path.end_of_outer(path, paths) is none)
}

pub spec fn Machine.has_known_numbers(self, parts: Catalog) -> Bool {
  not is_dropped(parts, @model)
    and every _, fitting in @fittings { not is_dropped(parts, fitting.record.number) }
}

// A number that this machine's record has, and that a new edition of the catalog has dropped.
pub fn Machine.unknown_number(self, parts: Catalog) -> Number? {
  claim (result is none) == @has_known_numbers(parts)

  if is_dropped(parts, @model) { return @model }
  for _, fitting in @fittings {
    if is_dropped(parts, fitting.record.number) { return fitting.record.number }
  }

  none
}

// One of this machine's upgrades that a new edition doesn't mention.
pub fn Machine.unknown_upgrade(self, parts: Catalog) -> Name? {
  claim (result is none) == every upgrade in @build.upgrades { parts.upgrades.has(upgrade) }
  claim if result is some(upgrade) {
    @build.upgrades.has(upgrade) and not parts.upgrades.has(upgrade)
  }

  @build.upgrades.first_where(upgrade => not parts.upgrades.has(upgrade))
}

// A fitted unit that a new edition has no place for. It has to have all of this machine's numbers.
pub fn Machine.lost_path(self, parts: Catalog) -> Text? {
  claim (result is none) == reach.places_all(parts, self)
  claim if result is some(path) {
    @fittings.get(path) is some(it)
      and not reach.is_place(parts, self, path, it.record.hidden_around)
  }

  for path, fitting in @fittings {
    if not reach.has_place(parts, self, path, fitting.record.hidden_around) { return path }
  }

  none
}

// A kit can't be installed. It would be packed as a loose part, without its contents' adapters.
fn is_dropped(parts: Catalog, number: Number) -> Bool { parts.kind(number) is none | some(:kit) }

pub spec fn Machine.is_same_but_for_upgrades(self, before: Machine) -> Bool {
  @model == before.model
    and @build.serial == before.build.serial
    and identical(@fittings, before.fittings)
    and @latest_stamp == before.latest_stamp
}

pub fn Machine.add_upgrade(edit self, parts: Catalog, upgrade: Name) {
  claim @is_same_but_for_upgrades(old self)
  claim succeeds == parts.upgrades.has(upgrade)
  claim if succeeds {
    every name: Name {
      @build.upgrades.has(name) == (name == upgrade or (old @build).upgrades.has(name))
    }
  }

  // A misspelled upgrade would quietly leave the wrong parts on offer.
  if not parts.upgrades.has(upgrade) { fail Refusal.no_upgrade }
  before = View { catalog: parts, build: @build }
  @build.upgrades.push_unique(upgrade)
  @follow_upgrades(before)
}

pub fn Machine.remove_upgrade(edit self, parts: Catalog, upgrade: Name) {
  claim @is_same_but_for_upgrades(old self)
  claim if succeeds {
    every name: Name {
      @build.upgrades.has(name) == (name != upgrade and (old @build).upgrades.has(name))
    }
  }

  if not @build.upgrades.has(upgrade) { fail Refusal.no_upgrade }
  before = View { catalog: parts, build: @build }
  @build.upgrades.retain(other => other != upgrade)
  @follow_upgrades(before)
}

pub spec fn Machine.with_serial(self, serial: Serial) -> Machine {
  @built_as(Build { ..@build, serial })
}

// With this number, the model is in range, every fitting has a place, and none drops out of
// lookups.
pub spec fn Machine.may_have_serial(self, parts: Catalog, serial: Serial) -> Bool {
  corrected = @with_serial(serial)
  layout.of(parts, corrected).view.allows(@model)
    and reach.places_all(parts, corrected)
    and every path: Text {
      if one_unit.is_shown(parts, self, path) { one_unit.is_shown(parts, corrected, path) }
    }
}

pub fn Machine.correct_serial(edit self, parts: Catalog, serial: Serial) {
  claim succeeds == (old self).may_have_serial(parts, serial)
  claim identical(self, if succeeds { (old self).with_serial(serial) } else { old self })

  corrected = Machine { ..self, build: Build { ..@build, serial } }
  if not corrected.view(parts).suits(@model) { fail Refusal.wrong_serial }

  // Nothing has come off the machine, so what lookups show as fitted has to stay. A fitting that
  // was already hidden still needs a place, or the server wouldn't start again.
  for path, fitting in @fittings {
    drops_out = not one_unit.shows_fitting(parts, corrected, path)
      and one_unit.shows_fitting(parts, self, path)
    if drops_out or not reach.has_place(parts, corrected, path, fitting.record.hidden_around) {
      fail FittingInWay { path }
    }
  }

  self = corrected
}
