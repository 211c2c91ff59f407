// Follows random jobs on a two-bail shed with a plain model, which takes one unit at a time.
import random
import ./catalog_file
import ./fitting
import ./helpers { at, example_catalog, paths_at, pick, units_at }
import ./names { Number }
import ./order { Order }
import ./place { Place }
import ./state { State }
import ./tally { Line, Tally }

const shed: MachineKey = ("rimu", "shed")

// Each place, and the parts that might be fitted there.
const slots: List<(Text, List<Number>)> = [
  ("bail/cluster/cup:1-2/liner", ["LN-20", "LN-30", "LN-31"]),
  ("bail/pulsator", ["PU-100", "PU-100", "PU-200"]),
  ("bail/pulsator/diaphragm", ["PD-20"]),
  ("bail/pulsator/seal:1", ["OR-7"]),
  ("bail/pulsator/coil", ["PC-20"]),
  ("pump", ["VP-1", "VP-2"]),
]

const numbers: List<Number> = [
  "AD-1", "AD-2", "CL-5", "LN-20", "LN-30", "OR-7", "PC-20", "PD-20", "PK-20", "PS-20", "PU-100",
  "PU-200", "VP-1",
]

// ## The model

// With no piece, it's short. `share` has its piece and adapters.
data Wanted {
  path: Text,
  shown: Number,
  piece: Number? = none,
  share: Tally = Tally(),
  is_open: Bool = true,
}

// One piece or adapter went on at `path`, in the fitting with this id. The unit at `loser` was
// waiting for it.
data Use { fitting: Int, path: Text, number: Number, loser: Text? }

// Its units are in the order that they were served.
data Trip { id: Int, units: List<Wanted>, taken: Tally, uses: List<Use> = [] }

// It keeps all the fittings that it ended, however far back.
data Record {
  id: Int,
  path: Text,
  settled: List<(Int, Text)>,
  ended: List<Record>,
  can_step_back: Bool = true,
  is_lost: Bool = false,  // It didn't come back, so only UNFIT of a part around it takes it back.
}

// `installed` only ever gets a FIT of one unit, or an UNFIT.
data Model {
  installed: Machine,
  shelf: Tally = Tally(),  // in pieces, with the kits unpacked
  trips: List<Trip> = [],
  started: Int = 0,
  fittings: Int = 0,
  records: List<Record> = [],
}

fn Tally.add_pieces(edit self, number: Number, count: Int) {
  if number != "PK-20" { return @add(number, count) }
  @add("PD-20", 2 * count)
  @add("PS-20", count)
  @add("OR-7", 3 * count)
}

// Reads rows such as "bring 2 x PK-20 …".
fn pieces_in(answer: Str, label: Str) -> Tally {
  var found = Tally()
  for row in answer.lines() {
    if row.words().list() is [first, count, "x", number, ..] and first == label {
      found.add_pieces(Number(number), count.to_int() else panic("a bad count"))
    }
  }

  found
}

// A piece, and the adapters that it needs on the machine as it is.
fn Model.set_for(self, piece: Number) -> Tally {
  var set = Tally()
  set.add(piece, 1)
  if piece == "PU-200" and @installed.build.serial < 2000 {
    set.add("AD-1", 1)
    set.add("CL-5", 2)
    if not @installed.build.upgrades.has("24v-rail") { set.add("AD-2", 1) }
  }

  set
}

fn Model.is_stale(self, parts: Catalog, trip: Trip, unit: Wanted) -> Bool {
  piece = unit.piece else return false
  var tried = copy @installed
  _ = fitting.record(edit tried, parts, at(unit.path.trim_suffix("/")), piece) catch _ {
    return true
  }

  @set_for(piece).beyond(trip.held()[unit.path]).total() > 0
}

fn Model.take_out(edit self, list: Str, ordered: [Unit]) {
  // No number in these paths has two digits, and no position's name begins another's.
  in_turn = ordered.sorted_by(unit => {
    (ordered.count(outer => unit.path.starts_with(outer.path)) > 1, unit.path[..])
  })

  var units = in_turn.map(unit => Wanted { path: unit.path, shown: unit.number })
  for row in list.lines() {
    words = row.words().list()
    ["fit", count, "x", piece, ..] = words else continue
    for _ in 0..(count.to_int() else panic("a bad count")) {
      edit unit = units.first_where(it => it.piece is none and it.shown == words[words.size - 1])
        else panic("a piece for no unit")
      unit.piece = Number(piece)
      unit.share = @set_for(Number(piece))
    }
  }

  taken = pieces_in(list, "bring")
  for line in taken.lines() { @shelf.add(line.number, -line.count) }

  @started += 1
  @trips.push(Trip { id: @started, units, taken })
}

// What the van still has of each open unit's share.
fn Trip.held(self) -> Map<Text, Tally> {
  var left = @unused(), found = Map<Text, Tally>()
  for unit in @units.filter(it => it.is_open) {
    var own = copy unit.share
    for it in @uses.filter(it => it.loser == unit.path) { own.add(it.number, -1) }

    found[unit.path] = own.beyond(own.beyond(left))
    left = left.beyond(own)
  }

  found
}

// Uses as much of a set as the van has.
fn Trip.use_up(edit self, record: Record, set: Tally) {
  for Line { number, count } in set.lines() {
    for _ in 0..min(count, @unused().get(number)) {
      held = @held().filter((_, own) => own.get(number) > 0)
      is_free = held.values().sum(own => own.get(number)) < @unused().get(number)
      loser: Text? = if is_free { none } else { held.keys().last() }
      @uses.push(Use { fitting: record.id, path: record.path, number, loser })
    }
  }
}

// A FIT of these units, or with a job, a DONE.
fn Model.fit(edit self, parts: Catalog, paths: [Text], piece: Number, job: Int?) {
  set = @set_for(piece)
  owners = paths.map(path => @trips.find_where(trip => {
    (job else trip.id) == trip.id
      and trip.units.any(it => it.is_open and it.path == path and it.piece == piece)
      and trip.held()[path].get(piece) > 0
  }))

  // Those with all their own adapters go first, and those with no piece of their own last.
  turns = List.filled_by(paths.size, i => i).sorted_by(i => match owners[i] {
    some(owner) => min(set.beyond(@trips[owner].held()[paths[i]]).total(), 1)
    none => 2
  })

  records = paths.map(path => @record(parts, path, piece))
  for i in turns {
    is_repeat = @trips.any(trip => trip.uses.any(it => it.path == paths[i] and it.number == piece))
    other = @trips.find_where(trip => not is_repeat and trip.unused().get(piece) > 0)
    @trips[owners[i] else other else continue].use_up(records[i], set)
  }
}

fn Model.record(edit self, parts: Catalog, path: Str, piece: Number) -> Record {
  _ = fitting.record(edit @installed, parts, at(path.trim_suffix("/")), piece)
  var settled = List<(Int, Text)>()
  for edit trip in @trips {
    for edit unit in trip.units {
      if not unit.is_open or not unit.path.starts_with(path) { continue }
      unit.is_open = false
      settled.push((trip.id, unit.path))
    }
  }

  @fittings += 1
  ended = @records.filter(it => it.path.starts_with(path))
  record = Record { id: @fittings, path, settled, ended }
  @records.retain(it => not it.path.starts_with(path))
  @records.push(record)
  record
}

fn Model.reopen(edit self, record: Record) {
  for edit trip in @trips {
    trip.uses.retain(it => it.fitting != record.id)
    for edit unit in trip.units {
      if record.settled.has((trip.id, unit.path)) { unit.is_open = true }
    }
  }
}

fn Model.forget(edit self, record: Record) {
  @reopen(record)
  for earlier in record.ended { @forget(earlier) }
}

// All the fittings that have been made inside it since go with it.
fn Model.unfit_one(edit self, path: Str) {
  latest = copy (@records.first_where(it => it.path == path and not it.is_lost) else return)
  @reopen(latest)
  for inner in @records.filter(it => it.path != path and it.path.starts_with(path)) {
    @forget(inner)
  }

  @records.retain(it => it.id != latest.id and (it.path == path or not it.path.starts_with(path)))
  for it in latest.ended {
    is_lost = it.is_lost or not latest.can_step_back or not @installed.fittings.has(it.path)
    @records.push(Record { ..it, can_step_back: false, is_lost })
  }
}

// Returns how many were fitted, or none if it came to a stale unit.
fn Model.finish(edit self, parts: Catalog, index: Int, outer: Str) -> Int? {
  var count = 0
  loop {
    unit = copy (@trips[index].units
        .filter(it => it.is_open and it.piece is not none and it.path.starts_with(outer))
        .min_by(it => it.path.size)
      else return count)
    if @is_stale(parts, @trips[index], unit) { return none }
    @fit(parts, [unit.path], unit.piece else panic("it's waiting"), @trips[index].id)
    count += 1
  }
}

fn Trip.unused(self) -> Tally {
  var left = copy @taken
  for it in @uses { left.add(it.number, -1) }

  left
}

// ## Comparing

// Reads JOB's rows as one text for each unit.
fn named_units(answer: Str) -> List<Text> {
  var found = List<Text>()
  for row in answer.lines() {
    [label, _, _, number, "at", word] = row.words().list() else continue
    found.append(paths_at(word).map(path => "{label} {number} {path}"))
  }

  found.sorted()
}

fn fitted_parts(installed: Machine) -> Map<Text, Number> {
  Map.of_pairs(installed.fittings.map((path, it) => (copy path, copy it.record.number)))
}

fn Model.check(self, parts: Catalog, saved: State) {
  expect fitted_parts(saved.machine(shed)) == fitted_parts(@installed)
  expect saved.jobs.ids() == @trips.map(trip => trip.id)
  for trip in @trips {
    answer = saved.jobs.get(trip.id).text(parts, saved.machine(shed))
    open = trip.units.filter(unit => unit.is_open)
    expect named_units(answer)
      == open
        .map(unit => match unit.piece {
          some(piece) if @is_stale(parts, trip, unit) => "stale {piece} {unit.path}"
          some(piece) => "fit {piece} {unit.path}"
          none => "short {unit.shown} {unit.path}"
        })
        .sorted()

    short = open.count(unit => unit.piece is none)
    expect answer.ends_with("OK {open.size - short} to fit, {short} short\n")
    expect tally.in_order(pieces_in(answer, "van").lines()) == tally.in_order(trip.unused().lines())
  }

  var shelf = Tally()
  for number in numbers { shelf.add_pieces(number, saved.stock.level(number)) }

  expect numbers.all(number => shelf.get(number) == @shelf.get(number))
}

// ## Acting

fn draw_place(edit rng: random.Rng, word: Str) -> Place {
  at(word.replace("bail", pick(edit rng, ["bail", "bail:1", "bail:2"])))
}

fn Model.try_take(edit self, edit rng: random.Rng, parts: Catalog, edit saved: State) {
  for number in numbers {
    count = rng.below(3)
    saved.stock.receive(number, count)
    @shelf.add_pieces(number, count)
  }

  var open = Order(), ordered = List<Unit>()
  for _ in 0..4 {
    target = draw_place(edit rng, pick(edit rng, slots).0)
    open.add(parts, @installed, target) catch :no_place { continue }
    for unit in units_at(parts, @installed, target) { ordered.push_unique(unit) }
  }

  quote = open.pack(parts, @installed, saved.stock)
  @take_out(quote.text(parts), ordered)
  expect saved.take_out(shed, parts, open, quote, "mere") == @started
}

fn Model.try_done(edit self, edit rng: random.Rng, parts: Catalog, edit saved: State) {
  index = rng.below(@trips.size)
  outer = pick(edit rng, ["/", "/bail:1/", "/bail:2/pulsator:1/", "/bail:1/pulsator:1/seal:1/"])
  target = Place {}.follow(place.of_path(outer))
  if units_at(parts, @installed, target).is_empty() { return }
  var after = copy self, draft = copy saved
  count = after.finish(parts, index, outer) else {
    expect draft.finish(@trips[index].id, parts, target) fails refusal.StaleUnit { .. }
    return
  }

  expect saved.finish(@trips[index].id, parts, target) == count
  self = after
}

fn Model.act(edit self, edit rng: random.Rng, parts: Catalog, edit saved: State) {
  (word, choices) = pick(edit rng, slots)
  target = draw_place(edit rng, word)
  units = units_at(parts, @installed, target)
  match rng.below(21) {
    0..=2 => @try_take(edit rng, parts, edit saved)
    3..=5 if not @trips.is_empty() => @try_done(edit rng, parts, edit saved)
    6 if not @trips.is_empty() => {
      trip = @trips.remove(rng.below(@trips.size))
      @shelf.add_lines(trip.unused().lines())
      _ = saved.return_job(trip.id)
    }
    7 => {
      upgrade = pick(edit rng, ["vsd", "24v-rail"])
      if @installed.build.upgrades.has(upgrade) {
        saved.downgrade(shed, parts, upgrade)
        @installed.remove_upgrade(parts, upgrade)
      } else {
        saved.upgrade(shed, parts, upgrade)
        @installed.add_upgrade(parts, upgrade)
      }
    }
    8 => {
      serial = pick(edit rng, [1500, 2500])
      saved.correct_serial(shed, parts, serial) catch refusal.FittingInWay { .. } { return }
      @installed.correct_serial(parts, serial)
    }
    9..=14 => {
      piece = pick(edit rng, choices)
      _ = saved.fit(shed, parts, target, piece) catch :no_place | :does_not_fit { return }
      @fit(parts, units.map(unit => unit.path), piece, none)
    }
    else => {
      _ = saved.unfit(shed, parts, target) catch :no_place { return }
      _ = fitting.take_back(edit @installed, parts, target)
      for unit in units { @unfit_one(unit.path) }
    }
  }
}

fn try_random_jobs(seed: u64) {
  var rng = random.new(seed)
  parts = catalog_file.parse(example_catalog.utf8_lossy().replace("has bail 50", "has bail 2"))
  var saved = State(), model = Model { installed: Machine(parts, "ROTARY-50", 1500) }
  saved.add_farm("rimu", "Rimu Downs")
  saved.install(shed, model.installed)
  for _ in 0..80 {
    model.act(edit rng, parts, edit saved)
    model.check(parts, saved)
  }
}

test "jobs, fittings and the shelf agree with a plain model" (seed: u64) { try_random_jobs(seed) }

// Few seeds get this far. scenes/jobs.tests has the steps written out, under "UNFIT of a part takes
// back a fitting inside it that's too far back for its own UNFIT".
test "they still agree when UNFIT of a part reaches a record that the model has marked as lost" {
  try_random_jobs(17_261_605_253_022_382_425)
}
