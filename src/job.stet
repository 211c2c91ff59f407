// A job follows what one TAKE took, from the shelf to the shed and back.
part shares

import ./adapters
import ./catalog { Catalog, View }
import ./machine { Machine, Stamp }
import ./names { MachineKey, Number, Title }
import ./neighbors
import ./pile { Lot, Pile }
import ./place { Place }
import ./reach
import ./refusal { StaleUnit }
import ./reply
import ./serving { Served, Serving }
import ./tally { Line, Quantity, Tally }
import ./unit_path
import ./van { Van }

// What's decided at TAKE. It has all that RETURN needs, since the catalog may change before then.
pub data Plan {
  machine: MachineKey,
  technician: Text,
  taken: Van,
  titles: Map<Number, Title>,  // of the kits and all the pieces
  serving: Serving,
}

// No piece is promised to two units, and none that was left on the shelf.
pub spec fn Plan.took_every_share(self) -> Bool {
  every part: Number {
    range_list(0, @serving.units.size).sum(at => @serving.given(at, part)) <= @taken.pieces(part)
  }
}

pub fn Plan.check(self) {
  claim @took_every_share()

  lacking = @serving.total().beyond(@taken.unpacked())
  if not lacking.lines().is_empty() { panic("the shares come from what was taken") }
}

// The fitting with this stamp, at or around a unit, has ended its wait. `is_used` says that it took
// just the unit's own share. Unless all of the share's adapters went on, `adapters` has those that
// did.
pub data Settlement { stamp: Stamp, is_used: Bool, adapters: List<Line>? = none }

// By each settled unit's index in the plan.
pub type Progress = Map<Int, Settlement>

pub data Job { plan: Frozen<Plan>, settled: Progress, strays: List<Stray> }

// How many of a part have gone on, as a unit's piece or as one of its adapters.
pub spec fn Job.used(self, part: Number) -> Int {
  range_list(0, @plan.serving.units.size)
      .sum(at => used_by(@plan.serving, at, @settled.get(at), part))
    + @strays.sum(stray => stray.used(part))
}

spec fn used_by(served: Serving, at: Int, settlement: Settlement?, part: Number) -> Int {
  claim result >= 0

  unit = served.units.get(at) else return 0
  some(:supplied(piece, all)) = served.shares.get(unit.share) else return 0
  if settlement?.is_used != true { return 0 }
  Int(piece == part) + tally.count_of(settlement?.adapters else all, part)
}

fn Job.count_used(self) -> Tally {
  claim every part: Number { result.get(part) == @used(part) }

  var counts = Tally()
  for done, unit in @plan.serving.units {
    invariant every part: Number {
      counts.get(part)
        == range_list(0, done).sum(at => used_by(@plan.serving, at, @settled.get(at), part))
    }

    settlement = @settled.get(done) else continue
    if settlement.is_used and @plan.serving.share_of(unit) is :supplied(piece, all) {
      counts.add(piece, 1)
      counts.add_lines(settlement.adapters else all)
    }
  }

  spec from_shares = counts
  for done, stray in @strays {
    invariant every part: Number {
      counts.get(part) == from_shares.get(part) + @strays[..done].sum(it => it.used(part))
    }

    counts.add_lines(stray.lots.map(lot => lot.line))
  }

  counts
}

pub spec fn Job.took_all_it_used(self) -> Bool {
  every part: Number { @used(part) <= @plan.taken.pieces(part) }
}

pub fn Job.check(self) {
  claim @took_all_it_used()

  lacking = @count_used().beyond(@plan.taken.unpacked())
  if not lacking.lines().is_empty() { panic("a job uses only what it took") }
}

// What RETURN would put back.
pub fn Job.unused(self) -> Van {
  // **Jobs.** Each piece that was taken is either used or put back, and not both.
  claim if @took_all_it_used() {
    every part: Number {
      result.pieces(part) + @used(part) == @plan.taken.pieces(part)
    }
  }

  @plan.taken.without(@count_used())
}

// `at` is the unit's index in the plan.
data Waiting { at: Int, piece: Number, path: Str }

// The units that haven't been settled, in the order of their paths.
data Remaining {
  waiting: List<Waiting> = [],
  short: List<(Number, Str)> = [],  // each one's installed part and path
}

fn Job.remaining(self) -> Remaining {
  var found = Remaining {}
  for at, unit in @plan.serving.units {
    if @settled.has(at) { continue }
    match @plan.serving.share_of(unit) {
      :supplied(piece, _) => found.waiting.push(Waiting { at, piece, path: unit.path })
      :short(wanted) => found.short.push((wanted, unit.path))
    }
  }

  found
}

// Splits these units into those that can be fitted now, and those that are stale.
fn Job.sort_out(
  self,
  parts: Catalog,
  installed: Machine,
  units: [Waiting],
) -> (List<Waiting>, List<Waiting>) {
  // **Stale units.** She's only told to fit a piece that's an option for a unit that's there.
  claim every unit in result.0 { reach.is_option_at(parts, installed, unit.path, unit.piece) }

  readiness = @readiness(installed.view(parts))
  var ready = List<Waiting>(), stale = List<Waiting>()
  for unit in units {
    if readiness[unit.at] is :ready(_) and reach.may_fit(parts, installed, unit.path, unit.piece) {
      ready.push(unit)
    } else {
      stale.push(unit)
    }
  }

  (ready, stale)
}

// The pieces that DONE would fit at a place, by their units' paths. Outer parts go first, and
// settle the units inside them, so those are left out.
pub fn Job.due_at(self, target: Place) -> Map<Text, Number> {
  claim unit_path.are_flat(result)

  waiting = @remaining().waiting.filter(unit => target.holds(unit.path))
  paths = Set.of(waiting.map(unit => copy unit.path))
  outermost = waiting.filter(unit => unit_path.end_of_outer(unit.path, paths) == unit.path.size)
  Map.of(outermost, unit => (copy unit.path, unit.piece))
}

pub fn Job.refuse_stale(self, parts: Catalog, installed: Machine, due: Map<Text, Number>) {
  units = @remaining().waiting.filter(unit => due.has(unit.path))
  (_, stale) = @sort_out(parts, installed, units)
  if stale.first() is some(unit) { fail StaleUnit { path: unit.path } }
}

// Even a settled one counts.
pub fn Job.has_unit_at(self, target: Place) -> Bool {
  @plan.serving.units.any(unit => target.holds(unit.path))
}

spec fn is_within(path: Str, outers: Set<Text>) -> Bool {
  any outer in outers { outer.ends_with("/") and path.starts_with(outer) }
}

// The list had this piece for the unit.
spec fn Job.is_for(self, unit: Served, piece: Number?) -> Bool {
  @plan.serving.shares.get(unit.share) is some(:supplied(own, _)) and piece == own
}

// Settles the units at or inside those that were `fitted`. `unclaimed` has the pieces that went on
// there, less those that have been found to come from some job.
pub fn Job.settle(
  edit self,
  view: View,
  fitted: Set<Text>,
  stamp: Stamp,
  edit unclaimed: Map<Text, Number>,
) {
  claim identical(@plan, old @plan)
  claim every at, unit in @plan.serving.units {
    if (old @settled).has(at) or not is_within(unit.path, fitted) {
      @settled.get(at) == (old @settled).get(at)
    } else {
      @settled.get(at)?.stamp == stamp
    }
  }

  // A share is used only if its own piece went on that very unit, and no other job can then claim
  // it.
  claim every at, unit in @plan.serving.units {
    if not (old @settled).has(at) and @settled.get(at)?.is_used == true {
      @is_for(unit, (old unclaimed).get(unit.path)) and not unclaimed.has(unit.path)
    }
  }

  readiness = @readiness(view)
  var incomplete = Map<Text, Number>()  // the units' own pieces whose shares lack an adapter
  for at, unit in @plan.serving.units {
    invariant every path: Text {
      unclaimed.get(path) is none or unclaimed.get(path) == (old unclaimed).get(path)
    }

    invariant every i, it in @plan.serving.units {
      if i >= at or (old @settled).has(i) or not is_within(it.path, fitted) {
        @settled.get(i) == (old @settled).get(i)
      } else {
        @settled.get(i) is some(settlement)
          and settlement.stamp == stamp
          and (not settlement.is_used
            or (@is_for(it, (old unclaimed).get(it.path)) and not unclaimed.has(it.path)))
      }
    }

    if @settled.has(at) or unit_path.end_of_outer(unit.path, fitted) is none { continue }
    var settlement = Settlement { stamp, is_used: false }
    if @plan.serving.share_of(unit) is :supplied(piece, all)
        and unclaimed.get(unit.path) == piece
        and readiness[at] is not :lacks_piece {
      unclaimed.swap_remove(unit.path)
      if readiness[at] is :ready(needed) {
        settlement.is_used = true
        if needed != all { settlement.adapters = needed }
      } else {
        incomplete[unit.path] = piece
      }
    }

    @settled[at] = settlement
  }

  @use_strays(view, Set.of(incomplete.keys()), stamp, edit incomplete)
}

// The fittings with these `stamps` have been taken back from the `unfitted` units, along with those
// made inside them since. What an earlier fitting settled stays settled.
pub fn Job.unsettle(edit self, unfitted: Set<Text>, stamps: Map<Text, Stamp>) {
  units = @plan.serving.units
  @settled.retain((at, it) => outlasts(units[at].path, it.stamp, unfitted, stamps))
  @strays.retain(it => outlasts(it.path, it.stamp, unfitted, stamps))
}

fn outlasts(path: Str, stamp: Stamp, unfitted: Set<Text>, stamps: Map<Text, Stamp>) -> Bool {
  end = unit_path.end_of_outer(path, unfitted) else return true
  stamp < stamps[path[..end]]
}

// ## Replies

fn Remaining.summary(self) -> Text { "{@waiting.size} to fit, {@short.size} short" }

pub fn Job.summary(self) -> Text { @remaining().summary() }

pub fn Job.heading(self) -> Text {
  (farm, name) = @plan.machine
  "{farm} {name} {@plan.technician}, {@summary()}"
}

pub fn Job.text(self, parts: Catalog, installed: Machine) -> Text {
  left = @remaining()
  (ready, stale) = @sort_out(parts, installed, left.waiting)
  rows = waiting_rows("fit", ready)
    + waiting_rows("stale", stale)
    + neighbors.group(left.short).map(it => "short {it.count} for {it.number} at {it.place}")
    + @van_rows(parts, @unused().lines())
  reply.listing(rows, left.summary())
}

fn waiting_rows(label: Str, units: [Waiting]) -> List<Text> {
  groups = neighbors.group(units.map(unit => (unit.piece, unit.path)))
  groups.map(it => "{label} {it.count} x {it.number} at {it.place}")
}

pub fn Job.return_text(self, parts: Catalog) -> Text {
  lines = @unused().lines()
  reply.listing(@van_rows(parts, lines), "returned {lines.sum(line => line.count)}")
}

fn Job.van_rows(self, parts: Catalog, lines: [Line]) -> List<Text> {
  lines.map(Line { number, count } => {
    title = if parts.is_sold(number) { parts.item(number).title } else { @plan.titles[number] }
    "van {count} x {number} {title}"
  })
}
