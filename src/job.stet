// A job follows what one TAKE took, from the shelf to the shed and back.
part shares

import ./adapters
import ./catalog { Catalog, View }
import ./machine { Machine, Stamp }
import ./names { MachineKey, Number, Title }
import ./neighbors
import ./pile { Pile }
import ./place { Place }
import ./progress { Outfit, Progress, Site, Use }
import ./reach
import ./refusal { StaleUnit }
import ./reply
import ./serving { Served, Serving }
import ./tally { Line, Quantity, Tally }
import ./unit_path
import ./van { Van }
import ./one_unit

// What's decided at TAKE. It has all that RETURN needs, since the catalog may change before then.
pub data Plan {
  machine: MachineKey,
  technician: Text,
  taken: Van,
  titles: Map<Number, Title>,  // of the kits and all the pieces
  serving: Serving,
}

// No piece is promised to two units, and none that was left on the shelf.
pub spec fn Plan.took_every_share(self) -> Bool {
  every part: Number {
    range_list(0, @serving.units.size).sum(at => @serving.given(at, part)) <= @taken.pieces(part)
  }
}

pub fn Plan.check(self) {
  claim @took_every_share()

  lacking = @serving.total().beyond(@taken.unpacked())
  if not lacking.lines().is_empty() { panic("the shares come from what was taken") }
}

fn Plan.path_of(self, site: Site) -> Str {
  match site {
    :planned(at) => @serving.units[at].path
    :other(path) => path
  }
}

pub data Job { plan: Frozen<Plan>, progress: Progress }

pub spec fn Job.took_all_it_used(self) -> Bool {
  every part: Number { @progress.used(part) <= @plan.taken.pieces(part) }
}

pub fn Job.check(self) {
  claim @took_all_it_used()

  lacking = @progress.count_used().beyond(@plan.taken.unpacked())
  if not lacking.lines().is_empty() { panic("a job uses only what it took") }
}

// What RETURN would put back.
pub fn Job.unused(self) -> Van {
  // **Jobs.** Each piece that was taken is either used or put back, and not both. The claims on
  // TAKE, FIT, DONE and UNFIT in state.stet say that each job they save meets this condition.
  claim if @took_all_it_used() {
    every part: Number {
      result.pieces(part) + @progress.used(part) == @plan.taken.pieces(part)
    }
  }

  @plan.taken.without(@progress.count_used())
}

// `at` is the unit's index in the plan.
data Waiting { at: Int, piece: Number, path: Str }

// The units that haven't been settled, in the order of their paths.
data Remaining {
  waiting: List<Waiting> = [],
  short: List<(Number, Str)> = [],  // each one's installed part and path
}

fn Job.remaining(self) -> Remaining {
  var found = Remaining {}
  for at, unit in @plan.serving.units {
    if @progress.settled.has(at) { continue }
    match @plan.serving.share_of(unit) {
      :supplied(piece, _) => found.waiting.push(Waiting { at, piece, path: unit.path })
      :short(wanted) => found.short.push((wanted, unit.path))
    }
  }

  found
}

// How many of those units have each of the plan's shares.
fn Job.count_unsettled(self) -> List<Int> {
  served = @plan.serving
  var counts = List.filled(served.shares.size, 0)
  for unit in served.units { counts[unit.share] += 1 }

  for at, _ in @progress.settled { counts[served.units[at].share] -= 1 }

  counts
}

// Splits these units into those that can be fitted now, and those that are stale.
fn Job.sort_out(
  self,
  parts: Catalog,
  installed: Machine,
  units: [Waiting],
) -> (List<Waiting>, List<Waiting>) {
  // **Stale units.** She's only told to fit a piece that's an option for a unit that's there.
  claim every unit in result.0 {
    one_unit.is_option_at(parts, installed, unit.path, unit.piece)
  }

  outlook = @outlook(installed.view(parts))
  var ready = List<Waiting>(), stale = List<Waiting>()
  for unit in units {
    readiness = outlook.readiness(unit.at, @plan.serving.units[unit.at].share)
    if readiness is :ready(_) and one_unit.may_fit(parts, installed, unit.path, unit.piece) {
      ready.push(unit)
    } else {
      stale.push(unit)
    }
  }

  (ready, stale)
}

// The pieces that DONE would fit at a place, by their units' paths. Outer parts go first, and
// settle the units inside them, so those are left out.
pub fn Job.due_at(self, target: Place) -> Map<Text, Number> {
  claim unit_path.are_flat(result)

  waiting = @remaining().waiting.filter(unit => target.holds(unit.path))
  paths = Set.of(waiting.map(unit => copy unit.path))
  outermost = waiting.filter(unit => unit_path.end_of_outer(unit.path, paths) == unit.path.size)
  Map.of(outermost, unit => (copy unit.path, unit.piece))
}

pub fn Job.refuse_stale(self, parts: Catalog, installed: Machine, due: Map<Text, Number>) {
  units = @remaining().waiting.filter(unit => due.has(unit.path))
  (_, stale) = @sort_out(parts, installed, units)
  if stale.first() is some(unit) { fail StaleUnit { path: unit.path } }
}

// Even a settled one counts.
pub fn Job.has_unit_at(self, target: Place) -> Bool {
  @plan.serving.units.any(unit => target.holds(unit.path))
}

spec fn is_within(path: Str, outers: Set<Text>) -> Bool {
  any outer in outers { outer.ends_with("/") and path.starts_with(outer) }
}

// The list had this piece for the unit with this index, and it went on there. It `was` unclaimed,
// and `now` isn't.
spec fn Job.has_claimed(
  self,
  at: Int,
  piece: Number,
  was: Map<Text, Number>,
  now: Map<Text, Number>,
) -> Bool {
  @plan.serving.units.get(at) is some(unit)
    and @plan.serving.shares.get(unit.share) is some(:supplied(own, _))
    and piece == own
    and was.get(unit.path) == piece
    and not now.has(unit.path)
}

// That's so of each piece that it has used on a planned unit since `before`.
spec fn Job.has_claimed_its_uses(
  self,
  before: Progress,
  was: Map<Text, Number>,
  now: Map<Text, Number>,
) -> Bool {
  every at in 0..@plan.serving.units.size {
    every piece: Number {
      if @progress.has_used(piece, :planned(at)) and not before.has_used(piece, :planned(at)) {
        @has_claimed(at, piece, was, now)
      }
    }
  }
}

// Settles the units at or inside those that were `fitted`, and uses the shares of those that got
// their own pieces. `unclaimed` has the pieces that went on, less those that have been found to
// come from some job.
pub fn Job.settle(
  edit self,
  view: View,
  fitted: Set<Text>,
  stamp: Stamp,
  edit unclaimed: Map<Text, Number>,
) {
  spec before = old @progress
  claim identical(@plan, old @plan)
  claim every at, unit in @plan.serving.units {
    if before.settled.has(at) or not is_within(unit.path, fitted) {
      @progress.settled.get(at) == before.settled.get(at)
    } else {
      @progress.settled.get(at) == stamp
    }
  }

  // A share is used only if its own piece went on that very unit, and no other job can then claim
  // it.
  claim @has_claimed_its_uses(before, old unclaimed, unclaimed)

  outlook = @outlook(view)

  // the units whose shares lack an adapter, and their pieces
  var incomplete = List<(Int, Number)>()
  for at, unit in @plan.serving.units {
    invariant every path: Text {
      unclaimed.get(path) is none or unclaimed.get(path) == (old unclaimed).get(path)
    }

    invariant every i, it in @plan.serving.units {
      if i >= at or before.settled.has(i) or not is_within(it.path, fitted) {
        @progress.settled.get(i) == before.settled.get(i)
      } else {
        @progress.settled.get(i) == stamp
      }
    }

    invariant @has_claimed_its_uses(before, old unclaimed, unclaimed)
    invariant every it in incomplete { @has_claimed(it.0, it.1, old unclaimed, unclaimed) }

    if @progress.settled.has(at) or unit_path.end_of_outer(unit.path, fitted) is none { continue }
    @progress.settled[at] = stamp
    :supplied(piece, _) = @plan.serving.share_of(unit) else continue
    if unclaimed.get(unit.path) != piece { continue }
    match outlook.readiness(at, unit.share) {
      :ready(needed) =>
        @progress.add_use(Outfit { piece, adapters: needed }, Use { site: :planned(at), stamp })
      :lacks_adapter => incomplete.push((at, piece))
      :lacks_piece => continue
    }

    unclaimed.swap_remove(unit.path)
  }

  // These draw on the whole van, now that the other units have had their own adapters. It
  // has each one's piece.
  if incomplete.is_empty() { return }
  var pieces = @pile()
  for (at, piece) in incomplete {
    invariant @has_claimed_its_uses(before, old unclaimed, unclaimed)

    _ = @progress.use_from(edit pieces, view, piece, :planned(at), stamp)
  }
}

// The fittings with these `stamps` have been taken back from the `unfitted` units, along with those
// made inside them since. What an earlier fitting settled stays settled.
pub fn Job.unsettle(edit self, unfitted: Set<Text>, stamps: Map<Text, Stamp>) {
  @progress.retain((site, stamp) => {
    path = @plan.path_of(site)
    end = unit_path.end_of_outer(path, unfitted) else return true
    stamp < stamps[path[..end]]
  })
}

// ## Replies

pub fn Job.summary(self) -> Text {
  var waiting = 0, short = 0
  for index, count in @count_unsettled() {
    if @plan.serving.shares[index] is :short(_) { short += count } else { waiting += count }
  }

  "{waiting} to fit, {short} short"
}

pub fn Job.heading(self) -> Text {
  (farm, name) = @plan.machine
  "{farm} {name} {@plan.technician}, {@summary()}"
}

pub fn Job.text(self, parts: Catalog, installed: Machine) -> Text {
  left = @remaining()
  (ready, stale) = @sort_out(parts, installed, left.waiting)
  rows = waiting_rows("fit", ready)
    + waiting_rows("stale", stale)
    + neighbors.group(left.short).map(it => "short {it.count} for {it.number} at {it.place}")
    + @van_rows(parts, @unused().lines())
  reply.listing(rows, @summary())
}

fn waiting_rows(label: Str, units: [Waiting]) -> List<Text> {
  groups = neighbors.group(units.map(unit => (unit.piece, unit.path)))
  groups.map(it => "{label} {it.count} x {it.number} at {it.place}")
}

pub fn Job.return_text(self, parts: Catalog) -> Text {
  lines = @unused().lines()
  reply.listing(@van_rows(parts, lines), "returned {lines.sum(line => line.count)}")
}

fn Job.van_rows(self, parts: Catalog, lines: [Line]) -> List<Text> {
  lines.map(Line { number, count } => {
    title = if parts.is_sold(number) { parts.item(number).title } else { @plan.titles[number] }
    "van {count} x {number} {title}"
  })
}
