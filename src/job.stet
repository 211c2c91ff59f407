// A job follows what one TAKE took, from the shelf to the shed and back.
import ./catalog { Catalog }
import ./machine { Stamp }
import ./names { MachineKey, Number, Title }
import ./neighbors
import ./place { Place }
import ./reply
import ./serving { Served, Serving }
import ./tally { Line }
import ./unit_path
import ./van { Van }

// What's decided at TAKE. It has all that RETURN needs, since the catalog may change before then.
pub data Plan {
  machine: MachineKey,
  technician: Text,
  taken: Van,
  titles: Map<Number, Title>,  // of the kits and all the pieces
  serving: Serving,
}

// No piece is promised to two units, and none that was left on the shelf.
pub spec fn Plan.took_every_share(self) -> Bool {
  every part: Number {
    range_list(0, @serving.units.size).sum(at => @serving.given(at, part)) <= @taken.pieces(part)
  }
}

pub fn Plan.check(self) {
  claim @took_every_share()

  lacking = @serving.total(_ => true).beyond(@taken.unpacked())
  if not lacking.lines().is_empty() { panic("the shares come from what was taken") }
}

// The fitting with this stamp, at or around a unit, has ended its wait. `is_used` says that it took
// the unit's share.
pub data Settlement { stamp: Stamp, is_used: Bool }

// By each settled unit's index in the plan.
pub type Progress = Map<Int, Settlement>

pub data Job { plan: Frozen<Plan>, settled: Progress }

// How many of a part have gone on, as a unit's piece or as one of its adapters.
pub spec fn Job.used(self, part: Number) -> Int {
  range_list(0, @plan.serving.units.size).sum(at => {
    if @settled.get(at)?.is_used == true { @plan.serving.given(at, part) } else { 0 }
  })
}

// What RETURN would put back.
pub fn Job.unused(self) -> Van {
  // **Jobs.** Each piece that was taken is either used or put back, and not both.
  claim if @plan.took_every_share() {
    every part: Number {
      result.pieces(part) + @used(part) == @plan.taken.pieces(part)
    }
  }

  @plan.taken.without(@plan.serving.total(at => @settled.get(at)?.is_used == true))
}

// The units that haven't been settled, in the order of their paths. Each is a number and a path.
data Remaining {
  waiting: List<(Number, Str)> = [],  // for that piece
  short: List<(Number, Str)> = [],    // of that installed part
}

fn Job.remaining(self) -> Remaining {
  var found = Remaining {}
  for at, unit in @plan.serving.units {
    if @settled.has(at) { continue }
    match @plan.serving.share_of(unit) {
      :supplied(piece, _) => found.waiting.push((piece, unit.path))
      :short(wanted) => found.short.push((wanted, unit.path))
    }
  }

  found
}

// The pieces that DONE would fit at a place, by their units' paths. Outer parts go first, and
// settle the units inside them, so those are left out.
pub fn Job.due_at(self, target: Place) -> Map<Text, Number> {
  claim unit_path.are_flat(result)

  waiting = @remaining().waiting.filter(((_, path)) => target.holds(path))
  paths = Set.of(waiting.map(((_, path)) => copy path))
  outermost = waiting.filter(((_, path)) => unit_path.end_of_outer(path, paths) == path.size)
  Map.of(outermost, ((piece, path)) => (copy path, piece))
}

// Even a settled one counts.
pub fn Job.has_unit_at(self, target: Place) -> Bool {
  @plan.serving.units.any(unit => target.holds(unit.path))
}

spec fn is_within(path: Str, outers: Set<Text>) -> Bool {
  any outer in outers { outer.ends_with("/") and path.starts_with(outer) }
}

// The list had this piece for the unit.
spec fn Job.is_for(self, unit: Served, piece: Number?) -> Bool {
  @plan.serving.shares.get(unit.share) is some(:supplied(own, _)) and piece == own
}

// Settles the units at or inside those that were `fitted`. `unclaimed` has the pieces that went on
// there, less those that have been found to come from some job.
pub fn Job.settle(edit self, fitted: Set<Text>, stamp: Stamp, edit unclaimed: Map<Text, Number>) {
  claim identical(@plan, old @plan)
  claim every at, unit in @plan.serving.units {
    if (old @settled).has(at) or not is_within(unit.path, fitted) {
      @settled.get(at) == (old @settled).get(at)
    } else {
      @settled.get(at)?.stamp == stamp
    }
  }

  // A share is used only if its own piece went on that very unit, and no other job can then claim
  // it.
  claim every at, unit in @plan.serving.units {
    if not (old @settled).has(at) and @settled.get(at)?.is_used == true {
      @is_for(unit, (old unclaimed).get(unit.path)) and not unclaimed.has(unit.path)
    }
  }

  for at, unit in @plan.serving.units {
    invariant every path: Text {
      unclaimed.get(path) is none or unclaimed.get(path) == (old unclaimed).get(path)
    }

    invariant every i, it in @plan.serving.units {
      if i >= at or (old @settled).has(i) or not is_within(it.path, fitted) {
        @settled.get(i) == (old @settled).get(i)
      } else {
        @settled.get(i) is some(settlement)
          and settlement.stamp == stamp
          and (not settlement.is_used
            or (@is_for(it, (old unclaimed).get(it.path)) and not unclaimed.has(it.path)))
      }
    }

    if @settled.has(at) or unit_path.end_of_outer(unit.path, fitted) is none { continue }
    is_used =
      @plan.serving.share_of(unit) is :supplied(piece, _) and unclaimed.get(unit.path) == piece
    if is_used { unclaimed.swap_remove(unit.path) }
    @settled[at] = Settlement { stamp, is_used }
  }
}

// The fittings with these `stamps` have been taken back from the `unfitted` units, along with those
// made inside them since. What an earlier fitting settled stays settled.
pub fn Job.unsettle(edit self, unfitted: Set<Text>, stamps: Map<Text, Stamp>) {
  units = @plan.serving.units
  @settled.retain((at, settlement) => {
    end = unit_path.end_of_outer(units[at].path, unfitted) else return true
    settlement.stamp < stamps[units[at].path[..end]]
  })
}

// ## Replies

fn Remaining.summary(self) -> Text { "{@waiting.size} to fit, {@short.size} short" }

pub fn Job.summary(self) -> Text { @remaining().summary() }

pub fn Job.heading(self) -> Text {
  (farm, name) = @plan.machine
  "{farm} {name} {@plan.technician}, {@summary()}"
}

pub fn Job.text(self, parts: Catalog) -> Text {
  left = @remaining()
  rows = neighbors.group(left.waiting).map(it => "fit {it.count} x {it.number} at {it.place}")
    + neighbors.group(left.short).map(it => "short {it.count} for {it.number} at {it.place}")
    + @van_rows(parts, @unused().lines())
  reply.listing(rows, left.summary())
}

pub fn Job.return_text(self, parts: Catalog) -> Text {
  lines = @unused().lines()
  reply.listing(@van_rows(parts, lines), "returned {lines.sum(line => line.count)}")
}

fn Job.van_rows(self, parts: Catalog, lines: [Line]) -> List<Text> {
  lines.map(Line { number, count } => {
    title = if parts.is_sold(number) { parts.item(number).title } else { @plan.titles[number] }
    "van {count} x {number} {title}"
  })
}
