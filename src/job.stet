// A job follows what one TAKE took, from the shelf to the shed and back.
import ./catalog { Catalog }
import ./machine { Stamp }
import ./names { MachineKey, Number, Title }
import ./neighbors
import ./place { Place }
import ./reply
import ./serving { Serving }
import ./tally { Line, Tally }
import ./unit_path
import ./van { Van }

// What's decided at TAKE. It has all that RETURN needs, since the catalog may change before then.
pub data Plan {
  machine: MachineKey,
  technician: Text,
  taken: Van,
  titles: Map<Number, Title>,  // of the kits and all the pieces
  serving: Serving,
}

// The fitting with this stamp, at or around a unit, has ended its wait. `is_used` says that it took
// the unit's share.
pub data Settlement { stamp: Stamp, is_used: Bool }

// By each settled unit's index in the plan.
pub type Progress = Map<Int, Settlement>

pub data Job { plan: Frozen<Plan>, settled: Progress }

// What RETURN would put back.
pub fn Job.unused(self) -> Van {
  serving = @plan.serving
  var used = Tally()
  for at, settlement in @settled {
    if settlement.is_used and serving.share_of(serving.units[at]) is :supplied(piece, adapters) {
      used.add(piece, 1)
      used.add_lines(adapters)
    }
  }

  @plan.taken.without(used)
}

// The units that haven't been settled, in the order of their paths. Each is a number and a path.
data Remaining {
  waiting: List<(Number, Str)> = [],  // for that piece
  short: List<(Number, Str)> = [],    // of that installed part
}

fn Job.remaining(self) -> Remaining {
  var found = Remaining {}
  for at, unit in @plan.serving.units {
    if @settled.has(at) { continue }
    match @plan.serving.share_of(unit) {
      :supplied(piece, _) => found.waiting.push((piece, unit.path))
      :short(wanted) => found.short.push((wanted, unit.path))
    }
  }

  found
}

// The pieces that DONE would fit at a place, by their units' paths. Outer parts go first, and
// settle the units inside them, so those are left out.
pub fn Job.due_at(self, target: Place) -> Map<Text, Number> {
  waiting = @remaining().waiting.filter(((_, path)) => target.holds(path))
  paths = Set.of(waiting.map(((_, path)) => copy path))
  outermost = waiting.filter(((_, path)) => unit_path.end_of_outer(path, paths) == path.size)
  Map.of(outermost, ((piece, path)) => (copy path, piece))
}

// Even a settled one counts.
pub fn Job.has_unit_at(self, target: Place) -> Bool {
  @plan.serving.units.any(unit => target.holds(unit.path))
}

// Settles the units at or inside those that were `fitted`. `unclaimed` has the pieces that went on
// there, less those that have been found to come from some job.
pub fn Job.settle(edit self, fitted: Set<Text>, stamp: Stamp, edit unclaimed: Map<Text, Number>) {
  for at, unit in @plan.serving.units {
    if @settled.has(at) or unit_path.end_of_outer(unit.path, fitted) is none { continue }
    is_used =
      @plan.serving.share_of(unit) is :supplied(piece, _) and unclaimed.get(unit.path) == piece
    if is_used { unclaimed.swap_remove(unit.path) }
    @settled[at] = Settlement { stamp, is_used }
  }
}

// The fittings with these `stamps` have been taken back from the `unfitted` units, along with those
// made inside them since. What an earlier fitting settled stays settled.
pub fn Job.unsettle(edit self, unfitted: Set<Text>, stamps: Map<Text, Stamp>) {
  units = @plan.serving.units
  @settled.retain((at, settlement) => {
    end = unit_path.end_of_outer(units[at].path, unfitted) else return true
    settlement.stamp < stamps[units[at].path[..end]]
  })
}

// ## Replies

fn Remaining.summary(self) -> Text { "{@waiting.size} to fit, {@short.size} short" }

pub fn Job.summary(self) -> Text { @remaining().summary() }

pub fn Job.heading(self) -> Text {
  (farm, name) = @plan.machine
  "{farm} {name} {@plan.technician}, {@summary()}"
}

pub fn Job.text(self, parts: Catalog) -> Text {
  left = @remaining()
  rows = neighbors.group(left.waiting).map(it => "fit {it.count} x {it.number} at {it.place}")
    + neighbors.group(left.short).map(it => "short {it.count} for {it.number} at {it.place}")
    + @van_rows(parts, @unused().lines())
  reply.listing(rows, left.summary())
}

pub fn Job.return_text(self, parts: Catalog) -> Text {
  lines = @unused().lines()
  reply.listing(@van_rows(parts, lines), "returned {lines.sum(line => line.count)}")
}

fn Job.van_rows(self, parts: Catalog, lines: [Line]) -> List<Text> {
  lines.map(Line { number, count } => {
    title = if parts.is_sold(number) { parts.item(number).title } else { @plan.titles[number] }
    "van {count} x {number} {title}"
  })
}
