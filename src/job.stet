// A job follows what one TAKE took, from the shelf to the shed and back.
import ./catalog { Catalog }
import ./names { MachineKey, Number, Title }
import ./neighbors
import ./reply
import ./serving { Serving }
import ./tally { Line }
import ./van { Van }

// What's decided at TAKE. It has all that RETURN needs, since the catalog may change before then.
pub data Plan {
  machine: MachineKey,
  technician: Text,
  taken: Van,
  titles: Map<Number, Title>,  // of the kits and all the pieces
  serving: Serving,
}

pub data Job { plan: Frozen<Plan> }

// What RETURN would put back.
pub fn Job.unused(self) -> Van { @plan.taken }

// ## Replies

pub fn Job.summary(self) -> Text {
  serving = @plan.serving
  short = serving.units.count(unit => serving.share_of(unit) is :short(_))
  "{serving.units.size - short} to fit, {short} short"
}

pub fn Job.heading(self) -> Text {
  (farm, name) = @plan.machine
  "{farm} {name} {@plan.technician}, {@summary()}"
}

pub fn Job.text(self, parts: Catalog) -> Text {
  var waiting = List<(Number, Str)>(), short = List<(Number, Str)>()
  for unit in @plan.serving.units {
    match @plan.serving.share_of(unit) {
      :supplied(piece, _) => waiting.push((piece, unit.path))
      :short(wanted) => short.push((wanted, unit.path))
    }
  }

  rows = neighbors.group(waiting).map(it => "fit {it.count} x {it.number} at {it.place}")
    + neighbors.group(short).map(it => "short {it.count} for {it.number} at {it.place}")
    + @van_rows(parts, @unused().lines())
  reply.listing(rows, @summary())
}

pub fn Job.return_text(self, parts: Catalog) -> Text {
  lines = @unused().lines()
  reply.listing(@van_rows(parts, lines), "returned {lines.sum(line => line.count)}")
}

fn Job.van_rows(self, parts: Catalog, lines: [Line]) -> List<Text> {
  lines.map(Line { number, count } => {
    title = if parts.is_sold(number) { parts.item(number).title } else { @plan.titles[number] }
    "van {count} x {number} {title}"
  })
}
