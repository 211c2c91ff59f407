// A reply is any number of indented rows, and then one line that begins with OK or ERR.
import ./machine { Machine }
import ./names { Name }
import ./refusal { FittingInWay, Refusal, StaleUnit }

pub fn ok(summary: Str) -> Text { "OK {summary}\n" }

pub fn listing(rows: [Text], summary: Str) -> Text {
  rows.map(row => "  {row}\n").join("") + ok(summary)
}

pub fn refused(reason: Refusal) -> Text { "ERR {reason.name} {reason.message}\n" }

pub fn in_way(fitting: FittingInWay) -> Text {
  target = fitting.path.trim_suffix("/")
  "ERR fitting_in_way that serial number would lose the fitting at {target}\n"
}

pub fn stale(unit: StaleUnit) -> Text {
  target = unit.path.trim_suffix("/")
  "ERR stale the unit at {target} can't be fitted as it was packed, so RETURN this job\n"
}

pub fn describe_machine(name: Name, installed: Machine) -> Text {
  upgrades = installed.build.upgrades.map(upgrade => " with {upgrade}").join("")
  "{name} {installed.model} serial {installed.build.serial}{upgrades}"
}
