// Which machines a line of the catalog is for.
import ./names { Name, Serial }

// All that the catalog can ask about a machine.
pub data Build { serial: Serial, upgrades: List<Name> = [] }

// The defaults hold for every machine.
pub data Condition {
  first_serial: Serial = 0,
  last_serial: Serial = names.max_serial,
  required: List<Name> = [],
  excluded: List<Name> = [],
}

pub fn Condition.holds(self, build: Build) -> Bool {
  // Each of these rules a machine out. Nothing else does, which would drop an adapter that it
  // needs.
  spec is_outside = build.serial < @first_serial or build.serial > @last_serial
  spec lacks_one = any upgrade in @required { not build.upgrades.has(upgrade) }
  spec has_excluded = any upgrade in build.upgrades { @excluded.has(upgrade) }

  claim result != (is_outside or lacks_one or has_excluded)

  @first_serial <= build.serial <= @last_serial
    and @required.all(upgrade => build.upgrades.has(upgrade))
    and not @excluded.any(upgrade => build.upgrades.has(upgrade))
}

// Whether some machine could meet both. If any can, the earliest one with the fewest upgrades does.
pub fn Condition.overlaps(self, other: Condition) -> Bool {
  claim result == any machine: Build { @holds(machine) and other.holds(machine) }

  build = Build {
    serial: max(@first_serial, other.first_serial),
    upgrades: @required + other.required,
  }

  @holds(build) and other.holds(build)
}

// Holds for the machines that meet both.
pub fn Condition.joined(self, other: Condition) -> Condition {
  claim every build: Build {
    result.holds(build) == (@holds(build) and other.holds(build))
  }

  Condition {
    first_serial: max(@first_serial, other.first_serial),
    last_serial: min(@last_serial, other.last_serial),
    required: @required + other.required,
    excluded: @excluded + other.excluded,
  }
}

// If any machine with this serial number meets the condition, this one does.
pub fn Condition.least_build(self, serial: Serial) -> Build {
  claim every build: Build {
    if build.serial == serial and @holds(build) { @holds(result) }
  }

  Build { serial, upgrades: @required }
}

// None of these conditions tells the two machines apart.
pub spec fn are_alike(conditions: [Condition], a: Build, b: Build) -> Bool {
  every it in conditions { it.holds(a) == it.holds(b) }
}

test "a range includes both of its ends" {
  serial = each(8..=21)
  condition = Condition { first_serial: 10, last_serial: 19 }
  expect condition.holds(Build { serial }) == not [8, 9, 20, 21].has(serial)
}
