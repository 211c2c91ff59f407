// How FIT keeps the fittings that it ends, and how UNFIT brings them back.
part of machine

// ## Written plainly for claims

spec fn is_text(path: [u8]) -> Bool { path.size <= Size.max_items() and is_utf8(path) }

// The fitting at a path, without its step back.
pub spec fn Machine.record_at(self, path: [u8]) -> Record? {
  if is_text(path) { @fittings.get(path)?.record } else { none }
}

spec fn step_at(step_back: StepBack?, outer: [u8], path: [u8]) -> Record? {
  if outer.size > path.size or not is_text(path[outer.size..]) { return none }
  (try step_back).get(path[outer.size..])
}

// What the step back of the unit at `outer` has for a path at or inside it.
pub spec fn Machine.kept_at(self, outer: [u8], path: [u8]) -> Record? {
  if is_text(outer) { step_at(@fittings.get(outer)?.step_back, outer, path) } else { none }
}

// Each of these units has a fitting and none inside it. Its step back has all that was there.
// Nothing else has changed.
pub spec fn Machine.has_steps_back_to(self, before: Machine, units: [Spot]) -> Bool {
  is_rest_same = @judges_like(before) and every path: Text {
    @is_same_at(before, path) or any unit in units { unit.path.is_prefix_of(path.bytes) }
  }

  is_rest_same and every unit in units {
    @record_at(unit.path) is not none and every path: Text {
      if unit.path.is_prefix_of(path.bytes) {
        @kept_at(unit.path, path) == before.record_at(path)
          and (path.bytes == unit.path or not @fittings.has(path))
      }
    }
  }
}

spec fn Machine.has_with_no_step(self, path: Text, record: Record) -> Bool {
  @record_at(path) == record and @fittings.get(path)?.step_back.size == 0
}

spec fn Machine.is_same_at(self, other: Machine, path: Text) -> Bool {
  identical(@fittings.get(path), other.fittings.get(path))
}

// What was kept for this path is back, with no step behind it, unless its part or place is gone.
spec fn Machine.has_back(self, parts: Catalog, path: Text, kept: Record?) -> Bool {
  if kept is some(it)
      and not is_dropped(parts, it.number)
      and reach.is_place(parts, self, path, it.hidden_around) {
    @has_with_no_step(path, it)
  } else {
    not @fittings.has(path)
  }
}

// Each of these units that had a fitting now has just what its step back held. Nothing else has
// changed.
pub spec fn Machine.is_a_step_back_from(
  self,
  before: Machine,
  parts: Catalog,
  units: [Spot],
) -> Bool {
  @judges_like(before) and every path: Text {
    (every unit in units {
      if before.is_fitted_around(unit, path) {
        @has_back(parts, path, before.kept_at(unit.path, path))
      }
    }) and (@is_same_at(before, path) or any unit in units { before.is_fitted_around(unit, path) })
  }
}

pub spec fn Machine.is_fitted_around(self, unit: Spot, path: Text) -> Bool {
  @record_at(unit.path) is not none and unit.path.is_prefix_of(path.bytes)
}

// ## Keeping a step

// The fittings at and inside each of these units, by that unit's path.
fn Machine.steps_back(self, units: [Unit]) -> Map<Text, StepBack> {
  claim if layout.is_flat(spots(units)) {
    every unit in units {
      every path: Text {
        if path.starts_with(unit.path) {
          step_at(result.get(unit.path), unit.path, path) == @record_at(path)
        }
      }
    }
  }

  paths = Set.of(units.map(unit => unit.path))
  var found = Map<Text, StepBack>()
  for path, fitting in @fittings {
    invariant if layout.is_flat(spots(units)) {
      every unit in units {
        every other: Text {
          if other.starts_with(unit.path) {
            step_at(found.get(unit.path), unit.path, other)
              == if _rest.has(other) { none } else { @record_at(other) }
          }
        }
      }
    }

    end = unit_path.end_of_outer(path, paths) else continue
    prove if layout.is_flat(spots(units)) {
      every unit in units { path.starts_with(unit.path) == (unit.path == path[..end]) }
    }

    keep(edit found, path, end, fitting.record)
  }

  found
}

// Puts a fitting in the step back of the unit whose path is the first `end` bytes of its own.
fn keep(edit steps: Map<Text, StepBack>, path: Str, end: Int, earlier: Record) {
  claim every outer: Text {
    every other: Text {
      if other.starts_with(outer) {
        step_at(steps.get(outer), outer, other)
          == if outer == path[..end] and other == path {
            earlier
          } else {
            step_at((old steps).get(outer), outer, other)
          }
      }
    }
  }

  steps.get_or_insert(path[..end], Map())[path[end..]] = earlier
}

// ## Going back

// What these fitted units' steps back hold, by the paths from the top of the machine.
fn Machine.earlier_fittings(self, units: [Unit]) -> Map<Text, Record> {
  claim @has_kept(result, units)

  var found = Map<Text, Record>()
  for done, unit in units {
    invariant @has_kept(found, units[..done])

    spec before = found
    step_back = @fittings[unit.path].step_back
    for inner, earlier in step_back {
      invariant every path: Text {
        found.get(path)
          == if path.strip_prefix(unit.path) is some(rest)
              and step_back.has(rest)
              and not _rest.has(rest) {
                step_back.get(rest)
              } else {
                before.get(path)
              }
      }

      found[unit.path + inner] = earlier
    }
  }

  found
}

spec fn Machine.has_kept(self, found: Map<Text, Record>, units: [Unit]) -> Bool {
  every path: Text {
    if found.has(path) {
      any unit in units {
        path.starts_with(unit.path) and @kept_at(unit.path, path) == found.get(path)
      }
    } else {
      every unit in units {
        not path.starts_with(unit.path) or @kept_at(unit.path, path) is none
      }
    }
  }
}

// Leaves out those whose part or place the catalog has dropped since.
fn Machine.bring_back(edit self, parts: Catalog, earlier: Map<Text, Record>) {
  proved require every path: Text { not (earlier.has(path) and @fittings.has(path)) }
  claim @judges_like(old self)
  claim every path: Text {
    if earlier.has(path) {
      @has_back(parts, path, earlier.get(path))
    } else {
      @is_same_at(old self, path)
    }
  }

  // Whether a place is there depends on the parts around it, so those have to be back first.
  paths = earlier.keys().sorted_by(path => path.size)
  for done, path in paths {
    invariant @judges_like(old self)
    invariant every other: Text {
      if paths[..done].has(other) {
        @has_back(parts, other, earlier.get(other))
      } else {
        @is_same_at(old self, other)
      }
    }

    record = earlier[path]
    spec before = self
    if not is_dropped(parts, record.number)
        and reach.has_place(parts, self, path, record.hidden_around) {
      @fittings[path] = Fitting { record }
    }

    prove every other: Text {
      if other.size <= path.size {
        every hidden: PathSizes {
          reach.is_place(parts, self, other, hidden) == reach.is_place(parts, before, other, hidden)
        }
      }
    } by {
      reach.outer_records_decide(parts, self, before, other)
    }
  }
}
