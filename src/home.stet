// A fitting's home is the parts that it was made inside. This follows whether upgrades have
// replaced one of them. hiding.stet has an example.
//
// SERIAL or a new catalog can also list another part there, but that only corrects its number. The
// machine's record as it stands can't tell the two apart, so each change of upgrades is followed.
import server/store
import ./catalog { View }
import ./condition { Build }
import ./names { Name, Number }
import ./offers

// One of the units on the way from the top of the machine down to the fitting. That unit's own
// fitting can't change without ending those inside it, so this keeps what's needed of it.
pub data Level {
  position: Name,
  fitted: (Number, Number)? = none,   // its fitting's part, and the part that was listed then
  outer_parts: List<OuterPart> = [],  // those of its fitting's home, if that had been replaced
}

pub Level is store.Row { outer_parts as "hosts" }

// A part around the fitting, at the level with this index. It's still there under either number,
// since SERIAL or a new catalog may have corrected the first.
pub data OuterPart { level: Size, at_fitting: Number, last_seen: Number }

pub OuterPart is store.Row { level as "link" }

pub type Home {
  levels: List<Level>,
  pub readonly outer_parts: List<OuterPart>,
  upgrades: List<Name>? = none,  // those that the parts were last seen with, once any has changed
  pub readonly was_replaced: Bool = false,  // as of the last change of upgrades
}

pub Home is store.Row {
  levels as "links"
  outer_parts as "hosts"
  was_replaced as "is_disturbed"
}

pub Home is Equal

// It's none if the levels lead through assemblies alone.
pub fn Home.of(view: View, model: Number, take levels: List<Level>) -> Home? {
  var outer_parts = List<OuterPart>()
  for level, number in numbers_along(view, model, levels) {
    if view.catalog.is_sold(number) {
      outer_parts.push(OuterPart { level, at_fitting: number, last_seen: number })
    }
  }

  levels.truncate((try outer_parts.last()).level + 1)
  Home { levels, outer_parts }
}

// What's at each level, for as far as the machine has them.
fn numbers_along(view: View, model: Number, levels: [Level]) -> List<Number> {
  var found = List<Number>()
  for level in levels {
    listed = view.position(found.last() else model, level.position)?.number else break
    if level.fitted is some((number, listed_then))
        and not is_any_replaced(level.outer_parts, found)
        and offers.still_stands(view, number, listed_then, listed) {
      found.push(number)
    } else {
      found.push(listed)
    }
  }

  found
}

// Whether a change of upgrades put something in an outer part's place, and it's still there.
pub fn Home.is_replaced(self, view: View, model: Number) -> Bool {
  claim if result { @was_replaced }

  @was_replaced and is_any_replaced(@outer_parts, numbers_along(view, model, @levels))
}

// `numbers` has what's at each level. A part whose place is gone hasn't been replaced.
fn is_any_replaced(outer_parts: [OuterPart], numbers: [Number]) -> Bool {
  outer_parts.any(it => {
    numbers.get(it.level) is some(number) and number != it.at_fitting and number != it.last_seen
  })
}

// The upgrades have changed.
pub fn Home.follow(edit self, model: Number, before: View, after: View) {
  was = numbers_along(before, model, @levels)
  now = numbers_along(after, model, @levels)
  if was == now { return }

  if was.size == @levels.size and not @is_replaced(before, model) {
    // The parts were all there until now, perhaps under corrected numbers.
    @upgrades = before.build.upgrades
    for edit outer in @outer_parts { outer.last_seen = was[outer.level] }
  } else if @upgrades is some(upgrades) and upgrades.all(it => after.catalog.upgrades.has(it)) {
    // A part may have been given another number while it was away.
    view = View { ..after, build: Build { ..after.build, upgrades } }
    known = numbers_along(view, model, @levels)
    for edit outer in @outer_parts {
      if now.get(outer.level) is some(number) and known.get(outer.level) == number {
        outer.last_seen = number
      }
    }
  }

  @was_replaced = is_any_replaced(@outer_parts, now)
}
