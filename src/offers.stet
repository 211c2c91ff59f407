// What may take a part's place on one machine. Lookups, orders and fittings all ask here.
import ./catalog { Catalog, View }
import ./condition { Build, Condition }
import ./names { Number }

// A line of the catalog lets `newer` take the place of `older` on this machine.
spec fn replaces(view: View, older: Number, newer: Number) -> Bool {
  view.catalog.items.get(older) is some(item)
    and any link in item.replacements { link.by == newer and link.condition.holds(view.build) }
}

// No replacement on this machine leads out of this group.
spec fn is_closed(view: View, group: SpecSet<Number>) -> Bool {
  every older: Number {
    every newer: Number {
      if group.has(older) and replaces(view, older, newer) { group.has(newer) }
    }
  }
}

// This machine's replacements lead from `older` to `newer`, in any number of steps, including none.
pub spec fn leads_to(view: View, older: Number, newer: Number) -> Bool {
  every group: SpecSet<Number> {
    if is_closed(view, group) and group.has(older) { group.has(newer) }
  }
}

pub spec fn is_option(view: View, installed: Number, part: Number) -> Bool {
  leads_to(view, installed, part) and is_for(view, part)
}

fn direct_replacements(view: View, older: Number) -> List<Number> {
  claim every newer: Number { result.has(newer) == replaces(view, older, newer) }

  view.catalog.item(older).replacements
    .filter(it => it.condition.holds(view.build))
    .map(it => it.by)
}

// A part and all that its replacements lead to, nearest first. A chain may pass through a part
// that isn't for this machine.
pub fn chain(view: View, start: Number) -> List<Number> {
  // **Only forward.** Each part after the first replaces one that comes before it.
  claim result.first() == start
  claim every i in 1..result.size {
    any j in 0..i { replaces(view, result[j], result[i]) }
  }

  claim every number in result { view.catalog.leads_to(start, number) }
  claim every number: Number { result.has(number) == leads_to(view, start, number) }

  // No replacement is missed.
  claim every older in result {
    every newer: Number {
      if replaces(view, older, newer) { result.has(newer) }
    }
  }

  var found: List<Number> = [start], next = 0
  while next < found.size {
    invariant every number in found {
      view.catalog.leads_to(start, number) and leads_to(view, start, number)
    }

    invariant every older in found[..next] {
      every newer: Number {
        if replaces(view, older, newer) { found.has(newer) }
      }
    }

    for newer in direct_replacements(view, found[next]) { found.push_unique(newer) }

    next += 1
  }

  prove is_closed(view, SpecSet.of(found)) and SpecSet.of(found).has(start)
  found
}

// The parts that may be fitted in place of `installed`, best first.
pub fn options(view: View, installed: Number) -> List<Number> {
  claim every part in result { is_wholly_in_range(view, part) and is_for(view, part) }
  claim every number: Number {
    result.has(number) == (chain(view, installed).has(number) and can_offer(view, number))
  }

  claim every number: Number { result.has(number) == is_option(view, installed, number) }

  chain(view, installed).filter(number => can_offer(view, number))
}

// An upgrade that puts another part in a position has displaced what was fitted there, unless that
// may take the new part's place on this machine.
pub fn still_stands(view: View, fitted: Number, listed_then: Number, listed_now: Number) -> Bool {
  listed_then == listed_now or options(view, listed_now).has(fitted)
}

// All the conditions that bear on whether `part` is an option for `installed`.
pub fn deciding_conditions(parts: Catalog, installed: Number, part: Number) -> List<Condition> {
  claim every a: Build {
    every b: Build {
      if condition.are_alike(result, a, b) {
        is_option(View { catalog: parts, build: a }, installed, part)
          == is_option(View { catalog: parts, build: b }, installed, part)
      }
    }
  } by {
    options_are_alike(
      View { catalog: parts, build: a },
      View { catalog: parts, build: b },
      result,
      SpecSet.of(parts.successors(installed).keys()),
      installed,
      part,
    )
  }

  var found = copy parts.item(part).only
  contents = parts.item(part).contents
  for done, content in contents {
    invariant has_only_lines(found, parts, part)
    invariant every it in contents[..done] { has_only_lines(found, parts, it.part) }

    found.extend(parts.item(content.part).only)
  }

  reached = parts.successors(installed).keys()
  for done, older in reached {
    invariant has_only_lines(found, parts, part)
    invariant every it in contents { has_only_lines(found, parts, it.part) }
    invariant every it in reached[..done] { has_links(found, parts, it) }

    found.append(parts.item(older).replacements.map(link => link.condition))
  }

  found
}

spec fn has_only_lines(conditions: [Condition], parts: Catalog, number: Number) -> Bool {
  parts.items.get(number) is some(item) and every it in item.only { conditions.has(it) }
}

spec fn has_links(conditions: [Condition], parts: Catalog, number: Number) -> Bool {
  parts.items.get(number) is some(item)
    and every it in item.replacements { conditions.has(it.condition) }
}

// Two machines have the same options, unless a condition along the way tells them apart.
proof fn options_are_alike(
  a: View,
  b: View,
  conditions: [Condition],
  reached: SpecSet<Number>,
  installed: Number,
  part: Number,
) {
  require identical(a.catalog, b.catalog), a.catalog.is_closed(reached), reached.has(installed)
  require condition.are_alike(conditions, a.build, b.build)
  require every older: Number {
    if reached.has(older) { has_links(conditions, a.catalog, older) }
  }

  require has_only_lines(conditions, a.catalog, part)
  require every it in a.catalog.items.get(part)?.contents else [] {
    has_only_lines(conditions, a.catalog, it.part)
  }

  claim is_option(a, installed, part) == is_option(b, installed, part)

  prove every group: SpecSet<Number> {
    (not is_closed(a, group) or is_closed(b, group.intersection(reached)))
      and (not is_closed(b, group) or is_closed(a, group.intersection(reached)))
  }
}

// The kits that may be brought to supply a part.
pub fn kits(view: View, part: Number) -> List<Number> {
  claim every kit in result { is_wholly_in_range(view, kit) }
  claim every kit: Number { result.has(kit) == is_kit_for(view, part, kit) }

  view.catalog.item(part).comes_in.filter(kit => can_offer(view, kit))
}

pub spec fn is_kit_for(view: View, part: Number, kit: Number) -> Bool {
  view.catalog.items.get(part) is some(item) and item.comes_in.has(kit) and is_for(view, kit)
}

pub fn can_offer(view: View, number: Number) -> Bool {
  claim result == is_for(view, number)
  claim if result { is_wholly_in_range(view, number) }

  view.catalog.is_sold(number)
    and view.suits(number)
    and view.catalog.item(number).contents.all(content => view.suits(content.part))
}

// An item is sold, and the machine's serial number and upgrades allow it and all that it contains.
pub spec fn is_for(view: View, number: Number) -> Bool {
  view.catalog.items.get(number) is some(item)
    and item.kind is :part | :kit
    and view.allows(number)
    and every content in item.contents { view.allows(content.part) }
}

// **Serial ranges.** An item is in range, and so is all that it contains if it's a kit.
pub spec fn is_wholly_in_range(view: View, number: Number) -> Bool {
  view.catalog.items.get(number) is some(item)
    and is_in_range(view, number)
    and every content in item.contents { is_in_range(view, content.part) }
}

spec fn is_in_range(view: View, number: Number) -> Bool {
  view.catalog.items.get(number) is some(item)
    and (item.only.size == 0
      or any range in item.only { range.first_serial <= view.build.serial <= range.last_serial })
}
