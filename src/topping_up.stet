// The search in packing.stet is greedy. This adds what it missed, for the parts that are short.
part of packing

// **Shortages.** A part isn't short if one more of any of its options could be added to the load.
spec fn has_no_needless_shortage(depot: Depot, packed: Load, wants: Tally) -> Bool {
  every want in wants.lines() {
    load.picked_for(packed.picks, want.number) == want.count
      or has_run_out(depot, packed, want.number)
  }
}

spec fn has_run_out(depot: Depot, packed: Load, wanted: Number) -> Bool {
  every part in offers.options(depot.view, wanted) { cannot_be_added(depot, packed, part) }
}

spec fn cannot_be_added(depot: Depot, packed: Load, part: Number) -> Bool {
  has_no_way(depot, packed, part, none) and every kit: Number {
    if offers.is_kit_for(depot.view, part, kit) { has_no_way(depot, packed, part, kit) }
  }
}

spec fn has_no_way(depot: Depot, packed: Load, part: Number, kit: Number?) -> Bool {
  opaque
  every extra: load.Pieces { not packed.could_add(depot, part, kit, extra) }
}

// Returns whether it added anything.
fn top_up(depot: Depot, edit packed: Load, wants: Tally) -> Bool {
  proved require is_sound(depot, packed) and is_within(packed, wants)
  claim is_sound(depot, packed) and is_within(packed, wants)
  claim result or has_no_needless_shortage(depot, packed, wants)
  claim result or identical(packed, old packed)

  var has_added = false
  lines = wants.lines()
  for done, want in lines {
    invariant is_sound(depot, packed) and is_within(packed, wants)
    invariant has_added or every it in lines[..done] {
      load.picked_for(packed.picks, it.number) == it.count or has_run_out(depot, packed, it.number)
    }

    left = want.count - load.count_wanted(packed.picks).get(want.number)
    if left == 0 { continue }
    packed = with_any_option(depot, packed, want.number, left) else continue
    has_added = true
  }

  has_added
}

spec fn is_fuller(depot: Depot, fuller: Load, packed: Load, wanted: Number, most: Int) -> Bool {
  is_sound(depot, fuller) and every number: Number {
    load.picked_for(fuller.picks, number)
      <= load.picked_for(packed.picks, number) + if number == wanted { most } else { 0 }
  }
}

fn with_any_option(depot: Depot, packed: Load, wanted: Number, most: Int) -> Load? {
  proved require is_sound(depot, packed) and most > 0
  claim if result is some(fuller) {
    is_fuller(depot, fuller, packed, wanted, most)
  } else {
    has_run_out(depot, packed, wanted)
  }

  for part in offers.options(depot.view, wanted) {
    if from_any_source(depot, packed, wanted, part, most) is some(fuller) { return fuller }
  }

  with_substitutes(depot, packed, wanted, most)
}

fn from_any_source(depot: Depot, packed: Load, wanted: Number, part: Number, most: Int) -> Load? {
  proved require is_sound(depot, packed)
    and most > 0
    and offers.options(depot.view, wanted).has(part)
  claim if result is some(fuller) {
    is_fuller(depot, fuller, packed, wanted, most)
  } else {
    cannot_be_added(depot, packed, part)
  }

  kits = sources(depot, part)
  for done, kit in kits {
    invariant every tried in kits[..done] { has_no_way(depot, packed, part, tried) }

    return largest(
      most,
      count => from_source(depot, packed, Pick { wanted, part, count }, kit),
    )?.made else continue
  }

  none
}

// With no kit, the part comes from the load's spare pieces or loose from the shelf.
fn sources(depot: Depot, part: Number) -> List<Number?> {
  [none] + offers.kits(depot.view, part).map(kit => some(kit))
}

spec fn is_allowed_source(depot: Depot, kit: Number?) -> Bool {
  kit is not some(number) or offers.is_for(depot.view, number)
}

fn from_source(depot: Depot, packed: Load, pick: Pick, kit: Number?) -> Load? {
  proved require is_sound(depot, packed) and offers.options(depot.view, pick.wanted).has(pick.part)
  proved require is_allowed_source(depot, kit)
  claim if result is some(fuller) { is_fuller(depot, fuller, packed, pick.wanted, pick.count) }
  claim if result is none and pick.count == 1 { has_no_way(depot, packed, pick.part, kit) }

  // Most parts that are short have simply run out, which is quick to see.
  var kit_count = 1
  if kit is some(number) {
    kit_count = pick.count.ceil_div(depot.view.catalog.count_in_kit(number, pick.part))
    if packed.kits.get(number) + kit_count > depot.shelves.level(number) { return none }
  } else if packed.loose.get(pick.part) + pick.count
      > packed.spare(pick.part) + depot.shelves.level(pick.part) {
    return none
  }

  picks = load.adjusted(copy packed.picks, pick.wanted, pick.part, pick.count)

  packed.with_listed_adapters(depot, picks, kit, kit_count)
}
