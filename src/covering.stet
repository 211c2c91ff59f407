// Leaves behind each kit whose work the other kits' spare pieces can do. This is the last of the
// four passes that trimming.stet describes.
part of packing

// Returns whether it left any behind.
fn drop_covered_kits(depot: Depot, edit packed: Load, wants: Tally) -> Bool {
  proved require is_sound(depot, packed) and is_within(packed, wants)
  claim is_sound(depot, packed) and is_within(packed, wants)
  claim result or identical(packed, old packed)

  // Where either of two kits could stay behind, she brings the old stock.
  var has_dropped = false
  for kit in packed.kits.lines().sorted_by(it => is_old_stock(depot, it.number)) {
    invariant is_sound(depot, packed) and is_within(packed, wants)

    if not has_stand_in(depot, packed, kit.number) { continue }
    packed = largest(kit.count, n => without_kits(depot, packed, kit.number, n))?.made else continue
    has_dropped = true
  }

  has_dropped
}

fn is_old_stock(depot: Depot, kit: Number) -> Bool {
  parts = depot.view.catalog
  parts.item(kit).is_discontinued
    or parts.item(kit).contents.any(it => parts.item(it.part).is_discontinued)
}

// Whether a spare piece could take the place of any of this kit's. Usually none can.
fn has_stand_in(depot: Depot, packed: Load, kit: Number) -> Bool {
  contents = load.unpack(depot.view, [Line { number: kit, count: 1 }])
  (packed.picks + packed.adapters).any(pick => {
    contents.get(pick.part) > 0
      and offers.options(depot.view, pick.wanted)
        .any(it => it != pick.part and packed.spare(it) > 0)
  })
}

// A load that supplies as much from the rest of the load, or none.
fn without_kits(depot: Depot, packed: Load, kit: Number, count: Quantity) -> Load? {
  proved require is_sound(depot, packed)
  claim if result is some(lighter) { is_sound(depot, lighter) and lighter.does_the_job_of(packed) }

  var kits = copy packed.kits
  kits.add(kit, -count)
  var ordered = load.count_wanted(packed.picks), picks = List<Pick>(), adapters = List<Pick>()
  for pick in try pick_again(depot, packed, load.unpack(depot.view, kits.lines())) {
    to_fit = min(pick.count, ordered.get(pick.wanted))
    ordered.add(pick.wanted, -to_fit)
    if to_fit > 0 { picks.push(Pick { ..pick, count: to_fit }) }
    if to_fit < pick.count { adapters.push(Pick { ..pick, count: pick.count - to_fit }) }
  }

  load_from_matches(depot, packed, picks, adapters, kits)
}

// The load for what `pick_again` matched. Nothing is proved of that, so this checks it.
fn load_from_matches(
  depot: Depot,
  packed: Load,
  picks: [Pick],
  adapters: [Pick],
  kits: Tally,
) -> Load {
  proved require every number: Number { kits.get(number) <= packed.kits.get(number) }
  claim result.is_valid(depot.view) and result.does_the_job_of(packed)

  if not (are_options(depot, picks) and are_options(depot, adapters)) {
    panic("only options are matched")
  }

  if load.count_wanted(picks) != load.count_wanted(packed.picks) { panic("every row is matched") }
  lighter = Load.from_adapters(depot.view, picks, adapters, kits) else panic("so is every adapter")
  if not lighter.loose.beyond(packed.loose).lines().is_empty() {
    panic("it all comes from the load")
  }

  lighter
}

fn are_options(depot: Depot, picks: [Pick]) -> Bool {
  picks.all(pick => offers.options(depot.view, pick.wanted).has(pick.part))
}

// Picks for the load's parts and their adapters, from its loose pieces and those that are `boxed`.
fn pick_again(depot: Depot, packed: Load, take boxed: Tally) -> List<Pick>? {
  var pieces = Pile.of(packed.loose.lines())
  pieces.put(boxed.lines())
  var needs = load.adapters_for(depot.view, boxed.lines())
  needs.add_lines(load.count_wanted(packed.picks).lines())

  // A loose piece only needs its adapters once it has been picked.
  // allow(repeated-copy): the load is kept if this try fails
  var matched = Matching(), earlier = packed.picks + packed.adapters
  while needs.total() > 0 {
    var drawn = Tally()
    for edit pick in earlier {
      kept =
        matched.give(edit pieces, Pick { ..pick, count: min(pick.count, needs.get(pick.wanted)) })
      pick.count -= kept
      needs.add(pick.wanted, -kept)
      drawn.add(pick.part, kept)
    }

    for need in needs.lines() {
      lines = matched.supply(depot.view, edit pieces, need).map(lot => lot.line)
      if lines.sum(line => line.count) < need.count { return none }
      drawn.add_lines(lines)
    }

    needs = load.adapters_for(depot.view, drawn.beyond(boxed).lines())
    boxed = boxed.beyond(drawn)
  }

  matched.picks()
}
