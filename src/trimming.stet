// Leaves behind what isn't needed. Parts are filled one at a time, so a later part's kit often has
// pieces that would do for an earlier part. It takes four passes, since each misses something:
//
// 1. `swap_for_spares` moves one pick to a kit's spare piece, if that makes the load smaller.
// 2. `swap_kits_for_loose` keeps the picks, and brings fewer kits if the rest of the load and the
//    shelf have their pieces.
//
// Those two may take other things off the shelf, so they choose all the adapters again. That choice
// is greedy, and may fail to find even what the load has now. The other two only take away:
//
// 3. `drop_waste` keeps the adapters that were chosen, so it always works. It's why every list is
//    proved to have no waste.
// 4. `drop_covered_kits`, in covering.stet, moves several picks at once. The others move one at a
//    time, which saves nothing on a kit that supplies two parts.
part of packing

// Where a kit has a spare part that can do the same job, uses that in place of `part`.
fn swap_for_spares(depot: Depot, edit packed: Load, wanted: Number, part: Number) {
  proved require is_sound(depot, packed)
  claim is_sound(depot, packed)
  claim every number: Number {
    load.picked_for(packed.picks, number) == load.picked_for(old packed.picks, number)
  }

  for other in offers.options(depot.view, wanted) {
    pick = packed.picks.first_where(it => it.wanted == wanted and it.part == part) else return
    count = min(pick.count, packed.spare(other))
    if other == part or count == 0 { continue }

    picks =
      load.adjusted(load.adjusted(copy packed.picks, wanted, part, -count), wanted, other, count)
    var lighter = from_stock(depot, picks, copy packed.kits) else continue
    for kit in offers.kits(depot.view, part) { swap_kits_for_loose(depot, edit lighter, kit) }

    if cost(lighter) < cost(packed) { packed = lighter }
  }
}

// Leaves behind as many of a kit as the other kits and the shelf can make up for.
fn swap_kits_for_loose(depot: Depot, edit packed: Load, kit: Number) {
  proved require is_sound(depot, packed)
  claim is_sound(depot, packed)
  claim packed.picks == old packed.picks

  packed =
    largest(packed.kits.get(kit), n => with_fewer_kits(depot, packed, kit, n))?.made else return
}

fn with_fewer_kits(depot: Depot, packed: Load, kit: Number, count: Int) -> Load? {
  var kits = copy packed.kits
  kits.add(kit, -count)
  lighter = try Load.of(depot, packed.picks, kits)
  if lighter.is_in_stock(depot.shelves) { lighter } else { none }
}

// Returns whether it left anything behind.
fn drop_waste(depot: Depot, edit packed: Load) -> Bool {
  proved require is_sound(depot, packed)
  claim is_sound(depot, packed)
    and packed.does_the_job_of(old packed)
    and packed.has_no_waste(depot.view)

  var has_changed = false
  loop {
    packed = packed.lighter(depot.view) else return has_changed
    has_changed = true
  }
}
