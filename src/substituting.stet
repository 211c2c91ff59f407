// The last resort for a part that's short: it tries every option and every kit for each adapter,
// and backs out of any whose own adapters can't be had.
part of packing

// What's being added to a load. A kit may come to hold what was taken loose before it, so this may
// have more than is needed, but never less.
data Draft {
  kits: Tally = Tally(),
  loose: Tally = Tally(),
  added: Tally = Tally(),  // the parts, loose or in those kits
  used: Tally = Tally(),   // the parts that are spoken for, which may be the load's spare ones
  adapters: List<Pick> = [],
}

spec fn Draft.is_allowed(self, depot: Depot) -> Bool {
  are_allowed(depot, @kits) and load.are_offered(depot.view, @adapters)
}

fn with_substitutes(depot: Depot, packed: Load, wanted: Number, most: Int) -> Load? {
  proved require is_sound(depot, packed) and most > 0
  claim if result is some(fuller) { is_fuller(depot, fuller, packed, wanted, most) }

  var draft = Draft {}
  found = draft.supply(depot, packed, wanted, most, [])
  if found.is_empty() { return none }

  var kits = copy packed.kits
  for kit in draft.kits.lines() { kits.add(kit.number, kit.count) }

  picks = load.merged(copy packed.picks, found)
  adapters = load.merged(copy packed.adapters, draft.adapters)
  fuller =
    Load.from_adapters(depot.view, picks, adapters, kits) else panic("a draft has every adapter")
  if not fuller.is_in_stock(depot.shelves) { panic("a draft takes only what's on the shelf") }
  fuller
}

// Takes as many as it can of each option in turn, up to `most` in all. `outer_kits` are those whose
// parts are waiting for these adapters.
fn Draft.supply(
  edit self,
  depot: Depot,
  packed: Load,
  wanted: Number,
  most: Quantity,
  outer_kits: [Number],
) -> List<Pick> {
  proved require @is_allowed(depot)
  claim @is_allowed(depot) and load.are_offered(depot.view, result)
  claim every number: Number {
    load.picked_for(result, number) <= if number == wanted { most } else { 0 }
  }

  var found = List<Pick>(), left: Int = most
  for part in offers.options(depot.view, wanted) {
    invariant left >= 0 and load.has_more(found, [], wanted, most - left)

    for kit in sources(depot, part) {
      invariant left >= 0 and load.has_more(found, [], wanted, most - left)

      // allow(may-not-terminate): no part needs itself, and no kit is brought for its own adapters
      Success { count, made } =
        largest(left, n => @with_part(depot, packed, part, n, kit, outer_kits)) else continue
      self = made
      found.push(Pick { wanted, part, count })
      left -= count
    }
  }

  found
}

// Sets aside `count` of a part, and finds the adapters for all that this brings into the load.
fn Draft.with_part(
  self,
  depot: Depot,
  packed: Load,
  part: Number,
  count: Int,
  kit: Number?,
  outer_kits: [Number],
) -> Draft? {
  proved require @is_allowed(depot) and is_allowed_source(depot, kit)
  claim if result is some(draft) { draft.is_allowed(depot) }

  var draft = copy self, waiting: List<Number> = copy outer_kits
  if kit is some(number) {
    if waiting.has(number) { return none }
    waiting.push(number)
  }

  spare = packed.spare(part) + @added.get(part) - @used.get(part)
  lacking = Line { number: part, count: max(count - spare, 0) }
  pieces = try draft.take_from_shelf(depot, packed, lacking, kit)
  for piece in pieces { draft.added.add(piece.number, piece.count) }

  draft.used.add(part, count)
  for piece in pieces {
    for need in depot.view.needs(piece.number) {
      needed = piece.count * need.count
      found = draft.supply(depot, packed, need.adapter, needed, waiting)
      if found.sum(pick => pick.count) < needed { return none }
      draft.adapters.append(found)
    }
  }

  draft
}

// Returns all the pieces that come, or none if the shelf has too few.
fn Draft.take_from_shelf(
  edit self,
  depot: Depot,
  packed: Load,
  lacking: Line,
  kit: Number?,
) -> List<Line>? {
  proved require @is_allowed(depot) and is_allowed_source(depot, kit)
  claim @is_allowed(depot)

  part = lacking.number
  if kit is some(number) {
    parts = depot.view.catalog
    count = lacking.count.ceil_div(parts.count_in_kit(number, part))
    if packed.kits.get(number) + @kits.get(number) + count > depot.shelves.level(number) {
      return none
    }

    @kits.add(number, count)
    return parts.item(number).contents.map(it => Line { number: it.part, count: count * it.count })
  }

  if packed.loose.get(part) + @loose.get(part) + lacking.count > depot.shelves.level(part) {
    return none
  }

  @loose.add(part, lacking.count)
  [lacking]
}
