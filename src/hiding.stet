// A fitting is hidden while upgrades have replaced a part that it was made inside. Say that the
// catalog lists a VP-1 pump without vsd and a VP-2 with it, and that each has a PS-10 spring.
//
//     FIT pump/spring PS-20   The fitting's home says that it was made in a VP-1, at /pump.
//     UPGRADE vsd             A VP-2 is there now, so that home is replaced. The fitting is hidden:
//                             it stays on record, but lookups show the VP-2's own PS-10.
//     DOWNGRADE vsd           The VP-1 is back, and lookups show its PS-20 again.
//
// If the spring had pieces, and she fitted one while the PS-20 was hidden, it would be in the
// PS-10. So each fitting notes in `hidden_around` which of those around it were hidden at the time.
part of machine

pub spec fn Machine.hides(self, parts: Catalog, path: [u8]) -> Bool {
  @replaced_home(@record_at(path)?.home) is some(made_in)
    and made_in.is_replaced(View { catalog: parts, build: @build }, @model)
}

// Of the fittings around this path, these are the hidden ones.
pub spec fn Machine.hides_just(self, parts: Catalog, path: [u8], hidden: PathSizes) -> Bool {
  every end in 1..path.size {
    if path[end - 1] == '/' { hidden.has(end) == @hides(parts, path[..end]) }
  }
}

// What a lookup would show if just these were hidden.
pub spec fn Machine.shows_with(
  self,
  parts: Catalog,
  path: [u8],
  listed: Number,
  hidden: PathSizes,
) -> Number {
  if any end in hidden { end == path.size } { listed } else { @would_show(parts, path, listed) }
}

pub spec fn Machine.notes_what_was_hidden(
  self,
  before: Machine,
  parts: Catalog,
  units: [Spot],
) -> Bool {
  every unit in units {
    @record_at(unit.path) is some(it) and before.hides_just(parts, unit.path, it.hidden_around)
  }
}

spec fn Machine.has_replaced_homes_of(self, other: Machine) -> Bool {
  every id: HomeId { identical(@replaced_home(id), other.replaced_home(id)) }
}

// Given the same fitting, the two would show the same.
pub spec fn Machine.judges_like(self, other: Machine) -> Bool {
  @model == other.model and @build == other.build and @has_replaced_homes_of(other)
}

// It's none unless upgrades have replaced one of that home's parts.
fn Machine.replaced_home(self, id: HomeId?) -> read Home? {
  found = try @homes.get(try id)
  if found.was_replaced { found } else { none }
}

pub fn Machine.unhidden_record(self, parts: Catalog, path: Str) -> read Record? {
  claim if result is some(found) {
    @fittings.get(path) is some(it) and identical(it.record, found) and not @hides(parts, path)
  } else {
    not @fittings.has(path) or @hides(parts, path)
  }

  record = (try @fittings.get(path)).record
  made_in = @replaced_home(record.home) else return record
  if made_in.is_replaced(@view(parts), @model) { none } else { record }
}

fn Machine.hidden_around(self, parts: Catalog, path: Str) -> PathSizes {
  claim @hides_just(parts, path, result)

  var found = List<Int>()
  for end in 1..path.size {
    invariant every it in found { it < end }
    invariant every it in 1..end {
      if path[it - 1] == '/' { found.has(it) == @hides(parts, path.bytes[..it]) }
    }

    if path[end - 1] != '/' or not @fittings.has(path[..end]) { continue }
    if @unhidden_record(parts, path[..end]) is none { found.push(end) }
  }

  found
}

// Returns the home for a new fitting at each of these units.
fn Machine.add_homes(edit self, parts: Catalog, units: [Unit]) -> List<HomeId?> {
  claim identical(self, Machine { ..old self, homes: @homes }) and @judges_like(old self)
  claim every id in result { @replaced_home(id) is none }

  var known = Map<Home, HomeId>(), ids = List<HomeId?>()
  for id, it in @homes {
    if not it.was_replaced { known[it] = id }
  }

  for unit in units {
    invariant every _, id in known { (old self).replaced_home(id) is none }

    made_in = @home_at(parts, unit.path) else {
      ids.push(none)
      continue
    }

    id = known.get_or_insert(made_in, @homes.size)
    if id == @homes.size { @homes.push(made_in) }
    ids.push(id)
  }

  ids
}

fn Machine.home_at(self, parts: Catalog, path: Str) -> Home? {
  claim result?.was_replaced != true

  var levels = List<Level>(), outer = "/"
  while unit_path.next_toward(copy outer, path) is some(next) and next.path != path {
    var level = Level { position: Name(next.name) }
    if @fittings.get(next.path)?.record is some(record) {
      level.fitted = (record.number, record.listed)
      if @replaced_home(record.home) is some(made_in) { level.outer_parts = made_in.outer_parts }
    }

    levels.push(level)
    outer = next.path
  }

  Home.of(@view(parts), @model, levels)
}

// The upgrades have just changed.
fn Machine.follow_upgrades(edit self, before: View) {
  claim @is_same_but_for_upgrades(old self) and identical(@build, old @build)

  after = View { ..before, build: @build }
  for edit made_in in @homes { made_in.follow(@model, before, after) }
}
