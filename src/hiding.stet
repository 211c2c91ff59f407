// A fitting is hidden while upgrades have replaced a part that it was made inside.
part of machine

pub spec fn Machine.hides(self, parts: Catalog, path: [u8]) -> Bool {
  @disturbed_home(@record_at(path)?.home) is some(made_in)
    and made_in.intruder(View { catalog: parts, build: @build }, @model) is not none
}

// Of the fittings around this path, these are the hidden ones.
pub spec fn Machine.hides_just(self, parts: Catalog, path: [u8], hidden: Hidden) -> Bool {
  every end in 1..path.size {
    if path[end - 1] == '/' { hidden.has(end) == @hides(parts, path[..end]) }
  }
}

// What a lookup would show if just these were hidden.
pub spec fn Machine.shows_with(
  self,
  parts: Catalog,
  path: [u8],
  listed: Number,
  hidden: Hidden,
) -> Number {
  if any end in hidden { end == path.size } { listed } else { @would_show(parts, path, listed) }
}

pub spec fn Machine.notes_what_was_hidden(
  self,
  before: Machine,
  parts: Catalog,
  units: [Spot],
) -> Bool {
  every unit in units {
    @record_at(unit.path) is some(it) and before.hides_just(parts, unit.path, it.hidden_around)
  }
}

spec fn Machine.has_disturbed_homes_of(self, other: Machine) -> Bool {
  every id: HomeId { identical(@disturbed_home(id), other.disturbed_home(id)) }
}

// Given the same fitting, the two would show the same.
pub spec fn Machine.judges_like(self, other: Machine) -> Bool {
  @model == other.model and @build == other.build and @has_disturbed_homes_of(other)
}

// It's none unless upgrades have replaced one of that home's parts.
fn Machine.disturbed_home(self, id: HomeId?) -> read Home? {
  found = try @homes.get(try id)
  if found.is_disturbed { found } else { none }
}

pub fn Machine.unhidden_fitting(self, parts: Catalog, path: Str) -> read Fitting? {
  claim if result is some(found) {
    @fittings.get(path) is some(it) and identical(it, found) and not @hides(parts, path)
  } else {
    not @fittings.has(path) or @hides(parts, path)
  }

  fitting = try @fittings.get(path)
  intruder = @disturbed_home(fitting.home)?.intruder(@view(parts), @model)
  if intruder is none { fitting } else { none }
}

fn Machine.hidden_around(self, parts: Catalog, path: Str) -> Hidden {
  claim @hides_just(parts, path, result)

  var found = List<Int>()
  for end in 1..path.size {
    invariant every it in found { it < end }
    invariant every it in 1..end {
      if path[it - 1] == '/' { found.has(it) == @hides(parts, path.bytes[..it]) }
    }

    if path[end - 1] != '/' or not @fittings.has(path[..end]) { continue }
    if @unhidden_fitting(parts, path[..end]) is none { found.push(end) }
  }

  found
}

// Returns the home for a new fitting at each of these units.
fn Machine.add_homes(edit self, parts: Catalog, units: [Unit]) -> List<HomeId?> {
  claim identical(self, Machine { ..old self, homes: @homes }) and @judges_like(old self)
  claim every id in result { @disturbed_home(id) is none }

  var known = Map<Home, HomeId>(), ids = List<HomeId?>()
  for id, it in @homes {
    if not it.is_disturbed { known[it] = id }
  }

  for unit in units {
    invariant every _, id in known { (old self).disturbed_home(id) is none }

    made_in = @home_at(parts, unit.path) else {
      ids.push(none)
      continue
    }

    id = known.get_or_insert(made_in, @homes.size)
    if id == @homes.size { @homes.push(made_in) }
    ids.push(id)
  }

  ids
}

fn Machine.home_at(self, parts: Catalog, path: Str) -> Home? {
  claim result?.is_disturbed != true

  var links = List<Link>(), outer = "/"
  while unit_path.next_toward(copy outer, path) is some(next) and next.path != path {
    var link = Link { position: Name(next.name) }
    if @fittings.get(next.path) is some(fitting) {
      link.fitted = (fitting.number, fitting.listed)
      if @disturbed_home(fitting.home) is some(made_in) { link.hosts = made_in.hosts }
    }

    links.push(link)
    outer = next.path
  }

  Home.of(@view(parts), @model, links)
}

// The upgrades have just changed.
fn Machine.follow_upgrades(edit self, before: View) {
  claim @is_same_but_for_upgrades(old self) and identical(@build, old @build)

  after = View { ..before, build: @build }
  for edit made_in in @homes { made_in.follow(@model, before, after) }
}
