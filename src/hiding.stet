// A fitting is hidden while upgrades have replaced a part that it was made inside.
part of machine

pub spec fn Machine.hides(self, parts: Catalog, path: [u8]) -> Bool {
  @record_at(path)?.home is some(made_in)
    and made_in.was_ever_replaced()
    and made_in.intruder(View { catalog: parts, build: @build }, @model) is not none
}

// Some change of upgrades has hidden the fitting at this path, though it may be back.
pub spec fn Machine.has_hidden(self, path: [u8]) -> Bool {
  was_ever_replaced(@record_at(path)?.home)
}

pub fn was_ever_replaced(made_in: Frozen<Home>?) -> Bool { made_in?.was_ever_replaced() else false }

pub fn Machine.unhidden_fitting(self, parts: Catalog, path: Str) -> read Fitting? {
  claim if result is some(found) {
    @fittings.get(path) is some(it) and identical(it, found) and not @hides(parts, path)
  } else {
    not @fittings.has(path) or @hides(parts, path)
  }

  fitting = try @fittings.get(path)
  if fitting.home?.intruder(@view(parts), @model) is none { fitting } else { none }
}

fn Machine.home_at(self, parts: Catalog, path: Str) -> Frozen<Home>? {
  claim not was_ever_replaced(result)

  var links = List<Link>(), outer = "/"
  while unit_path.next_toward(copy outer, path) is some(next) and next.path != path {
    fitted = @unhidden_fitting(parts, next.path).map(it => (copy it.number, copy it.listed))
    links.push(Link { position: Name(next.name), fitted })
    outer = next.path
  }

  Frozen.of(try Home.of(@view(parts), @model, links))
}

// The upgrades have just changed. A fitting in a step back may yet return, so it follows them too.
fn Machine.follow_upgrades(edit self, before: View) {
  claim @is_same_but_for_upgrades(old self) and identical(@build, old @build)

  after = View { ..before, build: @build }
  for _, edit fitting in @fittings { fitting.follow(@model, before, after) }
}

fn Fitting.follow(edit self, model: Number, before: View, after: View) {
  claim @is_same_as(old self)
  claim if was_ever_replaced(old @home) { was_ever_replaced(@home) }

  follow(edit @home, model, before, after)
  for _, edit earlier in @step_back { follow(edit earlier.home, model, before, after) }
}

fn follow(edit made_in: Frozen<Home>?, model: Number, before: View, after: View) {
  if made_in?.after(model, before, after) is some(changed) { made_in = Frozen.of(changed) }
}

// The two have the same fittings and steps back, whichever of them are hidden.
pub fn Machine.has_fittings_of(self, other: Machine) -> Bool {
  other.fittings.all((path, _) => @fittings.has(path))
    and @fittings.all(
      (path, it) => other.fittings.get(path) is some(theirs) and it.is_same_as(theirs)
    )
}

fn Fitting.is_same_as(self, other: Fitting) -> Bool {
  @number == other.number
    and @listed == other.listed
    and @stamp == other.stamp
    and other.step_back.all((path, _) => @step_back.has(path))
    and @step_back.all(
      (path, it) => other.step_back.get(path) is some(theirs) and it.is_same_as(theirs)
    )
}

fn Earlier.is_same_as(self, other: Earlier) -> Bool {
  @number == other.number and @listed == other.listed and @stamp == other.stamp
}
