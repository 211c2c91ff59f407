// Draws small catalogs, and what technicians might do to a machine under each.
import random
import ./catalog_file
import ./helpers { pick, units_at }
import ./names { Name }
import ./place { Step }

// ## Catalogs

const upgrades: List<Name> = ["u", "v", "w"]

// A part may hold those of the next layer, and be replaced by later ones of its own.
const layers: List<List<Text>> = [["M"], ["A1", "A2", "A3"], ["B1", "B2", "B3"], ["C1", "C2"]]

fn draw_upgrade(edit rng: random.Rng) -> Text {
  "{pick(edit rng, ["with", "without"])} {pick(edit rng, upgrades)}"
}

// The machine is installed with the serial number 1500.
fn draw_condition(edit rng: random.Rng) -> Text {
  match rng.below(8) {
    0 => "serials 2000-"
    1 => "serials 1000- {draw_upgrade(edit rng)}"
    2..=4 => draw_upgrade(edit rng)
    else => "serials 1000-"
  }
}

fn draw_positions(edit rng: random.Rng, inner: [Text]) -> Text {
  var text = ""
  for name in ["p", "q"] {
    upgrade = pick(edit rng, upgrades)
    conditions: List<Text> = match rng.below(6) {
      0 => []
      1..=3 => ["with {upgrade}", "without {upgrade}"]
      else => [draw_condition(edit rng)]
    }

    for condition in conditions {
      text.add("has {name} {1 + rng.below(2)} {pick(edit rng, inner)} {condition}\n")
    }
  }

  text
}

// Each item's lines are one text.
fn draw_items(edit rng: random.Rng) -> List<Text> {
  var items = List<Text>()
  for depth, layer in layers {
    for index, number in layer {
      var text = if depth == 0 { "model M x\n" } else { "part {number} x\n" }
      if layers.get(depth + 1) is some(inner) { text.add(draw_positions(edit rng, inner)) }
      for newer in layer[index + 1..] {
        if rng.below(4) > 0 { text.add("replaced-by {newer} {draw_condition(edit rng)}\n") }
      }

      while depth > 0 and rng.below(4) == 0 { text.add("only {draw_condition(edit rng)}\n") }

      items.push(text)
    }
  }

  items
}

// Describes one item anew, or gives an upgrade another's name.
fn revise(edit rng: random.Rng, take items: List<Text>) -> List<Text> {
  if rng.below(6) == 0 {
    upgrade = pick(edit rng, upgrades)
    other = pick(edit rng, upgrades)
    return items.map(it => it.replace(" {upgrade}\n", " {other}\n"))
  }

  index = rng.below(items.size)
  items[index] = draw_items(edit rng)[index]
  items
}

fn parse_items(items: [Text]) -> Catalog { catalog_file.parse(items.join("")) }

// ## What lookups show

fn all_places() -> List<Place> {
  var places: List<Place> = [Place {}], next = 0
  while places[next].steps.size < layers.size - 1 {
    for position in ["p", "q"] {
      places.push(Place { steps: places[next].steps + [Step { position }] })
    }

    next += 1
  }

  copy places[1..]
}

fn all_units(parts: Catalog, installed: Machine) -> List<Unit> {
  all_places().flat_map(target => units_at(parts, installed, target))
}

fn Machine.toggle(edit self, parts: Catalog, upgrade: Name) {
  if @build.upgrades.has(upgrade) {
    @remove_upgrade(parts, upgrade)
  } else if parts.upgrades.has(upgrade) {
    @add_upgrade(parts, upgrade)
  }
}

// The machine with every choice of upgrades.
fn variants(parts: Catalog, installed: Machine) -> List<Machine> {
  var found: List<Machine> = [installed]
  for upgrade in upgrades {
    for index in 0..found.size {
      var other = copy found[index]
      other.toggle(parts, upgrade)
      found.push(other)
    }
  }

  found
}

// Whether some choice of upgrades would show each fitted unit, with just the fittings hidden around
// it that were when it was made.
fn could_show_all(parts: Catalog, installed: Machine) -> Bool {
  choices = variants(parts, installed)
  installed.fittings.all(
    (path, made) => choices.any(it => it.finds(parts, path, made.record.hidden_around))
  )
}

fn Machine.finds(self, parts: Catalog, goal: Str, hidden: [Int]) -> Bool {
  var path = "/", number = copy @model
  for step in place.of_path(goal).steps {
    index = step.span?.first else panic("a step with no number")
    position = @view(parts).position(number, step.position) else return false
    if index > position.count { return false }
    path.add("{step.position}:{index}/")
    number = position.number
    made = @fittings.get(path) else continue
    if not hidden.has(path.size) and made.record.still_stands(@view(parts), number) {
      number = made.record.number
    }
  }

  true
}

// ## Histories

// Names one of the machine's units, or sometimes all that share its last position.
fn draw_place(edit rng: random.Rng, unit: Unit) -> Place {
  directions = place.parse(unit.path.trim_suffix("/")) else panic("a bad path")
  var steps = copy directions.steps
  if rng.below(3) == 0 { steps[steps.size - 1].span = none }
  Place { steps }
}

fn Machine.act(edit self, edit rng: random.Rng, parts: Catalog) {
  units = all_units(parts, self)
  if units.is_empty() or rng.below(4) == 0 { return @toggle(parts, pick(edit rng, upgrades)) }
  unit = pick(edit rng, units)
  target = draw_place(edit rng, unit)
  if rng.below(4) == 0 {
    _ = take_back(edit self, parts, target)
    return
  }

  number = pick(edit rng, offers.chain(@view(parts), unit.number))
  _ = record(edit self, parts, target, number) catch :does_not_fit { [] }
}

fn Machine.is_accepted_by(self, parts: Catalog) -> Bool {
  @unknown_number(parts) is none and @lost_path(parts) is none and @unknown_upgrade(parts) is none
}

test "a catalog is accepted just if it has each upgrade, and could show each fitted unit" (
  seed: u64,
) {
  var rng = random.new(seed)
  var items = draw_items(edit rng)
  var installed = Machine(parse_items(items), "M", 1500)
  for _ in 0..6 {
    parts = parse_items(items)
    for _ in 0..8 {
      installed.act(edit rng, parts)
      expect installed.is_accepted_by(parts)
    }

    revised = revise(edit rng, copy items)
    has_every_place = could_show_all(parse_items(revised), installed)
    words = Set.of(revised.join("").words().map(word => copy word))
    is_good = has_every_place and installed.build.upgrades.all(upgrade => words.has(upgrade))
    expect installed.is_accepted_by(parse_items(revised)) == is_good
    if is_good { items = revised }
  }
}

// All that lookups show, with every choice of upgrades.
fn all_shown(parts: Catalog, installed: Machine) -> List<List<Unit>> {
  variants(parts, installed).map(it => all_units(parts, it))
}

test "UNFIT of the place that was just fitted leaves every lookup as it was" (seed: u64) {
  var rng = random.new(seed)
  parts = parse_items(draw_items(edit rng))
  var installed = Machine(parts, "M", 1500)
  for _ in 0..20 {
    installed.act(edit rng, parts)
    units = all_units(parts, installed)
    if units.is_empty() { continue }
    unit = pick(edit rng, units)
    target = draw_place(edit rng, unit)
    number = pick(edit rng, offers.chain(installed.view(parts), unit.number))
    var undone = copy installed
    _ = record(edit undone, parts, target, number) catch :does_not_fit { continue }
    _ = take_back(edit undone, parts, target)
    expect all_shown(parts, undone) == all_shown(parts, installed)
  }
}

// The paths of the fittings that lookups show.
fn shown_fittings(parts: Catalog, installed: Machine) -> Set<Text> {
  units = all_units(parts, installed)
  Set.of(
    units
      .filter(it => installed.unhidden_record(parts, it.path)?.number == it.number)
      .map(it => it.path)
  )
}

test "a serial number is refused just if it would hide a fitting or take its place" (seed: u64) {
  var rng = random.new(seed)

  // More lines depend on the number here. Swapping their ranges shows what the other number would.
  items = draw_items(edit rng).map(it => {
    it
      .replace("serials 1000- ", "")
      .replace("with w", "serials 2000-")
      .replace("without w", "serials -1999")
  })

  parts = parse_items(items)
  swapped = parse_items(
    items.map(it => it.replace("2000-", "*").replace("-1999", "2000-").replace("*", "-1999"))
  )
  var installed = Machine(parts, "M", 1500)
  for _ in 0..30 {
    installed.act(edit rng, parts)
    serial = if installed.build.serial == 1500 { 2500 } else { 1500 }
    before = copy installed
    if could_show_all(swapped, installed)
        and shown_fittings(swapped, installed).has_all(shown_fittings(parts, installed)) {
      installed.correct_serial(parts, serial)
      expect all_units(parts, installed) == all_units(swapped, before)
      expect installed.fittings == before.fittings and installed.is_accepted_by(parts)
    } else {
      expect installed.correct_serial(parts, serial) fails refusal.FittingInWay { .. }
      expect installed == before
    }
  }
}

// ## Fittings inside parts

// Makes the first item of some layers an assembly. Nothing is replaced by one of those.
fn with_assemblies(edit rng: random.Rng, items: [Text]) -> List<Text> {
  items.map(text => {
    if not text.lines()[0].ends_with("1 x") or rng.below(3) > 0 { return copy text }
    lines = text.lines().filter(line => not line.starts_with("replaced-by"))
    lines.join("\n").replace("part ", "assembly ") + "\n"
  })
}

test "a fitting is hidden just while upgrades have replaced a part that it was made in" (
  seed: u64,
) {
  var rng = random.new(seed)
  parts = parse_items(with_assemblies(edit rng, draw_items(edit rng)))
  var installed = Machine(parts, "M", 1500), made_in = Map<(Text, Int), List<Unit>>()
  for _ in 0..40 {
    installed.act(edit rng, parts) catch :not_a_part {}
    units = all_units(parts, installed).filter(it => parts.is_sold(it.number))
    for path, made in installed.fittings {
      around = units.filter(it => it.path != path and path.starts_with(it.path))
      _ = made_in.get_or_insert((path, made.record.stamp), around)
    }

    for other in variants(parts, installed) {
      shown = all_units(parts, other)
      for unit in shown {
        made = installed.fittings.get(unit.path) else continue
        is_at_home = made_in[(unit.path, made.record.stamp)].all(outer => {
          shown.any(it => it.path == outer.path and it.number == outer.number)
        })

        is_shown = is_at_home and made.record.still_stands(other.view(parts), unit.listed)
        expect unit.number == if is_shown { made.record.number } else { unit.listed }
      }
    }
  }
}
