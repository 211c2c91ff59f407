import ./catalog_file
import ./fitting
import ./helpers { at, catalog_of }
import ./lookup

const plant = """
  model M Plant
    has pump 1 PUMP
    has valve 1 V1 without vsd
    has valve 1 V2 with vsd
  part PUMP Pump
    has valve 1 V1
  part V1 Valve
    replaced-by V2
  part V2 Valve
    replaced-by V3
  part V3 Valve
  """

fn Machine.fit_at(edit self, parts: Catalog, word: Str, number: Number) {
  _ = fitting.record(edit self, parts, at(word), number)
}

test "a new part comes with its own insides" {
  parts = catalog_file.parse(plant)
  var installed = Machine(parts, "M", 1)
  installed.fit_at(parts, "pump/valve", "V3")
  expect lookup.list(parts, installed, at("pump")).contains("V3")
  installed.fit_at(parts, "pump", "PUMP")
  expect lookup.list(parts, installed, at("pump")).contains("V1")
}

test "an upgrade doesn't take a fitted part back to an older one" {
  parts = catalog_file.parse(plant)
  var installed = Machine(parts, "M", 1)
  installed.fit_at(parts, "valve", "V3")
  installed.add_upgrade(parts, "vsd")
  expect lookup.list(parts, installed, at("/")).contains("valve: 1 x V3")
}

test "an upgrade displaces a fitting that can't take its own part's place on this machine" {
  why_not = each(
    "swaps-with FITTED without vsd;part FITTED x",
    "replaced-by FITTED without vsd;part FITTED x",
    "replaced-by FITTED serials 2000-;part FITTED x",
    "replaced-by FITTED;part FITTED x;only without vsd",
  )
  lines = "model M x;has pump 1 VANE without vsd;has pump 1 VSD with vsd;"
    + "part VANE x;replaced-by FITTED;part VSD x;{why_not}"
  parts = catalog_of(lines)
  var installed = Machine(parts, "M", 1500)
  installed.fit_at(parts, "pump", "FITTED")
  installed.add_upgrade(parts, "vsd")
  expect lookup.list(parts, installed, at("/")) == "  pump: 1 x VSD x\nOK /\n"
  expect installed.fit_at(parts, "pump", "VSD") succeeds
}

test "a catalog that drops a fitted part is noticed" {
  parts = catalog_file.parse(plant)
  var installed = Machine(parts, "M", 1)
  installed.fit_at(parts, "valve", "V3")
  expect installed.unknown_number(parts) is none
  expect installed.unknown_number(catalog_file.parse("model M Plant")) == "V3"
}

test "so is one that has made a fitted part into a kit" {
  parts = catalog_file.parse(plant)
  var installed = Machine(parts, "M", 1)
  installed.fit_at(parts, "valve", "V3")
  expect installed.unknown_number(catalog_file.parse("model M Plant\nkit V3 Valve kit")) == "V3"
  expect installed.unknown_number(catalog_file.parse("kit M Plant\npart V3 Valve")) == "M"
  expect installed.unknown_number(catalog_file.parse("model M Plant\nassembly V3 Valve")) is none
}

test "a place inside a fitted part has to be in that part, and not in the listed one" {
  top = "model M x;has pump 1 OLD;part V x;"
  parts = catalog_of(top + "part OLD x;replaced-by NEW;part NEW x;has valve 1 V")
  var installed = Machine(parts, "M", 1)
  installed.fit_at(parts, "pump", "NEW")
  installed.fit_at(parts, "pump/valve", "V")
  expect installed.lost_path(parts) is none
  moved = catalog_of(top + "part OLD x;has valve 1 V;replaced-by NEW;part NEW x")
  expect installed.lost_path(moved) == "/pump:1/valve:1/"
}

test "a place is gone if no one choice of upgrades leads to it" {
  parts = catalog_of("model M x;has pump 1 P;part P x;has valve 1 V;part V x")
  var installed = Machine(parts, "M", 1)
  installed.fit_at(parts, "pump/valve", "V")
  (inner, is_gone) = each(("with a", false), ("without b", false), ("without a", true))
  revised = catalog_of("model M x;has pump 1 P with a;part P x;has valve 1 V {inner};part V x")
  expect (installed.lost_path(revised) is not none) == is_gone
}

test "a hidden place is found without trying every choice of many upgrades" {
  condition = List.filled_by(60, i => "with a{i} without b{i}").join(" ")
  var installed = Machine(catalog_of("model M x;has valve 1 V;part V x"), "M", 1)
  installed.fit_at(catalog_of("model M x;has valve 1 V;part V x"), "valve", "V")
  expect installed.lost_path(catalog_of("model M x;has valve 1 V {condition};part V x")) is none
  expect installed.lost_path(catalog_of("model M x;has tap 1 V {condition};part V x"))
    == "/valve:1/"
}

test "a whole machine can't be fitted, even if a new catalog sells it as a part" {
  var installed = Machine(catalog_file.parse(plant), "M", 1)
  expect installed.fit_at(catalog_file.parse("part M Plant"), "/", "M") fails :does_not_fit
}

// ## Fittings inside a part that an upgrade replaces

// Each pump has a valve, which has a seat or a disc. `top` has the model's lines.
fn pumps(top: Str) -> Catalog {
  items = ["part P1", "part P2", "part P3", "assembly A1", "assembly A2"]
  catalog_of(
    "model M x;{top};{items.map(it => "{it} x;has valve 1 V1;").join("")}"
      + "part V1 x;replaced-by V2;has seat 1 S;part V2 x;has disc 1 S;part S x"
  )
}

const either_pump = "has pump 1 P1 without vsd;has pump 1 P2 with vsd"

fn with_new_valve(parts: Catalog) -> Machine {
  var installed = Machine(parts, "M", 1)
  installed.fit_at(parts, "pump/valve", "V2")
  installed
}

fn Machine.shows_new_valve(self, parts: Catalog) -> Bool {
  lookup.list(parts, self, at("pump")).contains("V2")
}

test "a changed assembly hides nothing" {
  parts = pumps("has pump 1 A1 without vsd;has pump 1 {each("A2", "P2")} with vsd")
  var installed = with_new_valve(parts)
  installed.add_upgrade(parts, "vsd")
  expect installed.shows_new_valve(parts)
  installed.remove_upgrade(parts, "vsd")
  expect installed.shows_new_valve(parts)
}

test "a part may be taken off by one upgrade, and replaced by another" {
  parts = pumps("has pump 1 P1 without a without b;has pump 1 P2 with b")
  var installed = with_new_valve(parts)
  installed.add_upgrade(parts, "a")
  expect installed.shows_new_valve(pumps("has pump 1 P3 with a"))
  installed.add_upgrade(parts, "b")
  expect not installed.shows_new_valve(parts)
}

test "an upgrade hides nothing if it's SERIAL or a new catalog that makes it change the part" {
  parts = pumps(
    "has pump 1 P1 without vsd;has pump 1 P1 with vsd serials -1;has pump 1 P2 with vsd serials 2-"
  )
  var installed = with_new_valve(parts), other = copy installed
  installed.add_upgrade(parts, "vsd")
  expect installed.shows_new_valve(pumps(either_pump))
  installed.correct_serial(parts, 2)
  expect installed.shows_new_valve(parts)

  other.correct_serial(parts, 2)
  other.add_upgrade(parts, "vsd")
  expect not other.shows_new_valve(parts)
}

test "a fitting comes back with its part, even under a corrected number" {
  parts = pumps(either_pump)
  corrected = pumps(either_pump.replace("P1", "P3"))
  var installed = with_new_valve(parts)
  installed.add_upgrade(if each(false, true) { parts } else { corrected }, "vsd")
  expect not installed.shows_new_valve(corrected)
  expect installed.shows_new_valve(pumps("has pump 1 P1 with vsd"))
  installed.remove_upgrade(corrected, "vsd")
  expect installed.shows_new_valve(corrected)
}

test "an upgrade that lists the very part that a fitting was made in doesn't hide it" {
  var installed = with_new_valve(pumps("has pump 1 P2"))
  installed.add_upgrade(pumps(either_pump), "vsd")
  expect installed.shows_new_valve(pumps(either_pump))
}

test "a fitting that was saved with no home is never hidden" {
  parts = pumps(either_pump)
  var installed = Machine(parts, "M", 1)
  installed.fittings["/pump:1/valve:1/"] = FittingV1 { number: "V2", listed: "V1" }.upgraded()
  installed.add_upgrade(parts, "vsd")
  expect installed.shows_new_valve(parts)
}

test "the places inside a hidden fitting and inside the part that shows there both last" {
  parts = pumps(either_pump)
  var installed = with_new_valve(parts)
  installed.fit_at(parts, "pump/valve/disc", "S")
  installed.add_upgrade(parts, "vsd")
  installed.fit_at(parts, "pump/valve/seat", "S")
  expect installed.lost_path(parts) is none
  installed.remove_upgrade(parts, "vsd")
  expect installed.lost_path(parts) is none
}

test "a place inside a hidden fitting still has to be in that part, and not in the listed one" {
  parts = pumps(either_pump)
  var installed = with_new_valve(parts)
  installed.fit_at(parts, "pump/valve/disc", "S")
  installed.add_upgrade(parts, "vsd")
  moved = catalog_of(
    "model M x;{either_pump};part P1 x;has valve 1 V1;part P2 x;"
      + "part V1 x;replaced-by V2;has disc 1 S;part V2 x;part S x"
  )
  expect installed.lost_path(moved) == "/pump:1/valve:1/disc:1/"
}

test "a hidden part that comes back hides what was fitted in the one that showed meanwhile" {
  parts = catalog_of(
    "model M x;has pump 1 P without vsd;has pump 1 A with vsd;"
      + "part P x;has valve 1 V1;assembly A x;has valve 1 V1;part S1 x;replaced-by S2;part S2 x;"
      + "part V1 x;replaced-by V2;has seat 1 S1;part V2 x;has seat 1 S1"
  )
  var installed = with_new_valve(parts)
  installed.add_upgrade(parts, "vsd")
  installed.fit_at(parts, "pump/valve/seat", "S2")
  installed.remove_upgrade(parts, "vsd")
  expect lookup.list(parts, installed, at("pump/valve")).contains("S1")
}
