import ./catalog_file
import ./condition { Build }
import ./helpers { text_of }

const valves = """
  part VALVE Valve
    needs 2 MOUNT serials -99
  part MOUNT Mount
    needs 3 BOLT
    replaced-by CLIP
  part CLIP Mount that needs no bolts
  part BOLT Bolt
  part SEAL Seal
  part PUMP Pump
    needs 1 FLANGE
  part FLANGE Flange
    only serials 100-
  kit KIT Kit
    contains 1 VALVE
    contains 1 MOUNT
    contains 4 SEAL
  """

// The loose parts that it takes to fit `count` of a part, with some kits and `clips` on the shelf.
fn loose_parts(count: Int, part: Number, kits: Int = 0, clips: u8 = 0, serial: u8 = 1) -> Text? {
  parts = catalog_file.parse(valves)
  var shelves = Stock(), brought = Tally()
  shelves.set("MOUNT", 99)
  shelves.set("CLIP", clips)
  brought.add("KIT", kits)
  depot = Depot { view: View { catalog: parts, build: Build { serial } }, shelves }
  load = try Load.of(depot, [Pick { wanted: part, part, count }], brought)
  text_of(load.loose.lines())
}

test "adapters multiply, on the machines that need them" {
  expect loose_parts(5, "VALVE") == "5 VALVE, 10 MOUNT, 30 BOLT"
  expect loose_parts(5, "VALVE", serial: 100) == "5 VALVE"
}

test "an adapter's replacement is used, and goes first if it needs no adapters itself" {
  expect loose_parts(5, "VALVE", clips: 6) == "5 VALVE, 6 CLIP, 4 MOUNT, 12 BOLT"
}

test "there's no load if an adapter is outside its range" {
  expect loose_parts(1, "PUMP", serial: 99) is none
  expect loose_parts(1, "PUMP", serial: 100) == "1 PUMP, 1 FLANGE"
}

test "what's in a kit isn't brought again, whether it's a part or an adapter" {
  expect loose_parts(3, "VALVE", kits: 2) == "1 VALVE, 18 BOLT, 4 MOUNT"
}

test "a part that just happens to be in a kit has its adapters too" {
  expect loose_parts(4, "SEAL", kits: 1) == "6 BOLT, 1 MOUNT"
}
