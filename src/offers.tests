import ./catalog_file
import ./condition { Build }

const valves = """
  part A Valve
    replaced-by B
    replaced-by X with vsd
  part B Valve
    only serials 10-19
    only serials 30-
    replaced-by C
  part C Valve
    swaps-with D
  part D Valve
  part X Valve
  """

fn options_on(build: Build, installed: Number) -> Text {
  parts = catalog_file.parse(valves)
  options(View { catalog: parts, build }, installed).join(" ")
}

test "replacements are followed forward, and swaps both ways" {
  expect options_on(Build { serial: 10 }, "A") == "A B C D"
  expect options_on(Build { serial: 30 }, "B") == "B C D"
  expect options_on(Build { serial: 10 }, "D") == "D C"
}

test "a part outside its range is passed over" {
  expect options_on(Build { serial: each(9, 20, 29) }, "A") == "A C D"
}

test "a replacement may depend on an upgrade" {
  expect options_on(Build { serial: 10, upgrades: ["vsd"] }, "A") == "A B X C D"
}

test "a kit isn't offered if it, or any part in it, is outside its range" {
  parts = catalog_file.parse("""
    part A Valve
      comes-in K
    part B Seal
      only serials -19
    kit K Kit
      only serials 10-
      contains 1 A
      contains 1 B
    """)
  (serial, expected) = each((9, ""), (10, "K"), (19, "K"), (20, ""))
  expect kits(View { catalog: parts, build: Build { serial } }, "A").join(" ") == expected
}

test "a part or a kit isn't offered if an upgrade rules it out" {
  parts = catalog_file.parse("""
    part A Valve
      only without vsd
      replaced-by B
    part B Valve
      only serials 10- with vsd
    part SEAL Seal
      comes-in K
    kit K Kit
      contains 1 SEAL
      contains 1 A
    """)
  (build, expected) = each(
    (Build { serial: 10 }, "A K"),
    (Build { serial: 10, upgrades: ["vsd"] }, "B"),
    (Build { serial: 9, upgrades: ["vsd"] }, ""),
  )
  view = View { catalog: parts, build }
  expect (options(view, "A") + kits(view, "SEAL")).join(" ") == expected
}
