import ./catalog_file
import ./helpers { at }
import ./lookup
import ./names { Count }

type Small = Count where it <= 9

test "quantities multiply down each branch, and add up across them" (
  a: Small,
  b: Small,
  c: Small,
  d: Small,
) {
  parts = catalog_file.parse("""
    model M Plant
      has outer {a} OUTER
      has inner {d} INNER
    assembly OUTER Outer
      has inner {b} INNER
      has seal {d} SEAL
    assembly INNER Inner
      has seal {c} SEAL
    part SEAL Seal
    """)
  order = Order { places: [Place {}] }
  expect order.wants(parts, Machine(parts, "M", 1)).lines()
    == [Line { number: "SEAL", count: a * b * c + a * d + d * c }]
}

test "a position whose part or assembly is outside its range is reported, and never supplied" {
  parts = catalog_file.parse("""
    model M Plant
      has valve 1 VALVE
      has wash 2 WASH
    part VALVE Valve
      only serials -9
    assembly WASH Wash line
      only serials -9
      has seal 1 SEAL
    part SEAL Seal
    """)
  installed = Machine(parts, "M", 10)
  var shelves = Stock()
  shelves.set("VALVE", 5)
  shelves.set("SEAL", 5)
  expect lookup.find(parts, installed, shelves, Place {}).lines() == [
    "  has 1 x VALVE Valve (not for this machine)",
    "    nothing can be offered",
    "  has 2 x WASH Wash line (not for this machine)",
    "    nothing can be offered",
    "OK /",
  ]
  order = Order { places: [Place {}] }
  expect order.pack(parts, installed, shelves).summary() == "0 to bring, 3 short"
}

test "a discontinued kit is offered only while it's in stock" {
  parts = catalog_file.parse("""
    model M Plant
      has seal 1 SEAL
    part SEAL Seal
      comes-in OLD
      comes-in NEW
    kit OLD Seal kit
      discontinued
      contains 1 SEAL
    kit NEW Seal kit
      contains 2 SEAL
    """)
  level = each(0, 1)
  var shelves = Stock()
  shelves.set("OLD", level)
  found = lookup.find(parts, Machine(parts, "M", 1), shelves, Place {})
  expect found.contains("comes in NEW") and found.contains("comes in OLD") == (level > 0)
}

test "a place with too many units is refused, and leaves the order as it was" {
  parts = catalog_file.parse("model M x\nhas a 10000 A\nassembly A x\nhas b 10000 B\npart B x")
  var order = Order()
  expect order.add(parts, Machine(parts, "M", 1), Place {}) fails :too_large
  expect order.places.is_empty()
}

test "an order may have exactly 200,000 units" {
  lines = "assembly A x\nhas b 19 B\npart B x\nmodel M x\nhas a 10000 A\n"
  parts = catalog_file.parse(lines)
  order = Order { places: [Place {}] }
  expect order.wants(parts, Machine(parts, "M", 1)).total() == 190_000

  larger = catalog_file.parse(lines + "has b 1 B")
  expect order.wants(larger, Machine(larger, "M", 1)) fails :too_large
}

test "an order may have exactly 1,000 places" {
  parts = catalog_file.parse("model M x\nhas b 2000 B\npart B x")
  places = List.filled_by(1_001, i => at("b:{i + 1}"))
  var order = Order { places: copy places[..999] }
  order.add(parts, Machine(parts, "M", 1), places[999])
  expect order.add(parts, Machine(parts, "M", 1), places[1_000]) fails :too_large
}
