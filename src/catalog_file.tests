import ./catalog { View }
import ./condition { Build }
import ./helpers { catalog_of }

fn mistake_in(lines: Str) -> Text? {
  _ = catalog_of(lines) catch e { return "{e.line}: {e.problem}" }
  none
}

test "positions are filtered by serial number and upgrades" {
  parts = parse("""
    # A comment
    model M Plant
      has pump 1 early serials -99 without vsd
      has pump 2 late serials 100- without vsd
      has pump 1 vsd with vsd

    part EARLY Pump
    part LATE Pump
    part VSD Pump
    """)
  (build, expected) = each(
    (Build { serial: 99 }, "1 EARLY"),
    (Build { serial: 100, upgrades: ["other"] }, "2 LATE"),
    (Build { serial: 99, upgrades: ["other", "vsd"] }, "1 VSD"),
  )
  positions = View { catalog: parts, build }.positions("M")
  expect positions.map(it => "{it.count} {it.number}") == [expected]
}

test "a malformed line is reported with its number" {
  expect mistake_in("has a 1 A") == "1: no item has been declared yet"
  expect mistake_in("part A") == "1: expected a number and a title"
  expect mistake_in("part A a;;part a b") == "3: A is declared twice"
  expect mistake_in("part A a;has b 1 B") == "2: B isn't declared"
  expect mistake_in("part A a;has b 0 B;part B b") == "2: 0 isn't a count from 1 to 10000"
  expect mistake_in("part A a;has m 1 M;model M m") == "2: the model M can't be named here"
  expect mistake_in("part A a;only serials 5") == "2: 5 isn't a range of serials"
  expect mistake_in("part A a;only") == "2: that isn't a line that this part can have"
  expect mistake_in("part A a;only " + each("with", "serials 1-2 serials 5-6"))
    == "2: expected serials FIRST-LAST once, with UPGRADE or without UPGRADE"
}

test "a condition has to be possible" {
  expect mistake_in("part A a;only " + each("serials 9-8", "with x without x"))
    == "2: no machine could meet that condition"
}

test "a position can't be ambiguous" {
  second = each("serials 10-", "with x")
  expect mistake_in("part B b;part A a;has b 1 B serials -10;has b 2 B {second}")
    == "4: one machine could have two positions called b"
}

test "an assembly can't hold itself" {
  expect mistake_in("assembly A a;has b 1 B;part B b;has a 1 A") == "4: B would be inside itself"
}

test "nothing may lead back along a one-way replacement" {
  expect mistake_in("part A a;replaced-by B;part B b;" + each("replaced-by A", "swaps-with A"))
      is some(mistake)
    and mistake.ends_with("would lead back to it")
  expect mistake_in("part A a;replaced-by B;part B b;part C c;swaps-with B;swaps-with A")
    == "6: B replaces A one way, but would lead back to it"
  expect mistake_in("part A a;replaced-by B;replaced-by C;part B b;part C c;swaps-with B") is none
}

test "a part can't need itself, even as an adapter's replacement" {
  expect mistake_in("part A a;needs 1 B;part B b;needs 1 A") == "4: B would need itself"
  expect mistake_in("part A a;needs 1 B;part B b;replaced-by A") == "2: A would need itself"
}

test "a kit's contents have to agree with its parts" {
  expect mistake_in("part A a;comes-in K;kit K k") == "2: K doesn't contain A"
  expect mistake_in("part A a;kit K k;contains 1 A;contains 2 A") == "4: A is listed twice"
  expect mistake_in("part A a;comes-in K;kit K k;contains 1 A") is none
}
