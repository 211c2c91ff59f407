import ./catalog { View }
import ./catalog_file
import ./condition { Build }
import ./stock { Stock }

// Reads text such as "2 A, 1 B".
fn tally_of(text: Str) -> Tally {
  var counts = Tally()
  for entry in text.split(',') {
    [count, number] = entry.words().list() else panic("a bad entry")
    counts.add(number, count.to_int() else panic("a bad count"))
  }

  counts
}

fn text_of(lines: [Line]) -> Text {
  lines.sorted_by(it => it.number[..]).map(it => "{it.count} {it.number}").join(", ")
}

// Returns what to bring and what's short. The catalog's lines are separated by semicolons.
fn pack(lines: Str, wants: Str, in_stock: Str) -> (Text, Text) {
  parts = catalog_file.parse(lines.replace(";", "\n"))
  var shelves = Stock()
  for line in tally_of(in_stock).lines() { shelves.set(line.number, line.count) }

  depot = Depot { view: View { catalog: parts, build: Build { serial: 1 } }, shelves }
  list = plan(depot, tally_of(wants))
  (text_of(list.load.kits.lines() + list.load.loose.lines()), text_of(list.short.lines()))
}

const liners = "part OLD x;discontinued;replaced-by NEW;part NEW x"

test "old stock goes first, then the replacement, and the rest is short" {
  expect pack(liners, "10 OLD", in_stock: "3 OLD, 99 NEW") == ("7 NEW, 3 OLD", "")
  expect pack(liners, "10 OLD", in_stock: "3 OLD, 5 NEW") == ("5 NEW, 3 OLD", "2 OLD")
}

test "old stock doesn't stand in for its replacement" {
  expect pack(liners, "4 NEW", in_stock: "99 OLD") == ("", "4 NEW")
}

test "a part that has no other option gets the stock" {
  lines = "part A x;replaced-by B;replaced-by C;part B x;part C x"
  expect pack(lines, "1 A, 1 B", in_stock: "1 B, 1 C") == ("1 B, 1 C", "")
}

test "a part stays on the shelf if its adapters have run out" {
  lines = "part P x;needs 2 A;part A x"
  expect pack(lines, "9 P", in_stock: "9 P, 7 A") == ("6 A, 3 P", "6 P")
}

const service = "part D1 x;replaced-by D2;part S1 x;replaced-by S2;part RING x;"
  + "part D2 x;comes-in K;part S2 x;comes-in K;"
  + "kit K x;contains 2 D2;contains 1 S2;contains 3 RING"

test "two parts that one kit replaces share it" {
  expect pack(service, "4 D1, 2 S1", in_stock: "9 K") == ("2 K", "")
  expect pack(service, "5 D1, 2 S1", in_stock: "9 K") == ("3 K", "")
  expect pack(service, "5 D1, 2 S1", in_stock: "2 K") == ("2 K", "1 D1")
}

test "a kit's contents count, whichever was ordered first" {
  wants = each("8 RING, 4 D1", "4 D1, 8 RING")
  expect pack(service, wants, in_stock: "9 K, 99 RING") == ("2 K, 2 RING", "")
  expect pack(service, wants, in_stock: "9 K") == ("2 K", "2 RING")
}

test "an adapter may come in its part's kit, or in a pack of its own" {
  together = "part P x;needs 1 A;comes-in K;part A x;kit K x;contains 1 P;contains 1 A"
  expect pack(together, "3 P", in_stock: each("9 K", "9 K, 9 A")) == ("3 K", "")

  apart = "part P x;needs 4 A;part A x;comes-in K;kit K x;contains 10 A"
  expect pack(apart, "3 P", in_stock: "9 P, 9 K") == ("2 K, 3 P", "")
}

test "a kit isn't robbed of the adapter that it needs itself" {
  lines = "part P x;needs 1 A;part A x;comes-in K;kit K x;contains 1 P;contains 1 A"
  expect pack(lines, "1 A", in_stock: "1000000 K") == ("", "1 A")
}
