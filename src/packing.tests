import random
import ./catalog { View }
import ./catalog_file
import ./condition { Build }
import ./helpers { catalog_of, stock_of, tally_of, text_of }
import ./machine { Machine }
import ./place { Place }
import ./serving
import ./stock { Stock }
import ./walk { Walk }

// Returns what to bring and what's short.
fn pack(lines: Str, wants: Str, in_stock: Str) -> (Text, Text) {
  parts = catalog_of(lines)
  shelves = stock_of(in_stock)
  depot = Depot { view: View { catalog: parts, build: Build { serial: 1 } }, shelves }
  list = plan(depot, tally_of(wants))
  to_bring = list.load.kits.lines() + list.load.loose.lines()
  (text_of(tally.in_order(to_bring)), text_of(tally.in_order(list.short.lines())))
}

const liners = "part OLD x;discontinued;replaced-by NEW;part NEW x"

test "old stock goes first, then the replacement, and the rest is short" {
  expect pack(liners, "10 OLD", in_stock: "3 OLD, 99 NEW") == ("7 NEW, 3 OLD", "")
  expect pack(liners, "10 OLD", in_stock: "3 OLD, 5 NEW") == ("5 NEW, 3 OLD", "2 OLD")
}

test "old stock doesn't stand in for its replacement" {
  expect pack(liners, "4 NEW", in_stock: "99 OLD") == ("", "4 NEW")
}

test "a part that has no other option gets the stock" {
  lines = "part A x;replaced-by B;replaced-by C;part B x;part C x"
  expect pack(lines, "1 A, 1 B", in_stock: "1 B, 1 C") == ("1 B, 1 C", "")
}

test "a part stays on the shelf if its adapters have run out" {
  lines = "part P x;needs 2 A;part A x"
  expect pack(lines, "9 P", in_stock: "9 P, 7 A") == ("6 A, 3 P", "6 P")
}

test "an adapter doesn't take what another adapter depends on" {
  lines = "part P x;needs 1 A;needs 1 B;part A x;replaced-by X;replaced-by Y;"
    + "part B x;replaced-by X;part X x;part Y x"
  expect pack(lines, "1 P", in_stock: "1 P, 1 X, 1 Y") == ("1 P, 1 X, 1 Y", "")
}

test "an adapter's replacement comes, so that its own adapter is left for another part" {
  lines = "part P x;needs 1 A;part A x;needs 1 CLIP;replaced-by B;part B x;part CLIP x"
  expect pack(lines, each("1 P, 1 CLIP", "1 CLIP, 1 P"), in_stock: "1 P, 1 A, 1 B, 1 CLIP")
    == ("1 B, 1 CLIP, 1 P", "")
}

test "stocking an adapter's replacement doesn't make its part short" {
  lines = "part P x;needs 1 A;comes-in K;kit K x;contains 2 P;"
    + "part A x;needs 1 X;needs 1 Y;replaced-by B;part B x;needs 1 Z;part X x;part Y x;part Z x"
  adapters = "9 A, 9 X, 9 Y, {each(0, 9)} B"
  expect pack(lines, "5 P", in_stock: "9 P, {adapters}") == ("5 A, 5 P, 5 X, 5 Y", "")
  expect pack(lines, "5 P", in_stock: "9 K, {adapters}") == ("6 A, 3 K, 6 X, 6 Y", "")
}

test "a leftover adapter that can't be used doesn't hide its replacement" {
  lines = "part P x;needs 1 OLD;part OLD x;discontinued;needs 1 CLIP;replaced-by NEW;"
    + "part NEW x;needs 1 BOLT;part CLIP x;part BOLT x"
  shelf = "9 P, 9 NEW, 9 BOLT, {each(1, 9)} OLD"
  expect pack(lines, "5 P", in_stock: shelf) == ("5 BOLT, 5 NEW, 5 P", "")
  expect pack(lines, "5 P", in_stock: "9 P, 9 NEW, 9 BOLT, 9 OLD, 2 CLIP")
    == ("3 BOLT, 2 CLIP, 3 NEW, 2 OLD, 5 P", "")
}

test "an adapter's kit that can't be brought doesn't hide its other kit" {
  lines = "part P x;needs 1 A;part A x;comes-in MIXED;comes-in PLAIN;part Q x;needs 1 Z;part Z x;"
    + "kit MIXED x;contains 1 A;contains 1 Q;kit PLAIN x;contains 2 A"
  expect pack(lines, "5 P", in_stock: "9 P, 9 PLAIN, {each(0, 1, 9)} MIXED") == ("5 P, 3 PLAIN", "")
}

const service = "part D1 x;replaced-by D2;part S1 x;replaced-by S2;part RING x;"
  + "part D2 x;comes-in K;part S2 x;comes-in K;"
  + "kit K x;contains 2 D2;contains 1 S2;contains 3 RING"

test "two parts that one kit replaces share it" {
  expect pack(service, "4 D1, 2 S1", in_stock: "9 K") == ("2 K", "")
  expect pack(service, "5 D1, 2 S1", in_stock: "9 K") == ("3 K", "")
  expect pack(service, "5 D1, 2 S1", in_stock: "2 K") == ("2 K", "1 D1")
}

test "a kit's contents count, whichever was ordered first" {
  wants = each("8 RING, 4 D1", "4 D1, 8 RING")
  expect pack(service, wants, in_stock: "9 K, 99 RING") == ("2 K, 2 RING", "")
  expect pack(service, wants, in_stock: "9 K") == ("2 K", "2 RING")
}

test "an adapter may come in its part's kit, or in a pack of its own" {
  together = "part P x;needs 1 A;comes-in K;part A x;kit K x;contains 1 P;contains 1 A"
  expect pack(together, "3 P", in_stock: each("9 K", "9 K, 9 A")) == ("3 K", "")

  apart = "part P x;needs 4 A;part A x;comes-in K;kit K x;contains 10 A"
  expect pack(apart, "3 P", in_stock: "9 P, 9 K") == ("2 K, 3 P", "")
}

test "a kit isn't robbed of the adapter that it needs itself" {
  lines = "part P x;needs 1 A;part A x;comes-in K;kit K x;contains 1 P;contains 1 A"
  expect pack(lines, "1 A", in_stock: "1000000 K") == ("", "1 A")
}

test "old stock isn't brought when a kit on the list has its replacement" {
  wants = each("2 S1, 2 D1", "2 D1, 2 S1")
  expect pack(service, wants, in_stock: "9 K, 9 S1") == ("1 K, 1 S1", "")
}

test "a small kit isn't brought when a larger one on the list covers it" {
  lines = "part OLD x;comes-in OLD-KIT;replaced-by A;part A x;comes-in SMALL;part B x;comes-in BIG;"
    + "kit OLD-KIT x;contains 1 OLD;kit SMALL x;contains 1 A;kit BIG x;contains 1 A;contains 1 B"
  expect pack(lines, "3 A, 2 B", in_stock: "9 SMALL, 9 BIG") == ("2 BIG, 1 SMALL", "")
  expect pack(lines, "2 OLD, 2 B", in_stock: "9 OLD-KIT, 9 BIG") == ("2 BIG", "")
}

test "a kit stays behind even if there's just one way to share out the spare pieces" {
  lines = "part A x;comes-in OLD;replaced-by X;replaced-by Y;part B x;comes-in OLD;replaced-by X;"
    + "replaced-by Z;part X x;part Y x;part Z x;part C x;comes-in NEW;"
    + "kit OLD x;contains 1 A;contains 1 B;kit NEW x;contains 1 C;contains 1 X;contains 1 Y"
  expect pack(lines, each("2 A, 2 B, 2 C", "2 B, 2 A, 2 C"), in_stock: "9 OLD, 9 NEW")
    == ("2 NEW", "")
}

test "a kit that's covered stays behind with the adapters that only its pieces need" {
  lines = "part A x;comes-in OLD;replaced-by X;needs 1 MOUNT;part B x;comes-in OLD;replaced-by Y;"
    + "part MOUNT x;needs 1 CLIP;part CLIP x;part X x;part Y x;part C x;comes-in NEW;"
    + "kit OLD x;contains 1 A;contains 1 B;contains 1 CLIP;"
    + "kit NEW x;contains 1 C;contains 1 X;contains 1 Y"
  expect pack(lines, "3 A, 3 B, 2 C", in_stock: "9 OLD, 9 NEW, 9 MOUNT")
    == ("1 MOUNT, 2 NEW, 1 OLD", "")
}

// In these, the search can't work out any load with P in it again, since it prefers B, whose own
// adapter has run out. So it's the last steps that have to leave things behind.
const awkward = "part P x;needs 1 A;part A x;needs 1 X;needs 1 Y;replaced-by B;"
  + "part B x;needs 1 Z;part X x;part Y x;part Z x;"

test "a kit that wouldn't be opened stays behind, with the adapters that only it needs" {
  lines = awkward
    + "part Q x;needs 1 P;comes-in SMALL;part R x;needs 1 P;comes-in BIG;part S x;needs 1 T;part T x;"
    + "kit SMALL x;contains 1 Q;contains 1 S;kit BIG x;contains 1 Q;contains 1 R"
  expect pack(lines, "2 Q, 2 R", in_stock: "9 SMALL, 9 BIG, 9 T, 9 P, 9 A, 9 B, 9 X, 9 Y")
    == ("4 A, 2 BIG, 4 P, 4 X, 4 Y", "")
}

test "a kit's spare piece takes the place of a loose adapter" {
  lines = awkward
    + "part Q x;needs 1 P;needs 1 OLD;comes-in K;part OLD x;replaced-by NEW;part NEW x;"
    + "kit K x;contains 1 Q;contains 1 NEW"
  expect pack(lines, "2 Q", in_stock: "9 K, 9 OLD, 9 P, 9 A, 9 B, 9 X, 9 Y")
    == ("2 A, 2 K, 2 P, 2 X, 2 Y", "")
}

// ## Random depots
// A World keeps a catalog as plain numbers, and judges a list without the code that made it.

const part_count = 7
const item_count = 10  // The rest are kits.

data World {
  text: Text = "",
  in_range: List<Bool> = [],
  levels: List<Int> = [],
  links: List<(Int, Int)> = [],
  needs: List<(Int, Int, Int)> = [],     // part, adapter, count
  contents: List<(Int, Int, Int)> = [],  // kit, part, count
  sources: List<(Int, Int)> = [],        // a part, and a kit that it comes in
}

// Adds a line under an item, unless the catalog would refuse it.
fn World.say(edit self, item: Int, line: Str) -> Bool {
  text = @text.replace(" N{item} x\n", " N{item} x\n{line}\n")
  _ = catalog_file.parse(text) catch _ { return false }
  @text = text
  true
}

// The machine's serial number is 50.
fn random_world(edit rng: random.Rng) -> World {
  var world = World {}
  for item in 0..item_count {
    world.text.add(if item < part_count { "part N{item} x\n" } else { "kit N{item} x\n" })
    world.in_range.push(rng.below(10) > 0)
    if not world.in_range[item] { world.text.add("only serials 51-\n") }
    world.levels.push(if item < part_count and rng.below(2) == 0 { 0 } else { rng.below(12) })
  }

  for _ in 0..18 {
    a = rng.below(part_count)
    b = rng.below(part_count)
    kit = part_count + rng.below(item_count - part_count)
    count = 1 + rng.below(3)
    applies = rng.below(5) > 0
    range = if applies { "serials -50" } else { "serials -49" }
    match rng.below(10) {
      0..=2 => if world.say(a, "replaced-by N{b} {range}") and applies { world.links.push((a, b)) }
      3 => if world.say(a, "swaps-with N{b}") { world.links.extend([(a, b), (b, a)]) }
      4 => if world.say(a, "needs {count} N{b} {range}") and applies {
        world.needs.push((a, b, count))
      }
      else => {
        if world.say(kit, "contains {count} N{a}") { world.contents.push((kit, a, count)) }
        if applies and world.say(a, "comes-in N{kit}") { world.sources.push((a, kit)) }
      }
    }
  }

  world
}

fn World.may_fit(self, wanted: Int, part: Int) -> Bool {
  var reached: List<Int> = [wanted]
  for _ in 0..part_count {
    for (older, newer) in @links {
      if reached.has(older) { reached.push_unique(newer) }
    }
  }

  reached.has(part) and @in_range[part]
}

// How many of `piece` it takes to fit one `part` with the very adapters that it lists.
fn World.pieces_for(self, part: Int, piece: Int) -> Int {
  // allow(may-not-terminate): no part in a catalog needs itself
  Int(part == piece) + @needs.filter(it => it.0 == part).sum(it => it.2 * @pieces_for(it.1, piece))
}

fn World.has_plenty(self, item: Int) -> Bool {
  @in_range[item] and @levels[item] == stock.max_level
}

fn World.has_adapters_among(self, part: Int, parts: [Int]) -> Bool {
  @needs.all(need => need.0 != part or parts.any(it => @may_fit(need.1, it)))
}

// The parts that can't run out: there's plenty of each, loose or in a kit, and of some option for
// every adapter that has to come with it.
fn World.endless_parts(self) -> List<Int> {
  var found = List<Int>()
  for _ in 0..part_count {
    for part in 0..part_count {
      is_loose = @has_plenty(part) and @has_adapters_among(part, found)
      is_boxed = @sources.any(((piece, kit)) => {
        piece == part and @has_plenty(kit) and @contents.all(it => {
          it.0 != kit or (@in_range[it.1] and @has_adapters_among(it.1, found))
        })
      })

      if is_loose or is_boxed { found.push_unique(part) }
    }
  }

  found
}

fn index_of(number: Number) -> Int { number[1..].to_int() else panic("not a World's number") }

fn World.judge(self, wants: Tally, list: PackingList) {
  packed = list.load
  all_picks = packed.picks + packed.adapters
  taken = List.filled_by(item_count, i => packed.kits.get("N{i}") + packed.loose.get("N{i}"))
  in_van = List.filled_by(part_count, i => {
    taken[i] + @contents.filter(it => it.1 == i).sum(it => taken[it.0] * it.2)
  })

  spare = List.filled_by(part_count, i => {
    in_van[i] - all_picks.filter(it => it.part == "N{i}").sum(it => it.count)
  })

  for i in 0..item_count {
    expect taken[i] <= if @in_range[i] { @levels[i] } else { 0 }
  }

  // Nothing is short while a part that would do can't run out, whatever else is on the shelf.
  for part in @endless_parts() {
    for line in list.short.lines() { expect not @may_fit(index_of(line.number), part) }
  }

  for i in 0..part_count {
    expect spare[i] >= 0 and (@in_range[i] or in_van[i] == 0)
    short = list.short.get("N{i}")
    filled = packed.picks.filter(it => it.wanted == "N{i}").sum(it => it.count)
    expect filled + short == wants.get("N{i}")
    expect packed.adapters.filter(it => it.wanted == "N{i}").sum(it => it.count)
      == @needs.filter(it => it.1 == i).sum(it => in_van[it.0] * it.2)

    // Nothing is short while a part that would do is on the shelf with all its adapters.
    for other in 0..part_count {
      if short > 0 and @may_fit(i, other) {
        expect List.filled_by(part_count, piece => piece).any(piece => {
          @pieces_for(other, piece)
            > if @in_range[piece] { @levels[piece] - taken[piece] } else { 0 }
        })
      }
    }

    // Nothing is short while a part that would do by itself is left over.
    for other in 0..part_count {
      if short > 0 and @may_fit(i, other) and not @needs.any(it => it.0 == other) {
        expect spare[other] == 0 and taken[other] == @levels[other]
      }
    }
  }

  for pick in all_picks {
    expect pick.count > 0 and @may_fit(index_of(pick.wanted), index_of(pick.part))

    // Nothing comes loose while a kit has a spare part that would do.
    for other in 0..part_count {
      if taken[index_of(pick.part)] > 0 and @may_fit(index_of(pick.wanted), other) {
        expect spare[other] == 0
      }
    }
  }

  // No kit would come back unopened.
  for kit in part_count..item_count {
    expect taken[kit] == 0 or @contents.any(it => it.0 == kit and spare[it.1] < it.2)
  }

  // Nor could the other kits' spare pieces do a kit's work.
  for kit in part_count..item_count {
    if taken[kit] == 0 { continue }
    var without = copy spare
    for (_, part, count) in @contents.filter(it => it.0 == kit) { without[part] -= count }

    expect not @can_make_up(without, all_picks)
  }
}

// Some counts of `spare` pieces are negative. This tries every way to move picks off those parts
// and onto ones that are spare, a piece at a time.
fn World.can_make_up(self, spare: [Int], picks: [Pick]) -> Bool {
  lacking = spare.find_where(count => count < 0) else return true
  for at, pick in picks {
    if pick.count == 0 or index_of(pick.part) != lacking { continue }
    for other in 0..part_count {
      if spare[other] <= 0 or not @may_fit(index_of(pick.wanted), other) { continue }
      var left = copy spare, rest = copy picks
      left[lacking] += 1
      left[other] -= 1
      rest[at].count -= 1

      // allow(may-not-terminate): each call lacks one piece fewer
      if @can_make_up(left, rest) { return true }
    }
  }

  false
}

fn World.add_need(edit self, edit rng: random.Rng) {
  part = rng.below(part_count)
  adapter = rng.below(part_count)
  if @say(part, "needs 1 N{adapter}") { @needs.push((part, adapter, 1)) }
}

fn try_random_depot(seed: u32, more_needs: Int = 0) {
  var rng = random.new(seed)
  var world = random_world(edit rng)
  for _ in 0..more_needs { world.add_need(edit rng) }

  world.try_an_order(edit rng)
}

fn World.try_an_order(self, edit rng: random.Rng) {
  var shelves = Stock(), wants = Tally()
  for item, level in @levels { shelves.set("N{item}", level) }

  for _ in 0..4 { wants.add("N{rng.below(part_count)}", 1 + rng.below(9)) }

  positions = wants.lines().map(it => "has {it.number.lower_ascii()} {it.count} {it.number}\n")
  parts = catalog_file.parse(@text + "model M x\n" + positions.join(""))
  depot = Depot { view: View { catalog: parts, build: Build { serial: 50 } }, shelves }
  list = plan(depot, wants)
  @judge(wants, list)

  installed = Machine(parts, "M", 50)
  var walker = Walk(parts, installed)
  @judge_shares(list, serving.serve(depot.view, list.load, walker.parts_at([Place {}])))
}

// The units get just the list's pieces, each with as many adapters as it and they need.
fn World.judge_shares(self, list: PackingList, served: serving.Serving) {
  var pieces = Tally(), adapters = Tally(), short = Tally()
  for unit in served.units {
    match served.share_of(unit) {
      :short(wanted) => short.add(wanted, 1)
      :supplied(piece, own) => {
        pieces.add(piece, 1)
        adapters.add_lines(own)
        all = own + [Line { number: piece, count: 1 }]
        expect own.sum(it => it.count) == all.sum(line => {
          line.count * @needs.filter(it => it.0 == index_of(line.number)).sum(it => it.2)
        })
      }
    }
  }

  for i in 0..part_count {
    expect short.get("N{i}") == list.short.get("N{i}")
    expect pieces.get("N{i}") == list.load.picks.filter(it => it.part == "N{i}").sum(it => it.count)
    expect adapters.get("N{i}")
      <= list.load.adapters.filter(it => it.part == "N{i}").sum(it => it.count)
  }
}

test "a list from a random depot keeps every rule" (seed: u32) { try_random_depot(seed) }

test "so does one from a depot where most parts need adapters" (seed: u32) {
  try_random_depot(seed, more_needs: 8)
}

test "so does one from a depot with plenty of some things, and leftovers of the rest" (seed: u32) {
  var rng = random.new(seed)
  var world = random_world(edit rng)
  for _ in 0..8 { world.add_need(edit rng) }

  for _ in 0..20 {
    for edit level in world.levels {
      level = if rng.below(2) == 0 { stock.max_level } else { rng.below(3) }
    }

    world.try_an_order(edit rng)
  }
}

test "so does one from a depot where most parts only come in kits" (seed: u32) {
  var rng = random.new(seed)
  var world = random_world(edit rng)
  for _ in 0..rng.below(3) { world.add_need(edit rng) }

  for _ in 0..20 {
    for item, edit level in world.levels {
      level = if item < part_count and rng.below(4) > 0 { 0 } else { rng.below(12) }
    }

    world.try_an_order(edit rng)
  }
}

// These once had a needless shortage, because an adapter took stock that something else depended
// on. That's written out above, in "an adapter doesn't take what another adapter depends on" and
// the test after it.
test "so do the lists from some depots where adapters compete for stock" {
  try_random_depot(each(10_785, 19_467, 412_882, 883_241))
}
