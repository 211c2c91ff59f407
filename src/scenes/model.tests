// Compares the server with a plain model of a shed. This reads only the replies' text, so it also
// covers the parsing and printing around the proofs.
import server/scenarios { power_loss, start }
import ./scene { count_in, mere_returns, run_all, send, stock_up, with_rotary }

with scenarios

// Each of a slot's `numbers` replaces those before it, one way.
table Slot  | path: Str            | per_bail: Int | numbers: Str {
  liner     | "cluster/cup/liner"  | 4             | "LN-10 LN-20 LN-30"
  pulsator  | "pulsator"           | 1             | "PU-100 PU-200"
  diaphragm | "pulsator/diaphragm" | 2             | "PD-10 PD-20"
}

// Bail 1's number is the start of bail 11's.
table Bails | first: Int | last: Int {
  one       | 1          | 1
  eleven    | 11         | 11
  most      | 1          | 11
}

type Generation = Int where 0 <= it <= 2
type Action = fit(Bails, Slot, Generation) | unfit(Bails, Slot) | order(Bails, Slot) | power_cut
type Actions = List<Action> where it.size <= 10

// Which of its numbers has been fitted in each bail's slots.
type Fitted = Map<(Int, Slot), Int>

// `before` has the whole shed as it was before each slot's latest FIT.
data Shed { fitted: Fitted = Map(), before: Map<(Int, Slot), Fitted> = Map() }

fn Slot.number(self, generation: Int) -> Text { @numbers.words().get(generation) else "VP-1" }

fn place_of(bails: Bails, slot: Slot) -> Text { "bail:{bails.first}-{bails.last}/{slot.path}" }

// The new pulsator has no diaphragms.
fn Shed.has_slot(self, bail: Int, slot: Slot) -> Bool {
  slot is not :diaphragm or @fitted.get((bail, :pulsator)) != 1
}

// The generation in each of these bails that has the slot.
fn Shed.generations(self, bails: Bails, slot: Slot) -> List<Int> {
  var found = List<Int>()
  for bail in bails.first..=bails.last {
    if @has_slot(bail, slot) { found.push(@fitted.get((bail, slot)) else 0) }
  }

  found
}

// Makes a slot, and what's inside it, as `other` has them, with no step back.
fn Shed.reset(edit self, bail: Int, slot: Slot, other: Fitted) {
  for part in Slot.all.filter(it => it.path.starts_with(slot.path)) {
    @before.swap_remove((bail, part))
    @fitted.swap_remove((bail, part))
    if other.get((bail, part)) is some(generation) { @fitted[(bail, part)] = generation }
  }
}

fn Shed.fit(edit self, bails: Bails, slot: Slot, generation: Int) {
  before = copy @fitted
  for bail in bails.first..=bails.last {
    if not @has_slot(bail, slot) { continue }
    @reset(bail, slot, Map())
    @fitted[(bail, slot)] = generation
    @before[(bail, slot)] = before
  }
}

// Returns how many units had a fitting.
fn Shed.unfit(edit self, bails: Bails, slot: Slot) -> Int {
  var count = 0
  for bail in bails.first..=bails.last {
    if not @fitted.has((bail, slot)) { continue }
    @reset(bail, slot, @before.get((bail, slot)) else Map())
    count += slot.per_bail
  }

  count
}

const stocked: List<Text> = ["LN-10", "LN-30", "PU-100", "PU-200", "AD-1", "AD-2", "CL-5", "PK-20"]

fn stock_levels() -> List<Int> {
  stocked.map(number => count_in(send("mere", "STOCK {number}"), "OK", number))
}

// How many of each stocked number an order should bring.
fn Shed.to_bring(self, bails: Bails, slot: Slot) -> List<Int> {
  found = @generations(bails, slot)
  original = found.count(it => it == 0)
  newer = found.size - original
  match slot {
    :liner => [4 * original, 4 * newer, 0, 0, 0, 0, 0, 0]
    :pulsator => [0, 0, original, newer, newer, newer, 2 * newer, 0]
    :diaphragm => [0, 0, 0, 0, 0, 0, 0, found.size]
  }
}

fn Shed.check_order(self, bails: Bails, slot: Slot) {
  before = stock_levels()
  run_all("mere", ["ORDER"])
  _ = send("mere", "ADD {place_of(bails, slot)}")
  list = send("mere", "PACK")
  run_all("mere", ["TAKE"])
  after = stock_levels()
  expect stocked.map(number => count_in(list, "bring", number)) == @to_bring(bails, slot)
  expect List.filled_by(stocked.size, i => before[i] - after[i]) == @to_bring(bails, slot)
}

fn Shed.check_lookup(self, bails: Bails, slot: Slot) {
  found = @generations(bails, slot)
  answer = send("mere", "FIND {place_of(bails, slot)}")
  for generation, number in slot.numbers.words().list() {
    expect count_in(answer, "has", number) == slot.per_bail * found.count(it => it == generation)
    if found.all(it => it > generation) { expect not answer.contains(number) }
  }
}

test "the server agrees with a plain model of a shed" (actions: Actions) {
  with_rotary(1500, () => {
    for number in stocked { stock_up(999, [number]) }

    var shed = Shed {}
    for action in actions {
      match action {
        :fit(bails, slot, generation) => {
          found = shed.generations(bails, slot)
          number = slot.number(generation)
          may_fit =
            slot.numbers.contains(number) and found.max() is some(newest) and newest <= generation
          expect send("mere", "FIT {place_of(bails, slot)} {number}").starts_with("OK") == may_fit
          if may_fit { shed.fit(bails, slot, generation) }
        }
        :unfit(bails, slot) => {
          is_there = not shed.generations(bails, slot).is_empty()
          answer = send("mere", "UNFIT {place_of(bails, slot)}")
          count = shed.unfit(bails, slot)
          expect answer.starts_with(
            if is_there { "OK unfitted {count} at " } else { "ERR no_place" }
          )
        }
        :order(bails, slot) => shed.check_order(bails, slot)
        :power_cut => {
          power_loss()
          start([])
          mere_returns()
        }
      }

      for slot in Slot.all { shed.check_lookup(:most, slot) }
    }

    for bails in Bails.all {
      for slot in Slot.all { shed.check_lookup(bails, slot) }
    }
  })
}
