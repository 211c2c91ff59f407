// Connecting, and choosing a machine. These are scenes, which run the real main on a simulated
// network, disk and clock. Those for the other commands are in scenes/.
import server/scenarios { checkpoint, power_loss, send_sigterm, set_disk_fault, start, write_bytes }
import ./scenes/scene {
  converse, count_in, mere_returns, refusal, run_all, send, sign_in, stock_up, with_rotary,
  with_server,
}

with scenarios

// ## The connection

test "a stranger is disconnected, and the lines after the first aren't run" {
  with_server(() => {
    first_line = each("LOGIN a-long-token-for-nobody", "LOGIN", "FARMS", "EHLO")
    answer = write_bytes("stranger", "{first_line}\nNEWFARM rimu Rimu Downs\n", 10s)
    expect answer.bytes().ends_with("LOGIN to begin\nERR denied begin with LOGIN and your token\n")
    expect answer.is_closed()
    expect send("mere", "FARMS") == "OK 0 farms"
  })
}

test "a mistyped line is refused, and the dialogue goes on until QUIT" {
  with_server(() => {
    expect refusal("mere", "FRAMS") == "unknown"
    expect refusal("mere", "NEWFARM totara") == "usage"
    expect send("mere", "help\r").contains("  NEWFARM farm title")
    expect write_bytes("mere", "QUIT\n", 1s).is_closed()
  })
}

test "a line that's too long is refused" {
  with_server(() => {
    expect refusal("mere", "FARMS " + "x".repeat(5_000)) == "too_long"
  })
}

test "an open order outlasts 29 minutes' silence, but not 31" {
  with_rotary(1500, () => {
    run_all("mere", ["ORDER", "ADD pump"])
    scenarios.wait(29m, jumps: 5)
    expect send("mere", "ORDER") == "  /pump\nOK 1 place on the order"
    scenarios.wait(31m, jumps: 5)
    expect write_bytes("mere", "", 1s).is_closed()
  })
}

test "a line has two minutes to arrive, and one that's cut off isn't run" {
  with_server(() => {
    _ = write_bytes("mere", "RECEIVE OR-7 1", 110s)
    expect send("mere", "0") == "OK 10 x OR-7 O-ring"
    expect write_bytes("mere", "RECEIVE OR-7 1", 130s).is_closed()
    sign_in("tom")
    expect send("tom", "STOCK OR-7") == "OK 10 x OR-7 O-ring"
  })
}

// ## Farms and machines

test "farms are saved, and found whatever the case and the macrons" {
  with_server(() => {
    expect send("mere", "NEWFARM Kowhai Ngā Kōwhai") == "OK kowhai Ngā Kōwhai"
    expect send("mere", "NEWFARM rimu Rimu Downs") == "OK rimu Rimu Downs"
    expect refusal("mere", "NEWFARM rimu Another") == "exists"

    power_loss()
    start([])
    sign_in("tom")
    converse(
      "tom",
      """
        > FARMS
          kowhai Ngā Kōwhai
          rimu Rimu Downs
        OK 2 farms
        > FARMS NGA kow
          kowhai Ngā Kōwhai
        OK 1 farm
        """,
    )
  })
}

test "a write that can't be saved says so, and isn't shown" {
  with_server(() => {
    set_disk_fault(:full)
    expect refusal("mere", "NEWFARM rimu Rimu Downs") == "not_saved"
    expect send("mere", "FARMS") == "OK 0 farms"
  })
}

test "a machine is chosen on its own farm" {
  with_server(() => {
    expect refusal("mere", "MACHINE shed") == "choose_farm"
    expect refusal("mere", "FARM rimu") == "no_farm"
    run_all("mere", ["NEWFARM rimu Rimu Downs", "NEWFARM rimu-2 The runoff", "FARM rimu-2"])
    expect refusal("mere", "INSTALL shed BAIL 1500") == "no_model"
    expect refusal("mere", "INSTALL shed ROTARY-50 999") == "wrong_serial"
    expect send("mere", "INSTALL shed rotary-50 1500") == "OK shed ROTARY-50 serial 1500"
    expect refusal("mere", "INSTALL shed ROTARY-50 1501") == "exists"
    expect send("mere", "MACHINE shed") == "OK shed ROTARY-50 serial 1500"

    expect send("mere", "FARM rimu") == "OK rimu Rimu Downs"
    expect refusal("mere", "UPGRADE vsd") == "choose_machine"
    expect refusal("mere", "MACHINE shed") == "no_machine"
  })
}

test "others see a machine's upgrades, and that it's been retired" {
  with_rotary(1500, () => {
    run_all("mere", ["UPGRADE vsd", "UPGRADE meters", "UPGRADE vsd", "DOWNGRADE meters"])
    expect refusal("mere", "UPGRADE vds") == "no_upgrade"
    expect refusal("mere", "DOWNGRADE meters") == "no_upgrade"

    sign_in("tom")
    expect send("tom", "FARM rimu") == "  shed ROTARY-50 serial 1500 with vsd\nOK rimu Rimu Downs"
    expect send("tom", "RETIRE shed") == "OK retired shed"
    expect refusal("mere", "UPGRADE meters") == "no_machine"
  })
}

test "the server won't start on a bad catalog, or one that has dropped an installed model" {
  with_rotary(1500, () => {
    send_sigterm()
    scenarios.write_file("catalog.txt", each("model", "model OTHER Another model").bytes)
    since = checkpoint()
    start([])
    expect since.exit_codes() == [2]
  })
}

// ## Against a plain model
// This reads only the replies' text, so it also covers the parsing and printing around the proofs.

// Each of a slot's `numbers` replaces those before it, one way.
table Slot  | path: Str            | per_bail: Int | numbers: Str {
  liner     | "cluster/cup/liner"  | 4             | "LN-10 LN-20 LN-30"
  pulsator  | "pulsator"           | 1             | "PU-100 PU-200"
  diaphragm | "pulsator/diaphragm" | 2             | "PD-10 PD-20"
}

// Bail 1's number is the start of bail 11's.
table Bails | first: Int | last: Int {
  one       | 1          | 1
  eleven    | 11         | 11
  most      | 1          | 11
}

type Generation = Int where 0 <= it <= 2
type Action = fit(Bails, Slot, Generation) | unfit(Bails, Slot) | order(Bails, Slot) | power_cut
type Actions = List<Action> where it.size <= 10

// Which of its numbers has been fitted in each bail's slots.
type Fitted = Map<(Int, Slot), Int>

// `before` has the whole shed as it was before each slot's latest FIT.
data Shed { fitted: Fitted = Map(), before: Map<(Int, Slot), Fitted> = Map() }

fn Slot.number(self, generation: Int) -> Text { @numbers.words().get(generation) else "VP-1" }

fn place_of(bails: Bails, slot: Slot) -> Text { "bail:{bails.first}-{bails.last}/{slot.path}" }

// The new pulsator has no diaphragms.
fn Shed.has_slot(self, bail: Int, slot: Slot) -> Bool {
  slot is not :diaphragm or @fitted.get((bail, :pulsator)) != 1
}

// The generation in each of these bails that has the slot.
fn Shed.generations(self, bails: Bails, slot: Slot) -> List<Int> {
  var found = List<Int>()
  for bail in bails.first..=bails.last {
    if @has_slot(bail, slot) { found.push(@fitted.get((bail, slot)) else 0) }
  }

  found
}

// Makes a slot, and what's inside it, as `other` has them, with no step back.
fn Shed.reset(edit self, bail: Int, slot: Slot, other: Fitted) {
  for part in Slot.all.filter(it => it.path.starts_with(slot.path)) {
    @before.swap_remove((bail, part))
    @fitted.swap_remove((bail, part))
    if other.get((bail, part)) is some(generation) { @fitted[(bail, part)] = generation }
  }
}

fn Shed.fit(edit self, bails: Bails, slot: Slot, generation: Int) {
  before = copy @fitted
  for bail in bails.first..=bails.last {
    if not @has_slot(bail, slot) { continue }
    @reset(bail, slot, Map())
    @fitted[(bail, slot)] = generation
    @before[(bail, slot)] = before
  }
}

// Returns how many units had a fitting.
fn Shed.unfit(edit self, bails: Bails, slot: Slot) -> Int {
  var count = 0
  for bail in bails.first..=bails.last {
    if not @fitted.has((bail, slot)) { continue }
    @reset(bail, slot, @before.get((bail, slot)) else Map())
    count += slot.per_bail
  }

  count
}

const stocked: List<Text> = ["LN-10", "LN-30", "PU-100", "PU-200", "AD-1", "AD-2", "CL-5", "PK-20"]

fn stock_levels() -> List<Int> {
  stocked.map(number => count_in(send("mere", "STOCK {number}"), "OK", number))
}

// How many of each stocked number an order should bring.
fn Shed.to_bring(self, bails: Bails, slot: Slot) -> List<Int> {
  found = @generations(bails, slot)
  original = found.count(it => it == 0)
  newer = found.size - original
  match slot {
    :liner => [4 * original, 4 * newer, 0, 0, 0, 0, 0, 0]
    :pulsator => [0, 0, original, newer, newer, newer, 2 * newer, 0]
    :diaphragm => [0, 0, 0, 0, 0, 0, 0, found.size]
  }
}

fn Shed.check_order(self, bails: Bails, slot: Slot) {
  before = stock_levels()
  run_all("mere", ["ORDER"])
  _ = send("mere", "ADD {place_of(bails, slot)}")
  list = send("mere", "PACK")
  run_all("mere", ["TAKE"])
  after = stock_levels()
  expect stocked.map(number => count_in(list, "bring", number)) == @to_bring(bails, slot)
  expect List.filled_by(stocked.size, i => before[i] - after[i]) == @to_bring(bails, slot)
}

fn Shed.check_lookup(self, bails: Bails, slot: Slot) {
  found = @generations(bails, slot)
  answer = send("mere", "FIND {place_of(bails, slot)}")
  for generation, number in slot.numbers.words().list() {
    expect count_in(answer, "has", number) == slot.per_bail * found.count(it => it == generation)
    if found.all(it => it > generation) { expect not answer.contains(number) }
  }
}

test "the server agrees with a plain model of a shed" (actions: Actions) {
  with_rotary(1500, () => {
    for number in stocked { stock_up(999, [number]) }

    var shed = Shed {}
    for action in actions {
      match action {
        :fit(bails, slot, generation) => {
          found = shed.generations(bails, slot)
          number = slot.number(generation)
          may_fit =
            slot.numbers.contains(number) and found.max() is some(newest) and newest <= generation
          expect send("mere", "FIT {place_of(bails, slot)} {number}").starts_with("OK") == may_fit
          if may_fit { shed.fit(bails, slot, generation) }
        }
        :unfit(bails, slot) => {
          is_there = not shed.generations(bails, slot).is_empty()
          answer = send("mere", "UNFIT {place_of(bails, slot)}")
          count = shed.unfit(bails, slot)
          expect answer.starts_with(
            if is_there { "OK unfitted {count} at " } else { "ERR no_place" }
          )
        }
        :order(bails, slot) => shed.check_order(bails, slot)
        :power_cut => {
          power_loss()
          start([])
          mere_returns()
        }
      }

      for slot in Slot.all { shed.check_lookup(:most, slot) }
    }

    for bails in Bails.all {
      for slot in Slot.all { shed.check_lookup(bails, slot) }
    }
  })
}
