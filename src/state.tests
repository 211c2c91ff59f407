import ./catalog_file
import ./place { Step }

const plant = "model M x\nhas valve 1 V without vsd\nmodel OTHER x\npart V x"
const shed: MachineKey = ("rimu", "shed")

// ## Rules
// No request breaks a rule of the saved state, so these break each one on purpose.

// Starts from a farm whose one machine has a fitting.
fn rule_broken_by(change: fn(edit State, Catalog) fails Refusal | refusal.FittingInWay) -> Text? {
  parts = catalog_file.parse(plant)
  var before = State {}
  before.add_farm("rimu", "Rimu Downs")
  before.install(shed, Machine(parts, "M", 1))
  _ = before.fit(shed, parts, Place { steps: [Step { position: "valve" }] }, "V")

  var after = copy before, tx = saved_state.fake_tx("", Moment.epoch())
  change(edit after, parts)
  saved_state.run_rules(before, after, edit tx)
  (tx.broken_rule?.text()).map(line => copy Str(line))
}

test "a machine can't be left without a farm" {
  rule = "every machine is on a farm"
  expect rule_broken_by((state, _) => state.farms.remove("rimu")) == rule
  expect rule_broken_by(
    (state, parts) => state.machines.put(("kauri", "shed"), Machine(parts, "M", 1))
  ) == rule
  expect rule_broken_by((state, _) => state.retire(shed)) is none
}

test "a machine can't become another one" {
  (model, serial, rule) = each(
    ("M", 2, "a new serial number changes no upgrade or fitting"),
    ("OTHER", 1, "a machine keeps its model"),
  )
  expect rule_broken_by((state, parts) => state.machines.put(shed, Machine(parts, model, serial)))
    == rule
}

test "a serial number can only be corrected by itself" {
  expect rule_broken_by((state, parts) => state.correct_serial(shed, parts, 2)) is none
  broken = rule_broken_by((state, parts) => {
    state.correct_serial(shed, parts, 2)
    state.upgrade(shed, parts, "vsd")
  })

  expect broken == "a new serial number changes no upgrade or fitting"
}

test "an upgrade can't lose a fitting" {
  expect rule_broken_by((state, parts) => state.upgrade(shed, parts, "vsd")) is none
  broken = rule_broken_by((state, parts) => {
    state.machines.put(shed, Machine(parts, "M", 1))
    state.upgrade(shed, parts, "vsd")
  })

  expect broken == "an upgrade changes no fitting"
}

// ## Limits

test "there may be exactly 50,000 farms" {
  var state = State {}
  for i in 0..50_000 { state.add_farm("farm-{i}", "A farm") }

  expect state.add_farm("rimu", "Rimu Downs") fails :full
}

test "each farm may have exactly 100 machines, and retiring one makes room" {
  installed = Machine(catalog_file.parse(plant), "M", 1)
  var state = State {}
  for farm in ["rimu", "rimu-2"] {
    state.add_farm(farm, "A farm")
    for i in 0..100 { state.install((farm, "shed-{i}"), installed) }
  }

  expect state.install(shed, installed) fails :full
  expect state.retire(shed) fails :no_machine
  state.retire(("rimu", "shed-0"))
  expect state.install(shed, installed) succeeds
}

test "a unit that's too deep for FIT to name isn't fitted by DONE either, and can be returned" {
  depth = each(32, 33)
  lines = List.filled_by(depth - 1, i => "has a 1 A{i}\nassembly A{i} x\n")
  parts = catalog_file.parse("model M x\n{lines.join("")}has valve 1 V\npart V x")
  var state = State {}, open = Order()
  state.add_farm("rimu", "Rimu Downs")
  state.install(shed, Machine(parts, "M", 1))
  state.stock.set("V", 1)
  open.add(parts, state.machine(shed), Place {})
  id = state.take_out(shed, parts, open, open.pack(parts, state.machine(shed), state.stock), "mere")
  if depth == 32 {
    expect state.finish(id, parts, Place {}) == 1
  } else {
    expect state.finish(id, parts, Place {}) fails :stale
  }

  _ = state.return_job(id)
  expect state.stock.level("V") == depth - 32
}

test "nor is the whole machine, which a new catalog may sell as a part" {
  parts = catalog_file.parse("part M x")
  var state = State {}, open = Order()
  state.add_farm("rimu", "Rimu Downs")
  state.install(shed, Machine(catalog_file.parse(plant), "M", 1))
  state.stock.set("M", 1)
  open.add(parts, state.machine(shed), Place {})
  id = state.take_out(shed, parts, open, open.pack(parts, state.machine(shed), state.stock), "mere")
  expect state.finish(id, parts, Place {}) fails :stale
}
