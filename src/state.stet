// What the server saves.
import server/saved_state
import server/store
import ./catalog { Catalog }
import ./fitting
import ./job { Job }
import ./jobs { Jobs }
import ./machine { Machine }
import ./names { MachineKey, Name, Number, Serial, Title }
import ./order { Order, Quote }
import ./place { Place }
import ./refusal { Refusal }
import ./stock { Stock }
import ./walk

const max_farms = 50_000  // New Zealand has about 10,000 herds.
const max_machines_per_farm = 100

pub data Farm { title: Title }

pub type State {
  pub readonly farms: store.Table<Name, Farm> = store.Table(max_rows: max_farms),
  pub readonly machines: store.Table<MachineKey, Machine> = store.Table(),
  pub stock: Stock = Stock(),
  pub readonly jobs: Jobs = Jobs(),
}

pub State is store.Tables

pub fn State.new() -> State { State {} }

pub State is saved_state.Stored {
  fn rules(before: State, after: State, edit tx: saved_state.Tx) {
    farms_stay = after.farms.all_changes(before.farms, (_, _, now) => now is not none)
    on_a_farm = after.machines.all_changes(before.machines, (key, was, now) => {
      was is not none or now is none or after.farms.has(key.0)
    })

    kept_farms = tx.keeps_rule("every machine is on a farm", farms_stay and on_a_farm)
    proved require kept_farms

    // Its fittings were checked against this.
    same_model = all_edits(before, after, (was, now) => now.model == was.model)
    kept_model = tx.keeps_rule("a machine keeps its model", same_model)
    proved require kept_model

    only_serial = all_edits(before, after, (was, now) => {
      now.build.serial == was.build.serial
        or (now.build.upgrades == was.build.upgrades and now.fittings == was.fittings)
    })

    kept_record = tx.keeps_rule("a new serial number changes no upgrade or fitting", only_serial)
    proved require kept_record

    fittings_stay =
      all_edits(before, after, (was, now) => now.build == was.build or now.fittings == was.fittings)
    kept_fittings = tx.keeps_rule("an upgrade changes no fitting", fittings_stay)
    proved require kept_fittings
  }
}

fn all_edits(before: State, after: State, rule: fn(Machine, Machine) -> Bool) -> Bool {
  after.machines.all_changes(before.machines, (_, old_row, new_row) => match (old_row, new_row) {
    (some(was), some(now)) => rule(was, now)
    else => true
  })
}

pub const database = saved_state.Database<State>.new()

// ## Farms

pub fn State.farm(self, farm: Name) -> Farm { @farms.get(farm) else fail Refusal.no_farm }

pub fn State.add_farm(edit self, farm: Name, title: Title) {
  if @farms.has(farm) { fail Refusal.exists }
  if @farms.size() >= max_farms { fail Refusal.full }
  @farms.insert(farm, Farm { title })
}

// ## Machines

pub fn State.machine(self, key: MachineKey) -> Machine {
  @machines.get(key) else fail Refusal.no_machine
}

pub fn State.install(edit self, key: MachineKey, installed: Machine) {
  // No machine's record is overwritten.
  claim @differs_only_at(old self, key) and (fails or (old @machines).row(key) is none)

  if not @farms.has(key.0) { fail Refusal.no_farm }
  if @machines.has(key) { fail Refusal.exists }
  if @machines.count_under(key.0) >= max_machines_per_farm { fail Refusal.full }
  @machines.insert(key, installed)
}

pub fn State.retire(edit self, key: MachineKey) {
  claim @differs_only_at(old self, key) and (fails :job_open or @machines.row(key) is none)
  claim if any id: Int { @jobs.plan_of(id)?.machine == key } { identical(@machines, old @machines) }

  if not @machines.has(key) { fail Refusal.no_machine }
  if not @jobs.ids_on(key).is_empty() { fail Refusal.job_open }
  @machines.remove(key)
}

// ## Changing a machine

spec fn State.differs_only_at(self, before: State, key: MachineKey) -> Bool {
  @machines.differs_only_at(before.machines, key)
    and identical(@stock, before.stock)
    and @jobs.has_plans_of(before.jobs)
}

pub fn State.correct_serial(edit self, key: MachineKey, parts: Catalog, serial: Serial) {
  claim @differs_only_at(old self, key) and identical(@jobs, old @jobs)
  claim if fails or (old @machines).row(key)?.build.serial == serial { identical(self, old self) }
  claim succeeds
    == ((old @machines).row(key) is some(was)
      and (serial == was.build.serial or was.may_have_serial(parts, serial)))
  claim if succeeds {
    (old @machines).row(key) is some(was)
      and @machines.row(key) is some(now)
      and identical(now, was.with_serial(serial))
  }

  var installed = @machine(key)
  if serial == installed.build.serial { return }
  installed.correct_serial(parts, serial)
  @machines.put(key, installed)
}

pub fn State.upgrade(edit self, key: MachineKey, parts: Catalog, upgrade: Name) {
  claim @differs_only_at(old self, key)
  claim if succeeds {
    (old @machines).row(key) is some(was)
      and @machines.row(key) is some(now)
      and now.is_same_but_for_upgrades(was)
      and now.build.upgrades.has(upgrade)
  }

  var installed = @machine(key)
  installed.add_upgrade(parts, upgrade)
  @machines.put(key, installed)
}

pub fn State.downgrade(edit self, key: MachineKey, parts: Catalog, upgrade: Name) {
  claim @differs_only_at(old self, key)
  claim if succeeds {
    (old @machines).row(key) is some(was)
      and @machines.row(key) is some(now)
      and now.is_same_but_for_upgrades(was)
      and not now.build.upgrades.has(upgrade)
  }

  var installed = @machine(key)
  installed.remove_upgrade(parts, upgrade)
  @machines.put(key, installed)
}

// Returns how many units the place has.
pub fn State.fit(edit self, key: MachineKey, parts: Catalog, target: Place, number: Number) -> Int {
  claim @differs_only_at(old self, key)
  claim @jobs.each_saved_took_all_it_used(old @jobs)
  claim if succeeds {
    (old @machines).row(key) is some(was)
      and @machines.row(key) is some(now)
      and fitting.is_recorded(parts, was, now, target, number)
  }

  var installed = @machine(key)
  units = fitting.record(edit installed, parts, target, number)
  @jobs.settle(@jobs.ids_on(key), parts, installed, units)
  @machines.put(key, installed)
  units.size
}

// Returns how many of the place's units had a fitting.
pub fn State.unfit(edit self, key: MachineKey, parts: Catalog, target: Place) -> Int {
  claim @differs_only_at(old self, key)
  claim @jobs.each_saved_took_all_it_used(old @jobs)
  claim if succeeds {
    (old @machines).row(key) is some(was)
      and @machines.row(key) is some(now)
      and fitting.is_taken_back(parts, was, now, target)
  }

  var installed = @machine(key)
  undone = fitting.take_back(edit installed, parts, target)
  @jobs.unsettle(@jobs.ids_on(key), undone)
  @machines.put(key, installed)
  undone.size
}

// ## Orders

// Returns the number of the job that this starts.
pub fn State.take_out(
  edit self,
  key: MachineKey,
  parts: Catalog,
  open: Order,
  quote: Quote,
  technician: Str,
) -> Int {
  claim identical(@machines, old @machines)
  claim if succeeds {
    @machines.row(key) is some(now) and quote.is_for(open, parts, now)
  }

  claim if succeeds {
    every number: Number {
      @stock.level(number) == (old @stock).level(number) - quote.takes(number)
    }
  }

  // The next number goes to a job whose van has just what left the shelf.
  claim if succeeds {
    result == (old @jobs).latest + 1
      and @jobs.latest == result
      and @jobs.differs_only_at(old @jobs, result)
      and @jobs.took_all_it_used(result)
      and @jobs.plan_of(result) is some(plan)
      and plan.machine == key
      and plan.took_every_share()
      and every number: Number { plan.taken.items(number) == quote.takes(number) }
  }

  installed = @machine(key)
  open.take_out(quote, parts, installed, edit @stock)
  @jobs.start(open.plan_job(quote, parts, installed, key, technician))
}

// ## Jobs

// Records the pieces that a job's units are waiting for at a place, and returns how many. If this
// fails, discard the State.
pub fn State.finish(edit self, id: Int, parts: Catalog, target: Place) -> Int {
  claim identical(@stock, old @stock) and @jobs.has_plans_of(old @jobs)
  claim @jobs.each_saved_took_all_it_used(old @jobs)
  claim if succeeds and result == 0 { identical(self, old self) }
  claim if succeeds and result > 0 {
    (old @jobs).get(id) returns open
      and @machines.differs_only_at(old @machines, open.plan.machine)
      and (old @machines).row(open.plan.machine) is some(was)
      and @machines.row(open.plan.machine) is some(now)
      and any units: List<machine.Unit> {
        fitting.are_recorded(parts, was, now, open.due_at(target), units)
      }
  }

  open = @jobs.get(id)
  pieces = open.due_at(target)
  key = open.plan.machine
  if not pieces.is_empty() {
    var installed = @machine(key)
    open.refuse_stale(parts, installed, pieces)

    // No unit is stale, but FIT also refuses one that's too deep, one that's the whole machine, and
    // more than there's room for. Its words are about a place and a part that she didn't type, so
    // she's told that the job can't be done as it was packed.
    units = fitting.record_each(edit installed, parts, pieces) catch :too_large | :does_not_fit
        | :full {
      fail Refusal.stale
    }

    // This job comes first, so that the pieces are its own.
    @jobs.settle([id] + @jobs.ids_on(key).filter(other => other != id), parts, installed, units)
    @machines.put(key, installed)
  } else if open.has_unit_at(target) {
    return 0
  }

  // A mistyped place is refused. That's checked last, since a waiting unit that has gone is stale.
  walk.check_place(parts, @machine(key), target)
  pieces.size
}

// Puts what's unused back on the shelf, and returns the job as it ended.
pub fn State.return_job(edit self, id: Int) -> Job {
  claim identical(@machines, old @machines)
  claim @jobs.latest == (old @jobs).latest and @jobs.differs_only_at(old @jobs, id)

  // It was open and no longer is, so it can't be returned twice.
  claim if succeeds {
    (old @jobs).get(id) returns open and identical(result, open) and @jobs.plan_of(id) is none
  }

  claim if succeeds {
    every number: Number {
      @stock.level(number) == (old @stock).level(number) + result.unused().items(number)
    }
  }

  // It's refused only for lack of room, whatever the catalog or the machine has become.
  claim if (old @jobs).get(id) returns open and every number: Number {
    (old @stock).level(number) + open.unused().items(number) <= stock.max_level
  } {
    succeeds
  }

  ended = @jobs.end(id)
  @stock.put_back(ended.unused().lines())
  ended
}
