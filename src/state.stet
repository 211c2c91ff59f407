// What the server saves.
import server/saved_state
import server/store
import ./machine { Machine }
import ./names { Name, Title }
import ./refusal { Refusal }
import ./stock { Stock }

const max_farms = 50_000  // New Zealand has about 10,000 herds.
const max_machines_per_farm = 100

pub data Farm { title: Title }

// The farm, and then the machine's name on it.
pub type MachineKey = (Name, Name)

pub type State {
  pub readonly farms: store.Table<Name, Farm> = store.Table(max_rows: max_farms),
  pub readonly machines: store.Table<MachineKey, Machine> = store.Table(),
  pub stock: Stock = Stock(),
}

pub State is store.Tables

pub State is saved_state.Stored {
  fn rules(_before: State, _after: State, edit _tx: saved_state.Tx) {}
}

pub const database = saved_state.Database<State>.new()

// ## Farms

pub fn State.farm(self, farm: Name) -> Farm { @farms.get(farm) else fail Refusal.no_farm }

pub fn State.add_farm(edit self, farm: Name, title: Title) {
  if @farms.has(farm) { fail Refusal.exists }
  if @farms.size() >= max_farms { fail Refusal.full }
  @farms.insert(farm, Farm { title })
}

// ## Machines

pub fn State.machine(self, key: MachineKey) -> Machine {
  @machines.get(key) else fail Refusal.no_machine
}

pub fn State.machine_to_edit(edit self, key: MachineKey) -> edit Machine fails Refusal {
  edit found = @machines.get_to_edit(key) else fail Refusal.no_machine
  found
}

pub fn State.install(edit self, key: MachineKey, installed: Machine) {
  if @machines.has(key) { fail Refusal.exists }
  if @machines.count_under(key.0) >= max_machines_per_farm { fail Refusal.full }
  @machines.insert(key, installed)
}

pub fn State.retire(edit self, key: MachineKey) {
  if not @machines.has(key) { fail Refusal.no_machine }
  @machines.remove(key)
}
