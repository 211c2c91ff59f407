// What the server saves.
import server/saved_state
import server/store
import ./names { Name, Title }
import ./refusal { Refusal }

const max_farms = 50_000  // New Zealand has about 10,000 herds.

pub data Farm { title: Title }

pub type State { pub readonly farms: store.Table<Name, Farm> = store.Table(max_rows: max_farms) }

pub State is store.Tables

pub State is saved_state.Stored {
  fn rules(_before: State, _after: State, edit _tx: saved_state.Tx) {}
}

pub const database = saved_state.Database<State>.new()

// ## Farms

pub fn State.add_farm(edit self, farm: Name, title: Title) {
  if @farms.has(farm) { fail Refusal.exists }
  if @farms.size() >= max_farms { fail Refusal.full }
  @farms.insert(farm, Farm { title })
}
