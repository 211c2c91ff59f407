// The depot's open jobs.
import server/store
import ./job { Job, Plan }
import ./names { MachineKey }
import ./refusal { Refusal }

data PlanIndexes { machine: store.Index<MachineKey> }

PlanIndexes is store.Indexes<Int, Frozen<Plan>> {
  fn add_keys(edit self, _id: Int, plan: Frozen<Plan>) { @machine.add(plan.machine) }
}

pub type Jobs {
  plans: store.Table<Int, Frozen<Plan>, store.InMemory, PlanIndexes> = store.Table(),
  pub readonly latest: Int = 0,  // the last number that was given out
}

pub Jobs is store.Tables

pub fn Jobs.new() -> Jobs { Jobs {} }

pub fn Jobs.get(self, id: Int) -> Job { Job { plan: @plans.get(id) else fail Refusal.no_job } }

// Oldest first.
pub fn Jobs.ids(self) -> List<Int> { @plans.all().keys() }

// Oldest first.
pub fn Jobs.ids_on(self, key: MachineKey) -> List<Int> {
  @plans.all_with_key(it => it.machine, key).keys()
}

// Returns the new job's number.
pub fn Jobs.start(edit self, take plan: Plan) -> Int {
  @latest += 1
  @plans.insert(@latest, Frozen.of(plan))
  @latest
}

pub fn Jobs.end(edit self, id: Int) -> Job {
  ended = @get(id)
  @plans.remove(id)
  ended
}
