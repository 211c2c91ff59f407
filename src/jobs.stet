// The depot's open jobs.
import server/store
import ./catalog { Catalog }
import ./job { Job, Plan }
import ./machine { Machine, Undone, Unit }
import ./names { MachineKey }
import ./old_progress { Settlement, Stray }
import ./progress { Progress }
import ./refusal { Refusal }

data PlanIndexes { machine: store.Index<MachineKey> }

PlanIndexes is store.Indexes<Int, Frozen<Plan>> {
  fn add_keys(edit self, _id: Int, plan: Frozen<Plan>) { @machine.add(plan.machine) }
}

// A change writes the whole of each row that it touches, so the long plans are kept apart.
pub type Jobs {
  plans: store.Table<Int, Frozen<Plan>, store.InMemory, PlanIndexes> = store.Table(),
  progress_by_id: store.Table<Int, Progress> = store.Table(),
  pub readonly latest: Int = 0,  // the last number that was given out

  // An earlier build's jobs have these rows until they have one in `progress_by_id`.
  old_settlements: store.Table<Int, Map<Int, Settlement>> = store.Table(),
  old_strays: store.Table<Int, List<Stray>> = store.Table(),
}

pub Jobs is store.Tables {
  old_settlements as "progress"
  old_strays as "strays"
}

pub fn Jobs.new() -> Jobs { Jobs {} }

// It's none unless the job is open.
pub spec fn Jobs.plan_of(self, id: Int) -> Frozen<Plan>? { @plans.row(id) }

pub spec fn Jobs.has_plans_of(self, before: Jobs) -> Bool {
  @latest == before.latest and identical(@plans, before.plans)
}

spec fn Jobs.is_same_at(self, before: Jobs, id: Int) -> Bool {
  identical(@plan_of(id), before.plan_of(id))
    and identical(@progress_by_id.row(id), before.progress_by_id.row(id))
    and identical(@old_settlements.row(id), before.old_settlements.row(id))
    and identical(@old_strays.row(id), before.old_strays.row(id))
}

// Every other job is as it was.
pub spec fn Jobs.differs_only_at(self, before: Jobs, id: Int) -> Bool {
  every other: Int { other == id or @is_same_at(before, other) }
}

// The open job with this number, unless it was last saved by an earlier build.
spec fn Jobs.saved_job(self, id: Int) -> Job? {
  Job { plan: try @plan_of(id), progress: try @progress_by_id.row(id) }
}

// This job is open, and has what the claim on `Job.unused` assumes.
pub spec fn Jobs.took_all_it_used(self, id: Int) -> Bool {
  @saved_job(id) is some(open) and open.took_all_it_used()
}

// **Jobs.** So has every job that has been saved since `before`.
pub spec fn Jobs.each_saved_took_all_it_used(self, before: Jobs) -> Bool {
  every id: Int { @is_same_at(before, id) or @took_all_it_used(id) }
}

pub fn Jobs.get(self, id: Int) -> Job {
  claim if @took_all_it_used(id) { succeeds and result.took_all_it_used() }

  plan = @plans.get(id) else fail Refusal.no_job
  so_far = @progress_by_id.get(id) else old_progress.upgrade(
    plan.serving,
    @old_settlements.get(id) else Map(),
    @old_strays.get(id) else [],
  )
  Job { plan, progress: so_far }
}

// Oldest first.
pub fn Jobs.ids(self) -> List<Int> { @plans.all().keys() }

// Oldest first.
pub fn Jobs.ids_on(self, key: MachineKey) -> List<Int> {
  claim every id: Int { result.has(id) == (@plan_of(id)?.machine == key) }

  @plans.all_with_key(it => it.machine, key).keys()
}

// Returns the new job's number.
pub fn Jobs.start(edit self, take plan: Plan) -> Int {
  claim result == old @latest + 1 and @latest == result and (old self).plan_of(result) is none
  claim @plan_of(result) is some(saved) and identical(saved.value, old plan)
  claim @differs_only_at(old self, result) and @took_all_it_used(result)

  @latest += 1
  @plans.insert(@latest, Frozen.of(plan))
  @progress_by_id.put(@latest, Progress {})
  @latest
}

pub fn Jobs.end(edit self, id: Int) -> Job {
  ended = @get(id)
  @plans.remove(id)
  @progress_by_id.remove(id)
  @remove_old_rows(id)
  ended
}

// These units have just been fitted. Each one's piece is used up in the first of these jobs that
// was waiting to fit it there, or else in the first that has one.
pub fn Jobs.settle(edit self, ids: [Int], parts: Catalog, installed: Machine, units: [Unit]) {
  claim @has_plans_of(old self) and @each_saved_took_all_it_used(old self)

  if ids.is_empty() { return }
  paths = Set.of(units.map(unit => unit.path))
  var unclaimed = Map.of(units, unit => (unit.path, installed.fittings[unit.path].record.number))
  view = installed.view(parts)
  stamp = installed.latest_stamp
  for id in ids {
    var open = @get(id)
    open.settle(view, paths, stamp, edit unclaimed)
    @save(id, open)
  }

  if unclaimed.is_empty() { return }
  for id in ids { @get(id).drop_repeats(edit unclaimed) }

  for id in ids {
    invariant @has_plans_of(old self) and @each_saved_took_all_it_used(old self)

    var open = @get(id)
    open.use_elsewhere(view, paths, stamp, edit unclaimed)
    @save(id, open)
  }
}

pub fn Jobs.unsettle(edit self, ids: [Int], undone: [Undone]) {
  claim @has_plans_of(old self) and @each_saved_took_all_it_used(old self)

  if ids.is_empty() { return }
  stamps = Map.of(undone, it => (it.path, it.stamp))
  paths = Set.of(stamps.keys())
  for id in ids {
    var open = @get(id)
    open.unsettle(paths, stamps)
    @save(id, open)
  }
}

// Most fittings change few jobs, so the others aren't written again.
fn Jobs.save(edit self, id: Int, take open: Job) {
  proved require identical(@plan_of(id), some(open.plan))
  claim @has_plans_of(old self) and @each_saved_took_all_it_used(old self)

  if @has_saved(id, open.progress) { return }
  open.check()
  @progress_by_id.put(id, open.progress)
  @remove_old_rows(id)
}

fn Jobs.has_saved(self, id: Int, so_far: Progress) -> Bool {
  @progress_by_id.read(id, saved => saved == so_far) else (@get(id).progress == so_far)
}

fn Jobs.remove_old_rows(edit self, id: Int) {
  @old_settlements.remove(id)
  @old_strays.remove(id)
}
