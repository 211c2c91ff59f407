// What a job's van still has for each waiting unit, when some pieces may have gone on elsewhere.
part of job

// What the fitting with this stamp took from the van, where no share had all that it needed. The
// first lot is the piece, and the rest are its adapters.
pub data Stray { path: Text, stamp: Stamp, lots: List<Lot> }

spec fn Stray.used(self, part: Number) -> Int {
  claim result >= 0

  tally.count_of(@lots.map(lot => lot.line), part)
}

// What the van still has of a waiting unit's share.
data Holding { piece: Number, has_piece: Bool, adapters: List<Line> }

fn Holding.lines(self) -> List<Line> {
  [Line { number: @piece, count: Int(@has_piece) }] + @adapters
}

// By each waiting unit's index, in the order that they were served. Another unit may have taken
// some of its share while it was waiting, or else while it was settled.
fn Job.holdings(self) -> Map<Int, Holding> {
  var lost = Map<Int, Tally>()
  for stray in @strays {
    for Lot { line, holder } in stray.lots {
      if holder is some(at) { lost.get_or_insert(at, Tally()).add(line.number, line.count) }
    }
  }

  var left = @unused().unpacked(), found = Map<Int, Holding>()
  for at in serving.turns(@plan.serving.units) {
    if @settled.has(at) { continue }
    :supplied(piece, all) = @plan.serving.share_of(@plan.serving.units[at]) else continue
    has_piece = set_aside(edit left, piece, 1, lost.get(at)) == 1
    var held = copy all
    for edit line in held {
      line.count = set_aside(edit left, line.number, line.count, lost.get(at))
    }

    held.retain(line => line.count > 0)
    found[at] = Holding { piece, has_piece, adapters: held }
  }

  found
}

// Takes from what's `left` as many of a share's `count` as haven't been lost, and returns how many.
fn set_aside(edit left: Tally, number: Number, count: Quantity, lost: read Tally?) -> Quantity {
  kept = min(count - (lost?.get(number) else 0), left.get(number))
  left.add(number, -kept)
  kept
}

// What a waiting unit has for a fitting now. If it's ready, these adapters would go on.
type Readiness = ready(List<Line>) | lacks_adapter | lacks_piece

// For each unit in the plan.
fn Job.readiness(self, view: View) -> List<Readiness> {
  served = @plan.serving
  by_share = served.shares.map(share => match share {
    :supplied(piece, all) => readiness_with(view, piece, all)
    :short(_) => Readiness.lacks_piece
  })

  var found = served.units.map(unit => by_share[unit.share])
  if @strays.is_empty() { return found }
  for at, held in @holdings() {
    :supplied(piece, all) = served.share_of(served.units[at]) else continue
    if not held.has_piece {
      found[at] = :lacks_piece
    } else if held.adapters != all {
      found[at] = readiness_with(view, piece, held.adapters)
    }
  }

  found
}

fn readiness_with(view: View, piece: Number, held: [Line]) -> Readiness {
  :ready(adapters.needed_from(view, piece, held) else return :lacks_adapter)
}

// `unclaimed` has the pieces that went on some of the `fitted` units. In the order of those,
// this uses the ones that the van has, with as many of their adapters as it has, and leaves the
// rest.
pub fn Job.use_strays(
  edit self,
  view: View,
  fitted: Set<Text>,
  stamp: Stamp,
  edit unclaimed: Map<Text, Number>,
) {
  claim identical(@plan, old @plan) and identical(@settled, old @settled)

  if unclaimed.is_empty() { return }
  var free = @unused().unpacked(), pieces = Pile.of([])
  if unclaimed.all((_, piece) => free.get(piece) == 0) { return }
  for at, held in @holdings() {
    lines = held.lines()
    pieces.put(lines, holder: at)
    for line in lines { free.add(line.number, -line.count) }
  }

  pieces.put(free.lines())
  for path in fitted {
    piece = unclaimed.get(path) else continue
    lot = pieces.draw(piece, 1) else continue
    @strays.push(Stray { path, stamp, lots: [lot] + adapters.draw(view, piece, edit pieces).lots })
    unclaimed.swap_remove(path)
  }
}

// Leaves out the pieces of which this job has already used one at the same path.
pub fn Job.drop_repeats(self, edit unclaimed: Map<Text, Number>) {
  var repeats = Set<Str>()
  for at, settlement in @settled {
    unit = @plan.serving.units[at]
    :supplied(piece, _) = @plan.serving.share_of(unit) else continue
    if settlement.is_used and unclaimed.get(unit.path) == piece { repeats.add(unit.path) }
  }

  for stray in @strays {
    if unclaimed.get(stray.path) == stray.lots[0].line.number { repeats.add(stray.path) }
  }

  unclaimed.retain((path, _) => not repeats.has(path))
}
