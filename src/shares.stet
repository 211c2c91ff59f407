// What a job's van still has for each waiting unit, when some pieces may have gone on elsewhere.
part of job

// What the fitting with this stamp took from the van, where no share had all that it needed. The
// first lot is the piece, and the rest are its adapters.
pub data Stray { path: Text, stamp: Stamp, lots: List<Lot> }

spec fn Stray.used(self, part: Number) -> Int {
  claim result >= 0

  tally.count_of(@lots.map(lot => lot.line), part)
}

// What the van has of each waiting unit's share, by the unit's index, in the order that they were
// served. A stray may have taken some while the unit was waiting, or else while it was settled.
fn Job.holdings(self) -> Map<Int, List<Line>> {
  var lost = Map<Int, Tally>()
  for stray in @strays {
    for Lot { line, holder } in stray.lots {
      if holder is some(at) { lost.get_or_insert(at, Tally()).add(line.number, line.count) }
    }
  }

  var left = @unused().unpacked(), found = Map<Int, List<Line>>()
  for at in serving.turns(@plan.serving.units) {
    if @settled.has(at) { continue }
    :supplied(piece, all) = @plan.serving.share_of(@plan.serving.units[at]) else continue
    var held = [Line { number: piece, count: 1 }] + all
    for edit line in held {
      line.count = min(line.count - (lost.get(at)?.get(line.number) else 0), left.get(line.number))
      left.add(line.number, -line.count)
    }

    held.retain(line => line.count > 0)
    found[at] = held
  }

  found
}

// What a waiting unit has for a fitting now. If it's ready, these adapters would go on.
type Outfit = ready(List<Line>) | lacks_adapter | lacks_piece

// For each unit in the plan.
fn Job.outfits(self, view: View) -> List<Outfit> {
  served = @plan.serving
  by_share = served.shares.map(share => match share {
    :supplied(piece, all) => outfit(view, piece, all)
    :short(_) => Outfit.lacks_piece
  })

  var found = served.units.map(unit => by_share[unit.share])
  if @strays.is_empty() { return found }
  for at, held in @holdings() {
    :supplied(piece, all) = served.share_of(served.units[at]) else continue
    if held.first()?.number != piece {
      found[at] = :lacks_piece
    } else if held[1..] != all {
      found[at] = outfit(view, piece, held[1..])
    }
  }

  found
}

fn outfit(view: View, piece: Number, held: [Line]) -> Outfit {
  :ready(adapters.needed_from(view, piece, held) else return :lacks_adapter)
}

// `unclaimed` has the pieces that went on at some paths, in the order of the paths. This uses those
// that the van has, with as many of their adapters as it has, and leaves the rest.
pub fn Job.use_strays(edit self, view: View, stamp: Stamp, edit unclaimed: Map<Text, Number>) {
  claim identical(@plan, old @plan) and identical(@settled, old @settled)

  if unclaimed.is_empty() { return }
  var free = @unused().unpacked(), pieces = Pile.of([])
  if unclaimed.all((_, piece) => free.get(piece) == 0) { return }
  for at, held in @holdings() {
    pieces.put(held, holder: at)
    for line in held { free.add(line.number, -line.count) }
  }

  pieces.put(free.lines())
  for path, piece in replace(edit unclaimed, Map()) {
    if pieces.draw(piece, 1) is some(lot) {
      lots = [lot] + adapters.draw(view, piece, edit pieces).lots
      @strays.push(Stray { path, stamp, lots })
    } else {
      unclaimed[path] = piece
    }
  }
}

// Leaves out the pieces of which this job has already used one at the same path.
pub fn Job.drop_repeats(self, edit unclaimed: Map<Text, Number>) {
  var repeats = Set<Str>()
  for at, settlement in @settled {
    unit = @plan.serving.units[at]
    :supplied(piece, _) = @plan.serving.share_of(unit) else continue
    if settlement.is_used and unclaimed.get(unit.path) == piece { repeats.add(unit.path) }
  }

  for stray in @strays {
    if unclaimed.get(stray.path) == stray.lots[0].line.number { repeats.add(stray.path) }
  }

  unclaimed.retain((path, _) => not repeats.has(path))
}
