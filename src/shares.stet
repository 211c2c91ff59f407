// What a job's van still has for each waiting unit, when some pieces may have gone on elsewhere.
part of job

// What the van still has of a waiting unit's share.
data Holding { piece: Number, has_piece: Bool, adapters: List<Line> }

fn Holding.lines(self) -> List<Line> {
  [Line { number: @piece, count: Int(@has_piece) }] + @adapters
}

// By each waiting unit's index, in the order that they were served. Another unit may have taken
// some of its share while it was waiting, or else while it was settled.
fn Job.holdings(self) -> Map<Int, Holding> {
  lost = @progress.losses()
  var left = @unused().unpacked(), found = Map<Int, Holding>()
  for at in serving.turns(@plan.serving.units) {
    if @progress.settled.has(at) { continue }
    :supplied(piece, all) = @plan.serving.share_of(@plan.serving.units[at]) else continue
    has_piece = set_aside(edit left, piece, 1, lost.get(at)) == 1
    var held = copy all
    for edit line in held {
      line.count = set_aside(edit left, line.number, line.count, lost.get(at))
    }

    held.retain(line => line.count > 0)
    found[at] = Holding { piece, has_piece, adapters: held }
  }

  found
}

// Takes from what's `left` as many of a share's `count` as haven't been lost, and returns how many.
fn set_aside(edit left: Tally, number: Number, count: Quantity, lost: read Tally?) -> Quantity {
  kept = min(count - (lost?.get(number) else 0), left.get(number))
  left.add(number, -kept)
  kept
}

// Whether the van has all of every waiting unit's share. That's usual, and quicker to see than what
// each one holds.
fn Job.has_whole_shares(self) -> Bool {
  if @progress.uses.any((_, uses) => uses.any(it => not it.losses.is_empty())) { return false }
  waiting = @count_unsettled()
  var promised = Tally()
  for index, share in @plan.serving.shares {
    :supplied(piece, all) = share else continue
    promised.add_lines(Outfit { piece, adapters: all }.times(waiting[index]))
  }

  promised.beyond(@unused().unpacked()).total() == 0
}

// What a waiting unit has for a fitting now. If it's ready, these adapters would go on.
type Readiness = ready(List<Line>) | lacks_adapter | lacks_piece

// Units with like shares are alike, except for those in `by_unit`, whose shares aren't whole.
data Outlook { by_share: List<Readiness>, by_unit: Map<Int, Readiness> = Map() }

fn Outlook.readiness(self, at: Int, share: Size) -> read Readiness {
  @by_unit.get(at) else @by_share[share]
}

fn Job.outlook(self, view: View) -> Outlook {
  served = @plan.serving
  by_share = served.shares.map(share => match share {
    :supplied(piece, all) => readiness_with(view, piece, all)
    :short(_) => Readiness.lacks_piece
  })

  var found = Outlook { by_share }
  if @has_whole_shares() { return found }
  for at, held in @holdings() {
    :supplied(piece, all) = served.share_of(served.units[at]) else continue
    if not held.has_piece {
      found.by_unit[at] = :lacks_piece
    } else if held.adapters != all {
      found.by_unit[at] = readiness_with(view, piece, held.adapters)
    }
  }

  found
}

fn readiness_with(view: View, piece: Number, held: [Line]) -> Readiness {
  :ready(adapters.needed_from(view, piece, held) else return :lacks_adapter)
}

// The unused pieces. Those that no unit is waiting for are on top, and then the share of the unit
// that was served last.
fn Job.pile(self) -> Pile {
  var free = @unused().unpacked(), pieces = Pile.of([])
  for at, held in @holdings() {
    lines = held.lines()
    pieces.put(lines, holder: at)
    for line in lines { free.add(line.number, -line.count) }
  }

  pieces.put(free.lines())
  pieces
}

// `unclaimed` has the pieces that went on some of the `fitted` units, and weren't their own. In the
// order of those units, this uses the ones that the van has, and leaves the rest.
pub fn Job.use_elsewhere(
  edit self,
  view: View,
  fitted: Set<Text>,
  stamp: Stamp,
  edit unclaimed: Map<Text, Number>,
) {
  claim identical(@plan, old @plan) and identical(@progress.settled, old @progress.settled)

  if unclaimed.is_empty() { return }
  in_van = @unused().unpacked()
  if unclaimed.all((_, piece) => in_van.get(piece) == 0) { return }
  var pieces = @pile()
  for path in fitted {
    piece = unclaimed.get(path) else continue
    if @progress.use_from(edit pieces, view, piece, :other(path), stamp) {
      unclaimed.swap_remove(path)
    }
  }
}

// Leaves out the pieces of which this job has already used one at the same path.
pub fn Job.drop_repeats(self, edit unclaimed: Map<Text, Number>) {
  for outfit, uses in @progress.uses {
    for it in uses {
      path = @plan.path_of(it.site)
      if unclaimed.get(path) == outfit.piece { unclaimed.swap_remove(path) }
    }
  }
}
