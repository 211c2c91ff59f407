// What fittings have done to a job: which of its units they've settled, and what they've used from
// its van. Either may come without the other. If bail 7 is waiting for an LN-30, a FIT of an LN-31
// there settles it and uses nothing, and a FIT of an LN-30 at bail 9 uses its piece and settles
// nothing.
import ./adapters
import ./catalog { View }
import ./machine { Stamp }
import ./names { Number }
import ./pile { Lot, Pile }
import ./tally { Line, Quantity, Tally }

// A piece and its adapters.
pub data Outfit { piece: Number, adapters: List<Line> }

spec fn Outfit.count_of(self, part: Number) -> Int {
  claim result >= 0

  Int(@piece == part) + tally.count_of(@adapters, part)
}

// All that's in this many of them.
pub fn Outfit.times(self, count: Quantity) -> List<Line> {
  claim every part: Number { tally.count_of(result, part) == count * @count_of(part) }

  var one = Tally.of(@adapters)
  one.add(@piece, 1)
  one.times(count).lines()
}

// The unit that an outfit went on. If it was waiting for that piece, its index in the plan saves
// writing its path again.
pub type Site = planned(at: Int) | other(path: Text)

// The unit with this index in the plan was waiting for these, and they went on another.
pub data Loss { at: Int, line: Line }

// The fitting with this stamp put one outfit on.
pub data Use { site: Site, stamp: Stamp, losses: List<Loss> = [] }

pub data Progress {
  settled: Map<Int, Stamp> = Map(),      // the fitting that ended each unit's wait, by its index
  uses: Map<Outfit, List<Use>> = Map(),  // Many units get like outfits.
}

// How many of a part have gone on, as a unit's piece or as one of its adapters.
pub spec fn Progress.used(self, part: Number) -> Int {
  @uses.entry_list().sum(it => it.value.size * it.key.count_of(part))
}

pub fn Progress.count_used(self) -> Tally {
  claim every part: Number { result.get(part) == @used(part) }

  var counts = Tally()
  for outfit, uses in @uses { counts.add_lines(outfit.times(uses.size)) }

  counts
}

// What has been taken from each unit's share, by its index in the plan.
pub fn Progress.losses(self) -> Map<Int, Tally> {
  var lost = Map<Int, Tally>()
  for _, uses in @uses {
    for it in uses {
      for Loss { at, line } in it.losses {
        lost.get_or_insert(at, Tally()).add(line.number, line.count)
      }
    }
  }

  lost
}

pub spec fn Progress.has_used(self, piece: Number, site: Site) -> Bool {
  any outfit, uses in @uses {
    outfit.piece == piece and any it in uses { it.site == site }
  }
}

// If it has used a piece on a unit where `before` hadn't, it's this piece, on this unit.
pub spec fn Progress.adds_at_most(self, before: Progress, piece: Number, site: Site) -> Bool {
  identical(@settled, before.settled) and every number: Number {
    every it: Site {
      if @has_used(number, it) {
        before.has_used(number, it) or (number == piece and it == site)
      }
    }
  }
}

pub fn Progress.add_use(edit self, outfit: Outfit, take use: Use) {
  claim @adds_at_most(old self, outfit.piece, (old use).site)

  @uses.get_or_insert(outfit, []).push(use)
}

// Uses a piece from the pile, with as many of its adapters as are there. Returns false if there's
// no such piece.
pub fn Progress.use_from(
  edit self,
  edit pieces: Pile,
  view: View,
  piece: Number,
  site: Site,
  stamp: Stamp,
) -> Bool {
  claim @adds_at_most(old self, piece, site)

  lot = pieces.draw(piece, 1) else return false
  @add_drawn(piece, lot.holder, adapters.draw(view, piece, edit pieces).lots, site, stamp)
  true
}

// `holder` is the unit that was waiting for the piece, if one was, and `lots` are its adapters.
pub fn Progress.add_drawn(
  edit self,
  piece: Number,
  holder: Int?,
  lots: [Lot],
  site: Site,
  stamp: Stamp,
) {
  var losses = lots.filter_map(lot => Loss { at: try lot.holder, line: lot.line })
  if holder is some(at) {
    losses.push(Loss { at, line: Line { number: piece, count: 1 } })
  }

  @add_use(Outfit { piece, adapters: lots.map(lot => lot.line) }, Use { site, stamp, losses })
}

// Undoes all that a fitting did at a unit, unless `stays` is true of that unit and that stamp.
pub fn Progress.retain(edit self, stays: fn(Site, Stamp) -> Bool) {
  @settled.retain((at, stamp) => stays(:planned(at), stamp))
  for _, edit uses in @uses { uses.retain(it => stays(it.site, it.stamp)) }

  @uses.retain((_, uses) => not uses.is_empty())
}
