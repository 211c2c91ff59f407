// Reads a job's progress as builds up to saved/0005 wrote it. The store can't upgrade those rows,
// since they need the job's plan. Nothing writes them now, and they go when their job next changes.
import ./machine { Stamp }
import ./pile { Lot }
import ./progress { Outfit, Progress, Use }
import ./serving { Serving }
import ./tally { Line }

// `is_used` says that the unit's own share went on. Unless all of the share's adapters did,
// `adapters` has those that did.
pub data Settlement { stamp: Stamp, is_used: Bool, adapters: List<Line>? = none }

// Any other use. The first lot is the piece, and the rest are its adapters.
pub data Stray { path: Text, stamp: Stamp, lots: List<Lot> }

pub fn upgrade(served: Serving, settlements: Map<Int, Settlement>, strays: [Stray]) -> Progress {
  var found = Progress {}, whole = List.filled(served.shares.size, List<Use>())
  found.settled.reserve(settlements.size)
  for at, Settlement { stamp, is_used, adapters } in settlements {
    found.settled[at] = stamp
    if not is_used { continue }
    unit = served.units[at]
    use = Use { site: :planned(at), stamp }
    if adapters is some(fewer) and served.share_of(unit) is :supplied(piece, _) {
      found.add_use(Outfit { piece, adapters: fewer }, use)
    } else {
      whole[unit.share].push(use)  // This saves copying the share for each of many units.
    }
  }

  for index, uses in take whole {
    if not uses.is_empty() and served.shares[index] is :supplied(piece, adapters) {
      found.uses.get_or_insert(Outfit { piece, adapters }, []).append(uses)
    }
  }

  for Stray { path, stamp, lots } in strays {
    found.add_drawn(lots[0].line.number, lots[0].holder, lots[1..], :other(path), stamp)
  }

  found
}
