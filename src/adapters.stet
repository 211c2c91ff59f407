// Which of the adapters that she has go on with a piece, on the machine as it is now.
import ./catalog { View }
import ./load
import ./matching { Matching }
import ./names { Number }
import ./offers
import ./pile { Lot, Pile }
import ./tally { Line, Tally }

// Those of a share's adapters that its piece needs, or none if it needs one that isn't there.
pub fn needed_from(view: View, piece: Number, share: [Line]) -> List<Line>? {
  if not offers.can_offer(view, piece) { return none }

  // There may be another way to fit it with some of these, but she goes by her list.
  if needs_just(view, piece, share) { return copy share }

  var pieces = Pile.of(share)
  drawn = draw(view, piece, edit pieces)
  if drawn.is_complete { Tally.of(drawn.lots.map(lot => lot.line)).lines() } else { none }
}

fn needs_just(view: View, piece: Number, share: [Line]) -> Bool {
  if not share.all(line => offers.can_offer(view, line.number)) { return false }
  needs = load.adapters_for(view, [Line { number: piece, count: 1 }] + share)
  var pieces = Pile.of(share), matched = Matching()
  if needs.total() != pieces.count { return false }
  for need in needs.lines() { _ = matched.supply(view, edit pieces, need) }

  pieces.count == 0
}

pub data Drawn { lots: List<Lot> = [], is_complete: Bool = true }

// Takes the adapters for one piece, as far as the pile has them.
pub fn draw(view: View, piece: Number, edit pieces: Pile) -> Drawn {
  var drawn = Drawn {}, matched = Matching()
  var newest: List<Line> = [Line { number: piece, count: 1 }]

  // An adapter may need others. This ends, since no part in a catalog needs itself.
  while not newest.is_empty() {
    needs = load.adapters_for(view, newest).lines()
    newest.clear()
    for need in needs {
      lots = matched.supply(view, edit pieces, need)
      newest.append(lots.map(lot => lot.line))
      drawn.lots.extend(lots)
      lacking = need.count - lots.sum(lot => lot.line.count)
      if lacking == 0 { continue }

      // Those came from elsewhere, but the pile may have the adapters for some of them.
      newest.push(Line { ..need, count: min(lacking, pieces.count) })
      drawn.is_complete = false
    }
  }

  drawn
}
