// Which of the adapters that she has go on with a piece, on the machine as it is now.
import ./catalog { View }
import ./load
import ./matching { Matching }
import ./names { Number }
import ./offers
import ./pile { Lot, Pile }
import ./tally { Line, Tally }

// Those of a share's adapters that its piece needs, or none if it needs one that isn't there.
pub fn needed_from(view: View, piece: Number, share: [Line]) -> List<Line>? {
  if not offers.can_offer(view, piece) { return none }

  // There may be another way to fit it with some of these, but she goes by her list.
  if needs_just(view, piece, share) { return copy share }

  var pieces = Pile.of(share)
  drawn = draw(view, piece, edit pieces)
  if drawn.is_complete { Tally.of(drawn.lots.map(lot => lot.line)).lines() } else { none }
}

fn needs_just(view: View, piece: Number, share: [Line]) -> Bool {
  if not share.all(line => offers.can_offer(view, line.number)) { return false }
  needs = load.adapters_for(view, [Line { number: piece, count: 1 }] + share)
  var pieces = Pile.of(share), matched = Matching()
  if needs.total() != pieces.count { return false }
  for need in needs.lines() { _ = matched.supply(view, edit pieces, need) }

  pieces.count == 0
}

pub data Drawn { lots: List<Lot> = [], is_complete: Bool = true }

// Takes the adapters for one piece, as far as the pile has them.
pub fn draw(view: View, piece: Number, edit pieces: Pile) -> Drawn {
  var drawn = Drawn {}, matched = Matching()
  supply_each_need(view, piece, need => {
    lots = matched.supply(view, edit pieces, need)
    var going_on = lots.map(lot => lot.line)
    drawn.lots.append(lots)
    lacking = need.count - going_on.sum(line => line.count)
    if lacking > 0 {
      // Those came from elsewhere, but the pile may have the adapters for some of them.
      going_on.push(Line { ..need, count: min(lacking, pieces.count) })
      drawn.is_complete = false
    }

    going_on
  })

  drawn
}

// Calls `supply` for each adapter that one piece needs. That returns the adapters that go on for
// it, whose own needs are then supplied in turn. This ends, since no part in a catalog needs
// itself.
pub fn supply_each_need(view: View, piece: Number, supply: fn(Line) -> List<Line>) {
  var newest: List<Line> = [Line { number: piece, count: 1 }]
  while not newest.is_empty() {
    needs = load.adapters_for(view, newest).lines()
    newest.clear()
    for need in needs { newest.append(supply(need)) }
  }
}
