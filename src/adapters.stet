// Which of the adapters that she has go on with a piece, on the machine as it is now.
import ./catalog { View }
import ./load
import ./matching { Matching }
import ./names { Number }
import ./offers
import ./tally { Line, Tally }

// Those of a share's adapters that its piece needs, or none if it needs one that isn't there.
pub fn needed_from(view: View, piece: Number, share: [Line]) -> List<Line>? {
  if not offers.can_offer(view, piece) { return none }

  // There may be another way to fit it with some of these, but she goes by her list.
  if needs_just(view, piece, share) { return copy share }

  var pile = Tally.of(share), matched = Matching(), found = Tally()
  var newest: List<Line> = [Line { number: piece, count: 1 }]

  // An adapter may need others. This ends, since no part in a catalog needs itself.
  while not newest.is_empty() {
    needs = load.adapters_for(view, newest)
    newest = needs.lines().flat_map(need => matched.supply(view, edit pile, need))
    if newest.sum(line => line.count) < needs.total() { return none }
    found.add_lines(newest)
  }

  found.lines()
}

fn needs_just(view: View, piece: Number, share: [Line]) -> Bool {
  if not share.all(line => offers.can_offer(view, line.number)) { return false }
  needs = load.adapters_for(view, [Line { number: piece, count: 1 }] + share)
  var pile = Tally.of(share), matched = Matching()
  if needs.total() != pile.total() { return false }
  for need in needs.lines() { _ = matched.supply(view, edit pile, need) }

  pile.total() == 0
}
