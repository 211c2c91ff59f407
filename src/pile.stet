// Pieces to draw on, of which those that were put on last go first.
import ./names { Number }
import ./tally { Line, Quantity }

// `holder` is the index of the job's unit that was waiting for these, if one was.
pub data Lot { line: Line, holder: Int? }

// Lots that were put on together have the same height.
data Layer { lot: Lot, height: Int }

// Each number has a stack, with no empty lots.
pub type Pile {
  stacks: Map<Number, List<Layer>> = Map(),
  height: Int = 0,
  pub readonly count: Quantity = 0,
}

pub fn Pile.of(lines: [Line]) -> Pile {
  var pile = Pile {}
  pile.put(lines)
  pile
}

pub fn Pile.put(edit self, lines: [Line], holder: Int? = none) {
  @height += 1
  for line in lines {
    if line.count == 0 { continue }
    @count += line.count
    @stacks.get_or_insert(line.number, [])
      .push(Layer { lot: Lot { line, holder }, height: @height })
  }
}

// The one of these that's nearest the top, or the first of several that are.
pub fn Pile.uppermost(self, numbers: [Number]) -> Number? {
  found = numbers.filter_map(number => (copy number, try @stacks.get(number)?.last()?.height))
  found.max_by(((_, height)) => height)?.0
}

// Takes up to `most` from a number's top lot.
pub fn Pile.draw(edit self, number: Number, most: Quantity) -> Lot? {
  edit stack = try @stacks.get(number)
  edit top = (try stack.last()).lot
  drawn = Lot { ..top, line: Line { number, count: min(most, top.line.count) } }
  top.line.count -= drawn.line.count
  @count -= drawn.line.count
  if top.line.count == 0 { _ = stack.pop() }
  drawn
}
