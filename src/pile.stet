// Pieces to draw on, of which those that were put on last go first.
import ./names { Number }
import ./tally { Line, Quantity }

// `holder` is the index of the job's unit that was waiting for these, if one was.
pub data Lot { line: Line, holder: Int? }

// Lots that were put on together have the same height.
data Layer { lot: Lot, height: Int }

// Each number that may be called for has a stack, with no empty lots.
pub type Pile {
  stacks: Map<Number, List<Layer>> = Map(),
  height: Int = 0,
  pub readonly count: Quantity = 0,
}

pub fn Pile.of(lines: [Line]) -> Pile {
  var pile = Pile {}
  pile.put(lines)
  pile
}

// Puts each line under its own number.
pub fn Pile.put(edit self, lines: [Line], holder: Int? = none) {
  @height += 1
  for line in lines { @put_under(line.number, Lot { line, holder }) }
}

// These pieces will be drawn when `wanted` is called for, whatever their own number is.
pub fn Pile.put_under(edit self, wanted: Number, take lot: Lot) {
  if lot.line.count == 0 { return }
  @count += lot.line.count
  @stacks.get_or_insert(wanted, []).push(Layer { lot, height: @height })
}

// The one of these that's nearest the top, or the first of several that are.
pub fn Pile.uppermost(self, numbers: [Number]) -> Number? {
  found = numbers.filter_map(number => (copy number, try @stacks.get(number)?.last()?.height))
  found.max_by(((_, height)) => height)?.0
}

// Takes up to `most` from a number's top lot.
pub fn Pile.draw(edit self, number: Number, most: Quantity) -> Lot? {
  edit stack = try @stacks.get(number)
  edit top = (try stack.last()).lot
  drawn = Lot { ..top, line: Line { ..top.line, count: min(most, top.line.count) } }
  top.line.count -= drawn.line.count
  @count -= drawn.line.count
  if top.line.count == 0 { _ = stack.pop() }
  drawn
}

// Takes up to `most` from as many of a number's lots as that needs.
pub fn Pile.draw_up_to(edit self, number: Number, most: Quantity) -> List<Line> {
  var drawn = List<Line>(), lacking = most
  while lacking > 0 {
    lot = @draw(number, lacking) else break
    lacking -= lot.line.count
    drawn.push(lot.line)
  }

  drawn
}
