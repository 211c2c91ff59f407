// How many there are of each number.
import server/store
import ./names { Number }

pub type Quantity = Int where it >= 0

pub data Line { number: Number, count: Quantity }

pub spec fn count_of(lines: [Line], number: Number) -> Int {
  lines.sum(line => if line.number == number { line.count } else { 0 })
}

pub fn in_order(lines: [Line]) -> List<Line> { lines.sorted_by(line => line.number[..]) }

pub type Tally { counts: Map<Number, Quantity> = Map() }

pub Tally is store.Row

pub fn Tally.new() -> Tally {
  claim every number: Number { result.get(number) == 0 }

  Tally {}
}

pub fn Tally.of(lines: [Line]) -> Tally {
  claim every number: Number { result.get(number) == count_of(lines, number) }

  var counts = Tally()
  counts.add_lines(lines)
  counts
}

pub fn Tally.get(self, number: Number) -> Quantity { @counts.get(number) else 0 }

// A negative count takes some away.
pub fn Tally.add(edit self, number: Number, count: Int) {
  claim every other: Number {
    @get(other) == (old self).get(other) + if other == number { count } else { 0 }
  }

  @counts[number] = @get(number) + count
}

pub fn Tally.add_lines(edit self, lines: [Line]) {
  claim every number: Number {
    @get(number) == (old self).get(number) + count_of(lines, number)
  }

  for line in lines { @add(line.number, line.count) }
}

pub fn Tally.times(self, factor: Quantity) -> Tally {
  claim every number: Number { result.get(number) == factor * @get(number) }

  var counts = Map<Number, Quantity>()
  for number, count in @counts { counts[number] = factor * count }

  Tally { counts }
}

// One line for each number whose count isn't 0, in the order that they were first added.
pub fn Tally.lines(self) -> List<Line> {
  claim every line in result { line.count != 0 and line.count == @get(line.number) }
  claim every i in 0..result.size {
    every j in 0..i { result[i].number != result[j].number }
  }

  claim every number: Number {
    @get(number) == 0 or any line in result { line.number == number }
  }

  claim every number: Number { count_of(result, number) == @get(number) }

  @counts.map((number, count) => Line { number, count }).filter(line => line.count != 0)
}

pub fn Tally.total(self) -> Int { @counts.values().sum() }

// What this has more of than `other`, and by how many.
pub fn Tally.beyond(self, other: Tally) -> Tally {
  claim every number: Number {
    result.get(number) == max(@get(number) - other.get(number), 0)
  }

  var counts = Map<Number, Quantity>()
  for number, count in @counts {
    if count > other.get(number) { counts[number] = count - other.get(number) }
  }

  Tally { counts }
}
