// What's on the depot's shelves.
import server/store
import ./names { Number }
import ./refusal { Refusal }
import ./tally { Line }

pub const max_level = 1_000_000_000
pub type Level = Int where 0 <= it <= max_level

pub type Stock { levels: store.Table<Number, Level> = store.Table() }

pub Stock is store.Tables

pub fn Stock.new() -> Stock { Stock {} }

pub fn parse_level(word: Str) -> Level? { Level.of(try word.parse_digits(10)) }

pub fn Stock.level(self, number: Number) -> Level { @levels.get(number) else 0 }

pub fn Stock.set(edit self, number: Number, level: Level) {
  claim every other: Number {
    @level(other) == if other == number { level } else { (old self).level(other) }
  }

  @levels.put(number, level)
}

pub fn Stock.receive(edit self, number: Number, count: Level) {
  claim @level(number) == old @level(number) + if succeeds { count } else { 0 }

  @set(number, Level.of(@level(number) + count) else fail Refusal.full)
}

// If this fails, discard the Stock, since the earlier lines have been put back.
pub fn Stock.put_back(edit self, lines: [Line]) {
  claim if succeeds {
    every number: Number {
      @level(number) == (old self).level(number) + tally.count_of(lines, number)
    }
  }

  claim if every number: Number {
    (old self).level(number) + tally.count_of(lines, number) <= max_level
  } {
    succeeds
  }

  for line in lines {
    @receive(line.number, Level.of(line.count) else fail Refusal.full)
  }
}

// If this fails, discard the Stock, since the earlier lines have been taken.
pub fn Stock.take_out(edit self, lines: [Line]) {
  // **Stock.** Exactly these pieces go. A Level can't be negative, so they were all there.
  claim if succeeds {
    every number: Number {
      @level(number) + tally.count_of(lines, number) == (old self).level(number)
    }
  }

  claim if every number: Number { tally.count_of(lines, number) <= (old self).level(number) } {
    succeeds
  }

  for line in lines {
    @set(line.number, Level.of(@level(line.number) - line.count) else fail Refusal.stale)
  }
}
