// What the tests of several modules share.
import random
import ./catalog { Catalog }
import ./catalog_file
import ./machine { Machine, Unit }
import ./place { Place }
import ./stock { Stock }
import ./tally { Line, Tally }
import ./walk { Walk }

pub const example_catalog: [u8] = embed "../example/catalog.txt"

pub fn pick<T: Copy>(edit rng: random.Rng, choices: [T]) -> T {
  copy choices[rng.below(choices.size)]
}

// The catalog's lines may be separated by semicolons.
pub fn catalog_of(lines: Str) -> Catalog { catalog_file.parse(lines.replace(";", "\n")) }

// ## Counts, written as "2 A, 1 B"

pub fn tally_of(text: Str) -> Tally {
  var counts = Tally()
  for entry in text.split(',') {
    [count, number] = entry.words().list() else panic("a bad entry")
    counts.add(number, count.to_int() else panic("a bad count"))
  }

  counts
}

pub fn stock_of(text: Str) -> Stock {
  var shelves = Stock()
  for line in tally_of(text).lines() { shelves.set(line.number, line.count) }

  shelves
}

pub fn text_of(lines: [Line]) -> Text { lines.map(it => "{it.count} {it.number}").join(", ") }

// ## Places

pub fn at(word: Str) -> Place { Place {}.follow(place.parse(word) else panic("a bad place")) }

// There are none if the machine lacks the place.
pub fn units_at(parts: Catalog, installed: Machine, target: Place) -> List<Unit> {
  var walker = Walk(parts, installed)
  walker.units_at(target) catch :no_place { [] }
}

// The paths that a place names, if all of its steps are numbered.
pub fn paths_at(word: Str) -> List<Text> {
  var paths: List<Text> = ["/"]
  for step in at(word).steps {
    span = step.span else panic("a step with no number")
    paths = paths.flat_map(outer => {
      List.filled_by(span.last - span.first + 1, i => "{outer}{step.position}:{span.first + i}/")
    })
  }

  paths
}
