import random
import ./helpers { paths_at }

fn grouped(units: [(Number, Str)]) -> List<Text> {
  group(units).map(it => "{it.count} {it.number} {it.place}")
}

test "neighbors share a place, unless there's a gap or they have different numbers" {
  expect grouped([("A", "/p:9/"), ("A", "/p:10/"), ("A", "/p:12/"), ("B", "/p:13/")])
    == ["2 A /p:9-10", "1 A /p:12", "1 B /p:13"]
  expect grouped([("A", "/p:1/q:1/"), ("A", "/p:1/r:1/"), ("A", "/p:2/q:1/"), ("A", "/q:3/")])
    == ["2 A /p:1-2/q:1", "1 A /p:1/r:1", "1 A /q:3"]
  expect grouped([("A", "/")]) == ["1 A /"]
}

test "the places name each unit once, under its own number, and no others" (seed: u64) {
  var rng = random.new(seed)
  places = ["/p:9-11", "/p:9-11/p:1-3", "/p:9-11/q:1-2/p:1-3", "/q:1-3/q:1-2"]
  var paths = places.flat_map(word => paths_at(word))
  paths.sort_with((a, b) => unit_path.comes_before(a, b))
  rarity = 2 + rng.below(20)
  var units = List<(Number, Str)>()
  for path in paths {
    if rng.below(rarity) > 0 {
      units.push((if rng.below(rarity) > 0 { "A" } else { "B" }, path))
    }
  }

  groups = group(units)
  expect groups.all(it => it.count == paths_at(it.place).size)
  expect groups.flat_map(it => paths_at(it.place).map(path => "{it.number}{path}")).sorted()
    == units.map(((number, path)) => "{number}{path}").sorted()
}
