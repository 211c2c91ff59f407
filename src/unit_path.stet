// A unit's path numbers every step from the top of its machine, as in /bail:7/pulsator:1/. Fittings
// are saved under these paths, and an order tells its units apart by them.
import ./names { Count, Name, Number }

pub spec fn inside(outer: [u8], name: Name, index: Int) -> [u8] {
  claim outer.is_prefix_of(result) and outer.size < result.size and result.last() == '/'

  outer + name.bytes + [':'] + signed_decimal(index) + ['/']
}

// Names some of the units around one unit. Each of their paths is the start of its own, so the size
// is enough: around /pump:1/valve:1/seat:1/, 8 stands for /pump:1/.
pub type PathSizes = List<Int>

// A unit that's directly inside another.
pub data Inner { name: Str, index: Int, path: Text }

// The unit in `outer` that `goal` is, or is inside.
pub fn next_toward(outer: Str, goal: Str) -> Inner? {
  claim if result is some(next) { outer.size < next.path.size <= goal.size }
  claim every name: Name {
    every index: Count {
      inside(outer.bytes, name, index).is_prefix_of(goal.bytes)
        == (result is some(next) and next.name == name and next.index == index)
    }
  }

  claim every name: Name {
    if result is some(next) and next.name == name {
      next.path.bytes == inside(outer.bytes, name, next.index)
    }
  }

  (name, rest) = (try goal.strip_prefix(outer)).cut(':')
  index = try (try rest).cut('/').0.to_int()
  path = "{outer}{name}:{index}/"
  if goal.starts_with(path) { Inner { name, index, path } } else { none }
}

// None of the units with these paths is inside another.
pub spec fn are_flat(pieces: Map<Text, Number>) -> Bool {
  every outer, _ in pieces {
    every path, _ in pieces {
      path == outer or not (outer.ends_with("/") and path.starts_with(outer))
    }
  }
}

// The size of the shortest outer path that `path` begins with, if there is one.
pub fn end_of_outer(path: Str, outer_paths: Set<Text>) -> Int? {
  claim (result is not none)
    == any outer in outer_paths { outer.ends_with("/") and path.starts_with(outer) }

  claim if result is some(end) {
    1 <= end <= path.size and path[end - 1] == '/' and outer_paths.has(path[..end])
  }

  claim every outer in outer_paths {
    if outer.ends_with("/") and path.starts_with(outer) {
      result is some(end) and end <= outer.size
    }
  }

  for end in 1..=path.size {
    if path[end - 1] == '/' and outer_paths.has(path[..end]) { return end }
  }

  none
}

// Positions go in alphabetical order and then by number, and a unit comes before what's inside it.
pub fn comes_before(a: Str, b: Str) -> Bool {
  same = a.common_prefix(b)
  if same.size == min(a.size, b.size) { return a.size < b.size }
  start = same.cut_last('/').0.size + 1
  first_step(a[start..]) < first_step(b[start..])
}

// The path of the unit that this one is in, and its position and index there.
pub fn split_last(path: Str) -> (Str, Str, Int)? {
  (before, step) = path.trim_suffix("/").cut_last('/')
  (name, index) = first_step(try step)
  (path[..before.size + 1], name, index)
}

// The position and the index that steps such as bail:7/pulsator:1/ begin with.
fn first_step(steps: Str) -> (Str, Int) {
  (name, rest) = steps.cut('/').0.cut(':')
  (name, rest?.to_int() else panic("a unit's path numbers every step"))
}

// Nothing is inside two units that are side by side, such as bail:1 and bail:11.
pub proof fn siblings_share_nothing(outer: [u8], a: Name, i: Int, b: Name, j: Int, path: [u8]) {
  require inside(outer, a, i).is_prefix_of(path), inside(outer, b, j).is_prefix_of(path)
  claim a == b and i == j

  // A name ends at the first colon and an index at the first slash, so a path reads only one way.
  prove not a.bytes.has(':') and not signed_decimal(i).has('/')
}
