// A unit's path numbers every step from the top of its machine, as in /bail:7/pulsator:1/. Fittings
// are saved under these paths, and an order tells its units apart by them.
import ./names { Name }

pub spec fn inside(outer: [u8], name: Name, index: Int) -> [u8] {
  claim outer.is_prefix_of(result) and outer.size < result.size and result.last() == '/'

  outer + name.bytes + [':'] + signed_decimal(index) + ['/']
}

// Nothing is inside two units that are side by side, such as bail:1 and bail:11.
pub proof fn siblings_share_nothing(outer: [u8], a: Name, i: Int, b: Name, j: Int, path: [u8]) {
  require inside(outer, a, i).is_prefix_of(path), inside(outer, b, j).is_prefix_of(path)
  claim a == b and i == j

  prove not a.bytes.has(':') and not b.bytes.has(':')
  prove (outer + a.bytes + [':']).is_prefix_of(path) by {
    prefix_on(outer + a.bytes + [':'], inside(outer, a, i), path)
  }

  prove (outer + b.bytes + [':']).is_prefix_of(path) by {
    prefix_on(outer + b.bytes + [':'], inside(outer, b, j), path)
  }

  same_field(outer, a.bytes, b.bytes, ':', path)
  prove not signed_decimal(i).has('/') and not signed_decimal(j).has('/')
  same_field(outer + a.bytes + [':'], signed_decimal(i), signed_decimal(j), '/', path)
  distinct_ints_print_differently(i, j)
}

proof fn same_field(before: [u8], a: [u8], b: [u8], end: u8, path: [u8]) {
  require not a.has(end), not b.has(end)
  require (before + a + [end]).is_prefix_of(path), (before + b + [end]).is_prefix_of(path)
  claim a == b

  prove path[before.size + a.size] == end and path[before.size + b.size] == end
  prove every k in 0..a.size { path[before.size + k] == a[k] }
  prove every k in 0..b.size { path[before.size + k] == b[k] }
  prove a.size == b.size
}
