// What a job took off the shelf, and what's left of that once some of its pieces have been used.
import ./catalog { Catalog, View }
import ./load { Load }
import ./names { Number, Title }
import ./tally { Line, Quantity, Tally }

// `contents` is what each one held when it was taken, whatever the catalog says now.
pub data Kit { number: Number, count: Quantity, contents: Tally }

// Its kits are opened in this order.
pub data Van { loose: Tally, kits: List<Kit> }

// How many of a part there are, loose or in a kit.
pub spec fn Van.pieces(self, part: Number) -> Int { @loose.get(part) + boxed(@kits, part) }

spec fn boxed(kits: [Kit], part: Number) -> Int {
  kits.sum(kit => kit.count * kit.contents.get(part))
}

// How many the shelf would gain under this number.
pub spec fn Van.items(self, number: Number) -> Int {
  @loose.get(number) + @kits.sum(kit => if kit.number == number { kit.count } else { 0 })
}

pub fn Van.of(view: View, packed: Load) -> Van {
  claim every number: Number {
    result.items(number) == packed.kits.get(number) + packed.loose.get(number)
  }

  kits = tally.in_order(packed.kits.lines()).map(Line { number, count } => {
    Kit { number, count, contents: load.unpack(view, [Line { number, count: 1 }]) }
  })

  Van { loose: packed.loose, kits }
}

// Those of all the numbers that could come back.
pub fn Van.titles(self, parts: Catalog) -> Map<Number, Title> {
  lines = @lines() + @kits.flat_map(kit => kit.contents.lines())
  Map.of(lines, line => (line.number, parts.item(line.number).title))
}

pub fn Van.lines(self) -> List<Line> {
  claim every number: Number { tally.count_of(result, number) == @items(number) }

  kits = @kits.map(kit => Line { number: kit.number, count: kit.count })
  tally.in_order(@loose.lines() + kits.filter(line => line.count > 0))
}

pub fn Van.unpacked(self) -> Tally {
  claim every part: Number { result.get(part) == @pieces(part) }

  var counts = copy @loose
  for kit in @kits { counts.add_lines(kit.contents.times(kit.count).lines()) }

  counts
}

// Loose pieces are used first. An unopened kit stays whole, and an opened one's other pieces come
// loose.
pub fn Van.without(self, used: Tally) -> Van {
  claim every part: Number {
    result.pieces(part) == max(@pieces(part) - used.get(part), 0)
  }

  var left = Van { loose: @loose.beyond(used), kits: [] }
  var owed = used.beyond(@loose)
  for done, kit in @kits {
    invariant every part: Number {
      left.pieces(part) - owed.get(part)
          == @loose.get(part) + boxed(@kits[..done], part) - used.get(part)
        and left.pieces(part) >= 0
        and (owed.get(part) == 0 or left.pieces(part) == 0)
    }

    opened = min(kit.count, kit.enough_for(owed))
    pieces = kit.contents.times(opened)
    left.loose.add_lines(pieces.beyond(owed).lines())
    left.kits.push(Kit { ..kit, count: kit.count - opened })
    owed = owed.beyond(pieces)
  }

  left
}

// How many have to be opened before the next would hold none of the pieces that are owed.
fn Kit.enough_for(self, owed: Tally) -> Quantity {
  claim every part: Number {
    @contents.get(part) == 0 or result * @contents.get(part) >= owed.get(part)
  }

  @contents.lines().map(piece => owed.get(piece.number).ceil_div(piece.count)).max() else 0
}
