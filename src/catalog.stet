// The maker's catalog. catalog_file.stet reads it, and checks that every number in it is declared.
import ./condition { Build, Condition }
import ./names { Count, Name, Number, Title }

pub type Kind =
  | model     // a whole machine
  | assembly  // a group of positions that isn't sold as one piece
  | part      // something that's sold and fitted, which may have positions of its own
  | kit       // a box of parts that's sold under one number

// A named place in an item, and what the maker puts there.
pub data Position { name: Name, count: Count, number: Number, condition: Condition }

// Says that the part `by` may take another's place. Parts that swap have one in each direction.
pub data Replacement { by: Number, is_one_way: Bool, condition: Condition }

// An adapter that each one of a part needs.
pub data Need { count: Count, adapter: Number, condition: Condition }

pub data Content { count: Count, part: Number }

pub type Item {
  pub kind: Kind,
  pub title: Title,
  pub only: List<Condition> = [],  // If there are any, a machine has to meet one of them.
  pub readonly positions: List<Position> = [],
  pub is_discontinued: Bool = false,
  pub replacements: List<Replacement> = [],
  pub needs: List<Need> = [],
  pub comes_in: List<Number> = [],   // the kits that may be brought for this part's sake
  pub contents: List<Content> = [],  // of a kit
}
  // No machine has two of these positions with one name, so two units never share a path.
  claim every i in 0..@positions.size {
    every j in 0..i { never_clash(@positions[i], @positions[j]) }
  }

spec fn never_clash(a: Position, b: Position) -> Bool {
  a.name != b.name
    or every build: Build { not (a.condition.holds(build) and b.condition.holds(build)) }
}

pub fn Item.new(kind: Kind, title: Title) -> Item { Item { kind, title } }

// Returns false if one machine could then have two positions with one name.
pub fn Item.add_position(edit self, position: Position) -> Bool {
  for other in @positions {
    if other.name == position.name and other.condition.overlaps(position.condition) { return false }
  }

  @positions.push(position)
  true
}

pub data Catalog {
  items: Map<Number, Item> = Map(),
  upgrades: Set<Name> = Set(),  // all that any condition mentions
}

pub fn Catalog.item(self, number: Number) -> edit Item {
  @items.get(number) else panic("numbers are checked against the catalog as they come in")
}

pub fn Catalog.kind(self, number: Number) -> Kind? { @items.get(number)?.kind }

pub fn Catalog.is_sold(self, number: Number) -> Bool { @kind(number) is some(:part | :kit) }

pub fn Catalog.describe(self, number: Number) -> Text { "{number} {@item(number).title}" }

pub fn Catalog.count_in_kit(self, kit: Number, part: Number) -> Int {
  @item(kit).contents.first_where(content => content.part == part)?.count else 0
}

// ## Replacements on any machine

pub spec fn Catalog.links(self, older: Number, newer: Number) -> Bool {
  @items.get(older) is some(item) and any link in item.replacements { link.by == newer }
}

// No replacement leads out of this group.
pub spec fn Catalog.is_closed(self, group: SpecSet<Number>) -> Bool {
  every older: Number {
    every newer: Number {
      if group.has(older) and @links(older, newer) { group.has(newer) }
    }
  }
}

// Replacements lead from `older` to `newer`, in any number of steps, including none.
pub spec fn Catalog.leads_to(self, older: Number, newer: Number) -> Bool {
  every group: SpecSet<Number> {
    if @is_closed(group) and group.has(older) { group.has(newer) }
  }
}

// A part, and all that could take its place on any machine.
pub fn Catalog.successors(self, start: Number) -> Set<Number> {
  claim every number: Number { result.has(number) == @leads_to(start, number) }
  claim @is_closed(SpecSet.of(result.keys()))

  var seen = Set<Number>(), pending: List<Number> = [start]
  while pending.pop() is some(older) {
    invariant every number: Number {
      if seen.has(number) or pending.has(number) { @leads_to(start, number) }
    }

    invariant seen.has(start) or pending.has(start)
    invariant every done in seen {
      every newer: Number {
        if @links(done, newer) { seen.has(newer) or pending.has(newer) }
      }
    }

    if seen.add(older) { pending.append(@item(older).replacements.map(it => it.by)) }
  }

  prove @is_closed(SpecSet.of(seen.keys())) and SpecSet.of(seen.keys()).has(start)
  seen
}

// All that `next` leads to in any number of steps, including none.
pub fn reachable(start: Number, next: fn(Number) -> List<Number>) -> Set<Number> {
  var seen = Set<Number>(), pending: List<Number> = [start]
  while pending.pop() is some(number) {
    if seen.add(number) { pending.append(next(number)) }
  }

  seen
}

// The catalog as it applies to one machine.
pub data View { catalog: read Catalog, build: Build }

// The machine meets one of the item's `only` lines in full, or there are none.
pub spec fn View.allows(self, number: Number) -> Bool {
  @catalog.items.get(number) is some(item)
    and (item.only.size == 0 or any condition in item.only { condition.holds(@build) })
}

// The machine meets the condition of this `has` line, and the item that it's under is allowed.
pub spec fn View.has_position(self, number: Number, position: Position) -> Bool {
  @catalog.items.get(number) is some(item)
    and item.positions.has(position)
    and position.condition.holds(@build)
    and @allows(number)
}

// The machine meets the condition of this `needs` line.
pub spec fn View.has_need(self, number: Number, need: Need) -> Bool {
  @catalog.items.get(number) is some(item) and item.needs.has(need) and need.condition.holds(@build)
}

pub fn View.suits(self, number: Number) -> Bool {
  claim result == @allows(number)

  item = @catalog.items.get(number) else return false
  item.only.is_empty() or item.only.any(condition => condition.holds(@build))
}

// An item that isn't for this machine has no positions, so nothing inside it is offered.
pub fn View.positions(self, number: Number) -> List<Position> {
  claim result
    == (@catalog.items.get(number)?.positions else []).filter(it => @has_position(number, it))

  // **Serial ranges.** A position outside the range of its `has` line is left out.
  claim every position in result {
    position.condition.first_serial <= @build.serial <= position.condition.last_serial
  }

  if not @suits(number) { return [] }
  @catalog.item(number).positions.filter(position => position.condition.holds(@build))
}

// Unlike `positions`, this doesn't copy the others.
pub fn View.position(self, number: Number, name: Str) -> Position? {
  claim result
    == (@catalog.items.get(number)?.positions else [])
      .filter(it => @has_position(number, it))
      .first_where(it => it.name == name)

  if not @suits(number) { return none }
  @catalog.item(number).positions.first_where(it => it.name == name and it.condition.holds(@build))
}

pub fn View.needs(self, number: Number) -> List<Need> {
  // Two lines that are alike both count.
  claim @catalog.items.get(number) is some(item)
    and result == item.needs.filter(need => @has_need(number, need))

  @catalog.item(number).needs.filter(need => need.condition.holds(@build))
}
