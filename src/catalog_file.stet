// Reads a catalog from its text, and refuses one that's ambiguous or contradicts itself. README.md
// describes the format.
import ./catalog { Catalog, Content, Item, Kind, Need, Position, Replacement }
import ./condition { Condition }
import ./names { Count, Name, Number }
import ./one_way

pub data BadCatalog { line: Int, problem: Text }

data Problem { text: Text }

fn problem(text: Str) -> Problem { Problem { text } }

// A line that says something about the item that was declared above it.
data Detail { line: Int, owner: Number, words: List<Str> }

pub fn parse(text: Str) -> Catalog {
  claim if succeeds { one_way.is_kept_by(result) }

  // Every item is declared first, since a detail may name one that comes later.
  var parts = Catalog {}, details = List<Detail>(), latest: Number? = none
  for index, content in text.trim_prefix("\u{feff}").lines() {
    line = index + 1
    words = content.words().list()
    if words.is_empty() or words[0].starts_with("#") { continue }
    if Kind.from_name(words[0]) is some(kind) {
      latest = declare(edit parts, kind, words[1..]) catch e {
        fail BadCatalog { line, problem: e.text }
      }
    } else {
      owner = latest else fail BadCatalog { line, problem: "no item has been declared yet" }
      details.push(Detail { line, owner, words })
    }
  }

  // These are checked against the replacements and the kits' contents, so they go last.
  details.sort_by(detail => detail.words[0] is "needs" | "comes-in")
  for detail in details {
    add_detail(edit parts, detail.owner, detail.words) catch e {
      fail BadCatalog { line: detail.line, problem: e.text }
    }
  }

  parts
}

fn declare(edit parts: Catalog, kind: Kind, words: [Str]) -> Number {
  proved require one_way.is_kept_by(parts)
  claim if succeeds { one_way.is_kept_by(parts) } by {
    one_way.checking_is_enough(old parts, parts, SpecSet())
  }

  [word, _, ..] = words else fail problem("expected a number and a title")
  number = names.number(word) else fail problem("{word} isn't a valid number")
  title = names.title(words[1..]) else fail problem("the title is too long or can't be printed")
  if parts.items.has(number) { fail problem("{number} is declared twice") }
  parts.items[number] = Item(kind, title)
  number
}

fn add_detail(edit parts: Catalog, owner: Number, words: [Str]) {
  proved require one_way.is_kept_by(parts)
  claim if succeeds { one_way.is_kept_by(parts) } by {
    if words[0] is not ("replaced-by" | "swaps-with") {
      one_way.checking_is_enough(old parts, parts, SpecSet())
    }
  }

  kind = parts.item(owner).kind
  match (kind, words) {
    (_, ["only", _, ..]) => {
      only = read_condition(edit parts, words[1..])
      parts.item(owner).only.push(only)
    }
    (:model | :assembly | :part, ["has", name, count, number, ..]) => {
      position = Position {
        name: read_name(name),
        count: read_count(count),
        number: read_number(parts, number, [:assembly, :part]),
        condition: read_condition(edit parts, words[4..]),
      }

      add_position(edit parts, owner, position)
    }
    (:part | :kit, ["discontinued"]) => parts.item(owner).is_discontinued = true
    (:part, ["replaced-by" | "swaps-with", number, ..]) => {
      replacement = Replacement {
        by: read_number(parts, number, [:part]),
        is_one_way: words[0] == "replaced-by",
        condition: read_condition(edit parts, words[2..]),
      }

      add_replacement(edit parts, owner, replacement)
    }
    (:part, ["needs", count, number, ..]) => {
      need = Need {
        count: read_count(count),
        adapter: read_number(parts, number, [:part]),
        condition: read_condition(edit parts, words[3..]),
      }

      add_need(edit parts, owner, need)
    }
    (:part, ["comes-in", number]) => {
      kit = read_number(parts, number, [:kit])
      if parts.count_in_kit(kit, owner) == 0 { fail problem("{kit} doesn't contain {owner}") }
      parts.item(owner).comes_in.push_unique(kit)
    }
    (:kit, ["contains", count, number]) => {
      part = read_number(parts, number, [:part])
      if parts.count_in_kit(owner, part) > 0 { fail problem("{part} is listed twice") }
      parts.item(owner).contents.push(Content { count: read_count(count), part })
    }
    else => fail problem("that isn't a line that this {kind.name} can have")
  }
}

fn add_position(edit parts: Catalog, owner: Number, position: Position) {
  if not parts.item(owner).add_position(position) {
    fail problem("one machine could have two positions called {position.name}")
  }

  inside =
    catalog.reachable(position.number, outer => parts.item(outer).positions.map(it => it.number))
  if inside.has(owner) { fail problem("{owner} would be inside itself") }
}

fn add_replacement(edit parts: Catalog, owner: Number, replacement: Replacement) {
  proved require one_way.is_kept_by(parts)
  claim if succeeds { one_way.is_kept_by(parts) }

  parts.item(owner).replacements.push(replacement)
  if not replacement.is_one_way {
    parts.item(replacement.by).replacements.push(Replacement { ..replacement, by: owner })
  }

  // No detour may undo a one-way replacement. Any new detour goes through the owner.
  reached = parts.successors(owner)
  for older in reached { check_no_way_back(parts, older) }

  proof one_way.checking_is_enough(old parts, parts, SpecSet.of(reached.keys()))
}

fn check_no_way_back(parts: Catalog, older: Number) {
  claim succeeds == one_way.has_no_way_back(parts, older)

  links = parts.item(older).replacements
  for link in links {
    if link.is_one_way and parts.successors(link.by).has(older) {
      fail problem("{link.by} replaces {older} one way, but would lead back to it")
    }
  }
}

fn add_need(edit parts: Catalog, owner: Number, need: Need) {
  parts.item(owner).needs.push(need)
  for adapter in possible_adapters(parts, owner) {
    if catalog.reachable(adapter, part => possible_adapters(parts, part)).has(owner) {
      fail problem("{owner} would need itself")
    }
  }
}

fn possible_adapters(parts: Catalog, part: Number) -> List<Number> {
  parts.item(part).needs.flat_map(need => parts.successors(need.adapter).keys())
}

// ## Words

fn read_name(word: Str) -> Name {
  names.name(word) else fail problem("{word} isn't a valid name")
}

fn read_count(word: Str) -> Count {
  names.count(word) else fail problem("{word} isn't a count from 1 to 10000")
}

fn read_number(parts: Catalog, word: Str, allowed: [Kind]) -> Number {
  number = names.number(word) else fail problem("{word} isn't a valid number")
  kind = parts.kind(number) else fail problem("{number} isn't declared")
  if not allowed.has(kind) { fail problem("the {kind.name} {number} can't be named here") }
  number
}

// Also notes, in the catalog, the upgrades that the condition mentions.
fn read_condition(edit parts: Catalog, words: [Str]) -> Condition {
  var found = Condition {}, has_range = false
  for pair in words.chunks(2) {
    match pair {
      ["serials", range] if not has_range => {
        found = with_range(found, range) else fail problem("{range} isn't a range of serials")
        has_range = true
      }
      ["with", upgrade] => found.required.push(read_name(upgrade))
      ["without", upgrade] => found.excluded.push(read_name(upgrade))
      else => fail problem("expected serials FIRST-LAST once, with UPGRADE or without UPGRADE")
    }
  }

  if not found.overlaps(found) { fail problem("no machine could meet that condition") }
  parts.upgrades.extend(found.required + found.excluded)
  found
}

// Either end of a range may be left open, as in 2000-.
fn with_range(take found: Condition, range: Str) -> Condition? {
  (first, rest) = range.cut('-')
  last = try rest
  if not first.is_empty() { found.first_serial = try names.serial(first) }
  if not last.is_empty() { found.last_serial = try names.serial(last) }
  found
}
