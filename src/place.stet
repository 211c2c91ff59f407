// How a technician points into a machine. bail:7/pulsator is the seventh bail's pulsator,
// bail:1-10/pulsator is ten of them, and bail/pulsator is all of them.
import ./names { Count, Name }
import ./refusal { Refusal }

const max_depth = 32

pub data Span { first: Count, last: Count } where first <= last

// With no span, a step takes all that the position holds.
pub data Step { position: Name, span: Span? = none }

// The steps from the top of the machine.
pub data Place { steps: List<Step> = [] }

// A place as it was typed. It starts from the open assembly, unless it began with a slash.
pub data Directions { is_from_top: Bool = false, steps: List<Step> = [] }

pub fn parse(word: Str) -> Directions? {
  if word == "." { return Directions {} }
  var directions = Directions { is_from_top: word.starts_with("/") }
  if word == "/" { return directions }
  for step in word.trim_prefix("/").split('/') { directions.steps.push(try parse_step(step)) }

  directions
}

fn parse_step(text: Str) -> Step? {
  (name, rest) = text.cut(':')
  position = try names.name(name)
  range = rest else return Step { position }
  (from, to) = range.cut('-')
  first = try names.count(from)
  last = try names.count(to else from)
  if first <= last { Step { position, span: Span { first, last } } } else { none }
}

// The way to one unit. unit_path.stet describes its path.
pub fn of_path(path: Str) -> Directions {
  parse(if path == "/" { path } else { path.trim_suffix("/") }) else panic("not a unit's path")
}

pub fn Place.follow(self, directions: Directions) -> Place {
  steps = if directions.is_from_top { directions.steps } else { @steps + directions.steps }
  if steps.size > max_depth { fail Refusal.too_large }
  Place { steps }
}

pub fn Place.parent(self) -> Place? {
  if @steps.is_empty() { none } else { Place { steps: copy @steps[..@steps.size - 1] } }
}

// Whether the unit with this path is at this place or inside it, even if it's no longer there.
pub fn Place.holds(self, path: Str) -> Bool {
  if @steps.is_empty() { return true }
  way = of_path(path).steps
  @steps.size <= way.size and every at, step in @steps { step.includes(way[at]) }
}

fn Step.includes(self, other: Step) -> Bool {
  if @position != other.position { return false }
  span = @span else return true
  other.span is some(inner) and span.first <= inner.first and inner.last <= span.last
}

pub fn Place.text(self) -> Text { "/" + @steps.map(step => step.text()).join("/") }

fn Step.text(self) -> Text {
  Span { first, last } = @span else return @position
  if first == last { "{@position}:{first}" } else { "{@position}:{first}-{last}" }
}

test "a place reads back as it was written" {
  word = each("/", "/bail", "/bail:7/pulsator", "/bail:1-10/cluster/cup:4")
  expect parse(word) is some(directions) and Place {}.follow(directions).text() == word
}

expect parse(each("//", "bail/", "bail:", "bail:0", "bail:3-2", "bail:1-", "..")) is none

test "a place holds the units at it and inside it" {
  bails = Place {}.follow(parse("bail:2-3/cup") else panic("a bad place"))
  expect bails.holds(each("/bail:2/cup:4/", "/bail:3/cup:1/liner:1/"))
  expect not bails.holds(
    each("/", "/bail:2/", "/bail:1/cup:1/", "/bail:23/cup:1/", "/bail:2/cups:1/")
  )
}

test "a place may have exactly 32 steps, counting those of the open assembly" {
  step = Step { position: "a" }
  open = Place { steps: List.filled(31, step) }
  expect open.follow(Directions { steps: [step] }).steps.size == 32
  expect open.follow(Directions { steps: [step, step] }) fails :too_large
}
