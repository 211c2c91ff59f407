// The names and numbers that people type. Each one's form is part of its type, so it's checked
// once, where it comes in.

// Names a farm, a machine, a position or an upgrade.
pub type Name = Text where is_name(it)

// The farm, and then the machine's name on it.
pub type MachineKey = (Name, Name)

// What the maker's catalog calls a model, an assembly, a part or a kit, such as PU-100.
pub type Number = Text where is_number(it)

pub const max_serial = 999_999_999_999
pub type Serial = Int where 0 <= it <= max_serial

// How many of something one line of the catalog calls for.
pub type Count = Int where 1 <= it <= 10_000

// What people call a farm or a part.
pub type Title = Text where is_title(it)

fn is_name(text: Str) -> Bool {
  1 <= text.size <= 40 and text.bytes.all(c => c is 'a'..='z' | '0'..='9' | '-')
}

fn is_number(text: Str) -> Bool {
  1 <= text.size <= 40 and text.bytes.all(c => c is 'A'..='Z' | '0'..='9' | '-' | '.')
}

fn is_title(text: Str) -> Bool {
  1 <= text.size <= 200 and not text.char_list().any(c => c.is_unsafe_to_print())
}

pub fn name(word: Str) -> Name? { Name.of(word.lower_ascii()) }

pub fn number(word: Str) -> Number? { Number.of(word.upper_ascii()) }

pub fn serial(word: Str) -> Serial? { Serial.of(try word.parse_digits(10)) }

pub fn count(word: Str) -> Count? { Count.of(try word.parse_digits(10)) }

pub fn title(words: [Str]) -> Title? { Title.of(words.join(" ")) }

expect name("Totara-2") == "totara-2"
expect name(each("", "a/b", "a:1", "tōtara")) is none
expect title(["Tōtara", "Flats"]) == "Tōtara Flats"
expect title(["\u{1b}[2J"]) is none
