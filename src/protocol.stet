// Parses a line into a request.
import ./names { Name, Title }
import ./refusal { Refusal }

pub table Verb | arguments: Str | purpose: Str {
  login        | "token"        | "sign in, which has to come first"
  farms        | "[words]"      | "list the farms, or search them"
  newfarm      | "farm title"   | "record a farm"
  help         | ""             | "show this"
  quit         | ""             | "hang up"
}

pub type Request =
  | login(token: Text)
  | farms(search: Text)
  | new_farm(farm: Name, title: Title)
  | help
  | quit

pub fn parse(line: [u8]) -> Request {
  text = line.utf8() else fail Refusal.unknown
  words = text.words().list()
  first = words.first() else fail Refusal.unknown
  verb = Verb.from_name(first.lower_ascii()) else fail Refusal.unknown
  parse_arguments(verb, words[1..]) else fail Refusal.usage
}

fn parse_arguments(verb: Verb, words: [Str]) -> Request? {
  match (verb, words) {
    (:login, [token]) => :login(token)
    (:farms, _) => :farms(words.join(" "))
    (:newfarm, [farm, ..]) => :new_farm(try names.name(farm), try names.title(words[1..]))
    (:help, []) => :help
    (:quit, []) => :quit
    else => none
  }
}

pub fn help() -> List<Text> {
  Verb.all.map(verb => "{verb.name.upper_ascii()} {verb.arguments}".pad_end(30) + verb.purpose)
}
