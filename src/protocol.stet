// Parses a line into a request.
import ./names { Name, Number, Serial, Title }
import ./place { Directions }
import ./refusal { Refusal }
import ./stock { Level }

pub table Verb | arguments: Str         | purpose: Str {
  login        | "token"                | "sign in, which has to come first"
  farms        | "[words]"              | "list the farms, or search them"
  newfarm      | "farm title"           | "record a farm"
  farm         | "farm"                 | "choose a farm, and list its machines"
  install      | "machine model serial" | "record a machine on this farm"
  retire       | "machine"              | "delete a machine and all that's recorded of it"
  machine      | "machine"              | "choose a machine"
  serial       | "serial"               | "correct this machine's serial number"
  upgrade      | "upgrade"              | "record an upgrade of this machine"
  downgrade    | "upgrade"              | "take an upgrade off its record"
  list         | "[place]"              | "show what's inside a place"
  open         | "place"                | "descend to a place, such as bail:7/pulsator"
  up           | ""                     | "go back up one level"
  find         | "[place]"              | "show what may be fitted at a place"
  order        | ""                     | "begin an order, or show the open one"
  add          | "place"                | "order replacements for all that's at a place"
  drop         | "place"                | "take a place off the order"
  pack         | ""                     | "make a packing list from current stock"
  take         | ""                     | "take that list off the shelf, and start a job"
  cancel       | ""                     | "end the order, and take nothing"
  fit          | "place number"         | "record that a part has been fitted at a place"
  unfit        | "place"                | "take back the latest FIT of each unit at a place"
  jobs         | ""                     | "list the open jobs"
  job          | "job"                  | "show what goes where, what's short and what's in the van"
  done         | "job [place]"          | "record the job's pieces at a place, read from the top"
  return       | "job"                  | "put what's unused back on the shelf, and end the job"
  stock        | "number"               | "show how many are on the shelf"
  receive      | "number quantity"      | "add a delivery or a return to the shelf"
  count        | "number quantity"      | "set how many there are, after a stocktake"
  help         | ""                     | "show this"
  quit         | ""                     | "hang up"
}

pub type Request =
  | login(token: Text)
  | farms(search: Text)
  | new_farm(farm: Name, title: Title)
  | farm(Name)
  | install(machine: Name, model: Number, serial: Serial)
  | retire(Name)
  | machine(Name)
  | serial(Serial)
  | upgrade(Name)
  | downgrade(Name)
  | list(Directions)
  | open(Directions)
  | up
  | find(Directions)
  | order
  | add(Directions)
  | drop(Directions)
  | pack
  | take
  | cancel
  | fit(directions: Directions, number: Number)
  | unfit(Directions)
  | jobs
  | job(Int)
  | done(job: Int, directions: Directions)
  | return_job(Int)
  | stock(Number)
  | receive(number: Number, count: Level)
  | count(number: Number, level: Level)
  | help
  | quit

pub fn parse(line: [u8]) -> Request {
  text = line.utf8() else fail Refusal.unknown
  words = text.words().list()
  first = words.first() else fail Refusal.unknown
  verb = Verb.from_name(first.lower_ascii()) else fail Refusal.unknown
  parse_arguments(verb, words[1..]) else fail Refusal.usage
}

fn parse_arguments(verb: Verb, words: [Str]) -> Request? {
  match (verb, words) {
    (:login, [token]) => :login(token)
    (:farms, _) => :farms(words.join(" "))
    (:newfarm, [farm, ..]) => :new_farm(try names.name(farm), try names.title(words[1..]))
    (:farm, [farm]) => :farm(try names.name(farm))
    (:install, [machine, model, serial]) => {
      :install(try names.name(machine), try names.number(model), try names.serial(serial))
    }
    (:retire, [machine]) => :retire(try names.name(machine))
    (:machine, [machine]) => :machine(try names.name(machine))
    (:serial, [serial]) => :serial(try names.serial(serial))
    (:upgrade, [upgrade]) => :upgrade(try names.name(upgrade))
    (:downgrade, [upgrade]) => :downgrade(try names.name(upgrade))
    (:list, []) => :list(Directions {})
    (:list, [target]) => :list(try place.parse(target))
    (:open, [target]) => :open(try place.parse(target))
    (:up, []) => :up
    (:find, []) => :find(Directions {})
    (:find, [target]) => :find(try place.parse(target))
    (:order, []) => :order
    (:add, [target]) => :add(try place.parse(target))
    (:drop, [target]) => :drop(try place.parse(target))
    (:pack, []) => :pack
    (:take, []) => :take
    (:cancel, []) => :cancel
    (:fit, [target, number]) => :fit(try place.parse(target), try names.number(number))
    (:unfit, [target]) => :unfit(try place.parse(target))
    (:jobs, []) => :jobs
    (:job, [job]) => :job(try job.parse_digits(10))
    (:done, [job]) => :done(try job.parse_digits(10), Directions {})
    (:done, [job, target]) => :done(try job.parse_digits(10), try place.parse(target))
    (:return, [job]) => :return_job(try job.parse_digits(10))
    (:stock, [number]) => :stock(try names.number(number))
    (:receive, [number, count]) => :receive(try names.number(number), try stock.parse_level(count))
    (:count, [number, level]) => :count(try names.number(number), try stock.parse_level(level))
    (:help, []) => :help
    (:quit, []) => :quit
    else => none
  }
}

pub fn help() -> List<Text> {
  Verb.all.map(verb => "{verb.name.upper_ascii()} {verb.arguments}".pad_end(30) + verb.purpose)
}

test "any arguments are either understood or refused" (verb: Verb, words: List<Text>) {
  _ = parse("{verb.name} {words.join(" ")}") catch reason {
    expect reason == :usage
    return
  }
}
