// The parts that a fitting was made inside, and whether upgrades have replaced one of them.
//
// SERIAL or a new catalog can also list another part there, but that only corrects its number. The
// machine's record as it stands can't tell the two apart, so each change of upgrades is followed.
import server/store
import ./catalog { View }
import ./condition { Build }
import ./names { Name, Number }
import ./offers

// One step from the top of the machine toward the fitting. The fitting at that unit can't change
// without ending those inside it, so this keeps its number and listed part, and its hosts if it was
// hidden.
pub data Link { position: Name, fitted: (Number, Number)? = none, hosts: List<Host> = [] }

// A part around the fitting, at the end of the link with this index.
pub data Host { link: Size, at_fitting: Number, last_seen: Number }

pub type Home {
  links: List<Link>,
  pub readonly hosts: List<Host>,
  upgrades: List<Name>? = none,  // those that the hosts were last seen with, once any has changed
  pub readonly is_disturbed: Bool = false,  // The upgrades have put something in a host's place.
}

pub Home is store.Row
pub Home is Equal

// It's none if the links lead through assemblies alone.
pub fn Home.of(view: View, model: Number, take links: List<Link>) -> Home? {
  var hosts = List<Host>()
  for link, number in numbers_along(view, model, links) {
    if view.catalog.is_sold(number) {
      hosts.push(Host { link, at_fitting: number, last_seen: number })
    }
  }

  links.truncate((try hosts.last()).link + 1)
  Home { links, hosts }
}

// What's at the end of each link, for as far as the machine has them.
fn numbers_along(view: View, model: Number, links: [Link]) -> List<Number> {
  var found = List<Number>()
  for link in links {
    listed = view.position(found.last() else model, link.position)?.number else break
    if link.fitted is some((number, listed_then))
        and stranger_among(found, link.hosts) is none
        and offers.still_stands(view, number, listed_then, listed) {
      found.push(number)
    } else {
      found.push(listed)
    }
  }

  found
}

// What a change of upgrades has put in the place of one of the hosts, if it's still there.
pub fn Home.intruder(self, view: View, model: Number) -> Number? {
  claim result is none or @is_disturbed

  if not @is_disturbed { return none }
  stranger_among(numbers_along(view, model, @links), @hosts)
}

fn stranger_among(numbers: [Number], hosts: [Host]) -> Number? {
  for host in hosts {
    number = try numbers.get(host.link)
    if number != host.at_fitting and number != host.last_seen { return number }
  }

  none
}

// The upgrades have changed.
pub fn Home.follow(edit self, model: Number, before: View, after: View) {
  was = numbers_along(before, model, @links)
  now = numbers_along(after, model, @links)
  if was == now { return }

  if was.size == @links.size and @intruder(before, model) is none {
    @upgrades = before.build.upgrades
    for edit host in @hosts { host.last_seen = was[host.link] }
  } else if @upgrades is some(upgrades) and upgrades.all(it => after.catalog.upgrades.has(it)) {
    // A host may have been given another number while it was away.
    view = View { ..after, build: Build { ..after.build, upgrades } }
    known = numbers_along(view, model, @links)
    for edit host in @hosts {
      if now.get(host.link) is some(number) and known.get(host.link) == number {
        host.last_seen = number
      }
    }
  }

  @is_disturbed = stranger_among(now, @hosts) is not none
}
