// An order: the places in one machine whose parts are to be replaced.
import ./catalog { Catalog }
import ./condition { Build }
import ./job { Plan }
import ./layout
import ./load { Depot, Pick }
import ./machine { Machine }
import ./names { MachineKey, Number }
import ./packing { PackingList }
import ./place { Place }
import ./refusal { Refusal }
import ./reply
import ./serving
import ./stock { Stock }
import ./tally { Line, Tally }
import ./van { Van }
import ./walk { Walk }

const max_places = 1_000
const max_different_parts = 500

pub type Order { places: List<Place> = [] }

pub fn Order.new() -> Order { Order {} }

pub fn Order.add(edit self, parts: Catalog, installed: Machine, target: Place) {
  claim every it: Place {
    @places.has(it) == ((old @places).has(it) or (succeeds and it == target))
  }

  walk.check_place(parts, installed, target)
  var larger = copy self
  larger.places.push_unique(target)
  if larger.places.size > max_places { fail Refusal.too_large }
  _ = larger.wants(parts, installed)  // She hears now if the order has become too large to pack.
  self = larger
}

pub fn Order.remove(edit self, target: Place) {
  claim every it: Place { @places.has(it) == ((old @places).has(it) and it != target) }

  if not @places.has(target) { fail Refusal.not_ordered }
  @places.retain(other => other != target)
}

pub fn Order.text(self) -> Text { reply.listing(@places.map(it => it.text()), @summary()) }

pub fn Order.summary(self) -> Text { "{@places.size.with_noun("place", "places")} on the order" }

fn Order.wants(self, parts: Catalog, installed: Machine) -> Tally {
  claim if succeeds { layout.of(parts, installed).is_counted(@places, result) }

  var walker = Walk(parts, installed)
  wants = walker.count_parts(@places) catch :no_place { fail Refusal.place_gone }
  if wants.lines().size > max_different_parts { fail Refusal.too_large }
  wants
}

// ## Packing

// A packing list, with the facts about the machine that it was made for. It reserves nothing.
pub type Quote { list: PackingList, build: Build, wants: Tally }

// It was planned for this machine's serial number and upgrades, and the parts at the order's
// places.
pub spec fn Quote.is_for(self, order: Order, parts: Catalog, installed: Machine) -> Bool {
  @build == installed.build and layout.of(parts, installed).is_counted(order.places, @wants)
}

// How many of a kit or a loose part the plan takes off the shelf.
pub spec fn Quote.takes(self, number: Number) -> Int {
  @list.load.kits.get(number) + @list.load.loose.get(number)
}

pub fn Order.pack(self, parts: Catalog, installed: Machine, shelves: Stock) -> Quote {
  claim if succeeds {
    result.is_for(self, parts, installed)
      and result.list.is_right(Depot { view: installed.view(parts), shelves }, result.wants)
  }

  wants = @wants(parts, installed)
  list = packing.plan(Depot { view: installed.view(parts), shelves }, wants)
  Quote { list, build: installed.build, wants }
}

// Takes exactly what she was shown off the shelves. If that can't be done, or would no longer be
// right for the machine, this fails, and the change that it's in has to be discarded.
pub fn Order.take_out(self, quote: Quote, parts: Catalog, installed: Machine, edit shelves: Stock) {
  claim if succeeds { quote.is_for(self, parts, installed) }
  claim if succeeds {
    every number: Number {
      shelves.level(number) == (old shelves).level(number) - quote.takes(number)
    }
  }

  // A list that's still good is never refused.
  claim if installed.build == quote.build
      and @wants(parts, installed) returns wants
      and wants == quote.wants {
    succeeds == every number: Number { quote.takes(number) <= (old shelves).level(number) }
  }

  if installed.build != quote.build or @wants(parts, installed) != quote.wants {
    fail Refusal.stale
  }

  shelves.take_out(quote.to_bring())
}

// The job that taking this list starts. `take_out` has checked that the list is still good.
pub fn Order.plan_job(
  self,
  quote: Quote,
  parts: Catalog,
  installed: Machine,
  key: MachineKey,
  technician: Str,
) -> Plan {
  claim if succeeds {
    result.machine == key
      and result.took_every_share()
      and every number: Number { result.taken.items(number) == quote.takes(number) }
  }

  view = installed.view(parts)
  taken = Van.of(view, quote.list.load)
  var walker = Walk(parts, installed)
  served = serving.serve(view, quote.list.load, walker.parts_at(@places))
  plan = Plan { machine: key, technician, titles: taken.titles(parts), taken, serving: served }
  plan.check()
  plan
}

fn Quote.to_bring(self) -> List<Line> {
  claim every number: Number { tally.count_of(result, number) == @takes(number) }

  tally.in_order(@list.load.kits.lines() + @list.load.loose.lines())
}

pub fn Quote.summary(self) -> Text {
  "{@to_bring().sum(line => line.count)} to bring, {@list.short.total()} short"
}

pub fn Quote.text(self, parts: Catalog) -> Text {
  claim result == reply.listing(@rows(parts), @summary())

  reply.listing(@rows(parts), @summary())
}

fn Quote.rows(self, parts: Catalog) -> List<Text> {
  // The `bring` rows are just what TAKE removes, and the `short` rows are all that's short.
  claim labeled("bring ", result)
    == @to_bring().map(line => "bring {line.count} x {parts.describe(line.number)}")
  claim labeled("short ", result)
    == @list.short.lines().map(line => "short {line.count} for {parts.describe(line.number)}")

  packed = @list.load
  spare = packed.boxed.lines().map(line => Line { ..line, count: packed.spare(line.number) })
  bring = @to_bring().map(line => "bring {line.count} x {parts.describe(line.number)}")
  purposes = pick_rows(packed.picks).map(row => "fit {row}")
    + pick_rows(packed.adapters).map(row => "adapter {row}")
    + tally.in_order(spare.filter(line => line.count > 0))
      .map(line => "spare {line.count} x {parts.describe(line.number)}")
  short = @list.short.lines().map(line => "short {line.count} for {parts.describe(line.number)}")
  prove every row in bring { row.starts_with("bring ") and not row.starts_with("short ") }
  prove every row in purposes {
    not row.starts_with("bring ") and not row.starts_with("short ")
  }

  prove every row in short { row.starts_with("short ") and not row.starts_with("bring ") }
  bring + purposes + short
}

spec fn labeled(label: Str, rows: [Text]) -> [Text] { rows.filter(row => row.starts_with(label)) }

fn pick_rows(picks: [Pick]) -> List<Text> {
  load.in_order(picks).map(pick => {
    replaced = if pick.part == pick.wanted { "" } else { " for {pick.wanted}" }
    "{pick.count} x {pick.part}{replaced}"
  })
}
