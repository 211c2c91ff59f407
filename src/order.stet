// An order: the places in one machine whose parts are to be replaced.
import ./catalog { Catalog }
import ./condition { Build }
import ./load { Depot, Pick }
import ./machine { Machine }
import ./packing { PackingList }
import ./place { Place }
import ./refusal { Refusal }
import ./reply
import ./stock { Stock }
import ./tally { Line, Tally }
import ./walk { Walk }

const max_places = 1_000
const max_different_parts = 500

pub type Order { places: List<Place> = [] }

pub fn Order.new() -> Order { Order {} }

pub fn Order.add(edit self, parts: Catalog, installed: Machine, target: Place) {
  var walker = Walk(parts, installed)
  _ = walker.units_at(target)

  var larger = copy self
  larger.places.push_unique(target)
  if larger.places.size > max_places { fail Refusal.too_large }
  _ = larger.wants(parts, installed)  // She hears now if the order has become too large to pack.
  self = larger
}

pub fn Order.remove(edit self, target: Place) {
  if not @places.has(target) { fail Refusal.not_ordered }
  @places.retain(other => other != target)
}

pub fn Order.text(self) -> Text { reply.listing(@places.map(it => it.text()), @summary()) }

pub fn Order.summary(self) -> Text { "{@places.size.with_noun("place", "places")} on the order" }

fn Order.wants(self, parts: Catalog, installed: Machine) -> Tally {
  var walker = Walk(parts, installed)
  wants = walker.count_parts(@places) catch :no_place { fail Refusal.place_gone }
  if wants.lines().size > max_different_parts { fail Refusal.too_large }
  wants
}

// ## Packing

// A packing list, with the facts about the machine that it was made for. It reserves nothing.
pub type Quote { list: PackingList, build: Build, wants: Tally }

pub fn Order.pack(self, parts: Catalog, installed: Machine, shelves: Stock) -> Quote {
  wants = @wants(parts, installed)
  list = packing.plan(Depot { view: installed.view(parts), shelves }, wants)
  Quote { list, build: installed.build, wants }
}

// Takes exactly what she was shown off the shelves. If that can't be done, or would no longer be
// right for the machine, this fails, and the change that it's in has to be discarded.
pub fn Order.take_out(self, quote: Quote, parts: Catalog, installed: Machine, edit shelves: Stock) {
  if installed.build != quote.build or @wants(parts, installed) != quote.wants {
    fail Refusal.stale
  }

  shelves.take_out(quote.to_bring())
}

fn Quote.to_bring(self) -> List<Line> { @list.load.kits.lines() + @list.load.loose.lines() }

pub fn Quote.summary(self) -> Text {
  "{@to_bring().sum(line => line.count)} to bring, {@list.short.total()} short"
}

pub fn Quote.text(self, parts: Catalog) -> Text {
  van = @list.load
  spare = van.boxed.lines().map(line => Line { ..line, count: van.spare(line.number) })
  rows = line_rows("bring", @to_bring(), parts)
    + pick_rows("fit", van.picks)
    + pick_rows("adapter", van.adapters)
    + line_rows("spare", spare.filter(line => line.count > 0), parts)
    + @list.short.lines().map(line => "short {line.count} for {parts.describe(line.number)}")
  reply.listing(rows, @summary())
}

fn line_rows(label: Str, lines: [Line], parts: Catalog) -> List<Text> {
  in_order = lines.sorted_by(line => line.number[..])
  in_order.map(line => "{label} {line.count} x {parts.describe(line.number)}")
}

fn pick_rows(label: Str, picks: [Pick]) -> List<Text> {
  picks.sorted_by(pick => pick.part[..]).map(pick => {
    replaced = if pick.part == pick.wanted { "" } else { " for {pick.wanted}" }
    "{label} {pick.count} x {pick.part}{replaced}"
  })
}
