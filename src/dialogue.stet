// Carries out one technician's requests. A write is confirmed only once it's on disk.
import cores
import tasks
import text_search
import server/rules
import server/saved_state
import ./catalog { Catalog }
import ./fitting
import ./lookup
import ./machine { Machine }
import ./names { MachineKey, Name, Number, Serial }
import ./order { Order, Quote }
import ./place { Place }
import ./protocol { Request }
import ./refusal { FittingInWay, Refusal }
import ./reply
import ./state { database, State }
import ./stock { Stock }

const max_packing_time = 30s

// How far one connection has narrowed its search. It keeps only names, and reads the machine again
// for each request, so it sees what other technicians record.
pub type Dialogue {
  farm: Name? = none,
  machine: Name? = none,
  here: Place = Place {},
  order: Order? = none,
  quote: Quote? = none,  // the packing list that she last saw for that order
}
  claim @quote is none or @order is not none

pub fn Dialogue.new() -> Dialogue { Dialogue {} }

spec fn Dialogue.has_chosen(self, key: MachineKey) -> Bool { @farm == key.0 and @machine == key.1 }

pub fn Dialogue.respond(edit self, parts: Catalog, technician: Str, request: Request) -> Text {
  // The list that she could take is the one that PACK last showed her, for this order and machine.
  claim if @quote is some(quote) {
    @farm == old @farm
      and @machine == old @machine
      and identical(@order, old @order)
      and if request is :pack {
        succeeds and result == quote.text(parts)
      } else {
        request is not :take and identical(@quote, old @quote)
      }
  }

  // TAKE takes that list, and is confirmed only once that has been saved.
  claim before State.take_out(_, key, _, open, quote, _) {
    request is :take
      and (old self).has_chosen(key)
      and identical(some(open), old @order)
      and identical(some(quote), old @quote)
  }

  claim if request is :take and succeeds {
    State.take_out returned _ and saved_state.Database.change returned _
  }

  // FIT records what she asked for, and is confirmed only once that has been saved.
  claim before State.fit(_, key, _, target, number) {
    request is :fit(directions, asked)
      and (old self).has_chosen(key)
      and number == asked
      and target.steps
        == if directions.is_from_top {
          directions.steps
        } else {
          (old @here).steps + directions.steps
        }
  }

  claim if request is :fit(_, _) and succeeds {
    State.fit returned _ and saved_state.Database.change returned _
  }

  // DONE and RETURN act on the job that she named, and are confirmed only once that has been saved.
  claim before State.finish(_, id, _, target) {
    request is :done(asked, directions) and id == asked and target.steps == directions.steps
  }

  claim if request is :done(_, _) and succeeds {
    State.finish returned _ and saved_state.Database.change returned _
  }

  claim before State.return_job(_, id) { request is :return_job(asked) and id == asked }
  claim if request is :return_job(_) and succeeds {
    State.return_job returned _ and saved_state.Database.change returned _
  }

  // SERIAL gives her machine the number that she typed, and is confirmed only once that's saved.
  claim before State.correct_serial(_, key, _, serial) {
    request is :serial(asked) and serial == asked and (old self).has_chosen(key)
  }

  claim if request is :serial(_) and succeeds {
    State.correct_serial returned _ and saved_state.Database.change returned _
  }

  claim if request is :serial(_) { identical(self, old self) }

  // No other request changes the stock, a fitting or a serial number.
  claim before Stock.set(_, _, _) {
    request is :take | :return_job(_) | :receive(_, _) | :count(_, _)
  }

  claim before Machine.fit(_, _, _, _) { request is :fit(_, _) | :done(_, _) }
  claim before Machine.unfit(_, _, _) { request is :unfit(_) }
  claim before Machine.correct_serial(_, _, _) { request is :serial(_) }
  claim before State.retire(_, _) { request is :retire(_) }

  match request {
    :login(_) => fail Refusal.signed_in
    :farms(search) => list_farms(search)
    :new_farm(farm, title) => {
      database.change(rules.no_caller(), (state, _) => state.add_farm(farm, title))
      reply.ok("{farm} {title}")
    }
    :farm(farm) => @choose_farm(farm)
    :install(name, model, serial) => @install(parts, name, model, serial)
    :retire(name) => @retire(name)
    :machine(name) => @choose_machine(name)
    :serial(serial) => @change_build((state, key) => state.correct_serial(key, parts, serial))
    :upgrade(upgrade) => @change_build((state, key) => state.upgrade(key, parts, upgrade))
    :downgrade(upgrade) => @change_build((state, key) => state.downgrade(key, parts, upgrade))
    :list(directions) => lookup.list(parts, @chosen_machine(), @here.follow(directions))
    :open(directions) => @open(parts, @here.follow(directions))
    :up => @open(parts, @here.parent() else fail Refusal.no_place)
    :find(directions) => @find(parts, @here.follow(directions))
    :order => @begin_order()
    :add(directions) => {
      installed = @chosen_machine()
      target = @here.follow(directions)
      @edit_order(open => open.add(parts, installed, target))
    }
    :drop(directions) => {
      target = @here.follow(directions)
      @edit_order(open => open.remove(target))
    }
    :pack => @pack(parts)
    :take => @take_out(parts, technician)
    :cancel => @cancel_order()
    :fit(directions, number) => {
      target = @here.follow(directions)
      key = @chosen_key()
      count =
        database.change(rules.no_caller(), (state, _) => state.fit(key, parts, target, number))
      reply.ok("fitted {count} x {number} at {target.text()}")
    }
    :unfit(directions) => {
      target = @here.follow(directions)
      key = @chosen_key()
      count = database.change(rules.no_caller(), (state, _) => state.unfit(key, parts, target))
      reply.ok("unfitted {count} at {target.text()}")
    }
    :jobs => list_jobs()
    :job(id) => show_job(parts, id)
    :done(id, directions) => finish(parts, id, Place {}.follow(directions))
    :return_job(id) =>
      database.change(rules.no_caller(), (state, _) => state.return_job(id)).return_text(parts)
    :stock(number) => show_stock(parts, database.state().stock, number)
    :receive(number, count) =>
      change_stock(parts, number, shelves => shelves.receive(number, count))
    :count(number, level) => change_stock(parts, number, shelves => shelves.set(number, level))
    :help => reply.listing(protocol.help(), "commands and names may be in either case")
    :quit => reply.ok("goodbye")
  }
}

// ## Farms and machines

fn list_farms(search: Str) -> Text {
  wanted = text_search.fold(search)
  var rows = List<Text>()
  for farm in database.state().farms.all() {
    row = "{farm.key()} {farm.value().title}"
    if text_search.fold(row).contains(wanted) { rows.push(row) }
  }

  reply.listing(rows, rows.size.with_noun("farm", "farms"))
}

fn Dialogue.choose_farm(edit self, farm: Name) -> Text {
  if @order is not none { fail Refusal.order_open }
  saved = database.state()
  title = saved.farm(farm).title
  self = Dialogue { farm }
  machines = saved.machines.all().under(farm).to_list()
  rows = machines.map(((key, installed)) => reply.describe_machine(key.1, installed))
  reply.listing(rows, "{farm} {title}")
}

fn Dialogue.key_of(self, name: Name) -> MachineKey { (@farm else fail Refusal.choose_farm, name) }

fn Dialogue.chosen_key(self) -> MachineKey { @key_of(@machine else fail Refusal.choose_machine) }

fn Dialogue.chosen_machine(self) -> Machine { database.state().machine(@chosen_key()) }

fn Dialogue.install(self, parts: Catalog, name: Name, model: Number, serial: Serial) -> Text {
  key = @key_of(name)
  installed = Machine(parts, model, serial)
  database.change(rules.no_caller(), (state, _) => state.install(key, installed))
  reply.ok(reply.describe_machine(name, installed))
}

fn Dialogue.retire(self, name: Name) -> Text {
  key = @key_of(name)
  database.change(rules.no_caller(), (state, _) => state.retire(key))
  reply.ok("retired {name}")
}

fn Dialogue.choose_machine(edit self, name: Name) -> Text {
  if @order is not none { fail Refusal.order_open }
  installed = database.state().machine(@key_of(name))
  self = Dialogue { farm: @farm, machine: name }
  reply.ok(reply.describe_machine(name, installed))
}

fn Dialogue.change_build(
  self,
  apply: pure fn(edit State, MachineKey) fails Refusal | FittingInWay,
) -> Text {
  key = @chosen_key()
  database.change(rules.no_caller(), (state, _) => {
    apply(edit state, key)
    reply.ok(reply.describe_machine(key.1, state.machine(key)))
  })
}

// ## Inside a machine

fn Dialogue.open(edit self, parts: Catalog, target: Place) -> Text {
  listing = lookup.list(parts, @chosen_machine(), target)
  @here = target
  listing
}

fn Dialogue.find(self, parts: Catalog, target: Place) -> Text {
  saved = database.state()
  lookup.find(parts, saved.machine(@chosen_key()), saved.stock, target)
}

// ## Order mode

fn Dialogue.begin_order(edit self) -> Text {
  _ = @chosen_key()
  open = @order else Order()
  @order = open
  open.text()
}

fn Dialogue.edit_order(edit self, apply: fn(edit Order) fails Refusal) -> Text {
  edit open = @order else fail Refusal.no_order
  apply(edit open)
  @quote = none
  reply.ok(open.summary())
}

fn Dialogue.pack(edit self, parts: Catalog) -> Text {
  open = @order else fail Refusal.no_order
  @quote = none
  saved = database.state()
  installed = saved.machine(@chosen_key())
  quote = tasks.limit_waits(max_packing_time, () => {
    cores.compute(() => open.pack(parts, installed, saved.stock))
  }) else fail Refusal.busy

  @quote = quote
  quote.text(parts)
}

fn Dialogue.take_out(edit self, parts: Catalog, technician: Str) -> Text {
  open = @order else fail Refusal.no_order

  // A list is good for one try, so a TAKE that's repeated after `ERR unsure` can't take it twice.
  quote = @quote.take() else fail Refusal.pack_first
  key = @chosen_key()
  id = database.change(rules.no_caller(), (state, _) => {
    state.take_out(key, parts, open, quote, technician)
  })

  @order = none
  reply.ok("taken, {quote.summary()}, job {id}")
}

fn Dialogue.cancel_order(edit self) -> Text {
  if @order is none { fail Refusal.no_order }
  @order = none
  @quote = none
  reply.ok("canceled")
}

// ## Jobs

fn list_jobs() -> Text {
  saved = database.state()
  rows = saved.jobs.ids().map(id => "{id} {saved.jobs.get(id).heading()}")
  reply.listing(rows, rows.size.with_noun("job", "jobs"))
}

fn show_job(parts: Catalog, id: Int) -> Text {
  saved = database.state()
  open = saved.jobs.get(id)
  open.text(parts, saved.machine(open.plan.machine))
}

fn finish(parts: Catalog, id: Int, target: Place) -> Text {
  database.change(rules.no_caller(), (state, _) => {
    count = state.finish(id, parts, target)
    reply.ok("fitted {count}, {state.jobs.get(id).summary()}")
  })
}

// ## Stock

fn show_stock(parts: Catalog, shelves: Stock, number: Number) -> Text {
  if not parts.is_sold(number) { fail Refusal.no_part }
  reply.ok("{shelves.level(number)} x {parts.describe(number)}")
}

fn change_stock(
  parts: Catalog,
  number: Number,
  apply: pure fn(edit Stock) fails Refusal uses nothing,
) -> Text {
  if not parts.is_sold(number) { fail Refusal.no_part }
  database.change(rules.no_caller(), (state, _) => {
    apply(edit state.stock)
    show_stock(parts, state.stock, number)
  })
}
