// Carries out one technician's requests. A write is confirmed only once it's on disk.
import text_search
import server/rules
import ./protocol { Request }
import ./refusal { Refusal }
import ./reply
import ./state { database }

pub fn respond(request: Request) -> Text {
  match request {
    :login(_) => fail Refusal.signed_in
    :farms(search) => list_farms(search)
    :new_farm(farm, title) => {
      database.change(rules.no_caller(), (state, _) => state.add_farm(farm, title))
      reply.ok("{farm} {title}")
    }
    :help => reply.listing(protocol.help(), "commands and names may be in either case")
    :quit => reply.ok("goodbye")
  }
}

fn list_farms(search: Str) -> Text {
  wanted = text_search.fold(search)
  var rows = List<Text>()
  for farm in database.state().farms.all() {
    row = "{farm.key()} {farm.value().title}"
    if text_search.fold(row).contains(wanted) { rows.push(row) }
  }

  reply.listing(rows, rows.size.with_noun("farm", "farms"))
}
