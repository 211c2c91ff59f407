// TOKENS=name:token,… parts-finder --listen HOST:PORT --catalog FILE [--data DIR]
//
// Finds the spare parts for a farm's milking machine. README.md describes the dialogue.
import cli
import io
import net
import system
import tasks
import server/config
import server/listener
import server/saved_state
import ./catalog { Catalog }
import ./catalog_file
import ./state { database }
import ./talk

data Options is cli.Cli {
  listen: net.Address,  // where technicians connect
  catalog: cli.File,    // the maker's catalog
  data: cli.File?,      // the folder for farms, machines and stock (data by default)
}

fn main() {
  claim before serve(_, _, _) { check_machines returned _ }

  system.private_file_modes()  // so that this machine's other users can't read what it saves
  options = cli.read<Options>("parts-finder")
  tokens = config.tokens_from_env("TOKENS")
  parts = read_catalog(options.catalog)
  data: Path = options.data?.path() else "data"
  with saved_state.Store = database.open_in(data) {
    check_machines(parts)
    database.upkeep().run(() => serve(options.listen, tokens, parts))
  }
}

fn read_catalog(file: cli.File) -> Catalog {
  text = io.read_text(file.path())
  catalog_file.parse(text) catch e { fail config.exit_error(2, "{file}:{e.line}: {e.problem}") }
}

// Lookups rely on the catalog having every number that a machine's record has. A fitting whose
// place had gone would no longer show, and the part that it replaced would be offered again.
// An upgrade that had been renamed would no longer count, and she'd be sent with the wrong parts.
fn check_machines(parts: Catalog) {
  for row in database.state().machines.all() {
    (farm, name) = row.key()
    if row.value().unknown_number(parts) is some(number) {
      fail config.exit_error(2, "the catalog lacks {number}, which {name} at {farm} has")
    }

    if row.value().lost_path(parts) is some(path) {
      lost = path.trim_suffix("/")
      fail config.exit_error(2, "the catalog lacks {lost}, where {name} at {farm} has a fitting")
    }

    if row.value().unknown_upgrade(parts) is some(upgrade) {
      fail config.exit_error(
        2,
        "the catalog lacks the upgrade {upgrade}, which {name} at {farm} has",
      )
    }
  }
}

fn serve(address: net.Address, tokens: config.Tokens, parts: Catalog) {
  has_listened = listener.serve(
    address.host,
    address.port,
    talk.options,
    port => Console.line("listening on {address.line_with_port(port)}"),
    connection => talk.handle_connection(edit connection, tokens, parts),
    talk.send_goodbye,
  )
  if not has_listened { tasks.quit(1) }
}
