// Runs the built server on real sockets, with many clients and the largest order that it allows.
import exec
import io
import net
import settings

const token = "a-long-token-for-mere"

// A model with 396 bails of 500 different parts, which is just under the 200,000 units that a
// request may visit. Each part has a replacement that comes in a kit and needs an adapter.
fn large_catalog() -> Text {
  var text =
    "model M Plant\nhas bail 396 BAIL\nhas pump 1 OLD-500 without vsd\nassembly BAIL Bail\n"
  for i in 0..500 { text.add("has p{i} 1 OLD-{i}\n") }

  for i in 0..10_000 {
    text.add("part OLD-{i} Old\ndiscontinued\nreplaced-by NEW-{i}\n")
    text.add("part NEW-{i} New\ncomes-in KIT-{i}\nneeds 2 AD-{i}\n")
    text.add("part AD-{i} Adapter\nkit KIT-{i} Kit\ncontains 2 NEW-{i}\ncontains 1 AD-{i}\n")
  }

  text
    + "model WIDE Plant\nhas bail 11 ROW serials -9\nassembly ROW Row\nhas cup 10000 OLD-0\n"
    + "model SOLID Plant\nhas bail 11 BAR\npart BAR Bar\nhas cup 10000 OLD-0\n"
    + "model TWIN Plant\nhas bail 19 BAR without vsd\nhas bail 19 ROD with vsd\n"
    + "part ROD Rod\nhas cup 10000 OLD-0\n"
}

// Reads until `count` replies have ended, and returns the last line.
fn receive(client: net.Conn, count: Int = 1) -> Text {
  var text = ""
  loop {
    text.add((client.next() else panic("the server hung up")).utf8_lossy())
    endings = text.lines().filter(line => not line.starts_with(" "))
    if text.ends_with("\n") and endings.size == count { return endings[count - 1] }
  }
}

fn ask(client: net.Conn, request: Str, expected: Str = "OK") {
  client.add("{request}\n".bytes)
  answer = receive(client)
  if not answer.starts_with(expected) {
    Log.line("{request} got {answer}")
    panic("a wrong answer")
  }
}

fn connect(port: net.Port) -> net.Conn {
  client = net.connect("127.0.0.1", port)
  _ = receive(client)
  ask(client, "LOGIN {token}")
  client
}

// Every part is partly short, which is the most work to pack.
fn largest_order(client: net.Conn) {
  for request in ["NEWFARM big Big", "FARM big", "INSTALL shed M 1", "MACHINE shed", "ORDER"] {
    ask(client, request)
  }

  for i in 0..500 {
    client.add("COUNT OLD-{i} 100\nCOUNT KIT-{i} 100\nCOUNT AD-{i} 150\n".bytes)
    _ = receive(client, 3)
  }

  for request in ["LIST bail", "FIND bail", "ADD bail"] { ask(client, request) }

  ask(client, "ADD pump", "ERR too_large")

  // For each part that's 100 old ones, and 50 kits with the 3 more adapters that each one needs.
  ask(client, "PACK", "OK 150000 to bring, 98000 short")
  ask(client, "TAKE", "OK taken, 150000 to bring, 98000 short, job 1")
  ask(client, "STOCK KIT-499", "OK 50 x")
  ask(client, "FIT bail/p499 NEW-499", "OK fitted 396 x")
}

// Goes on from `largest_order`, whose FIT has settled 200 waiting units and 196 short ones.
fn largest_job(client: net.Conn) {
  ask(client, "JOB 1", "OK 99800 to fit, 97804 short")

  // With that FIT's, these would be more fittings than a machine may have.
  ask(client, "DONE 1", "ERR stale")
  ask(client, "UNFIT bail/p499", "OK unfitted 396 at")
  ask(client, "DONE 1", "OK fitted 100000, 0 to fit, 98000 short")
  ask(client, "SERIAL 2", "OK shed M serial 2")
  ask(client, "UNFIT bail:1-100/p0", "OK unfitted 100 at")
  ask(client, "JOBS", "OK 1 job")

  // That's the 50 kits for those bails, and their 150 other adapters.
  ask(client, "RETURN 1", "OK returned 200")
  ask(client, "STOCK KIT-0", "OK 100 x")
}

fn most_fittings(client: net.Conn) {
  for request in ["INSTALL wide WIDE 1", "MACHINE wide"] { ask(client, request) }

  ask(client, "FIT bail:1-10/cup NEW-0", "OK fitted 100000 x")
  ask(client, "FIT bail:11/cup:1 NEW-0", "ERR full")
  ask(client, "SERIAL 9", "OK wide WIDE serial 9")
  ask(client, "SERIAL 10", "ERR fitting_in_way")
  for request in ["UPGRADE vsd", "DOWNGRADE vsd", "FIND /", "UNFIT bail:1/cup:1"] {
    ask(client, request)
  }

  // The refused fitting wasn't recorded, and the others still are.
  ask(client, "FIT bail:11/cup:1 OLD-0")
  ask(client, "FIT bail:10/cup:10000 OLD-0", "ERR does_not_fit")
}

fn most_steps_back(client: net.Conn) {
  for request in ["INSTALL solid SOLID 1", "MACHINE solid"] { ask(client, request) }

  // Steps back take none of the room.
  for _ in 0..2 { ask(client, "FIT bail:1-10/cup NEW-0", "OK fitted 100000 x") }

  ask(client, "UNFIT bail/cup", "OK unfitted 100000 at")
  ask(client, "FIT bail:1-10 BAR", "OK fitted 10 x")
  ask(client, "FIT bail:11/cup NEW-0", "OK fitted 10000 x")

  // What comes back may be more than a FIT could have left.
  ask(client, "UNFIT bail", "OK unfitted 10 at")
  ask(client, "FIT bail:1/cup:1 NEW-0", "ERR full")
  ask(client, "SERIAL 2", "OK solid SOLID serial 2")
  ask(client, "UNFIT bail/cup", "OK unfitted 110000 at")
  ask(client, "FIT bail:1/cup:1 OLD-0")
}

// The most fittings, nearly all with other units' pieces, in parts that an upgrade replaces.
fn most_fitted_elsewhere(client: net.Conn) {
  for level in ["OLD-0 0", "NEW-0 100000", "AD-0 200000"] { ask(client, "COUNT {level}") }

  for request in ["INSTALL twin TWIN 1", "MACHINE twin", "ORDER", "ADD bail:10-19/cup", "PACK"] {
    ask(client, request)
  }

  ask(client, "TAKE", "OK taken, 300000 to bring, 0 short, job 2")
  ask(client, "FIT bail:1-10/cup NEW-0", "OK fitted 100000 x")
  ask(client, "JOB 2", "OK 90000 to fit, 0 short")
  ask(client, "DONE 2", "ERR stale the unit at /bail:11/cup:1 ")
  for request in ["UPGRADE vsd", "FIT bail:1/cup:1 OLD-0", "DOWNGRADE vsd"] { ask(client, request) }

  ask(client, "FIT bail:1/cup:2 OLD-0", "ERR does_not_fit")
  ask(client, "UNFIT bail:2/cup", "OK unfitted 10000 at")
  ask(client, "RETURN 2", "OK returned 30000")
}

fn many_clients(port: net.Port) {
  var clients = List<net.Conn>()
  for _ in 0..100 { clients.push(connect(port)) }

  for client in clients { client.add("RECEIVE AD-9999 1\n".bytes) }

  for client in clients { _ = receive(client) }

  ask(clients[0], "STOCK AD-9999", "OK 100 x")
}

fn main() {
  program = Env.get("PROGRAM") else panic("PROGRAM isn't set")
  port = settings.port("PORT") else panic("PORT isn't set")
  io.save("catalog.txt", large_catalog())
  command = exec.any_program("env", [
    "TOKENS=mere:{token}",
    copy Str(program),
    "--listen",
    "127.0.0.1:{port}",
    "--catalog",
    "catalog.txt",
  ])
  :started(server) = exec.start(command, exec.Start { output: :pipe, error: :inherit })
    else panic("the server didn't start")
  if Exec.stream(server, :output)?.next() is none { panic("the server didn't start") }

  client = connect(port)
  largest_order(client)
  largest_job(client)
  most_fittings(client)
  most_steps_back(client)
  most_fitted_elsewhere(client)
  many_clients(port)
  if exec.stop(server, :term, 10s) is not :exited(0) { panic("the server didn't stop cleanly") }
}
