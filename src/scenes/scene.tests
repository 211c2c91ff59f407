// What the scenes share. A scene runs the real main on a simulated network, disk and clock.
import server/scenarios { checkpoint, power_loss, start, write_bytes }
import ../helpers { example_catalog }
import ../main

const tokens = "TOKENS=mere:a-long-token-for-mere,tom:a-long-token-for-tom"

pub const liners = "/bail:7/cluster/cup/liner"

// ## Sending requests

// Sends a request on the named connection, which stays open, and returns the reply.
pub fn send(client: Str, request: Str) -> Text {
  write_bytes(client, "{request}\n", 10s).bytes().utf8_lossy().trim_end()
}

// Returns the word that says why a request was refused.
pub fn refusal(client: Str, request: Str) -> Text? {
  answer = send(client, request)
  (try answer.strip_prefix("ERR ")).cut(' ').0
}

// Sends each line that begins with "> ", and expects the other lines as the replies.
pub fn converse(client: Str, transcript: Str) {
  requests = transcript.lines().filter_map(line => line.strip_prefix("> "))
  expect requests.map(request => "> {request}\n{send(client, request)}").join("\n") == transcript
}

pub fn run_all(client: Str, requests: [Str]) {
  for request in requests {
    expect send(client, request).lines().any(it => it.starts_with("OK "))
  }
}

// ## Reading replies

// Adds up the rows such as "bring 4 x LN-30 …".
pub fn count_in(answer: Str, label: Str, number: Str) -> Int {
  answer.lines().sum(row => match row.words().list() {
    [first, count, "x", named, ..] if first == label and named == number =>
      count.to_int() else panic("a bad count")
    else => 0
  })
}

pub fn level_of(number: Str) -> Int { count_in(send("mere", "STOCK {number}"), "OK", number) }

// ## Common steps

pub fn sign_in(client: Str) {
  expect send(client, "LOGIN a-long-token-for-{client}").ends_with("\nOK kia ora {client}")
}

pub fn tom_joins() {
  sign_in("tom")
  run_all("tom", ["FARM rimu", "MACHINE shed"])
}

pub fn mere_returns() {
  scenarios.close("mere")
  sign_in("mere")
  run_all("mere", ["FARM rimu", "MACHINE shed"])
}

pub fn stock_up(count: Int, numbers: [Str]) {
  for number in numbers { run_all("mere", ["RECEIVE {number} {count}"]) }
}

// Orders these places, and returns the reply to TAKE.
pub fn take_for(client: Str, places: [Str]) -> Text {
  run_all(client, ["ORDER"])
  for target in places { run_all(client, ["ADD {target}"]) }

  run_all(client, ["PACK"])
  send(client, "TAKE")
}

pub fn check_liners_unfit(count: Int, shown: Str) {
  expect send("mere", "UNFIT {liners}") == "OK unfitted {count} at {liners}"
  expect send("mere", "LIST bail:7/cluster/cup").starts_with("  liner: 4 x {shown} ")
}

// ## Starting a scene

// Runs a scenario in which Mere has already signed in.
pub fn with_files(files: [(Str, [u8])], scenario: fn()) {
  settings = [tokens, "--listen", "127.0.0.1:8090", "--catalog", "catalog.txt"]
  scenarios.run(main.main, settings: settings, files: files, () => {
    sign_in("mere")
    scenario()
  })
}

// The same, with new data and the example catalog.
pub fn with_server(scenario: fn()) { with_files([("catalog.txt", example_catalog)], scenario) }

// Runs a scenario in which Mere has chosen a rotary with this serial number.
pub fn with_rotary(serial: Int, scenario: fn()) {
  with_server(() => {
    run_all("mere", ["NEWFARM rimu Rimu Downs", "FARM rimu"])
    run_all("mere", ["INSTALL shed ROTARY-50 {serial}", "MACHINE shed"])
    scenario()
  })
}

// Runs a scenario on a rotary with just this stock, such as "PK-20 6".
pub fn with_shelf(levels: [Str], scenario: fn()) {
  with_rotary(1500, () => {
    for level in levels { run_all("mere", ["COUNT {level}"]) }

    scenario()
  })
}

// Runs a scenario in which Mere has a list of 4 liners and an O-ring, with 9 of each in stock.
pub fn with_cluster_packed(scenario: fn()) {
  with_rotary(1500, () => {
    stock_up(9, ["LN-30", "OR-7"])
    run_all("mere", ["ORDER", "ADD bail:1/cluster", "PACK"])
    scenario()
  })
}

// ## Restarting

pub const springs_in_pumps: (Str, Str) = ("vacuum pump", "vacuum pump\nhas spring 1 PS-10")

// Restarts the server on the example catalog, with each of these texts changed to another.
pub fn restart_with(changes: [(Str, Str)]) -> scenarios.Checkpoint {
  var text = example_catalog.utf8_lossy()
  for (from, to) in changes { text = text.replace(from, to) }

  power_loss()
  scenarios.write_file("catalog.txt", text.bytes)
  since = checkpoint()
  start([])
  since
}

pub fn resume_with(changes: [(Str, Str)]) {
  expect restart_with(changes).exit_codes().is_empty()
  mere_returns()
}
