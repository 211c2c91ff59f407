// Connecting, and choosing a machine. These are scenes, which run the real main on a simulated
// network, disk and clock. Those for the other commands are in scenes/.
import server/scenarios { checkpoint, power_loss, send_sigterm, set_disk_fault, start, write_bytes }
import ./scenes/scene { converse, refusal, run_all, send, sign_in, with_rotary, with_server }

with scenarios

const readme: [u8] = embed "../README.md"

test "README.md's example runs as it's shown" {
  text = readme.utf8_lossy()
  after_login = text.cut_text("OK kia ora mere\n").1 else panic("it has no example")
  example = after_login.cut_text("\n\n").0.lines().map(line => line.trim_prefix("    "))
  with_server(() => converse("mere", example.join("\n")))
}

// ## The connection

test "a stranger is disconnected, and the lines after the first aren't run" {
  with_server(() => {
    first_line = each("LOGIN a-long-token-for-nobody", "LOGIN", "FARMS", "EHLO")
    answer = write_bytes("stranger", "{first_line}\nNEWFARM rimu Rimu Downs\n", 10s)
    expect answer.bytes().ends_with("LOGIN to begin\nERR denied begin with LOGIN and your token\n")
    expect answer.is_closed()
    expect send("mere", "FARMS") == "OK 0 farms"
  })
}

test "a mistyped line is refused, and the dialogue goes on until QUIT" {
  with_server(() => {
    expect refusal("mere", "FRAMS") == "unknown"
    expect refusal("mere", "NEWFARM totara") == "usage"
    expect send("mere", "help\r").contains("  NEWFARM farm title")
    expect write_bytes("mere", "QUIT\n", 1s).is_closed()
  })
}

test "a second LOGIN is refused, and her machine stays chosen" {
  with_rotary(1500, () => {
    before = send("mere", "LIST")
    expect refusal("mere", "LOGIN a-long-token-for-mere") == "signed_in"
    expect send("mere", "LIST") == before and before.ends_with("\nOK /")
  })
}

test "a line that's too long is refused" {
  with_server(() => {
    expect refusal("mere", "FARMS " + "x".repeat(5_000)) == "too_long"
  })
}

test "an open order outlasts 29 minutes' silence, but not 31" {
  with_rotary(1500, () => {
    run_all("mere", ["ORDER", "ADD pump"])
    scenarios.wait(29m, jumps: 5)
    expect send("mere", "ORDER") == "  /pump\nOK 1 place on the order"
    scenarios.wait(31m, jumps: 5)
    expect write_bytes("mere", "", 1s).is_closed()
  })
}

test "a line has two minutes to arrive, and one that's cut off isn't run" {
  with_server(() => {
    _ = write_bytes("mere", "RECEIVE OR-7 1", 110s)
    expect send("mere", "0") == "OK 10 x OR-7 O-ring"
    expect write_bytes("mere", "RECEIVE OR-7 1", 130s).is_closed()
    sign_in("tom")
    expect send("tom", "STOCK OR-7") == "OK 10 x OR-7 O-ring"
  })
}

// ## Farms and machines

test "farms are saved, and found whatever the case and the macrons" {
  with_server(() => {
    expect send("mere", "NEWFARM Kowhai Ngā Kōwhai") == "OK kowhai Ngā Kōwhai"
    expect send("mere", "NEWFARM rimu Rimu Downs") == "OK rimu Rimu Downs"
    expect refusal("mere", "NEWFARM rimu Another") == "exists"

    power_loss()
    start([])
    sign_in("tom")
    converse(
      "tom",
      """
        > FARMS
          kowhai Ngā Kōwhai
          rimu Rimu Downs
        OK 2 farms
        > FARMS NGA kow
          kowhai Ngā Kōwhai
        OK 1 farm
        """,
    )
  })
}

test "a write that can't be saved says so, and isn't shown" {
  with_server(() => {
    set_disk_fault(:full)
    expect refusal("mere", "NEWFARM rimu Rimu Downs") == "not_saved"
    expect send("mere", "FARMS") == "OK 0 farms"
  })
}

test "a machine is chosen on its own farm" {
  with_server(() => {
    expect refusal("mere", "MACHINE shed") == "choose_farm"
    expect refusal("mere", "FARM rimu") == "no_farm"
    run_all("mere", ["NEWFARM rimu Rimu Downs", "NEWFARM rimu-2 The runoff", "FARM rimu-2"])
    expect refusal("mere", "INSTALL shed BAIL 1500") == "no_model"
    expect refusal("mere", "INSTALL shed ROTARY-50 999") == "wrong_serial"
    expect send("mere", "INSTALL shed rotary-50 1500") == "OK shed ROTARY-50 serial 1500"
    expect refusal("mere", "INSTALL shed ROTARY-50 1501") == "exists"
    expect send("mere", "MACHINE shed") == "OK shed ROTARY-50 serial 1500"

    expect send("mere", "FARM rimu") == "OK rimu Rimu Downs"
    expect refusal("mere", "UPGRADE vsd") == "choose_machine"
    expect refusal("mere", "MACHINE shed") == "no_machine"
  })
}

test "others see a machine's upgrades, and that it's been retired" {
  with_rotary(1500, () => {
    run_all("mere", ["UPGRADE vsd", "UPGRADE meters", "UPGRADE vsd", "DOWNGRADE meters"])
    expect refusal("mere", "UPGRADE vds") == "no_upgrade"
    expect refusal("mere", "DOWNGRADE meters") == "no_upgrade"

    sign_in("tom")
    expect send("tom", "FARM rimu") == "  shed ROTARY-50 serial 1500 with vsd\nOK rimu Rimu Downs"
    expect send("tom", "RETIRE shed") == "OK retired shed"
    expect refusal("mere", "UPGRADE meters") == "no_machine"
  })
}

test "her dialogue goes on with a new machine that has the retired one's name" {
  with_rotary(1500, () => {
    run_all("mere", ["RETIRE shed"])
    expect refusal("mere", "LIST") == "no_machine"
    run_all("mere", ["INSTALL shed HERRINGBONE-20 7"])
    expect send("mere", "LIST") == "  bail: 20 x BAIL Bail\n  pump: 1 x VP-1 Vane vacuum pump\nOK /"
  })
}

test "the server won't start on a bad catalog, or one that has dropped an installed model" {
  with_rotary(1500, () => {
    send_sigterm()
    scenarios.write_file("catalog.txt", each("model", "model OTHER Another model").bytes)
    since = checkpoint()
    start([])
    expect since.exit_codes() == [2]
  })
}
