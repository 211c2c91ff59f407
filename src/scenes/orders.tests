// The shelf, and an order from ADD to TAKE.
import tasks
import server/scenarios { power_loss, start }
import ./scene {
  converse, count_in, liners, refusal, resume_with, run_all, send, sign_in, stock_up, tom_joins,
  with_cluster_packed, with_rotary, with_server,
}

with scenarios

// ## Stock

test "stock is received and counted" {
  with_server(() => {
    expect send("mere", "STOCK or-7") == "OK 0 x OR-7 O-ring"
    expect send("mere", "RECEIVE OR-7 10") == "OK 10 x OR-7 O-ring"
    expect send("mere", "COUNT OR-7 8") == "OK 8 x OR-7 O-ring"
    expect refusal("mere", "RECEIVE OR-7 1000000000") == "full"
    expect refusal("mere", "RECEIVE OR-7 -1") == "usage"
    expect refusal("mere", "RECEIVE BAIL 1") == "no_part"
    expect refusal("mere", "STOCK OR-8") == "no_part"
    expect send("mere", "STOCK OR-7") == "OK 8 x OR-7 O-ring"
  })
}

test "deliveries that are entered at once are all counted" {
  with_server(() => {
    sign_in("tom")
    _ = simulate(only: [], () => tasks.map(["mere", "tom"], who => send(who, "RECEIVE OR-7 5")))
    expect send("mere", "STOCK OR-7") == "OK 10 x OR-7 O-ring"
  })
}

// ## Order mode

test "an order multiplies through assemblies, and counts a place once however it's named" {
  with_rotary(2500, () => {
    stock_up(150, ["LN-30", "OR-7"])
    run_all("mere", ["ORDER", "ADD bail:3/cluster/cup", "OPEN bail/cluster", "ADD .", "ADD ."])
    converse(
      "mere",
      """
        > PACK
          bring 150 x LN-30 Square liner
          bring 50 x OR-7 O-ring
          fit 150 x LN-30 for LN-10
          fit 50 x OR-7
          short 50 for LN-10 Rubber liner
        OK 200 to bring, 50 short
        > TAKE
        OK taken, 200 to bring, 50 short, job 1
        > STOCK OR-7
        OK 100 x OR-7 O-ring
        > TAKE
        ERR no_order begin an ORDER first
        """,
    )
  })
}

test "a packing list has the adapters, and nothing that its kits already contain" {
  with_rotary(1500, () => {
    stock_up(9, ["PU-200", "AD-1", "AD-2", "CL-5", "PK-20", "OR-7"])
    run_all("mere", ["ORDER", "ADD bail:7/pulsator"])
    run_all("mere", ["OPEN bail:8-9/pulsator", "ADD seal", "ADD diaphragm"])
    converse(
      "mere",
      """
        > PACK
          bring 1 x AD-1 Pulsator mounting adapter
          bring 1 x AD-2 24 V power adapter
          bring 2 x CL-5 Pipe clamp
          bring 2 x PK-20 Pulsator service kit
          bring 1 x PU-200 Electronic pulsator
          fit 6 x OR-7
          fit 4 x PD-20 for PD-10
          fit 1 x PU-200 for PU-100
          adapter 1 x AD-1
          adapter 1 x AD-2
          adapter 2 x CL-5
          spare 2 x PS-20 Stainless spring
        OK 7 to bring, 0 short
        """,
    )
  })
}

fn bring_rows() -> List<Text> {
  send("mere", "PACK").lines().filter_map(row => row.strip_prefix("  bring ")).map(row => copy row)
}

test "an old kit stays behind as far as the new ones on the list cover it" {
  old_kit = "kit PK-10 Old service kit\ncontains 2 PD-10\ncontains 1 PS-10\n"
  with_rotary(1500, () => {
    resume_with([
      ("kit PK-20", old_kit + "kit PK-20"),
      ("Rubber diaphragm", "Rubber diaphragm\ncomes-in PK-10"),
      ("Steel spring", "Steel spring\ncomes-in PK-10"),
      ("O-ring", "O-ring\ncomes-in PK-20"),
    ])
    stock_up(50, ["PK-10", "PK-20"])
    run_all("mere", ["ORDER", "ADD bail/pulsator/diaphragm", "ADD bail/pulsator/spring"])
    expect bring_rows() == ["50 x PK-10 Old service kit"]
    run_all("mere", ["ADD bail:1-20/pulsator/seal"])
    expect bring_rows() == ["30 x PK-10 Old service kit", "20 x PK-20 Pulsator service kit"]
    run_all("mere", ["ADD bail/pulsator/seal"])
    converse(
      "mere",
      """
        > PACK
          bring 50 x PK-20 Pulsator service kit
          fit 150 x OR-7
          fit 100 x PD-20 for PD-10
          fit 50 x PS-20 for PS-10
        OK 50 to bring, 0 short
        """,
    )
  })
}

test "a kit stays behind if another of the same number has spare pieces for its work" {
  kit = "kit LK-1 Liner kit\ncontains 2 LN-30\ncontains 2 LN-31\n"
  with_rotary(1500, () => {
    resume_with([
      ("kit PK-20", kit + "kit PK-20"),
      ("Square liner", "Square liner\ncomes-in LK-1"),
      ("Round liner", "Round liner\ncomes-in LK-1"),
    ])
    run_all("mere", ["COUNT LK-1 2", "ORDER", "ADD {liners}"])
    expect bring_rows() == ["1 x LK-1 Liner kit"]
    expect send("mere", "PACK").ends_with("\nOK 1 to bring, 0 short")
  })
}

test "a fitted part is ordered again with its adapters, and not as the part that it replaced" {
  with_rotary(1500, () => {
    stock_up(9, ["PU-100", "PU-200", "AD-1", "AD-2"])
    run_all("mere", ["FIT bail:7/pulsator PU-200", "ORDER", "ADD bail:7/pulsator"])

    // There are no clamps for the mounting adapter.
    expect send("mere", "PACK")
      == "  short 1 for PU-200 Electronic pulsator\nOK 0 to bring, 1 short"
  })
}

test "an order belongs to one machine, and can be edited or canceled" {
  with_rotary(1500, () => {
    for request in ["ADD pump", "DROP pump", "PACK", "TAKE", "CANCEL"] {
      expect refusal("mere", request) == "no_order"
    }

    run_all("mere", ["ORDER", "ADD pump", "ADD bail:2", "PACK", "DROP /pump"])
    expect refusal("mere", "TAKE") == "pack_first"
    expect refusal("mere", "ADD bail:51") == "no_place"
    expect refusal("mere", "DROP pump") == "not_ordered"
    expect refusal("mere", "FARM rimu") == "order_open"
    expect refusal("mere", "MACHINE shed") == "order_open"
    expect send("mere", "ORDER") == "  /bail:2\nOK 1 place on the order"
    run_all("mere", ["CANCEL", "MACHINE shed"])
    expect send("mere", "ORDER") == "OK 0 places on the order"
  })
}

test "a list can't be taken once the stock or the machine has changed under it" {
  with_rotary(1500, () => {
    stock_up(9, ["PU-200", "AD-1", "AD-2", "CL-5"])
    run_all("mere", ["ORDER", "ADD bail:7/pulsator", "PACK"])
    tom_joins()
    run_all("tom", [each("COUNT CL-5 1", "UPGRADE 24v-rail", "FIT bail:7/pulsator PU-200")])
    expect refusal("mere", "TAKE") == "stale"
    expect send("mere", "STOCK PU-200").starts_with("OK 9 x")
    run_all("mere", ["PACK", "TAKE"])
  })
}

test "an order says so when one of its places has left the machine" {
  with_rotary(1500, () => {
    run_all("mere", ["ORDER", "ADD bail:7/pulsator/spring", "FIT bail:7/pulsator PU-200"])
    expect refusal("mere", "PACK") == "place_gone"
    run_all("mere", ["DROP bail:7/pulsator/spring", "PACK"])
  })
}

test "when two technicians take the last pump at once, only one gets it" {
  with_rotary(1500, () => {
    stock_up(1, ["VP-1"])
    tom_joins()
    for who in ["mere", "tom"] { run_all(who, ["ORDER", "ADD pump", "PACK"]) }

    answers = simulate(only: [], () => tasks.map(["mere", "tom"], who => send(who, "TAKE")))
    expect answers.sorted() == [
      "ERR stale the stock or the machine has changed, so PACK again",
      "OK taken, 1 to bring, 0 short, job 1",
    ]
    expect send("mere", "STOCK VP-1").starts_with("OK 0 x")
  })
}

// A TAKE may still be on its way to the disk after its connection is lost, and so fall between two
// STOCK requests. An order for more than there is shows both levels at one moment.
fn tom_watches_the_shelf() -> List<(Int, Int)> {
  _ = send("tom", "LOGIN a-long-token-for-tom\nFARM rimu\nMACHINE shed\nORDER\nADD bail/cluster")
  var seen = List<(Int, Int)>()
  for _ in 0..3 {
    list = send("tom", "PACK")
    seen.push((count_in(list, "bring", "LN-30"), count_in(list, "bring", "OR-7")))
  }

  seen.dedup()
  seen
}

test "whatever fails, a list is taken whole or not at all" {
  with_cluster_packed(() => {
    answer = simulate(() => send("mere", "TAKE"))
    for levels in tom_watches_the_shelf() {
      expect (levels == (5, 8) and not answer.starts_with("ERR not_saved"))
        or (levels == (9, 9) and not answer.starts_with("OK"))
    }
  })
}

test "a TAKE that's cut off during a slow write is seen all at once" {
  with_cluster_packed(() => {
    _ = simulate(
      replay: "random_fault(step, 1), random_fault(step, 2), random_fault(step, 3), order(3450212000), dice(862553)",
      () => send("mere", "TAKE"),
    )
    expect tom_watches_the_shelf() == [(9, 9), (5, 8)]
  })
}

test "a confirmed TAKE survives a power cut" {
  with_rotary(1500, () => {
    stock_up(9, ["VP-1"])
    run_all("mere", ["ORDER", "ADD pump", "PACK", "TAKE"])
    power_loss()
    start([])
    sign_in("tom")
    expect send("tom", "STOCK VP-1").starts_with("OK 8 x")
  })
}

test "a list is still good after a change elsewhere, but not once its machine has been replaced" {
  with_rotary(1500, () => {
    stock_up(9, ["VP-1"])
    tom_joins()
    run_all("mere", ["ORDER", "ADD pump", "PACK"])
    run_all("tom", ["FIT bail:7/pulsator PU-200", "COUNT VP-1 2"])
    run_all("mere", ["TAKE", "ORDER", "ADD pump", "PACK"])
    run_all("tom", ["RETURN 1", "COUNT VP-1 1", "RETIRE shed", "INSTALL shed ROTARY-50 2500"])
    expect refusal("mere", "TAKE") == "stale"
    expect refusal("mere", "TAKE") == "pack_first"
    expect send("mere", "STOCK VP-1").starts_with("OK 1 x")
  })
}
