// Correcting a serial number.
import tasks
import server/scenarios
import ./scene {
  converse, level_of, liners, refusal, resume_with, run_all, send, take_for, tom_joins, with_rotary,
  with_shelf,
}

with scenarios

test "a corrected serial number is saved, and used on every connection for just that machine" {
  with_shelf(["LN-30 12"], () => {
    tom_joins()
    run_all("mere", ["INSTALL yard ROTARY-50 1700"])
    expect send("mere", "SERIAL 2500") == "OK shed ROTARY-50 serial 2500"
    for who in ["mere", "tom"] {
      expect send(who, "LIST bail:7").contains("pulsator: 1 x PU-200 Electronic pulsator")
    }

    resume_with([])
    expect send("mere", "FARM rimu")
      == "  shed ROTARY-50 serial 2500\n  yard ROTARY-50 serial 1700\nOK rimu Rimu Downs"
    expect level_of("LN-30") == 12
  })
}

test "a corrected machine keeps its upgrades, its fittings and their steps back" {
  with_shelf(["LN-30 12"], () => {
    run_all("mere", ["UPGRADE vsd", "FIT {liners} LN-20", "FIT {liners} LN-30"])
    converse(
      "mere",
      """
        > SERIAL 1600
        OK shed ROTARY-50 serial 1600 with vsd
        > LIST bail:7/cluster/cup
          liner: 4 x LN-30 Square liner
        OK /bail:7/cluster/cup
        > UNFIT bail:7/cluster/cup/liner
        OK unfitted 4 at /bail:7/cluster/cup/liner
        > LIST bail:7/cluster/cup
          liner: 4 x LN-20 Long-life liner (discontinued)
        OK /bail:7/cluster/cup
        """,
    )
  })
}

// The numbers that FIND offers for a place.
fn offered_at(target: Str) -> List<Text> {
  found = send("mere", "FIND {target}")
  found.lines().filter_map(row => row.strip_prefix("    use ")).map(row => copy row.cut(' ').0)
}

test "her open place stays, and its offers go by the corrected number" {
  with_shelf(["LN-30 12"], () => {
    run_all("mere", ["OPEN bail:7/cluster/cup", "SERIAL 1199"])
    expect offered_at("liner") == ["LN-30"]
    run_all("mere", ["SERIAL 1200"])
    expect offered_at("liner") == ["LN-30", "LN-31"]
  })
}

test "SERIAL needs a chosen machine, and a number that its model was made with" {
  with_shelf(["LN-30 12"], () => {
    expect send("mere", "HELP").contains("  SERIAL serial ")
    expect refusal("mere", "SERIAL 999") == "wrong_serial"
    for words in ["", " 15x0", " 1600 1700", " -1600", " 1000000000000"] {
      expect refusal("mere", "SERIAL{words}") == "usage"
    }

    expect send("mere", "MACHINE shed") == "OK shed ROTARY-50 serial 1500"
    expect send("mere", "SERIAL 1000") == "OK shed ROTARY-50 serial 1000"
    run_all("mere", ["FARM rimu"])
    expect refusal("mere", "SERIAL 1600") == "choose_machine"
    run_all("mere", ["MACHINE shed", "RETIRE shed"])
    expect refusal("mere", "SERIAL 1600") == "no_machine"
  })
}

test "a machine's own number is OK, even if a new catalog has put it out of range" {
  with_rotary(1500, () => {
    resume_with([("only serials 1000-", "only serials 1600-")])
    expect send("mere", "SERIAL 1500") == "OK shed ROTARY-50 serial 1500"
    expect refusal("mere", "SERIAL 1501") == "wrong_serial"
    expect send("mere", "SERIAL 1600") == "OK shed ROTARY-50 serial 1600"
  })
}

test "her order stays, but its list is stale unless the number is the same" {
  with_shelf(["LN-30 12"], () => {
    run_all("mere", ["ORDER", "ADD {liners}", "PACK", "SERIAL 1600"])
    expect refusal("mere", "TAKE") == "stale" and level_of("LN-30") == 12
    run_all("mere", ["PACK", "SERIAL 1600"])
    expect send("mere", "TAKE") == "OK taken, 4 to bring, 0 short, job 1"
  })
}

test "an open job goes on after a correction" {
  with_shelf(["LN-30 12"], () => {
    _ = take_for("mere", ["bail:7-8/cluster/cup/liner"])
    run_all("mere", ["SERIAL 1600"])
    expect send("mere", "JOBS") == "  1 rimu shed mere, 8 to fit, 0 short\nOK 1 job"
    expect send("mere", "DONE 1 bail:7") == "OK fitted 4, 4 to fit, 0 short"
    expect send("mere", "RETURN 1").ends_with("\nOK returned 4") and level_of("LN-30") == 8
  })
}

test "a job's piece that the corrected number rules out can only be returned" {
  (number, target, serial) =
    each(("LN-31", liners, 1199), ("PK-20", "bail:7/pulsator/diaphragm", 2500))
  with_shelf(["{number} 4"], () => {
    _ = take_for("mere", [target])
    run_all("mere", ["SERIAL {serial}"])
    expect refusal("mere", "DONE 1") == "stale"
    run_all("mere", ["RETURN 1"])
    expect level_of(number) == 4
  })
}

test "a fitted part that's outside the corrected number's range is still shown, but not offered" {
  with_rotary(1500, () => {
    run_all("mere", ["FIT {liners} LN-31", "SERIAL 1199"])
    resume_with([])
    expect send("mere", "LIST bail:7/cluster/cup")
      .starts_with("  liner: 4 x LN-31 Round liner (not for this machine)")
    expect offered_at(liners) == ["LN-30"]
  })
}

test "a number that would lose a fitting is refused until that has been unfitted" {
  (serial, target, number, corrected) = each(
    (1500, "/bail:7/pulsator:1/diaphragm:2", "PD-20", 2500),
    (2500, "/bail:7/pulsator:1/coil:1", "PC-20", 1500),
    (1500, "/bail:7/pulsator:1", "PU-100", 2500),
  )
  with_rotary(serial, () => {
    run_all("mere", ["FIT {liners} LN-30", "FIT {target} {number}"])
    expect send("mere", "SERIAL {corrected}")
      == "ERR fitting_in_way that serial number would lose the fitting at {target}"
    if each(false, true) { resume_with([]) }
    expect send("mere", "MACHINE shed") == "OK shed ROTARY-50 serial {serial}"
    expect send("mere", "FIND {target}").starts_with("  has 1 x {number} ")
    run_all("mere", ["UNFIT {target}", "SERIAL {corrected}"])
    resume_with([])
  })
}

test "a correction doesn't take a fitted part back to the one that it replaces" {
  with_rotary(2500, () => {
    run_all("mere", ["COUNT PU-100 1", "FIT bail:7/pulsator PU-200", "SERIAL 1500"])
    expect offered_at("bail:7/pulsator") == ["PU-200"]
    run_all("mere", ["SERIAL 2500"])
    resume_with([("replaced-by PU-200", "replaced-by PU-200 serials 1600-")])
    expect refusal("mere", "SERIAL 1500") == "fitting_in_way"
    expect offered_at("bail:7/pulsator") == ["PU-200"]
  })
}

test "a fitting that the upgrades hide or displace only stops a number that has no place for it" {
  with_rotary(1500, () => {
    resume_with([("MM-1 with meters", "MM-1 with meters serials 1200-")])
    run_all("mere", ["UPGRADE meters", "FIT bail:3/meter MM-1", "DOWNGRADE meters"])
    run_all("mere", ["FIT pump VP-1", "UPGRADE vsd", "SERIAL 2500"])
    expect send("mere", "SERIAL 1199").ends_with("would lose the fitting at /bail:3/meter:1")
    run_all("mere", ["UPGRADE meters", "UNFIT bail:3/meter", "DOWNGRADE meters", "SERIAL 1199"])
  })
}

test "a step back doesn't stop a correction, and comes back only where it then has a place" {
  with_rotary(1500, () => {
    run_all("mere", ["OPEN bail:7/pulsator", "FIT diaphragm PD-20", "FIT . PU-200", "SERIAL 2500"])
    (serial, shown) = each((1500, "PD-20"), (2500, "PD-10"))
    run_all("mere", ["SERIAL {serial}", "UNFIT ."])
    resume_with([])
    run_all("mere", ["SERIAL 1500"])
    expect send("mere", "LIST bail:7/pulsator").starts_with("  diaphragm: 2 x {shown} ")
  })
}

test "when a correction races a fitting that it has no place for, just one is recorded" {
  (request, reason) = each(("FIT bail:7/pulsator/diaphragm PD-20", "no_place"), ("DONE 1", "stale"))
  with_shelf(["PK-20 1"], () => {
    _ = take_for("mere", ["bail:7/pulsator/diaphragm"])
    tom_joins()
    (corrected, fitted) = simulate(only: [], () => {
      tasks.all(() => refusal("mere", "SERIAL 2500"), () => refusal("tom", request))
    })

    expect (corrected is none and fitted == reason)
      or (corrected == "fitting_in_way" and fitted is none)
    resume_with([])
  })
}

test "whatever fails, a confirmed correction is kept, and a refused one isn't" {
  with_rotary(1500, () => {
    run_all("mere", ["FIT {liners} LN-30"])
    answer = simulate(() => send("mere", "SERIAL 2500"))
    resume_with([])
    found = send("mere", "MACHINE shed")
    is_refused = answer.starts_with("ERR") and not answer.starts_with("ERR unsure")
    expect (found == "OK shed ROTARY-50 serial 2500" and not is_refused)
      or (found == "OK shed ROTARY-50 serial 1500" and not answer.starts_with("OK"))
    expect send("mere", "FIND {liners}").starts_with("  has 4 x LN-30")
  })
}
