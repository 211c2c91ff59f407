// Connecting, and choosing a machine. These are scenes, which run the real main on a simulated
// network, disk and clock. Those for the other commands are in scenes/.
import tasks
import server/scenarios { checkpoint, power_loss, send_sigterm, set_disk_fault, start, write_bytes }
import ./helpers { example_catalog }
import ./scenes/scene {
  converse, count_in, level_of, liners, mere_returns, refusal, restart_with, resume_with, run_all,
  send, sign_in, stock_up, take_for, tom_joins, with_cluster_packed, with_rotary, with_server,
  with_shelf,
}

with scenarios

// ## The connection

test "a stranger is disconnected, and the lines after the first aren't run" {
  with_server(() => {
    first_line = each("LOGIN a-long-token-for-nobody", "LOGIN", "FARMS", "EHLO")
    answer = write_bytes("stranger", "{first_line}\nNEWFARM rimu Rimu Downs\n", 10s)
    expect answer.bytes().ends_with("LOGIN to begin\nERR denied begin with LOGIN and your token\n")
    expect answer.is_closed()
    expect send("mere", "FARMS") == "OK 0 farms"
  })
}

test "a mistyped line is refused, and the dialogue goes on until QUIT" {
  with_server(() => {
    expect refusal("mere", "FRAMS") == "unknown"
    expect refusal("mere", "NEWFARM totara") == "usage"
    expect send("mere", "help\r").contains("  NEWFARM farm title")
    expect write_bytes("mere", "QUIT\n", 1s).is_closed()
  })
}

test "a line that's too long is refused" {
  with_server(() => {
    expect refusal("mere", "FARMS " + "x".repeat(5_000)) == "too_long"
  })
}

test "an open order outlasts 29 minutes' silence, but not 31" {
  with_rotary(1500, () => {
    run_all("mere", ["ORDER", "ADD pump"])
    scenarios.wait(29m, jumps: 5)
    expect send("mere", "ORDER") == "  /pump\nOK 1 place on the order"
    scenarios.wait(31m, jumps: 5)
    expect write_bytes("mere", "", 1s).is_closed()
  })
}

test "a line has two minutes to arrive, and one that's cut off isn't run" {
  with_server(() => {
    _ = write_bytes("mere", "RECEIVE OR-7 1", 110s)
    expect send("mere", "0") == "OK 10 x OR-7 O-ring"
    expect write_bytes("mere", "RECEIVE OR-7 1", 130s).is_closed()
    sign_in("tom")
    expect send("tom", "STOCK OR-7") == "OK 10 x OR-7 O-ring"
  })
}

// ## Farms and machines

test "farms are saved, and found whatever the case and the macrons" {
  with_server(() => {
    expect send("mere", "NEWFARM Kowhai Ngā Kōwhai") == "OK kowhai Ngā Kōwhai"
    expect send("mere", "NEWFARM rimu Rimu Downs") == "OK rimu Rimu Downs"
    expect refusal("mere", "NEWFARM rimu Another") == "exists"

    power_loss()
    start([])
    sign_in("tom")
    converse(
      "tom",
      """
        > FARMS
          kowhai Ngā Kōwhai
          rimu Rimu Downs
        OK 2 farms
        > FARMS NGA kow
          kowhai Ngā Kōwhai
        OK 1 farm
        """,
    )
  })
}

test "a write that can't be saved says so, and isn't shown" {
  with_server(() => {
    set_disk_fault(:full)
    expect refusal("mere", "NEWFARM rimu Rimu Downs") == "not_saved"
    expect send("mere", "FARMS") == "OK 0 farms"
  })
}

test "a machine is chosen on its own farm" {
  with_server(() => {
    expect refusal("mere", "MACHINE shed") == "choose_farm"
    expect refusal("mere", "FARM rimu") == "no_farm"
    run_all("mere", ["NEWFARM rimu Rimu Downs", "NEWFARM rimu-2 The runoff", "FARM rimu-2"])
    expect refusal("mere", "INSTALL shed BAIL 1500") == "no_model"
    expect refusal("mere", "INSTALL shed ROTARY-50 999") == "wrong_serial"
    expect send("mere", "INSTALL shed rotary-50 1500") == "OK shed ROTARY-50 serial 1500"
    expect refusal("mere", "INSTALL shed ROTARY-50 1501") == "exists"
    expect send("mere", "MACHINE shed") == "OK shed ROTARY-50 serial 1500"

    expect send("mere", "FARM rimu") == "OK rimu Rimu Downs"
    expect refusal("mere", "UPGRADE vsd") == "choose_machine"
    expect refusal("mere", "MACHINE shed") == "no_machine"
  })
}

test "others see a machine's upgrades, and that it's been retired" {
  with_rotary(1500, () => {
    run_all("mere", ["UPGRADE vsd", "UPGRADE meters", "UPGRADE vsd", "DOWNGRADE meters"])
    expect refusal("mere", "UPGRADE vds") == "no_upgrade"
    expect refusal("mere", "DOWNGRADE meters") == "no_upgrade"

    sign_in("tom")
    expect send("tom", "FARM rimu") == "  shed ROTARY-50 serial 1500 with vsd\nOK rimu Rimu Downs"
    expect send("tom", "RETIRE shed") == "OK retired shed"
    expect refusal("mere", "UPGRADE meters") == "no_machine"
  })
}

test "the server won't start on a bad catalog, or one that has dropped an installed model" {
  with_rotary(1500, () => {
    send_sigterm()
    scenarios.write_file("catalog.txt", each("model", "model OTHER Another model").bytes)
    since = checkpoint()
    start([])
    expect since.exit_codes() == [2]
  })
}

// ## Jobs

test "jobs are numbered across the depot, and anyone may list and return them" {
  with_shelf(["VP-1 1", "LN-30 3"], () => {
    expect send("mere", "JOBS") == "OK 0 jobs"
    expect take_for("mere", ["pump"]) == "OK taken, 1 to bring, 0 short, job 1"
    sign_in("tom")
    run_all("tom", ["NEWFARM kauri Kauri", "FARM kauri", "INSTALL old HERRINGBONE-20 7"])
    run_all("tom", ["MACHINE old"])
    expect take_for("tom", ["bail:1/cluster"]) == "OK taken, 3 to bring, 2 short, job 2"

    _ = restart_with([])
    scenarios.close("mere")
    sign_in("mere")
    converse(
      "mere",
      """
        > JOBS
          1 rimu shed mere, 1 to fit, 0 short
          2 kauri old tom, 3 to fit, 2 short
        OK 2 jobs
        > RETURN 2
          van 3 x LN-30 Square liner
        OK returned 3
        > JOBS
          1 rimu shed mere, 1 to fit, 0 short
        OK 1 job
        """,
    )
    expect level_of("LN-30") == 3
    for id in [0, 2, 3] { expect refusal("mere", "RETURN {id}") == "no_job" }

    expect refusal("mere", "RETURN pump") == "usage"
    resume_with([])
    expect take_for("mere", []) == "OK taken, 0 to bring, 0 short, job 3"
  })
}

test "a machine can't be retired until its jobs have been returned" {
  with_shelf([], () => {
    _ = take_for("mere", ["pump"])
    run_all("mere", ["INSTALL spare ROTARY-50 1501", "RETIRE spare"])
    expect refusal("mere", "RETIRE shed") == "job_open"
    expect send("mere", "RETURN 1") == "OK returned 0"
    expect send("mere", "RETIRE shed") == "OK retired shed"
  })
}

test "a RETURN that the shelf has no room for puts nothing back, and can be tried again" {
  with_shelf(["LN-30 4", "OR-7 1"], () => {
    _ = take_for("mere", ["bail:1/cluster"])
    run_all("mere", ["COUNT OR-7 1000000000"])
    expect refusal("mere", "RETURN 1") == "full" and level_of("LN-30") == 0
    run_all("mere", ["COUNT OR-7 999999999", "RETURN 1"])
    expect level_of("LN-30") == 4
  })
}

test "a job shows which piece goes where, what's short and what's in the van" {
  with_shelf(["LN-20 4", "LN-30 190"], () => {
    _ = take_for("mere", ["bail/cluster/cup/liner"])
    converse(
      "mere",
      """
        > JOB 1
          fit 4 x LN-20 at /bail:1/cluster:1/cup:1-4/liner:1
          fit 188 x LN-30 at /bail:2-48/cluster:1/cup:1-4/liner:1
          fit 2 x LN-30 at /bail:49/cluster:1/cup:1-2/liner:1
          short 2 for LN-10 at /bail:49/cluster:1/cup:3-4/liner:1
          short 4 for LN-10 at /bail:50/cluster:1/cup:1-4/liner:1
          van 4 x LN-20 Long-life liner
          van 190 x LN-30 Square liner
        OK 194 to fit, 6 short
        > JOB 2
        ERR no_job there's no such open job, see JOBS
        > DONE 1
        OK fitted 194, 0 to fit, 6 short
        """,
    )

    run_all("mere", ["COUNT LN-30 10", "OPEN bail:3"])
    rows = send("mere", "JOB 1")
    _ = take_for(
      "mere",
      rows.lines().filter_map(row => row.strip_prefix("  short ")?.words().get(4)),
    )
    expect send("mere", "DONE 2") == "OK fitted 6, 0 to fit, 0 short"
    expect send("mere", "JOB 1") == "OK 0 to fit, 0 short"
  })
}

test "a FIT uses the piece of the oldest job that was waiting for it, and settles the others" {
  with_shelf(["LN-20 4", "LN-30 8"], () => {
    for _ in 0..4 { _ = take_for("mere", [liners]) }

    run_all("mere", ["INSTALL other ROTARY-50 1500", "MACHINE other", "FIT {liners} LN-30"])
    run_all("mere", ["MACHINE shed", "FIT bail:7/cluster/cup:1-3/liner LN-30"])
    run_all("mere", ["FIT bail:7/cluster/cup:1/liner LN-30"])
    converse(
      "mere",
      """
        > JOBS
          1 rimu shed mere, 1 to fit, 0 short
          2 rimu shed mere, 1 to fit, 0 short
          3 rimu shed mere, 1 to fit, 0 short
          4 rimu shed mere, 0 to fit, 1 short
        OK 4 jobs
        > RETURN 1
          van 4 x LN-20 Long-life liner
        OK returned 4
        > RETURN 2
          van 1 x LN-30 Square liner
        OK returned 1
        > RETURN 3
          van 4 x LN-30 Square liner
        OK returned 4
        """,
    )
  })
}

test "a FIT of a whole part settles the units inside it, whose pieces stay in the van" {
  with_shelf(["PK-20 2"], () => {
    _ = take_for("mere", ["bail:1/pulsator/diaphragm", "bail:11/pulsator/diaphragm"])
    run_all("mere", ["FIT bail:1/pulsator PU-200"])
    converse(
      "mere",
      """
        > JOB 1
          fit 2 x PD-20 at /bail:11/pulsator:1/diaphragm:1-2
          van 2 x PK-20 Pulsator service kit
        OK 2 to fit, 0 short
        """,
    )
  })
}

// Returns a job's last line, and then how many items are in its van.
fn progress_of(id: Int) -> (Text, Int) {
  rows = send("mere", "JOB {id}").lines().map(row => copy row)
  in_van = rows.filter_map(row => row.strip_prefix("  van ")?.cut(' ').0.to_int()).sum()
  (rows[rows.size - 1], in_van)
}

test "UNFIT reopens what the fitting that it takes back settled, and not what an earlier one did" {
  with_shelf(["LN-30 8"], () => {
    for _ in 0..2 {
      _ = take_for("mere", [liners])
      run_all("mere", ["FIT {liners} LN-30"])
    }

    resume_with([])
    run_all("mere", ["UNFIT {liners}"])
    expect progress_of(1) == ("OK 0 to fit, 0 short", 0)
    expect progress_of(2) == ("OK 4 to fit, 0 short", 4)
    run_all("mere", ["UNFIT bail:7/cluster/cup:1/liner"])
    expect progress_of(1) == ("OK 1 to fit, 0 short", 1)
    expect level_of("LN-30") == 0
  })
}

test "a piece stays used once its fitting is too far back to be taken back" {
  with_shelf(["LN-30 4"], () => {
    _ = take_for("mere", [liners])
    for _ in 0..3 { run_all("mere", ["FIT {liners} LN-30"]) }

    for _ in 0..3 { run_all("mere", ["UNFIT {liners}"]) }

    run_all("mere", ["FIT {liners} LN-30", "UNFIT {liners}"])
    expect progress_of(1) == ("OK 0 to fit, 0 short", 0)
  })
}

test "UNFIT of a whole part reopens what was fitted in it since, but not before" {
  with_shelf(["PK-20 1"], () => {
    _ = take_for("mere", ["bail:1/pulsator/diaphragm"])
    run_all("mere", ["OPEN bail:1/pulsator", "FIT diaphragm PD-20", "FIT . PU-100"])
    run_all("mere", ["COUNT OR-7 3"])
    _ = take_for("mere", ["seal"])
    run_all("mere", ["FIT seal OR-7", "UNFIT ."])
    expect progress_of(1) == ("OK 0 to fit, 0 short", 4)
    expect progress_of(2) == ("OK 3 to fit, 0 short", 3)
    run_all("mere", ["UNFIT diaphragm"])
    expect progress_of(1) == ("OK 2 to fit, 0 short", 1)
  })
}

test "half a job is done, and the rest goes back" {
  with_shelf(["PK-20 6", "OR-7 40"], () => {
    expect take_for("mere", ["bail:7-8/pulsator/diaphragm", "bail:7-8/pulsator/seal"])
      == "OK taken, 2 to bring, 0 short, job 1"
    resume_with([])
    converse(
      "mere",
      """
        > JOBS
          1 rimu shed mere, 10 to fit, 0 short
        OK 1 job
        > DONE 1 bail:7
        OK fitted 5, 5 to fit, 0 short
        > DONE 1 bail:7
        OK fitted 0, 5 to fit, 0 short
        > RETURN 1
          van 1 x PK-20 Pulsator service kit
          van 1 x PS-20 Stainless spring
        OK returned 2
        """,
    )
    expect send("mere", "LIST bail:7/pulsator").contains("2 x PD-20")
    expect send("mere", "LIST bail:8/pulsator").contains("2 x PD-10")
    expect ["PK-20", "PS-20", "OR-7"].map(number => level_of(number)) == [5, 1, 40]
    expect refusal("mere", "RETURN 1") == "no_job" and refusal("mere", "DONE 1") == "no_job"
    expect take_for("mere", ["pump"]).ends_with(", job 2")
  })
}

test "adapters are used with their part, and are unused again after UNFIT" {
  with_shelf(["PU-200 3", "AD-1 3", "AD-2 3", "CL-5 6"], () => {
    _ = take_for("mere", ["bail:1-3/pulsator"])
    run_all("mere", ["FIT bail:2/pulsator PU-200"])
    expect send("mere", "DONE 1") == "OK fitted 2, 0 to fit, 0 short"
    resume_with([])
    run_all("mere", ["UNFIT bail:3/pulsator"])
    expect send("mere", "JOB 1").ends_with("\nOK 1 to fit, 0 short")
    expect refusal("mere", "RETIRE shed") == "job_open"
    converse(
      "mere",
      """
        > RETURN 1
          van 1 x AD-1 Pulsator mounting adapter
          van 1 x AD-2 24 V power adapter
          van 2 x CL-5 Pipe clamp
          van 1 x PU-200 Electronic pulsator
        OK returned 5
        > UNFIT bail:1/pulsator
        OK unfitted 1 at /bail:1/pulsator
        """,
    )
    expect ["AD-1", "AD-2", "CL-5", "PU-200"].map(number => level_of(number)) == [1, 1, 2, 1]
  })
}

test "DONE fits a whole part, and not the pieces that were ordered for the old one" {
  kits = each(1, 2)
  with_shelf(["PU-100 1", "PK-20 {kits}"], () => {
    _ = take_for("mere", ["bail:1/pulsator", "bail:1-2/pulsator/diaphragm"])
    if kits == 1 {
      expect send("mere", "JOB 1").lines()[..3] == [
        "  fit 1 x PU-100 at /bail:1/pulsator:1",
        "  fit 2 x PD-20 at /bail:2/pulsator:1/diaphragm:1-2",
        "  short 2 for PD-10 at /bail:1/pulsator:1/diaphragm:1-2",
      ]
    }

    expect send("mere", "DONE 1") == "OK fitted 3, 0 to fit, 0 short"
    expect send("mere", "RETURN 1").ends_with("\nOK returned {3 + kits}")
    expect ["OR-7", "PS-20", "PK-20"].map(number => level_of(number)) == [3, 1, kits - 1]
  })
}

test "a unit that two jobs share is fitted once, and DONE doesn't undo a FIT" {
  with_shelf(["LN-30 12"], () => {
    for target in [liners, liners, "bail:8/cluster/cup/liner"] { _ = take_for("mere", [target]) }

    expect send("mere", "DONE 2") == "OK fitted 4, 0 to fit, 0 short"
    expect send("mere", "DONE 1") == "OK fitted 0, 0 to fit, 0 short"
    run_all("mere", ["FIT bail:8/cluster/cup:1/liner LN-31"])
    expect send("mere", "DONE 3") == "OK fitted 3, 0 to fit, 0 short"
    expect send("mere", "LIST bail:8/cluster/cup:1").contains("1 x LN-31")
    expect [1, 2, 3].map(id => count_in(send("mere", "RETURN {id}"), "van", "LN-30")) == [4, 0, 1]
  })
}

test "DONE records nothing if one of its pieces no longer fits" {
  with_shelf(["VP-1 1", "LN-30 4"], () => {
    _ = take_for("mere", ["pump", liners])
    run_all("mere", ["UPGRADE vsd"])
    expect refusal("mere", "DONE 1") == "stale"
    expect send("mere", "LIST bail:7/cluster/cup").contains("4 x LN-10")
    expect send("mere", "DONE 1 bail") == "OK fitted 4, 1 to fit, 0 short"
    expect send("mere", "RETURN 1") == "  van 1 x VP-1 Vane vacuum pump\nOK returned 1"
  })
}

test "a job whose position has been renamed is stale, and can be returned" {
  with_shelf(["PK-20 1"], () => {
    _ = take_for("mere", ["bail:7/pulsator/diaphragm"])
    resume_with([("has diaphragm", "has membrane")])
    for request in ["DONE 1", "DONE 1 bail:7/pulsator/diaphragm"] {
      expect refusal("mere", request) == "stale"
    }

    expect send("mere", "RETURN 1") == "  van 1 x PK-20 Pulsator service kit\nOK returned 1"
  })
}

test "DONE reads its place from the top, and refuses one that's mistyped" {
  with_shelf(["PK-20 1"], () => {
    _ = take_for("mere", ["bail:7-8/pulsator/diaphragm"])
    run_all("mere", ["OPEN bail:1", "FIT /bail:8/pulsator PU-200"])
    for target in ["bial:7", "bail:7-80"] {
      expect refusal("mere", "DONE 1 {target}") == "no_place"
    }

    for target in ["pump", "bail:8/pulsator/diaphragm"] {
      expect send("mere", "DONE 1 {target}") == "OK fitted 0, 2 to fit, 0 short"
    }

    expect send("mere", "DONE 1 bail:7") == "OK fitted 2, 0 to fit, 0 short"
  })
}

test "a job is returned as it was taken, whatever the catalog has become" {
  rotary = "model ROTARY-50 x\nhas bail 50 BAIL\nassembly BAIL x\nhas pulsator 1 P\npart P x\n"
    + "has diaphragm 2 PD-20\npart PD-20 x\n"
  kit = each("", "assembly PK-20 x", "kit PK-20 Pulsator service kit\ncontains 9 PD-20")
  with_shelf(["PK-20 2"], () => {
    _ = take_for("mere", ["bail:7-8/pulsator/diaphragm"])
    run_all("mere", ["DONE 1 bail:7"])
    resume_with([(example_catalog.utf8_lossy(), rotary + kit)])
    van = [
      "  van 3 x OR-7 O-ring",
      "  van 1 x PK-20 Pulsator service kit",
      "  van 1 x PS-20 Stainless spring",
    ].join("\n")
    expect send("mere", "JOB 1").ends_with("{van}\nOK 2 to fit, 0 short")
    expect send("mere", "RETURN 1") == "{van}\nOK returned 5"
    resume_with([])
    expect ["OR-7", "PK-20", "PS-20"].map(number => level_of(number)) == [3, 1, 1]
  })
}

test "DONE doesn't record a piece that the catalog has dropped, or made into a kit" {
  with_shelf(["VP-1 1"], () => {
    _ = take_for("mere", ["pump"])
    resume_with([("1 VP-1", "1 VP-2"), ("part VP-1 Vane vacuum pump", each("", "kit VP-1 Kit"))])
    expect refusal("mere", "DONE 1") == "stale"
    expect send("mere", "RETURN 1").ends_with("\nOK returned 1")
  })
}

test "when two technicians finish and return a job at once, each piece is used or put back once" {
  requests = each(["DONE 1", "DONE 1"], ["DONE 1", "RETURN 1"], ["RETURN 1", "RETURN 1"])
  with_shelf(["LN-30 4"], () => {
    _ = take_for("mere", [liners])
    tom_joins()
    answers = simulate(only: [], () => {
      tasks.map_index(2, at => send(["mere", "tom"][at], requests[at]))
    })

    _ = send("mere", "RETURN 1")
    fitted = count_in(send("mere", "FIND {liners}"), "has", "LN-30")
    expect fitted + level_of("LN-30") == 4
    expect 4 * answers.count(it => it.starts_with("OK fitted 4,")) == fitted
    expect 4 * answers.count(it => it.ends_with("OK returned 4")) == level_of("LN-30")
  })
}

test "a machine that's retired as its list is taken is left with no job" {
  with_cluster_packed(() => {
    tom_joins()
    (taken, retired) = simulate(only: [], () => {
      tasks.all(() => refusal("mere", "TAKE"), () => refusal("tom", "RETIRE shed"))
    })

    expect (taken is none and retired == "job_open") or (taken == "no_machine" and retired is none)
    expect send("mere", "JOBS").ends_with(if taken is none { "OK 1 job" } else { "OK 0 jobs" })
  })
}

// The liners on the shelf, in jobs 1 and 2, and on the machine.
fn liners_everywhere() -> List<Int> {
  [
    level_of("LN-30"),
    count_in(send("mere", "JOB 1"), "van", "LN-30"),
    count_in(send("mere", "JOB 2"), "van", "LN-30"),
    count_in(send("mere", "FIND bail/cluster"), "has", "LN-30"),
  ]
}

test "whatever fails, the shelf, the vans and the machine change together or not at all" {
  set_time_limit(120s)
  (request, after) = each(
    ("TAKE", [1, 2, 4, 2]),
    ("DONE 1", [5, 0, 0, 4]),
    ("FIT bail:7/cluster/cup:3/liner LN-30", [5, 1, 0, 3]),
    ("FIT bail:9/cluster/cup:3/liner LN-30", [5, 1, 0, 3]),
    ("UNFIT {liners}", [5, 4, 0, 0]),
    ("RETURN 1", [7, 0, 0, 2]),
  )
  with_shelf(["LN-30 9"], () => {
    _ = take_for("mere", [liners])
    run_all("mere", ["DONE 1 bail/cluster/cup:1-2", "ORDER", "ADD bail:8/cluster/cup", "PACK"])
    answer = simulate(() => send("mere", request))
    resume_with([])
    found = liners_everywhere()
    expect (found == after and not answer.starts_with("ERR not_saved"))
      or (found == [5, 2, 0, 2] and not answer.lines().any(it => it.starts_with("OK")))
  })
}

// ## Jobs on a machine that has changed

fn with_pulsator_set(scenario: fn()) {
  with_shelf(["PU-200 1", "AD-1 1", "AD-2 1", "CL-5 2"], scenario)
}

fn stale_at(target: Str) -> Text {
  "ERR stale the unit at {target} can't be fitted as it was packed, so RETURN this job"
}

test "a unit is stale while its share lacks an adapter that's now needed" {
  with_pulsator_set(() => {
    run_all("mere", ["SERIAL 2500"])
    _ = take_for("mere", ["bail:7/pulsator"])
    run_all("mere", ["SERIAL 1500"])
    converse(
      "mere",
      """
        > JOB 1
          stale 1 x PU-200 at /bail:7/pulsator:1
          van 1 x PU-200 Electronic pulsator
        OK 1 to fit, 0 short
        """,
    )
    expect send("mere", "DONE 1") == stale_at("/bail:7/pulsator:1")
    expect send("mere", "LIST bail:7").contains("1 x PU-100")
    run_all("mere", ["SERIAL 2500"])
    expect send("mere", "JOB 1").starts_with("  fit 1 x PU-200 at /bail:7/pulsator:1\n")
    expect send("mere", "DONE 1") == "OK fitted 1, 0 to fit, 0 short"
  })
}

test "a fitting uses up only the adapters that the machine needs at that time" {
  (first, second, levels) = each(
    ("SERIAL 2500", "DONE 1", [1, 1, 2]),
    ("UPGRADE 24v-rail", "FIT bail:7/pulsator PU-200", [0, 1, 0]),
    ("DONE 1", "UPGRADE 24v-rail", [0, 0, 0]),
  )
  with_pulsator_set(() => {
    _ = take_for("mere", ["bail:7/pulsator"])
    run_all("mere", [first, second])
    resume_with([])
    expect send("mere", "RETURN 1").ends_with("OK returned {levels.sum()}")
    expect ["AD-1", "AD-2", "CL-5"].map(number => level_of(number)) == levels
  })
}

test "a unit is stale while its piece isn't an option, and the others can still be done" {
  with_shelf(["LN-31 4", "OR-7 1", "VP-1 1"], () => {
    _ = take_for("mere", ["bail:7/cluster", "pump"])
    run_all("mere", ["SERIAL 1199", "UPGRADE vsd"])
    converse(
      "mere",
      """
        > JOB 1
          fit 1 x OR-7 at /bail:7/cluster:1/seal:1
          stale 4 x LN-31 at /bail:7/cluster:1/cup:1-4/liner:1
          stale 1 x VP-1 at /pump:1
          van 4 x LN-31 Round liner
          van 1 x OR-7 O-ring
          van 1 x VP-1 Vane vacuum pump
        OK 6 to fit, 0 short
        > DONE 1 pump
        {stale_at("/pump:1")}
        > DONE 1 bail:7/cluster/seal
        OK fitted 1, 5 to fit, 0 short
        """,
    )
    expect send("mere", "RETURN 1").ends_with("\nOK returned 5")
  })
}

// ## Pieces that go on where JOB didn't name them

test "the unit that was served last loses its piece, until that fitting is taken back" {
  with_shelf(["LN-30 8"], () => {
    _ = take_for("mere", ["bail:7-8/cluster/cup/liner"])
    for _ in 0..2 { run_all("mere", ["FIT bail:9/cluster/cup/liner LN-30"]) }

    resume_with([])
    for _ in 0..2 {
      converse(
        "mere",
        """
          > JOB 1
            fit 4 x LN-30 at /bail:7/cluster:1/cup:1-4/liner:1
            stale 4 x LN-30 at /bail:8/cluster:1/cup:1-4/liner:1
            van 4 x LN-30 Square liner
          OK 8 to fit, 0 short
          > DONE 1
          {stale_at("/bail:8/cluster:1/cup:1/liner:1")}
          > UNFIT bail:9/cluster/cup/liner
          OK unfitted 4 at /bail:9/cluster/cup/liner
          """,
      )
    }

    expect send("mere", "JOB 1")
      .starts_with("  fit 8 x LN-30 at /bail:7-8/cluster:1/cup:1-4/liner:1\n")
    expect send("mere", "RETURN 1").ends_with("\nOK returned 8")
  })
}

test "a FIT that corrects another uses the van's pieces" {
  with_shelf(["LN-30 4"], () => {
    _ = take_for("mere", [liners])
    run_all("mere", ["FIT {liners} LN-20", "FIT {liners} LN-30"])
    expect send("mere", "RETURN 1") == "OK returned 0"
  })
}

test "pieces that go on each other's units are used" {
  with_shelf(["LN-20 2", "LN-30 2"], () => {
    _ = take_for("mere", [liners])
    run_all("mere", ["OPEN bail:7/cluster", "FIT cup:1-2/liner LN-30", "FIT cup:3-4/liner LN-20"])
    expect send("mere", "RETURN 1") == "OK returned 0"
  })
}

test "adapters go with their piece to another unit, but not to another machine" {
  (name, returned) = each(("shed", 0), ("yard", 5))
  with_pulsator_set(() => {
    _ = take_for("mere", ["bail:7/pulsator"])
    run_all("mere", ["INSTALL yard ROTARY-50 1500", "MACHINE {name}", "FIT bail:8/pulsator PU-200"])
    expect send("mere", "RETURN 1").ends_with("OK returned {returned}")
  })
}

test "a kit's spare piece is used" {
  with_shelf(["PK-20 1"], () => {
    _ = take_for("mere", ["bail:7/pulsator/diaphragm"])
    run_all("mere", ["DONE 1", "FIT bail:7/pulsator/spring PS-20"])
    expect send("mere", "RETURN 1") == "  van 3 x OR-7 O-ring\nOK returned 3"
  })
}

test "a piece whose share lacks an adapter takes another unit's, which is then stale" {
  with_shelf(["PU-200 2", "AD-1 2", "CL-5 4", "VP-1 1", "AD-2 1"], () => {
    resume_with([("Vane vacuum pump", "Vane vacuum pump\nneeds 1 AD-2")])
    run_all("mere", ["UPGRADE 24v-rail"])
    _ = take_for("mere", ["bail:7/pulsator", "pump"])
    run_all("mere", ["DOWNGRADE 24v-rail", "FIT bail:7/pulsator PU-200"])
    converse(
      "mere",
      """
        > JOB 1
          stale 1 x VP-1 at /pump:1
          van 1 x VP-1 Vane vacuum pump
        OK 1 to fit, 0 short
        """,
    )
  })
}

test "a unit that waits again is stale if its piece has gone on elsewhere meanwhile" {
  with_shelf(["LN-30 4"], () => {
    _ = take_for("mere", [liners])
    run_all("mere", [
      "FIT {liners} LN-20",
      "FIT bail:8/cluster/cup:1/liner LN-30",
      "UNFIT {liners}",
    ])
    expect send("mere", "DONE 1") == stale_at("/bail:7/cluster:1/cup:4/liner:1")
    expect progress_of(1) == ("OK 4 to fit, 0 short", 3)
  })
}

test "when a DONE races a FIT of its pieces elsewhere, each piece is used once" {
  with_shelf(["LN-30 4"], () => {
    _ = take_for("mere", [liners])
    tom_joins()
    (done, fitted) = simulate(only: [], () => {
      tasks.all(
        () => refusal("mere", "DONE 1"),
        () => refusal("tom", "FIT bail:8/cluster/cup/liner LN-30"),
      )
    })

    expect fitted is none and progress_of(1).1 == 0
    run_all("tom", ["UNFIT bail:8/cluster/cup/liner", "RETURN 1"])
    expect (done is none and level_of("LN-30") == 0) or (done == "stale" and level_of("LN-30") == 4)
  })
}

// ## Against a plain model
// This reads only the replies' text, so it also covers the parsing and printing around the proofs.

// Each of a slot's `numbers` replaces those before it, one way.
table Slot  | path: Str            | per_bail: Int | numbers: Str {
  liner     | "cluster/cup/liner"  | 4             | "LN-10 LN-20 LN-30"
  pulsator  | "pulsator"           | 1             | "PU-100 PU-200"
  diaphragm | "pulsator/diaphragm" | 2             | "PD-10 PD-20"
}

// Bail 1's number is the start of bail 11's.
table Bails | first: Int | last: Int {
  one       | 1          | 1
  eleven    | 11         | 11
  most      | 1          | 11
}

type Generation = Int where 0 <= it <= 2
type Action = fit(Bails, Slot, Generation) | unfit(Bails, Slot) | order(Bails, Slot) | power_cut
type Actions = List<Action> where it.size <= 10

// Which of its numbers has been fitted in each bail's slots.
type Fitted = Map<(Int, Slot), Int>

// `before` has the whole shed as it was before each slot's latest FIT.
data Shed { fitted: Fitted = Map(), before: Map<(Int, Slot), Fitted> = Map() }

fn Slot.number(self, generation: Int) -> Text { @numbers.words().get(generation) else "VP-1" }

fn place_of(bails: Bails, slot: Slot) -> Text { "bail:{bails.first}-{bails.last}/{slot.path}" }

// The new pulsator has no diaphragms.
fn Shed.has_slot(self, bail: Int, slot: Slot) -> Bool {
  slot is not :diaphragm or @fitted.get((bail, :pulsator)) != 1
}

// The generation in each of these bails that has the slot.
fn Shed.generations(self, bails: Bails, slot: Slot) -> List<Int> {
  var found = List<Int>()
  for bail in bails.first..=bails.last {
    if @has_slot(bail, slot) { found.push(@fitted.get((bail, slot)) else 0) }
  }

  found
}

// Makes a slot, and what's inside it, as `other` has them, with no step back.
fn Shed.reset(edit self, bail: Int, slot: Slot, other: Fitted) {
  for part in Slot.all.filter(it => it.path.starts_with(slot.path)) {
    @before.swap_remove((bail, part))
    @fitted.swap_remove((bail, part))
    if other.get((bail, part)) is some(generation) { @fitted[(bail, part)] = generation }
  }
}

fn Shed.fit(edit self, bails: Bails, slot: Slot, generation: Int) {
  before = copy @fitted
  for bail in bails.first..=bails.last {
    if not @has_slot(bail, slot) { continue }
    @reset(bail, slot, Map())
    @fitted[(bail, slot)] = generation
    @before[(bail, slot)] = before
  }
}

// Returns how many units had a fitting.
fn Shed.unfit(edit self, bails: Bails, slot: Slot) -> Int {
  var count = 0
  for bail in bails.first..=bails.last {
    if not @fitted.has((bail, slot)) { continue }
    @reset(bail, slot, @before.get((bail, slot)) else Map())
    count += slot.per_bail
  }

  count
}

const stocked: List<Text> = ["LN-10", "LN-30", "PU-100", "PU-200", "AD-1", "AD-2", "CL-5", "PK-20"]

fn stock_levels() -> List<Int> {
  stocked.map(number => count_in(send("mere", "STOCK {number}"), "OK", number))
}

// How many of each stocked number an order should bring.
fn Shed.to_bring(self, bails: Bails, slot: Slot) -> List<Int> {
  found = @generations(bails, slot)
  original = found.count(it => it == 0)
  newer = found.size - original
  match slot {
    :liner => [4 * original, 4 * newer, 0, 0, 0, 0, 0, 0]
    :pulsator => [0, 0, original, newer, newer, newer, 2 * newer, 0]
    :diaphragm => [0, 0, 0, 0, 0, 0, 0, found.size]
  }
}

fn Shed.check_order(self, bails: Bails, slot: Slot) {
  before = stock_levels()
  run_all("mere", ["ORDER"])
  _ = send("mere", "ADD {place_of(bails, slot)}")
  list = send("mere", "PACK")
  run_all("mere", ["TAKE"])
  after = stock_levels()
  expect stocked.map(number => count_in(list, "bring", number)) == @to_bring(bails, slot)
  expect List.filled_by(stocked.size, i => before[i] - after[i]) == @to_bring(bails, slot)
}

fn Shed.check_lookup(self, bails: Bails, slot: Slot) {
  found = @generations(bails, slot)
  answer = send("mere", "FIND {place_of(bails, slot)}")
  for generation, number in slot.numbers.words().list() {
    expect count_in(answer, "has", number) == slot.per_bail * found.count(it => it == generation)
    if found.all(it => it > generation) { expect not answer.contains(number) }
  }
}

test "the server agrees with a plain model of a shed" (actions: Actions) {
  with_rotary(1500, () => {
    for number in stocked { stock_up(999, [number]) }

    var shed = Shed {}
    for action in actions {
      match action {
        :fit(bails, slot, generation) => {
          found = shed.generations(bails, slot)
          number = slot.number(generation)
          may_fit =
            slot.numbers.contains(number) and found.max() is some(newest) and newest <= generation
          expect send("mere", "FIT {place_of(bails, slot)} {number}").starts_with("OK") == may_fit
          if may_fit { shed.fit(bails, slot, generation) }
        }
        :unfit(bails, slot) => {
          is_there = not shed.generations(bails, slot).is_empty()
          answer = send("mere", "UNFIT {place_of(bails, slot)}")
          count = shed.unfit(bails, slot)
          expect answer.starts_with(
            if is_there { "OK unfitted {count} at " } else { "ERR no_place" }
          )
        }
        :order(bails, slot) => shed.check_order(bails, slot)
        :power_cut => {
          power_loss()
          start([])
          mere_returns()
        }
      }

      for slot in Slot.all { shed.check_lookup(:most, slot) }
    }

    for bails in Bails.all {
      for slot in Slot.all { shed.check_lookup(bails, slot) }
    }
  })
}
