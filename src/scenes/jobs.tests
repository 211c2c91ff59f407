// A job, from TAKE to RETURN.
import tasks
import server/scenarios
import ../helpers { example_catalog }
import ./scene {
  converse, count_in, level_of, liners, refusal, restart_with, resume_with, run_all, send, sign_in,
  take_for, tom_joins, with_cluster_packed, with_shelf,
}

with scenarios

fn with_pulsator_set(scenario: fn()) {
  with_shelf(["PU-200 1", "AD-1 1", "AD-2 1", "CL-5 2"], scenario)
}

// Returns a job's last line, and then how many items are in its van.
fn progress_of(id: Int) -> (Text, Int) {
  rows = send("mere", "JOB {id}").lines().map(row => copy row)
  in_van = rows.filter_map(row => row.strip_prefix("  van ")?.cut(' ').0.to_int()).sum()
  (rows[rows.size - 1], in_van)
}

fn stale_at(target: Str) -> Text {
  "ERR stale the unit at {target} can't be fitted as it was packed, so RETURN this job"
}

// ## Starting, showing and returning a job

test "jobs are numbered across the depot, and anyone may list and return them" {
  with_shelf(["VP-1 1", "LN-30 3"], () => {
    expect send("mere", "JOBS") == "OK 0 jobs"
    expect take_for("mere", ["pump"]) == "OK taken, 1 to bring, 0 short, job 1"
    sign_in("tom")
    run_all("tom", ["NEWFARM kauri Kauri", "FARM kauri", "INSTALL old HERRINGBONE-20 7"])
    run_all("tom", ["MACHINE old"])
    expect take_for("tom", ["bail:1/cluster"]) == "OK taken, 3 to bring, 2 short, job 2"

    _ = restart_with([])
    scenarios.close("mere")
    sign_in("mere")
    converse(
      "mere",
      """
        > JOBS
          1 rimu shed mere, 1 to fit, 0 short
          2 kauri old tom, 3 to fit, 2 short
        OK 2 jobs
        > RETURN 2
          van 3 x LN-30 Square liner
        OK returned 3
        > JOBS
          1 rimu shed mere, 1 to fit, 0 short
        OK 1 job
        """,
    )
    expect level_of("LN-30") == 3
    for id in [0, 2, 3] { expect refusal("mere", "RETURN {id}") == "no_job" }

    expect refusal("mere", "RETURN pump") == "usage"
    resume_with([])
    expect take_for("mere", []) == "OK taken, 0 to bring, 0 short, job 3"
  })
}

test "a job shows which piece goes where, what's short and what's in the van" {
  with_shelf(["LN-20 4", "LN-30 190"], () => {
    _ = take_for("mere", ["bail/cluster/cup/liner"])
    converse(
      "mere",
      """
        > JOB 1
          fit 4 x LN-20 at /bail:1/cluster:1/cup:1-4/liner:1
          fit 188 x LN-30 at /bail:2-48/cluster:1/cup:1-4/liner:1
          fit 2 x LN-30 at /bail:49/cluster:1/cup:1-2/liner:1
          short 2 for LN-10 at /bail:49/cluster:1/cup:3-4/liner:1
          short 4 for LN-10 at /bail:50/cluster:1/cup:1-4/liner:1
          van 4 x LN-20 Long-life liner
          van 190 x LN-30 Square liner
        OK 194 to fit, 6 short
        > JOB 2
        ERR no_job there's no such open job, see JOBS
        > DONE 1
        OK fitted 194, 0 to fit, 6 short
        """,
    )

    run_all("mere", ["COUNT LN-30 10", "OPEN bail:3"])
    rows = send("mere", "JOB 1")
    _ = take_for(
      "mere",
      rows.lines().filter_map(row => row.strip_prefix("  short ")?.words().get(4)),
    )
    expect send("mere", "DONE 2") == "OK fitted 6, 0 to fit, 0 short"
    expect send("mere", "JOB 1") == "OK 0 to fit, 0 short"
  })
}

test "a machine can't be retired until its jobs have been returned" {
  with_shelf([], () => {
    _ = take_for("mere", ["pump"])
    run_all("mere", ["INSTALL spare ROTARY-50 1501", "RETIRE spare"])
    expect refusal("mere", "RETIRE shed") == "job_open"
    expect send("mere", "RETURN 1") == "OK returned 0"
    expect send("mere", "RETIRE shed") == "OK retired shed"
  })
}

test "a RETURN that the shelf has no room for puts nothing back, and can be tried again" {
  with_shelf(["LN-30 4", "OR-7 1"], () => {
    _ = take_for("mere", ["bail:1/cluster"])
    run_all("mere", ["COUNT OR-7 1000000000"])
    expect refusal("mere", "RETURN 1") == "full" and level_of("LN-30") == 0
    run_all("mere", ["COUNT OR-7 999999999", "RETURN 1"])
    expect level_of("LN-30") == 4
  })
}

test "a job is returned as it was taken, whatever the catalog has become" {
  rotary = "model ROTARY-50 x\nhas bail 50 BAIL\nassembly BAIL x\nhas pulsator 1 P\npart P x\n"
    + "has diaphragm 2 PD-20\npart PD-20 x\n"
  kit = each("", "assembly PK-20 x", "kit PK-20 Pulsator service kit\ncontains 9 PD-20")
  with_shelf(["PK-20 2"], () => {
    _ = take_for("mere", ["bail:7-8/pulsator/diaphragm"])
    run_all("mere", ["DONE 1 bail:7"])
    resume_with([(example_catalog.utf8_lossy(), rotary + kit)])
    van = [
      "  van 3 x OR-7 O-ring",
      "  van 1 x PK-20 Pulsator service kit",
      "  van 1 x PS-20 Stainless spring",
    ].join("\n")
    expect send("mere", "JOB 1").ends_with("{van}\nOK 2 to fit, 0 short")
    expect send("mere", "RETURN 1") == "{van}\nOK returned 5"
    resume_with([])
    expect ["OR-7", "PK-20", "PS-20"].map(number => level_of(number)) == [3, 1, 1]
  })
}

// ## DONE

test "half a job is done, and the rest goes back" {
  with_shelf(["PK-20 6", "OR-7 40"], () => {
    expect take_for("mere", ["bail:7-8/pulsator/diaphragm", "bail:7-8/pulsator/seal"])
      == "OK taken, 2 to bring, 0 short, job 1"
    resume_with([])
    converse(
      "mere",
      """
        > JOBS
          1 rimu shed mere, 10 to fit, 0 short
        OK 1 job
        > DONE 1 bail:7
        OK fitted 5, 5 to fit, 0 short
        > DONE 1 bail:7
        OK fitted 0, 5 to fit, 0 short
        > RETURN 1
          van 1 x PK-20 Pulsator service kit
          van 1 x PS-20 Stainless spring
        OK returned 2
        """,
    )
    expect send("mere", "LIST bail:7/pulsator").contains("2 x PD-20")
    expect send("mere", "LIST bail:8/pulsator").contains("2 x PD-10")
    expect ["PK-20", "PS-20", "OR-7"].map(number => level_of(number)) == [5, 1, 40]
    expect refusal("mere", "RETURN 1") == "no_job" and refusal("mere", "DONE 1") == "no_job"
    expect take_for("mere", ["pump"]).ends_with(", job 2")
  })
}

test "adapters are used with their part, and are unused again after UNFIT" {
  with_shelf(["PU-200 3", "AD-1 3", "AD-2 3", "CL-5 6"], () => {
    _ = take_for("mere", ["bail:1-3/pulsator"])
    run_all("mere", ["FIT bail:2/pulsator PU-200"])
    expect send("mere", "DONE 1") == "OK fitted 2, 0 to fit, 0 short"
    resume_with([])
    run_all("mere", ["UNFIT bail:3/pulsator"])
    expect send("mere", "JOB 1").ends_with("\nOK 1 to fit, 0 short")
    expect refusal("mere", "RETIRE shed") == "job_open"
    converse(
      "mere",
      """
        > RETURN 1
          van 1 x AD-1 Pulsator mounting adapter
          van 1 x AD-2 24 V power adapter
          van 2 x CL-5 Pipe clamp
          van 1 x PU-200 Electronic pulsator
        OK returned 5
        > UNFIT bail:1/pulsator
        OK unfitted 1 at /bail:1/pulsator
        """,
    )
    expect ["AD-1", "AD-2", "CL-5", "PU-200"].map(number => level_of(number)) == [1, 1, 2, 1]
  })
}

test "DONE fits a whole part, and not the pieces that were ordered for the old one" {
  kits = each(1, 2)
  with_shelf(["PU-100 1", "PK-20 {kits}"], () => {
    _ = take_for("mere", ["bail:1/pulsator", "bail:1-2/pulsator/diaphragm"])
    if kits == 1 {
      expect send("mere", "JOB 1").lines()[..3] == [
        "  fit 1 x PU-100 at /bail:1/pulsator:1",
        "  fit 2 x PD-20 at /bail:2/pulsator:1/diaphragm:1-2",
        "  short 2 for PD-10 at /bail:1/pulsator:1/diaphragm:1-2",
      ]
    }

    expect send("mere", "DONE 1") == "OK fitted 3, 0 to fit, 0 short"
    expect send("mere", "RETURN 1").ends_with("\nOK returned {3 + kits}")
    expect ["OR-7", "PS-20", "PK-20"].map(number => level_of(number)) == [3, 1, kits - 1]
  })
}

test "a unit that two jobs share is fitted once, and DONE doesn't undo a FIT" {
  with_shelf(["LN-30 12"], () => {
    for target in [liners, liners, "bail:8/cluster/cup/liner"] { _ = take_for("mere", [target]) }

    expect send("mere", "DONE 2") == "OK fitted 4, 0 to fit, 0 short"
    expect send("mere", "DONE 1") == "OK fitted 0, 0 to fit, 0 short"
    run_all("mere", ["FIT bail:8/cluster/cup:1/liner LN-31"])
    expect send("mere", "DONE 3") == "OK fitted 3, 0 to fit, 0 short"
    expect send("mere", "LIST bail:8/cluster/cup:1").contains("1 x LN-31")
    expect [1, 2, 3].map(id => count_in(send("mere", "RETURN {id}"), "van", "LN-30")) == [4, 0, 1]
  })
}

test "DONE reads its place from the top, and refuses one that's mistyped" {
  with_shelf(["PK-20 1"], () => {
    _ = take_for("mere", ["bail:7-8/pulsator/diaphragm"])
    run_all("mere", ["OPEN bail:1", "FIT /bail:8/pulsator PU-200"])
    for target in ["bial:7", "bail:7-80"] {
      expect refusal("mere", "DONE 1 {target}") == "no_place"
    }

    for target in ["pump", "bail:8/pulsator/diaphragm"] {
      expect send("mere", "DONE 1 {target}") == "OK fitted 0, 2 to fit, 0 short"
    }

    expect send("mere", "DONE 1 bail:7") == "OK fitted 2, 0 to fit, 0 short"
  })
}

// ## Stale units

test "a unit is stale while its share lacks an adapter that's now needed" {
  with_pulsator_set(() => {
    run_all("mere", ["SERIAL 2500"])
    _ = take_for("mere", ["bail:7/pulsator"])
    run_all("mere", ["SERIAL 1500"])
    converse(
      "mere",
      """
        > JOB 1
          stale 1 x PU-200 at /bail:7/pulsator:1
          van 1 x PU-200 Electronic pulsator
        OK 1 to fit, 0 short
        """,
    )
    expect send("mere", "DONE 1") == stale_at("/bail:7/pulsator:1")
    expect send("mere", "LIST bail:7").contains("1 x PU-100")
    run_all("mere", ["SERIAL 2500"])
    expect send("mere", "JOB 1").starts_with("  fit 1 x PU-200 at /bail:7/pulsator:1\n")
    expect send("mere", "DONE 1") == "OK fitted 1, 0 to fit, 0 short"
  })
}

test "a unit is stale while its piece isn't an option, and the others can still be done" {
  with_shelf(["LN-31 4", "OR-7 1", "VP-1 1"], () => {
    _ = take_for("mere", ["bail:7/cluster", "pump"])
    run_all("mere", ["SERIAL 1199", "UPGRADE vsd"])
    converse(
      "mere",
      """
        > JOB 1
          fit 1 x OR-7 at /bail:7/cluster:1/seal:1
          stale 4 x LN-31 at /bail:7/cluster:1/cup:1-4/liner:1
          stale 1 x VP-1 at /pump:1
          van 4 x LN-31 Round liner
          van 1 x OR-7 O-ring
          van 1 x VP-1 Vane vacuum pump
        OK 6 to fit, 0 short
        > DONE 1 pump
        {stale_at("/pump:1")}
        > DONE 1 bail:7/cluster/seal
        OK fitted 1, 5 to fit, 0 short
        """,
    )
    expect send("mere", "RETURN 1").ends_with("\nOK returned 5")
  })
}

test "DONE records nothing if one of its pieces no longer fits" {
  with_shelf(["VP-1 1", "LN-30 4"], () => {
    _ = take_for("mere", ["pump", liners])
    run_all("mere", ["UPGRADE vsd"])
    expect refusal("mere", "DONE 1") == "stale"
    expect send("mere", "LIST bail:7/cluster/cup").contains("4 x LN-10")
    expect send("mere", "DONE 1 bail") == "OK fitted 4, 1 to fit, 0 short"
    expect send("mere", "RETURN 1") == "  van 1 x VP-1 Vane vacuum pump\nOK returned 1"
  })
}

test "a job whose position has been renamed is stale, and can be returned" {
  with_shelf(["PK-20 1"], () => {
    _ = take_for("mere", ["bail:7/pulsator/diaphragm"])
    resume_with([("has diaphragm", "has membrane")])
    for request in ["DONE 1", "DONE 1 bail:7/pulsator/diaphragm"] {
      expect refusal("mere", request) == "stale"
    }

    expect send("mere", "RETURN 1") == "  van 1 x PK-20 Pulsator service kit\nOK returned 1"
  })
}

test "DONE doesn't record a piece that the catalog has dropped, or made into a kit" {
  with_shelf(["VP-1 1"], () => {
    _ = take_for("mere", ["pump"])
    resume_with([("1 VP-1", "1 VP-2"), ("part VP-1 Vane vacuum pump", each("", "kit VP-1 Kit"))])
    expect refusal("mere", "DONE 1") == "stale"
    expect send("mere", "RETURN 1").ends_with("\nOK returned 1")
  })
}

// ## What a FIT uses

test "a FIT uses the piece of the oldest job that was waiting for it, and settles the others" {
  with_shelf(["LN-20 4", "LN-30 8"], () => {
    for _ in 0..4 { _ = take_for("mere", [liners]) }

    run_all("mere", ["INSTALL other ROTARY-50 1500", "MACHINE other", "FIT {liners} LN-30"])
    run_all("mere", ["MACHINE shed", "FIT bail:7/cluster/cup:1-3/liner LN-30"])
    run_all("mere", ["FIT bail:7/cluster/cup:1/liner LN-30"])
    converse(
      "mere",
      """
        > JOBS
          1 rimu shed mere, 1 to fit, 0 short
          2 rimu shed mere, 1 to fit, 0 short
          3 rimu shed mere, 1 to fit, 0 short
          4 rimu shed mere, 0 to fit, 1 short
        OK 4 jobs
        > RETURN 1
          van 4 x LN-20 Long-life liner
        OK returned 4
        > RETURN 2
          van 1 x LN-30 Square liner
        OK returned 1
        > RETURN 3
          van 4 x LN-30 Square liner
        OK returned 4
        """,
    )
  })
}

test "a FIT of a whole part settles the units inside it, whose pieces stay in the van" {
  with_shelf(["PK-20 2"], () => {
    _ = take_for("mere", ["bail:1/pulsator/diaphragm", "bail:11/pulsator/diaphragm"])
    run_all("mere", ["FIT bail:1/pulsator PU-200"])
    converse(
      "mere",
      """
        > JOB 1
          fit 2 x PD-20 at /bail:11/pulsator:1/diaphragm:1-2
          van 2 x PK-20 Pulsator service kit
        OK 2 to fit, 0 short
        """,
    )
  })
}

test "a fitting uses up only the adapters that the machine needs at that time" {
  (first, second, levels) = each(
    ("SERIAL 2500", "DONE 1", [1, 1, 2]),
    ("UPGRADE 24v-rail", "FIT bail:7/pulsator PU-200", [0, 1, 0]),
    ("DONE 1", "UPGRADE 24v-rail", [0, 0, 0]),
  )
  with_pulsator_set(() => {
    _ = take_for("mere", ["bail:7/pulsator"])
    run_all("mere", [first, second])
    resume_with([])
    expect send("mere", "RETURN 1").ends_with("OK returned {levels.sum()}")
    expect ["AD-1", "AD-2", "CL-5"].map(number => level_of(number)) == levels
  })
}

test "the unit that was served last loses its piece, until that fitting is taken back" {
  with_shelf(["LN-30 8"], () => {
    _ = take_for("mere", ["bail:7-8/cluster/cup/liner"])
    for _ in 0..2 { run_all("mere", ["FIT bail:9/cluster/cup/liner LN-30"]) }

    resume_with([])
    for _ in 0..2 {
      converse(
        "mere",
        """
          > JOB 1
            fit 4 x LN-30 at /bail:7/cluster:1/cup:1-4/liner:1
            stale 4 x LN-30 at /bail:8/cluster:1/cup:1-4/liner:1
            van 4 x LN-30 Square liner
          OK 8 to fit, 0 short
          > DONE 1
          {stale_at("/bail:8/cluster:1/cup:1/liner:1")}
          > UNFIT bail:9/cluster/cup/liner
          OK unfitted 4 at /bail:9/cluster/cup/liner
          """,
      )
    }

    expect send("mere", "JOB 1")
      .starts_with("  fit 8 x LN-30 at /bail:7-8/cluster:1/cup:1-4/liner:1\n")
    expect send("mere", "RETURN 1").ends_with("\nOK returned 8")
  })
}

test "a unit that has lost its piece stays stale when another comes free, but FIT uses that" {
  with_shelf(["LN-30 8"], () => {
    _ = take_for("mere", ["bail:7-8/cluster/cup/liner"])
    run_all("mere", ["FIT bail:9/cluster/cup/liner LN-30", "FIT bail:7/cluster/cup/liner LN-31"])
    converse(
      "mere",
      """
        > JOB 1
          stale 4 x LN-30 at /bail:8/cluster:1/cup:1-4/liner:1
          van 4 x LN-30 Square liner
        OK 4 to fit, 0 short
        > FIT bail:8/cluster/cup/liner LN-30
        OK fitted 4 x LN-30 at /bail:8/cluster/cup/liner
        > RETURN 1
        OK returned 0
        """,
    )
  })
}

test "a FIT elsewhere empties the oldest van first, and UNFIT gives back to those still open" {
  with_shelf(["LN-30 6"], () => {
    _ = take_for("mere", ["bail:7/cluster/cup:1-2/liner"])
    _ = take_for("mere", ["bail:8/cluster/cup/liner"])
    run_all("mere", ["FIT bail:9/cluster/cup:1-3/liner LN-30"])
    converse(
      "mere",
      """
        > RETURN 1
        OK returned 0
        > JOB 2
          fit 3 x LN-30 at /bail:8/cluster:1/cup:1-3/liner:1
          stale 1 x LN-30 at /bail:8/cluster:1/cup:4/liner:1
          van 3 x LN-30 Square liner
        OK 4 to fit, 0 short
        """,
    )
    run_all("mere", ["UNFIT bail:9/cluster/cup/liner"])
    expect send("mere", "RETURN 2").ends_with("\nOK returned 4")
    expect level_of("LN-30") == 4
  })
}

test "a FIT that corrects another uses the van's pieces" {
  with_shelf(["LN-30 4"], () => {
    _ = take_for("mere", [liners])
    run_all("mere", ["FIT {liners} LN-20", "FIT {liners} LN-30"])
    expect send("mere", "RETURN 1") == "OK returned 0"
  })
}

test "pieces that go on each other's units are used" {
  with_shelf(["LN-20 2", "LN-30 2"], () => {
    _ = take_for("mere", [liners])
    run_all("mere", ["OPEN bail:7/cluster", "FIT cup:1-2/liner LN-30", "FIT cup:3-4/liner LN-20"])
    expect send("mere", "RETURN 1") == "OK returned 0"
  })
}

test "adapters go with their piece to another unit, but not to another machine" {
  (name, returned) = each(("shed", 0), ("yard", 5))
  with_pulsator_set(() => {
    _ = take_for("mere", ["bail:7/pulsator"])
    run_all("mere", ["INSTALL yard ROTARY-50 1500", "MACHINE {name}", "FIT bail:8/pulsator PU-200"])
    expect send("mere", "RETURN 1").ends_with("OK returned {returned}")
  })
}

test "a kit's spare piece is used" {
  with_shelf(["PK-20 1"], () => {
    _ = take_for("mere", ["bail:7/pulsator/diaphragm"])
    run_all("mere", ["DONE 1", "FIT bail:7/pulsator/spring PS-20"])
    expect send("mere", "RETURN 1") == "  van 3 x OR-7 O-ring\nOK returned 3"
  })
}

test "a piece whose share lacks an adapter takes another unit's, which is then stale" {
  with_shelf(["PU-200 2", "AD-1 2", "CL-5 4", "VP-1 1", "AD-2 1"], () => {
    resume_with([("Vane vacuum pump", "Vane vacuum pump\nneeds 1 AD-2")])
    run_all("mere", ["UPGRADE 24v-rail"])
    _ = take_for("mere", ["bail:7/pulsator", "pump"])
    run_all("mere", ["DOWNGRADE 24v-rail", "FIT bail:7/pulsator PU-200"])
    converse(
      "mere",
      """
        > JOB 1
          stale 1 x VP-1 at /pump:1
          van 1 x VP-1 Vane vacuum pump
        OK 1 to fit, 0 short
        """,
    )
  })
}

// ## What UNFIT gives back

test "UNFIT reopens what the fitting that it takes back settled, and not what an earlier one did" {
  with_shelf(["LN-30 8"], () => {
    for _ in 0..2 {
      _ = take_for("mere", [liners])
      run_all("mere", ["FIT {liners} LN-30"])
    }

    resume_with([])
    run_all("mere", ["UNFIT {liners}"])
    expect progress_of(1) == ("OK 0 to fit, 0 short", 0)
    expect progress_of(2) == ("OK 4 to fit, 0 short", 4)
    run_all("mere", ["UNFIT bail:7/cluster/cup:1/liner"])
    expect progress_of(1) == ("OK 1 to fit, 0 short", 1)
    expect level_of("LN-30") == 0
  })
}

test "a piece stays used once its fitting is too far back to be taken back" {
  with_shelf(["LN-30 4"], () => {
    _ = take_for("mere", [liners])
    for _ in 0..3 { run_all("mere", ["FIT {liners} LN-30"]) }

    for _ in 0..3 { run_all("mere", ["UNFIT {liners}"]) }

    run_all("mere", ["FIT {liners} LN-30", "UNFIT {liners}"])
    expect progress_of(1) == ("OK 0 to fit, 0 short", 0)
  })
}

test "UNFIT of a whole part reopens what was fitted in it since, but not before" {
  with_shelf(["PK-20 1"], () => {
    _ = take_for("mere", ["bail:1/pulsator/diaphragm"])
    run_all("mere", ["OPEN bail:1/pulsator", "FIT diaphragm PD-20", "FIT . PU-100"])
    run_all("mere", ["COUNT OR-7 3"])
    _ = take_for("mere", ["seal"])
    run_all("mere", ["FIT seal OR-7", "UNFIT ."])
    expect progress_of(1) == ("OK 0 to fit, 0 short", 4)
    expect progress_of(2) == ("OK 3 to fit, 0 short", 3)
    run_all("mere", ["UNFIT diaphragm"])
    expect progress_of(1) == ("OK 2 to fit, 0 short", 1)
  })
}

test "UNFIT of a part takes back a fitting inside it that's too far back for its own UNFIT" {
  with_shelf(["PD-20 2"], () => {
    run_all("mere", ["OPEN bail:1/pulsator", "FIT . PU-100"])
    _ = take_for("mere", ["diaphragm"])
    for _ in 0..3 { run_all("mere", ["FIT diaphragm PD-20"]) }

    for _ in 0..3 { run_all("mere", ["UNFIT diaphragm"]) }

    expect progress_of(1) == ("OK 0 to fit, 0 short", 0)
    run_all("mere", ["UNFIT ."])
    expect progress_of(1) == ("OK 2 to fit, 0 short", 2)
  })
}

test "a unit that waits again is stale if its piece has gone on elsewhere meanwhile" {
  with_shelf(["LN-30 4"], () => {
    _ = take_for("mere", [liners])
    run_all("mere", [
      "FIT {liners} LN-20",
      "FIT bail:8/cluster/cup:1/liner LN-30",
      "UNFIT {liners}",
    ])
    expect send("mere", "DONE 1") == stale_at("/bail:7/cluster:1/cup:4/liner:1")
    expect progress_of(1) == ("OK 4 to fit, 0 short", 3)
  })
}

test "a piece that went on without one of its adapters is unused again, with just the others" {
  with_pulsator_set(() => {
    run_all("mere", ["UPGRADE 24v-rail"])
    _ = take_for("mere", ["bail:7/pulsator", "pump"])
    run_all("mere", ["DOWNGRADE 24v-rail"])
    converse(
      "mere",
      """
        > JOB 1
          stale 1 x PU-200 at /bail:7/pulsator:1
          short 1 for VP-1 at /pump:1
          van 1 x AD-1 Pulsator mounting adapter
          van 2 x CL-5 Pipe clamp
          van 1 x PU-200 Electronic pulsator
        OK 1 to fit, 1 short
        > FIT bail:7/pulsator PU-200
        OK fitted 1 x PU-200 at /bail:7/pulsator
        > JOB 1
          short 1 for VP-1 at /pump:1
        OK 0 to fit, 1 short
        > UNFIT bail:7/pulsator
        OK unfitted 1 at /bail:7/pulsator
        > RETURN 1
          van 1 x AD-1 Pulsator mounting adapter
          van 2 x CL-5 Pipe clamp
          van 1 x PU-200 Electronic pulsator
        OK returned 4
        """,
    )
    expect ["AD-1", "AD-2", "CL-5", "PU-200"].map(number => level_of(number)) == [1, 1, 2, 1]
  })
}

// ## Races and failures

test "when two technicians finish and return a job at once, each piece is used or put back once" {
  requests = each(["DONE 1", "DONE 1"], ["DONE 1", "RETURN 1"], ["RETURN 1", "RETURN 1"])
  with_shelf(["LN-30 4"], () => {
    _ = take_for("mere", [liners])
    tom_joins()
    answers = simulate(only: [], () => {
      tasks.map_index(2, at => send(["mere", "tom"][at], requests[at]))
    })

    _ = send("mere", "RETURN 1")
    fitted = count_in(send("mere", "FIND {liners}"), "has", "LN-30")
    expect fitted + level_of("LN-30") == 4
    expect 4 * answers.count(it => it.starts_with("OK fitted 4,")) == fitted
    expect 4 * answers.count(it => it.ends_with("OK returned 4")) == level_of("LN-30")
  })
}

test "a machine that's retired as its list is taken is left with no job" {
  with_cluster_packed(() => {
    tom_joins()
    (taken, retired) = simulate(only: [], () => {
      tasks.all(() => refusal("mere", "TAKE"), () => refusal("tom", "RETIRE shed"))
    })

    expect (taken is none and retired == "job_open") or (taken == "no_machine" and retired is none)
    expect send("mere", "JOBS").ends_with(if taken is none { "OK 1 job" } else { "OK 0 jobs" })
  })
}

test "when a DONE races a FIT of its pieces elsewhere, each piece is used once" {
  with_shelf(["LN-30 4"], () => {
    _ = take_for("mere", [liners])
    tom_joins()
    (done, fitted) = simulate(only: [], () => {
      tasks.all(
        () => refusal("mere", "DONE 1"),
        () => refusal("tom", "FIT bail:8/cluster/cup/liner LN-30"),
      )
    })

    expect fitted is none and progress_of(1).1 == 0
    run_all("tom", ["UNFIT bail:8/cluster/cup/liner", "RETURN 1"])
    expect (done is none and level_of("LN-30") == 0) or (done == "stale" and level_of("LN-30") == 4)
  })
}

// The liners on the shelf, in jobs 1 and 2, and on the machine.
fn liners_everywhere() -> List<Int> {
  [
    level_of("LN-30"),
    count_in(send("mere", "JOB 1"), "van", "LN-30"),
    count_in(send("mere", "JOB 2"), "van", "LN-30"),
    count_in(send("mere", "FIND bail/cluster"), "has", "LN-30"),
  ]
}

test "whatever fails, the shelf, the vans and the machine change together or not at all" {
  set_time_limit(120s)
  (request, after) = each(
    ("TAKE", [1, 2, 4, 2]),
    ("DONE 1", [5, 0, 0, 4]),
    ("FIT bail:7/cluster/cup:3/liner LN-30", [5, 1, 0, 3]),
    ("FIT bail:9/cluster/cup:3/liner LN-30", [5, 1, 0, 3]),
    ("UNFIT {liners}", [5, 4, 0, 0]),
    ("RETURN 1", [7, 0, 0, 2]),
  )
  with_shelf(["LN-30 9"], () => {
    _ = take_for("mere", [liners])
    run_all("mere", ["DONE 1 bail/cluster/cup:1-2", "ORDER", "ADD bail:8/cluster/cup", "PACK"])
    answer = simulate(() => send("mere", request))
    resume_with([])
    found = liners_everywhere()
    expect (found == after and not answer.starts_with("ERR not_saved"))
      or (found == [5, 2, 0, 2] and not answer.lines().any(it => it.starts_with("OK")))
  })
}
