// FIT and UNFIT.
import tasks
import server/scenarios { power_loss, start }
import ./scene {
  check_liners_unfit, converse, liners, refusal, resume_with, run_all, send, springs_in_pumps,
  tom_joins, with_rotary,
}

with scenarios

// ## Fittings

test "a fitting changes what everyone's later lookups show, for just that unit" {
  with_rotary(1500, () => {
    tom_joins()
    expect send("mere", "FIT bail:1/pulsator PU-200") == "OK fitted 1 x PU-200 at /bail:1/pulsator"
    converse(
      "tom",
      """
        > LIST bail
          cluster: 50 x CLUSTER Cluster
          pulsator: 1 x PU-200 Electronic pulsator
          pulsator: 49 x PU-100 Mechanical pulsator (discontinued)
        OK /bail
        > LIST bail:1/pulsator
          coil: 2 x PC-20 Solenoid coil
        OK /bail:1/pulsator
        """,
    )
    expect send("tom", "FIND bail/pulsator/diaphragm").starts_with("  has 98 x PD-10")
  })
}

test "a one-way replacement isn't offered or fitted backward, but a swap is" {
  with_rotary(1500, () => {
    run_all("mere", ["RECEIVE LN-10 99", "OPEN bail:1/cluster", "FIT cup:2/liner LN-31"])
    expect not send("mere", "FIND cup:2").contains("LN-10")
    expect refusal("mere", "FIT cup:2/liner LN-10") == "does_not_fit"

    // One liner of the four can't go back, so none is recorded.
    expect refusal("mere", "FIT cup/liner LN-20") == "does_not_fit"
    expect send("mere", "LIST cup").contains("3 x LN-10")
    run_all("mere", ["FIT cup:2/liner LN-30", "FIT cup:2/liner LN-31"])
  })
}

test "a part can't be fitted outside its range or in another's place" {
  with_rotary(1199, () => {
    request = each("bail/cluster/cup/liner LN-31", "pump OR-7", "pump XX", "bail BAIL")
    expect refusal("mere", "FIT {request}") == "does_not_fit"
  })
}

test "an upgrade displaces a fitting" {
  with_rotary(1500, () => {
    run_all("mere", ["FIT pump VP-1", "UPGRADE vsd"])
    expect send("mere", "FIND pump").starts_with("  has 1 x VP-2")
  })
}

test "a mistaken fitting can be forgotten" {
  with_rotary(1500, () => {
    run_all("mere", ["FIT bail:1-11/pulsator PU-200", "UNFIT bail:1/pulsator"])
    expect refusal("mere", "UNFIT /") == "not_a_part"
    expect send("mere", "LIST bail").contains("pulsator: 10 x PU-200")
  })
}

test "undoing a slip brings back the true records under it" {
  with_rotary(1500, () => {
    run_all("mere", ["FIT bail:1-10/pulsator PU-200", "FIT bail:11-50/pulsator/diaphragm PD-20"])
    run_all("mere", ["FIT bail/pulsator PU-200"])
    if each(false, true) { resume_with([]) }
    converse(
      "mere",
      """
        > UNFIT bail/pulsator
        OK unfitted 50 at /bail/pulsator
        > LIST bail
          cluster: 50 x CLUSTER Cluster
          pulsator: 10 x PU-200 Electronic pulsator
          pulsator: 40 x PU-100 Mechanical pulsator (discontinued)
        OK /bail
        > LIST bail:11/pulsator
          diaphragm: 2 x PD-20 Silicone diaphragm
          seal: 3 x OR-7 O-ring
          spring: 1 x PS-10 Steel spring (discontinued)
        OK /bail:11/pulsator
        """,
    )
    run_all("mere", ["COUNT PU-100 10", "ORDER", "ADD bail:1-10/pulsator"])
    expect send("mere", "PACK")
      == "  short 10 for PU-200 Electronic pulsator\nOK 0 to bring, 10 short"
  })
}

test "one step back is kept for each unit, and it's saved" {
  with_rotary(1500, () => {
    if each(false, true) { run_all("mere", ["FIT {liners} LN-20"]) }
    run_all("mere", ["FIT {liners} LN-30", "FIT {liners} LN-31"])
    resume_with([])
    check_liners_unfit(4, shown: "LN-30")
    check_liners_unfit(4, shown: "LN-10")
    check_liners_unfit(0, shown: "LN-10")
  })
}

test "UNFIT leaves a unit that has no fitting alone, and forgets what has gone into one since" {
  with_rotary(1500, () => {
    run_all("mere", ["FIT bail:8/pulsator/diaphragm PD-20"])
    before = send("mere", "LIST bail:8/pulsator")
    expect ["2 x PD-20", "3 x OR-7", "1 x PS-10"].all(row => before.contains(row))
    expect send("mere", "UNFIT bail:8/pulsator") == "OK unfitted 0 at /bail:8/pulsator"
    expect send("mere", "LIST bail:8/pulsator") == before

    run_all("mere", ["FIT bail:8/pulsator PU-200", "FIT bail:8/pulsator/coil PC-20"])
    expect send("mere", "UNFIT bail:8/pulsator") == "OK unfitted 1 at /bail:8/pulsator"
    expect send("mere", "LIST bail:8/pulsator") == before
    resume_with([])
  })
}

test "what comes back is judged against the upgrades" {
  with_rotary(1500, () => {
    run_all("mere", ["FIT pump VP-1", "UPGRADE vsd", "FIT pump VP-2", "UNFIT pump"])
    expect send("mere", "FIND pump").starts_with("  has 1 x VP-2")
    expect send("mere", "UNFIT pump") == "OK unfitted 1 at /pump"
  })
}

test "when two technicians record a fitting at once, the newer part stays" {
  with_rotary(1500, () => {
    tom_joins()
    _ = simulate(only: [], () => {
      tasks.map([("mere", "LN-30"), ("tom", "LN-20")], ((who, liner)) => {
        send(who, "FIT bail:1/cluster/cup/liner {liner}")
      })
    })

    expect send("mere", "LIST bail:1/cluster/cup").starts_with("  liner: 4 x LN-30")
  })
}

test "whatever fails, a fitting is recorded whole or not at all, and a confirmed one is kept" {
  with_rotary(1500, () => {
    answer = simulate(() => send("mere", "FIT bail:1-2/pulsator PU-200"))
    power_loss()
    start([])
    tom_joins()
    found = send("tom", "FIND bail:1-2/pulsator")
    was_saved = found.starts_with("  has 2 x PU-200")
    was_dropped = found.starts_with("  has 2 x PU-100")
    expect (was_saved and not answer.starts_with("ERR not_saved"))
      or (was_dropped and not answer.starts_with("OK"))
  })
}

test "when two technicians unfit a place at once, its one fitting is taken back once" {
  with_rotary(1500, () => {
    run_all("mere", ["FIT {liners} LN-30"])
    tom_joins()
    answers =
      simulate(only: [], () => tasks.map(["mere", "tom"], who => send(who, "UNFIT {liners}")))
    expect answers.sorted() == ["OK unfitted 0 at {liners}", "OK unfitted 4 at {liners}"]
  })
}

test "whatever fails, UNFIT goes one whole step back or none, and a confirmed one is kept" {
  with_rotary(1500, () => {
    run_all("mere", ["FIT {liners} LN-30", "FIT {liners} LN-31"])
    answer = simulate(() => send("mere", "UNFIT {liners}"))
    power_loss()
    start([])
    tom_joins()
    found = send("tom", "FIND {liners}")
    was_saved = found.starts_with("  has 4 x LN-30")
    was_dropped = found.starts_with("  has 4 x LN-31")
    expect (was_saved and not answer.starts_with("ERR not_saved"))
      or (was_dropped and not answer.starts_with("OK"))
  })
}

// ## Fittings inside a part that an upgrade replaces

// Restarts with a spring in each pump, and these other changes.
fn resume_with_springs(changes: [(Str, Str)]) { resume_with([springs_in_pumps] + changes) }

fn with_spring_fitted(changes: [(Str, Str)], scenario: fn()) {
  with_rotary(1500, () => {
    resume_with_springs(changes)
    run_all("mere", ["FIT pump/spring PS-20"])
    scenario()
  })
}

const fitted_spring = "  spring: 1 x PS-20 Stainless spring\nOK /pump"
const listed_spring = "  spring: 1 x PS-10 Steel spring (discontinued)\nOK /pump"

fn spring_after(requests: [Str]) -> Text {
  run_all("mere", requests)
  send("mere", "LIST pump")
}

test "a new pump doesn't show the old pump's spring, which comes back with it" {
  with_spring_fitted([], () => {
    expect spring_after(["UPGRADE meters"]) == fitted_spring
    expect spring_after(["UPGRADE vsd"]) == listed_spring
    resume_with_springs([])
    expect spring_after([]) == listed_spring
    expect spring_after(["DOWNGRADE vsd"]) == fitted_spring
  })
}

test "a corrected serial number that lists another pump doesn't hide the spring" {
  with_spring_fitted([("without vsd", "serials -1999"), ("with vsd", "serials 2000-")], () => {
    expect spring_after(["SERIAL 2500"]) == fitted_spring
    expect spring_after(["UPGRADE meters"]) == fitted_spring
  })
}

test "a hidden fitting doesn't come back once its place has been fitted, unless that's taken back" {
  with_spring_fitted([], () => {
    expect spring_after(["UPGRADE vsd", "FIT pump/spring PS-20"]) == fitted_spring
    expect spring_after(["DOWNGRADE vsd"]) == listed_spring
    expect spring_after(["UPGRADE vsd", "UNFIT pump/spring"]) == listed_spring
    expect spring_after(["DOWNGRADE vsd"]) == fitted_spring
  })
}

test "a FIT of the whole new pump ends the old pump's hidden spring, unless that's taken back" {
  with_spring_fitted([], () => {
    expect spring_after(["UPGRADE vsd", "FIT pump VP-2", "DOWNGRADE vsd"]) == listed_spring
    resume_with_springs([])
    expect send("mere", "UNFIT pump") == "OK unfitted 1 at /pump"
    expect send("mere", "LIST pump") == fitted_spring
  })
}
