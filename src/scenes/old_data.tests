// Starts on data that an earlier build wrote, with the types of saved/0005. That build had the
// example catalog with a spring in each pump, and was given these on a rotary with serial 1500:
//
//     take bail:1-3/cluster/cup/liner (12 LN-30) and bail:1-2/pulsator (2 PU-200), as job 1
//     DONE 1 bail:1                          uses whole shares
//     FIT bail:9/cluster/cup/liner LN-30     takes bail 3's pieces
//     FIT bail:2/cluster/cup/liner LN-31     settles units, and uses nothing
//     UPGRADE 24v-rail
//     DONE 1 bail:2                          uses a share without its AD-2
//     take bail:3/pulsator (1 PU-200), as job 2
//     DOWNGRADE 24v-rail
//     FIT bail:3/pulsator/diaphragm PD-20
//     FIT bail:3/pulsator PU-200             uses a share that lacks an AD-2, and keeps a step back
//     FIT pump/spring PS-20
//     UPGRADE vsd                            hides that spring
import server/scenarios
import ../helpers { example_catalog }
import ./scene { converse, resume_with, run_all, send, springs_in_pumps, with_files }

with scenarios

const state_0: [u8] = embed "old_data/state.0"
const state_1: [u8] = embed "old_data/state.1"

fn with_old_data(scenario: fn()) {
  catalog = example_catalog.replace(springs_in_pumps.0, springs_in_pumps.1)
  with_files(
    [("catalog.txt", catalog), ("data/state.0", state_0), ("data/state.1", state_1)],
    () => {
      run_all("mere", ["FARM rimu", "MACHINE shed"])
      scenario()
    },
  )
}

test "an earlier build's jobs are as it left them, and go on through a restart" {
  with_old_data(() => {
    converse(
      "mere",
      """
        > JOB 1
          stale 4 x LN-30 at /bail:3/cluster:1/cup:1-4/liner:1
          van 1 x AD-2 24 V power adapter
          van 4 x LN-30 Square liner
        OK 4 to fit, 0 short
        > JOB 2
        OK 0 to fit, 0 short
        """,
    )

    // The job has already used a piece on each of these units, so this uses none.
    run_all("mere", ["FIT bail:1/cluster/cup/liner LN-30"])
    run_all("mere", ["UNFIT bail:9/cluster/cup/liner", "UNFIT bail:3/pulsator"])
    resume_with([springs_in_pumps])
    converse(
      "mere",
      """
        > JOB 1
          fit 4 x LN-30 at /bail:3/cluster:1/cup:1-4/liner:1
          van 1 x AD-2 24 V power adapter
          van 8 x LN-30 Square liner
        OK 4 to fit, 0 short
        > JOB 2
          stale 1 x PU-200 at /bail:3/pulsator:1
          van 1 x AD-1 Pulsator mounting adapter
          van 2 x CL-5 Pipe clamp
          van 1 x PU-200 Electronic pulsator
        OK 1 to fit, 0 short
        """,
    )
  })
}

test "an earlier build's fittings are still hidden, and keep their steps back" {
  with_old_data(() => {
    expect send("mere", "LIST pump").starts_with("  spring: 1 x PS-10 ")
    run_all("mere", ["DOWNGRADE vsd"])
    resume_with([springs_in_pumps])
    expect send("mere", "LIST pump").starts_with("  spring: 1 x PS-20 ")
    run_all("mere", ["UNFIT bail:3/pulsator"])
    expect send("mere", "LIST bail:3/pulsator").starts_with("  diaphragm: 2 x PD-20 ")
  })
}
