// Restarting on another catalog, with machines and fittings on record.
import server/scenarios
import ../helpers { example_catalog }
import ./scene {
  check_liners_unfit, converse, liners, restart_with, resume_with, run_all, send, with_rotary,
}

with scenarios

test "a catalog may have a byte order mark, and CR LF at the end of each line" {
  with_rotary(1500, () => {
    plain = example_catalog.utf8_lossy()
    resume_with([(plain, "\u{feff}" + plain.replace("\n", "\r\n"))])
    expect send("mere", "LIST") == "  bail: 50 x BAIL Bail\n  pump: 1 x VP-1 Vane vacuum pump\nOK /"
  })
}

test "the server won't start on a catalog that has no place for a fitting, and keeps the fitting" {
  (line, cup) = each(
    ("has teatcup 4 CUP", 1),
    ("has cup 2 CUP", 3),
    ("has cup 4 CUP serials 2000-", 1),
    ("", 1),
  )
  with_rotary(1500, () => {
    run_all("mere", ["FIT bail/cluster/cup/liner LN-30"])
    since = restart_with([("has cup 4 CUP", line)])
    expect since.exit_codes() == [2]
    expect since.was_logged("/bail:1/cluster:1/cup:{cup}/liner:1, where shed at rimu has a fitting")

    resume_with([])
    expect send("mere", "LIST bail/cluster/cup")
      == "  liner: 200 x LN-30 Square liner\nOK /bail/cluster/cup"
  })
}

test "the server won't start on a catalog that doesn't mention a machine's upgrade" {
  renamed = [("vsd", "vs-drive")]
  with_rotary(1500, () => {
    run_all("mere", ["UPGRADE meters", "UPGRADE vsd"])
    since = restart_with(renamed)
    expect since.exit_codes() == [2]
    expect since.was_logged("the upgrade vsd, which shed at rimu has")

    resume_with([])
    expect send("mere", "LIST /").contains("1 x VP-2")
    run_all("mere", ["DOWNGRADE vsd"])
    resume_with(renamed)
  })
}

test "an upgrade is renamed as README.md says" {
  renamed = ("vsd", "vs-drive")
  with_rotary(1500, () => {
    run_all("mere", ["UPGRADE vsd", "FIT pump VP-2"])
    resume_with([
      renamed,
      ("assembly CUP ", "assembly OLD Old names\nonly with vsd\nassembly CUP "),
    ])
    run_all("mere", ["UPGRADE vs-drive", "DOWNGRADE vsd"])
    resume_with([renamed])
    expect send("mere", "LIST /").contains("1 x VP-2")
  })
}

test "every farm's machines are checked, and not just the first" {
  with_rotary(1500, () => {
    run_all("mere", ["FIT pump VP-1", "NEWFARM totara Totara", "FARM totara"])
    run_all("mere", ["INSTALL new ROTARY-50 2500", "INSTALL old HERRINGBONE-20 7", "MACHINE old"])
    run_all("mere", ["FIT bail:20/cluster/seal OR-7"])
    since = restart_with([("has bail 20", "has bail 19")])
    expect since.exit_codes() == [2]
    expect since.was_logged("/bail:20/cluster:1/seal:1, where old at totara has a fitting")
  })
}

test "a new catalog may add units to a position that has fittings" {
  with_rotary(1500, () => {
    run_all("mere", ["FIT bail/cluster/cup/liner LN-30"])
    resume_with([("has cup 4 CUP", "has cup 5 CUP")])
    converse(
      "mere",
      """
        > LIST bail/cluster/cup
          liner: 200 x LN-30 Square liner
          liner: 50 x LN-10 Rubber liner (discontinued)
        OK /bail/cluster/cup
        """,
    )
  })
}

test "a place that only the upgrades hide isn't gone, until the catalog renames it" {
  with_rotary(1500, () => {
    run_all("mere", ["UPGRADE meters", "FIT bail/meter MM-1", "DOWNGRADE meters"])
    resume_with([])
    expect restart_with([("has meter ", "has flowmeter ")]).exit_codes() == [2]
  })
}

test "fittings move to a renamed position as README.md says" {
  with_rotary(1500, () => {
    run_all("mere", ["FIT {liners} LN-20", "FIT {liners} LN-30"])
    resume_with([("has cup 4 CUP", "has cup 4 CUP\n  has teatcup 4 CUP")])
    run_all("mere", ["FIT bail:7/cluster/teatcup/liner LN-30"])
    for count in [4, 4, 0] {
      expect send("mere", "UNFIT bail/cluster/cup/liner").starts_with("OK unfitted {count} at")
    }

    resume_with([("has cup 4 CUP", "has teatcup 4 CUP")])
    expect send("mere", "LIST bail:7/cluster/teatcup").starts_with("  liner: 4 x LN-30")
  })
}

test "a step back doesn't stop a catalog that has dropped its part, which doesn't come back" {
  without_ln_31 = [
    ("  swaps-with LN-31\n", ""),
    ("part LN-31 Round liner\n  only serials 1200-\n", ""),
  ]
  with_rotary(1500, () => {
    run_all("mere", ["FIT {liners} LN-31", "FIT {liners} LN-30"])
    resume_with(without_ln_31)
    check_liners_unfit(4, shown: "LN-10")
    resume_with(without_ln_31)
  })
}

test "nor one that has dropped its place, and the rest of the step comes back" {
  renamed = [("has spring ", "has return-spring ")]
  with_rotary(1500, () => {
    run_all("mere", ["OPEN bail:8/pulsator", "FIT diaphragm PD-20", "FIT spring PS-20"])
    run_all("mere", ["FIT . PU-200"])
    resume_with(renamed)
    run_all("mere", ["UNFIT bail:8/pulsator"])
    resume_with(renamed)
    resume_with([])
    listing = send("mere", "LIST bail:8/pulsator")
    expect listing.contains("2 x PD-20") and listing.contains("1 x PS-10")
  })
}
