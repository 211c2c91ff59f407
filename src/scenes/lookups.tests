// LIST, OPEN and FIND.
import server/scenarios
import ./scene { converse, refusal, run_all, send, tom_joins, with_rotary }

with scenarios

test "quantities multiply as she descends" {
  with_rotary(1500, () => {
    converse(
      "mere",
      """
        > LIST
          bail: 50 x BAIL Bail
          pump: 1 x VP-1 Vane vacuum pump
        OK /
        > LIST bail/cluster/cup
          liner: 200 x LN-10 Rubber liner (discontinued)
        OK /bail/cluster/cup
        > OPEN bail:3-5/cluster
          cup: 12 x CUP Teat cup
          seal: 3 x OR-7 O-ring
        OK /bail:3-5/cluster
        > OPEN cup:4
          liner: 3 x LN-10 Rubber liner (discontinued)
        OK /bail:3-5/cluster/cup:4
        > OPEN /bail:51
        ERR no_place this machine has no such place
        > UP
          cup: 12 x CUP Teat cup
          seal: 3 x OR-7 O-ring
        OK /bail:3-5/cluster
        """,
    )
  })
}

test "assemblies are filtered by the serial number" {
  (serial, shown, hidden) = each((1999, "PU-100", "PU-200"), (2000, "PU-200", "PU-100"))
  with_rotary(serial, () => {
    listing = send("mere", "LIST bail")
    expect listing.contains(shown) and not listing.contains(hidden)
  })
}

test "assemblies are filtered by the recorded upgrades" {
  with_rotary(1500, () => {
    expect refusal("mere", "OPEN bail/meter") == "no_place"
    expect refusal("mere", "UP") == "no_place"
    tom_joins()
    run_all("tom", ["UPGRADE meters", "UPGRADE vsd"])
    expect send("mere", "LIST bail").contains("meter: 50 x MM-1")
    expect send("mere", "LIST").ends_with("Bail\n  pump: 1 x VP-2 Variable-speed vacuum pump\nOK /")
  })
}

test "a discontinued part is followed to the replacements that suit the machine" {
  with_rotary(1199, () => {
    run_all("mere", ["RECEIVE LN-20 3", "RECEIVE LN-31 500"])
    converse(
      "mere",
      """
        > FIND bail:1-2/cluster
          has 8 x LN-10 Rubber liner (discontinued)
            use LN-20 Long-life liner (discontinued), 3 in stock
            use LN-30 Square liner, 0 in stock
          has 2 x OR-7 O-ring
            use OR-7 O-ring, 0 in stock
        OK /bail:1-2/cluster
        """,
    )
  })
}

test "a lookup shows a replacement's kit, and the adapters that this machine needs" {
  with_rotary(1500, () => {
    run_all("mere", ["RECEIVE PK-20 6", "RECEIVE PU-200 2", "UPGRADE 24v-rail"])
    converse(
      "mere",
      """
        > FIND bail:7/pulsator/diaphragm
          has 2 x PD-10 Rubber diaphragm (discontinued)
            use PD-20 Silicone diaphragm, 0 in stock
              comes in PK-20 Pulsator service kit, 6 in stock
        OK /bail:7/pulsator/diaphragm
        > FIND bail:7/pulsator
          has 1 x PU-100 Mechanical pulsator (discontinued)
            use PU-200 Electronic pulsator, 2 in stock
              each needs 1 x AD-1 Pulsator mounting adapter
                use AD-1 Pulsator mounting adapter, 0 in stock
                  each needs 2 x CL-5 Pipe clamp
                    use CL-5 Pipe clamp, 0 in stock
        OK /bail:7/pulsator
        """,
    )
  })
}
