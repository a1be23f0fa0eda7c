// Taking back the latest entry.
import server/scenarios
import ../commands { ok, refused, run_all }
import ../main { with_dock, with_freight }

test "undo takes back the latest entry, once" with scenarios {
  with_freight(() => {
    before = ok("floor") + ok("setup") + ok("shippers")
    _ = ok(
      each(
        "depart T1 B C:1",
        "remove A",
        "block A",
        "arrive D 1x5 --shipper New --to Laredo --due +5h",
      )
    )

    // Neither a refusal nor a command that only shows things counts as the latest.
    _ = refused("clear Z")
    run_all(["floor", "setup", "shippers"])
    expect ok("undo").starts_with("Took back the entry that said:\n  ")
    expect ok("floor") + ok("setup") + ok("shippers") == before
    expect refused("undo") == "there's nothing to undo"
  })
}

test "undo takes back a clearance that changed nothing, and not the block before it"
    with scenarios {
  with_dock(() => {
    run_all([
      "trailer T1 --positions 26 --kg 20000",
      "arrive A 4x500 --shipper Acme --to Laredo --due +48h",
      "arrive B 4x500 --shipper Acme --to Laredo --due 11:30",
      "clear A B",
      "block A",
    ])
    reply = ok("clear B")
    expect reply
      == "B from ACME: due at LAREDO Fri 8 Jan 11:30, 4 pallets on the floor (2,000 kg), "
        + "paperwork cleared.\n"
    expect ok("undo") == "Took back the entry that said:\n  {reply}"
    expect refused("undo") == "there's nothing to undo"
    expect ok("plan") == """
      Plan for Fri 8 Jan 08:00
      Floor: 8 of 100 positions in use.

      SEND NOW T1 on lane I35: 4 of 26 positions, 2,000 of 20,000 kg
        B has no time to wait.
        Unload  Stop    Shipment  Pallets     kg  Numbers  Due
             1  LAREDO  B               4  2,000  1-4      Fri 8 Jan 11:30

      Can't be loaded yet:
        A  paperwork not cleared  must leave by Sun 10 Jan 05:00

      """
  })
}

test "undo after an entry that changed nothing doesn't bring departed pallets back" with scenarios {
  with_freight(() => {
    run_all(["block C", "depart T1 B"])
    before = ok("floor") + ok("setup")
    reply = ok(each("clear A", "block C", "amend A --due 20:00", "lane Gulf Houston=8h", "set"))
    expect ok("undo") == "Took back the entry that said:\n  {reply}"
    expect refused("undo") == "there's nothing to undo"
    expect ok("floor") + ok("setup") == before
  })
}

test "undo reaches past a plan, and brings back no load list that the plan replaced"
    with scenarios {
  with_freight(() => {
    _ = ok("plan")
    left = ok("depart T1")
    _ = ok("undo")
    expect ok("depart T1") == left

    _ = ok("plan")
    expect ok("undo").contains("T1 left with")
    expect refused(each("depart T1", "depart T2")).contains("has no load list")
  })
}
