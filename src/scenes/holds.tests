// Waiting for announced freight, and for how long.
import server/scenarios
import ../commands { ok, run_all, run_all_at }
import ../main { with_dock }

test "a held load has a latest departure, and leaves once it has filled" with scenarios {
  with_dock(() => {
    run_all([
      "trailer T1 --positions 26 --kg 20000",
      "arrive A 10x500 --shipper Acme --to Dallas --due 2027-01-09T06:00",
      "announce B 16x400 --shipper Vidrio --to Austin --eta 10:00 --due +48h",
      "clear A B",
    ])

    expect ok("plan") == """
      Plan for Fri 8 Jan 08:00
      Floor: 10 of 100 positions in use.

      HOLD T1 on lane I35: 10 of 26 positions, 5,000 of 20,000 kg
        Latest departure Fri 8 Jan 20:00, or A will be late.
        Plan again by Fri 8 Jan 14:00. Waiting should add about 13.0 pallets:
          16 pallets of B, 80% likely
        Unload  Stop    Shipment  Pallets     kg  Numbers  Due
             1  DALLAS  A              10  5,000  1-10     Sat 9 Jan 06:00

      """
    expect ok("--at 2027-01-08T14:30 plan").contains("\n  Nothing more that would fit is expected")

    _ = ok("--at 2027-01-08T15:00 arrive B")
    expect ok("--at 2027-01-08T15:00 plan").contains("SEND NOW T1 on lane I35: 26 of 26 positions")
    expect ok("depart T1").starts_with("T1 left with 26 pallets, 11,400 kg: B:1-16 A:1-10\n")
  })
}

test "a dispatcher who plans again when told to can still send the awaited freight on time"
    with scenarios {
  with_dock(() => {
    run_all([
      "trailer T1 --positions 26 --kg 20000",
      "arrive A 10x500 --shipper Acme --to Dallas --due +30h",
      "announce B 16x400 --shipper Vidrio --to Laredo --eta 10:00 --due 14:30",
      "clear A B",
    ])

    // B has to leave by 11:30, and loading takes half an hour.
    expect ok("plan").contains("Plan again by Fri 8 Jan 11:00.")
    _ = ok("--at 2027-01-08T10:00 arrive B")
    printed = ok("--at 2027-01-08T11:00 plan")
    expect printed.contains("SEND NOW T1 on lane I35: 26 of 26") and not printed.contains("LATE")
  })
}

test "a hold follows a due time that's moved, whether earlier or later" with scenarios {
  with_dock(() => {
    run_all([
      "trailer T1 --positions 26 --kg 20000",
      "arrive A 10x500 --shipper Acme --to Dallas --due 2027-01-09T06:00",
      "announce B 16x400 --shipper Vidrio --to Austin --eta 10:00 --due +48h",
      "clear A B",
      "amend A --due 2027-01-09T08:00",
    ])
    expect ok("plan").contains("Latest departure Fri 8 Jan 22:00, or A will be late.")
    _ = ok("amend A --due 23:00")
    expect ok("plan").contains("Latest departure Fri 8 Jan 13:00, or A will be late.")
    _ = ok("amend A --due 18:30")
    expect ok("plan").contains("SEND NOW T1")
  })
}

test "a hold that the floor cuts short says so, and leaves time to load" with scenarios {
  with_dock(() => {
    run_all([
      "trailer T1 --positions 26 --kg 20000",
      "arrive A 10x500 --shipper Acme --to Dallas --due 2027-01-09T14:00",
      "announce B 12x400 --shipper Vidrio --to Austin --eta 10:00 --due +48h",
      "announce FLOOD 250x400 --shipper Motores --to Houston --eta 14:30 --due +48h",
      "clear A B",
    ])
    printed = ok("plan")
    expect printed.contains("Latest departure Fri 8 Jan 14:15, or the floor is likely to overflow.")
    expect printed.contains("Plan again by Fri 8 Jan 11:00.")
    _ = ok("hours --lane I35 Fri=06:00-12:00 Fri=15:00-20:00")
    expect ok("plan")
      .contains("Latest departure Fri 8 Jan 12:00, or the floor is likely to overflow.")
    _ = ok("hours --lane I35 Fri=15:00-20:00")
    expect ok("plan").contains("SEND AT Fri 8 Jan 15:00 T1")
    _ = ok("hours --lane I35 always")
    _ = ok("set --floor 10")
    expect ok("plan").contains("\n  The floor is too crowded to wait.\n")
  })
}

test "a load waits for paperwork beside late freight that its trailer couldn't carry"
    with scenarios {
  with_dock(() => {
    run_all_at("2026-12-08T07:00", [
      "set --floor 120",
      "trailer T1 --positions 26 --kg 20000",
      "arrive A 10x500 --shipper Acme --to Dallas --due 2027-01-09T06:00",
      "arrive BIG 30x500 --shipper Motores --to Houston --due 2027-01-08T15:00 --indivisible",
      "clear A BIG",
    ])
    _ = ok("--at 2027-01-08T07:30 arrive C 12x400 --shipper Vidrio --to Laredo --due +48h")
    expect ok("plan") == """
      Plan for Fri 8 Jan 08:00
      Floor: 52 of 120 positions in use.

      HOLD T1 on lane I35: 10 of 26 positions, 5,000 of 20,000 kg
        Latest departure Fri 8 Jan 20:00, or A will be late.
        Plan again by Fri 8 Jan 11:30. Waiting should add about 8.0 pallets:
          12 pallets of C, 67% likely
        Unload  Stop    Shipment  Pallets     kg  Numbers  Due
             1  DALLAS  A              10  5,000  1-10     Sat 9 Jan 06:00

      Cleared, but needs another trailer:
        BIG  lane GULF  30 pallets, 15,000 kg, indivisible  must leave by Fri 8 Jan 07:00  LATE by 1h

      Can't be loaded yet:
        C  paperwork not cleared  must leave by Sun 10 Jan 04:30

      """
    expect ok("--at 2027-01-08T08:05 depart T1")
      == "T1 left with 10 pallets, 5,000 kg: A:1-10\nFloor: 42 of 120 positions in use.\n"
  })
}
