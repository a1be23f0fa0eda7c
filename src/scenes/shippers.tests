// What's learned about each shipper.
import server/scenarios
import ../commands { ok, refused, run_all, run_all_at }
import ../main { with_dock }

test "each shipper is judged on what became of their announcements" with scenarios {
  with_dock(() => {
    expect ok("shippers") == "No shippers are known yet.\n"
    for name in ["PROMPT", "SLOW", "SHORT", "ABSENT", "SILENT", "WARNED", "STALLED", "TYPO"] {
      _ = ok("announce {name} 4x400 --shipper {name} --to Austin --eta 10:00 --due +99h")
    }

    run_all([
      "clear PROMPT",
      "arrive PROMPT",
      "arrive SHORT 2x400",
      "cancel SHORT",
      "cancel ABSENT",
      "remove TYPO",
      "amend WARNED --eta 20:00",
      "--at 2027-01-08T11:00 amend STALLED --eta 20:00",
      "--at 2027-01-08T13:00 arrive SLOW",
      "--at 2027-01-08T20:00 arrive WARNED",
      "--at 2027-01-08T20:00 arrive STALLED",
      "--at 2027-01-08T21:00 clear SLOW WARNED STALLED PROMPT",
    ])

    expect ok("--at 2027-01-09T12:00 shippers") == """
      The chance that announced freight turns up, and that its paperwork then clears:
      Shipper  Announcements  On time  Within 4h  At all  Clears in 4h
      ABSENT               1      27%        53%     53%           80%
      PROMPT               1      60%        87%     87%           87%
      SHORT                1      43%        70%     70%           53%
      SILENT               1      27%        53%     53%           80%
      SLOW                 1      27%        87%     87%           53%
      STALLED              1      27%        53%     87%           87%
      WARNED               1      60%        87%     87%           87%

      """
  })
}

test "a load still waits for a late shipper once the new arrival time is entered" with scenarios {
  with_dock(() => {
    for day in 22..=31 {
      at = "--at 2026-12-{day}T"
      run_all([
        "{at}05:00 trailer X --positions 26 --kg 20000",
        "{at}05:00 announce H 10x400 --shipper Vidrio --to Houston --eta 06:00 --due +48h",
        "{at}05:00 clear H",
        "{at}06:30 amend H --eta 16:00",
        "{at}16:00 arrive H",
        "{at}16:00 depart X H",
      ])
    }

    at = "--at 2027-01-08T"
    run_all([
      "{at}05:00 trailer T1 --positions 26 --kg 20000",
      "{at}05:00 announce D 10x400 --shipper Vidrio --to Dallas --eta 06:00 --due +48h",
      "{at}15:00 arrive A 10x500 --shipper Acme --to Dallas --due +16h",
      "{at}15:00 clear A D",
    ])
    expect ok("{at}15:00 plan").contains("10 pallets of D, 96% likely")
    records = ok("{at}15:00 shippers")

    _ = ok("{at}15:00 amend D --eta 16:00")
    expect ok("{at}15:00 plan") == """
      Plan for Fri 8 Jan 15:00
      Floor: 10 of 100 positions in use.

      HOLD T1 on lane I35: 10 of 26 positions, 5,000 of 20,000 kg
        Latest departure Fri 8 Jan 21:00, or A will be late.
        Plan again by Fri 8 Jan 16:00. Waiting should add about 9.0 pallets:
          10 pallets of D, 90% likely
        Unload  Stop    Shipment  Pallets     kg  Numbers  Due
             1  DALLAS  A              10  5,000  1-10     Sat 9 Jan 07:00

      """
    expect ok("{at}15:00 shippers") == records
  })
}

test "a shipper isn't excused by a new time, while the other freight comes and goes"
    with scenarios {
  with_dock(() => {
    run_all_at("2027-01-08T07:00", [
      "set --floor 120",
      "trailer T1 --positions 26 --kg 20000",
      "trailer T2 --positions 10 --kg 5000",
      "arrive A 10x500 --shipper Acme --to Dallas --due 2027-01-09T06:00",
      "arrive B 2x900 2x300 --shipper Acme --to Laredo --due +48h",
    ])
    _ = ok("--at 2027-01-08T07:45 clear A B")
    expect ok(
      "announce D 8x400 4x700 --shipper Vidrio --to Laredo --eta 10:00 --due +48h --indivisible"
    )
      == "D from VIDRIO: due at LAREDO Sun 10 Jan 08:00, 12 pallets expected Fri 8 Jan 10:00, "
        + "indivisible, paperwork not cleared.\n"
    expect ok("--at 2027-01-08T10:30 amend D --eta 13:00 --due 2027-01-10T12:00")
      == "D from VIDRIO: due at LAREDO Sun 10 Jan 12:00, 12 pallets expected Fri 8 Jan 13:00, "
        + "indivisible, paperwork not cleared.\n"
    expect ok("--at 2027-01-08T10:40 depart T1 A:1-4,7 B")
      == "T1 left with 9 pallets, 4,900 kg: A:1-4,7 B:1-4\nFloor: 5 of 120 positions in use.\n"
    expect ok("--at 2027-01-08T10:45 block A")
      == "A from ACME: due at DALLAS Sat 9 Jan 06:00, 5 pallets on the floor (2,500 kg), "
        + "paperwork not cleared.\n"
    expect refused("--at 2027-01-08T10:50 depart T2 A") == "A's paperwork isn't cleared"
    expect ok("--at 2027-01-09T11:00 shippers") == """
      The chance that announced freight turns up, and that its paperwork then clears:
      Shipper  Announcements  On time  Within 4h  At all  Clears in 4h
      ACME                 0      40%        80%     80%           72%
      VIDRIO               1      27%        53%     53%           80%

      """
  })
}
