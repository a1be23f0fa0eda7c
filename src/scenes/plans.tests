// What a plan lists: its loads, what needs another trailer, and what can't be loaded yet.
import server/scenarios
import ../commands { ok, run_all }
import ../main { with_dock }

test "a plan lists each load in unloading order, and what stays behind" with scenarios {
  with_dock(() => {
    expect ok("plan").ends_with("\nNothing is ready to load.\n")
    run_all([
      "trailer T1 --positions 10 --kg 9000",
      "trailer T2 --positions 1 --kg 100",
      "arrive FAR 4x500 --shipper Acme --to Dallas --due 17:15",
      "arrive NEAR 2x900 3x300 --shipper Acme --to Laredo --due 20:00",
      "arrive MID 3x400 --shipper Acme --to Austin --due 2027-01-11T12:00",
      "arrive BIG 12x400 --shipper Acme --to Houston --due 22:00 --indivisible",
      "arrive STUCK 2x400 --shipper Acme --to Laredo --due 12:00",
      "announce HALF 4x400 --shipper Acme --to Laredo --eta 07:00 --due +48h --indivisible",
      "arrive HALF 2x400",
      "clear FAR NEAR MID BIG HALF",
    ])

    expect ok("plan") == """
      Plan for Fri 8 Jan 08:00
      Floor: 28 of 100 positions in use.

      SEND NOW T1 on lane I35: 10 of 10 positions, 5,100 of 9,000 kg
        FAR is already late.
        Unload  Stop    Shipment  Pallets     kg  Numbers  Due
             1  LAREDO  NEAR            5  2,700  1-5      Fri 8 Jan 20:00
             2  AUSTIN  MID             1    400  1        Mon 11 Jan 12:00
             3  DALLAS  FAR             4  2,000  1-4      Fri 8 Jan 17:15   LATE by 45m

      Cleared, but needs another trailer:
        BIG  lane GULF  12 pallets, 4,800 kg, indivisible  must leave by Fri 8 Jan 14:00   URGENT
        MID  lane I35   2 pallets, 800 kg                  must leave by Mon 11 Jan 05:00

      Can't be loaded yet:
        STUCK  paperwork not cleared                                                must leave by Fri 8 Jan 09:00   URGENT
        HALF   indivisible and incomplete, 2 pallets overdue since Fri 8 Jan 07:00  must leave by Sun 10 Jan 05:00

      Empty trailers: T2.

      """
  })
}

test "what can't be loaded is listed by when it must leave, and is urgent within notice plus loading"
    with scenarios {
  with_dock(() => {
    run_all([
      "trailer T1 --positions 26 --kg 20000",
      "arrive P 2x500 --shipper Acme --to Laredo --due 2027-01-09T11:31",
      "arrive Q 2x500 --shipper Acme --to Laredo --due 2027-01-09T11:30",
      "announce R 5x400 --shipper Vidrio --to Houston --eta 14:00 --due 20:00",
    ])
    expect ok("plan") == """
      Plan for Fri 8 Jan 08:00
      Floor: 4 of 100 positions in use.

      Nothing is ready to load.

      Can't be loaded yet:
        R  5 pallets not expected until Fri 8 Jan 14:00  must leave by Fri 8 Jan 12:00  URGENT
        Q  paperwork not cleared                         must leave by Sat 9 Jan 08:30  URGENT
        P  paperwork not cleared                         must leave by Sat 9 Jan 08:31

      Empty trailers: T1.

      """
  })
}

// A is due next week. U has to leave by noon, and is expected within the hour.
fn with_urgent_freight_to_come(scene: fn()) {
  with_dock(() => {
    run_all([
      "trailer T1 --positions 26 --kg 20000",
      "arrive A 4x500 --shipper Acme --to Laredo --due 2027-01-15T08:00",
      "announce U 10x500 --shipper Vidrio --to Houston --eta 09:00 --due 20:00",
      "clear A U",
    ])
    scene()
  })
}

test "a plan sends the last trailer, but warns of urgent freight that's still to come"
    with scenarios {
  with_urgent_freight_to_come(() => {
    expect ok("plan") == """
      Plan for Fri 8 Jan 08:00
      Floor: 4 of 100 positions in use.

      SEND NOW T1 on lane I35: 4 of 26 positions, 2,000 of 20,000 kg
        Nothing more that would fit is expected in time.
        Unload  Stop    Shipment  Pallets     kg  Numbers  Due
             1  LAREDO  A               4  2,000  1-4      Fri 15 Jan 08:00

      Can't be loaded yet:
        U  10 pallets expected Fri 8 Jan 09:00  must leave by Fri 8 Jan 12:00  URGENT
        This plan leaves no trailer for the URGENT freight above.

      """
  })
}

test "a plan with an empty or a held trailer doesn't say that it leaves none" with scenarios {
  with_urgent_freight_to_come(() => {
    (entry, kept) = each(
      ("trailer T2 --positions 26 --kg 20000", "Empty trailers: T2."),
      ("announce B 16x400 --shipper Vidrio --to Austin --eta 10:00 --due +48h", "HOLD T1"),
    )
    _ = ok(entry)
    printed = ok("plan")
    expect printed.contains("U  10 pallets expected Fri 8 Jan 09:00") and printed.contains(kept)
    expect not printed.contains("leaves no trailer")
  })
}

test "freight that's expected in time is listed only if it's urgent" with scenarios {
  with_dock(() => {
    run_all([
      "announce V 3x400 --shipper Vidrio --to Laredo --eta 10:00 --due 2027-01-09T11:31",
      "announce W 3x400 --shipper Vidrio --to Laredo --eta 10:00 --due 2027-01-09T11:30",
      "announce X 3x700 --shipper Motores --to Houston --eta 12:00 --due 20:00 --indivisible",
      "arrive X 2x700",
    ])
    expect ok("plan") == """
      Plan for Fri 8 Jan 08:00
      Floor: 2 of 100 positions in use.

      Nothing is ready to load.

      Can't be loaded yet:
        X  paperwork not cleared, indivisible and incomplete, 1 pallet expected Fri 8 Jan 12:00  must leave by Fri 8 Jan 12:00  URGENT
        W  3 pallets expected Fri 8 Jan 10:00                                                    must leave by Sat 9 Jan 08:30  URGENT
        This plan leaves no trailer for the URGENT freight above.

      """
  })
}
