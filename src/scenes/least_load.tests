// Holding thin loads. Setting the least load is in setup.tests.
import server/scenarios
import ../commands { ok, run_all, run_all_at }
import ../main { with_dock }

// The least load is 50%. This freight came a month earlier, so it's not in the lanes' usual
// traffic.
fn with_half_as_least_load(freight: [Str], scene: fn()) {
  with_dock(() => {
    run_all([
      "set --floor 120 --least-load 50",
      "lane West ElPaso=11h",
      "trailer T1 --positions 26 --kg 20000",
    ])
    for shipment in freight {
      _ = ok("--at 2026-12-08T08:00 arrive {shipment}")
      _ = ok("--at 2026-12-08T08:00 clear {shipment.cut(' ').0}")
    }

    scene()
  })
}

test "a thin load is held with nothing expected, even if it would suit a smaller trailer"
    with scenarios {
  freight = [
    "A 4x500 --shipper Acme --to Dallas --due 2027-01-10T06:10",
    "B 13x400 --shipper Acme --to Houston --due 2027-01-11T08:00",
    "C 4x2500 --shipper Motores --to ElPaso --due 2027-01-12T08:00",
  ]
  with_half_as_least_load(freight, () => {
    run_all([
      "trailer T2 --positions 26 --kg 20000",
      "trailer T3 --positions 26 --kg 20000",
      "trailer T4 --positions 6 --kg 6000",
    ])
    expect ok("plan") == """
      Plan for Fri 8 Jan 08:00
      Floor: 21 of 120 positions in use.

      SEND NOW T2 on lane GULF: 13 of 26 positions, 5,200 of 20,000 kg
        Nothing more that would fit is expected in time.
        Unload  Stop     Shipment  Pallets     kg  Numbers  Due
             1  HOUSTON  B              13  5,200  1-13     Mon 11 Jan 08:00

      SEND NOW T3 on lane WEST: 4 of 26 positions, 10,000 of 20,000 kg
        Nothing more that would fit is expected in time.
        Unload  Stop    Shipment  Pallets      kg  Numbers  Due
             1  ELPASO  C               4  10,000  1-4      Tue 12 Jan 08:00

      HOLD T1 on lane I35: 4 of 26 positions, 2,000 of 20,000 kg
        Latest departure Sat 9 Jan 20:10, or A will be late.
        Plan again by Sat 9 Jan 19:30. It's under the least load of 50%.
        Unload  Stop    Shipment  Pallets     kg  Numbers  Due
             1  DALLAS  A               4  2,000  1-4      Sun 10 Jan 06:10

      Empty trailers: T4.

      """
    expect ok("depart T1").starts_with("T1 left with 4 pallets, 2,000 kg: A:1-4\n")
  })
}

test "a thin load takes the longest wait in open time, unless a wait is worth it anyway"
    with scenarios {
  freight = [
    "A 3x500 --shipper Acme --to Laredo --due 2027-01-16T12:00",
    "B 12x800 --shipper Acme --to Houston --due 2027-01-13T12:00",
    "D 5x600 --shipper Acme --to ElPaso --due 2027-01-14T12:00",
  ]
  with_half_as_least_load(freight, () => {
    run_all_at("2027-01-08T10:00", [
      "hours Mon-Fri=06:00-20:00",
      "hours --lane Gulf Mon-Fri=08:00-16:00",
      "trailer T2 --positions 26 --kg 20000",
      "trailer T3 --positions 26 --kg 20000",
      "arrive C 1x300 --shipper Motores --to Houston --due 2027-01-12T03:00",
      "announce E 12x400 --shipper Vidrio --to ElPaso --eta 12:00 --due 2027-01-14T18:00",
      "clear E",
    ])

    expect ok("--at 2027-01-08T10:00 plan") == """
      Plan for Fri 8 Jan 10:00
      Floor: 21 of 120 positions in use.

      HOLD T1 on lane GULF: 12 of 26 positions, 9,600 of 20,000 kg
        Latest departure Tue 12 Jan 16:00, or B will be late.
        Plan again by Mon 11 Jan 15:30. It's under the least load of 50%.
        Unload  Stop     Shipment  Pallets     kg  Numbers  Due
             1  HOUSTON  B              12  9,600  1-12     Wed 13 Jan 12:00

      HOLD T2 on lane WEST: 5 of 26 positions, 3,000 of 20,000 kg
        Latest departure Wed 13 Jan 20:00, or D will be late.
        Plan again by Fri 8 Jan 16:00. Waiting should add about 9.6 pallets:
          12 pallets of E, 80% likely
        Unload  Stop    Shipment  Pallets     kg  Numbers  Due
             1  ELPASO  D               5  3,000  1-5      Thu 14 Jan 12:00

      HOLD T3 on lane I35: 3 of 26 positions, 1,500 of 20,000 kg
        Latest departure Fri 15 Jan 20:00, or A will be late.
        Plan again by Wed 13 Jan 16:00. It's under the least load of 50%.
        Unload  Stop    Shipment  Pallets     kg  Numbers  Due
             1  LAREDO  A               3  1,500  1-3      Sat 16 Jan 12:00

      Can't be loaded yet:
        C  paperwork not cleared  must leave by Mon 11 Jan 16:00

      """
  })
}

test "crowding sends a thin load only when the overflow leaves it no wait" with scenarios {
  with_half_as_least_load(["A 4x500 --shipper Acme --to Dallas --due 2027-01-11T06:00"], () => {
    run_all([
      "set --floor 20",
      "arrive B 14x400 --shipper Motores --to Houston --due 2027-01-12T08:00",
      "announce C 6x400 --shipper Vidrio --to Houston --eta 12:00 --due 2027-01-12T08:00",
    ])
    expect ok("plan") == """
      Plan for Fri 8 Jan 08:00
      Floor: 18 of 20 positions in use.

      HOLD T1 on lane I35: 4 of 26 positions, 2,000 of 20,000 kg
        Latest departure Fri 8 Jan 11:45, or the floor is likely to overflow.
        Plan again by Fri 8 Jan 11:15. It's under the least load of 50%.
        Unload  Stop    Shipment  Pallets     kg  Numbers  Due
             1  DALLAS  A               4  2,000  1-4      Mon 11 Jan 06:00

      Can't be loaded yet:
        B  paperwork not cleared  must leave by Tue 12 Jan 00:00

      """
    expect ok("--at 2027-01-08T11:00 plan").contains("Plan again by Fri 8 Jan 11:15. It's under")
    expect ok("--at 2027-01-08T11:15 plan") == """
      Plan for Fri 8 Jan 11:15
      Floor: 18 of 20 positions in use.

      SEND NOW T1 on lane I35: 4 of 26 positions, 2,000 of 20,000 kg
        The floor is too crowded to wait.
        Unload  Stop    Shipment  Pallets     kg  Numbers  Due
             1  DALLAS  A               4  2,000  1-4      Mon 11 Jan 06:00

      Can't be loaded yet:
        B  paperwork not cleared  must leave by Tue 12 Jan 00:00

      """
  })
}
