// Waiting for freight that nobody has announced yet.
import server/scenarios
import ../commands { ok, run_all, run_all_at }
import ../main { with_dock }

// Each of these stops got these pallets on 7 days of the last two weeks, which are 336 hours.
fn with_busy_lanes(stops: [Str], daily_pallets: Str, scene: fn()) {
  with_dock(() => {
    for day in 1..=7 {
      for stop in stops {
        run_all_at("2027-01-0{day}T09:00", [
          "arrive H {daily_pallets} --shipper Acme --to {stop} --due +48h",
          "clear H",
          "trailer X --positions 1000 --kg 1000000",
          "depart X H",
        ])
      }
    }

    run_all([
      "set --floor 120",
      "trailer T1 --positions 26 --kg 20000",
      "trailer T2 --positions 26 --kg 20000",
    ])
    scene()
  })
}

test "on a busy lane, a small load waits although nothing is announced" with scenarios {
  with_busy_lanes(["Dallas"], "52x300", () => {
    run_all([
      "set --floor 100",
      "arrive BUSY 4x500 --shipper Acme --to Dallas --due +72h",
      "arrive QUIET 4x500 --shipper Acme --to Houston --due +72h",
      "clear BUSY QUIET",
    ])
    printed = ok("plan")
    expect printed.contains("SEND NOW T2 on lane GULF") and printed.contains("HOLD T1 on lane I35")
    expect printed.contains("the lane's usual traffic, about 22.2 pallets not yet announced")
  })
}

test "on a busy lane, a second load waits for the traffic that the first has no room for"
    with scenarios {
  with_busy_lanes(["Dallas"], "44x500", () => {
    run_all([
      "arrive A 22x500 --shipper Acme --to Dallas --due +72h --indivisible",
      "arrive B 6x500 --shipper Acme --to Dallas --due +76h --indivisible",
      "clear A B",
    ])
    expect ok("plan") == """
      Plan for Fri 8 Jan 08:00
      Floor: 28 of 120 positions in use.

      HOLD T1 on lane I35: 22 of 26 positions, 11,000 of 20,000 kg
        Latest departure Sun 10 Jan 22:00, or A will be late.
        Plan again by Fri 8 Jan 12:00. Waiting should add about 4.0 pallets:
          the lane's usual traffic, about 4.0 pallets not yet announced
        Unload  Stop    Shipment  Pallets      kg  Numbers  Due
             1  DALLAS  A              22  11,000  1-22     Mon 11 Jan 08:00

      HOLD T2 on lane I35: 6 of 26 positions, 3,000 of 20,000 kg
        Latest departure Mon 11 Jan 02:00, or B will be late.
        Plan again by Sat 9 Jan 08:00. Waiting should add about 20.0 pallets:
          the lane's usual traffic, about 20.0 pallets not yet announced
        Unload  Stop    Shipment  Pallets     kg  Numbers  Due
             1  DALLAS  B               6  3,000  1-6      Mon 11 Jan 12:00

      """
  })
}

test "a load waits only for the whole pallets of usual traffic that it has room for"
    with scenarios {
  with_busy_lanes(["Dallas", "Houston"], "44x1500", () => {
    run_all([
      "arrive A 13x1430 --shipper Acme --to Dallas --due +72h",
      "arrive B 13x1400 --shipper Acme --to Houston --due +72h",
      "clear A B",
    ])
    expect ok("plan") == """
      Plan for Fri 8 Jan 08:00
      Floor: 26 of 120 positions in use.

      SEND NOW T1 on lane I35: 13 of 26 positions, 18,590 of 20,000 kg
        Nothing more that would fit is expected in time.
        Unload  Stop    Shipment  Pallets      kg  Numbers  Due
             1  DALLAS  A              13  18,590  1-13     Mon 11 Jan 08:00

      HOLD T2 on lane GULF: 13 of 26 positions, 18,200 of 20,000 kg
        Latest departure Mon 11 Jan 00:00, or B will be late.
        Plan again by Fri 8 Jan 09:15. Waiting should add about 1.0 pallets:
          the lane's usual traffic, about 1.2 pallets not yet announced
        Unload  Stop     Shipment  Pallets      kg  Numbers  Due
             1  HOUSTON  B              13  18,200  1-13     Mon 11 Jan 08:00

      """
  })
}

test "a hold lists under half a pallet of usual traffic only if it would list nothing else"
    with scenarios {
  with_busy_lanes(["Dallas"], "40x2000", () => {
    run_all(["arrive A 1x500 --shipper Acme --to Dallas --due 19:00", "clear A"])
    expect ok("plan").contains(
      "about 0.4 pallets:\n    the lane's usual traffic, about 0.4 pallets not yet announced\n  Unload"
    )
    run_all(["announce B 5x500 --shipper Acme --to Dallas --eta 08:30 --due +48h", "clear B"])
    expect ok("plan").contains("about 2.4 pallets:\n    5 pallets of B, 40% likely\n  Unload")
  })
}
