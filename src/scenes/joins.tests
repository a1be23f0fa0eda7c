// Two loads on a lane that fit on one trailer.
import server/scenarios
import ../commands { ok, run_all }
import ../main { with_dock }

test "two loads are one if they fit on the trailer of either" with scenarios {
  with_dock(() => {
    run_all([
      "trailer T1 --positions 26 --kg 20000",
      "trailer T2 --positions 24 --kg 22000",
      "arrive A 21x1000 --shipper Acme --to Dallas --due 20:00",
      "clear A",
    ])
    expect ok("plan") == """
      Plan for Fri 8 Jan 08:00
      Floor: 21 of 100 positions in use.

      SEND NOW T2 on lane I35: 21 of 24 positions, 21,000 of 22,000 kg
        Nothing more that would fit is expected in time.
        Unload  Stop    Shipment  Pallets      kg  Numbers  Due
             1  DALLAS  A              21  21,000  1-21     Fri 8 Jan 20:00

      Empty trailers: T1.

      """
  })
}

test "two loads are one if they fit on a trailer that another load has moved off" with scenarios {
  with_dock(() => {
    run_all([
      "trailer T1 --positions 26 --kg 20000",
      "trailer T2 --positions 12 --kg 9000",
      "trailer T3 --positions 12 --kg 9000",
      "trailer T4 --positions 6 --kg 6000",
      "arrive A 3x500 --shipper Acme --to Dallas --due +20h",
      "arrive B 20x500 --shipper Acme --to Houston --due +30h",
      "clear A B",
    ])
    expect ok("plan") == """
      Plan for Fri 8 Jan 08:00
      Floor: 23 of 100 positions in use.

      SEND NOW T1 on lane GULF: 20 of 26 positions, 10,000 of 20,000 kg
        What may still come is too little, too far off or too unsure to wait for.
        Unload  Stop     Shipment  Pallets      kg  Numbers  Due
             1  HOUSTON  B              20  10,000  1-20     Sat 9 Jan 14:00

      SEND NOW T4 on lane I35: 3 of 6 positions, 1,500 of 6,000 kg
        Nothing more that would fit is expected in time.
        Unload  Stop    Shipment  Pallets     kg  Numbers  Due
             1  DALLAS  A               3  1,500  1-3      Sat 9 Jan 04:00

      Empty trailers: T2, T3.

      """
  })
}
