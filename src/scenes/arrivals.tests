// Freight that is announced and arrives, and how its pallets are numbered.
import server/scenarios
import ../commands { ok, refused, run_all }
import ../main { with_dock }
import ../store

test "the floor lists what has arrived, by when it has to leave" with scenarios {
  with_dock(() => {
    expect ok("floor") == "Floor: 0 of 100 positions in use.\n"
    expect ok("arrive s1 6x450 2x800 --shipper Acme --to Laredo --due 20:00") == """
      S1 from ACME: due at LAREDO Fri 8 Jan 20:00, 8 pallets on the floor (4,300 kg), paperwork not cleared.
      Floor: 8 of 100 positions in use.

      """
    _ = ok("arrive S2 95x100 --shipper Vidrio --to Dallas --due 23:00 --indivisible")
    _ = ok("clear S1 S2")
    _ = ok("block S1")
    expect ok("floor") == """
      Floor: 103 of 100 positions in use, which is 3 too many.
      Shipment  Shipper  Stop    Pallets     kg  Leave by         Paperwork
      S2        VIDRIO   DALLAS       95  9,500  Fri 8 Jan 13:00  cleared      indivisible
      S1        ACME     LAREDO        8  4,300  Fri 8 Jan 17:00  not cleared

      """
  })
}

test "a faulty arrival or clearance changes nothing" with scenarios {
  with_dock(() => {
    _ = ok("arrive S1 6x450 --shipper Acme --to Laredo --due 20:00")
    expect refused("arrive S1 6x450 --shipper Acme --to Laredo --due 20:00").contains("already")
    expect refused("arrive S2 6x450 --to Laredo").ends_with("it needs --shipper, --to and --due")
    expect refused("arrive S2 --shipper A --to Laredo --due 20:00").starts_with("say which pallets")
    expect refused("arrive S2 1x9 --shipper A --to Reno --due 20:00")
      == "RENO isn't a stop on any lane"
    expect refused("announce S1 1x9 --shipper A --to Laredo --eta 10:00 --due 20:00")
      == "there's already a shipment S1"
    expect refused("clear S1 S9") == "there's no shipment S9"
    expect refused("lane I35 Dallas=10h") == "S1 still has to go to LAREDO"
  })
}

test "announced freight can arrive in parts" with scenarios {
  with_dock(() => {
    expect ok("announce S1 2x400 3x900 --shipper Acme --to Austin --eta 10:00 --due 23:00")
      == "S1 from ACME: due at AUSTIN Fri 8 Jan 23:00, 5 pallets expected Fri 8 Jan 10:00, "
        + "paperwork not cleared.\n"
    expect refused("arrive S1 --indivisible") == "S1 was announced, so give only its pallets"
    _ = ok("arrive S1 3x880")
    expect ok("--at 2027-01-08T11:00 floor").ends_with("2 overdue since Fri 8 Jan 10:00\n")
    _ = ok("amend S1 --eta 12:00 --due 2027-01-09T06:00")
    expect ok("floor").ends_with("Fri 8 Jan 23:00  not cleared  2 expected Fri 8 Jan 12:00\n")
    expect ok("arrive S1").contains("5 pallets on the floor (3,440 kg), paperwork")
    expect refused("arrive S1") == "all of S1 has already arrived"
    expect refused(each("cancel S1", "amend S1 --eta 13:00")) == "no more of S1 is expected"
  })
}

test "a pallet that's halfway between two announced weights leaves the heavier one to come"
    with scenarios {
  with_dock(() => {
    announced = each("1x400 1x600", "1x600 1x400")
    _ = ok("announce S1 {announced} --shipper Acme --to Austin --eta 10:00 --due 23:00")
    _ = ok("arrive S1 1x500")
    expect ok("arrive S1").contains("2 pallets on the floor (1,100 kg)")
  })
}

test "pallets that aren't listed are numbered in their announced order" with scenarios {
  with_dock(() => {
    run_all([
      "trailer T1 --positions 26 --kg 20000",
      "announce A 16x1300 6x400 --shipper Acme --to Dallas --eta 08:00 --due 20:00",
      "clear A",
      "arrive A 3x1300",
      "arrive A",
    ])
    expect ok("plan") == """
      Plan for Fri 8 Jan 08:00
      Floor: 22 of 100 positions in use.

      SEND NOW T1 on lane I35: 16 of 26 positions, 19,900 of 20,000 kg
        Trailers are too short to hold one: A can't wait and has none.
        Unload  Stop    Shipment  Pallets      kg  Numbers  Due
             1  DALLAS  A              16  19,900  1-15,17  Fri 8 Jan 20:00

      Cleared, but needs another trailer:
        A  lane I35  6 pallets, 3,300 kg  must leave by Fri 8 Jan 10:00  URGENT

      """
    expect refused("depart T1 A:1-17,20") == "that's 21,600 kg, and T1 carries 20,000"
  })
}

test "among equal weights, a pallet that came stands for the first announced" with scenarios {
  with_dock(() => {
    run_all([
      "announce A 1x500 1x300 1x500 1x900 --shipper Acme --to Dallas --eta 08:00 --due 20:00",
      "arrive A 1x510",
      "arrive A",
    ])
    expect store.load("dock.json").shipment("A").on_floor.map(pallet => (pallet.number, pallet.kg))
      == [(1, 510), (2, 300), (3, 500), (4, 900)]
  })
}

test "pallets weigh what they weighed on arrival, and not what was announced" with scenarios {
  with_dock(() => {
    run_all([
      "trailer T1 --positions 26 --kg 3000",
      "announce A 4x400 --shipper Acme --to Austin --eta 10:00 --due 23:00",
      "arrive A 4x1000",
      "clear A",
    ])
    expect ok("plan").contains("T1 on lane I35: 3 of 26 positions, 3,000 of 3,000 kg")
    expect refused("depart T1 A") == "that's 4,000 kg, and T1 carries 3,000"
  })
}

test "a shipment's pallets are numbered on from those that have left" with scenarios {
  with_dock(() => {
    run_all([
      "trailer T1 --positions 26 --kg 20000",
      "trailer T2 --positions 26 --kg 20000",
      "announce A 5x400 --shipper Acme --to Austin --eta 10:00 --due 23:00",
      "clear A",
      "arrive A 3x400",
      "depart T1 A:1",
      "arrive A",
    ])
    expect ok("depart T2 A").starts_with("T2 left with 4 pallets, 1,600 kg: A:2-5\n")
  })
}

test "canceling keeps the pallets that came, and removing doesn't" with scenarios {
  with_dock(() => {
    for id in ["S1", "S2"] {
      _ = ok("announce {id} 4x400 --shipper Acme --to Austin --eta 10:00 --due 23:00")
    }

    _ = ok("arrive S1 1x400")
    expect ok("cancel S1") == "No longer expecting 3 pallets of S1.\n"
    expect ok("cancel S2") == "No longer expecting 4 pallets of S2.\n"
    expect ok("floor").lines().map(line => line.cut(' ').0) == ["Floor:", "Shipment", "S1"]
    expect ok("remove S1") == "Removed S1.\nFloor: 0 of 100 positions in use.\n"
    expect refused("remove S1") == "there's no shipment S1"
  })
}
