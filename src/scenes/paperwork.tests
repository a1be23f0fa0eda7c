// What clears paperwork, and what withdraws a clearance.
import server/scenarios
import ../commands { ok, refused, run_all }
import ../main { with_dock }
import ../store

test "paperwork that cleared early covers only the announced pallets" with scenarios {
  with_dock(() => {
    for id in ["S1", "S2"] {
      _ = ok("announce {id} 4x400 --shipper Acme --to Austin --eta 10:00 --due 23:00")
    }

    _ = ok("clear S1 S2")
    expect ok("arrive S1 4x410").contains("paperwork cleared")
    expect ok("arrive S2 5x400").contains("paperwork not cleared.\nMore pallets came than were")
  })
}

test "a clearance that's withdrawn before the freight arrives stays withdrawn" with scenarios {
  with_dock(() => {
    run_all([
      "trailer T1 --positions 26 --kg 20000",
      "announce A 4x400 --shipper Acme --to Austin --eta 10:00 --due 23:00",
      "clear A",
      "block A",
      "arrive A",
    ])
    expect ok("plan").contains("Nothing is ready to load.")
    expect refused("depart T1 A") == "A's paperwork isn't cleared"
  })
}

test "canceling or amending a shipment doesn't clear its paperwork" with scenarios {
  with_dock(() => {
    run_all([
      "trailer T1 --positions 26 --kg 20000",
      "announce A 4x400 --shipper Acme --to Austin --eta 10:00 --due 23:00",
      "arrive A 2x400",
      each("cancel A", "amend A --eta 12:00", "amend A --due 22:00"),
    ])
    expect ok("plan").contains("Nothing is ready to load.")
    expect refused("depart T1 A") == "A's paperwork isn't cleared"
  })
}

// Six pallets of a nine-pallet machine have come, and there's a trailer.
fn with_part_of_a_machine(scene: fn()) {
  with_dock(() => {
    run_all([
      "trailer T1 --positions 26 --kg 20000",
      "announce M 9x700 --shipper Motores --to Houston --eta 07:00 --due +48h --indivisible",
      "arrive M 6x700",
    ])
    scene()
  })
}

test "an indivisible shipment that's left short has to clear again, and then goes whole"
    with scenarios {
  with_part_of_a_machine(() => {
    _ = ok("clear M")
    expect ok("cancel M") == """
      No longer expecting 3 pallets of M.
      M is indivisible and now short, so its paperwork has to clear again.

      """
    expect ok("plan") == """
      Plan for Fri 8 Jan 08:00
      Floor: 6 of 100 positions in use.

      Nothing is ready to load.

      Can't be loaded yet:
        M  paperwork not cleared  must leave by Sun 10 Jan 00:00

      Empty trailers: T1.

      """
    expect refused("depart T1 M") == "M's paperwork isn't cleared"

    _ = ok("clear M")
    expect refused("depart T1 M:1-5") == "M is indivisible, so all of it has to go together"
    _ = ok("plan")
    expect ok("depart T1").starts_with("T1 left with 6 pallets, 4,200 kg: M:1-6\n")
  })
}

// The saved dock also has how long the paperwork took, and when the lane's freight became ready.
test "canceling the rest of an indivisible shipment saves what a block at that time would"
    with scenarios {
  with_part_of_a_machine(() => {
    _ = ok(each("clear M", "block M"))
    scenarios.write_file("blocked.json", scenarios.read_file("dock.json") else "")
    expect ok("--file blocked.json --at 2027-01-08T10:00 block M").contains("not cleared")
    expect ok("--file blocked.json --at 2027-01-08T10:00 cancel M")
      == "No longer expecting 3 pallets of M.\n"
    _ = ok("--at 2027-01-08T10:00 cancel M")
    expect store.load("dock.json") == store.load("blocked.json")
  })
}

test "canceling a divisible shipment, or one with nothing here, withdraws no clearance"
    with scenarios {
  with_dock(() => {
    run_all([
      "announce A 4x400 --shipper Acme --to Austin --eta 10:00 --due 23:00",
      "announce M 9x700 --shipper Motores --to Houston --eta 10:00 --due +48h --indivisible",
      "arrive A 1x400",
      "clear A M",
    ])
    expect ok("cancel A") == "No longer expecting 3 pallets of A.\n"
    expect ok("cancel M") == "No longer expecting 9 pallets of M.\n"
    expect ok("floor").ends_with("Fri 8 Jan 16:00  cleared\n")
  })
}
