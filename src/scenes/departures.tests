// Recording that a trailer has left, with its load list or with other freight.
import server/scenarios
import ../commands { ok, refused, run_all }
import ../main { with_freight }

test "a trailer leaves with the list that was printed, whatever has come since" with scenarios {
  with_freight(() => {
    expect refused("depart T1").starts_with("T1 has no load list")
    _ = ok("plan")
    _ = ok("arrive RUSH 3x100 --shipper Acme --to Laredo --due 12:00")
    _ = ok("clear RUSH")
    expect ok("depart T2")
      == "T2 left with 8 pallets, 2,600 kg: A:7-12 C:1-2\nFloor: 13 of 100 positions in use.\n"
    expect refused("depart T2") == "there's no trailer T2 at the dock"

    _ = ok("block B")
    expect refused("depart T1") == "B's paperwork isn't cleared"
  })
}

test "a load list is forgotten along with its trailer or one of its shipments" with scenarios {
  with_freight(() => {
    _ = ok("plan")
    _ = ok("release T2")
    _ = ok("trailer T2 --positions 10 --kg 5000")
    _ = ok("remove B")
    _ = ok("arrive B 4x1000 --shipper Other --to Dallas --due +48h")
    expect refused(each("depart T1", "depart T2")).contains("has no load list")
  })
}

test "a trailer that the latest plan leaves empty has no load list" with scenarios {
  with_freight(() => {
    run_all(["plan", "block A B C", "plan", "clear A B C"])
    expect refused(each("depart T1", "depart T2")).contains("has no load list")
  })
}

test "a departure that the dispatcher lists has to keep the loading rules" with scenarios {
  with_freight(() => {
    _ = ok("arrive D 1x100 --shipper Acme --to Houston --due +48h")
    _ = ok("announce E 2x100 --shipper Acme --to Laredo --eta 12:00 --due +48h --indivisible")
    expect refused("depart T1 D") == "D's paperwork isn't cleared"
    _ = ok("clear D E")
    expect refused("depart T1 E") == "none of E is on the floor"
    _ = ok("arrive E 1x100")
    expect refused("depart T1 E") == "E is indivisible, so all of it has to go together"
    expect refused("depart T1 B:1-3") == "B is indivisible, so all of it has to go together"
    expect refused("depart T1 A:1-11") == "that's 11 pallets, and T1 holds 10"
    expect refused("depart T1 B C:1 A:1") == "that's 5,100 kg, and T1 carries 5,000"
    expect refused("depart T1 A:1-3 A:3") == "pallet 3 of A is listed twice"
    expect refused("depart T1 C D") == "a trailer runs one lane, not I35 and GULF"
    expect refused("depart T1 Z") == "there's no shipment Z"

    expect ok("depart T1 b c:2").starts_with("T1 left with 5 pallets, 5,000 kg: B:1-4 C:2\n")
    expect refused("depart T2 C:2") == "pallet 2 of C isn't on the floor"
    expect ok("depart T2 C").starts_with("T2 left with 1 pallet, 1,000 kg: C:1\n")
  })
}
