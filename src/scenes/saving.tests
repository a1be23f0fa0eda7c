// The file: old and damaged ones, two commands at once, and failures while saving.
import server/scenarios { check_all_or_nothing, check_concurrent, run_command }
import ../commands { ok, run_all }
import ../main { with_dock, with_freight, with_no_dock }
import ../store

test "a damaged file is reported and left alone" with scenarios {
  with_no_dock(() => {
    scenarios.write_file("dock.json", "\{\"dock\":")
    outcome = run_command(each("setup", "set --floor 5"))
    expect outcome.exit_code == 3 and outcome.stderr.contains("can't be read as a dock")
    expect scenarios.read_file("dock.json") == "\{\"dock\":"
  })
}

// As the first release saved it, after pallet 2 had left and a fourth had come.
const saved_dock = """
  \{"dock": \{
    "settings": \{"floor_positions": 10, "loading": 1800, "trailer_notice": 86400},
    "lanes": [\{"name": "L", "stops": [\{"name": "X", "transit": 10800}]}],
    "shipments": [\{
      "id": "A", "shipper": "ACME", "stop": "X", "is_indivisible": false, "is_cleared": true,
      "due": "2027-01-08T23:00:00.000Z", "entered": "2027-01-08T08:00:00.000Z",
      "on_floor": [\{"number": 1, "kg": 400}, \{"number": 3, "kg": 400}, \{"number": 4, "kg": 700}],
      "received": 4, "counted": 4
    }]
  }}
  """

test "a saved dock is read, unless its pallet numbers could be given out twice" with scenarios {
  with_no_dock(() => {
    scenarios.write_file("dock.json", saved_dock)
    expect ok("floor").contains("3  1,500  Fri 8 Jan 20:00  cleared")

    (right, wrong) = each((`"number": 3`, `"number": 1`), (`"received": 4`, `"received": 3`))
    scenarios.write_file("dock.json", saved_dock.replace(right, wrong))
    expect run_command("floor").exit_code == 3
  })
}

test "a file from before the least load has one of 0" with scenarios {
  with_no_dock(() => {
    scenarios.write_file("dock.json", saved_dock)
    expect store.load("dock.json").settings.least_load == 0
    expect ok("set --least-load 50").ends_with(" to get. The least load is 50%.\n")
  })
}

test "a file in which two shipments, trailers or lanes have one name is refused" with scenarios {
  with_freight(() => {
    (right, wrong) = each((`"B"`, `"A"`), (`"T2"`, `"T1"`), (`"GULF"`, `"I35"`))
    edited = (scenarios.read_file("dock.json") else "").replace(right, wrong)
    scenarios.write_file("dock.json", edited)
    outcome = run_command(each("floor", "plan", "depart T1 A:1-4"))
    expect outcome.exit_code == 3 and outcome.stderr.contains("can't be read as a dock")
    expect scenarios.read_file("dock.json") == edited
  })
}

test "a file in which a lane is never open with the dock is refused" with scenarios {
  with_dock(() => {
    run_all(["hours Mon=06:00-12:00", "hours --lane Gulf Mon=11:00-14:00"])
    saved = scenarios.read_file("dock.json") else ""
    scenarios.write_file("dock.json", saved.replace(`"opens": 660`, `"opens": 721`))
    expect run_command("floor").exit_code == 3
  })
}

test "two changes at once are both kept" with scenarios {
  with_dock(() => check_concurrent("set --floor 5", each("set --loading 1h", "setup")))
}

test "of two entries at once that would leave a lane never open, one is refused" with scenarios {
  with_dock(() => check_concurrent("hours Mon=06:00-20:00", "hours --lane Gulf Tue=06:00-20:00"))
}

test "two departures at once can't take the same pallets" with scenarios {
  with_freight(() => check_concurrent("depart T1 B", each("depart T2 B", "block B", "plan")))
}

test "entries about one shipment at once take turns" with scenarios {
  with_freight(() => {
    _ = ok("announce D 4x400 --shipper Acme --to Austin --eta 10:00 --due 23:00")
    other = each("arrive D 3x900", "clear D", "cancel D", "remove D", "undo")
    check_concurrent("--at 2027-01-08T09:00 arrive D 2x400", "--at 2027-01-08T09:00 {other}")
  })
}

test "whatever fails, the settings are the old ones or the new ones" with scenarios {
  with_dock(() => check_all_or_nothing("set --floor 5", reads: ["setup"]))
}

test "whatever fails, a departure is recorded whole or not at all" with scenarios {
  with_freight(() => check_all_or_nothing("depart T1 B C:1"))
}

test "whatever fails, any other entry is saved whole or not at all" with scenarios {
  with_freight(() => {
    _ = ok("announce D 4x400 --shipper Acme --to Austin --eta 10:00 --due 23:00")
    entry = each(
      "arrive D",
      "arrive E 2x400 --shipper Acme --to Austin --due 23:00",
      "block A B",
      "amend D --eta 12:00 --due 22:00",
      "cancel D",
      "remove A",
      "hours Mon-Fri=06:00-20:00",
      "holiday 2027-02-01",
      "plan",
      "undo",
    )
    check_all_or_nothing("--at 2027-01-08T09:00 {entry}")
  })
}
