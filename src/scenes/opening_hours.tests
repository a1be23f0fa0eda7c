// Entering hours and holidays, and what they do to a plan.
import server/scenarios
import ../commands { ok, refused, run_all, run_all_at }
import ../main { with_dock, with_no_dock }

test "hours are shown as typed, and stay until they're replaced or lifted" with scenarios {
  with_dock(() => {
    before = ok("setup")
    expect ok("hours --lane gulf sat=08:00-12:00") == "Lane GULF hours: sat=08:00-12:00.\n"
    run_all([
      "hours --lane I35 Tue=07:00-09:00",
      "hours Tue-Sat=09:00-10:00",
      "lane Gulf Houston=8h",
    ])
    expect ok("hours Sat=08:00-13:00 MON-sat=06:00-09:00")
      == "Dock hours: Sat=08:00-13:00 MON-sat=06:00-09:00.\n"
    expect ok("setup") == before + """
      Dock hours: Sat=08:00-13:00 MON-sat=06:00-09:00.
      Lane I35 hours: Tue=07:00-09:00.
      Lane GULF hours: sat=08:00-12:00.

      """
    expect ok("hours always") == "Dock hours: always.\n"
    expect ok("hours --lane Gulf always") == "Lane GULF hours: always.\n"
    expect ok("setup") == before + "Lane I35 hours: Tue=07:00-09:00.\n"
    expect refused("hours --lane West always") == "there's no lane WEST"
    expect refused("hours Mon=06:00-20:00 Tue").ends_with("up to 24:00, not Tue")
  })
}

test "each lane needs a minute of the week in common with the dock, and one is enough"
    with scenarios {
  with_dock(() => {
    never_open = "lane GULF and the dock would never be open at the same time"
    _ = ok("hours Mon=00:00-12:00")
    expect refused("hours --lane Gulf {each("Mon=12:01-14:00", "Sun=20:00-23:59")}") == never_open
    _ = ok("hours --lane Gulf {each("Mon=12:00-14:00", "Sun=20:00-24:00")}")
    expect refused("hours Mon=00:01-11:59") == never_open
  })
}

test "each holiday is listed once, earliest first, until it's taken off" with scenarios {
  with_dock(() => {
    run_all(["holiday 2027-03-15", "holiday 2027-02-01"])
    expect ok("holiday 2027-02-01") == "Holidays: 2027-02-01 2027-03-15.\n"
    expect ok("setup").ends_with("(8h).\nHolidays: 2027-02-01 2027-03-15.\n")
    expect ok("holiday 2027-02-01 --remove") == "Holidays: 2027-03-15.\n"
    expect refused("holiday 2027-02-01 --remove") == "2027-02-01 isn't a holiday"
    expect ok("holiday --remove 2027-03-15") == "Holidays: none.\n"
    expect ok("setup").ends_with("(8h).\n")

    date = each("2027-02-30", "2027-2-1", "2027-02-01T08:00", "Mon", "0227-02-01", "3000-01-01")
    expect refused("holiday {date}") == "write a date as 2027-02-01, not {date}"
  })
}

// It's Friday, January 29. The dock is shut from Saturday at 13:00 until Tuesday at 06:00, and
// GULF's crossing from Friday at 16:00.
fn with_long_weekend(scene: fn()) {
  with_no_dock(() => {
    // This is three weeks earlier, so it's not in the lanes' usual traffic.
    run_all([
      "init --floor 120",
      "lane I35 Laredo=3h Dallas=10h",
      "lane Gulf Houston=8h",
      "lane West ElPaso=11h",
      "trailer T1 --positions 26 --kg 20000",
      "trailer T2 --positions 26 --kg 20000",
      "arrive A 10x500 --shipper Acme --to Dallas --due 2027-02-03T14:00",
      "arrive C 9x700 --shipper Motores --to Houston --due 2027-02-01T12:00",
      "clear A C",
    ])

    run_all_at("2027-01-29T09:00", [
      "announce D 12x400 --shipper Vidrio --to Laredo --eta 2027-02-02T09:00 --due 2027-02-05T12:00",
      "clear D",
      "arrive E 4x500 --shipper Acme --to ElPaso --due 2027-02-02T17:30",
      "arrive F 2x300 --shipper Acme --to ElPaso --due 2027-02-02T17:31",
    ])

    expect ok("hours Mon-Fri=06:00-20:00 Sat=08:00-13:00")
      == "Dock hours: Mon-Fri=06:00-20:00 Sat=08:00-13:00.\n"
    expect ok("hours --lane Gulf Mon-Fri=08:00-16:00") == "Lane GULF hours: Mon-Fri=08:00-16:00.\n"
    _ = refused("hours --lane Gulf Sat=14:00-18:00 Sun=08:00-12:00")
    expect ok("holiday 2027-02-01") == "Holidays: 2027-02-01.\n"
    scene()
  })
}

test "freight has to leave while the dock and its crossing are both open" with scenarios {
  with_long_weekend(() => {
    expect ok("--at 2027-01-31T10:00 floor") == """
      Floor: 25 of 120 positions in use.
      Shipment  Shipper  Stop     Pallets     kg  Leave by          Paperwork
      C         MOTORES  HOUSTON        9  6,300  Fri 29 Jan 16:00  cleared
      E         ACME     ELPASO         4  2,000  Tue 2 Feb 06:30   not cleared
      F         ACME     ELPASO         2    600  Tue 2 Feb 06:31   not cleared
      A         ACME     DALLAS        10  5,000  Tue 2 Feb 20:00   cleared
      D         VIDRIO   LAREDO         0      0  Fri 5 Feb 09:00   cleared      12 expected Tue 2 Feb 09:00

      """
    expect ok("setup") == """
      The floor has 120 positions. Loading takes 30m. Another trailer takes 24h to get.
      Lane I35: LAREDO (3h), then DALLAS (10h).
      Lane GULF: HOUSTON (8h).
      Lane WEST: ELPASO (11h).
      Trailer T1 is available: 26 positions, 20,000 kg.
      Trailer T2 is available: 26 positions, 20,000 kg.
      Dock hours: Mon-Fri=06:00-20:00 Sat=08:00-13:00.
      Lane GULF hours: Mon-Fri=08:00-16:00.
      Holidays: 2027-02-01.

      """
  })
}

test "freight is as late as its first chance makes it, and can still depart at any hour"
    with scenarios {
  with_long_weekend(() => {
    expect not ok("--at 2027-01-29T16:00 plan").contains("LATE")
    expect ok("--at 2027-01-29T16:01 plan").contains("Mon 1 Feb 12:00  LATE by 28h\n")
    expect ok("--at 2027-01-31T03:00 depart T1").starts_with("T1 left with 9 pallets")
    _ = ok("undo")
    run_all(["release T1", "release T2"])
    expect ok("--at 2027-01-31T10:00 plan")
      .contains("must leave by Fri 29 Jan 16:00  LATE by 28h\n")
  })
}

test "a load that can't leave now is sent at its first chance, and listed by that time"
    with scenarios {
  with_dock(() => {
    run_all([
      "hours --lane Gulf Mon=08:00-16:00",
      "trailer T1 --positions 26 --kg 20000",
      "trailer T2 --positions 26 --kg 20000",
      "arrive A 26x500 --shipper Acme --to Houston --due 2027-01-12T00:00",
      "arrive B 10x500 --shipper Acme --to Dallas --due 2027-01-12T00:00",
      "announce C 16x400 --shipper Vidrio --to Austin --eta 10:00 --due +99h",
      "clear A B C",
    ])
    send_at = "SEND AT Mon 11 Jan 08:00 T2 on lane GULF: 26 of 26 positions, 13,000 of 20,000 kg"
    expect ok("plan").contains("in use.\n\n{send_at}\n  It's full.\n")
    _ = ok("amend B --due 2027-01-11T17:59")
    printed = ok("plan")
    expect printed.contains("in use.\n\nHOLD T1") and printed.contains(send_at)
  })
}

test "freight is urgent if the notice leaves no more open time than loading takes" with scenarios {
  with_long_weekend(() => {
    rows = """
        E  paperwork not cleared  must leave by Tue 2 Feb 06:30  URGENT
        F  paperwork not cleared  must leave by Tue 2 Feb 06:31
      """

    // The notice ends when the dock shuts on Saturday, or when it opens on Tuesday.
    expect ok("--at {each("2027-01-29T13:00", "2027-02-01T06:00")} plan").contains(rows + "\n")
    expect not ok("--at 2027-01-29T12:59 plan").contains("URGENT")
    expect ok("--at 2027-02-01T06:01 plan").contains(rows + "  URGENT\n")
  })
}

test "a long weekend sends what can't wait, and doesn't stop a hold for the freight after it"
    with scenarios {
  with_long_weekend(() => {
    expect ok("--at 2027-01-29T15:30 plan") == """
      Plan for Fri 29 Jan 15:30
      Floor: 25 of 120 positions in use.

      SEND NOW T1 on lane GULF: 9 of 26 positions, 6,300 of 20,000 kg
        C has no time to wait.
        Unload  Stop     Shipment  Pallets     kg  Numbers  Due
             1  HOUSTON  C               9  6,300  1-9      Mon 1 Feb 12:00

      HOLD T2 on lane I35: 10 of 26 positions, 5,000 of 20,000 kg
        Latest departure Tue 2 Feb 20:00, or A will be late.
        Plan again by Tue 2 Feb 13:00. Waiting should add about 9.6 pallets:
          12 pallets of D, 80% likely
        Unload  Stop    Shipment  Pallets     kg  Numbers  Due
             1  DALLAS  A              10  5,000  1-10     Wed 3 Feb 14:00

      Can't be loaded yet:
        E  paperwork not cleared  must leave by Tue 2 Feb 06:30  URGENT
        F  paperwork not cleared  must leave by Tue 2 Feb 06:31

      """
    expect ok("--at 2027-01-31T10:00 plan") == """
      Plan for Sun 31 Jan 10:00
      Floor: 25 of 120 positions in use.

      SEND AT Tue 2 Feb 08:00 T1 on lane GULF: 9 of 26 positions, 6,300 of 20,000 kg
        C is already late.
        Unload  Stop     Shipment  Pallets     kg  Numbers  Due
             1  HOUSTON  C               9  6,300  1-9      Mon 1 Feb 12:00  LATE by 28h

      HOLD T2 on lane I35: 10 of 26 positions, 5,000 of 20,000 kg
        Latest departure Tue 2 Feb 20:00, or A will be late.
        Plan again by Tue 2 Feb 13:00. Waiting should add about 9.6 pallets:
          12 pallets of D, 80% likely
        Unload  Stop    Shipment  Pallets     kg  Numbers  Due
             1  DALLAS  A              10  5,000  1-10     Wed 3 Feb 14:00

      Can't be loaded yet:
        E  paperwork not cleared  must leave by Tue 2 Feb 06:30  URGENT
        F  paperwork not cleared  must leave by Tue 2 Feb 06:31

      """
  })
}

test "a dispatcher is told to plan again while the dock is open, in time to load" with scenarios {
  with_long_weekend(() => {
    // Half of the loading has to be done before the dock shuts on Saturday.
    _ = ok("arrive G 2x500 --shipper Acme --to Laredo --due 2027-02-02T09:15")
    expect ok("--at 2027-01-29T15:30 plan").contains("Plan again by Sat 30 Jan 12:45.")
    _ = ok("amend G --due 2027-02-02T09:30")
    expect ok("--at 2027-01-29T15:30 plan").contains("Plan again by Tue 2 Feb 06:00.")
  })
}
