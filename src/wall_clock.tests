fn utc(text: Str) -> Moment { time.parse(text) else panic("a test's time is well formed") }

// Nuevo Laredo changes its clocks with Texas. It's late on January 8 there, and January 9 in UTC.
fn border() -> WallClock {
  local_zone = zone.parse_posix("CST6CDT,M3.2.0,M11.1.0") else panic("the rule is well formed")
  WallClock { local_zone, now: utc("2027-01-09T04:00:00Z") }
}

test "times are local" {
  typed = each("2027-01-08T23:30", "2027-01-08 23:30", "23:30", "+1h30m")
  expect border().parse(typed) == utc("2027-01-09T05:30:00Z")
  expect border().show(utc("2027-01-09T05:30:00Z")) == "Fri 8 Jan 23:30"
  expect border().show(utc("2028-01-09T05:30:00Z")) == "Sat 8 Jan 2028 23:30"
}

test "a repeated hour is the earlier one, and a skipped hour is refused" {
  expect border().parse("2027-11-07T01:30") == utc("2027-11-07T06:30:00Z")
  expect border().parse("2027-03-14T02:30") fails Refusal { .. }
}

test "what isn't a time is refused" {
  text = each("", "2027-01-09", "2027-02-30T10:00", "25:00", "+6", "+9000y", "0227-01-09T10:00")
  expect border().parse(text) fails Refusal { .. }
}
