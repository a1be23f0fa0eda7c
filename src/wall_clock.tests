import ./samples { at, border_rule, zone_with }

// It's late on January 8 at the border, and January 9 in UTC.
fn border() -> WallClock {
  WallClock { local_zone: zone_with(border_rule), now: at("2027-01-09T04:00:00Z") }
}

test "times are local" {
  typed = each("2027-01-08T23:30", "2027-01-08 23:30", "23:30", "+1h30m")
  expect border().parse(typed) == at("2027-01-09T05:30:00Z")
  expect border().show(at("2027-01-09T05:30:00Z")) == "Fri 8 Jan 23:30"
  expect border().show(at("2028-01-09T05:30:00Z")) == "Sat 8 Jan 2028 23:30"
}

test "a repeated hour is the earlier one, and a skipped hour is refused" {
  expect border().parse("2027-11-07T01:30") == at("2027-11-07T06:30:00Z")
  expect border().parse("2027-03-14T02:30") fails Refusal { .. }
}

test "what isn't a time is refused" {
  text = each("", "2027-01-09", "2027-02-30T10:00", "25:00", "+6", "+9000y", "0227-01-09T10:00")
  expect border().parse(text) fails Refusal { .. }
}
