test "a name is the same however it's typed" {
  expect name(each(" Querétaro ", "QUERÉTARO", "quere\u{301}taro")) == "QUERÉTARO"
  expect name(each("", "  ", "a:b", "a=b", "a\nb")) fails Refusal { .. }
}

test "a stop has a time from the dock, in whole minutes" {
  expect stop("San Antonio=4h30m") == Stop { name: "SAN ANTONIO", transit: 270m }
  expect stop(
    each("Dallas", "Dallas=", "=4h", "Dallas=0h", "Dallas=-1h", "Dallas=9", "Dallas=90s")
  ) fails Refusal { .. }
}

test "a stop is at most 30 days away" {
  expect stop("Anchorage=720h").transit == 720h
  expect stop(each("Dallas=720h1m", "Dallas=1y", "Dallas=200000000h")) fails Refusal { .. }
}

test "any travel time that's accepted gives a true time to leave" (hours: u32, minutes: u8) {
  accepted = stop("Dallas={hours}h{minutes}m") catch Refusal(_) { return }
  due = Moment.from_seconds(1_799_395_200)
  leave_by = due - accepted.transit
  expect (due - leave_by) / 1m == 60 * Int(hours) + Int(minutes) and time.date(leave_by).year > 0
}

test "pallets come in groups of one weight" {
  expect pallets(["2x450", "1X800"]) == [450, 450, 800]
  group = each("450", "x450", "2x", "0x450", "2x0", "-2x450", "2x450.5", "10001x5", "1x1000001")
  expect pallets([group]) fails Refusal { .. }
}

type Count = Int where 1 <= it <= 10_000

test "each pallet has just the weight that was typed" (count: Count, kg: Kg, other: Kg) {
  weights = pallets(["{count}x{kg}", "1x{other}"])
  expect weights.size == count + 1 and weights[count] == other
  expect weights[..count].all(weight => weight == kg)
}

test "pallet numbers are single or in ranges" {
  expect pallet_numbers("1-3,7", 7) == [1, 2, 3, 7]
  text = each("", "0", "8", "3-1", "1-", "1,,2", "1-9999999999", "a")
  expect pallet_numbers(text, 7) fails Refusal { .. }
}

test "a span has a day or a rising range of days, in any letter case, and ends by 24:00" {
  expect week(["mON-fri=06:00-20:30", "Sun=00:00-24:00"]).spans == [
    Span { as_typed: "mON-fri=06:00-20:30", first_day: 0, last_day: 4, opens: 360, closes: 1230 },
    Span { as_typed: "Sun=00:00-24:00", first_day: 6, last_day: 6, opens: 0, closes: 1440 },
  ]
  expect week([each("always", "Always")]).is_always()
  expect week(["always", "Mon=06:00-20:00"]) fails Refusal { .. }
}

test "a span with other days is refused" {
  days = each("", "Monday", "Mon-", "-Fri", "Mon-Mon", "Sat-Mon", "Mon,Tue", "Mon-Wed-Fri")
  expect week(["{days}=06:00-20:00"]) fails Refusal { .. }
}

test "a span with other times is refused" {
  times = each(
    "",
    "06:00",
    "06:00-06:00",
    "20:00-06:00",
    "06:00-24:01",
    "06:60-20:00",
    "6:00-20:00",
    "+6:00-20:00",
    "06:00:30-20:00",
    "06:00-12:00-20:00",
  )
  expect week(["Mon={times}"]) fails Refusal { .. }
}
