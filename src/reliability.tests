fn percent(outcomes: [Outcome], overdue: Duration, allowed: Duration) -> Int {
  (100.0 * chance(outcomes, overdue, allowed)).round().to_int() else panic("a chance is a number")
}

test "a stranger gets the benefit of the doubt, until they're more than four hours overdue" {
  expect [-1m, 0s, 1h, 4h, 99h].map(allowed => percent([], -2h, allowed)) == [0, 40, 60, 80, 80]
  expect [1m, 61m, 241m].map(overdue => percent([], overdue, 99h)) == [67, 50, 0]
}

test "a record outweighs the assumption" {
  expect percent(List.filled(8, Outcome.after(-1h)), 0s, 0s) == 88
  expect percent(List.filled(8, Outcome.no_show()), 0s, 99h) == 16

  always_late = List.filled(8, Outcome.after(6h))
  expect percent(always_late, 0s, 5h) == 16
  expect percent(always_late, 5h, 6h) == 95

  half_comes = Outcome { expected: 10, parts: [Part { count: 5, delay: 0s }] }
  expect percent(List.filled(8, half_comes), 0s, 99h) == 56
}

test "a shipper who mends their ways is forgiven" {
  var outcomes = List.filled(30, Outcome.no_show())
  for _ in 0..30 { remember(edit outcomes, Outcome.after(0s)) }
  expect outcomes == List.filled(30, Outcome.after(0s))
}

test "a chance is from 0 to 1, and grows with the time allowed" (
  delays: List<u8?>,
  overdue: i8,
  allowed: u8,
) {
  outcomes =
    delays.map(delay => delay.map(hours => Outcome.after(1h * Int(hours))) else Outcome.no_show())
  sooner = chance(outcomes, 1h * Int(overdue), 1h * Int(allowed))
  later = chance(outcomes, 1h * Int(overdue), 1h * Int(allowed) + 2h)
  expect 0.0 <= sooner <= later <= 1.0
}
