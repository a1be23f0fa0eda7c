import time
import ./hours { Hours }
import ./samples { clock, on_floor, start }
import ./typed

fn pallets_expected(
  traffic: Traffic,
  lane: Str,
  now: Moment,
  hours: Hours = Hours(),
) -> List<Text> {
  traffic.expected(lane, Calendar(hours, clock().local_zone), now, [6h, 24h])
    .map(amount => amount.pallets.to_fixed(1))
}

test "freight counts once, on its lane, for two weeks" {
  var traffic = Traffic {}, shipment = on_floor("A", 140, "LAREDO", 5h)
  traffic.count(edit shipment, "I35", start())
  traffic.count(edit shipment, "I35", start())
  expect pallets_expected(traffic, "I35", start() + 335h) == ["2.5", "10.0"]
  expect pallets_expected(traffic, "I35", start() + 336h) == ["0.0", "0.0"]
  expect pallets_expected(traffic, "GULF", start()) == ["0.0", "0.0"]

  traffic.forget(shipment)
  expect pallets_expected(traffic, "I35", start()) == ["0.0", "0.0"]
}

test "freight that gave notice doesn't count within that notice" {
  var traffic = Traffic {}, shipment = on_floor("A", 140, "LAREDO", 5h)
  traffic.count(edit shipment, "I35", start() + 12h)
  expect pallets_expected(traffic, "I35", start() + 12h) == ["0.0", "5.0"]
}

// It's open for 100 hours in two weeks.
fn weekdays() -> Hours {
  var hours = Hours()
  hours.set_dock(typed.week(["Mon-Fri=08:00-18:00"]))
  hours
}

test "the rate is per open hour of the last two weeks, if they had any" {
  var traffic = Traffic {}, shipment = on_floor("A", 140, "LAREDO", 5h), hours = weekdays()
  traffic.count(edit shipment, "I35", start())
  expect pallets_expected(traffic, "I35", start(), hours) == ["8.4", "33.6"]

  hours.add_holiday(time.date(start() - 24h))
  expect pallets_expected(traffic, "I35", start(), hours) == ["9.3", "37.3"]

  for days in 1..=14 { hours.add_holiday(time.date(start() - 24h * days)) }
  expect pallets_expected(traffic, "I35", start(), hours) == ["0.0", "0.0"]
}

test "notice runs by the clock, so a weekend uses it up" {
  var traffic = Traffic {}, shipment = on_floor("A", 140, "LAREDO", 5h)
  traffic.count(edit shipment, "I35", start() + 12h)
  expect pallets_expected(traffic, "I35", start() + 12h, weekdays()) == ["8.4", "33.6"]
  expect pallets_expected(traffic, "I35", start() + 72h, weekdays()) == ["0.0", "19.6"]
}
