import ./reliability { Outcome }
import ./samples { announced, clock, dock_with, on_floor, start }
import ./typed

test "freight on every lane crowds the floor" {
  here = on_floor("HERE", 20, "LAREDO", 30h)
  coming = [announced("A", 10, "DALLAS", 1h), announced("B", 20, "TUCSON", 2h)]
  forecast = Forecast(dock_with([], [here] + coming), clock())
  expect [0, 4, 8].map(tick => forecast.arrivals[tick].to_fixed(1)) == ["0.0", "4.0", "14.0"]
}

// The pallets to expect on the floor by each tick, after a shipment of 140 came unannounced three
// days ago, and its paperwork cleared so many hours later, if at all.
fn crowding_after(hours_to_clear: Int?) -> List<Text> {
  came = start() - 72h
  var dock = dock_with([], [])
  dock.add_shipment(Shipment("A", "ACME", "DALLAS", start() + 99h, came))
  dock.arrive("A", List.filled(140, 500), came)
  if hours_to_clear is some(hours) { dock.set_cleared("A", true, came + 1h * hours) }
  Forecast(dock, clock()).arrivals.map(pallets => pallets.to_fixed(1))
}

test "unannounced freight crowds the floor from when it comes, and not from when it clears" {
  expect crowding_after(24)[4 * 24] == "10.0"
}

type HoursToClear = Int where 0 <= it <= 72

test "however long paperwork takes, the floor is expected to fill as fast" (hours: HoursToClear?) {
  expect crowding_after(hours) == crowding_after(0)
}

test "freight that was only counted as ready crowds the floor, and removed freight doesn't" {
  var dock = dock_with([], [on_floor("A", 140, "LAREDO", 5h)])
  dock.set_cleared("A", true, start())
  expect Forecast(dock, clock()).arrivals[4 * 24].to_fixed(1) == "10.0"

  dock.traffic.count_delivery(dock.shipment("A"), 140, start())
  expect Forecast(dock, clock(336h)).arrivals[4 * 24] == 0.0
  dock.remove_shipment("A")
  expect Forecast(dock, clock()).arrivals[4 * 24] == 0.0
}

test "unannounced freight reaches the floor only in open time, at its rate per open hour" {
  var dock = dock_with([], [on_floor("A", 1, "LAREDO", 5h)])
  dock.traffic.count_delivery(dock.shipment("A"), 140, start())
  dock.hours.set_dock(typed.week(["Mon-Fri=08:00-18:00"]))
  forecast = Forecast(dock, clock())
  expect [40, 44].map(
    tick => (forecast.time_of(tick) - start(), forecast.arrivals[tick].to_fixed(1))
  ) == [(10h, "14.0"), (73h, "15.4")]
}

test "a shipper's delay runs by the clock, even while the dock is shut" {
  // It's promised for closing time, and the next tick is on Monday.
  var dock = dock_with([], [announced("A", 10, "DALLAS", 10h)])
  dock.hours.set_dock(typed.week(["Mon-Fri=08:00-18:00"]))
  expect Forecast(dock, clock()).arrivals[39..42].map(pallets => pallets.to_fixed(1))
    == ["0.0", "4.0", "8.0"]
}

type Hour = Int where 0 <= it <= 20
type Delays = List<Hour?> where it.size <= 8
type Amendments = List<(Hour, Hour)> where it.size <= 3

// These are hours from the start. A delay of none is a no-show, and an amendment is when it's
// entered and the time that it gives.
test "a missed time that's moved later comes off the shipper's delays, and not a stranger's" (
  delays: Delays,
  first_eta: Hour,
  amendments: Amendments,
  now: Hour,
) {
  var dock = dock_with([], [announced("A", 1, "DALLAS", 1h * first_eta)])
  dock.shippers["ACME"] = Record {
    arrivals: delays.map(
      delay => delay.map(hours => Outcome.after(1h * hours)) else Outcome.no_show()
    ),
  }

  var eta = first_eta, first_missed: Hour? = none
  for (entered, given) in amendments.sorted_by(amendment => amendment.0) {
    if first_missed is none and eta < entered { first_missed = eta }
    eta = given
    dock.set_eta("A", start() + 1h * given, start() + 1h * entered)
  }

  // When it may come, in equally likely cases. A stranger's five count as two announcements.
  postponement = max(eta - (first_missed else eta), 0)
  own = delays.map(delay => delay.map(hours => eta + max(hours - postponement, 0)))
  stranger: List<Int?> = [eta, eta, eta + 1, eta + 4, none]
  cases = (own + own + own + own + own + stranger + stranger).filter(hour => (hour else now) >= now)

  forecast = Forecast(dock, clock(1h * now))
  for wait in 0..=48 {
    share = F64(cases.count(hour => hour is some(comes) and comes <= now + wait)) / F64(cases.size)
    expect (forecast.arrivals[4 * wait] - share).abs() < 0.000_001
  }
}
