import ./freight { Positions }
import ./lot { queue }
import ./reliability { Outcome }
import ./samples { announced, clock, dock_with, on_floor, start, trailer, usual }
import ./stowage
import ./typed

// A load with room for six more pallets, and 10,000 kg.
fn load_and_forecast(others: [Shipment]) -> (Load, Forecast) {
  loaded = on_floor("HERE", 20, "LAREDO", 30h)
  lots = queue(dock_with([], [loaded]), clock())
  load = stowage.fill(lots, [trailer("T1")], List.filled(lots.size, none)).loads[0]
  (load, Forecast(dock_with([], [loaded] + others), clock()))
}

// The pallets that the load can expect after so many hours. The shipper is a stranger.
fn gain_after(hours: Size, others: [Shipment]) -> Text {
  (load, forecast) = load_and_forecast(others)
  forecast.gain(load, 4 * hours).pallets.to_fixed(2)
}

test "announced freight counts from its time, by its chance, and only on its own lane" {
  coming = announced("A", 5, "DALLAS", 2h)
  expect [1, 2, 3, 48].map(hours => gain_after(hours, [coming])) == ["0.00", "2.00", "3.00", "4.00"]
  expect gain_after(48, [announced("A", 5, "HOUSTON", 2h)]) == "0.00"
  expect gain_after(48, [announced("A", 5, "DALLAS", -5h)]) == "0.00"
}

test "freight counts only as far as it fits" {
  large = announced("A", 26, "DALLAS", 2h)
  expect gain_after(2, [large]) == "2.40"
  expect gain_after(2, [large, announced("B", 26, "DALLAS", 2h)]) == "3.84"
  expect gain_after(2, [announced("A", 26, "DALLAS", 2h, is_indivisible: true)]) == "0.00"
  expect gain_after(2, [announced("A", 26, "DALLAS", 2h, kg: 4000)]) == "0.80"
}

test "paperwork has a chance of its own" {
  var coming = announced("A", 5, "DALLAS", 2h)
  coming.block(start())
  expect gain_after(48, [coming]) == "3.20"

  var stuck = on_floor("A", 5, "DALLAS", 30h)
  stuck.block(start() - 30m)
  expect [0, 1, 4].map(hours => gain_after(hours, [stuck])) == ["0.00", "1.67", "3.33"]
}

test "the pallets of an incomplete indivisible shipment are ready together" {
  var partial = announced("A", 5, "DALLAS", 2h, is_indivisible: true)
  _ = partial.receive([500, 500, 500], start())
  expect [1, 2].map(hours => gain_after(hours, [partial])) == ["0.00", "2.00"]
}

test "freight on every lane crowds the floor" {
  (_, forecast) =
    load_and_forecast([announced("A", 10, "DALLAS", 1h), announced("B", 20, "TUCSON", 2h)])
  expect [0, 4, 8].map(tick => forecast.arrivals[tick].to_fixed(1)) == ["0.0", "4.0", "14.0"]
}

// The pallets to expect on the floor by each tick, after a shipment of 140 came unannounced three
// days ago, and its paperwork cleared so many hours later, if at all.
fn crowding_after(hours_to_clear: Int?) -> List<Text> {
  came = start() - 72h
  var dock = dock_with([], [])
  dock.add_shipment(Shipment("A", "ACME", "DALLAS", start() + 99h, came))
  dock.arrive("A", List.filled(140, 500), came)
  if hours_to_clear is some(hours) { dock.set_cleared("A", true, came + 1h * hours) }
  Forecast(dock, clock()).arrivals.map(pallets => pallets.to_fixed(1))
}

test "unannounced freight crowds the floor from when it comes, and not from when it clears" {
  expect crowding_after(24)[4 * 24] == "10.0"
}

type Hours = Int where 0 <= it <= 72

test "however long paperwork takes, the floor is expected to fill as fast" (hours: Hours?) {
  expect crowding_after(hours) == crowding_after(0)
}

test "freight that was only counted as ready crowds the floor, and removed freight doesn't" {
  var dock = dock_with([], [on_floor("A", 140, "LAREDO", 5h)])
  dock.set_cleared("A", true, start())
  expect Forecast(dock, clock()).arrivals[4 * 24].to_fixed(1) == "10.0"

  dock.traffic.count_delivery(dock.shipment("A"), 140, start())
  expect Forecast(dock, clock(336h)).arrivals[4 * 24] == 0.0
  dock.remove_shipment("A")
  expect Forecast(dock, clock()).arrivals[4 * 24] == 0.0
}

test "what one load is waiting for isn't offered to the next" {
  var (load, forecast) = load_and_forecast([announced("A", 8, "DALLAS", 2h)])
  expect forecast.hopes(load, 8).map(hope => hope.count) == [6]
  forecast.reserve(load, 8)
  expect forecast.hopes(load, 8).map(hope => hope.count) == [2]
}

test "unannounced freight reaches the floor only in open time, at its rate per open hour" {
  var dock = dock_with([], [on_floor("A", 1, "LAREDO", 5h)])
  dock.traffic.count_delivery(dock.shipment("A"), 140, start())
  dock.hours.set_dock(typed.week(["Mon-Fri=08:00-18:00"]))
  forecast = Forecast(dock, clock())
  expect [40, 44].map(
    tick => (forecast.time_of(tick) - start(), forecast.arrivals[tick].to_fixed(1))
  ) == [(10h, "14.0"), (73h, "15.4")]
}

test "a shipper's delay runs by the clock, even while the dock is shut" {
  // It's promised for closing time, and the next tick is on Monday.
  var dock = dock_with([], [announced("A", 10, "DALLAS", 10h)])
  dock.hours.set_dock(typed.week(["Mon-Fri=08:00-18:00"]))
  expect Forecast(dock, clock()).arrivals[39..42].map(pallets => pallets.to_fixed(1))
    == ["0.0", "4.0", "8.0"]
}

type Few = Int where 1 <= it <= 12
type Heavy = Int where 200 <= it <= 2000

// The weight to spare is at, or a kg either side of, what so many average pallets weigh.
test "usual traffic adds what's expected, up to the whole pallets that there's room for" (
  light: (Few, Heavy),
  heavy: (Few, Heavy),
  free_positions: Few,
  fitting: Few,
) {
  var dock = dock_with([], [on_floor("HERE", 1, "LAREDO", 30h)])
  dock.traffic.batches = [light, heavy].map(((count, kg)) => usual(20 * count, 20 * count * kg))
  (pallets, kg) = (light.0 + heavy.0, light.0 * light.1 + heavy.0 * heavy.1)
  spare_kg = fitting * kg / pallets + each(-1, 0, 1)
  rig = trailer("T1", Positions(1 + free_positions), Kg(500 + spare_kg))
  load = stowage.fill(queue(dock, clock()), [rig], [none]).loads[0]

  whole = F64(min(free_positions, spare_kg * pallets / kg))
  forecast = Forecast(dock, clock())
  for tick in 0..tick_count {
    expected = F64(20 * pallets * tick) / (4.0 * 336.0)
    expect (forecast.gain(load, tick).pallets - min(expected, whole)).abs() < 0.000_001
  }
}

type Hour = Int where 0 <= it <= 20
type Delays = List<Hour?> where it.size <= 8
type Amendments = List<(Hour, Hour)> where it.size <= 3

// These are hours from the start. A delay of none is a no-show, and an amendment is when it's
// entered and the time that it gives.
test "a missed time that's moved later comes off the shipper's delays, and not a stranger's" (
  delays: Delays,
  first_eta: Hour,
  amendments: Amendments,
  now: Hour,
) {
  var dock = dock_with([], [announced("A", 1, "DALLAS", 1h * first_eta)])
  dock.shippers["ACME"] = Record {
    arrivals: delays.map(
      delay => delay.map(hours => Outcome.after(1h * hours)) else Outcome.no_show()
    ),
  }

  var eta = first_eta, first_missed: Hour? = none
  for (entered, given) in amendments.sorted_by(amendment => amendment.0) {
    if first_missed is none and eta < entered { first_missed = eta }
    eta = given
    dock.set_eta("A", start() + 1h * given, start() + 1h * entered)
  }

  // When it may come, in equally likely cases. A stranger's five count as two announcements.
  move = max(eta - (first_missed else eta), 0)
  own = delays.map(delay => delay.map(hours => eta + max(hours - move, 0)))
  stranger: List<Int?> = [eta, eta, eta + 1, eta + 4, none]
  cases = (own + own + own + own + own + stranger + stranger).filter(hour => (hour else now) >= now)

  forecast = Forecast(dock, clock(1h * now))
  for wait in 0..=48 {
    share = F64(cases.count(hour => hour is some(comes) and comes <= now + wait)) / F64(cases.size)
    expect (forecast.arrivals[4 * wait] - share).abs() < 0.000_001
  }
}
