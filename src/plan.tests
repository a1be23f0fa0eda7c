import random
import ./dock { Percent }
import ./freight { Kg }
import ./plan_report
import ./reliability { Outcome, Record }
import ./typed
import ./samples { announced, clock, dock_with, empty_dock, on_floor, start, trailer, usual }

// Sums up the advice for each trailer, with a latest departure in minutes from now.
fn advised(dock: Dock) -> List<Text> {
  make(dock, clock()).trips
    .sorted_by(trip => trip.load.trailer.id[..])
    .map(trip => match trip.advice {
      :send(reason) => "send {reason}"
      :hold(hold) => {
        verb = if hold.purpose is :least_load(_) { "hold thin" } else { "hold" }
        "{verb} {(hold.latest - start()) / 1m} {hold.limit}"
      }
    })
}

// Ten pallets are here, and twelve more are announced for two hours from now.
fn part_load(slack: Duration = 20h) -> Dock {
  dock_with([trailer("T1")], [on_floor("A", 10, "LAREDO", slack), announced("B", 12, "DALLAS", 2h)])
}

test "a part load waits for announced freight, until its first deadline" {
  expect advised(part_load()) == [`hold 1200 shipment("A")`]
  expect advised(part_load(4h)) == [`hold 240 shipment("A")`]
}

test "it doesn't wait for freight that would leave no time to load" {
  expect advised(part_load(2h + 29m)) == ["send nothing_coming"]
  expect advised(part_load(each(0s, 44m))) == [`send deadline("A")`]
  expect advised(part_load(-1m)) == [`send late("A")`]
}

test "the same freight is worth waiting for from one shipper and not from another" {
  var dock = part_load(2h + 30m)
  dock.shippers["ACME"] = Record { arrivals: List.filled(10, Outcome.after(0s)) }
  expect advised(dock) == [`hold 150 shipment("A")`]

  dock = part_load()
  dock.shippers["ACME"] = Record {
    arrivals: List.filled(10, each(Outcome.no_show(), Outcome.after(30h))),
  }

  expect advised(dock) == ["send too_little_coming"]
}

test "a full trailer leaves, and so does a nearly full one" {
  coming = announced("B", 12, "DALLAS", 2h)
  full = each(on_floor("A", 26, "LAREDO", 20h), on_floor("A", 20, "LAREDO", 20h, kg: 1000))
  expect advised(dock_with([trailer("T1")], [full, coming])) == ["send full"]
  expect advised(dock_with([trailer("T1")], [on_floor("A", 25, "LAREDO", 20h), coming]))
    == ["send too_little_coming"]
}

test "the emptier a trailer is, the longer it will wait for the same freight" {
  coming = announced("B", 6, "DALLAS", 18h)
  expect advised(dock_with([trailer("T1")], [on_floor("A", 3, "LAREDO", 48h), coming]))
    == [`hold 2880 shipment("A")`]
  expect advised(dock_with([trailer("T1")], [on_floor("A", 18, "LAREDO", 48h), coming]))
    == ["send too_little_coming"]
}

test "a crowded floor shortens a hold, and then ends it" {
  var dock = part_load()
  dock.settings.floor_positions = 40
  dock.add_shipment(announced("FLOOD", 60, "HOUSTON", 8h))
  expect advised(dock) == ["hold 465 floor"]

  dock = part_load()
  dock.settings.floor_positions = each(9, 10, 15)
  expect advised(dock) == ["send crowded"]
}

test "a load that's leaving anyway makes room for another to wait" {
  var dock = part_load()
  dock.settings.floor_positions = 36
  dock.add_shipment(on_floor("C", 26, "HOUSTON", 40h))
  expect advised(dock) == ["send crowded"]
  dock.add_trailer(trailer("T2"))
  expect advised(dock) == [`hold 1200 shipment("A")`, "send full"]
}

test "no trailer waits beside urgent or late freight that it could carry" {
  var dock = part_load()
  dock.add_shipment(on_floor("C", 5, "HOUSTON", each(22h, -1h)))
  expect advised(dock) == [`send trailers_short("C")`]

  dock = part_load()
  dock.add_shipment(
    each(on_floor("C", 5, "HOUSTON", 25h), on_floor("C", 27, "HOUSTON", 1h, is_indivisible: true))
  )
  expect advised(dock) == [`hold 1200 shipment("A")`]
}

test "freight that another trailer would come too late to load is urgent" {
  // Another trailer takes 24 hours to get, and half an hour to load.
  pressed = on_floor("C", 5, "HOUSTON", 24h + 15m)
  var dock = part_load()
  dock.add_shipment(pressed)
  expect advised(dock) == [`send trailers_short("C")`]

  dock = dock_with([trailer("T1")], [on_floor("LATE", 5, "LAREDO", -1h), pressed])
  expect make(dock, clock()).trips.map(trip => copy trip.load.lane()) == ["GULF"]
}

test "two trailers don't wait for the same freight" {
  halves = ["A", "B"].map(id => on_floor(id, 14, "LAREDO", 20h, is_indivisible: true))
  dock = dock_with([trailer("T1"), trailer("T2")], halves + [announced("C", 12, "DALLAS", 2h)])
  expect advised(dock) == [`hold 1200 shipment("A")`, "send nothing_coming"]
}

test "a load that leaves takes the smallest trailer that will do, and one that waits the largest" {
  var dock = part_load()
  dock.release_trailer("T1")
  trailers = [
    trailer("TINY", 9),
    trailer("WEAK", 10, 4999),
    trailer("SMALL", 12),
    trailer("LARGE"),
    trailer("MEDIUM", 18),
  ]
  for one in trailers { dock.add_trailer(one) }
  expect make(dock, clock()).trips.map(trip => trip.load.trailer.id) == ["LARGE"]
  dock.remove_shipment("B")
  expect make(dock, clock()).trips.map(trip => trip.load.trailer.id) == ["SMALL"]
}

test "a wait costs just its open time, and may last 48 open hours" {
  // Friday has 16 open hours left, and Monday 24. Tuesday at 08:00 is 96 hours away.
  weekdays = typed.week(["Mon-Fri=00:00-24:00"])
  here = on_floor("A", 3, "LAREDO", 120h)
  var dock = dock_with([trailer("T1")], [here, announced("B", 23, "DALLAS", 96h)])
  expect advised(dock) == ["send nothing_coming"]
  dock.hours.set_dock(weekdays)
  expect advised(dock) == [`hold 7200 shipment("A")`]
  dock.set_eta("B", start() + 96h + 1m, start())
  expect advised(dock) == ["send nothing_coming"]
}

test "slack is open time too, so a deadline after a weekend is no reason to wait longer" {
  // Each has to leave 6 open hours from now, and the wait would use up most of that.
  (slack, spans) = each((6h, "Mon-Sun=00:00-24:00"), (72h, "Mon-Fri=08:00-14:00"))
  here = on_floor("A", 20, "LAREDO", slack)
  var dock = dock_with([trailer("T1")], [here, announced("B", 6, "DALLAS", 4h)])
  dock.hours.set_dock(typed.week([spans]))
  expect advised(dock) == ["send too_little_coming"]
  dock.set_due("A", start() + 123h)
  expect advised(dock) == [`hold 7200 shipment("A")`]
}

fn with_least_load(percent: Percent, take dock: Dock) -> Dock {
  dock.settings.least_load = percent
  dock
}

// Four pallets are here, nothing is expected, and the least load is 50%.
fn thin_load(slack: Duration = 20h) -> Dock {
  with_least_load(50, dock_with([trailer("T1")], [on_floor("A", 4, "LAREDO", slack)]))
}

test "a load is thin only if it's under the least load in both positions and weight" {
  (percent, count, kg, expected) = each(
    (50, 12, 833, `hold thin 1200 shipment("A")`),
    (50, 13, 1, "send nothing_coming"),
    (50, 1, 10_000, "send nothing_coming"),
    (47, 12, 1, `hold thin 1200 shipment("A")`),
    (46, 12, 1, "send nothing_coming"),
    (100, 25, 799, `hold thin 1200 shipment("A")`),
    (100, 26, 1, "send full"),
    (0, 1, 1, "send nothing_coming"),
  )
  dock = dock_with([trailer("T1")], [on_floor("A", count, "LAREDO", 20h, kg)])
  expect advised(with_least_load(percent, dock)) == [expected]
}

test "a thin load is sent if it's late, has no time to wait, or keeps a trailer from urgent freight" {
  expect advised(thin_load(45m)) == [`hold thin 45 shipment("A")`]
  expect advised(thin_load(each(0s, 44m))) == [`send deadline("A")`]
  expect advised(thin_load(-1m)) == [`send late("A")`]

  var dock = thin_load()
  dock.add_shipment(on_floor("C", 5, "HOUSTON", each(22h, -1h)))
  expect advised(dock) == [`send trailers_short("C")`]
}

test "a thin load waits on a crowded floor, until that would overflow" {
  var dock = with_least_load(50, part_load())
  expect advised(dock) == [`hold 1200 shipment("A")`]
  dock.settings.floor_positions = 15
  expect advised(dock) == ["hold thin 165 floor"]
  dock.settings.floor_positions = 9
  expect advised(dock) == ["send crowded"]
}

test "a thin load that's held stays on the floor, and crowds the others" {
  var dock = part_load()
  dock.settings.floor_positions = 25
  dock.add_trailer(trailer("T2"))
  dock.add_shipment(on_floor("C", 9, "HOUSTON", 40h))
  expect advised(dock) == [`hold 1200 shipment("A")`, "send nothing_coming"]
  expect advised(with_least_load(35, dock)) == ["send crowded", `hold thin 2400 shipment("C")`]
}

test "a load that's held for being thin leaves the expected freight to another" {
  // The freight is worth waiting for only to the emptier trailer.
  here = [
    on_floor("A", 24, "LAREDO", 40h, is_indivisible: true),
    on_floor("B", 3, "LAREDO", 40h, is_indivisible: true),
  ]
  dock = dock_with([trailer("T1"), trailer("T2")], here + [announced("C", 2, "DALLAS", 2h)])
  expect advised(dock) == ["send too_little_coming", `hold 2400 shipment("B")`]
  expect advised(with_least_load(100, dock))
    == [`hold thin 2400 shipment("A")`, `hold 2400 shipment("B")`]
}

fn trailers_used(dock: Dock) -> List<Text> {
  make(dock, clock()).trips.map(trip => trip.load.trailer.id).sorted()
}

test "a load isn't held for being thin just on the smaller trailer that it moves to" {
  heavy = on_floor("A", 4, "LAREDO", 20h, kg: 2500)
  dock = with_least_load(50, dock_with([trailer("T1"), trailer("STRONG", 20, 24_000)], [heavy]))
  expect (advised(dock), trailers_used(dock)) == (["send nothing_coming"], ["STRONG"])
}

test "a thin load is held on its large trailer, and crowding sends it on the smallest" {
  var dock = thin_load()
  dock.add_trailer(trailer("SMALL", each(4, 6, 12)))
  expect (advised(dock), trailers_used(dock)) == ([`hold thin 1200 shipment("A")`], ["T1"])
  dock.settings.floor_positions = 3
  expect (advised(dock), trailers_used(dock)) == (["send crowded"], ["SMALL"])
}

test "a thin load is held on its large trailer, even if a wait is worth it on a smaller one" {
  freight = [on_floor("A", 3, "LAREDO", 40h), announced("B", 1, "DALLAS", 1h)]
  var dock = dock_with([trailer("T1"), trailer("SMALL", 6)], freight)
  expect (advised(dock), trailers_used(dock)) == ([`hold 2400 shipment("A")`], ["SMALL"])
  dock.settings.least_load = 50
  expect (advised(dock), trailers_used(dock)) == ([`hold thin 2400 shipment("A")`], ["T1"])
}

test "the thin rest of a shipment keeps its reason when moving gives it other pallets" {
  trailers = [trailer("SMALL", 6), trailer("T1"), trailer("T2")]
  dock = with_least_load(50, dock_with(trailers, [on_floor("A", 30, "LAREDO", 20h)], 3))
  expect (advised(dock), trailers_used(dock)) == (["send crowded", "send full"], ["SMALL", "T1"])
}

// A trailer here may have fewer positions than another and yet carry more. Some freight is still to
// come, and the floor may be crowded, so that loads are held and sent for every reason.
fn mixed_dock(seed: u64) -> Dock {
  var rng = random.new(seed)
  sizes = [
    trailer("", 30, 19_000),
    trailer("", 26, 20_000),
    trailer("", 24, 22_000),
    trailer("", 12, 9000),
    trailer("", 10, 14_000),
    trailer("", 6, 6000),
  ]
  var dock = empty_dock(if rng.chance(0.3) { 40 } else { 1000 })
  if rng.chance(0.4) { dock.settings.least_load = Percent(rng.between(20, 100)) }
  for at in 0..rng.between(2, 9) {
    dock.add_trailer(Trailer { ..sizes[rng.below(sizes.size)], id: "T{at}" })
  }

  for at in 0..rng.between(1, 7) {
    stop = ["LAREDO", "DALLAS", "HOUSTON", "TUCSON"][rng.below(4)]
    (count, kg) = (Size(rng.between(1, 22)), Kg(100 * rng.between(2, 15)))
    dock.add_shipment(
      if rng.chance(0.2) {
        announced("S{at}", count, stop, 2h, kg)
      } else {
        on_floor("S{at}", count, stop, 1h * rng.between(-2, 60), kg, rng.chance(0.3))
      }
    )
  }

  dock
}

test "whatever the mix of trailers, no two loads on a lane would fit on one" (seed: u64) {
  planned = make(mixed_dock(seed), clock())
  loads = planned.trips.map(trip => trip.load)
  for at, one in loads {
    for other in loads[..at].filter(load => load.lane() == one.lane()) {
      for spare in planned.idle + [one.trailer, other.trailer] {
        expect one.positions + other.positions > spare.positions or one.kg + other.kg > spare.max_kg
      }
    }
  }
}

// Twenty of these pallets fill T1, and all of them fit on T2.
fn one_too_heavy(slack: Duration = 20h) -> Dock {
  trailers = [trailer("T1"), trailer("T2", 24, 22_000)]
  dock_with(trailers, [on_floor("A", 21, "LAREDO", slack, kg: 1000)])
}

test "a joined load is sent or held by the usual rules" {
  var dock = one_too_heavy()
  expect (advised(dock), trailers_used(dock)) == (["send nothing_coming"], ["T2"])
  expect advised(one_too_heavy(10m)) == [`send deadline("A")`]
  expect advised(with_least_load(100, dock)) == [`hold thin 1200 shipment("A")`]
  dock.add_shipment(announced("B", 3, "DALLAS", 15m, kg: 300))
  expect (advised(dock), trailers_used(dock)) == ([`hold 1200 shipment("A")`], ["T2"])
}

test "loads are joined on the largest trailer left empty, and leave on the smallest" {
  // A and B take the two largest trailers and then move down, so C starts on three of 7 positions.
  var dock = dock_with(
    [trailer("LARGE"), trailer("MEDIUM", 22)]
      + ["S1", "S2", "S3"].map(id => trailer(id, 7))
      + ["TINY1", "TINY2"].map(id => trailer(id, 2)),
    [
      on_floor("A", 2, "HOUSTON", 10m),
      on_floor("B", 2, "TUCSON", 20m),
      on_floor("C", 15, "LAREDO", 20h),
    ],
  )
  expect trailers_used(dock) == ["MEDIUM", "TINY1", "TINY2"]

  // It's thin only on the largest.
  dock.settings.least_load = 60
  expect trailers_used(dock) == ["LARGE", "TINY1", "TINY2"]
  expect advised(dock)[0] == `hold thin 1200 shipment("C")`
}

test "a thin load isn't sent to make room for a pallet that joins a load that's leaving" {
  var dock = with_least_load(50, one_too_heavy())
  dock.settings.floor_positions = 5
  dock.add_trailer(trailer("LARGE", 30, 20_000))
  dock.add_trailer(trailer("SMALL", 5))
  dock.add_shipment(on_floor("B", 5, "HOUSTON", 10h))
  expect advised(dock) == [`hold thin 600 shipment("B")`, "send nothing_coming"]
  expect trailers_used(dock) == ["LARGE", "T2"]
}

test "a trailer that's saved takes a load that leaves, if it's smaller than that load's own" {
  trailers = [trailer("T1"), trailer("T2", 14), trailer("T3", 12), trailer("T4", 10)]
  freight = [
    on_floor("A", 3, "LAREDO", 10h),
    on_floor("B", 9, "TUCSON", 11h),
    on_floor("C", 20, "HOUSTON", 12h),
  ]
  dock = dock_with(trailers + [trailer("T5", 6)], freight)
  expect trailers_used(dock) == ["T1", "T4", "T5"]
}

test "a thin load that crowding sent keeps that reason when a join lets it move again" {
  // The last 3 pallets of B take TINY before A can, so A first moves to SMALL.
  trailers = [
    trailer("T1"),
    trailer("T2", 12),
    trailer("T3", 12),
    trailer("SMALL", 10),
    trailer("TINY", 6),
  ]
  freight = [on_floor("A", 5, "LAREDO", 10h), on_floor("B", 15, "HOUSTON", 12h)]
  dock = with_least_load(20, dock_with(trailers, freight, 4))
  expect (advised(dock), trailers_used(dock))
    == (["send nothing_coming", "send crowded"], ["T1", "TINY"])
}

// No two of these fit on one trailer.
type OverHalf = Int where 14 <= it <= 25
type Loads = List<OverHalf> where 2 <= it.size <= 4
type PerDay = Int where 1 <= it <= 100
type Few = Int where 1 <= it <= 8

test "each load expects the usual traffic, less what those before it count on" (
  counts: Loads,
  per_day: PerDay,
  coming: Few?,
  least_load: Percent,
) {
  var dock = with_least_load(least_load, empty_dock())
  dock.traffic.batches = [usual(14 * per_day, 14 * per_day * 500)]
  if coming is some(count) { dock.add_shipment(announced("B", count, "DALLAS", 1h)) }
  for at, count in counts {
    dock.add_trailer(trailer("T{at}"))
    dock.add_shipment(on_floor("A{at}", count, "LAREDO", 100h, is_indivisible: true))
  }

  // The trips are in the order in which they were judged.
  var counted_on = 0.0
  for trip in make(dock, clock()).trips {
    if trip.advice is :send(:nothing_coming) { expect F64(2 * per_day) - counted_on < 1.001 }
    :hold(hold) = trip.advice else continue
    :freight(outlook) = hold.purpose else continue
    by_then = F64(per_day * outlook.tick) / 96.0
    expect (outlook.unannounced_pallets - max(by_then - counted_on, 0.0)).abs() < 0.001
    counted_on += outlook.extra_pallets - outlook.hopes.sum(hope => F64(hope.count) * hope.chance)
  }
}

test "a hold for freight lists some, however little is expected" (per_day: PerDay, positions: Few) {
  here = on_floor("A", 1, "LAREDO", each(45m, 1h, 3h, 20h))
  var dock = dock_with([trailer("T1", positions)], [here])
  dock.traffic.batches = [usual(14 * per_day, 14 * per_day * 500)]
  printed = plan_report.write(dock, make(dock, clock()), clock())
  expect printed.contains("HOLD") == printed.contains("pallets:\n    the lane's usual traffic")
}
