import random
import ./freight { Kg, Positions }
import ./lot { queue }
import ./samples { clock, dock_with, on_floor, trailer }
import ./shipment { Shipment }
import ./stowage { pallets_stowed }

fn packed(trailers: [Trailer], shipments: [Shipment]) -> (List<Int>, Int) {
  pallets_stowed(trailers, shipments, lots => search(lots, trailers))
}

test "loose pallets make way for indivisible shipments, which also saves a trailer" {
  shipments = [
    on_floor("LOOSE", 12, "LAREDO", 1h),
    on_floor("A", 20, "LAREDO", 2h, is_indivisible: true),
    on_floor("B", 20, "LAREDO", 3h, is_indivisible: true),
  ]
  expect packed([trailer("T1"), trailer("T2"), trailer("T3")], shipments) == ([26, 26, 0], 0)
}

test "heavy and light pallets are mixed" {
  shipments = [
    on_floor("HEAVY", 26, "LAREDO", 1h, kg: 1200),
    on_floor("LIGHT", 26, "LAREDO", 2h, kg: 300),
  ]
  expect packed([trailer("T1"), trailer("T2")], shipments) == ([26, 26], 0)
}

test "two trailers take all of six shipments that only just fit" {
  groups = [(13, 909), (13, 1061), (7, 815), (1, 767), (5, 100), (12, 618)]
  var shipments = List<Shipment>()
  for at, (count, kg) in groups {
    shipments.push(on_floor("S{at}", Size(count), "LAREDO", 1h * at, Kg(kg)))
  }

  expect packed([trailer("T1"), trailer("T2")], shipments).1 == 0
}

test "a shipment that has to be split is split into runs of numbers" {
  shipments = [
    on_floor("HEAVY", 26, "LAREDO", 1h, kg: 1200),
    on_floor("LIGHT", 26, "LAREDO", 2h, kg: 300),
  ]
  places = search(queue(dock_with([], shipments), clock()), [trailer("T1"), trailer("T2")])
  expect places.chunks_by(place => place).size == 4
}

test "the large trailer goes to the lane that needs it" {
  shipments = [
    on_floor("A", 3, "LAREDO", 1h),
    on_floor("B", 15, "HOUSTON", 2h),
    on_floor("C", 4, "TUCSON", 3h),
  ]
  trailers = [trailer("SMALL1", 8), trailer("LARGE"), trailer("SMALL2", 8)]
  (counts, left) = packed(trailers, shipments)
  expect counts[1] == 15 and left == 0
}

type Small = Int where 1 <= it <= 6
type Weight = Int where 1 <= it <= 4
type Heading = laredo | houston | tucson
type Freight = List<(Small, Weight, Heading)> where it.size <= 6
type Fleet = List<(Small, Small)> where it.size <= 3

// Tries every way to put these lots on these trailers.
fn can_all_go(lots: [Lot], trailers: [Trailer], chosen: [Size] = []) -> Bool {
  for at, one in trailers {
    var aboard = List<Lot>()
    for index, place in chosen {
      if place == at { aboard.push(lots[index]) }
    }

    if aboard.sum(lot => lot.pallets.size) > one.positions { return false }
    if aboard.sum(lot => lot.kg) > one.max_kg { return false }
    if aboard.any(lot => lot.route.lane != aboard[0].route.lane) { return false }
  }

  if chosen.size == lots.size { return true }

  for at in 0..trailers.size {
    if can_all_go(lots, trailers, chosen + [at]) { return true }
  }

  false
}

test "on a small dock, a lot stays only if no arrangement takes it with those ahead of it" (
  freight: Freight,
  fleet: Fleet,
) {
  var shipments = List<Shipment>()
  for at, (count, kg, heading) in freight {
    stop = heading.name.upper_ascii()
    shipments.push(on_floor("S{at}", count, stop, 1h * at, kg, is_indivisible: true))
  }

  trailers = fleet.map(((size, strength)) => trailer("T", 2 * size, 5 * strength))
  lots = queue(dock_with([], shipments), clock())
  var going = List<Lot>(), staying = List<Lot>()
  for lot in lots {
    if can_all_go(going + [lot], trailers) { going.push(lot) } else { staying.push(lot) }
  }

  left = stowage.fill(lots, trailers, search(lots, trailers)).left
  expect left.map(lot => lot.shipment.id) == staying.map(lot => lot.shipment.id)
}

// Loads each trailer to its last position, for one of these stops, and returns the shipments that
// did so with their deadlines in no order. So there's always a way to take them all.
fn cut_from(trailers: [Trailer], stops: [Str], heaviest: Int, seed: u64) -> List<Shipment> {
  var rng = random.new(seed), shipments = List<Shipment>()
  for one in trailers {
    stop = stops[rng.below(stops.size)]
    var positions: Int = one.positions, kg: Int = one.max_kg
    while positions > 0 {
      count = min(positions, rng.between(4, 14))
      positions -= count
      kg_each = min(rng.between(200, heaviest), (kg - 100 * positions) / count)
      kg -= count * kg_each
      slack = 1h * rng.between(1, 20)
      is_whole = rng.chance(0.4)
      shipments.push(on_floor("S{shipments.size}", Size(count), stop, slack, Kg(kg_each), is_whole))
    }
  }

  shipments
}

test "freight that can fill two trailers all goes, however tight the weight is" (seed: u64) {
  trailers = [trailer("T1"), each(trailer("T2"), trailer("T2", 12, 9000))]
  expect packed(trailers, cut_from(trailers, ["LAREDO"], 1200, seed)).1 == 0
}

test "light freight that can fill twelve trailers on three lanes all goes" (seed: u64) {
  trailers = List.filled_by(12, at => trailer("T{at}", Positions(12 + at)))
  expect packed(trailers, cut_from(trailers, ["LAREDO", "HOUSTON", "TUCSON"], 600, seed)).1 == 0
}
