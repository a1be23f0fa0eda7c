import ./lot { queue }
import ./samples { clock, dock_with, on_floor, trailer }
import ./shipment { Shipment }

// Returns the pallets on each trailer, and the pallets that are left.
pub fn pallets_stowed(
  trailers: [Trailer],
  shipments: [Shipment],
  propose: fn([Lot]) -> List<Size?>,
) -> (List<Int>, Int) {
  lots = queue(dock_with([], shipments), clock())
  stowed = fill(lots, trailers, propose(lots))
  (stowed.loads.map(load => load.positions), stowed.left.sum(lot => lot.pallets.size))
}

// A proposal that can't be followed makes no difference.
fn filled(trailers: [Trailer], shipments: [Shipment]) -> (List<Int>, Int) {
  proposal: Size? = each(none, 0, 9)
  pallets_stowed(trailers, shipments, lots => List.filled(lots.size, proposal))
}

test "a trailer is filled to its positions or its weight, and no further" {
  expect filled([trailer("T1")], [on_floor("A", 30, "LAREDO", 5h)]) == ([26], 4)
  expect filled([trailer("T1")], [on_floor("A", 30, "LAREDO", 5h, kg: 1000)]) == ([20], 10)
  expect filled([trailer("T1")], [on_floor("A", 30, "LAREDO", 5h, kg: 1001)]) == ([19], 11)
  expect filled([], [on_floor("A", 3, "LAREDO", 5h)]) == ([], 3)
}

test "an indivisible shipment that doesn't fit stays, and later freight takes the room" {
  shipments = [
    on_floor("A", 10, "LAREDO", 1h),
    on_floor("B", 17, "LAREDO", 2h, is_indivisible: true),
    on_floor("C", 5, "DALLAS", 3h),
  ]
  expect filled([trailer("T1")], shipments) == ([15], 17)
  expect filled([trailer("T1"), trailer("T2")], shipments) == ([15, 17], 0)
}

test "a trailer runs one lane, and goes to the more pressing one" {
  shipments = [on_floor("A", 20, "LAREDO", 2h), on_floor("B", 2, "HOUSTON", 1h)]
  expect filled([trailer("T1")], shipments) == ([2], 20)
}
