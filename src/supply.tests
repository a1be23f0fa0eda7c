import ./forecast { tick_count }
import ./freight { Kg, Positions }
import ./lot { queue }
import ./samples { announced, clock, dock_with, on_floor, start, trailer, usual }
import ./shipment { Shipment }

// A load with room for six more pallets, and 10,000 kg.
fn load_and_supply(others: [Shipment]) -> (Load, Supply) {
  loaded = on_floor("HERE", 20, "LAREDO", 30h)
  lots = queue(dock_with([], [loaded]), clock())
  load = stowage.fill(lots, [trailer("T1")], List.filled(lots.size, none)).loads[0]
  (load, Supply(Forecast(dock_with([], [loaded] + others), clock())))
}

// The pallets that the load can expect after so many hours. The shipper is a stranger.
fn gain_after(hours: Size, others: [Shipment]) -> Text {
  (load, supply) = load_and_supply(others)
  supply.gain(load, 4 * hours).pallets.to_fixed(2)
}

test "announced freight counts from its time, by its chance, and only on its own lane" {
  coming = announced("A", 5, "DALLAS", 2h)
  expect [1, 2, 3, 48].map(hours => gain_after(hours, [coming])) == ["0.00", "2.00", "3.00", "4.00"]
  expect gain_after(48, [announced("A", 5, "HOUSTON", 2h)]) == "0.00"
  expect gain_after(48, [announced("A", 5, "DALLAS", -5h)]) == "0.00"
}

test "freight counts only as far as it fits" {
  large = announced("A", 26, "DALLAS", 2h)
  expect gain_after(2, [large]) == "2.40"
  expect gain_after(2, [large, announced("B", 26, "DALLAS", 2h)]) == "3.84"
  expect gain_after(2, [announced("A", 26, "DALLAS", 2h, is_indivisible: true)]) == "0.00"
  expect gain_after(2, [announced("A", 26, "DALLAS", 2h, kg: 4000)]) == "0.80"
}

test "paperwork has a chance of its own" {
  var coming = announced("A", 5, "DALLAS", 2h)
  coming.block(start())
  expect gain_after(48, [coming]) == "3.20"

  var stuck = on_floor("A", 5, "DALLAS", 30h)
  stuck.block(start() - 30m)
  expect [0, 1, 4].map(hours => gain_after(hours, [stuck])) == ["0.00", "1.67", "3.33"]
}

test "the pallets of an incomplete indivisible shipment are ready together" {
  var partial = announced("A", 5, "DALLAS", 2h, is_indivisible: true)
  _ = partial.receive([500, 500, 500], start())
  expect [1, 2].map(hours => gain_after(hours, [partial])) == ["0.00", "2.00"]
}

test "what one load is waiting for isn't offered to the next" {
  var (load, supply) = load_and_supply([announced("A", 8, "DALLAS", 2h)])
  expect supply.hopes(load, 8).map(hope => hope.count) == [6]
  supply.reserve(load, 8)
  expect supply.hopes(load, 8).map(hope => hope.count) == [2]
}

type Few = Int where 1 <= it <= 12
type Heavy = Int where 200 <= it <= 2000

// The weight to spare is at, or a kg either side of, what so many average pallets weigh.
test "usual traffic adds what's expected, up to the whole pallets that there's room for" (
  light: (Few, Heavy),
  heavy: (Few, Heavy),
  free_positions: Few,
  fitting: Few,
) {
  var dock = dock_with([], [on_floor("HERE", 1, "LAREDO", 30h)])
  dock.traffic.batches = [light, heavy].map(((count, kg)) => usual(20 * count, 20 * count * kg))
  (pallets, kg) = (light.0 + heavy.0, light.0 * light.1 + heavy.0 * heavy.1)
  spare_kg = fitting * kg / pallets + each(-1, 0, 1)
  rig = trailer("T1", Positions(1 + free_positions), Kg(500 + spare_kg))
  load = stowage.fill(queue(dock, clock()), [rig], [none]).loads[0]

  whole = F64(min(free_positions, spare_kg * pallets / kg))
  supply = Supply(Forecast(dock, clock()))
  for tick in 0..tick_count {
    expected = F64(20 * pallets * tick) / (4.0 * 336.0)
    expect (supply.gain(load, tick).pallets - min(expected, whole)).abs() < 0.000_001
  }
}
