import ./samples { clock, dock_with, on_floor, start }
import ./shipment { Awaited }

fn queued(shipments: [Shipment]) -> List<Text> {
  queue(dock_with([], shipments), clock()).map(lot => "{lot.shipment.id}:{lot.pallets.size}")
}

test "freight that can still be saved comes first, then late freight, then the rest" {
  shipments = [
    on_floor("NEXT-WEEK", 1, "LAREDO", 168h),
    on_floor("TOMORROW", 1, "DALLAS", 24h + 31m),
    on_floor("LATE", 1, "DALLAS", -1m),
    on_floor("TODAY", 1, "LAREDO", 24h + 30m),
    on_floor("NOW", 1, "HOUSTON", 0s),
  ]
  expect queued(shipments) == ["NOW:1", "TODAY:1", "LATE:1", "TOMORROW:1", "NEXT-WEEK:1"]
}

test "only cleared freight is queued, and an indivisible shipment only once it's all here" {
  loose = on_floor("LOOSE", 2, "LAREDO", 5h)
  whole = on_floor("WHOLE", 3, "LAREDO", 5h, is_indivisible: true)
  expect queued([loose, whole]) == ["WHOLE:3", "LOOSE:1", "LOOSE:1"]

  var blocked: List<Shipment> = [loose, whole], incomplete: List<Shipment> = [loose, whole]
  for edit shipment in blocked { shipment.block(start()) }
  for edit shipment in incomplete { shipment.awaited = Awaited([500], start()) }
  expect queued(blocked) == []
  expect queued(incomplete) == ["LOOSE:1", "LOOSE:1"]
}
