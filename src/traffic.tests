import ./samples { on_floor, start }

fn pallets_expected(traffic: Traffic, lane: Str, now: Moment) -> List<Text> {
  traffic.expected(lane, now, [6h, 24h]).map(amount => amount.pallets.to_fixed(1))
}

test "freight counts once, on its lane, for two weeks" {
  var traffic = Traffic {}, shipment = on_floor("A", 140, "LAREDO", 5h)
  traffic.count(edit shipment, "I35", start())
  traffic.count(edit shipment, "I35", start())
  expect pallets_expected(traffic, "I35", start() + 335h) == ["2.5", "10.0"]
  expect pallets_expected(traffic, "I35", start() + 336h) == ["0.0", "0.0"]
  expect pallets_expected(traffic, "GULF", start()) == ["0.0", "0.0"]

  traffic.forget(shipment)
  expect pallets_expected(traffic, "I35", start()) == ["0.0", "0.0"]
}

test "freight that gave notice doesn't count within that notice" {
  var traffic = Traffic {}, shipment = on_floor("A", 140, "LAREDO", 5h)
  traffic.count(edit shipment, "I35", start() + 12h)
  expect pallets_expected(traffic, "I35", start() + 12h) == ["0.0", "5.0"]
}
