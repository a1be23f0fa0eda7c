// Times, freight and docks for the tests.
import time
import zone { Zone }
import ./dock { Dock, Settings }
import ./freight { Kg, Lane, Positions, Stop, Trailer }
import ./shipment { Awaited, Shipment }
import ./traffic { Batch }
import ./wall_clock { WallClock }

// Friday, January 8, 2027, at 08:00 UTC.
pub fn start() -> Moment { Moment.from_seconds(1_799_395_200) }

pub fn at(text: Str) -> Moment { time.parse(text) else panic("a test's time is well formed") }

pub fn zone_with(rule: Str) -> Zone { zone.parse_posix(rule) else panic("the rule is well formed") }

// Nuevo Laredo's clocks skip 02:00 on March 14, and show 01:00 again on November 7.
pub const border_rule = "CST6CDT,M3.2.0,M11.1.0"

pub fn clock(since_start: Duration = 0s) -> WallClock {
  WallClock { local_zone: Zone.new_utc(), now: start() + since_start }
}

pub fn empty_dock(floor_positions: Positions = 1000) -> Dock {
  var dock = Dock(Settings { floor_positions })
  lanes = [
    Lane {
      name: "I35",
      stops: [Stop { name: "LAREDO", transit: 3h }, Stop { name: "DALLAS", transit: 10h }],
    },
    Lane { name: "GULF", stops: [Stop { name: "HOUSTON", transit: 8h }] },
    Lane { name: "WEST", stops: [Stop { name: "TUCSON", transit: 14h }] },
  ]
  for lane in lanes { dock.set_lane(lane) }
  dock
}

pub fn trailer(id: Str, positions: Positions = 26, max_kg: Kg = 20_000) -> Trailer {
  Trailer { id, positions, max_kg }
}

// A cleared shipment on the floor, which has to leave within `slack` of the start.
pub fn on_floor(
  id: Str,
  count: Size,
  stop: Str,
  slack: Duration,
  kg: Kg = 500,
  is_indivisible: Bool = false,
) -> Shipment {
  route = empty_dock().find_route(stop) else panic("the tests use only the sample stops")
  var shipment =
    Shipment(id, "ACME", stop, start() + slack + route.transit, start(), is_indivisible)
  _ = shipment.receive(List.filled(count, kg), start())
  _ = shipment.clear(start())
  shipment
}

// A shipment with cleared paperwork and plenty of time, which should arrive `eta` after the start.
pub fn announced(
  id: Str,
  count: Size,
  stop: Str,
  eta: Duration,
  kg: Kg = 500,
  is_indivisible: Bool = false,
) -> Shipment {
  var shipment = Shipment(id, "ACME", stop, start() + 200h, start(), is_indivisible)
  shipment.awaited = Awaited(List.filled(count, kg), start() + eta)
  _ = shipment.clear(start())
  shipment
}

pub fn dock_with(
  trailers: [Trailer],
  shipments: [Shipment],
  floor_positions: Positions = 1000,
) -> Dock {
  var dock = empty_dock(floor_positions)
  for one in trailers { dock.add_trailer(one) }
  for shipment in shipments { dock.add_shipment(shipment) }
  dock
}

// Lane I35's freight of the last two weeks, which is 336 hours.
pub fn usual(pallets: Size, kg: Int, notice: Duration = 0s) -> Batch {
  ready = start() - 24h
  Batch { shipment: "PAST", lane: "I35", entered: ready - notice, ready, pallets, kg }
}
