// All that the command remembers about a dock, and the entries that change it.
import json { Json }
import time
import ./calendar { Calendar }
import ./departure { Item, Totals }
import ./freight { Kg, Lane, Positions, Trailer }
import ./hours { Hours, Week }
import ./refusal { Refusal }
import ./reliability { Outcome, Record, remember }
import ./shipment { Awaited, Pallet, Shipment, has_gained, has_pallet, keeps_order }
import ./traffic { Traffic }
import ./wall_clock { WallClock }

pub type Percent = Int where 0 <= it <= 100

pub data Settings {
  floor_positions: Positions,
  // How long it takes to load a trailer and get it off the dock.
  loading: time.Seconds = 30m,
  // How long it takes to get another trailer.
  trailer_notice: time.Seconds = 24h,
  // A load that uses less of its trailer than this is thin, and waits for a chance to fill.
  least_load: Percent = 0,
} where loading >= 0s and trailer_notice >= 0s

pub type Dock {
  pub settings: Settings,
  pub readonly lanes: List<Lane> = [],
  pub readonly trailers: List<Trailer> = [],
  pub readonly shipments: List<Shipment> = [],
  // What the latest plan put on each trailer. That's what the crew loads, whatever happens later.
  pub load_lists: Map<Text, List<Item>> = Map(),
  pub shippers: Map<Text, Record> = Map(),
  pub traffic: Traffic = Traffic {},
  pub hours: Hours = Hours(),
}
  // A name picks out one thing. A saved dock is tested for this as it's read.
  // allow(slow-guard): a floor holds hundreds of shipments at most
  claim every at in 0..@shipments.size {
    every earlier in 0..at { @shipments[earlier].id != @shipments[at].id }
  }

  // allow(slow-guard): there are fewer trailers
  claim every at in 0..@trailers.size {
    every earlier in 0..at { @trailers[earlier].id != @trailers[at].id }
  }

  // allow(slow-guard): there are fewer lanes
  claim every at in 0..@lanes.size {
    every earlier in 0..at { @lanes[earlier].name != @lanes[at].name }
  }

  // These cover every entry, including any that's added later. The ones that are let off have
  // claims of their own.
  claim every method except [add_shipment, arrive, depart, remove_shipment] {
    every id: Text {
      every pallet: Pallet {
        has_pallet(@shipments, id, pallet) == has_pallet(old @shipments, id, pallet)
      }
    }
  }

  claim every method except [add_shipment, arrive, set_cleared, cancel] {
    each_keeps(old @shipments, @shipments, shipment => shipment.is_cleared)
  }

  claim every method except [add_shipment, set_due] {
    each_keeps(old @shipments, @shipments, shipment => shipment.due)
  }

  claim every method except [add_shipment, arrive, cancel] {
    each_keeps(old @shipments, @shipments, shipment => shipment.awaited_count())
  }

  // The crew labels pallets in their announced order, so no entry reorders those still to come.
  claim every method except [add_shipment] {
    every shipment in @shipments {
      any was in old @shipments {
        was.id == shipment.id and keeps_order(shipment.awaited_weights(), was.awaited_weights())
      }
    }
  }

  claim every method except [add_shipment] {
    each_keeps(old @shipments, @shipments, shipment => (shipment.stop, shipment.is_indivisible))
  }

  // Papers for a whole machine don't cover part of it, so no entry leaves an indivisible shipment
  // both smaller and cleared.
  claim every method except [add_shipment] {
    every shipment in @shipments {
      if shipment.is_indivisible and shipment.is_cleared {
        any was in old @shipments {
          was.id == shipment.id
            and was.received + was.awaited_count() <= shipment.received + shipment.awaited_count()
        }
      }
    }
  }

pub Dock is Json

pub fn Dock.new(settings: Settings) -> Dock { Dock { settings } }

// True if each shipment that's there after an entry was there before, with the same `fact`.
spec fn each_keeps<T: Exact>(
  before: [Shipment],
  after: [Shipment],
  fact: fn(Shipment) -> T,
) -> Bool {
  every shipment in after {
    any was in before { was.id == shipment.id and fact(was) == fact(shipment) }
  }
}

// True if an entry has left the list as it was, but for what's in the shipment with this id.
spec fn changes_only(before: [Shipment], after: [Shipment], id: Str) -> Bool {
  after.size == before.size and every at in 0..after.size {
    after[at].id == before[at].id and (after[at].id == id or after[at] == before[at])
  }
}

// How freight gets to a stop. `order` is the stop's place on its lane.
pub data Route { lane: Text, order: Size, transit: Duration }

pub spec fn is_route_to(stop_name: Str, route: Route, lanes: [Lane]) -> Bool {
  any lane in lanes {
    lane.name == route.lane
      and lane.stops.get(route.order) is some(stop)
      and stop.name == stop_name
      and stop.transit == route.transit
  }
}

pub fn Dock.find_route(self, stop_name: Str) -> Route? {
  claim if result is some(route) { is_route_to(stop_name, route, @lanes) }
  claim if result is none {
    every lane in @lanes { lane.stops.all(stop => stop.name != stop_name) }
  }

  for lane in @lanes {
    for order, stop in lane.stops {
      if stop.name == stop_name {
        return Route { lane: lane.name, order, transit: stop.transit }
      }
    }
  }

  none
}

pub fn Dock.route(self, stop_name: Str) -> Route {
  @find_route(stop_name) else fail Refusal("{stop_name} isn't a stop on any lane")
}

// Adds a lane, or replaces the one that has its name.
pub fn Dock.set_lane(edit self, lane: Lane) {
  for order, stop in lane.stops {
    if lane.stops[..order].any(earlier => earlier.name == stop.name) {
      fail Refusal("{stop.name} is listed twice")
    }

    if order > 0 and stop.transit <= lane.stops[order - 1].transit {
      fail Refusal("list the stops in unloading order, each further from the dock than the last")
    }

    if @find_route(stop.name) is some(route) and route.lane != lane.name {
      fail Refusal("{stop.name} is already on lane {route.lane}")
    }
  }

  for shipment in @shipments {
    is_dropped = not lane.stops.any(stop => stop.name == shipment.stop)
    if is_dropped and @route(shipment.stop).lane == lane.name {
      fail Refusal("{shipment.id} still has to go to {shipment.stop}")
    }
  }

  match @lanes.find_where(known => known.name == lane.name) {
    some(at) => @lanes[at] = lane
    none => @lanes.push(lane)
  }
}

pub fn Dock.set_lane_hours(edit self, name: Str, week: Week) {
  if not @lanes.any(lane => lane.name == name) { fail Refusal("there's no lane {name}") }
  @hours.set_lane(name, week)
}

pub fn Dock.calendar(self, clock: WallClock) -> Calendar { Calendar(@hours, clock.local_zone) }

pub fn Dock.trailer(self, id: Str) -> Trailer {
  @trailers.first_where(trailer => trailer.id == id)
    else fail Refusal("there's no trailer {id} at the dock")
}

pub fn Dock.add_trailer(edit self, trailer: Trailer) {
  if @trailers.any(known => known.id == trailer.id) {
    fail Refusal("trailer {trailer.id} is already at the dock")
  }

  @trailers.push(trailer)
}

// Forgets a trailer that's no longer available.
pub fn Dock.release_trailer(edit self, id: Str) {
  claim if succeeds { @trailers.all(trailer => trailer.id != id) }

  _ = @trailer(id)
  @trailers.retain(trailer => trailer.id != id)
  @load_lists.retain((trailer_id, _) => trailer_id != id)
}

pub fn Dock.floor_pallets(self) -> Int { @shipments.sum(shipment => shipment.on_floor.size) }

pub fn Dock.has_shipment(self, id: Str) -> Bool { @shipments.any(shipment => shipment.id == id) }

fn Dock.find_shipment(self, id: Str) -> Size {
  @shipments.find_where(shipment => shipment.id == id) else fail Refusal("there's no shipment {id}")
}

pub fn Dock.shipment(self, id: Str) -> Shipment { @shipments[@find_shipment(id)] }

pub fn Dock.add_shipment(edit self, shipment: Shipment) {
  claim @shipments == if succeeds { old @shipments + [shipment] } else { old @shipments }

  if @has_shipment(shipment.id) { fail Refusal("there's already a shipment {shipment.id}") }
  _ = @route(shipment.stop)
  @shipments.push(shipment)
}

// Freight that has arrived is on the floor whether or not there's room, so that isn't checked.
pub fn Dock.arrive(edit self, id: Str, weights: [Kg], now: Moment) {
  claim if succeeds {
    @floor_pallets() == (old self).floor_pallets() + weights.size
  }

  claim changes_only(old @shipments, @shipments, id)
  claim if succeeds {
    any at in 0..@shipments.size {
      was = (old @shipments)[at]
      was.id == id
        and has_gained(was, @shipments[at], weights)
        and @shipments[at].is_cleared == (was.is_cleared and weights.size <= was.awaited_count())
        and @shipments[at].awaited_count() == max(was.awaited_count() - weights.size, 0)
    }
  }

  at = @find_shipment(id)
  if @shipments[at].receive(weights, now) is some(outcome) {
    remember(edit @shippers.get_or_insert(@shipments[at].shipper, Record {}).arrivals, outcome)
  }

  @traffic.count_delivery(@shipments[at], weights.size, now)
  @count_traffic(at, now)
}

pub fn Dock.set_cleared(edit self, id: Str, is_cleared: Bool, now: Moment) {
  claim changes_only(old @shipments, @shipments, id)
  claim if succeeds {
    @shipments.any(shipment => shipment.id == id and shipment.is_cleared == is_cleared)
  }

  at = @find_shipment(id)
  if not is_cleared { return @shipments[at].block(now) }

  if @shipments[at].clear(now) is some(outcome) {
    remember(edit @shippers.get_or_insert(@shipments[at].shipper, Record {}).paperwork, outcome)
  }

  @count_traffic(at, now)
}

fn Dock.count_traffic(edit self, at: Size, now: Moment) {
  lane = @route(@shipments[at].stop).lane
  @traffic.count(edit @shipments[at], lane, now)
}

pub fn Dock.awaited(self, id: Str) -> Awaited {
  @shipment(id).awaited else fail Refusal("no more of {id} is expected")
}

// Stops waiting for the pallets that haven't come. Those that have are now the whole shipment, and
// if it's indivisible, its paperwork has to clear again.
pub fn Dock.cancel(edit self, id: Str, now: Moment) {
  claim every shipment in @shipments { shipment.id == id or (old @shipments).has(shipment) }
  claim if succeeds {
    every shipment in @shipments { shipment.id != id or shipment.awaited is none }
  }

  // It clears nothing, and withdraws the clearance of just an indivisible shipment.
  claim every after in @shipments {
    any was in old @shipments {
      was.id == after.id
        and (was.is_cleared or not after.is_cleared)
        and (was.is_indivisible or after.is_cleared == was.is_cleared)
    }
  }

  claim if succeeds {
    every shipment in @shipments {
      if shipment.id == id and shipment.is_indivisible { not shipment.is_cleared }
    }
  }

  outcome = @awaited(id).so_far
  at = @find_shipment(id)
  remember(edit @shippers.get_or_insert(@shipments[at].shipper, Record {}).arrivals, outcome)
  @shipments[at].awaited = none
  if @shipments[at].is_indivisible { @shipments[at].block(now) }
  @count_traffic(at, now)
  @forget_finished()
}

pub fn Dock.set_due(edit self, id: Str, due: Moment) {
  claim changes_only(old @shipments, @shipments, id)
  claim if succeeds {
    @shipments.any(shipment => shipment.id == id and shipment.due == due)
  }

  at = @find_shipment(id)
  @shipments[at].due = due
}

pub fn Dock.set_eta(edit self, id: Str, eta: Moment, now: Moment) {
  at = @find_shipment(id)
  @shipments[at].awaited = @awaited(id).moved_to(eta, now)
}

// Forgets a shipment that was entered by mistake, or that left some other way.
pub fn Dock.remove_shipment(edit self, id: Str) {
  claim if succeeds {
    every other: Text {
      every pallet: Pallet {
        has_pallet(@shipments, other, pallet)
          == (has_pallet(old @shipments, other, pallet) and other != id)
      }
    }
  }

  @traffic.forget(@shipments.remove(@find_shipment(id)))
  @forget_finished()
}

pub fn Dock.load_list(self, trailer_id: Str) -> List<Item> {
  _ = @trailer(trailer_id)
  @load_lists.get(trailer_id)
    else fail Refusal("{trailer_id} has no load list: run `dock plan`, or name what it took")
}

// Records that a trailer has left with these pallets.
pub fn Dock.depart(edit self, trailer_id: Str, items: [Item]) -> Totals {
  // The named pallets leave, and every other one stays.
  claim if succeeds { departure.has_lost_just(old @shipments, @shipments, items) }

  // Each of them was on the floor, so none leaves twice, and its paperwork was cleared.
  claim if succeeds {
    every item in items { departure.is_loadable(item, old @shipments) }
  }

  // An indivisible shipment that's still here has all of its pallets, and one that left was
  // complete.
  claim if succeeds {
    every was in old @shipments {
      if was.is_indivisible
          and was.on_floor.any(pallet => not has_pallet(@shipments, was.id, pallet)) {
        was.awaited is none
          and was.on_floor.all(pallet => not has_pallet(@shipments, was.id, pallet))
      }
    }
  }

  // What's reported, and held against the trailer's limits, is all that left the floor.
  claim if succeeds {
    result.pallets == departure.pallets_of(old @shipments) - departure.pallets_of(@shipments)
      and result.kg == departure.kg_of(old @shipments) - departure.kg_of(@shipments)
  }

  // The trailer was at the dock and could carry them, and it can't leave again.
  claim if succeeds {
    any trailer in old @trailers {
      trailer.id == trailer_id
        and result.pallets <= trailer.positions
        and result.kg <= trailer.max_kg
    }
  }

  claim if succeeds { @trailers.all(trailer => trailer.id != trailer_id) }

  trailer = @trailer(trailer_id)
  lanes = Set.of(items.map(item => @route(@shipment(item.shipment).stop).lane)).keys()
  if lanes.size > 1 {
    fail Refusal("a trailer runs one lane, not {lanes.join(" and ")}")
  }

  prove every item in items { @has_shipment(item.shipment) }
  totals = departure.remove_load(edit @shipments, trailer, items)
  @release_trailer(trailer_id)
  @forget_finished()
  totals
}

// A finished shipment's id may be used again, so a load list that names it has to go too.
fn Dock.forget_finished(edit self) {
  claim departure.pallets_of(@shipments) == departure.pallets_of(old @shipments)
  claim departure.kg_of(@shipments) == departure.kg_of(old @shipments)

  @shipments.retain(shipment => not shipment.is_finished())
  ids = Set.of(@shipments.map(shipment => shipment.id))
  @load_lists.retain((_, items) => items.all(item => ids.has(item.shipment)))
}

// Nobody may ever cancel freight that doesn't come, so after this long it counts as a no-show, for
// as long as it's still missing. So does paperwork.
const patience = 24h

// Returns what's known of each shipper as of now.
pub fn Dock.records(self, now: Moment) -> Map<Text, Record> {
  var records = copy @shippers
  for shipment in @shipments {
    edit record = records.get_or_insert(shipment.shipper, Record {})
    if shipment.awaited is some(awaited) and now - awaited.promised > patience {
      remember(edit record.arrivals, awaited.so_far)
    }

    if shipment.stuck_since is some(since) and now - since > patience {
      remember(edit record.paperwork, Outcome.no_show())
    }
  }

  records
}
