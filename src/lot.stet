// The freight that may be loaded, in the smallest pieces that may travel apart.
import ./calendar { Calendar }
import ./deadline { Deadline, Urgency }
import ./dock { Dock, Route, Settings, is_route_to }
import ./shipment { Pallet, Shipment }
import ./wall_clock { WallClock }

// One pallet, or the whole of an indivisible shipment. Plans are made of lots and nothing else, so
// the claims here hold for every plan.
pub type Lot {
  pub readonly shipment: Frozen<Shipment>,
  pub readonly pallets: List<Pallet>,
  pub readonly kg: Int,
  pub readonly route: Route,
  // Its last chance to leave and be on time.
  pub readonly leave_by: Moment,
  pub readonly urgency: Urgency,
}
  claim @shipment.is_cleared
  claim every pallet in @pallets { @shipment.on_floor.has(pallet) }
  claim if @shipment.is_indivisible { @pallets == @shipment.on_floor and @shipment.awaited is none }
  claim @pallets.size > 0 and @kg == @pallets.sum(pallet => Int(pallet.kg))
  claim @leave_by <= @shipment.due - @route.transit

// A lot with a lower rank gets a trailer first.
pub fn Lot.rank(self) -> (Int, Moment) { (turn_of(@urgency), @leave_by) }

table turn_of(urgency: Urgency) -> Int {
  :urgent   => 0
  :late(_)  => 1
  :ordinary => 2
}

// Urgent freight goes first, then late freight, then the rest, and each kind by its deadline.
pub proof fn pressing_freight_ranks_first(a: Lot, b: Lot) {
  claim if a.urgency is :urgent and b.urgency is not :urgent { a.rank() < b.rank() }
  claim if a.urgency is :late(_) and b.urgency is :ordinary { a.rank() < b.rank() }
  claim if a.urgency == b.urgency or (a.urgency is :late(_) and b.urgency is :late(_)) {
    (a.rank() < b.rank()) == (a.leave_by < b.leave_by)
  }
}

// The pallets that the spec lets a trailer take. This is kept apart from `Shipment.is_ready`, so
// that a slip there can't change the claims too.
spec fn loadable(shipment: Shipment) -> [Pallet] {
  if not shipment.is_cleared { return [] }
  if shipment.is_indivisible and shipment.awaited is not none { return [] }
  shipment.on_floor
}

// It can leave at its time to leave, and at no later minute that would get it there when it's due.
spec fn has_right_time_to_leave(lot: Lot, calendar: Calendar) -> Bool {
  just_in_time = lot.shipment.due - lot.route.transit
  calendar.can_leave(lot.route.lane, lot.leave_by)
    and (lot.leave_by == just_in_time or not calendar.can_leave(lot.route.lane, just_in_time))
    and every later: Moment {
      if later - lot.leave_by >= 1m and later <= just_in_time {
        not calendar.can_leave(lot.route.lane, later)
      }
    }
}

spec fn has_right_urgency(lot: Lot, calendar: Calendar, now: Moment, settings: Settings) -> Bool {
  to_load = calendar.open_time(now + settings.trailer_notice, lot.leave_by)
  match lot.urgency {
    :late(_) => lot.leave_by < now
    :urgent => lot.leave_by >= now and to_load <= settings.loading
    :ordinary => lot.leave_by >= now and to_load > settings.loading
  }
}

// Returns the shipment's lots, or none at all if it can't be loaded yet.
pub fn lots_of(shipment: Shipment, dock: Dock, calendar: Calendar, now: Moment) -> List<Lot> {
  // It fails only if the shipment's stop is on no lane.
  claim fails == (dock.find_route(shipment.stop) is none)
  claim if succeeds { result.flat_map(lot => lot.pallets) == loadable(shipment) }
  claim if succeeds {
    result.sum(lot => lot.pallets.size) == loadable(shipment).size
  }

  claim if succeeds {
    every lot in result {
      lot.shipment.value == shipment and is_route_to(shipment.stop, lot.route, dock.lanes)
    }
  }

  claim if succeeds {
    every lot in result { has_right_time_to_leave(lot, calendar) }
  }

  claim if succeeds {
    every lot in result { has_right_urgency(lot, calendar, now, dock.settings) }
  }

  // Pallets are tied together only if their shipment is indivisible.
  claim if succeeds {
    every lot in result { shipment.is_indivisible or lot.pallets.size == 1 }
  }

  deadline = Deadline(shipment, dock, calendar)
  if not shipment.is_ready() { return [] }

  shared = Frozen.of(shipment)
  Deadline { route, leave_by, .. } = deadline
  urgency = deadline.urgency(calendar, now, dock.settings)
  if shipment.is_indivisible {
    return [
      Lot {
        shipment: shared,
        pallets: shipment.on_floor,
        kg: shipment.floor_kg(),
        route,
        leave_by,
        urgency,
      },
    ]
  }

  shipment.on_floor.map(pallet => Lot {
    shipment: shared,
    pallets: [pallet],
    kg: pallet.kg,
    route,
    leave_by,
    urgency,
  })
}

// Returns all that can be loaded now, by rank. Among equals, large lots come first, since they're
// the hardest to fit, and then those that were entered first.
pub fn queue(dock: Dock, clock: WallClock) -> List<Lot> {
  claim if succeeds {
    result.sum(lot => lot.pallets.size) == dock.shipments.sum(shipment => loadable(shipment).size)
  }

  claim if succeeds {
    every lot in result {
      has_right_urgency(lot, dock.calendar(clock), clock.now, dock.settings)
    }
  }

  claim if succeeds {
    every lot in result { has_right_time_to_leave(lot, dock.calendar(clock)) }
  }

  // The harm itself: freight that's left to wait for another trailer is still on time, once that
  // has come and been loaded.
  claim if succeeds {
    every lot in result {
      if lot.urgency is :ordinary {
        has_come = clock.now + dock.settings.trailer_notice
        has_come <= lot.leave_by
          and dock.calendar(clock).open_time(has_come, lot.leave_by) >= dock.settings.loading
      }
    }
  }

  claim if succeeds {
    every lot in result { dock.shipments.has(lot.shipment.value) }
  }

  // A lot's lane, place in the unloading order and travel time are those of its shipment's stop.
  claim if succeeds {
    every lot in result { is_route_to(lot.shipment.stop, lot.route, dock.lanes) }
  }

  // Each shipment's loadable pallets are all there.
  claim if succeeds {
    every shipment in dock.shipments {
      every pallet in loadable(shipment) {
        any lot in result { lot.shipment.value == shipment and lot.pallets.has(pallet) }
      }
    }
  }

  calendar = dock.calendar(clock)
  var lots = List<Lot>()
  for at, shipment in dock.shipments {
    invariant every done in dock.shipments[..at] {
      every pallet in loadable(done) {
        any lot in lots { lot.shipment.value == done and lot.pallets.has(pallet) }
      }
    }

    lots.append(lots_of(shipment, dock, calendar, clock.now))
  }

  lots.sorted_by(lot => (lot.rank(), -lot.pallets.size))
}

// Groups lots by shipment, in the order in which each shipment first appears.
pub fn by_shipment(lots: [Lot]) -> List<List<Lot>> {
  lots.group_by(lot => copy lot.shipment.id).values()
}

pub fn pallet_numbers(lots: [Lot]) -> List<Size> {
  lots.flat_map(lot => lot.pallets.map(pallet => pallet.number))
}
