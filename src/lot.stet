// The freight that may be loaded, in the smallest pieces that may travel apart.
import ./dock { Dock, Route }
import ./shipment { Pallet, Shipment }

// In the order in which freight gets a trailer. Urgent freight can still be on time, but has to
// leave before another trailer could be got.
pub table Urgency | order: Int {
  urgent          | 0
  late            | 1
  ordinary        | 2
}

// One pallet, or the whole of an indivisible shipment. Plans are made of lots and nothing else, so
// the claims here hold for every plan.
pub type Lot {
  pub readonly shipment: Frozen<Shipment>,
  pub readonly pallets: List<Pallet>,
  pub readonly kg: Int,
  pub readonly route: Route,
  // If it leaves after this, it's late.
  pub readonly leave_by: Moment,
  pub readonly urgency: Urgency,
}
  claim @shipment.is_cleared
  claim every pallet in @pallets { @shipment.on_floor.has(pallet) }
  claim if @shipment.is_indivisible { @pallets == @shipment.on_floor and @shipment.awaited is none }
  claim @pallets.size > 0 and @kg == @pallets.sum(pallet => Int(pallet.kg))
  claim @leave_by == @shipment.due - @route.transit

// A lot with a lower rank gets a trailer first.
pub fn Lot.rank(self) -> (Int, Moment) { (@urgency.order, @leave_by) }

pub fn urgency_of(leave_by: Moment, now: Moment, trailer_notice: Duration) -> Urgency {
  if leave_by < now {
    :late
  } else if leave_by <= now + trailer_notice {
    :urgent
  } else {
    :ordinary
  }
}

spec fn ready_count(shipment: Shipment) -> Int {
  if shipment.is_ready() { shipment.on_floor.size } else { 0 }
}

// Returns the shipment's lots, or none at all if it can't be loaded yet.
pub fn lots_of(
  shipment: Shipment,
  route: Route,
  now: Moment,
  trailer_notice: Duration,
) -> List<Lot> {
  claim result.flat_map(lot => lot.pallets)
    == if shipment.is_ready() { shipment.on_floor } else { [] }
  claim result.sum(lot => lot.pallets.size) == ready_count(shipment)
  claim every lot in result { lot.shipment.value == shipment }
  claim every lot in result {
    (lot.urgency is :ordinary) == (lot.leave_by > now + trailer_notice and lot.leave_by >= now)
  }

  if not shipment.is_ready() { return [] }

  shared = Frozen.of(shipment)
  leave_by = shipment.due - route.transit
  urgency = urgency_of(leave_by, now, trailer_notice)
  if shipment.is_indivisible {
    return [
      Lot {
        shipment: shared,
        pallets: shipment.on_floor,
        kg: shipment.floor_kg(),
        route,
        leave_by,
        urgency,
      },
    ]
  }

  shipment.on_floor.map(pallet => Lot {
    shipment: shared,
    pallets: [pallet],
    kg: pallet.kg,
    route,
    leave_by,
    urgency,
  })
}

// Returns all that can be loaded now, by rank. Among equals, large lots come first, since they're
// the hardest to fit, and then those that were entered first.
pub fn queue(dock: Dock, now: Moment) -> List<Lot> {
  claim if succeeds {
    result.sum(lot => lot.pallets.size) == dock.shipments.sum(shipment => ready_count(shipment))
  }

  claim if succeeds {
    every lot in result {
      if lot.urgency is :ordinary { lot.leave_by > now + dock.settings.trailer_notice }
    }
  }

  claim if succeeds {
    every lot in result { dock.shipments.has(lot.shipment.value) }
  }

  var lots = List<Lot>()
  for shipment in dock.shipments {
    lots.append(lots_of(shipment, dock.route(shipment.stop), now, dock.settings.trailer_notice))
  }

  lots.sorted_by(lot => (lot.rank(), -lot.pallets.size))
}

// Groups lots by shipment, in the order in which each shipment first appears.
pub fn by_shipment(lots: [Lot]) -> List<List<Lot>> {
  lots.group_by(lot => copy lot.shipment.id).values()
}

pub fn pallet_numbers(lots: [Lot]) -> List<Size> {
  lots.flat_map(lot => lot.pallets.map(pallet => pallet.number))
}
