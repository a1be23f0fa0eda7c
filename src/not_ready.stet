// Finds the freight that the dispatcher may have to chase: it's stuck on the floor, it hasn't
// turned up, or it's urgent and still to come.
import ./calendar { Calendar }
import ./deadline { Deadline, Urgency }
import ./dock { Dock }
import ./shipment { Shipment }

pub type Obstacle =
  | not_cleared
  // It's indivisible, and only part of it is here.
  | incomplete
  | overdue(pallets: Size, eta: Moment)
  // They're expected only after it has to leave.
  | expected_too_late(pallets: Size, eta: Moment)
  // They're expected in time, which is worth saying only of urgent freight.
  | expected(pallets: Size, eta: Moment)

pub data NotReady { shipment: Text, leave_by: Moment, urgency: Urgency, obstacles: List<Obstacle> }

// What has to leave soonest is first.
pub fn find(dock: Dock, calendar: Calendar, now: Moment) -> List<NotReady> {
  var found = List<NotReady>()
  for shipment in dock.shipments {
    if shipment.is_all_ready() { continue }

    deadline = Deadline(shipment, dock, calendar)
    urgency = deadline.urgency(calendar, now, dock.settings)
    obstacles = obstacles_to(shipment, deadline, urgency, now)
    if not obstacles.is_empty() {
      found.push(NotReady {
        shipment: shipment.id,
        leave_by: deadline.leave_by,
        urgency,
        obstacles,
      })
    }
  }

  found.sorted_by(one => one.leave_by)
}

fn obstacles_to(
  shipment: Shipment,
  deadline: Deadline,
  urgency: Urgency,
  now: Moment,
) -> List<Obstacle> {
  var obstacles = List<Obstacle>()
  is_here = not shipment.on_floor.is_empty()
  if is_here and not shipment.is_cleared { obstacles.push(:not_cleared) }
  if shipment.awaited is some(awaited) {
    (pallets, eta) = (awaited.weights.size, awaited.eta)
    if is_here and shipment.is_indivisible { obstacles.push(:incomplete) }
    if eta < now {
      obstacles.push(:overdue(pallets, eta))
    } else if eta > deadline.leave_by {
      obstacles.push(:expected_too_late(pallets, eta))
    } else if urgency is :urgent {
      obstacles.push(:expected(pallets, eta))
    }
  }

  obstacles
}
