// When a shipment has to leave, and how pressing that makes it.
import ./calendar { Calendar }
import ./dock { Dock, Route, Settings }
import ./shipment { Shipment }

// `leave_by` is the last minute at which it can leave by this route and still arrive when it's due.
pub data Deadline { route: Route, due: Moment, leave_by: Moment }

pub fn Deadline.new(shipment: Shipment, dock: Dock, calendar: Calendar) -> Deadline {
  route = dock.route(shipment.stop)
  leave_by = calendar.last_chance(route.lane, shipment.due - route.transit)
  Deadline { route, due: shipment.due, leave_by }
}

pub type Urgency =
  // It can still be on time, but has to leave before another trailer could be got and loaded.
  | urgent
  // It would arrive this late, if it left at its first chance.
  | late(Duration)
  | ordinary

// This isn't a field, since counting open time up to a distant deadline is slow, and the inventory
// and the forecast don't need it.
pub fn Deadline.urgency(self, calendar: Calendar, now: Moment, settings: Settings) -> Urgency {
  if @leave_by < now {
    return :late(calendar.first_chance(@route.lane, now) + @route.transit - @due)
  }

  to_load = calendar.open_time(now + settings.trailer_notice, @leave_by)
  if to_load <= settings.loading { :urgent } else { :ordinary }
}
