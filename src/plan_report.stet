// Words a plan for the dispatcher and the loading crew.
import unicode
import ./advice { Hold, Outlook, Reason, Trip }
import ./calendar { Calendar }
import ./deadline { Deadline, Urgency }
import ./dock { Dock }
import ./lot { Lot, by_shipment }
import ./plan { Plan }
import ./report { indented }
import ./shipment { Shipment }
import ./stowage { Load }
import ./wall_clock { WallClock }

pub fn write(dock: Dock, advised: Plan, clock: WallClock) -> Text {
  calendar = dock.calendar(clock)
  var sections: List<Text> = ["Plan for {clock.show(clock.now)}\n" + report.floor_line(dock)]
  for trip in advised.trips.sorted_by(trip => trip.departure) {
    sections.push(trip_section(trip, clock))
  }

  if advised.trips.is_empty() and advised.left.is_empty() {
    sections.push("Nothing is ready to load.\n")
  }

  sections.push(left_section(advised.left, clock))
  sections.push(not_ready_section(dock, advised, calendar, clock))
  if not advised.idle.is_empty() {
    sections.push("Empty trailers: {advised.idle.map(trailer => trailer.id).join(", ")}.\n")
  }

  sections.filter(section => not section.is_empty()).join("\n")
}

fn trip_section(trip: Trip, clock: WallClock) -> Text {
  load = trip.load
  heading = "{load.trailer.id} on lane {load.lane()}: "
    + "{load.positions} of {load.trailer.positions} positions, "
    + "{load.kg.with_commas()} of {load.trailer.max_kg.with_commas()} kg\n"
  verdict = match trip.advice {
    :send(reason) => {
      when: Text = if trip.departure == clock.now {
        "NOW"
      } else {
        "AT {clock.show(trip.departure)}"
      }

      "SEND {when} {heading}{indented(reason_text(reason))}"
    }
    :hold(hold) => "HOLD {heading}{indented(hold_text(hold, clock))}"
  }

  verdict + load_list(load, clock)
}

fn reason_text(reason: Reason) -> Text {
  match reason {
    :late(id) => "{id} is already late."
    :deadline(id) => "{id} has no time to wait."
    :trailers_short(id) => "Trailers are too short to hold one: {id} can't wait and has none."
    :full => "It's full."
    :nothing_coming => "Nothing more that would fit is expected in time."
    :too_little_coming =>
      "What may still come is too little, too far off or too unsure to wait for."
    :crowded => "The floor is too crowded to wait."
  }
}

fn hold_text(hold: Hold, clock: WallClock) -> Text {
  otherwise = match hold.limit {
    :shipment(id) => "{id} will be late"
    :floor => "the floor is likely to overflow"
  }

  purpose: Text = match hold.purpose {
    :freight(outlook) => outlook_text(outlook)
    :least_load(percent) => "It's under the least load of {percent}%.\n"
  }

  "Latest departure {clock.show(hold.latest)}, or {otherwise}.\n"
    + "Plan again by {clock.show(hold.look_again)}. {purpose}"
}

fn outlook_text(outlook: Outlook) -> Text {
  var hopes = outlook.hopes.map(hope => {
    "  {report.pallet_count(hope.count)} of {hope.shipment}, {report.percent(hope.chance)} likely\n"
  })

  if outlook.unannounced_pallets >= 0.5 or hopes.is_empty() {
    hopes.push(
      "  the lane's usual traffic, about {outlook.unannounced_pallets.to_fixed(1)} pallets not yet announced\n"
    )
  }

  "Waiting should add about {outlook.extra_pallets.to_fixed(1)} pallets:\n" + hopes.join("")
}

// The first row goes by the doors, so the crew loads from the last row up.
fn load_list(load: Load, clock: WallClock) -> Text {
  var rows: List<List<Text>> = [["Unload", "Stop", "Shipment", "Pallets", "kg", "Numbers", "Due"]]
  for lots in by_shipment(load.in_unloading_order()) {
    first = lots[0]
    numbers = lot.pallet_numbers(lots)
    rows.push([
      "{rows.size}",
      first.shipment.stop,
      first.shipment.id,
      "{numbers.size}",
      lots.sum(lot => lot.kg).with_commas(),
      report.number_ranges(numbers),
      clock.show(first.shipment.due),
      lateness(first.urgency),
    ])
  }

  indented(unicode.format_table(rows, [:right, :left, :left, :right, :right]))
}

fn left_section(left: [Lot], clock: WallClock) -> Text {
  rows = by_shipment(left).map(lots => {
    first = lots[0]
    whole = if first.shipment.is_indivisible { ", indivisible" } else { "" }
    row: List<Text> = [
      first.shipment.id,
      "lane {first.route.lane}",
      "{report.pallet_count(lots.sum(lot => lot.pallets.size))}, {lots.sum(lot => lot.kg).with_commas()} kg{whole}",
      "must leave by {clock.show(first.leave_by)}",
      warning(first.urgency),
    ]
    row
  })

  section("Cleared, but needs another trailer:", rows)
}

// Freight that the dispatcher may have to chase: it's stuck on the floor, it hasn't turned up, or
// it's urgent and still to come.
fn not_ready_section(dock: Dock, advised: Plan, calendar: Calendar, clock: WallClock) -> Text {
  var rows = List<(Moment, List<Text>)>(), has_urgent = false
  for shipment in dock.shipments {
    deadline = Deadline(shipment, dock, calendar)
    (leave_by, urgency) = (deadline.leave_by, deadline.urgency(calendar, clock.now, dock.settings))
    reasons = obstacles(shipment, leave_by, urgency, clock)
    if reasons.is_empty() { continue }

    if urgency is :urgent { has_urgent = true }
    rows.push(
      (
        leave_by,
        [shipment.id, reasons.join(", "), "must leave by {clock.show(leave_by)}", warning(urgency)],
      )
    )
  }

  var listed = section("Can't be loaded yet:", rows.sorted_by(row => row.0).map(row => row.1))
  if has_urgent and not leaves_a_trailer(advised) {
    listed += indented("This plan leaves no trailer for the URGENT freight above.")
  }

  listed
}

fn leaves_a_trailer(advised: Plan) -> Bool {
  not advised.idle.is_empty() or advised.trips.any(trip => trip.advice is :hold(_))
}

fn obstacles(
  shipment: Shipment,
  leave_by: Moment,
  urgency: Urgency,
  clock: WallClock,
) -> List<Text> {
  var reasons = List<Text>()
  is_here = not shipment.on_floor.is_empty()
  if is_here and not shipment.is_cleared { reasons.push("paperwork not cleared") }
  if shipment.awaited is some(awaited) {
    missing = report.pallet_count(awaited.weights.size)
    if is_here and shipment.is_indivisible { reasons.push("indivisible and incomplete") }
    if awaited.eta < clock.now {
      reasons.push("{missing} overdue since {clock.show(awaited.eta)}")
    } else if awaited.eta > leave_by {
      reasons.push("{missing} not expected until {clock.show(awaited.eta)}")
    } else if urgency is :urgent {
      reasons.push("{missing} expected {clock.show(awaited.eta)}")
    }
  }

  reasons
}

fn lateness(urgency: Urgency) -> Text {
  if urgency is :late(length) { "LATE by {report.span(length)}" } else { "" }
}

// Freight that has no trailer is also marked if it's urgent.
fn warning(urgency: Urgency) -> Text {
  if urgency is :urgent { "URGENT" } else { lateness(urgency) }
}

fn section(title: Str, rows: [List<Text>]) -> Text {
  if rows.is_empty() { "" } else { "{title}\n{indented(unicode.format_table(rows, []))}" }
}
