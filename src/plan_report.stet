// Words a plan for the dispatcher and the loading crew.
import unicode
import ./advice { Hold, Outlook, Reason, Trip }
import ./deadline { Urgency }
import ./dock { Dock }
import ./lot { Lot, by_shipment }
import ./not_ready { Obstacle }
import ./plan { Plan }
import ./report { indented }
import ./stowage { Load }
import ./wall_clock { WallClock }

pub fn write(dock: Dock, advised: Plan, clock: WallClock) -> Text {
  var sections: List<Text> = ["Plan for {clock.show(clock.now)}\n" + report.floor_line(dock)]
  for trip in advised.trips.sorted_by(trip => trip.departure) {
    sections.push(trip_section(trip, clock))
  }

  if advised.trips.is_empty() and advised.left.is_empty() {
    sections.push("Nothing is ready to load.\n")
  }

  sections.push(left_section(advised.left, clock))
  sections.push(not_ready_section(advised, clock))
  if not advised.idle.is_empty() {
    sections.push("Empty trailers: {advised.idle.map(trailer => trailer.id).join(", ")}.\n")
  }

  sections.filter(section => not section.is_empty()).join("\n")
}

fn trip_section(trip: Trip, clock: WallClock) -> Text {
  load = trip.load
  heading = "{load.trailer.id} on lane {load.lane()}: "
    + "{load.positions} of {load.trailer.positions} positions, "
    + "{load.kg.with_commas()} of {load.trailer.max_kg.with_commas()} kg\n"
  verdict = match trip.advice {
    :send(reason) => {
      when: Text = if trip.departure == clock.now {
        "NOW"
      } else {
        "AT {clock.show(trip.departure)}"
      }

      "SEND {when} {heading}{indented(reason_text(reason))}"
    }
    :hold(hold) => "HOLD {heading}{indented(hold_text(hold, clock))}"
  }

  verdict + load_list(load, clock)
}

fn reason_text(reason: Reason) -> Text {
  match reason {
    :late(id) => "{id} is already late."
    :deadline(id) => "{id} has no time to wait."
    :trailers_short(id) => "Trailers are too short to hold one: {id} can't wait and has none."
    :full => "It's full."
    :nothing_coming => "Nothing more that would fit is expected in time."
    :too_little_coming =>
      "What may still come is too little, too far off or too unsure to wait for."
    :crowded => "The floor is too crowded to wait."
  }
}

fn hold_text(hold: Hold, clock: WallClock) -> Text {
  otherwise = match hold.limit {
    :shipment(id) => "{id} will be late"
    :floor => "the floor is likely to overflow"
  }

  purpose: Text = match hold.purpose {
    :freight(outlook) => outlook_text(outlook)
    :least_load(percent) => "It's under the least load of {percent}%.\n"
  }

  "Latest departure {clock.show(hold.latest)}, or {otherwise}.\n"
    + "Plan again by {clock.show(hold.look_again)}. {purpose}"
}

fn outlook_text(outlook: Outlook) -> Text {
  var hopes = outlook.hopes.map(hope => {
    "  {report.pallet_count(hope.count)} of {hope.shipment}, {report.percent(hope.chance)} likely\n"
  })

  if outlook.unannounced_pallets >= 0.5 or hopes.is_empty() {
    hopes.push(
      "  the lane's usual traffic, about {outlook.unannounced_pallets.to_fixed(1)} pallets not yet announced\n"
    )
  }

  "Waiting should add about {outlook.extra_pallets.to_fixed(1)} pallets:\n" + hopes.join("")
}

// The first row goes by the doors, so the crew loads from the last row up.
fn load_list(load: Load, clock: WallClock) -> Text {
  var rows: List<List<Text>> = [["Unload", "Stop", "Shipment", "Pallets", "kg", "Numbers", "Due"]]
  for lots in by_shipment(load.in_unloading_order()) {
    first = lots[0]
    numbers = lot.pallet_numbers(lots)
    rows.push([
      "{rows.size}",
      first.shipment.stop,
      first.shipment.id,
      "{numbers.size}",
      lots.sum(lot => lot.kg).with_commas(),
      report.number_ranges(numbers),
      clock.show(first.shipment.due),
      lateness(first.urgency),
    ])
  }

  indented(unicode.format_table(rows, [:right, :left, :left, :right, :right]))
}

fn left_section(left: [Lot], clock: WallClock) -> Text {
  rows = by_shipment(left).map(lots => {
    first = lots[0]
    whole = if first.shipment.is_indivisible { ", indivisible" } else { "" }
    row: List<Text> = [
      first.shipment.id,
      "lane {first.route.lane}",
      "{report.pallet_count(lots.sum(lot => lot.pallets.size))}, {lots.sum(lot => lot.kg).with_commas()} kg{whole}",
      "must leave by {clock.show(first.leave_by)}",
      warning(first.urgency),
    ]
    row
  })

  section("Cleared, but needs another trailer:", rows)
}

fn not_ready_section(advised: Plan, clock: WallClock) -> Text {
  rows = advised.not_ready.map(one => {
    row: List<Text> = [
      one.shipment,
      one.obstacles.map(obstacle => obstacle_text(obstacle, clock)).join(", "),
      "must leave by {clock.show(one.leave_by)}",
      warning(one.urgency),
    ]
    row
  })

  var listed = section("Can't be loaded yet:", rows)
  if advised.leaves_no_trailer_for_urgent() {
    listed += indented("This plan leaves no trailer for the URGENT freight above.")
  }

  listed
}

fn obstacle_text(obstacle: Obstacle, clock: WallClock) -> Text {
  match obstacle {
    :not_cleared => "paperwork not cleared"
    :incomplete => "indivisible and incomplete"
    :overdue(pallets, eta) => "{report.pallet_count(pallets)} overdue since {clock.show(eta)}"
    :expected_too_late(pallets, eta) =>
      "{report.pallet_count(pallets)} not expected until {clock.show(eta)}"
    :expected(pallets, eta) => "{report.pallet_count(pallets)} expected {clock.show(eta)}"
  }
}

fn lateness(urgency: Urgency) -> Text {
  if urgency is :late(length) { "LATE by {report.length_text(length)}" } else { "" }
}

// Freight that has no trailer is also marked if it's urgent.
fn warning(urgency: Urgency) -> Text {
  if urgency is :urgent { "URGENT" } else { lateness(urgency) }
}

fn section(title: Str, rows: [List<Text>]) -> Text {
  if rows.is_empty() { "" } else { "{title}\n{indented(unicode.format_table(rows, []))}" }
}
