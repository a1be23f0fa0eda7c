// Words the dock's state for the dispatcher.
import unicode
import ./deadline { Deadline }
import ./dock { Dock, Settings }
import ./freight { Lane, Trailer }
import ./hours { Hours, Week }
import ./reliability { chance }
import ./shipment { Shipment }
import ./wall_clock { WallClock }

// Writes a length of time as it's typed, such as 1h30m.
pub fn length_text(length: Duration) -> Text {
  minutes = length.seconds() / 60
  if minutes < 60 { return "{minutes}m" }
  if minutes % 60 == 0 { "{minutes / 60}h" } else { "{minutes / 60}h{minutes % 60}m" }
}

pub fn settings(chosen: Settings) -> Text {
  least: Text = if chosen.least_load > 0 { " The least load is {chosen.least_load}%." } else { "" }
  "The floor has {chosen.floor_positions.with_noun("position", "positions")}. "
    + "Loading takes {length_text(chosen.loading)}. "
    + "Another trailer takes {length_text(chosen.trailer_notice)} to get.{least}\n"
}

pub fn lane_line(lane: Lane) -> Text {
  stops = lane.stops.map(stop => "{stop.name} ({length_text(stop.transit)})")
  "Lane {lane.name}: {stops.join(", then ")}.\n"
}

pub fn trailer_line(trailer: Trailer) -> Text {
  "Trailer {trailer.id} is available: {trailer.positions.with_noun("position", "positions")}, "
    + "{trailer.max_kg.with_commas()} kg.\n"
}

fn week_text(week: Week) -> Text {
  if week.is_always() { "always" } else { week.spans.map(one => one.as_typed).join(" ") }
}

pub fn dock_hours_line(week: Week) -> Text { "Dock hours: {week_text(week)}.\n" }

pub fn lane_hours_line(lane: Str, week: Week) -> Text { "Lane {lane} hours: {week_text(week)}.\n" }

pub fn holidays_line(hours: Hours) -> Text {
  dates = hours.holidays.keys().sorted().map(date => "{date}")
  "Holidays: {if dates.is_empty() { "none" } else { dates.join(" ") }}.\n"
}

// Everything but the freight.
pub fn setup(dock: Dock) -> Text {
  var text = settings(dock.settings)
    + dock.lanes.map(lane_line).join("")
    + dock.trailers.map(trailer_line).join("")
  if not dock.hours.dock.is_always() { text += dock_hours_line(dock.hours.dock) }
  for lane in dock.lanes {
    week = dock.hours.lane(lane.name)
    if not week.is_always() { text += lane_hours_line(lane.name, week) }
  }

  if not dock.hours.holidays.is_empty() { text += holidays_line(dock.hours) }
  text
}

pub fn indented(text: Str) -> Text { text.lines().map(line => "  {line}\n").join("") }

pub fn pallet_count(count: Int) -> Text { count.with_noun("pallet", "pallets") }

// Writes pallet numbers, in their order, as 1-4,7.
pub fn number_ranges(numbers: [Size]) -> Text {
  var ranges = List<(Size, Size)>()
  for number in numbers {
    if edit ranges.last() is some(range) and range.1 + 1 == number {
      range.1 = number
    } else {
      ranges.push((number, number))
    }
  }

  ranges.map(((low, high)) => if low == high { "{low}" } else { "{low}-{high}" }).join(",")
}

fn paperwork(shipment: Shipment) -> Str {
  if shipment.is_cleared { "cleared" } else { "not cleared" }
}

pub fn shipment_line(shipment: Shipment, clock: WallClock) -> Text {
  var facts: List<Text> = ["due at {shipment.stop} {clock.show(shipment.due)}"]
  if not shipment.on_floor.is_empty() {
    facts.push(
      "{pallet_count(shipment.on_floor.size)} on the floor ({shipment.floor_kg().with_commas()} kg)"
    )
  }

  if shipment.awaited is some(awaited) {
    facts.push("{pallet_count(awaited.weights.size)} expected {clock.show(awaited.eta)}")
  }

  if shipment.is_indivisible { facts.push("indivisible") }
  "{shipment.id} from {shipment.shipper}: {facts.join(", ")}, paperwork {paperwork(shipment)}.\n"
}

pub fn floor_line(dock: Dock) -> Text {
  used = dock.floor_pallets()
  positions = dock.settings.floor_positions
  excess = if used > positions { ", which is {used - positions} too many" } else { "" }
  "Floor: {used} of {positions} positions in use{excess}.\n"
}

fn remarks(shipment: Shipment, clock: WallClock) -> Text {
  var parts = List<Text>()
  if shipment.is_indivisible { parts.push("indivisible") }
  if shipment.awaited is some(awaited) {
    state = if awaited.eta < clock.now { "overdue since" } else { "expected" }
    parts.push("{awaited.weights.size} {state} {clock.show(awaited.eta)}")
  }

  parts.join(", ")
}

// The inventory, with what has to leave soonest at the top.
pub fn floor(dock: Dock, clock: WallClock) -> Text {
  calendar = dock.calendar(clock)
  var rows = List<(Moment, List<Text>)>()
  for shipment in dock.shipments {
    leave_by = Deadline(shipment, dock, calendar).leave_by
    rows.push(
      (
        leave_by,
        [
          shipment.id,
          shipment.shipper,
          shipment.stop,
          "{shipment.on_floor.size}",
          shipment.floor_kg().with_commas(),
          clock.show(leave_by),
          paperwork(shipment),
          remarks(shipment, clock),
        ],
      )
    )
  }

  if rows.is_empty() { return floor_line(dock) }

  var lines: List<List<Text>> = [
    ["Shipment", "Shipper", "Stop", "Pallets", "kg", "Leave by", "Paperwork"],
  ]
  lines.append(rows.sorted_by(row => row.0).map(row => row.1))
  floor_line(dock) + unicode.format_table(lines, [:left, :left, :left, :right, :right])
}

pub fn percent(share: F64) -> Text { "{(100.0 * share).to_fixed(0)}%" }

// Shows the chances that plans use, which start from an assumption and follow the shipper's record.
pub fn shippers(dock: Dock, now: Moment) -> Text {
  records = dock.records(now).entry_list().sorted_by(entry => entry.key[..])
  if records.is_empty() { return "No shippers are known yet.\n" }

  var rows: List<List<Text>> = [
    ["Shipper", "Announcements", "On time", "Within 4h", "At all", "Clears in 4h"],
  ]
  for entry in records {
    arrivals = entry.value.arrivals
    rows.push([
      entry.key,
      "{arrivals.size}",
      percent(chance(arrivals, 0s, 0s)),
      percent(chance(arrivals, 0s, 4h)),
      percent(chance(arrivals, 0s, forever)),
      percent(chance(entry.value.paperwork, 0s, 4h)),
    ])
  }

  "The chance that announced freight turns up, and that its paperwork then clears:\n"
    + unicode.format_table(rows, [:left, :right, :right, :right, :right, :right])
}

expect [length_text(0s), length_text(45m), length_text(2h), length_text(90m)]
  == ["0m", "45m", "2h", "1h30m"]

expect number_ranges([1, 2, 3, 5, 7, 8]) == "1-3,5,7-8"
