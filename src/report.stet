// Words the dock's state for the dispatcher.
import ./dock { Dock, Settings }
import ./freight { Lane, Trailer }

// Writes a length of time as it's typed, such as 1h30m.
pub fn span(length: Duration) -> Text {
  minutes = length.seconds() / 60
  if minutes < 60 { return "{minutes}m" }
  if minutes % 60 == 0 { "{minutes / 60}h" } else { "{minutes / 60}h{minutes % 60}m" }
}

pub fn settings(chosen: Settings) -> Text {
  "The floor has {chosen.floor_positions.with_noun("position", "positions")}. "
    + "Loading takes {span(chosen.loading)}. "
    + "Another trailer takes {span(chosen.trailer_notice)} to get.\n"
}

pub fn lane_line(lane: Lane) -> Text {
  stops = lane.stops.map(stop => "{stop.name} ({span(stop.transit)})")
  "Lane {lane.name}: {stops.join(", then ")}.\n"
}

pub fn trailer_line(trailer: Trailer) -> Text {
  "Trailer {trailer.id} is available: {trailer.positions.with_noun("position", "positions")}, "
    + "{trailer.max_kg.with_commas()} kg.\n"
}

// Everything but the freight.
pub fn setup(dock: Dock) -> Text {
  settings(dock.settings)
    + dock.lanes.map(lane_line).join("")
    + dock.trailers.map(trailer_line).join("")
}

expect [span(0s), span(45m), span(2h), span(90m)] == ["0m", "45m", "2h", "1h30m"]
