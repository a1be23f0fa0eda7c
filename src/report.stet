// Words the dock's state for the dispatcher.
import ./dock { Dock, Settings }

// Writes a length of time as it's typed, such as 1h30m.
pub fn span(length: Duration) -> Text {
  minutes = length.seconds() / 60
  if minutes < 60 { return "{minutes}m" }
  if minutes % 60 == 0 { "{minutes / 60}h" } else { "{minutes / 60}h{minutes % 60}m" }
}

pub fn settings(chosen: Settings) -> Text {
  "The floor has {chosen.floor_positions.with_noun("position", "positions")}. "
    + "Loading takes {span(chosen.loading)}. "
    + "Another trailer takes {span(chosen.trailer_notice)} to get.\n"
}

// The things about a dock that seldom change.
pub fn setup(dock: Dock) -> Text { settings(dock.settings) }

expect [span(0s), span(45m), span(2h), span(90m)] == ["0m", "45m", "2h", "1h30m"]
