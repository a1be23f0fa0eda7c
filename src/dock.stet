// All that the command remembers about a dock, and the entries that change it.
import json { Json }
import time

// The upper limit only catches slips of the finger, and keeps totals from overflowing.
pub type Positions = Int where 1 <= it <= 1_000_000

pub data Settings {
  floor_positions: Positions,
  // How long it takes to load a trailer and get it off the dock.
  loading: time.Seconds = 30m,
  // How long it takes to get another trailer.
  trailer_notice: time.Seconds = 24h,
} where loading >= 0s and trailer_notice >= 0s

pub data Dock { settings: Settings }

pub Dock is Json
