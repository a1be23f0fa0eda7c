// The things that a dock deals in.
import time

// The upper limits only catch slips of the finger, and keep totals from overflowing.
pub type Positions = Int where 1 <= it <= 1_000_000
pub type Kg = Int where 1 <= it <= 1_000_000

// An empty trailer that's at the dock and can be loaded now. `max_kg` is its payload.
pub data Trailer { id: Text, positions: Positions, max_kg: Kg }

// The larger of two trailers has more positions, or as many and a greater payload.
pub fn Trailer.size(self) -> (Int, Int) { (@positions, @max_kg) }

pub fn Trailer.holds(self, pallets: Int, kg: Int) -> Bool {
  pallets <= @positions and kg <= @max_kg
}

// `transit` runs from leaving the dock to reaching the stop, with the border and earlier stops.
pub data Stop { name: Text, transit: time.Seconds } where transit > 0s

// A route north. Its stops are in the order in which a trailer is unloaded.
pub data Lane { name: Text, stops: List<Stop> }
