// A load that's sent moves to a smaller trailer, but the least load still goes by the one that it
// would have waited on. This remembers the moves, and so can say whether a load is thin.
import ./dock { Percent }
import ./freight { Trailer }
import ./stowage { Load }

// The trailer that a load began on, and whether it was the crowded floor that sent it.
data Move { from: Trailer, is_for_crowding: Bool }

// These go by the id of the trailer that each load is now on.
pub type Moves { by_trailer: Map<Text, Move> = Map() }

pub fn Moves.new() -> Moves { Moves {} }

pub spec fn Moves.has_moved(self, load: Load) -> Bool { @by_trailer.has(load.trailer.id) }

// A load that moves again is still judged by its first move.
pub fn Moves.record(edit self, from: Trailer, to: Trailer, is_for_crowding: Bool) {
  first = @by_trailer.swap_remove(from.id) else Move { from, is_for_crowding }
  @by_trailer[to.id] = first
}

// From now on, the load on this trailer is judged as if it had begun there.
pub fn Moves.forget(edit self, trailer: Trailer) { _ = @by_trailer.swap_remove(trailer.id) }

pub type Thinness =
  | not_thin
  | thin
  // It was thin where it began, and only the floor kept it from being held there. That stands
  // however well it fills the trailer that it has now.
  | crowded_out

pub fn Moves.thinness(self, load: Load, least_load: Percent) -> Thinness {
  if @by_trailer.get(load.trailer.id) is some(move) {
    // A trailer with fewer positions may carry more weight, but moving to it doesn't make a load
    // thin.
    if not is_thin_on(move.from, load, least_load) { return :not_thin }
    if move.is_for_crowding { return :crowded_out }
  }

  if is_thin_on(load.trailer, load, least_load) { :thin } else { :not_thin }
}

fn is_thin_on(trailer: Trailer, load: Load, least_load: Percent) -> Bool {
  100 * load.positions < least_load * trailer.positions
    and 100 * load.kg < least_load * trailer.max_kg
}
