// Chooses a trailer for each lot, and revises that by moving and joining loads. Like the search, it
// only proposes places, and `stowage.fill` keeps the rules.
import ./advice { Trip }
import ./freight { Trailer }
import ./joining
import ./lot { Lot }
import ./moves { Moves }
import ./packing
import ./stowage

pub type Draft {
  // For each lot in the queue, its trailer's place in the dock's list, if it has one.
  pub readonly places: List<Size?>,
  pub readonly moves: Moves = Moves(),
}

// Loads start on the largest trailers, where they have the most to gain by waiting.
pub fn Draft.new(lots: [Lot], trailers: [Trailer]) -> Draft {
  Draft { places: packing.search(lots, trailers) }
}

// Moves each load that's sent to the smallest trailer that will do, which keeps the large ones for
// later.
pub fn Draft.move_down(edit self, trips: [Trip], lots: [Lot], trailers: [Trailer]) {
  for trip in trips {
    :send(reason) = trip.advice else continue
    from = place_of(trip.load.trailer, trailers)
    to = @smaller_for(from, lots, trailers) else continue
    @transfer(from, to)
    @moves.record(trailers[from], trailers[to], is_for_crowding: reason is :crowded)
  }

  packing.sort_alike(lots, edit @places)
}

// Returns the smallest idle trailer that holds what's placed on `from`, if that's a smaller one.
fn Draft.smaller_for(self, from: Size, lots: [Lot], trailers: [Trailer]) -> Size? {
  var is_idle = List.filled(trailers.size, true), pallets = 0, kg = 0
  for index, place in @places {
    at = place else continue
    is_idle[at] = false
    if at == from {
      pallets += lots[index].pallets.size
      kg += lots[index].kg
    }
  }

  if is_idle[from] { return none }

  var smallest = from
  for at, trailer in trailers {
    if is_idle[at] and trailer.holds(pallets, kg) and trailer.size() < trailers[smallest].size() {
      smallest = at
    }
  }

  if smallest == from { none } else { smallest }
}

// Joins loads until no two could be one.
pub fn Draft.join_loads(edit self, lots: [Lot], trailers: [Trailer]) {
  loop {
    // A trailer that the last join saved may take freight that had none.
    stowed = stowage.fill(lots, trailers, @places)
    @places = stowed.places
    (loads, idle) = stowed.loaded_and_idle()
    join = joining.find(loads, idle) else break
    for trailer in [join.first, join.second] {
      @transfer(place_of(trailer, trailers), place_of(join.onto, trailers))
      @moves.forget(trailer)
    }
  }

  packing.sort_alike(lots, edit @places)
}

fn Draft.transfer(edit self, from: Size, to: Size) {
  for edit place in @places {
    if place == from { place = to }
  }
}

fn place_of(trailer: Trailer, trailers: [Trailer]) -> Size {
  trailers.find(trailer) else panic("it's the dock's trailer")
}
