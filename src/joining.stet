// Finds two loads that should be one.
import ./freight { Trailer }
import ./stowage { Load }

spec fn could_share(one: Load, other: Load, trailer: Trailer) -> Bool {
  one.lots.all(lot => other.lots.all(beside => beside.route.lane == lot.route.lane))
    and one.positions + other.positions <= trailer.positions
    and one.kg + other.kg <= trailer.max_kg
}

// No two loads on a lane would fit together on either one's trailer, or on an empty one.
pub spec fn no_two_could_be_one(loads: [Load], idle: [Trailer]) -> Bool {
  every at in 0..loads.size {
    every earlier in 0..at {
      every trailer in [loads[earlier].trailer, loads[at].trailer] + idle {
        not could_share(loads[earlier], loads[at], trailer)
      }
    }
  }
}

// The loads on two trailers can go together on `onto`, which may be one of the two.
pub data Join { first: Trailer, second: Trailer, onto: Trailer }

// Like any other load, a joined one starts on the largest trailer that it can get.
pub fn find(loads: [Load], idle: [Trailer]) -> Join? {
  claim if result is none { no_two_could_be_one(loads, idle) }

  for at, second in loads {
    for first in loads[..at] {
      if largest_for(first, second, idle) is some(onto) {
        return Join { first: first.trailer, second: second.trailer, onto }
      }
    }
  }

  none
}

fn largest_for(first: Load, second: Load, idle: [Trailer]) -> Trailer? {
  claim if result is none {
    every trailer in [first.trailer, second.trailer] + idle {
      not could_share(first, second, trailer)
    }
  }

  if first.lane() != second.lane() { return none }

  (positions, kg) = (first.positions + second.positions, first.kg + second.kg)
  ([first.trailer, second.trailer] + idle)
    .filter(trailer => trailer.holds(positions, kg))
    .max_by(trailer => trailer.size())
}
