// Puts lots on trailers.
import ./freight { Trailer }
import ./lot { Lot }

// A trailer and what's planned for it, which may be nothing.
pub type Load {
  pub readonly trailer: Trailer,
  pub readonly lots: List<Lot> = [],
  pub readonly positions: Int = 0,
  pub readonly kg: Int = 0,
}
  claim @positions == @lots.sum(lot => lot.pallets.size) and @positions <= @trailer.positions
  claim @kg == @lots.sum(lot => lot.kg) and @kg <= @trailer.max_kg
  claim every lot in @lots { lot.route.lane == @lots[0].route.lane }

pub fn Load.lane(self) -> Str {
  require not @lots.is_empty()

  @lots[0].route.lane
}

fn Load.can_add(self, lot: Lot) -> Bool {
  claim if @lots.all(other => other.rank() <= lot.rank()) { result == could_take(self, lot) }

  lot.pallets.size <= @trailer.positions - @positions
    and lot.kg <= @trailer.max_kg - @kg
    and (@lots.is_empty() or @lots[0].route.lane == lot.route.lane)
}

fn Load.add(edit self, lot: Lot) {
  proved require @can_add(lot)
  claim @lots == old @lots + [lot] and @trailer == old @trailer
  claim every other: Lot {
    if could_take(self, other) { could_take(old self, other) }
  }

  @lots.push(lot)
  @positions += lot.pallets.size
  @kg += lot.kg
}

pub fn Load.in_unloading_order(self) -> List<Lot> {
  claim is_permutation(result, @lots)
  claim every at in 1..result.size { result[at - 1].route.order <= result[at].route.order }

  @lots.sorted_by(lot => (lot.route.order, lot.shipment.id[..]))
}

// True if the lot could go on this trailer once everything less pressing was taken off it.
pub spec fn could_take(load: Load, lot: Lot) -> Bool {
  ahead = load.lots.filter(other => other.rank() <= lot.rank())
  ahead.all(other => other.route.lane == lot.route.lane)
    and ahead.sum(other => other.pallets.size) + lot.pallets.size <= load.trailer.positions
    and ahead.sum(other => other.kg) + lot.kg <= load.trailer.max_kg
}

// `loads` has one for each trailer, and `left` has the lots that got none. `places` has the trailer
// that each lot got, which may not be the one that was proposed.
pub data Stowage { loads: List<Load>, left: List<Lot>, places: List<Size?> }

// Returns the loads that have freight, and the trailers that have none.
pub fn Stowage.loaded_and_idle(self) -> (List<Load>, List<Trailer>) {
  (
    @loads.filter(load => not load.lots.is_empty()),
    @loads.filter(load => load.lots.is_empty()).map(load => load.trailer),
  )
}

// Returns the proposed trailer if it has room for the lot, and otherwise the first that has.
fn place_for(loads: [Load], lot: Lot, proposed: Size?) -> Size? {
  claim if result is some(chosen) { chosen < loads.size and loads[chosen].can_add(lot) }
  claim if result is none {
    every load in loads { not load.can_add(lot) }
  }

  if proposed is some(at) and loads.get(at) is some(load) and load.can_add(lot) { return at }
  loads.find_where(load => load.can_add(lot))
}

// Gives each lot in turn a trailer. The claims hold whatever places are proposed.
pub fn fill(lots: [Lot], trailers: [Trailer], proposed: [Size?]) -> Stowage {
  require proposed.size == lots.size
  require every at in 1..lots.size { lots[at - 1].rank() <= lots[at].rank() }
  claim result.loads.map(load => load.trailer) == trailers

  // No lot is lost, made up or loaded twice.
  claim every lot: Lot {
    result.loads.sum(load => load.lots.count(other => other == lot))
        + result.left.count(other => other == lot)
      == lots.count(other => other == lot)
  }

  // Freight is passed over only for freight that's at least as pressing.
  claim every lot in result.left {
    every load in result.loads { not could_take(load, lot) }
  }

  var loads = trailers.map(trailer => Load { trailer }), left = List<Lot>()
  var places = List<Size?>()
  for at, lot in lots {
    invariant every counted: Lot {
      loads.sum(load => load.lots.count(other => other == counted))
          + left.count(other => other == counted)
        == lots[..at].count(other => other == counted)
    }

    invariant if at > 0 {
      every load in loads {
        every other in load.lots { other.rank() <= lots[at - 1].rank() }
      }
    }

    invariant if at == 0 {
      every load in loads { load.lots.is_empty() }
    }

    invariant every passed in left {
      every load in loads { not could_take(load, passed) }
    }

    place = place_for(loads, lot, proposed[at])
    places.push(place)
    match place {
      some(chosen) => loads[chosen].add(lot)
      none => left.push(lot)
    }
  }

  Stowage { loads, left, places }
}
