// Searches for a way to get as much of the queue onto trailers as can go, rearranging earlier lots
// when a later one doesn't fit. It only proposes places. `stowage.fill` keeps the rules, whatever
// is proposed, so nothing here needs to be trusted.
import ./freight { Trailer }
import ./lot { Lot }

// Packing is exponential at worst, so these limit the search. They count steps and not time, so
// that the same dock always gets the same plan.
const steps_per_reshare = 500_000
const steps_per_plan = 3_000_000

// How long one packing may backtrack. With more trailers, a step costs more and is less use.
fn spare_steps(trailers: Size) -> Int { 1_000_000 / (trailers * trailers) }

// A lot, by its place in the queue.
data Piece { at: Size, positions: Int, kg: Int }

fn Piece.of(at: Size, lot: Lot) -> Piece { Piece { at, positions: lot.pallets.size, kg: lot.kg } }

// A trailer, by its place in the dock's list, with the room that's left on it.
data Bin { trailer: Size, positions: Int, kg: Int, pieces: List<Piece> = [] }

fn Bin.has_room(self, piece: Piece) -> Bool { piece.positions <= @positions and piece.kg <= @kg }

fn Bin.put(edit self, piece: Piece) {
  @positions -= piece.positions
  @kg -= piece.kg
  @pieces.push(piece)
}

fn Bin.take_last(edit self) {
  piece = @pieces.pop() else panic("only what was put is taken")
  @positions += piece.positions
  @kg += piece.kg
}

fn Bin.emptied(self) -> Bin {
  Bin {
    trailer: @trailer,
    positions: @positions + @pieces.sum(piece => piece.positions),
    kg: @kg + @pieces.sum(piece => piece.kg),
  }
}

fn Bin.room(self) -> (Int, Int) { (@positions, @kg) }

type Packing {
  // Every trailer, empty, with the largest first.
  fleet: List<Bin>,
  by_lane: Map<Text, List<Bin>> = Map(),
}

fn Packing.new(trailers: [Trailer]) -> Packing {
  var fleet = List<Bin>()
  for at, trailer in trailers {
    fleet.push(Bin { trailer: at, positions: trailer.positions, kg: trailer.max_kg })
  }

  fleet.sort_with((one, other) => trailers[one.trailer].size() > trailers[other.trailer].size())
  Packing { fleet }
}

// Returns the trailer that's proposed for each lot.
pub fn search(lots: [Lot], trailers: [Trailer]) -> List<Size?> {
  var packing = Packing(trailers)

  // Saving a trailer has its own allowance, so that it can't use up the one for saving freight.
  var saving_steps = steps_per_plan, resharing_steps = steps_per_plan
  var passed_over = Map<Text, List<Piece>>()
  for at, lot in lots {
    lane = lot.route.lane
    piece = Piece.of(at, lot)

    // Where a smaller piece couldn't be fitted, this one can't either.
    edit misfits = passed_over.get_or_insert(lane, [])
    if misfits.any(misfit => misfit.positions <= piece.positions and misfit.kg <= piece.kg) {
      continue
    }

    is_placed = packing.add_to_load(lane, piece)
      or packing.repack_lane(lane, piece, edit saving_steps)
      or packing.start_load(lane, piece)
      or packing.reshare(lane, piece, edit resharing_steps)
    if not is_placed { misfits.push(piece) }
  }

  var places = List<Size?>.filled(lots.size, none)
  for _, bins in packing.by_lane {
    for bin in bins {
      for piece in bin.pieces { places[piece.at] = bin.trailer }
    }
  }

  sort_alike(lots, edit places)
  places
}

// Pallets that are alike swap places, so that the crew looks for 1-4 and not for 1,4,7,10.
pub fn sort_alike(lots: [Lot], edit places: List<Size?>) {
  var first = 0
  for alike in lots.chunks_by(lot => (lot.shipment.id[..], lot.kg)) {
    places[first..first + alike.size].sort_by(place => (place is none, place else 0))
    first += alike.size
  }
}

fn Packing.idle(self) -> List<Bin> {
  var in_use = Set<Size>()
  for _, bins in @by_lane { in_use.extend(bins.map(bin => bin.trailer)) }
  @fleet.filter(bin => not in_use.has(bin.trailer))
}

fn Packing.add_to_load(edit self, lane: Str, piece: Piece) -> Bool {
  edit bins = @by_lane.get(lane) else return false
  chosen = bins.find_where(bin => bin.has_room(piece)) else return false
  bins[chosen].put(piece)
  true
}

// Rearranges the trailers that the lane already has.
fn Packing.repack_lane(edit self, lane: Str, piece: Piece, edit steps: Int) -> Bool {
  edit bins = @by_lane.get(lane) else return false
  if steps <= 0 { return false }

  bins = pack(Need.of(pieces_in(bins) + [piece]), bins.map(bin => bin.emptied()), edit steps)
    else return false
  true
}

fn Packing.start_load(edit self, lane: Str, piece: Piece) -> Bool {
  var bin = @idle().first_where(idle => idle.has_room(piece)) else return false
  bin.put(piece)
  @by_lane.get_or_insert(lane, []).push(bin)
  true
}

// Shares all the trailers out among the lanes again.
fn Packing.reshare(edit self, lane: Str, piece: Piece, edit steps: Int) -> Bool {
  if steps <= 0 or not @fleet.any(bin => bin.has_room(piece)) { return false }

  var pieces = Map<Text, List<Piece>>()
  pieces[lane] = [piece]
  for name, bins in @by_lane { pieces.get_or_insert(name, []).append(pieces_in(bins)) }

  var allowance = steps_per_reshare
  shares = share(pieces.values().map(Need.of), @fleet, edit allowance)
  steps -= steps_per_reshare - allowance
  some(found) = shares else return false
  for at, name in pieces.keys() { @by_lane[name] = found[at] }
  true
}

fn pieces_in(bins: [Bin]) -> List<Piece> { bins.flat_map(bin => bin.pieces) }

// One lane's pieces, largest first, and their totals.
data Need { pieces: List<Piece>, positions: Int, kg: Int }

fn Need.of(pieces: [Piece]) -> Need {
  Need {
    pieces: pieces.sorted_by(piece => (-piece.positions, -piece.kg, piece.at)),
    positions: pieces.sum(piece => piece.positions),
    kg: pieces.sum(piece => piece.kg),
  }
}

// Returns the loaded trailers for each need, if it finds a way to meet them all from `free`.
fn share(needs: [Need], free: [Bin], edit steps: Int) -> List<List<Bin>>? {
  if needs.is_empty() { return [] }

  // No lane can do with fewer trailers than if they were all as large as the largest.
  most_positions = try free.map(bin => bin.positions).max()
  most_kg = try free.map(bin => bin.kg).max()
  fewest =
    needs.map(need => max(need.positions.ceil_div(most_positions), need.kg.ceil_div(most_kg)))
  if fewest.sum() > free.size { return none }

  choose(needs, free, [], free, free.size - fewest[1..].sum(), edit steps)
}

// Adds trailers from `offered` to `chosen`, up to `limit` in all, until the first need is met. It
// then shares the rest of `free` among the other needs.
fn choose(
  needs: [Need],
  free: [Bin],
  chosen: [Bin],
  offered: [Bin],
  limit: Int,
  edit steps: Int,
) -> List<List<Bin>>? {
  steps -= 1
  if not leaves_enough(chosen, free, needs[1..]) { return none }

  if pack(needs[0], chosen, edit steps) is some(loaded) {
    others = free.filter(bin => not loaded.any(used => used.trailer == bin.trailer))
    var shares = try share(needs[1..], others, edit steps)
    shares.insert(0, loaded)
    return shares
  }

  for at, bin in offered {
    if steps <= 0 or chosen.size >= limit { break }
    if at > 0 and bin.room() == offered[at - 1].room() { continue }
    if choose(needs, free, chosen + [bin], offered[at + 1..], limit, edit steps) is some(shares) {
      return shares
    }
  }

  none
}

// False if the other needs, taken together, are too much for what `chosen` leaves of `free`.
fn leaves_enough(chosen: [Bin], free: [Bin], others: [Need]) -> Bool {
  positions = free.sum(bin => bin.positions) - chosen.sum(bin => bin.positions)
  kg = free.sum(bin => bin.kg) - chosen.sum(bin => bin.kg)
  others.sum(need => need.positions) <= positions and others.sum(need => need.kg) <= kg
}

// Where a single pallet is tried first.
type Tactic =
  // Where it fits most tightly, which keeps a shipment together. Larger pieces always go this way.
  | tight
  // Where each free position has the most weight to spare, which mixes heavy pallets with light
  // ones.
  | balanced

// Puts all of a need into these empty trailers, and returns those that it used.
fn pack(need: Need, bins: [Bin], edit steps: Int) -> List<Bin>? {
  steps -= 1
  if need.positions > bins.sum(bin => bin.positions) or need.kg > bins.sum(bin => bin.kg) {
    return none
  }

  backtrack(need.pieces, copy bins, :tight, edit steps)
    else backtrack(need.pieces, copy bins, :balanced, edit steps)
}

fn backtrack(pieces: [Piece], take bins: List<Bin>, tactic: Tactic, edit steps: Int) -> List<Bin>? {
  remainders = Remainder.for_each(pieces)
  steps -= pieces.size

  // For each piece that's placed: where it is, and where it has yet to be tried.
  var placed = List<Size>(), untried = List<List<Size>>()

  // Pallets that are alike can be placed in very many orders, which all leave the same room.
  var dead_ends = Set<List<(Int, Int)>>()
  for _ in 0..pieces.size + spare_steps(bins.size) {
    steps -= 1
    at = placed.size
    if untried.size == at {
      is_open = remainders[at].may_fit(bins) and not dead_ends.has(rooms(bins))
      untried.push(if is_open { choices(bins, pieces[at], tactic) } else { [] })
    }

    if untried[at].pop() is some(chosen) {
      bins[chosen].put(pieces[at])
      placed.push(chosen)
      if placed.size == pieces.size { return bins.filter(bin => not bin.pieces.is_empty()) }
    } else {
      dead_ends.add(rooms(bins))
      _ = untried.pop()
      bins[try placed.pop()].take_last()
    }
  }

  none
}

// The room that's left, whichever trailer has it. Its total tells which pieces are still to place.
fn rooms(bins: [Bin]) -> List<(Int, Int)> { bins.map(bin => bin.room()).sorted() }

// Returns the bins to try for a piece, with the best last.
fn choices(bins: [Bin], piece: Piece, tactic: Tactic) -> List<Size> {
  var found = List<Size>()
  for at, bin in bins {
    if bin.has_room(piece) and not found.any(other => bins[other].room() == bin.room()) {
      found.push(at)
    }
  }

  found.sorted_by(at => if tactic is :tight or piece.positions > 1 {
    -bins[at].positions
  } else {
    bins[at].kg / bins[at].positions
  })
}

// The pieces from some point on: their totals, and bounds on their weight per position.
data Remainder { positions: Int, kg: Int, lightest: Int, heaviest: Int }

fn Remainder.for_each(pieces: [Piece]) -> List<Remainder> {
  var remainders = List<Remainder>()
  var rest = Remainder { positions: 0, kg: 0, lightest: Int.max_value(), heaviest: 0 }
  for piece in reverse pieces {
    rest = Remainder {
      positions: rest.positions + piece.positions,
      kg: rest.kg + piece.kg,
      lightest: min(rest.lightest, piece.kg / piece.positions),
      heaviest: max(rest.heaviest, piece.kg.ceil_div(piece.positions)),
    }

    remainders.push(rest)
  }

  remainders.reversed()
}

// A position is of no use without weight to spare, nor is spare weight without a position.
fn Remainder.may_fit(self, bins: [Bin]) -> Bool {
  @positions <= bins.sum(bin => min(bin.positions, bin.kg / @lightest))
    and @kg <= bins.sum(bin => min(bin.kg, bin.positions * @heaviest))
}
