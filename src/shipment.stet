// One shipper's freight for one stop, under one set of paperwork.
import ./freight { Kg }
import ./reliability { Outcome }

// A shipment's pallets are numbered from 1 as they arrive.
pub data Pallet { number: Size, kg: Kg }

// Announced pallets that haven't come yet, by their announced weights.
pub data Awaited {
  weights: List<Kg>,
  eta: Moment,
  // Lateness is measured from this. It follows `eta`, except that a missed promise stays missed.
  promised: Moment,
  so_far: Outcome,
} where weights.size > 0

pub fn Awaited.new(weights: [Kg], eta: Moment) -> Awaited {
  require weights.size > 0

  Awaited { weights: copy weights, eta, promised: eta, so_far: Outcome { expected: weights.size } }
}

pub fn Awaited.moved_to(self, eta: Moment, now: Moment) -> Awaited {
  Awaited { ..self, eta, promised: if @promised < now { @promised } else { eta } }
}

pub data Shipment {
  id: Text,
  shipper: Text,
  stop: Text,
  // When it has to be at its stop.
  due: Moment,
  // When the dock first heard of it.
  entered: Moment,
  is_indivisible: Bool = false,
  is_cleared: Bool = false,
  on_floor: List<Pallet> = [],
  // How many pallets have arrived, including any that have left.
  received: Size = 0,
  // How many of those have been counted in their lane's traffic.
  counted: Size = 0,
  awaited: Awaited? = none,
  // Since when it has had pallets on the floor without cleared paperwork.
  stuck_since: Moment? = none,
}

pub fn Shipment.floor_kg(self) -> Int { @on_floor.sum(pallet => Int(pallet.kg)) }

pub fn Shipment.awaited_count(self) -> Size { @awaited?.weights.size else 0 }

// True when it has pallets that may be loaded now.
pub fn Shipment.is_ready(self) -> Bool {
  @is_cleared and not @on_floor.is_empty() and not (@is_indivisible and @awaited is not none)
}

// True when nothing is on the floor and nothing more is coming.
pub fn Shipment.is_finished(self) -> Bool { @on_floor.is_empty() and @awaited is none }

// Returns what became of the announcement, if these are the last pallets that were awaited.
pub fn Shipment.receive(edit self, weights: [Kg], now: Moment) -> Outcome? {
  claim @on_floor.size == (old @on_floor).size + weights.size

  // Paperwork doesn't cover pallets that nobody had announced when it cleared.
  claim @is_cleared == (old @is_cleared and weights.size <= (old self).awaited_count())

  if weights.size > @awaited_count() { @is_cleared = false }
  if not @is_cleared and @stuck_since is none { @stuck_since = now }

  for kg in weights {
    @received += 1
    @on_floor.push(Pallet { number: @received, kg })
  }

  var awaited = try @awaited
  awaited.so_far.add(min(weights.size, awaited.weights.size), now - awaited.promised)
  @awaited = awaited.without(weights)
  if @awaited is none { awaited.so_far } else { none }
}

// Returns how long the paperwork held the freight up, unless it had cleared already.
pub fn Shipment.clear(edit self, now: Moment) -> Outcome? {
  if @is_cleared { return none }

  @is_cleared = true
  Outcome.after(now - (@stuck_since.take() else now))
}

pub fn Shipment.block(edit self, now: Moment) {
  if @is_cleared and not @on_floor.is_empty() { @stuck_since = now }
  @is_cleared = false
}

// Each pallet that came stands for the announced one that's nearest to it in weight. On a tie
// that's the lighter one, so that what's still to come isn't taken for lighter than it may be.
fn Awaited.without(self, came: [Kg]) -> Awaited? {
  if came.size >= @weights.size { return none }

  var weights = copy @weights
  for kg in came {
    nearest = weights.find_min_by(announced => ((announced - kg).abs(), announced))
      else panic("fewer came than were awaited")
    _ = weights.swap_remove(nearest)
  }

  Awaited { ..self, weights }
}
