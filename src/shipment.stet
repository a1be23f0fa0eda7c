// One shipper's freight for one stop, under one set of paperwork.
import json { Json }
import ./freight { Kg }
import ./reliability { Outcome }

// A shipment's pallets are numbered from 1 as they arrive.
pub data Pallet { number: Size, kg: Kg }

// Announced pallets that haven't come yet, by their announced weights and in their announced order.
pub data Awaited {
  weights: List<Kg>,
  eta: Moment,
  // Lateness is measured from this. It follows `eta`, except that a missed promise stays missed.
  promised: Moment,
  so_far: Outcome,
} where weights.size > 0

pub fn Awaited.new(weights: [Kg], eta: Moment) -> Awaited {
  require weights.size > 0

  Awaited { weights: copy weights, eta, promised: eta, so_far: Outcome { expected: weights.size } }
}

pub fn Awaited.moved_to(self, eta: Moment, now: Moment) -> Awaited {
  Awaited { ..self, eta, promised: if @promised < now { @promised } else { eta } }
}

// How far it has been put off since the first time that it missed.
pub fn Awaited.postponement(self) -> Duration { max(@eta - @promised, 0s) }

pub type Shipment {
  pub readonly id: Text,
  pub readonly shipper: Text,
  pub readonly stop: Text,
  // When it has to be at its stop.
  pub due: Moment,
  // When the dock first heard of it.
  pub readonly entered: Moment,
  pub readonly is_indivisible: Bool = false,
  pub readonly is_cleared: Bool = false,
  pub readonly on_floor: List<Pallet> = [],
  // How many pallets have arrived, including any that have left.
  pub readonly received: Size = 0,
  // How many of those have been counted in their lane's traffic.
  pub counted: Size = 0,
  pub awaited: Awaited? = none,
  // Since when it has had pallets on the floor without cleared paperwork.
  pub readonly stuck_since: Moment? = none,
}
  // The numbers rise, so no two pallets share one.
  claim every at in 1..@on_floor.size { @on_floor[at - 1].number < @on_floor[at].number }
  claim @on_floor.all(pallet => 1 <= pallet.number <= @received)

  // A number is never given out again, so a pallet that has left can't come back.
  claim every method {
    @received >= old @received
      and @on_floor.all(pallet => (old @on_floor).has(pallet) or pallet.number > old @received)
  }

pub Shipment is Json

pub fn Shipment.new(
  id: Str,
  shipper: Str,
  stop: Str,
  due: Moment,
  entered: Moment,
  is_indivisible: Bool = false,
) -> Shipment {
  Shipment { id, shipper, stop, due, entered, is_indivisible }
}

pub spec fn has_pallet(shipments: [Shipment], id: Str, pallet: Pallet) -> Bool {
  any shipment in shipments { shipment.id == id and shipment.on_floor.has(pallet) }
}

pub fn Shipment.floor_kg(self) -> Int { @on_floor.sum(pallet => Int(pallet.kg)) }

pub fn Shipment.awaited_count(self) -> Size { @awaited?.weights.size else 0 }

pub spec fn Shipment.awaited_weights(self) -> [Kg] {
  if @awaited is some(awaited) { awaited.weights } else { [] }
}

// True if `rest` is what's left of `announced` once some are crossed off.
pub spec fn keeps_order(rest: [Kg], announced: [Kg]) -> Bool {
  if rest.is_empty() or rest == announced { return true }
  if announced.is_empty() { return false }
  keeps_order(rest, announced[1..])
    or (rest[0] == announced[0] and keeps_order(rest[1..], announced[1..]))
}

// True when it has pallets that may be loaded now.
pub fn Shipment.is_ready(self) -> Bool {
  @is_cleared and not @on_floor.is_empty() and not (@is_indivisible and @awaited is not none)
}

// True when neither its paperwork nor any of its pallets is still to come.
pub fn Shipment.is_all_ready(self) -> Bool { @is_cleared and @awaited is none }

// True when nothing is on the floor and nothing more is coming.
pub fn Shipment.is_finished(self) -> Bool { @on_floor.is_empty() and @awaited is none }

// True if the pallets that were on the floor are followed by new ones with just these weights.
pub spec fn has_gained(before: Shipment, after: Shipment, weights: [Kg]) -> Bool {
  before.on_floor.is_prefix_of(after.on_floor)
    and after.on_floor[before.on_floor.size..].map(pallet => pallet.kg) == weights
}

// Returns what became of the announcement, if these are the last pallets that were awaited.
pub fn Shipment.receive(edit self, weights: [Kg], now: Moment) -> Outcome? {
  claim @on_floor.size == (old @on_floor).size + weights.size
  claim has_gained(old self, self, weights)

  // Paperwork doesn't cover pallets that nobody had announced when it cleared.
  claim @is_cleared == (old @is_cleared and weights.size <= (old self).awaited_count())

  if weights.size > @awaited_count() { @is_cleared = false }
  if not @is_cleared and @stuck_since is none { @stuck_since = now }

  for kg in weights {
    @received += 1
    @on_floor.push(Pallet { number: @received, kg })
  }

  var awaited = try @awaited
  awaited.so_far.add(min(weights.size, awaited.weights.size), now - awaited.promised)
  @awaited = awaited.without(weights)
  if @awaited is none { awaited.so_far } else { none }
}

// Returns how long the paperwork held the freight up, unless it had cleared already.
pub fn Shipment.clear(edit self, now: Moment) -> Outcome? {
  if @is_cleared { return none }

  @is_cleared = true
  Outcome.after(now - (@stuck_since.take() else now))
}

pub fn Shipment.block(edit self, now: Moment) {
  if @is_cleared and not @on_floor.is_empty() { @stuck_since = now }
  @is_cleared = false
}

// Takes pallets off the floor. `departure` decides whether they may go.
pub fn Shipment.hand_over(edit self, numbers: Set<Size>) {
  proof the_rest_still_rise(@on_floor, pallet => not numbers.has(pallet.number))
  @on_floor.retain(pallet => not numbers.has(pallet.number))
}

spec fn numbers_rise(pallets: [Pallet]) -> Bool {
  every at in 1..pallets.size { pallets[at - 1].number < pallets[at].number }
}

proof fn the_last_is_highest(pallets: [Pallet]) {
  require numbers_rise(pallets)
  claim every at in 0..pallets.size - 1 { pallets[at].number < pallets[pallets.size - 1].number }

  if pallets.size > 1 { the_last_is_highest(pallets[..pallets.size - 1]) }
}

proof fn the_rest_still_rise(pallets: [Pallet], stays: fn(Pallet) -> Bool) {
  require numbers_rise(pallets)
  claim numbers_rise(pallets.filter(stays))

  last = pallets.last() else return
  earlier = pallets[..pallets.size - 1]
  the_rest_still_rise(earlier, stays)
  the_last_is_highest(pallets)
  prove every pallet in earlier.filter(stays) { pallet.number < last.number }
  prove pallets == earlier + [last]
  filter_join(earlier, [last], stays)
}

// Each pallet that came stands for the announced one that's nearest to it in weight. On a tie
// that's the lighter one, so that what's still to come isn't taken for lighter than it may be.
// Among equal weights it's the first.
fn Awaited.without(self, came: [Kg]) -> Awaited? {
  claim if result is some(rest) { keeps_order(rest.weights, @weights) }

  if came.size >= @weights.size { return none }

  var weights = copy @weights
  for kg in came {
    nearest = weights.find_min_by(announced => ((announced - kg).abs(), announced))
      else panic("fewer came than were awaited")
    proof crossing_off_keeps_order(weights, @weights, nearest)
    _ = weights.remove(nearest)
  }

  Awaited { ..self, weights }
}

proof fn crossing_off_keeps_order(rest: [Kg], announced: [Kg], at: Int) {
  require keeps_order(rest, announced), 0 <= at < rest.size
  claim keeps_order(rest[..at] + rest[at + 1..], announced)

  if keeps_order(rest, announced[1..]) {
    crossing_off_keeps_order(rest, announced[1..], at)
  } else if at > 0 {
    crossing_off_keeps_order(rest[1..], announced[1..], at - 1)
  }
}
