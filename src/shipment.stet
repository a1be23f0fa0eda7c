// One shipper's freight for one stop, under one set of paperwork.
import ./freight { Kg }

// A shipment's pallets are numbered from 1 as they arrive.
pub data Pallet { number: Size, kg: Kg }

// Announced pallets that haven't come yet, by their announced weights.
pub data Awaited { weights: List<Kg>, eta: Moment } where weights.size > 0

pub data Shipment {
  id: Text,
  shipper: Text,
  stop: Text,
  // When it has to be at its stop.
  due: Moment,
  is_indivisible: Bool = false,
  is_cleared: Bool = false,
  on_floor: List<Pallet> = [],
  // How many pallets have arrived, including any that have left.
  received: Size = 0,
  awaited: Awaited? = none,
}

pub fn Shipment.floor_kg(self) -> Int { @on_floor.sum(pallet => Int(pallet.kg)) }

pub fn Shipment.awaited_count(self) -> Size { @awaited?.weights.size else 0 }

// True when it has pallets that may be loaded now.
pub fn Shipment.is_ready(self) -> Bool {
  @is_cleared and not @on_floor.is_empty() and not (@is_indivisible and @awaited is not none)
}

// True when nothing is on the floor and nothing more is coming.
pub fn Shipment.is_finished(self) -> Bool { @on_floor.is_empty() and @awaited is none }

pub fn Shipment.receive(edit self, weights: [Kg]) {
  claim @on_floor.size == (old @on_floor).size + weights.size

  // Paperwork doesn't cover pallets that nobody had announced when it cleared.
  claim @is_cleared == (old @is_cleared and weights.size <= (old self).awaited_count())

  if weights.size > @awaited_count() { @is_cleared = false }

  for at, kg in weights {
    invariant @on_floor.size == (old @on_floor).size + at

    @received += 1
    @on_floor.push(Pallet { number: @received, kg })
  }

  if @awaited is some(awaited) { @awaited = awaited.without(weights) }
}

// Each pallet that came stands for the announced one that's nearest to it in weight.
fn Awaited.without(self, came: [Kg]) -> Awaited? {
  if came.size >= @weights.size { return none }

  var weights = copy @weights
  for kg in came {
    nearest = weights.find_min_by(announced => (announced - kg).abs())
      else panic("fewer came than were awaited")
    _ = weights.swap_remove(nearest)
  }

  Awaited { ..self, weights }
}
