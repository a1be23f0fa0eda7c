// One shipper's freight for one stop, under one set of paperwork.
import ./freight { Kg }

// A shipment's pallets are numbered from 1 as they arrive.
pub data Pallet { number: Size, kg: Kg }

pub data Shipment {
  id: Text,
  shipper: Text,
  stop: Text,
  // When it has to be at its stop.
  due: Moment,
  is_indivisible: Bool = false,
  is_cleared: Bool = false,
  on_floor: List<Pallet> = [],
  // How many pallets have arrived, including any that have left.
  received: Size = 0,
}

pub fn Shipment.floor_kg(self) -> Int { @on_floor.sum(pallet => Int(pallet.kg)) }

pub fn Shipment.receive(edit self, weights: [Kg]) {
  claim @on_floor.size == (old @on_floor).size + weights.size

  for at, kg in weights {
    invariant @on_floor.size == (old @on_floor).size + at

    @received += 1
    @on_floor.push(Pallet { number: @received, kg })
  }
}
