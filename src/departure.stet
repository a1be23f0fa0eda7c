// Takes a trailer's load off the floor. The dispatcher may name any pallets, and paperwork may have
// been blocked since the plan, so the loading rules are applied again here.
import ./freight { Trailer }
import ./refusal { Refusal }
import ./shipment { Shipment }

// Some of a shipment's pallets, by their numbers.
pub data Item { shipment: Text, numbers: List<Size> }

pub data Totals { pallets: Int, kg: Int }

pub fn remove_load(edit shipments: List<Shipment>, trailer: Trailer, items: [Item]) -> Totals {
  // What left the floor is what's reported, and it fits the trailer.
  claim if succeeds {
    result.pallets == pallets_of(old shipments) - pallets_of(shipments)
      and result.kg == kg_of(old shipments) - kg_of(shipments)
      and result.pallets <= trailer.positions
      and result.kg <= trailer.max_kg
  }

  claim shipments.size == (old shipments).size
  claim every at in 0..shipments.size { is_allowed((old shipments)[at], shipments[at]) }

  var totals = Totals { pallets: 0, kg: 0 }
  for at in 0..shipments.size {
    numbers = items.filter(item => item.shipment == shipments[at].id).flat_map(item => item.numbers)
    if numbers.is_empty() { continue }

    removed = remove_pallets(edit shipments[at], numbers)
    totals.pallets += removed.pallets
    totals.kg += removed.kg
  }

  if totals.pallets > trailer.positions {
    fail Refusal("that's {totals.pallets} pallets, and {trailer.id} holds {trailer.positions}")
  }

  if totals.kg > trailer.max_kg {
    fail Refusal(
      "that's {totals.kg.with_commas()} kg, and {trailer.id} carries {trailer.max_kg.with_commas()}"
    )
  }

  totals
}

spec fn pallets_of(shipments: [Shipment]) -> Int {
  shipments.sum(shipment => shipment.on_floor.size)
}

spec fn weight(shipment: Shipment) -> Int { shipment.on_floor.sum(pallet => Int(pallet.kg)) }

spec fn kg_of(shipments: [Shipment]) -> Int { shipments.sum(shipment => weight(shipment)) }

// Pallets leave only with cleared paperwork, and an indivisible shipment leaves nothing behind.
spec fn is_allowed(before: Shipment, after: Shipment) -> Bool {
  after.on_floor == before.on_floor
    or (before.is_cleared
      and (not before.is_indivisible or (after.on_floor.is_empty() and before.awaited is none)))
}

fn remove_pallets(edit shipment: Shipment, numbers: [Size]) -> Totals {
  claim is_allowed(old shipment, shipment)
  claim if succeeds {
    result.pallets == (old shipment).on_floor.size - shipment.on_floor.size
      and result.kg == weight(old shipment) - weight(shipment)
  }

  if not shipment.is_cleared { fail Refusal("{shipment.id}'s paperwork isn't cleared") }

  here = Set.of(shipment.on_floor.map(pallet => pallet.number))
  var named = Set<Size>()
  for number in numbers {
    if not here.has(number) {
      fail Refusal("pallet {number} of {shipment.id} isn't on the floor")
    }

    if not named.add(number) {
      fail Refusal("pallet {number} of {shipment.id} is listed twice")
    }
  }

  is_all_named = shipment.on_floor.all(pallet => named.has(pallet.number))
  if shipment.is_indivisible and (not is_all_named or shipment.awaited is not none) {
    fail Refusal("{shipment.id} is indivisible, so all of it has to go together")
  }

  pallets_before = shipment.on_floor.size
  kg_before = shipment.floor_kg()
  shipment.hand_over(named)
  Totals { pallets: pallets_before - shipment.on_floor.size, kg: kg_before - shipment.floor_kg() }
}
