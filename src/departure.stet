// Takes a trailer's load off the floor. The dispatcher may name any pallets, and paperwork may have
// been blocked since the plan, so the loading rules are applied again here.
import ./freight { Trailer }
import ./refusal { Refusal }
import ./shipment { Pallet, Shipment, has_pallet }

// Some of a shipment's pallets, by their numbers.
pub data Item { shipment: Text, numbers: List<Size> }

pub data Totals { pallets: Int, kg: Int }

pub fn remove_load(edit shipments: List<Shipment>, trailer: Trailer, items: [Item]) -> Totals {
  // What left the floor is what's reported, and it fits the trailer.
  claim if succeeds {
    result.pallets == pallets_of(old shipments) - pallets_of(shipments)
      and result.kg == kg_of(old shipments) - kg_of(shipments)
      and result.pallets <= trailer.positions
      and result.kg <= trailer.max_kg
  }

  claim shipments.size == (old shipments).size
  claim every at in 0..shipments.size { is_allowed((old shipments)[at], shipments[at]) }

  claim if succeeds { has_lost_just(old shipments, shipments, items) }
  claim if succeeds {
    every item in items {
      if (old shipments).any(shipment => shipment.id == item.shipment) {
        is_loadable(item, old shipments)
      }
    }
  }

  claim every at in 0..shipments.size { is_otherwise_same((old shipments)[at], shipments[at]) }

  var totals = Totals { pallets: 0, kg: 0 }
  for at in 0..shipments.size {
    invariant every later in at..shipments.size { shipments[later] == (old shipments)[later] }
    invariant every done in 0..at {
      has_handed_over((old shipments)[done], shipments[done], named_in(items, shipments[done].id))
    }

    numbers = items.filter(item => item.shipment == shipments[at].id).flat_map(item => item.numbers)
    if numbers.is_empty() { continue }

    removed = remove_pallets(edit shipments[at], numbers)
    totals.pallets += removed.pallets
    totals.kg += removed.kg
  }

  prove every at in 0..shipments.size {
    every pallet: Pallet {
      shipments[at].on_floor.has(pallet)
        == ((old shipments)[at].on_floor.has(pallet)
          and not is_named(items, shipments[at].id, pallet.number))
    }
  }

  if totals.pallets > trailer.positions {
    fail Refusal("that's {totals.pallets} pallets, and {trailer.id} holds {trailer.positions}")
  }

  if totals.kg > trailer.max_kg {
    fail Refusal(
      "that's {totals.kg.with_commas()} kg, and {trailer.id} carries {trailer.max_kg.with_commas()}"
    )
  }

  totals
}

pub spec fn pallets_of(shipments: [Shipment]) -> Int {
  shipments.sum(shipment => shipment.on_floor.size)
}

spec fn weight(shipment: Shipment) -> Int { shipment.on_floor.sum(pallet => Int(pallet.kg)) }

pub spec fn kg_of(shipments: [Shipment]) -> Int { shipments.sum(shipment => weight(shipment)) }

// Pallets leave only with cleared paperwork, and an indivisible shipment leaves nothing behind.
spec fn is_allowed(before: Shipment, after: Shipment) -> Bool {
  after.on_floor == before.on_floor
    or (before.is_cleared
      and (not before.is_indivisible or (after.on_floor.is_empty() and before.awaited is none)))
}

spec fn is_named(items: [Item], id: Str, number: Size) -> Bool {
  any item in items { item.shipment == id and item.numbers.has(number) }
}

// True if the pallets that the items name have left the floor, and every other one is still there.
pub spec fn has_lost_just(before: [Shipment], after: [Shipment], items: [Item]) -> Bool {
  every id: Text {
    every pallet: Pallet {
      has_pallet(after, id, pallet)
        == (has_pallet(before, id, pallet) and not is_named(items, id, pallet.number))
    }
  }
}

// True if each of the item's pallets is on the floor, with cleared paperwork.
pub spec fn is_loadable(item: Item, shipments: [Shipment]) -> Bool {
  every number in item.numbers {
    any shipment in shipments {
      shipment.id == item.shipment
        and shipment.is_cleared
        and shipment.on_floor.any(pallet => pallet.number == number)
    }
  }
}

spec fn named_in(items: [Item], id: Str) -> [Size] {
  claim every number: Size { result.has(number) == is_named(items, id, number) }

  items.filter(item => item.shipment == id).flat_map(item => item.numbers)
}

spec fn has_handed_over(before: Shipment, after: Shipment, numbers: [Size]) -> Bool {
  after.on_floor == before.on_floor.filter(pallet => not numbers.has(pallet.number))
    and numbers.all(number => before.on_floor.any(pallet => pallet.number == number))
    and (numbers.is_empty() or before.is_cleared)
}

spec fn is_otherwise_same(before: Shipment, after: Shipment) -> Bool {
  after.id == before.id
    and after.stop == before.stop
    and after.due == before.due
    and after.is_indivisible == before.is_indivisible
    and after.is_cleared == before.is_cleared
    and after.awaited == before.awaited
    and after.received == before.received
}

fn remove_pallets(edit shipment: Shipment, numbers: [Size]) -> Totals {
  claim is_allowed(old shipment, shipment) and is_otherwise_same(old shipment, shipment)
  claim if succeeds { has_handed_over(old shipment, shipment, numbers) }
  claim if succeeds {
    result.pallets == (old shipment).on_floor.size - shipment.on_floor.size
      and result.kg == weight(old shipment) - weight(shipment)
  }

  if not shipment.is_cleared { fail Refusal("{shipment.id}'s paperwork isn't cleared") }

  here = Set.of(shipment.on_floor.map(pallet => pallet.number))
  var named = Set<Size>()
  for at, number in numbers {
    invariant every one: Size { named.has(one) == numbers[..at].has(one) }

    if not here.has(number) {
      fail Refusal("pallet {number} of {shipment.id} isn't on the floor")
    }

    if not named.add(number) {
      fail Refusal("pallet {number} of {shipment.id} is listed twice")
    }
  }

  prove every number: Size { named.has(number) == numbers.has(number) }
  proof filter_same(
    shipment.on_floor,
    pallet => not named.has(pallet.number),
    pallet => not numbers.has(pallet.number),
  )
  is_all_named = shipment.on_floor.all(pallet => named.has(pallet.number))
  if shipment.is_indivisible and (not is_all_named or shipment.awaited is not none) {
    fail Refusal("{shipment.id} is indivisible, so all of it has to go together")
  }

  pallets_before = shipment.on_floor.size
  kg_before = shipment.floor_kg()
  shipment.hand_over(named)
  Totals { pallets: pallets_before - shipment.on_floor.size, kg: kg_before - shipment.floor_kg() }
}
