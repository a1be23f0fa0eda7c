// Decides what each trailer should carry.
import ./departure { Item }
import ./dock { Dock }
import ./freight { Trailer }
import ./loading { Load }
import ./lot { Lot }
import ./packing

// `left` is the freight that's ready but has no trailer, and `idle` the trailers with no freight.
pub data Plan { loads: List<Load>, left: List<Lot>, idle: List<Trailer> }

pub fn make(dock: Dock, now: Moment) -> Plan {
  lots = lot.queue(dock, now)
  filled = loading.fill(lots, dock.trailers, packing.search(lots, dock.trailers).places())
  Plan {
    loads: filled.loads.filter(load => not load.lots.is_empty()),
    left: filled.left,
    idle: filled.loads.filter(load => load.lots.is_empty()).map(load => load.trailer),
  }
}

// Returns what each loaded trailer carries, by the trailer's id.
pub fn Plan.load_lists(self) -> Map<Text, List<Item>> {
  Map.of(
    @loads,
    load => (
      load.trailer.id,
      lot.by_shipment(load.lots).map(lots => {
        Item { shipment: lots[0].shipment.id, numbers: lot.pallet_numbers(lots) }
      }),
    ),
  )
}
