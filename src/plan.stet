// Decides what each trailer should carry, and which should leave now.
import ./advice { Advice, Situation }
import ./departure { Item }
import ./dock { Dock }
import ./forecast { Forecast }
import ./freight { Trailer }
import ./loading { Load }
import ./lot { Lot }
import ./packing

pub data Trip { load: Load, advice: Advice }

// `left` is the freight that's ready but has no trailer, and `idle` the trailers with no freight.
pub data Plan { trips: List<Trip>, left: List<Lot>, idle: List<Trailer> }

pub fn make(dock: Dock, now: Moment) -> Plan {
  lots = lot.queue(dock, now)
  forecast = Forecast(dock, now)

  // Loads start on the largest trailers, where they have the most to gain by waiting. Those that
  // leave anyway then move to the smallest that will do, which keeps the large ones for later.
  var packed = packing.search(lots, dock.trailers)
  for trip in arrange(dock, lots, packed.places(), forecast).trips {
    if trip.advice is :send(_) {
      packed.shrink(dock.trailers.find(trip.load.trailer) else panic("it's the dock's trailer"))
    }
  }

  arrange(dock, lots, packed.places(), forecast)
}

fn arrange(dock: Dock, lots: [Lot], places: [Size?], forecast: Forecast) -> Plan {
  filled = loading.fill(lots, dock.trailers, places)
  loads = filled.loads.filter(load => not load.lots.is_empty())
  situation = Situation { settings: dock.settings, forecast, left: filled.left }
  Plan {
    trips: advise_all(loads, situation, dock.floor_pallets()),
    left: filled.left,
    idle: filled.loads.filter(load => load.lots.is_empty()).map(load => load.trailer),
  }
}

// The loads that leave whatever the floor is like make room first. The rest are judged from the
// fullest down, so that a crowded floor sends as few as it has to.
fn advise_all(loads: [Load], take situation: Situation, take floor_pallets: Int) -> List<Trip> {
  var trips = List<Trip>(), undecided = List<Load>()
  for load in loads {
    if advice.reason_to_send(load, situation) is some(reason) {
      floor_pallets -= load.positions
      trips.push(Trip { load, advice: :send(reason) })
    } else {
      undecided.push(load)
    }
  }

  for load in undecided.sorted_by(load => -load.positions) {
    given = advice.advise(load, situation, floor_pallets)
    match given {
      :send(_) => floor_pallets -= load.positions
      :hold(hold) => situation.forecast.reserve(load, hold.tick)
    }

    trips.push(Trip { load, advice: given })
  }

  trips
}

// Returns what each loaded trailer carries, by the trailer's id.
pub fn Plan.load_lists(self) -> Map<Text, List<Item>> {
  Map.of(@trips, trip => (trip.load.trailer.id, items_of(trip.load)))
}

fn items_of(load: Load) -> List<Item> {
  lot.by_shipment(load.in_unloading_order()).map(lots => {
    Item { shipment: lots[0].shipment.id, numbers: lot.pallet_numbers(lots) }
  })
}
