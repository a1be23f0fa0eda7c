// Shares the forecast's freight out among loads: what one would gain by waiting, and what's left
// for the others if it does.
import ./forecast { Forecast, Prospect }
import ./stowage { Load }
import ./traffic { Amount }

// The freight that's expected on each lane, less what held loads have set aside.
pub type Supply { prospects: Map<Text, List<Prospect>>, unannounced: Map<Text, List<Amount>> }

pub fn Supply.new(forecast: Forecast) -> Supply {
  Supply { prospects: forecast.prospects, unannounced: forecast.unannounced }
}

// What a trailer has to spare.
data Room { positions: F64, kg: F64 }

fn Room.on(load: Load) -> Room {
  Room {
    positions: F64(load.trailer.positions - load.positions),
    kg: F64(load.trailer.max_kg - load.kg),
  }
}

// An average weight is rounded, which can cost a load a pallet that fits exactly. Only usual
// traffic allows for that. See "Known limits" in README.md.
const rounding_kg = 0.000_001

fn Room.allowing_for_rounding(self) -> Room { Room { ..self, kg: @kg + rounding_kg } }

fn Room.after(self, taken: Amount) -> Room {
  Room { positions: @positions - taken.pallets, kg: @kg - taken.kg }
}

// How many pallets of this weight fit, counting part of one.
fn Room.pallets_of(self, kg_each: F64) -> F64 { min(@positions, @kg / kg_each) }

// How many of the prospect's pallets could be loaded.
fn Room.fitting(self, prospect: Prospect) -> Int {
  most = @pallets_of(prospect.kg_each).floor().to_int_clamped(0, prospect.count)
  if prospect.is_whole and most < prospect.count { 0 } else { most }
}

// A shipment that a load could take `count` pallets of, with the chance that they're ready in time.
pub data Hope { shipment: Text, count: Int, chance: F64 }

pub fn Supply.hopes(self, load: Load, tick: Size) -> List<Hope> {
  prospects = @prospects.get(load.lane()) else return []
  prospects
    .map(prospect => Hope {
      shipment: prospect.shipment,
      count: Room.on(load).fitting(prospect),
      chance: prospect.ready[tick],
    })
    .filter(hope => hope.count > 0 and hope.chance > 0.0)
}

// Returns how much more the load can expect to get if it waits until this tick. Freight is cut down
// to the room before its chance is applied, so a large shipment that's unlikely to come counts for
// little.
pub fn Supply.gain(self, load: Load, tick: Size) -> Amount {
  announced = @announced_gain(load, tick)
  announced.plus(@usual_gain(load, tick, announced))
}

fn Supply.announced_gain(self, load: Load, tick: Size) -> Amount {
  prospects = @prospects.get(load.lane()) else return Amount {}
  room = Room.on(load)
  var gain = Amount {}
  for prospect in prospects {
    count = min(F64(room.fitting(prospect)), room.after(gain).pallets_of(prospect.kg_each))
    gain = gain.plus(Amount.of(prospect.ready[tick] * count, prospect.kg_each))
  }

  gain
}

// Usual traffic gets the room that announced freight is expected to leave. It adds at most the
// whole pallets, of its average weight, that the load has room for.
fn Supply.usual_gain(self, load: Load, tick: Size, announced: Amount) -> Amount {
  usual = @usual_traffic(load, tick)
  if usual.pallets <= 0.0 { return Amount {} }

  kg_each = usual.kg / usual.pallets
  room = Room.on(load).allowing_for_rounding()
  whole = room.pallets_of(kg_each).floor()
  Amount.of(min(min(usual.pallets, whole), room.after(announced).pallets_of(kg_each)), kg_each)
}

// The freight to expect on the load's lane by this tick, besides what's been announced or set
// aside.
pub fn Supply.usual_traffic(self, load: Load, tick: Size) -> Amount {
  amounts = @unannounced.get(load.lane()) else return Amount {}
  amounts[tick]
}

// Sets aside the freight that a held load is waiting for, to keep other loads from waiting for it.
pub fn Supply.reserve(edit self, load: Load, tick: Size) {
  counted_on = @usual_gain(load, tick, @announced_gain(load, tick)).pallets
  if edit @unannounced.get(load.lane()) is some(amounts) {
    for edit amount in amounts { amount = amount.less(counted_on) }
  }

  var room = Room.on(load)
  edit prospects = @prospects.get(load.lane()) else return
  for edit prospect in prospects {
    if prospect.ready[tick] == 0.0 { continue }

    taken = room.fitting(prospect)
    prospect.count -= taken
    room = room.after(Amount.of(F64(taken), prospect.kg_each))
  }
}
