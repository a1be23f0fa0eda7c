// Learns how much freight each lane usually gets, to allow for what nobody has announced yet.
import ./shipment { Shipment }

// An amount of freight, or of room for it. It's fractional because it's an average over what may
// happen.
pub data Amount { pallets: F64 = 0.0, kg: F64 = 0.0 }

pub fn Amount.add(edit self, pallets: F64, kg_each: F64) {
  @pallets += pallets
  @kg += pallets * kg_each
}

// Pallets that became ready to load. `entered` is when the dock first heard of their shipment.
pub data Batch {
  shipment: Text,
  lane: Text,
  entered: Moment,
  ready: Moment,
  pallets: Size,
  kg: Int,
}

pub data Traffic { batches: List<Batch> = [] }

// Two whole weeks, so that every weekday counts the same.
const window = 336h

// Counts those of a shipment's pallets that have just become ready to load.
pub fn Traffic.count(edit self, edit shipment: Shipment, lane: Str, now: Moment) {
  if not shipment.is_ready() { return }

  fresh = shipment.on_floor.filter(pallet => pallet.number > shipment.counted)
  if fresh.is_empty() { return }

  shipment.counted = shipment.received
  @batches.retain(batch => now - batch.ready < window)
  @batches.push(Batch {
    shipment: shipment.id,
    lane,
    entered: shipment.entered,
    ready: now,
    pallets: fresh.size,
    kg: fresh.sum(pallet => Int(pallet.kg)),
  })
}

pub fn Traffic.forget(edit self, shipment: Shipment) {
  @batches.retain(batch => batch.shipment != shipment.id or batch.entered != shipment.entered)
}

// Returns, for each wait, how much freight that nobody has heard of yet should be ready by its end.
// Freight that usually gives a day's notice only adds to a wait of more than a day.
pub fn Traffic.expected(self, lane: Str, now: Moment, waits: [Duration]) -> List<Amount> {
  recent = @batches.filter(batch => batch.lane == lane and 0s <= now - batch.ready < window)
  waits.map(wait => {
    var amount = Amount {}
    for batch in recent {
      notice = max(batch.ready - batch.entered, 0s)
      share = max(wait - notice, 0s).float_seconds() / window.float_seconds()
      amount.pallets += share * F64(batch.pallets)
      amount.kg += share * F64(batch.kg)
    }

    amount
  })
}
