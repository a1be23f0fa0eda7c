// Learns how much freight each lane usually gets, to allow for what nobody has announced yet.
import ./calendar { Calendar }
import ./shipment { Shipment }

// An amount of freight. It's fractional because it's an average over what may happen.
pub data Amount { pallets: F64 = 0.0, kg: F64 = 0.0 }

pub fn Amount.of(pallets: F64, kg_each: F64) -> Amount { Amount { pallets, kg: pallets * kg_each } }

pub fn Amount.plus(self, other: Amount) -> Amount {
  Amount { pallets: @pallets + other.pallets, kg: @kg + other.kg }
}

// What's left once so many pallets, of its average weight, are taken.
pub fn Amount.less(self, pallets: F64) -> Amount {
  if @pallets <= max(pallets, 0.0) { return Amount {} }

  left = @pallets - pallets
  Amount { pallets: left, kg: @kg * (left / @pallets) }
}

// Pallets that became ready to load. `entered` is when the dock first heard of their shipment.
pub data Batch {
  shipment: Text,
  lane: Text,
  entered: Moment,
  ready: Moment,
  pallets: Size,
  kg: Int,
}

// Pallets that reached the floor, whether or not they could be loaded.
pub data Delivery { shipment: Text, entered: Moment, came: Moment, pallets: Size }

pub data Traffic { batches: List<Batch> = [], deliveries: List<Delivery> = [] }

// Two whole weeks, so that every weekday counts the same.
const window = 336h

fn is_too_old(moment: Moment, now: Moment) -> Bool { now - moment >= window }

// Counts those of a shipment's pallets that have just become ready to load.
pub fn Traffic.count(edit self, edit shipment: Shipment, lane: Str, now: Moment) {
  if not shipment.is_ready() { return }

  fresh = shipment.on_floor.filter(pallet => pallet.number > shipment.counted)
  if fresh.is_empty() { return }

  shipment.counted = shipment.received
  @batches.retain(batch => not is_too_old(batch.ready, now))
  @batches.push(Batch {
    shipment: shipment.id,
    lane,
    entered: shipment.entered,
    ready: now,
    pallets: fresh.size,
    kg: fresh.sum(pallet => Int(pallet.kg)),
  })
}

pub fn Traffic.count_delivery(edit self, shipment: Shipment, pallets: Size, now: Moment) {
  @deliveries.retain(delivery => not is_too_old(delivery.came, now))
  @deliveries.push(Delivery {
    shipment: shipment.id,
    entered: shipment.entered,
    came: now,
    pallets,
  })
}

pub fn Traffic.forget(edit self, shipment: Shipment) {
  @batches.retain(batch => batch.shipment != shipment.id or batch.entered != shipment.entered)
  @deliveries.retain(one => one.shipment != shipment.id or one.entered != shipment.entered)
}

// Returns, for each wait in open time, how much freight that nobody has heard of yet should be
// ready by its end.
pub fn Traffic.expected(
  self,
  lane: Str,
  calendar: Calendar,
  now: Moment,
  waits: [Duration],
) -> List<Amount> {
  past = @batches.filter(batch => batch.lane == lane).map(batch => Sample {
    entered: batch.entered,
    counted: batch.ready,
    amount: Amount { pallets: F64(batch.pallets), kg: F64(batch.kg) },
  })

  at_usual_rate(past, calendar, now, waits)
}

// Returns, for each wait in open time, how many pallets that nobody has heard of yet should reach
// the floor.
pub fn Traffic.expected_on_floor(
  self,
  calendar: Calendar,
  now: Moment,
  waits: [Duration],
) -> List<F64> {
  past = @deliveries.map(delivery => Sample {
    entered: delivery.entered,
    counted: delivery.came,
    amount: Amount { pallets: F64(delivery.pallets) },
  })

  at_usual_rate(past, calendar, now, waits).map(amount => amount.pallets)
}

// A batch or a delivery: when the dock first heard of it, and when it became ready or came.
data Sample { entered: Moment, counted: Moment, amount: Amount }

// Returns how much each wait should bring, if freight goes on coming as in the last two weeks.
fn at_usual_rate(
  past: [Sample],
  calendar: Calendar,
  now: Moment,
  waits: [Duration],
) -> List<Amount> {
  recent = past.filter(sample => sample.counted <= now and not is_too_old(sample.counted, now))
  notices = recent.map(sample => calendar.open_time(now, now + (sample.counted - sample.entered)))
  open_window = calendar.open_time(now - window, now)
  waits.map(wait => {
    var amount = Amount {}
    for at, sample in recent {
      share = share_within(wait, notices[at], open_window)
      amount.pallets += share * sample.amount.pallets
      amount.kg += share * sample.amount.kg
    }

    amount
  })
}

// Freight that usually gives a day's notice only adds to a wait that ends more than a day from now.
// `notice` is the open time in that day.
fn share_within(wait: Duration, notice: Duration, open_window: Duration) -> F64 {
  // A dock that's been shut for the whole two weeks has no rate to go by.
  if open_window == 0s { return 0.0 }
  max(wait - notice, 0s).float_seconds() / open_window.float_seconds()
}
