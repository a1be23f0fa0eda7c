// What's likely to reach the floor, and to become ready to load, over the next 48 open hours.
import ./calendar { Calendar }
import ./deadline { Deadline }
import ./dock { Dock }
import ./freight { Kg }
import ./reliability { Record, chance }
import ./shipment { Shipment }
import ./traffic { Amount }
import ./wall_clock { WallClock }

// Chances are worked out for now, which is tick 0, and for each quarter of an hour of open time
// after it.
pub const tick_length = 15m
pub const tick_count = 4 * 48 + 1

// Pallets that can't be loaded yet. `ready` has the chance that they can be by each tick.
pub data Prospect {
  shipment: Text,
  leave_by: Moment,
  count: Int,
  kg_each: F64,
  is_whole: Bool,
  ready: List<F64>,
}

pub type Forecast {
  pub readonly now: Moment,
  pub readonly calendar: Calendar,
  times: List<Moment>,
  // How many more pallets are expected to have reached the floor by each tick.
  pub readonly arrivals: List<F64>,
  // These go by lane.
  pub readonly prospects: Map<Text, List<Prospect>> = Map(),
  // For each lane and tick, the freight to expect that nobody has announced yet.
  pub readonly unannounced: Map<Text, List<Amount>> = Map(),
}
  claim are_tick_times(@times, @calendar, @now)

spec fn are_tick_times(times: [Moment], calendar: Calendar, now: Moment) -> Bool {
  every tick in 1..times.size {
    times[tick] >= now + tick_length and calendar.is_dock_open(times[tick])
  }
}

pub fn Forecast.time_of(self, tick: Size) -> Moment { @times[tick] }

fn tick_times(calendar: Calendar, now: Moment) -> List<Moment> {
  claim are_tick_times(result, calendar, now)

  var times: List<Moment> = [now]
  for tick in 1..tick_count {
    times.push(calendar.end_of_wait(times[tick - 1], tick_length))
  }

  times
}

pub fn Forecast.new(dock: Dock, clock: WallClock) -> Forecast {
  claim if succeeds {
    result.now == clock.now and identical(result.calendar, dock.calendar(clock))
  }

  now = clock.now
  calendar = dock.calendar(clock)
  records = dock.records(now)
  var forecast = Forecast {
    now,
    calendar,
    times: tick_times(calendar, now),
    arrivals: List.filled(tick_count, 0.0),
  }

  for shipment in dock.shipments {
    if shipment.is_all_ready() { continue }

    record = records.get(shipment.shipper) else panic("every shipment's shipper has a record")
    forecast.add(shipment, Deadline(shipment, dock, calendar), record)
  }

  waits = List.filled_by(tick_count, tick => tick_length * tick)
  for lane in dock.lanes {
    forecast.unannounced[lane.name] = dock.traffic.expected(lane.name, calendar, now, waits)
  }

  // What's ready has reached the floor too, which matters in a file from before deliveries were
  // kept.
  ready = forecast.unannounced.values()
  for tick, pallets in dock.traffic.expected_on_floor(calendar, now, waits) {
    forecast.arrivals[tick] += max(pallets, ready.sum(amounts => amounts[tick].pallets))
  }

  forecast
}

fn Forecast.add(edit self, shipment: Shipment, deadline: Deadline, record: Record) {
  // Paperwork for freight that isn't here yet is timed from when the freight should be.
  paperwork_start = shipment.stuck_since else max(shipment.awaited?.eta else @now, @now)
  cleared = if shipment.is_cleared {
    List.filled(tick_count, 1.0)
  } else {
    @chances(record.paperwork, paperwork_start)
  }

  here = shipment.on_floor.map(pallet => pallet.kg)
  if not shipment.is_cleared and not (shipment.is_indivisible and shipment.awaited is not none) {
    @add_prospect(deadline, shipment, here, cleared)
  }

  awaited = shipment.awaited else return

  // Past delays run from the first time missed, so a new time already allows for part of each.
  outcomes = record.arrivals.map(outcome => outcome.shortened(awaited.postponement()))
  arrived = @chances(outcomes, awaited.eta)
  for tick, share in arrived { @arrivals[tick] += share * F64(awaited.weights.size) }
  weights = if shipment.is_indivisible { here + awaited.weights } else { awaited.weights }
  @add_prospect(
    deadline,
    shipment,
    weights,
    List.filled_by(tick_count, tick => arrived[tick] * cleared[tick]),
  )
}

fn Forecast.chances(self, outcomes: [reliability.Outcome], start: Moment) -> List<F64> {
  List.filled_by(tick_count, tick => chance(outcomes, @now - start, @time_of(tick) - start))
}

fn Forecast.add_prospect(
  edit self,
  deadline: Deadline,
  shipment: Shipment,
  weights: [Kg],
  ready: [F64],
) {
  if weights.is_empty() { return }

  @prospects.get_or_insert(deadline.route.lane, []).push(Prospect {
    shipment: shipment.id,
    leave_by: deadline.leave_by,
    count: weights.size,
    kg_each: F64(weights.sum(kg => Int(kg))) / F64(weights.size),
    is_whole: shipment.is_indivisible,
    ready: copy ready,
  })
}

// When each shipment on the lane that isn't all ready yet has to leave.
pub fn Forecast.deadlines(self, lane: Str) -> List<Moment> {
  prospects = @prospects.get(lane) else return []
  prospects.map(prospect => prospect.leave_by)
}
