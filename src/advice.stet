// Decides whether one load should leave now or wait for more.
import ./calendar { Calendar }
import ./dock { Percent, Settings }
import ./forecast { Forecast, tick_count, tick_length }
import ./freight { Trailer }
import ./lot { Lot }
import ./moves { Moves }
import ./stowage { Load }
import ./supply { Hope, Supply }

pub type Advice = send(Reason) | hold(Hold)

// Why a load should leave now. Each Text is a shipment's id.
pub type Reason =
  | late(Text)            // It's on this load, and already late.
  | deadline(Text)        // It's on this load, and can't wait.
  | trailers_short(Text)  // It's urgent or late, has no trailer, and would fit this one.
  | full
  | nothing_coming
  | too_little_coming
  | crowded

pub data Hold {
  // The trailer has to have left by then.
  latest: Moment,
  limit: Limit,
  look_again: Moment,
  purpose: Purpose,
}

// A load waits for freight that's worth it, or else because it's under this least load.
pub type Purpose = freight(Outlook) | least_load(Percent)

// The wait that pays best, and what it's expected to bring.
pub data Outlook { tick: Size, extra_pallets: F64, hopes: List<Hope>, unannounced_pallets: F64 }

// What sets a held load's latest departure.
pub type Limit = shipment(Text) | floor

// `departure` is a held load's latest departure, and any other's first chance to leave.
pub data Trip { load: Load, advice: Advice, departure: Moment }

pub fn Trip.new(load: Load, given: Advice, forecast: Forecast) -> Trip {
  departure = match given {
    :send(_) => forecast.calendar.first_chance(load.lane(), forecast.now)
    :hold(hold) => hold.latest
  }

  Trip { load, advice: given, departure }
}

// Waiting is weighed in points, where a point is one percent of a trailer's capacity.
const points_to_hold_at_all = 3.0

// These are for a full trailer. A part load pays its share, so the emptier it is, the longer it
// waits.
const points_per_hour = 1.5
const points_for_all_the_slack = 20.0

// Above this share of the floor, freight that stays starts to get in the way. On a full floor,
// keeping a pallet costs as much as adding one to the trailer gains.
const comfortable_floor = 0.7

pub data Situation {
  settings: Settings,
  forecast: read Forecast,
  supply: Supply,
  // The cleared freight that has no trailer.
  left: List<Lot>,
  moves: Moves,
}

// True if waiting until `latest` makes none of the load late, and keeps the trailer from no freight
// that's urgent or late.
pub spec fn is_safe_to_hold(load: Load, latest: Moment, left: [Lot]) -> Bool {
  load.lots.all(lot => latest <= lot.leave_by)
    and left.all(
      lot => lot.urgency is :ordinary
        or lot.pallets.size > load.trailer.positions
        or lot.kg > load.trailer.max_kg
    )
}

pub spec fn leaves_time_to_load(
  hold: Hold,
  calendar: Calendar,
  now: Moment,
  settings: Settings,
) -> Bool {
  calendar.load_by(hold.latest, settings.loading, now) is some(load_by)
    and now < hold.look_again <= load_by
    and calendar.is_dock_open(hold.look_again)
}

// This is kept apart from `moves.is_thin_on`, so that a slip there can't change the claims too.
pub spec fn uses_less_than(percent: Int, load: Load) -> Bool {
  load.positions * 100 < load.trailer.positions * percent
    and load.kg * 100 < load.trailer.max_kg * percent
}

// Only a thin load is held for the least load. Unless it has moved to a smaller trailer, a thin
// load is sent only because of time, trailers or the floor.
pub spec fn follows_least_load(
  given: Advice,
  load: Load,
  settings: Settings,
  moves: Moves,
) -> Bool {
  match given {
    :hold(hold) => if hold.purpose is :least_load(percent) {
      percent == settings.least_load and uses_less_than(percent, load)
    }
    :send(reason) => if uses_less_than(settings.least_load, load) and not moves.has_moved(load) {
      reason is :late(_) | :deadline(_) | :trailers_short(_) | :crowded
    }
  }
}

// `floor_pallets` is what will be on the floor if this load stays.
pub fn advise(load: Load, situation: Situation, floor_pallets: Int) -> Advice {
  require not load.lots.is_empty()
  claim if result is :hold(hold) {
    is_safe_to_hold(load, hold.latest, situation.left) and hold.latest > situation.forecast.now
  }

  claim if result is :hold(hold) {
    situation.forecast.calendar.can_leave(load.lane(), hold.latest)
  }

  // The harm itself: freight that leaves at the latest departure still reaches its stop when it's
  // due.
  claim if result is :hold(hold) {
    every lot in load.lots { hold.latest + lot.route.transit <= lot.shipment.due }
  }

  // A dispatcher who plans again when told to still has time to load before the latest departure.
  claim if result is :hold(hold) {
    leaves_time_to_load(
      hold, situation.forecast.calendar, situation.forecast.now, situation.settings,
    )
  }

  claim follows_least_load(result, load, situation.settings, situation.moves)

  if reason_to_send(load, situation) is some(reason) { return :send(reason) }

  tightest = most_pressing(load)
  var deadline = tightest.leave_by, limit = Limit.shipment(tightest.shipment.id)
  if last_time_with_room(situation, floor_pallets) is some(moment) and moment < deadline {
    deadline = moment
    limit = :floor
  }

  forecast = situation.forecast
  latest = forecast.calendar.last_chance(load.lane(), deadline)
  if latest <= forecast.now { return :send(:crowded) }

  (tick, purpose) = choose_wait(load, situation, latest, floor_pallets) else return :send(:crowded)
  :hold(Hold { latest, limit, look_again: time_to_look_again(load, situation, tick), purpose })
}

// Returns the wait that pays best. If none pays, a thin load takes the longest.
fn choose_wait(
  load: Load,
  situation: Situation,
  latest: Moment,
  floor_pallets: Int,
) -> (Size, Purpose)? {
  claim if result is some((tick, _)) { ticks_until(situation, latest).has(tick) }

  supply = situation.supply
  if best_wait(load, situation, latest, floor_pallets) is some(tick) {
    outlook = Outlook {
      tick,
      extra_pallets: supply.gain(load, tick).pallets,
      hopes: supply.hopes(load, tick),
      unannounced_pallets: supply.usual_traffic(load, tick).pallets,
    }

    return (tick, :freight(outlook))
  }

  least_load = situation.settings.least_load
  if situation.moves.thinness(load, least_load) is not :thin { return none }
  (try ticks_until(situation, latest).last(), :least_load(least_load))
}

// Freight that becomes ready during the wait may have to leave before it ends.
fn time_to_look_again(load: Load, situation: Situation, tick: Size) -> Moment {
  claim result == situation.forecast.time_of(tick)
    or (situation.forecast.now < result < situation.forecast.time_of(tick)
      and situation.forecast.calendar.is_dock_open(result))

  forecast = situation.forecast
  var soonest = forecast.time_of(tick)
  for leave_by in forecast.deadlines(load.lane()) {
    load_by =
      forecast.calendar.load_by(leave_by, situation.settings.loading, forecast.now) else continue
    if forecast.now < load_by < soonest { soonest = load_by }
  }

  soonest
}

// Returns why the load should leave however much room the floor has, if it should.
pub fn reason_to_send(load: Load, situation: Situation) -> Reason? {
  require not load.lots.is_empty()
  claim if result is none {
    situation.left.all(lot => not is_stranded_beside(lot, load.trailer))
  }

  claim if result is some(reason) {
    follows_least_load(:send(reason), load, situation.settings, situation.moves)
  }

  now = situation.forecast.now
  tightest = most_pressing(load)
  if tightest.leave_by < now { return :late(tightest.shipment.id) }

  thinness = situation.moves.thinness(load, situation.settings.least_load)
  if thinness is :crowded_out { return :crowded }
  if load.positions == load.trailer.positions or load.kg == load.trailer.max_kg { return :full }

  ticks = ticks_until(situation, tightest.leave_by)
  if ticks.is_empty() { return :deadline(tightest.shipment.id) }

  if situation.left.first_where(lot => is_stranded_beside(lot, load.trailer)) is some(stranded) {
    return :trailers_short(stranded.shipment.id)
  }

  if thinness is :thin { return none }
  if best_wait(load, situation, tightest.leave_by, none) is not none { return none }

  last_tick = ticks[ticks.size - 1]
  is_any_coming = not situation.supply.hopes(load, last_tick).is_empty()
    or situation.supply.gain(load, last_tick).pallets >= 1.0
  if is_any_coming { :too_little_coming } else { :nothing_coming }
}

fn is_stranded_beside(lot: Lot, trailer: Trailer) -> Bool {
  lot.urgency is not :ordinary and trailer.holds(lot.pallets.size, lot.kg)
}

fn most_pressing(load: Load) -> Lot {
  require not load.lots.is_empty()
  claim every lot in load.lots { result.leave_by <= lot.leave_by }

  load.lots.min_by(lot => lot.leave_by) else panic("the load isn't empty")
}

// Returns none if the floor isn't expected to overflow.
fn last_time_with_room(situation: Situation, floor_pallets: Int) -> Moment? {
  room = F64(situation.settings.floor_positions - floor_pallets)
  overflow = try situation.forecast.arrivals.find_where(arrived => arrived > room)
  if overflow == 0 { situation.forecast.now } else { situation.forecast.time_of(overflow - 1) }
}

// The waits that still leave time to load the trailer by `latest`.
fn ticks_until(situation: Situation, latest: Moment) -> List<Size> {
  claim every tick in result {
    tick > 0
      and situation.forecast.calendar.load_by(
        latest, situation.settings.loading, situation.forecast.now,
      ) is some(load_by)
      and situation.forecast.time_of(tick) <= load_by
  }

  forecast = situation.forecast
  load_by =
    forecast.calendar.load_by(latest, situation.settings.loading, forecast.now) else return []
  var ticks = List<Size>()
  for tick in 1..tick_count {
    if forecast.time_of(tick) > load_by { break }
    ticks.push(tick)
  }

  ticks
}

// Returns the wait whose gain most exceeds its cost, if any does. With no `floor_pallets`, crowding
// is left out.
fn best_wait(load: Load, situation: Situation, latest: Moment, floor_pallets: Int?) -> Size? {
  claim if result is some(tick) { ticks_until(situation, latest).has(tick) }

  forecast = situation.forecast
  slack = forecast.calendar.open_time(forecast.now, most_pressing(load).leave_by)
  var best: Size? = none, best_points = 0.0
  for tick in ticks_until(situation, latest) {
    wait = tick_length * tick
    var points = gain_points(load, situation.supply, tick) - delay_points(load, wait, slack)
    if floor_pallets is some(pallets) {
      points -= crowding_points(
        load,
        (F64(pallets) + forecast.arrivals[tick]) / F64(situation.settings.floor_positions),
      )
    }

    if points > best_points {
      best = tick
      best_points = points
    }
  }

  best
}

// Extra freight uses positions and weight, and counts by whichever it uses more of.
fn gain_points(load: Load, supply: Supply, tick: Size) -> F64 {
  gain = supply.gain(load, tick)
  100.0 * max(gain.pallets / F64(load.trailer.positions), gain.kg / F64(load.trailer.max_kg))
}

// Open time is charged for itself, and again for the part of the slack that it uses up, since slack
// is what absorbs a slow border crossing.
fn delay_points(load: Load, wait: Duration, slack: Duration) -> F64 {
  when_full = points_per_hour * wait.float_seconds() / 3600.0
    + points_for_all_the_slack * wait.float_seconds() / slack.float_seconds()
  points_to_hold_at_all + when_full * share_of_positions(load)
}

fn crowding_points(load: Load, floor_share: F64) -> F64 {
  crowding = max(floor_share - comfortable_floor, 0.0) / (1.0 - comfortable_floor)
  100.0 * crowding * share_of_positions(load)
}

fn share_of_positions(load: Load) -> F64 { F64(load.positions) / F64(load.trailer.positions) }
