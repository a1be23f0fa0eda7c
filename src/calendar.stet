// When a trailer can leave, and how long the dock is open, as real times. A `minute` here is
// counted from the start of 1970 in UTC.
import zone { Zone }
import ./hours { Hours, Week, minutes_per_day, minutes_per_week }

pub type Calendar {
  hours: Hours,
  local_zone: Zone,
  // With these, whole weeks are counted at once, since a due time may be centuries away.
  week_totals: Frozen<List<Int>>,
}

pub fn Calendar.new(hours: Hours, local_zone: Zone) -> Calendar {
  Calendar { hours, local_zone, week_totals: Frozen.of(hours.dock.running_totals()) }
}

fn minute_of(moment: Moment) -> Int { moment.seconds().floor_div(60) }

fn start_of(minute: Int) -> Moment { Moment.from_seconds(60 * minute) }

// The minute that the clock shows then.
fn Calendar.shown(self, minute: Int) -> Int {
  minute + @local_zone.offset_at(start_of(minute)).seconds.floor_div(60)
}

// True if the clocks don't change from one minute until a later one.
fn Calendar.is_steady(self, from: Int, to: Int) -> Bool {
  change = @local_zone.next_change(start_of(from)) else return true
  change > start_of(to)
}

// True if the dock is open, and so is a lane with this week.
fn Calendar.are_open(self, lane: Week, minute: Int) -> Bool {
  @hours.are_open(lane, @shown(minute))
}

fn Calendar.first_open(self, lane: Week, from: Moment) -> Moment {
  claim result >= from and @are_open(lane, minute_of(result))
  claim every moment: Moment {
    if from <= moment < result { not @are_open(lane, minute_of(moment)) }
  }

  var minute = minute_of(from)
  while not @are_open(lane, minute) {
    // A jump passes over no open minute, since it stops at each opening and the clocks don't
    // change.
    invariant minute >= minute_of(from)
    invariant every tried in minute_of(from)..minute { not @are_open(lane, tried) }

    next = minute + @hours.minutes_to_opening(lane, @shown(minute))
    minute = if @is_steady(minute, next) { next } else { minute + 1 }
  }

  max(start_of(minute), from)
}

fn Calendar.last_open(self, lane: Week, until: Moment) -> Moment {
  claim result <= until and @are_open(lane, minute_of(result))
  claim if @are_open(lane, minute_of(until)) { result == until }
  claim every moment: Moment {
    if moment <= until and moment - result >= 1m { not @are_open(lane, minute_of(moment)) }
  }

  var minute = minute_of(until)
  if @are_open(lane, minute) { return until }

  while not @are_open(lane, minute) {
    previous = minute - @hours.minutes_since_closing(lane, @shown(minute))
    minute = if @is_steady(previous, minute) { previous } else { minute - 1 }
  }

  start_of(minute)
}

pub fn Calendar.is_dock_open(self, moment: Moment) -> Bool { @are_open(Week {}, minute_of(moment)) }

pub fn Calendar.can_leave(self, lane: Str, moment: Moment) -> Bool {
  @are_open(@hours.lane(lane), minute_of(moment))
}

// True if nothing that's been entered limits this lane. Its times then go just by the clock.
spec fn Calendar.has_no_hours(self, lane: Str) -> Bool {
  @hours.dock_never_shuts() and @hours.lane(lane).is_always()
}

// The first time at which a trailer can leave on this lane, which may be `from` itself.
pub fn Calendar.first_chance(self, lane: Str, from: Moment) -> Moment {
  claim result >= from and @can_leave(lane, result)
  claim if @has_no_hours(lane) { result == from }
  claim every moment: Moment {
    if from <= moment < result { not @can_leave(lane, moment) }
  }

  @first_open(@hours.lane(lane), from)
}

// The last minute at which a trailer can leave on this lane, which may be `until` itself.
pub fn Calendar.last_chance(self, lane: Str, until: Moment) -> Moment {
  claim result <= until and @can_leave(lane, result)
  claim if @has_no_hours(lane) or @can_leave(lane, until) { result == until }
  claim every moment: Moment {
    if moment <= until and moment - result >= 1m { not @can_leave(lane, moment) }
  }

  @last_open(@hours.lane(lane), until)
}

// How long the dock is open from one time until another, which is none if that's no later.
pub fn Calendar.open_time(self, from: Moment, to: Moment) -> Duration {
  claim if to <= from { result == 0s } else if @hours.dock_never_shuts() { result == to - from }

  if to <= from { return 0s }
  if @hours.dock_never_shuts() { return to - from }

  var minute = minute_of(from), open = 0
  while minute < minute_of(to) {
    change = @local_zone.next_change(start_of(minute)) else to
    length = min(minute_of(change.round_up(1m)), minute_of(to)) - minute
    open += @open_minutes(@shown(minute), @shown(minute) + length)
    minute += length
  }

  1m * open
}

// How many minutes the dock is open while the clock runs from showing one minute to another.
fn Calendar.open_minutes(self, from: Int, to: Int) -> Int {
  var open = @total_by(to) - @total_by(from)
  for date in @hours.holidays {
    midnight = date.day_number() * minutes_per_day
    (start, end) = (max(from, midnight), min(to, midnight + minutes_per_day))
    if start < end { open -= @total_by(end) - @total_by(start) }
  }

  open
}

fn Calendar.total_by(self, shown: Int) -> Int {
  shown.floor_div(minutes_per_week) * @week_totals[minutes_per_week]
    + @week_totals[shown.floor_mod(minutes_per_week)]
}

// The first time at which the dock is open, and has been for this long in all since `from`.
pub fn Calendar.end_of_wait(self, from: Moment, length: Duration) -> Moment {
  claim result >= from + length and @is_dock_open(result)
  claim if @hours.dock_never_shuts() { result == from + length }

  var moment = from + length
  loop {
    moment = @first_open(Week {}, moment)
    missing = length - @open_time(from, moment)
    if missing <= 0s { return moment }
    moment += missing
  }
}

// The last time at which the dock is open, and will be for as long as `loading` takes before
// `departure`. Returns none if there's less open time than that from `now`.
pub fn Calendar.load_by(self, departure: Moment, loading: Duration, now: Moment) -> Moment? {
  require loading >= 0s
  claim if result is some(start) {
    start <= departure - loading
      and @is_dock_open(start)
      and @open_time(start, departure) >= loading
  }

  claim if @hours.dock_never_shuts() and departure - now >= loading {
    result == departure - loading
  }

  if @open_time(now, departure) < loading { return none }

  var moment = departure - loading
  loop {
    moment = @last_open(Week {}, moment)
    missing = loading - @open_time(moment, departure)
    if missing <= 0s { return moment }
    moment -= missing
  }
}
