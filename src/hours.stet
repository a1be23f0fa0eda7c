// When the dock and the lanes' crossings are open, by what the clock shows. A `minute` here is
// counted on that clock from the start of 1970, and so is a `day`.
import json { Json }
import time { Date, DayNumber }
import ./refusal { Refusal }

pub const minutes_per_day = 24 * 60
pub const minutes_per_week = 7 * minutes_per_day

// Monday is 0.
pub type Weekday = Int where 0 <= it <= 6

// Minutes after midnight, up to 24:00.
pub type DayTime = Int where 0 <= it <= minutes_per_day

// It includes both of its ends, on each of its days.
pub data Span {
  as_typed: Text,
  first_day: Weekday,
  last_day: Weekday,
  opens: DayTime,
  closes: DayTime,
} where first_day <= last_day and opens < closes

// With no spans, it's always open.
pub data Week { spans: List<Span> = [] }

pub fn Week.is_always(self) -> Bool { @spans.is_empty() }

// True if one span has all of that day's times from `from` to `to`.
fn Week.covers(self, day: Int, from: Int, to: Int) -> Bool {
  weekday = (day.floor_mod(7) + 3) % 7  // 1970 began on a Thursday.
  @is_always() or @spans.any(span => {
    span.first_day <= weekday <= span.last_day and span.opens <= from and to <= span.closes
  })
}

// True if `has(day, time_of_day)` is, for this minute. Midnight is also 24:00 of the day before.
fn is_in(minute: Int, has: fn(Int, Int) -> Bool) -> Bool {
  (day, time_of_day) = (minute.floor_div(minutes_per_day), minute.floor_mod(minutes_per_day))
  has(day, time_of_day) or (time_of_day == 0 and has(day - 1, minutes_per_day))
}

fn Week.is_open(self, minute: Int) -> Bool { is_in(minute, (day, at) => @covers(day, at, at)) }

// The next time of day at which a span opens on any day, or else the end of the day.
fn Week.next_opening(self, time_of_day: Int) -> Int {
  claim result <= minutes_per_day and (time_of_day < result or result == minutes_per_day)
  claim every span in @spans { not time_of_day < span.opens < result }

  var next = minutes_per_day
  for span in @spans {
    if time_of_day < span.opens < next { next = span.opens }
  }

  next
}

// The previous time of day at which a span closes on any day, or else the start of the day.
fn Week.previous_closing(self, time_of_day: Int) -> Int {
  claim result >= 0 and (result < time_of_day or result == 0)
  claim every span in @spans { not result < span.closes < time_of_day }

  var previous = 0
  for span in @spans {
    if previous < span.closes < time_of_day { previous = span.closes }
  }

  previous
}

// For each minute of 1970's first week, and for its end, how many minutes it's been open by then.
pub fn Week.running_totals(self) -> List<Int> {
  var totals: List<Int> = [0]
  for minute in 0..minutes_per_week {
    (day, time_of_day) = (minute / minutes_per_day, minute % minutes_per_day)
    totals.push(totals[minute] + if @covers(day, time_of_day, time_of_day + 1) { 1 } else { 0 })
  }

  totals
}

fn Week.meets(self, other: Week) -> Bool {
  any minute in 0..minutes_per_week { @is_open(minute) and other.is_open(minute) }
}

pub type Hours {
  pub readonly dock: Week = Week {},
  // When trailers may leave for each lane's crossing.
  lanes: Map<Text, Week> = Map(),
  // The dock has no spans on these dates.
  pub readonly holidays: Set<Date> = Set(),
}
  // Without this, a search for a time to leave would never end. A saved dock is tested for it as
  // it's read.
  claim every _, week in @lanes { week.meets(@dock) }

pub Hours is Json

pub fn Hours.new() -> Hours { Hours {} }

pub fn Hours.lane(self, name: Str) -> Week { @lanes.get(name) else Week {} }

pub fn Hours.set_dock(edit self, week: Week) {
  for name, lane_week in @lanes {
    if not lane_week.meets(week) { fail never_open(name) }
  }

  @dock = week
}

pub fn Hours.set_lane(edit self, name: Str, week: Week) {
  if not week.meets(@dock) { fail never_open(name) }
  @lanes[name] = week
}

fn never_open(lane: Str) -> Refusal {
  Refusal("lane {lane} and the dock would never be open at the same time")
}

pub fn Hours.add_holiday(edit self, date: Date) { @holidays.add(date) }

pub fn Hours.remove_holiday(edit self, date: Date) {
  if not @holidays.swap_remove(date) { fail Refusal("{date} isn't a holiday") }
}

pub fn Hours.dock_never_shuts(self) -> Bool { @dock.is_always() and @holidays.is_empty() }

fn Hours.is_holiday(self, day: Int) -> Bool {
  DayNumber.of(day) is some(number) and @holidays.has(Date.from_day_number(number))
}

// True if the dock is open, and so is a lane with this week.
pub fn Hours.are_open(self, lane: Week, minute: Int) -> Bool {
  lane.is_open(minute)
    and is_in(minute, (day, at) => @dock.covers(day, at, at) and not @is_holiday(day))
}

// If the dock or the lane is shut, it stays shut for at least this long.
pub fn Hours.minutes_to_opening(self, lane: Week, minute: Int) -> Int {
  claim 0 < result <= minutes_per_day
  claim every later: Int {
    if minute <= later < minute + result and @are_open(lane, later) { @are_open(lane, minute) }
  }

  time_of_day = minute.floor_mod(minutes_per_day)
  min(@dock.next_opening(time_of_day), lane.next_opening(time_of_day)) - time_of_day
}

// If the dock or the lane is shut, it was last open at least this long ago.
pub fn Hours.minutes_since_closing(self, lane: Week, minute: Int) -> Int {
  claim 0 < result <= minutes_per_day
  claim every earlier: Int {
    if minute - result < earlier <= minute and @are_open(lane, earlier) { @are_open(lane, minute) }
  }

  time_of_day = minute.floor_mod(minutes_per_day)
  if time_of_day == 0 { return 1 }
  time_of_day - max(@dock.previous_closing(time_of_day), lane.previous_closing(time_of_day))
}
