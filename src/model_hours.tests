// The model's opening hours, which are worked out a minute at a time.
import random { Rng }
import time
import zone { Zone }

// Monday is day 1, and the times are minutes after midnight.
pub data Opening { first_day: Int, last_day: Int, from: Int, to: Int }

// With no openings, it's always open.
pub fn typed_week(week: [Opening]) -> Text {
  if week.is_empty() { return "always" }

  names = ["", "Mon", "Tue", "Wed", "Thu", "Fri", "Sat", "Sun"]
  spans = week.map(one => {
    until: Text = if one.last_day == one.first_day { "" } else { "-{names[one.last_day]}" }
    "{names[one.first_day]}{until}={typed_minutes(one.from)}-{typed_minutes(one.to)}"
  })

  spans.join(" ")
}

fn typed_minutes(minutes: Int) -> Text {
  "{(minutes / 60).zero_pad(2)}:{(minutes % 60).zero_pad(2)}"
}

// These suit a change of the clocks at night, and a shift that starts on Friday at 08:00.
pub fn random_week(edit rng: Rng) -> List<Opening> {
  days = [(1, 7), (1, 7), (1, 5), (1, 5), (5, 6), (6, 7), (7, 7)]
  starts = [0, 90, 135, 6 * 60, 8 * 60, 8 * 60 + 10, 13 * 60]
  ends = [90, 120, 150, 8 * 60, 13 * 60, 16 * 60, 20 * 60, 24 * 60, 24 * 60]
  List.filled_by(rng.below(4), _ => {
    (first_day, last_day) = days[rng.below(7)]
    Opening { first_day, last_day, from: starts[rng.below(7)], to: ends[rng.below(9)] }
  })
}

pub data Timetable {
  dock: List<Opening> = [],
  lanes: Map<Text, List<Opening>> = Map(),
  holidays: List<time.Date> = [],
  local_zone: Zone = Zone.new_utc(),
}

// True if a span has all of the `length` from `shown`, which is what the clock shows, as if in UTC.
fn includes(week: [Opening], holidays: [time.Date], shown: Moment, length: Duration = 0m) -> Bool {
  midnight = shown.round_down(24h)
  [midnight, midnight - 24h].any(start => {
    (from, to) = ((shown - start) / 1m, (shown + length - start) / 1m)
    if to > 24 * 60 { return false }

    date = time.date(start)
    not holidays.has(date)
      and (week.is_empty() or week.any(one => {
        one.first_day <= date.weekday() <= one.last_day and one.from <= from and to <= one.to
      }))
  })
}

pub fn Timetable.is_valid(self) -> Bool {
  (@lanes.values() + [@dock]).all(week => {
    week.all(one => one.first_day <= one.last_day and one.from < one.to)
      and any at in 0..7 * 24 * 60 {
        shown = Moment.epoch() + 1m * at
        includes(week, [], shown) and includes(@dock, [], shown)
      }
  })
}

pub fn Timetable.lane(self, name: Str) -> List<Opening> { @lanes.get(name) else [] }

fn Timetable.shown(self, moment: Moment) -> Moment {
  moment + 1s * @local_zone.offset_at(moment).seconds
}

pub fn Timetable.is_open(self, moment: Moment) -> Bool {
  includes(@dock, @holidays, @shown(moment))
}

pub fn Timetable.can_leave(self, lane: Str, moment: Moment) -> Bool {
  @is_open(moment) and includes(@lane(lane), [], @shown(moment))
}

pub fn Timetable.first_chance(self, lane: Str, from: Moment) -> Moment {
  var moment = from
  while not @can_leave(lane, moment) { moment += 1m }
  moment
}

pub fn Timetable.last_chance(self, lane: Str, until: Moment) -> Moment {
  var moment = until
  while not @can_leave(lane, moment) { moment -= 1m }
  moment
}

pub fn Timetable.open_time(self, from: Moment, to: Moment) -> Duration {
  var moment = from, open = 0m
  while moment < to {
    if includes(@dock, @holidays, @shown(moment), 1m) { open += 1m }
    moment += 1m
  }

  open
}

pub fn Timetable.load_by(self, departure: Moment, loading: Duration) -> Moment {
  var moment = departure, open = 0m
  while open < loading or not @is_open(moment) {
    open += @open_time(moment - 1m, moment)
    moment -= 1m
  }

  moment
}

pub fn Timetable.end_of_wait(self, from: Moment, length: Duration) -> Moment {
  var moment = from, open = 0m
  while open < length or not @is_open(moment) {
    open += @open_time(moment, moment + 1m)
    moment += 1m
  }

  moment
}
