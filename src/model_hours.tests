// The model's opening hours, which are worked out a minute at a time.
import time

// Monday is day 1, and the times are minutes after midnight.
pub data Opening { first_day: Int, last_day: Int, from: Int, to: Int }

// With no openings, it's always open.
pub fn typed_week(week: [Opening]) -> Text {
  if week.is_empty() { return "always" }

  names = ["", "Mon", "Tue", "Wed", "Thu", "Fri", "Sat", "Sun"]
  spans = week.map(one => {
    until: Text = if one.last_day == one.first_day { "" } else { "-{names[one.last_day]}" }
    "{names[one.first_day]}{until}={typed_minutes(one.from)}-{typed_minutes(one.to)}"
  })

  spans.join(" ")
}

fn typed_minutes(minutes: Int) -> Text {
  "{(minutes / 60).zero_pad(2)}:{(minutes % 60).zero_pad(2)}"
}

pub data Timetable {
  dock: List<Opening> = [],
  lanes: Map<Text, List<Opening>> = Map(),
  holidays: List<time.Date> = [],
}

// `shown` is what the clock shows, as if that were UTC.
fn includes(week: [Opening], shown: Moment) -> Bool {
  midnight = shown.round_down(24h)
  [midnight, midnight - 24h].any(start => {
    weekday = time.date(start).weekday()
    minutes = (shown - start) / 1m
    if week.is_empty() { return minutes <= 24 * 60 }
    week.any(one => one.first_day <= weekday <= one.last_day and one.from <= minutes <= one.to)
  })
}

pub fn Timetable.is_valid(self) -> Bool {
  (@lanes.values() + [@dock]).all(week => {
    week.all(one => one.first_day <= one.last_day and one.from < one.to)
      and any at in 0..7 * 24 * 60 {
        shown = Moment.epoch() + 1m * at
        includes(week, shown) and includes(@dock, shown)
      }
  })
}
