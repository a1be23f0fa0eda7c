// Times as the dispatcher types and reads them, in the dock's own time zone.
import time
import zone { LocalTime, Zone }
import ./refusal { Refusal }

pub data WallClock { local_zone: Zone, now: Moment }

// Reads 2027-01-09T14:00, the same with a space, 14:00 for today, or +6h for six hours from now.
pub fn WallClock.parse(self, text: Str) -> Moment {
  moment = if text.strip_prefix("+") is some(rest) {
    length = time.parse_duration(rest) else fail not_a_time(text)
    @now + length
  } else {
    wall = @parse_local(text) else fail not_a_time(text)
    match @local_zone.to_moment(wall) {
      :unique(only) => only
      :ambiguous(earlier, _) => earlier  // The earlier one can't make a deadline look too far off.
      :skipped(_, _) => fail Refusal("the clocks skip {text} here")
    }
  }

  if not is_plausible(time.date(moment)) { fail not_a_time(text) }
  moment.round_down(1m)
}

pub fn parse_date(text: Str) -> time.Date {
  if time.Date.parse(text) is some(date) and is_plausible(date) { return date }
  fail Refusal("write a date as 2027-02-01, not {text}")
}

// A year such as 0227 is a slip, and one past 9999 couldn't be saved.
fn is_plausible(date: time.Date) -> Bool { 2000 <= date.year < 3000 }

fn WallClock.parse_local(self, text: Str) -> LocalTime? {
  match text.split_in(date_separators).list() {
    [day, clock] => LocalTime {
      date: try time.Date.parse(day),
      time: try time.TimeOfDay.parse(clock),
    }
    [clock] => LocalTime {
      date: @local_zone.to_local(@now).date,
      time: try time.TimeOfDay.parse(clock),
    }
    else => none
  }
}

const date_separators = ascii_set("T ")

fn not_a_time(text: Str) -> Refusal {
  Refusal("write a time as 2027-01-09T14:00, as 14:00 for today, or as +6h, not {text}")
}

// The year is shown only if it isn't this one.
pub fn WallClock.show(self, moment: Moment) -> Text {
  is_this_year = @local_zone.to_local(moment).date.year == @local_zone.to_local(@now).date.year
  @local_zone.format(if is_this_year { "%a %-d %b %H:%M" } else { "%a %-d %b %Y %H:%M" }, moment)
}
