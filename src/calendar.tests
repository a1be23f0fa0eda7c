import random
import time
import ./model_hours { Opening, Timetable, random_week, typed_week }
import ./samples { at, border_rule, zone_with }
import ./typed

fn week(text: Str) -> Week { typed.week(text.words().map(word => copy word)) }

fn border_dock(spans: Str, holidays: [Str] = []) -> Calendar {
  var hours = Hours()
  hours.set_dock(week(spans))
  for date in holidays {
    hours.add_holiday(time.Date.parse(date) else panic("it's a date"))
  }

  Calendar(hours, zone_with(border_rule))
}

test "a span includes both of its ends, in local time" {
  calendar = border_dock("Mon-Fri=06:00-20:00")
  (friday, monday) = (at("2027-01-08T20:00:00-06:00"), at("2027-01-11T06:00:00-06:00"))
  expect [calendar.first_chance("L", friday), calendar.last_chance("L", monday)] == [friday, monday]
  expect calendar.first_chance("L", friday + 1m) == monday
  expect calendar.last_chance("L", monday - 1m) == friday
}

test "a holiday has no spans, but the day before can end at its midnight" {
  calendar = border_dock(each("always", "Mon-Sun=00:00-24:00"), ["2027-02-01", "2027-02-02"])
  noon = at("2027-02-01T12:00:00-06:00")
  expect calendar.last_chance("L", noon) == noon - 12h
  expect calendar.first_chance("L", noon) == noon + 36h
}

test "a time that the clocks skip isn't open, and one that they repeat is open twice" {
  forward = at("2027-03-14T03:00:00-05:00")
  expect border_dock("Sun=00:00-02:30").last_chance("L", forward + 5h) == forward - 1m
  expect border_dock("Sun=02:30-05:00").first_chance("L", forward - 5h) == forward

  back = at("2027-11-07T01:00:00-06:00")
  expect border_dock("Sun=01:10-01:20").first_chance("L", back - 39m) == back + 10m
  expect border_dock("Sun=01:10-01:20").last_chance("L", back + 9m) == back - 40m
}

test "open time counts overlaps once, and follows the clock when it changes" {
  saturday = at(each("2027-01-09T12:00:00Z", "2027-03-13T12:00:00Z", "2027-11-06T12:00:00Z"))
  by_day = border_dock("Sun=08:00-12:00 Sun=10:00-14:00 Sun=14:01-15:00")
  expect by_day.open_time(saturday, saturday + 48h) == 6h + 59m
  expect by_day.open_time(saturday + 48h, saturday) == 0m

  by_night = border_dock("Sun=00:00-04:00")
  expect by_night.open_time(saturday, saturday + 48h) == match time.date(saturday).month {
    3 => 3h
    11 => 5h
    else => 4h
  }
}

test "open time is counted over centuries" {
  (from, to) = (at("2000-01-03T06:00:00Z"), at("2999-12-30T06:00:00Z"))  // Both start a Monday.
  expect border_dock("Mon-Sun=00:00-24:00").open_time(from, to) == to - from
  expect border_dock("Mon-Fri=06:00-20:00", ["2027-02-01", "2027-02-06"]).open_time(from, to)
    == 70h * ((to - from) / 168h) - 14h
}

// Some hours and holidays, in the program and in the model, and a time near a change of the clocks.
data Trial { calendar: Calendar, model: Timetable, moment: Moment }

fn random_trial(edit rng: random.Rng) -> Trial {
  // The second changes at midnight, and the third by half an hour.
  rules = [border_rule, "CST5CDT,M3.2.0/0,M11.1.0/1", "<+1030>-10:30<+11>-11,M10.1.0,M4.1.0"]
  local_zone = zone_with(rules[rng.below(3)])
  change = local_zone.next_change(at("2027-01-01T00:00:00Z") + 24h * rng.below(365))
    else panic("the clocks change every year")
  holidays = List.filled_by(rng.below(3), _ => time.date(change + 24h * rng.between(-3, 3)))
  var model = Timetable { holidays, local_zone }
  loop {
    model.dock = random_week(edit rng)
    model.lanes["L"] = random_week(edit rng)
    if model.is_valid() { break }
  }

  var hours = Hours()
  hours.set_dock(week(typed_week(model.dock)))
  hours.set_lane("L", week(typed_week(model.lane("L"))))
  for date in holidays { hours.add_holiday(date) }
  step = if rng.chance(0.5) { 1m } else { 30m }
  Trial {
    calendar: Calendar(hours, local_zone),
    model,
    moment: change + step * rng.between(-150, 150),
  }
}

test "the chances to leave are those that trying every minute finds" (seed: u64) {
  var rng = random.new(seed)
  for _ in 0..5 {
    Trial { calendar, model, moment } = random_trial(edit rng)
    expect calendar.can_leave("L", moment) == model.can_leave("L", moment)
    expect calendar.first_chance("L", moment) == model.first_chance("L", moment)
    expect calendar.last_chance("L", moment) == model.last_chance("L", moment)
  }
}

test "open time is what counting every minute gives" (seed: u64) {
  var rng = random.new(seed)
  Trial { calendar, model, moment } = random_trial(edit rng)
  length = 1m * rng.below(if rng.chance(0.5) { 600 } else { 20_000 })
  expect calendar.open_time(moment, moment + length) == model.open_time(moment, moment + length)
  expect calendar.open_time(moment - length, moment) == model.open_time(moment - length, moment)
}

test "a wait ends, and loading starts, where counting every minute says" (seed: u64) {
  var rng = random.new(seed)
  Trial { calendar, model, moment } = random_trial(edit rng)
  length = 15m * rng.below(9)
  expect calendar.end_of_wait(moment, length) == model.end_of_wait(moment, length)

  load_by = model.load_by(moment, length)
  expect calendar.load_by(moment, length, load_by) == load_by
  if length > 0m {
    expect calendar.load_by(moment, length, load_by + 1m) is none
  }
}
