// Reads a printed plan back, and checks it against the model.
import zone
import ./model { Model, Pick, Rig, Stock }

pub data Hold { latest: Moment, look_again: Moment }
pub data Row { pick: Pick, stop: Text, pallets: Int, kg: Int, late_by: Text? }

// `hold` is none if it's to be sent, and `send_at` is none too if that's now. `reason` has the
// lines between the heading and the list.
pub data Load {
  trailer: Text,
  lane: Text,
  pallets: Int,
  kg: Int,
  hold: Hold?,
  send_at: Moment? = none,
  reason: List<Text>,
  rows: List<Row>,
}

fn Load.departure(self, now: Moment) -> Moment { @hold?.latest else @send_at else now }

// `left` has the pallets and the kg that need another trailer, by shipment. `not_ready` has the
// lines under "Can't be loaded yet:", with one space between words.
pub data Plan {
  loads: List<Load> = [],
  left: Map<Text, (Int, Int)> = Map(),
  not_ready: List<Text> = [],
  idle: List<Text> = [],
}

fn number(text: Str) -> Int {
  text.replace(",", "").to_int() else panic("{text} isn't a number")
}

fn moment(day: Str, month: Str, clock: Str) -> Moment {
  zone.parse("%Y %-d %b %R %Z", "2027 {day} {month} {clock[..5]} UTC")?.moment()
    else panic("no time: {clock}")
}

pub fn shown_time(at: Moment) -> Text { zone.format("%a %-d %b %H:%M", at) }

pub fn shown_length(length: Duration) -> Text {
  (hours, minutes) = (length / 1h, length / 1m % 60)
  if hours == 0 { "{minutes}m" } else if minutes == 0 { "{hours}h" } else { "{hours}h{minutes}m" }
}

// Reads 1-4,7.
pub fn pallet_numbers(ranges: Str) -> List<Int> {
  var numbers = List<Int>()
  for range in ranges.split(',') {
    (low, high) = range.cut('-')
    for one in number(low)..=number(high else low) { numbers.push(one) }
  }

  numbers
}

pub fn read_plan(printed: Str) -> Plan {
  var plan = Plan {}
  for section in printed.split_text("\n\n") {
    lines = section.lines().map(line => line.words().list())
    match lines[0] {
      ["SEND", "NOW", ..] => plan.loads.push(read_load(lines[0][2..], none, lines))
      ["SEND", "AT", _, day, month, clock, ..] => plan.loads.push(Load {
        ..read_load(lines[0][6..], none, lines),
        send_at: moment(day, month, clock),
      })
      ["HOLD", ..] => plan.loads.push(read_load(lines[0][1..], read_hold(lines), lines))
      ["Cleared,", ..] => for row in lines[1..] {
        plan.left[row[0]] = (number(row[3]), number(row[5]))
      }
      ["Can't", ..] => plan.not_ready = lines[1..].map(line => line.join(" "))
      ["Empty", ..] => plan.idle = lines[0][2..].map(id => copy id.trim_chars(punctuation))
      else => {}
    }
  }

  plan
}

const punctuation = ascii_set(",.:")

fn read_hold(lines: [List<Str>]) -> Hold {
  ["Latest", "departure", _, last_day, last_month, latest, ..] = lines[1] else panic("no departure")
  ["Plan", "again", "by", _, day, month, again, ..] = lines[2] else panic("no time to plan again")
  Hold { latest: moment(last_day, last_month, latest), look_again: moment(day, month, again) }
}

fn read_load(heading: [Str], hold: Hold?, lines: [List<Str>]) -> Load {
  [trailer, "on", "lane", lane, pallets, "of", _, _, kg, ..] = heading else panic("no heading")
  header = lines.find_where(line => line[0] == "Unload") else panic("a load has a list")
  rows = lines[header + 1..].map(row => Row {
    pick: Pick { id: row[2], numbers: pallet_numbers(row[5]) },
    stop: row[1],
    pallets: number(row[3]),
    kg: number(row[4]),
    late_by: if row is [.., "LATE", "by", length] { length } else { none },
  })

  Load {
    trailer,
    lane: lane.trim_chars(punctuation),
    pallets: number(pallets),
    kg: number(kg),
    hold,
    reason: lines[1..header].map(line => line.join(" ")),
    rows,
  }
}

pub fn Plan.check(self, model: Model, now: Moment) {
  expect (@loads.map(load => load.trailer) + @idle).sorted() == model.rigs.keys().sorted()
  expect @loads.map(load => load.departure(now)).is_sorted()
  @check_not_ready(model, now)
  @check_no_two_could_be_one(model)

  // Urgent freight never goes unmentioned, whatever state it's in.
  named = @loads.flat_map(load => load.rows.map(row => row.pick.id))
    + @left.keys()
    + @not_ready.map(shipment_of)
  for id, stock in model.stock {
    if model.is_urgent(stock, now) { expect named.has(id) }
  }

  var unplanned = copy model.stock
  for load in @loads { load.check(model, edit unplanned, now) }

  unplanned.retain((_, stock) => stock.may_load() and not stock.here().is_empty())
  expect @left == Map.of_pairs(unplanned.map((id, stock) => {
    (copy id, (Int(stock.here().size), stock.weights(stock.here()).sum()))
  }))

  // Cleared freight is never left beside an empty trailer that could take it, nor beside a held one
  // if it has to leave before another could be got and loaded.
  for _, stock in unplanned {
    weights = stock.weights(stock.here())
    for id, rig in model.rigs {
      fits = if stock.booking.is_whole {
        rig.holds(weights)
      } else {
        weights.any(kg => rig.holds([kg]))
      }

      if not fits { continue }

      load = @loads.first_where(planned => planned.trailer == id)
      expect load is not none
      if load?.hold is not none {
        expect model.timetable.open_time(now + model.notice, model.leave_by(stock)) > model.loading
      }
    }
  }
}

fn Plan.check_no_two_could_be_one(self, model: Model) {
  for at, one in @loads {
    for other in @loads[..at].filter(load => load.lane == one.lane) {
      for id in @idle + [one.trailer, other.trailer] {
        rig = model.rigs.get(id) else panic("there's no trailer {id}")
        expect one.pallets + other.pallets > rig.positions or one.kg + other.kg > rig.kg
      }
    }
  }
}

fn shipment_of(row: Text) -> Text { row.cut(' ').0 }

fn Plan.check_not_ready(self, model: Model, now: Moment) {
  expected = model.stock.filter_map((id, stock) => not_ready_row(id, stock, model, now))
  var rows = copy @not_ready
  has_urgent = expected.any(row => row.ends_with("URGENT"))
  if has_urgent and @idle.is_empty() and @loads.all(load => load.hold is none) {
    expect rows.pop() == "This plan leaves no trailer for the URGENT freight above."
  }

  expect rows.sorted() == expected.sorted()
  listed = rows.map(row => model.stock.get(shipment_of(row)) else panic("it was expected"))
  expect listed.map(stock => model.leave_by(stock)).is_sorted()
}

fn not_ready_row(id: Str, stock: Stock, model: Model, now: Moment) -> Text? {
  leave_by = model.leave_by(stock)
  is_urgent = model.is_urgent(stock, now)
  var reasons = List<Text>()
  if not stock.here().is_empty() {
    if not stock.is_cleared { reasons.push("paperwork not cleared") }
    if stock.booking.is_whole and not stock.awaited.is_empty() {
      reasons.push("indivisible and incomplete")
    }
  }

  if not stock.awaited.is_empty()
      and stock.eta is some(eta)
      and (is_urgent or not now <= eta <= leave_by) {
    state = if eta < now {
      "overdue since"
    } else if eta > leave_by {
      "not expected until"
    } else {
      "expected"
    }

    reasons.push("{stock.awaited.size.with_noun("pallet", "pallets")} {state} {shown_time(eta)}")
  }

  if reasons.is_empty() { return none }

  row: Text = "{id} {reasons.join(", ")} must leave by {shown_time(leave_by)}"
  if is_urgent { return "{row} URGENT" }
  late_by = model.lateness(stock, now)
  if late_by > 0m { "{row} LATE by {shown_length(late_by)}" } else { row }
}

// Takes the load's pallets out of `unplanned`, which fails if one isn't there or is planned twice.
fn Load.check(self, model: Model, edit unplanned: Map<Text, Stock>, now: Moment) {
  expect model.timetable.can_leave(@lane, @departure(now))
  if @hold is none {
    first_chance = model.timetable.first_chance(@lane, now)
    expect @send_at == if first_chance == now { none } else { first_chance }
  }

  var weights = List<Int>(), distances = List<Int>()
  for row in @rows {
    edit stock = unplanned.get(row.pick.id) else panic("{row.pick.id} isn't on the floor")
    expect stock.may_load()
    for one in row.pick.numbers {
      expect stock.here().has(one)
      stock.gone.add(one)
    }

    if stock.booking.is_whole { expect row.pick.numbers.size == stock.came.size }
    if @hold is some(hold) { expect hold.latest <= model.leave_by(stock) }
    late_by = model.lateness(stock, now)
    expect row.late_by == if late_by > 0m { shown_length(late_by) } else { none }

    picked = stock.weights(row.pick.numbers)
    expect (row.stop, row.pallets, row.kg) == (stock.booking.stop, picked.size, picked.sum())
    place = model.place(row.stop) else panic("{row.stop} is on no lane")
    expect place.lane == @lane
    if row.late_by is none {
      expect @departure(now) + 1h * place.hours <= stock.booking.due
    }

    weights.append(picked)
    distances.push(place.hours)
  }

  rig = model.rigs.get(@trailer) else panic("there's no trailer {@trailer}")
  expect rig.holds(weights) and (@pallets, @kg) == (weights.size, weights.sum())
  expect distances.is_sorted()
  if @hold is some(hold) { hold.check(@lane, model, now) }

  // A hold for freight goes on to list some.
  expect not @reason[@reason.size - 1].ends_with(":")
  @check_least_load(rig, model, now)
}

fn Load.check_least_load(self, rig: Rig, model: Model, now: Moment) {
  is_thin = rig.is_thin(@pallets, @kg, model.least_load)
  if @hold is some(hold) and not @reason[1].contains("Waiting should add") {
    expect is_thin and hold.look_again == longest_wait(hold.latest, @lane, model, now)
    expect @reason[1..] == [
      "Plan again by {shown_time(hold.look_again)}. It's under the least load of {model.least_load}%.",
    ]
  }

  // A load that's sent for want of more freight wasn't thin on the trailer that it would wait on.
  if is_thin and (@reason[0].starts_with("Nothing more") or @reason[0].starts_with("What may")) {
    expect model.rigs.any((_, larger) => {
      (larger.positions, larger.kg) > (rig.positions, rig.kg)
        and larger.holds(List.filled(@pallets - 1, 0) + [@kg])
        and not larger.is_thin(@pallets, @kg, model.least_load)
    })
  }
}

// When to plan again, after the longest of the usual waits.
fn longest_wait(latest: Moment, lane: Str, model: Model, now: Moment) -> Moment {
  load_by = model.timetable.load_by(latest, model.loading)
  var end = now
  for _ in 0..48h / 15m {
    next = model.timetable.end_of_wait(end, 15m)
    if next > load_by { break }
    end = next
  }

  for start in loading_starts(lane, model, now) { end = min(end, start) }
  end
}

// Whatever becomes ready on the lane meanwhile, there's time to load it after planning again,
// unless it's too late for that already.
fn Hold.check(self, lane: Str, model: Model, now: Moment) {
  timetable = model.timetable
  expect now < @look_again <= @latest and timetable.is_open(@look_again)
  expect timetable.open_time(@look_again, @latest) >= model.loading
  expect timetable.open_time(now, @look_again) <= 48h
  for start in loading_starts(lane, model, now) { expect @look_again <= start }
}

// When each shipment on the lane that isn't ready has to start loading, if that's still to come.
fn loading_starts(lane: Str, model: Model, now: Moment) -> List<Moment> {
  var starts = List<Moment>()
  for _, stock in model.stock {
    is_to_come = not stock.is_cleared or not stock.awaited.is_empty()
    if not is_to_come or model.place(stock.booking.stop)?.lane != lane { continue }

    load_by = model.timetable.load_by(model.leave_by(stock), model.loading)
    if load_by > now { starts.push(load_by) }
  }

  starts
}
