// Makes each entry both on the real program and on the model, and expects them to agree.
import zone
import server/scenarios
import ./commands { ok, refused }
import ./model { Booking, Model, Pick, Step, Stock }
import ./model_hours { typed_week }
import ./printed { Load, read_plan, shown_length, shown_time }
import ./samples
import ./store

// An accepted entry: the dock before it, and what it printed.
data Latest { before: Model, reply: Text }

pub type Shift {
  pub readonly now: Moment,
  pub readonly model: Model = Model {},
  // What `undo` has to take back.
  latest: Latest?,
}

pub fn Shift.new() -> Shift {
  // The latest entry that `with_dock` made was this lane.
  var before = Model {}
  _ = before.lanes.swap_remove("GULF")
  Shift { now: samples.start(), latest: Latest { before, reply: "Lane GULF: HOUSTON (8h).\n" } }
}

pub fn Shift.wait(edit self, length: Duration) { @now += length }

// Returns whether the entry was accepted.
pub fn Shift.enter(edit self, step: Step) -> Bool {
  command = @timed(command_for(step))
  next = @model.after(step) else {
    _ = refused(command)
    return false
  }

  reply = ok(command)
  if step is :depart(id, named) { expect departed(reply) == @model.cargo(id, named) }
  @latest = Latest { before: replace(edit @model, next), reply }
  @check()
  true
}

pub fn Shift.undo(edit self) -> Bool {
  latest = @latest.take() else {
    _ = refused("undo")
    return false
  }

  quoted = latest.reply.lines().map(line => "  {line}\n").join("")
  expect ok("undo") == "Took back the entry that said:\n{quoted}"
  @model = latest.before
  @check()
  true
}

pub fn Shift.plan(edit self) -> List<Load> {
  loads = @checked_plan("dock.json")
  @model.lists = Map.of(loads, load => (load.trailer, load.rows.map(row => row.pick)))
  if edit @latest is some(latest) { latest.before.lists = Map() }
  loads
}

fn Shift.checked_plan(self, file: Str) -> List<Load> {
  plan = read_plan(ok(@timed("--file {file} plan")))
  plan.check(@model, @now)
  plan.loads
}

fn Shift.check(self) {
  @check_floor()
  @check_setup()
  @check_numbers()

  // A plan replaces the load lists, so this one is made from a copy.
  scenarios.write_file("copy.json", scenarios.read_file("dock.json") else "")
  _ = @checked_plan("copy.json")
}

fn Shift.timed(self, command: Str) -> Text { "--at {typed_time(@now)} {command}" }

fn typed_time(moment: Moment) -> Text { zone.format("%Y-%m-%dT%H:%M", moment) }

fn command_for(step: Step) -> Text {
  match step {
    :set(floor, loading, notice, least_load) => "set"
      + option("floor", floor.map(positions => "{positions}"))
      + option("loading", loading.map(shown_length))
      + option("trailer-notice", notice.map(shown_length))
      + option("least-load", least_load.map(percent => "{percent}"))
    :lane(name, stops) => "lane {name} {stops.map(town => "{town.name}={town.hours}h").join(" ")}"
    :hours(lane, week) => "hours{option("lane", lane)} {typed_week(week)}"
    :holiday(date, is_removed) => "holiday {date} {if is_removed { "--remove" } else { "" }}"
    :release(id) => "release {id}"
    :trailer(id, rig) => "trailer {id} --positions {rig.positions} --kg {rig.kg}"
    :announce(id, booking, weights, eta) =>
      "announce {id} {groups(weights)} --eta {typed_time(eta)} {details(booking)}"
    :arrive(id, weights) => "arrive {id} {groups(weights)}"
    :arrive_unannounced(id, booking, weights) => "arrive {id} {groups(weights)} {details(booking)}"
    :clear(ids) => "clear {ids.join(" ")}"
    :block(ids) => "block {ids.join(" ")}"
    :cancel(id) => "cancel {id}"
    :amend(id, eta, due) =>
      "amend {id}" + option("eta", eta.map(typed_time)) + option("due", due.map(typed_time))
    :remove(id) => "remove {id}"
    :depart(id, picks) => "depart {id} {picks.map(typed_pick).join(" ")}"
  }
}

fn option(name: Str, value: Text?) -> Text {
  if value is some(text) { " --{name} {text}" } else { "" }
}

fn groups(weights: [Int]) -> Text {
  weights.chunks_by(kg => kg).map(run => "{run.size}x{run[0]}").join(" ")
}

fn details(booking: Booking) -> Text {
  whole = if booking.is_whole { "--indivisible" } else { "" }
  "--shipper Acme --to {booking.stop} --due {typed_time(booking.due)} {whole}"
}

fn typed_pick(pick: Pick) -> Text {
  if pick.numbers.is_empty() { return pick.id }
  "{pick.id}:{pick.numbers.map(one => "{one}").join(",")}"
}

// Reads the pallets from a reply such as "T1 left with 5 pallets, 900 kg: B:1-4 C:2".
fn departed(reply: Str) -> List<Pick> {
  listed = reply.lines()[0].cut_text(" kg: ").1 else panic("{reply} lists no pallets")
  listed.words().map(word => {
    (id, ranges) = word.cut(':')
    Pick { id, numbers: printed.pallet_numbers(ranges else "") }
  })
}

fn Shift.check_setup(self) {
  var settings: Text = "The floor has {@model.floor.with_commas()} positions. "
    + "Loading takes {shown_length(@model.loading)}. "
    + "Another trailer takes {shown_length(@model.notice)} to get."
  if @model.least_load != 0 { settings += " The least load is {@model.least_load}%." }
  lanes = @model.lanes.map((name, stops) => {
    "Lane {name}: {stops.map(town => "{town.name} ({town.hours}h)").join(", then ")}."
  })

  trailers = @model.rigs.map((id, rig) => {
    "Trailer {id} is available: {rig.positions} positions, {rig.kg.with_commas()} kg."
  })

  hours = @hours_lines()
  lines = ok("setup").lines().map(line => copy line)
  expect lines.sorted() == (lanes + trailers + [settings] + hours).sorted()
  expect lines.last_items(hours.size) == hours
}

fn Shift.hours_lines(self) -> List<Text> {
  timetable = @model.timetable
  var lines: List<Text> = ["Dock hours: {typed_week(timetable.dock)}."]
  for name, _ in @model.lanes {
    lines.push("Lane {name} hours: {typed_week(timetable.lane(name))}.")
  }

  holidays = timetable.holidays.map(date => "{date}").sorted()
  if not holidays.is_empty() { lines.push("Holidays: {holidays.join(" ")}.") }
  lines.filter(line => not line.ends_with("always."))
}

// No command shows what each pallet weighs, so this reads the file.
fn Shift.check_numbers(self) {
  for shipment in store.load("dock.json").shipments {
    stock = @model.stock.get(shipment.id) else panic("the model has no {shipment.id}")
    expect shipment.on_floor.map(pallet => Int(pallet.number)) == stock.here()
    expect shipment.on_floor.map(pallet => Int(pallet.kg)) == stock.weights(stock.here())
    expect (shipment.awaited?.weights else []).map(kg => Int(kg)) == stock.awaited
  }
}

fn Shift.check_floor(self) {
  lines = ok(@timed("floor")).lines().map(line => line.words().list().join(" "))
  pallets = @model.stock.values().sum(stock => stock.here().size)
  expect lines[0].starts_with("Floor: {pallets} of {@model.floor} positions")
  expect lines[min(2, lines.size)..].sorted()
    == @model.stock.map((id, stock) => @floor_row(id, stock)).sorted()
}

fn Shift.floor_row(self, id: Str, stock: Stock) -> Text {
  var remarks = List<Text>()
  if stock.booking.is_whole { remarks.push("indivisible") }
  if not stock.awaited.is_empty() and stock.eta is some(eta) {
    state = if eta < @now { "overdue since" } else { "expected" }
    remarks.push("{stock.awaited.size} {state} {shown_time(eta)}")
  }

  weights = stock.weights(stock.here())
  paperwork = if stock.is_cleared { "cleared" } else { "not cleared" }
  row = "{id} ACME {stock.booking.stop} {weights.size} {weights.sum().with_commas()} "
    + "{shown_time(@model.leave_by(stock))} {paperwork} {remarks.join(", ")}"
  row.trim()
}
