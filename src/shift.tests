// Makes each entry both on the real program and on the model, and expects them to agree.
import zone
import ./commands { ok, refused }
import ./model { Booking, Model, Pick, Step, Stock }
import ./printed { Load, read_plan }
import ./samples

pub type Shift { pub readonly now: Moment, pub readonly model: Model = Model {} }

pub fn Shift.new() -> Shift { Shift { now: samples.start() } }

pub fn Shift.wait(edit self, length: Duration) { @now += length }

// Returns whether the entry was accepted.
pub fn Shift.enter(edit self, step: Step) -> Bool {
  command = @timed(command_for(step))
  next = @model.after(step) else {
    _ = refused(command)
    return false
  }

  reply = ok(command)
  if step is :depart(id, named) { expect departed(reply) == @model.cargo(id, named) }
  @model = next
  @check_floor()
  true
}

pub fn Shift.plan(edit self) -> List<Load> {
  plan = read_plan(ok(@timed("plan")))
  plan.check(@model, @now)
  @model.lists = Map.of(plan.loads, load => (load.trailer, load.rows.map(row => row.pick)))
  plan.loads
}

fn Shift.timed(self, command: Str) -> Text { "--at {typed_time(@now)} {command}" }

fn typed_time(moment: Moment) -> Text { zone.format("%Y-%m-%dT%H:%M", moment) }

fn shown_time(moment: Moment) -> Text { zone.format("%a %-d %b %H:%M", moment) }

fn command_for(step: Step) -> Text {
  match step {
    :trailer(id, rig) => "trailer {id} --positions {rig.positions} --kg {rig.kg}"
    :announce(id, booking, weights, eta) =>
      "announce {id} {groups(weights)} --eta {typed_time(eta)} {details(booking)}"
    :arrive(id, weights) => "arrive {id} {groups(weights)}"
    :clear(ids) => "clear {ids.join(" ")}"
    :depart(id, picks) => "depart {id} {picks.map(typed_pick).join(" ")}"
  }
}

fn groups(weights: [Int]) -> Text {
  weights.chunks_by(kg => kg).map(run => "{run.size}x{run[0]}").join(" ")
}

fn details(booking: Booking) -> Text {
  whole = if booking.is_whole { "--indivisible" } else { "" }
  "--shipper Acme --to {booking.stop} --due {typed_time(booking.due)} {whole}"
}

fn typed_pick(pick: Pick) -> Text { "{pick.id}:{pick.numbers.map(one => "{one}").join(",")}" }

// Reads the pallets from a reply such as "T1 left with 5 pallets, 900 kg: B:1-4 C:2".
fn departed(reply: Str) -> List<Pick> {
  listed = reply.lines()[0].cut_text(" kg: ").1 else panic("{reply} lists no pallets")
  listed.words().map(word => {
    (id, ranges) = word.cut(':')
    Pick { id, numbers: printed.pallet_numbers(ranges else "") }
  })
}

fn Shift.check_floor(self) {
  lines = ok(@timed("floor")).lines().map(line => line.words().list().join(" "))
  pallets = @model.stock.values().sum(stock => stock.here().size)
  expect lines[0].starts_with("Floor: {pallets} of {@model.floor} positions")
  expect lines[min(2, lines.size)..].sorted()
    == @model.stock.map((id, stock) => @floor_row(id, stock)).sorted()
}

fn Shift.floor_row(self, id: Str, stock: Stock) -> Text {
  var remarks = List<Text>()
  if stock.booking.is_whole { remarks.push("indivisible") }
  if not stock.awaited.is_empty() and stock.eta is some(eta) {
    state = if eta < @now { "overdue since" } else { "expected" }
    remarks.push("{stock.awaited.size} {state} {shown_time(eta)}")
  }

  weights = stock.weights(stock.here())
  paperwork = if stock.is_cleared { "cleared" } else { "not cleared" }
  row = "{id} ACME {stock.booking.stop} {weights.size} {weights.sum().with_commas()} "
    + "{shown_time(@model.leave_by(stock))} {paperwork} {remarks.join(", ")}"
  row.trim()
}
