// A dispatcher who makes entries at random. Most of them suit the floor as it is, so that a shift
// gets as far as later parts, holds and departures, and the rest are slips.
import random { Rng }
import time
import ./model { Booking, Model, Pick, Rig, Step, Stock, towns }
import ./model_hours { random_week }
import ./shift { Shift }

pub table Action     | how_often: F64 {
  plan               | 3.0
  undo               | 2.0
  repeat_and_undo    | 2.0
  set                | 2.0
  lane               | 1.5
  hours              | 4.0
  holiday            | 2.0
  trailer            | 5.0
  release            | 1.0
  announce           | 5.0
  arrive             | 7.0
  arrive_unannounced | 2.0
  clear              | 7.0
  block              | 2.0
  cancel             | 1.5
  amend              | 2.0
  remove             | 1.0
  depart_listed      | 3.0
  depart_named       | 5.0
}

// There are few, so that ids are used again.
const shipment_ids: List<Text> = ["A", "B", "C", "D", "E", "F"]
const trailer_ids: List<Text> = ["T1", "T2", "T3"]

pub type Dispatcher { rng: Rng, last_step: Step = :set(none, none, none, none) }

pub fn Dispatcher.new(seed: u64) -> Dispatcher { Dispatcher { rng: random.new(seed) } }

// Returns what was done, and whether it was accepted.
pub fn Dispatcher.act(edit self, edit shift: Shift) -> (Action, Bool) {
  shift.wait(@one_of([0m, 0m, 0m, 1m, 15m, 3h]))
  chosen = @rng.weighted(Action.all.map(action => action.how_often)) else panic("none is 0")
  action = Action.all[chosen]
  model = copy shift.model
  now = shift.now
  step: Step = match action {
    :plan => return (action, not shift.plan().is_empty())
    :undo => return (action, shift.undo())
    // An entry that's made twice is refused, or changes nothing, or happens again.
    :repeat_and_undo => {
      is_accepted = shift.enter(@last_step)
      _ = shift.undo()
      return (action, is_accepted)
    }
    :set => :set(
      @perhaps([12, 40, 100]),
      @perhaps([0m, 30m, 2h]),
      @perhaps([0h, 6h, 24h, 48h]),
      @perhaps([0, 25, 50, 75, 100]),
    )
    :lane => @lane()
    :hours =>
      :hours(@perhaps<Text>(["I35", "I35", "GULF", "GULF", "UNKNOWN"]), random_week(edit @rng))
    :holiday => :holiday(time.date(now + 24h * @rng.between(-1, 3)), @rng.chance(0.4))
    :trailer => :trailer(
      @usually(trailer_ids.filter(id => not model.rigs.has(id)), trailer_ids),
      Rig { positions: @rng.between(2, 14), kg: 500 * @rng.between(1, 16) },
    )
    :release => :release(@trailer(model))
    :announce => :announce(@new_id(model), @booking(now), @weights(8), @eta(now))
    :arrive => :arrive(
      @shipment(model, stock => not stock.awaited.is_empty()),
      if @rng.chance(0.25) { [] } else { @weights(4) },
    )
    :arrive_unannounced => :arrive_unannounced(@new_id(model), @booking(now), @weights(8))
    :clear => :clear(@shipments(model, stock => not stock.is_cleared))
    :block => :block(@shipments(model, stock => stock.is_cleared))
    :cancel => :cancel(@shipment(model, stock => not stock.awaited.is_empty()))
    :amend => @amendment(model, now)
    :remove => :remove(@shipment(model, _ => true))
    :depart_listed => :depart(@usually(model.lists.keys(), trailer_ids), [])
    :depart_named => :depart(
      @trailer(model),
      @shipments(model, stock => stock.may_load() and not stock.here().is_empty())
        .map(id => @pick(model, id)),
    )
  }

  @last_step = step
  (action, shift.enter(step))
}

fn Dispatcher.one_of<T: Copy>(edit self, choices: [T]) -> T {
  @rng.choice(choices) else panic("there's a choice")
}

fn Dispatcher.perhaps<T: Copy>(edit self, choices: [T]) -> T? {
  if @rng.chance(0.4) { @one_of(choices) } else { none }
}

fn Dispatcher.usually(edit self, suitable: [Text], all: [Text]) -> Text {
  if suitable.is_empty() or @rng.chance(0.1) { @one_of(all) } else { @one_of(suitable) }
}

fn Dispatcher.trailer(edit self, model: Model) -> Text { @usually(model.rigs.keys(), trailer_ids) }

fn Dispatcher.new_id(edit self, model: Model) -> Text {
  @usually(shipment_ids.filter(id => not model.stock.has(id)), shipment_ids)
}

fn Dispatcher.shipment(edit self, model: Model, suits: fn(Stock) -> Bool) -> Text {
  if @rng.chance(0.1) { return "UNKNOWN" }

  @usually(
    shipment_ids.filter(id => model.stock.get(id) is some(stock) and suits(stock)),
    shipment_ids,
  )
}

fn Dispatcher.shipments(edit self, model: Model, suits: fn(Stock) -> Bool) -> List<Text> {
  List.filled_by(@one_of([1, 1, 2]), _ => @shipment(model, suits))
}

fn Dispatcher.pick(edit self, model: Model, id: Str) -> Pick {
  if @rng.chance(0.1) { return Pick { id, numbers: [@rng.between(1, 4)] } }

  here = model.stock.get(id)?.here() else []
  Pick { id, numbers: here.filter(_ => @rng.chance(0.4)) }
}

fn Dispatcher.weights(edit self, most: Int) -> List<Int> {
  List.filled_by(@rng.between(1, most), _ => @one_of([100, 300, 500, 900]))
}

fn Dispatcher.due(edit self, now: Moment) -> Moment { now + 30m * @rng.between(0, 120) }

fn Dispatcher.eta(edit self, now: Moment) -> Moment { now + 1h * @rng.between(-1, 6) }

fn Dispatcher.booking(edit self, now: Moment) -> Booking {
  stop = @one_of(["LAREDO", "LAREDO", "AUSTIN", "DALLAS", "DALLAS", "HOUSTON"])
  Booking { stop, due: @due(now), is_whole: @rng.chance(0.3) }
}

fn Dispatcher.amendment(edit self, model: Model, now: Moment) -> Step {
  id = @shipment(model, _ => true)
  match @rng.below(4) {
    0 => :amend(id, @eta(now), none)
    1 => :amend(id, @eta(now), @due(now))
    else => :amend(id, none, @due(now))
  }
}

// These reorder a lane, change its times, and move a stop to the other lane.
fn Dispatcher.lane(edit self) -> Step {
  match @rng.below(6) {
    0 => :lane("I35", towns([("LAREDO", 3), ("AUSTIN", 7), ("DALLAS", 10)]))
    1 => :lane("I35", towns([("DALLAS", 5), ("AUSTIN", 9), ("LAREDO", 16)]))
    2 => :lane("I35", towns([("LAREDO", 2), ("DALLAS", 12)]))
    3 => :lane("I35", towns([("LAREDO", 9), ("AUSTIN", 7), ("DALLAS", 10)]))
    4 => :lane("GULF", towns([("HOUSTON", 8), ("AUSTIN", 11)]))
    else => :lane("GULF", towns([("HOUSTON", 6)]))
  }
}
