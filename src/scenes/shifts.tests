// Generated shifts. `Shift` checks each step against the model.
import server/scenarios
import ../dispatcher { Action, Dispatcher }
import ../dock { Percent }
import ../main { with_dock }
import ../model { Booking, Rig }
import ../model_hours { Opening }
import ../shift { Shift }

type Town = laredo | dallas | houston
type Few = Int where 1 <= it <= 8
type HoursAhead = Int where 0 <= it <= 60

// `awaited` more pallets are announced, besides the `count` that have come.
data Entry {
  town: Town,
  count: Few,
  weight: Few,
  due_in: HoursAhead,
  awaited: Few?,
  is_whole: Bool,
  is_stuck: Bool,
}

data RigSize { positions: Few, strength: Few }
type Entries = List<Entry> where 1 <= it.size <= 5
type Rigs = List<RigSize> where 1 <= it.size <= 2
data Round { entries: Entries, rigs: Rigs, hours_later: Few }
type Rounds = List<Round> where 1 <= it.size <= 3

fn enter(edit shift: Shift, id: Str, entry: Entry) {
  booking = Booking {
    stop: entry.town.name.upper_ascii(),
    due: shift.now + 1h * entry.due_in,
    is_whole: entry.is_whole,
  }

  announced = List<Int>.filled(entry.count + (entry.awaited else 0), 100 * entry.weight)
  expect shift.enter(:announce(id, booking, announced, shift.now + 1h))
  expect shift.enter(:arrive(id, announced[..entry.count]))
  if not entry.is_stuck { expect shift.enter(:clear([id])) }
}

test "every plan of a shift keeps the rules, and every pallet leaves once" (rounds: Rounds)
    with scenarios {
  with_dock(() => {
    var shift = Shift()
    for turn, round in rounds {
      shift.wait(1h * round.hours_later)
      for index, size in round.rigs {
        rig = Rig { positions: 2 * size.positions, kg: 800 * size.strength }
        expect shift.enter(:trailer("T{turn}{index}", rig))
      }

      for index, entry in round.entries { enter(edit shift, "S{turn}{index}", entry) }
      for load in shift.plan() {
        if load.hold is none { expect shift.enter(:depart(load.trailer, [])) }
      }
    }
  })
}

test "thin loads leave on time for a dispatcher who plans again when told to" (
  round: Round,
  least_load: Percent,
  has_hours: Bool,
) with scenarios {
  with_dock(() => {
    var shift = Shift()
    expect shift.enter(:set(1000, none, none, least_load))
    if has_hours {
      expect shift.enter(:hours(none, [Opening { first_day: 1, last_day: 6, from: 360, to: 1200 }]))
    }

    for index, size in round.rigs {
      rig = Rig { positions: 4 * size.positions, kg: 2500 * size.strength }
      expect shift.enter(:trailer("T{index}", rig))
    }

    for index, entry in round.entries { enter(edit shift, "S{index}", entry) }
    var held = List<Text>()
    loop {
      loads = shift.plan()
      for load in loads {
        expect load.rows.all(row => row.late_by is none or not held.has(row.pick.id))
        expect load.reason != ["The floor is too crowded to wait."]
        if load.hold is none { expect shift.enter(:depart(load.trailer, [])) }
      }

      held = loads
        .filter(load => load.hold is not none)
        .flat_map(load => load.rows.map(row => row.pick.id))
      look_again = loads.filter_map(load => load.hold?.look_again).min() else break
      shift.wait(look_again - shift.now)
    }
  })
}

// Returns what was done in a shift of this many actions, and whether it was accepted.
fn random_shift(seed: u64, length: Size) -> List<(Action, Bool)> {
  var shift = Shift(), dispatcher = Dispatcher(seed)
  List.filled_by(length, _ => dispatcher.act(edit shift))
}

test "entries of every kind, in any order, leave the dock as the model has it" (seed: u64)
    with scenarios {
  with_dock(() => _ = random_shift(seed, 60))
}

test "a long shift has every kind of entry accepted, and refused where it can be" with scenarios {
  with_dock(() => {
    done = random_shift(1, 500)
    expect Action.all.filter(action => not done.has((action, true))) == []
    expect Action.all.filter(action => action is not :set and not done.has((action, false))) == []
  })
}
