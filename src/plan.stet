// Decides what each trailer should carry, and which should leave at once.
import ./advice {
  Advice, Situation, follows_least_load, is_safe_to_hold, leaves_time_to_load, uses_less_than,
}
import ./calendar { Calendar }
import ./departure { Item }
import ./dock { Dock, Settings }
import ./forecast { Forecast }
import ./freight { Trailer }
import ./joining { Join, no_two_could_be_one }
import ./lot { Lot }
import ./moves { Moves }
import ./packing
import ./stowage { Load, Stowage, could_take }
import ./wall_clock { WallClock }

// `departure` is a held load's latest departure, and any other's first chance to leave.
pub data Trip { load: Load, advice: Advice, departure: Moment }

fn Trip.new(load: Load, given: Advice, forecast: Forecast) -> Trip {
  departure = match given {
    :send(_) => forecast.calendar.first_chance(load.lane(), forecast.now)
    :hold(hold) => hold.latest
  }

  Trip { load, advice: given, departure }
}

// `left` is the freight that's ready but has no trailer, and `idle` the trailers with no freight.
pub data Plan { trips: List<Trip>, left: List<Lot>, idle: List<Trailer> }

spec fn holds_are_safe(
  trips: [Trip],
  left: [Lot],
  calendar: Calendar,
  now: Moment,
  settings: Settings,
) -> Bool {
  every trip in trips {
    if trip.advice is :hold(hold) {
      hold.latest > now
        and is_safe_to_hold(trip.load, hold.latest, left)
        and leaves_time_to_load(hold, calendar, now, settings)
    }
  }
}

// Each trailer can leave when it's told to. One that isn't held has no chance to leave sooner.
spec fn departures_are_possible(trips: [Trip], calendar: Calendar, now: Moment) -> Bool {
  every trip in trips {
    trip.departure >= now
      and trip.load.lots.all(lot => calendar.can_leave(lot.route.lane, trip.departure))
      and match trip.advice {
        :hold(hold) => trip.departure == hold.latest
        :send(_) => every lot in trip.load.lots {
          every sooner: Moment {
            if now <= sooner < trip.departure { not calendar.can_leave(lot.route.lane, sooner) }
          }
        }
      }
  }
}

// Freight has no trailer only if no trailer could take it without bumping something as pressing.
spec fn nothing_is_passed_over(plan: Plan) -> Bool {
  every lot in plan.left {
    plan.trips.all(trip => not could_take(trip.load, lot))
      and plan.idle.all(trailer => lot.pallets.size > trailer.positions or lot.kg > trailer.max_kg)
  }
}

spec fn has_each_trailer_once(plan: Plan, trailers: [Trailer]) -> Bool {
  is_permutation(plan.trips.map(trip => trip.load.trailer) + plan.idle, trailers)
}

spec fn times_in(plan: Plan, lot: Lot) -> Int {
  plan.trips.sum(trip => trip.load.lots.count(other => other == lot))
    + plan.left.count(other => other == lot)
}

pub fn make(dock: Dock, clock: WallClock) -> Plan {
  claim if succeeds {
    holds_are_safe(result.trips, result.left, dock.calendar(clock), clock.now, dock.settings)
      and nothing_is_passed_over(result)
  }

  claim if succeeds {
    departures_are_possible(result.trips, dock.calendar(clock), clock.now)
  }

  // The harm itself: loaded freight that isn't marked late is on time if it leaves when it's told
  // to.
  claim if succeeds {
    every trip in result.trips {
      every one in trip.load.lots {
        one.urgency is :late or trip.departure + one.route.transit <= one.shipment.due
      }
    }
  }

  claim if succeeds {
    every trip in result.trips {
      if trip.advice is :hold(hold) and hold.purpose is :least_load(percent) {
        percent == dock.settings.least_load and uses_less_than(percent, trip.load)
      }
    }
  }

  // The harm itself: no trailer stands waiting to fill when it has no room, or when nobody has
  // asked for a least load.
  claim if succeeds {
    every trip in result.trips {
      if trip.advice is :hold(hold) and hold.purpose is :least_load(_) {
        dock.settings.least_load > 0
          and trip.load.positions < trip.load.trailer.positions
          and trip.load.kg < trip.load.trailer.max_kg
      }
    }
  }

  claim if succeeds {
    no_two_could_be_one(result.trips.map(trip => trip.load), result.idle)
  }

  claim if succeeds { has_each_trailer_once(result, dock.trailers) }

  claim if succeeds {
    every one: Lot {
      times_in(result, one) == lot.queue(dock, clock).count(other => other == one)
    }
  }

  lots = lot.queue(dock, clock)
  forecast = Forecast(dock, clock)

  // This ends, since each round saves a trailer, or else loads more pressing freight.
  var draft = Draft { places: packing.search(lots, dock.trailers) }
  loop {
    moved = draft.moved_down(dock, lots, forecast)
    plan = arrange(dock, lots, moved.places, forecast, moved.moves)
    prove every trip in plan.trips {
      every one in trip.load.lots { times_in(plan, one) > 0 and lots.has(one) }
    }

    if joining.find(plan.trips.map(trip => trip.load), plan.idle) is none { return plan }

    // Joining two loads can change which others leave, so the moves stand only if it needs them.
    draft = draft.joined(lots, dock.trailers)
      else moved.joined(lots, dock.trailers)
      else panic("the plan has two loads to join")
  }
}

// Where each lot is to go, and the moves that put loads there.
data Draft { places: List<Size?>, moves: Moves = Moves() }

// Loads start on the largest trailers, where they have the most to gain by waiting. Those that
// leave anyway then move to the smallest that will do, which keeps the large ones for later.
fn Draft.moved_down(self, dock: Dock, lots: [Lot], forecast: Forecast) -> Draft {
  var places = copy @places, moves = copy @moves
  for trip in arrange(dock, lots, places, forecast, moves).trips {
    :send(reason) = trip.advice else continue
    from = trip.load.trailer
    at = place_of(from, dock.trailers)
    to = smaller_for(at, places, lots, dock.trailers) else continue
    for edit place in places {
      if place == at { place = to }
    }

    moves.record(from, dock.trailers[to], is_for_crowding: reason is :crowded)
  }

  packing.sort_alike(lots, edit places)
  Draft { places, moves }
}

// Returns the smallest idle trailer that holds what's placed on `from`, if that's a smaller one.
fn smaller_for(from: Size, places: [Size?], lots: [Lot], trailers: [Trailer]) -> Size? {
  var is_idle = List.filled(trailers.size, true), pallets = 0, kg = 0
  for index, place in places {
    at = place else continue
    is_idle[at] = false
    if at == from {
      pallets += lots[index].pallets.size
      kg += lots[index].kg
    }
  }

  if is_idle[from] { return none }

  var smallest = from
  for at, trailer in trailers {
    if is_idle[at] and trailer.holds(pallets, kg) and trailer.size() < trailers[smallest].size() {
      smallest = at
    }
  }

  if smallest == from { none } else { smallest }
}

// Joins loads until no two could be one. Returns none if no two could to begin with.
fn Draft.joined(self, lots: [Lot], trailers: [Trailer]) -> Draft? {
  var filled = stowage.fill(lots, trailers, @places), moves = copy @moves
  var join = try find_join(filled)
  loop {
    moves.forget(join.first)
    moves.forget(join.second)
    (first, second) = (place_of(join.first, trailers), place_of(join.second, trailers))
    onto = place_of(join.onto, trailers)
    proposed =
      filled.places.map(place => if place == first or place == second { onto } else { place })

    // The trailer that's saved may take freight that had none.
    filled = stowage.fill(lots, trailers, proposed)
    join = find_join(filled) else break
  }

  var places = filled.places
  packing.sort_alike(lots, edit places)
  Draft { places, moves }
}

fn find_join(filled: Stowage) -> Join? {
  joining.find(
    filled.loads.filter(load => not load.lots.is_empty()),
    filled.loads.filter(load => load.lots.is_empty()).map(load => load.trailer),
  )
}

fn place_of(trailer: Trailer, trailers: [Trailer]) -> Size {
  trailers.find(trailer) else panic("it's the dock's trailer")
}

fn arrange(dock: Dock, lots: [Lot], places: [Size?], forecast: Forecast, moves: Moves) -> Plan {
  claim holds_are_safe(result.trips, result.left, forecast.calendar, forecast.now, dock.settings)
    and nothing_is_passed_over(result)
  claim departures_are_possible(result.trips, forecast.calendar, forecast.now)
  claim every trip in result.trips {
    follows_least_load(trip.advice, trip.load, dock.settings, moves)
  }

  claim has_each_trailer_once(result, dock.trailers)
  claim every one: Lot { times_in(result, one) == lots.count(other => other == one) }

  filled = stowage.fill(lots, dock.trailers, places)
  loads = filled.loads.filter(load => not load.lots.is_empty())
  situation = Situation { settings: dock.settings, forecast, left: filled.left, moves }
  trips = advise_all(loads, situation, dock.floor_pallets())
  prove every one: Lot {
    loads.sum(load => load.lots.count(other => other == one))
      == filled.loads.sum(load => load.lots.count(other => other == one))
  }

  prove every one: Lot {
    trips.map(trip => trip.load).sum(load => load.lots.count(other => other == one))
      == loads.sum(load => load.lots.count(other => other == one))
  }

  empty = filled.loads.filter(load => load.lots.is_empty())
  prove is_permutation(trips.map(trip => trip.load) + empty, filled.loads)
  proof permutation_map(trips.map(trip => trip.load) + empty, filled.loads, load => load.trailer)
  prove (trips.map(trip => trip.load) + empty).map(load => load.trailer)
    == trips.map(trip => trip.load.trailer) + empty.map(load => load.trailer)
  Plan { trips, left: filled.left, idle: empty.map(load => load.trailer) }
}

// The loads that leave whatever the floor is like make room first. The rest are judged from the
// fullest down, so that a crowded floor sends as few as it has to.
fn advise_all(loads: [Load], take situation: Situation, take floor_pallets: Int) -> List<Trip> {
  claim holds_are_safe(
    result,
    (old situation).left,
    (old situation).forecast.calendar,
    (old situation).forecast.now,
    (old situation).settings,
  )
  claim departures_are_possible(
    result,
    (old situation).forecast.calendar,
    (old situation).forecast.now,
  )
  claim every trip in result {
    follows_least_load(trip.advice, trip.load, (old situation).settings, (old situation).moves)
  }

  claim is_permutation(result.map(trip => trip.load), loads)

  var trips = List<Trip>(), undecided = List<Load>()
  for at, load in loads {
    invariant is_permutation(trips.map(trip => trip.load) + undecided, loads[..at])

    if advice.reason_to_send(load, situation) is some(reason) {
      floor_pallets -= load.positions
      trips.push(Trip(load, :send(reason), situation.forecast))
    } else {
      undecided.push(load)
    }
  }

  undecided.sort_by(load => -load.positions)
  for at, load in undecided {
    invariant is_permutation(trips.map(trip => trip.load) + undecided[at..], loads)

    given = advice.advise(load, situation, floor_pallets)
    match given {
      :send(_) => floor_pallets -= load.positions
      :hold(hold) => if hold.purpose is :freight(outlook) {
        situation.forecast.reserve(load, outlook.tick)
      }
    }

    trips.push(Trip(load, given, situation.forecast))
  }

  trips
}

// Returns what each loaded trailer carries, by the trailer's id.
pub fn Plan.load_lists(self) -> Map<Text, List<Item>> {
  Map.of(@trips, trip => (trip.load.trailer.id, items_of(trip.load)))
}

fn items_of(load: Load) -> List<Item> {
  lot.by_shipment(load.in_unloading_order()).map(lots => {
    Item { shipment: lots[0].shipment.id, numbers: lot.pallet_numbers(lots) }
  })
}
