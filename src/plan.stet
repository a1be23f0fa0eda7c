// Decides what each trailer should carry, and which should leave at once.
import ./advice {
  Situation, Trip, follows_least_load, is_safe_to_hold, leaves_time_to_load, uses_less_than,
}
import ./calendar { Calendar }
import ./departure { Item }
import ./dock { Dock, Settings }
import ./draft { Draft }
import ./forecast { Forecast }
import ./freight { Trailer }
import ./joining { no_two_could_be_one }
import ./lot { Lot }
import ./not_ready { NotReady }
import ./stowage { Load, could_take }
import ./supply { Supply }
import ./wall_clock { WallClock }

pub data Plan {
  trips: List<Trip>,
  // The freight that's ready but has no trailer.
  left: List<Lot>,
  // The trailers with no freight.
  idle: List<Trailer>,
  // This doesn't depend on the trailers, so `make` adds it once they're chosen.
  not_ready: List<NotReady> = [],
}

spec fn holds_are_safe(
  trips: [Trip],
  left: [Lot],
  calendar: Calendar,
  now: Moment,
  settings: Settings,
) -> Bool {
  every trip in trips {
    if trip.advice is :hold(hold) {
      hold.latest > now
        and is_safe_to_hold(trip.load, hold.latest, left)
        and leaves_time_to_load(hold, calendar, now, settings)
    }
  }
}

// Each trailer can leave when it's told to. One that isn't held has no chance to leave sooner.
spec fn departures_are_possible(trips: [Trip], calendar: Calendar, now: Moment) -> Bool {
  every trip in trips {
    trip.departure >= now
      and trip.load.lots.all(lot => calendar.can_leave(lot.route.lane, trip.departure))
      and match trip.advice {
        :hold(hold) => trip.departure == hold.latest
        :send(_) => every lot in trip.load.lots {
          every sooner: Moment {
            if now <= sooner < trip.departure { not calendar.can_leave(lot.route.lane, sooner) }
          }
        }
      }
  }
}

// Freight has no trailer only if no trailer could take it without bumping something as pressing.
spec fn nothing_is_passed_over(plan: Plan) -> Bool {
  every lot in plan.left {
    plan.trips.all(trip => not could_take(trip.load, lot))
      and plan.idle.all(trailer => lot.pallets.size > trailer.positions or lot.kg > trailer.max_kg)
  }
}

spec fn has_each_trailer_once(plan: Plan, trailers: [Trailer]) -> Bool {
  is_permutation(plan.trips.map(trip => trip.load.trailer) + plan.idle, trailers)
}

spec fn times_in(plan: Plan, lot: Lot) -> Int {
  plan.trips.sum(trip => trip.load.lots.count(other => other == lot))
    + plan.left.count(other => other == lot)
}

pub fn make(dock: Dock, clock: WallClock) -> Plan {
  claim if succeeds {
    holds_are_safe(result.trips, result.left, dock.calendar(clock), clock.now, dock.settings)
      and nothing_is_passed_over(result)
  }

  claim if succeeds {
    departures_are_possible(result.trips, dock.calendar(clock), clock.now)
  }

  // The harm itself: loaded freight that isn't marked late is on time if it leaves when it's told
  // to.
  claim if succeeds {
    every trip in result.trips {
      every one in trip.load.lots {
        one.urgency is :late(_) or trip.departure + one.route.transit <= one.shipment.due
      }
    }
  }

  claim if succeeds {
    every trip in result.trips {
      if trip.advice is :hold(hold) and hold.purpose is :least_load(percent) {
        percent == dock.settings.least_load and uses_less_than(percent, trip.load)
      }
    }
  }

  // The harm itself: no trailer stands waiting to fill when it has no room, or when nobody has
  // asked for a least load.
  claim if succeeds {
    every trip in result.trips {
      if trip.advice is :hold(hold) and hold.purpose is :least_load(_) {
        dock.settings.least_load > 0
          and trip.load.positions < trip.load.trailer.positions
          and trip.load.kg < trip.load.trailer.max_kg
      }
    }
  }

  claim if succeeds {
    no_two_could_be_one(result.trips.map(trip => trip.load), result.idle)
  }

  claim if succeeds { has_each_trailer_once(result, dock.trailers) }

  claim if succeeds {
    every one: Lot {
      times_in(result, one) == lot.queue(dock, clock).count(other => other == one)
    }
  }

  lots = lot.queue(dock, clock)
  forecast = Forecast(dock, clock)

  // This ends, since each round saves a trailer, or else loads more pressing freight.
  var draft = Draft(lots, dock.trailers)
  loop {
    unmoved = arrange(dock, lots, draft, forecast)
    var moved = copy draft
    moved.move_down(unmoved.trips, lots, dock.trailers)
    plan = arrange(dock, lots, moved, forecast)
    prove every trip in plan.trips {
      every one in trip.load.lots { times_in(plan, one) > 0 and lots.has(one) }
    }

    if not plan.has_loads_to_join() {
      return Plan { ..plan, not_ready: not_ready.find(dock, forecast.calendar, clock.now) }
    }

    // Joining two loads can change which others leave, so the moves stand only if it needs them.
    if not unmoved.has_loads_to_join() { draft = moved }
    draft.join_loads(lots, dock.trailers)
  }
}

fn Plan.has_loads_to_join(self) -> Bool {
  joining.find(@trips.map(trip => trip.load), @idle) is not none
}

// Loads the trailers as the draft proposes, and says whether to send or hold each.
fn arrange(dock: Dock, lots: [Lot], draft: Draft, forecast: Forecast) -> Plan {
  claim holds_are_safe(result.trips, result.left, forecast.calendar, forecast.now, dock.settings)
    and nothing_is_passed_over(result)
  claim departures_are_possible(result.trips, forecast.calendar, forecast.now)
  claim every trip in result.trips {
    follows_least_load(trip.advice, trip.load, dock.settings, draft.moves)
  }

  claim has_each_trailer_once(result, dock.trailers)
  claim every one: Lot { times_in(result, one) == lots.count(other => other == one) }

  stowed = stowage.fill(lots, dock.trailers, draft.places)
  (loads, idle) = stowed.loaded_and_idle()
  situation = Situation {
    settings: dock.settings,
    forecast,
    supply: Supply(forecast),
    left: stowed.left,
    moves: draft.moves,
  }

  trips = advise_all(loads, situation, dock.floor_pallets())
  prove every one: Lot {
    loads.sum(load => load.lots.count(other => other == one))
      == stowed.loads.sum(load => load.lots.count(other => other == one))
  }

  prove every one: Lot {
    trips.map(trip => trip.load).sum(load => load.lots.count(other => other == one))
      == loads.sum(load => load.lots.count(other => other == one))
  }

  spec empty = stowed.loads.filter(load => load.lots.is_empty())
  prove is_permutation(trips.map(trip => trip.load) + empty, stowed.loads)
  proof permutation_map(trips.map(trip => trip.load) + empty, stowed.loads, load => load.trailer)
  prove (trips.map(trip => trip.load) + empty).map(load => load.trailer)
    == trips.map(trip => trip.load.trailer) + empty.map(load => load.trailer)
  Plan { trips, left: stowed.left, idle }
}

// The loads that leave whatever the floor is like make room first. The rest are judged from the
// fullest down, so that a crowded floor sends as few as it has to.
fn advise_all(loads: [Load], take situation: Situation, take floor_pallets: Int) -> List<Trip> {
  claim holds_are_safe(
    result,
    (old situation).left,
    (old situation).forecast.calendar,
    (old situation).forecast.now,
    (old situation).settings,
  )
  claim departures_are_possible(
    result,
    (old situation).forecast.calendar,
    (old situation).forecast.now,
  )
  claim every trip in result {
    follows_least_load(trip.advice, trip.load, (old situation).settings, (old situation).moves)
  }

  claim is_permutation(result.map(trip => trip.load), loads)

  var trips = List<Trip>(), undecided = List<Load>()
  for at, load in loads {
    invariant is_permutation(trips.map(trip => trip.load) + undecided, loads[..at])

    if advice.reason_to_send(load, situation) is some(reason) {
      floor_pallets -= load.positions
      trips.push(Trip(load, :send(reason), situation.forecast))
    } else {
      undecided.push(load)
    }
  }

  undecided.sort_by(load => -load.positions)
  for at, load in undecided {
    invariant is_permutation(trips.map(trip => trip.load) + undecided[at..], loads)

    given = advice.advise(load, situation, floor_pallets)
    match given {
      :send(_) => floor_pallets -= load.positions
      :hold(hold) => if hold.purpose is :freight(outlook) {
        situation.supply.reserve(load, outlook.tick)
      }
    }

    trips.push(Trip(load, given, situation.forecast))
  }

  trips
}

// True if urgent freight isn't ready yet, and every trailer is sent.
pub fn Plan.leaves_no_trailer_for_urgent(self) -> Bool {
  @not_ready.any(one => one.urgency is :urgent)
    and @idle.is_empty()
    and @trips.all(trip => trip.advice is :send(_))
}

// Returns what each loaded trailer carries, by the trailer's id.
pub fn Plan.load_lists(self) -> Map<Text, List<Item>> {
  Map.of(@trips, trip => (trip.load.trailer.id, items_of(trip.load)))
}

fn items_of(load: Load) -> List<Item> {
  lot.by_shipment(load.in_unloading_order()).map(lots => {
    Item { shipment: lots[0].shipment.id, numbers: lot.pallet_numbers(lots) }
  })
}
