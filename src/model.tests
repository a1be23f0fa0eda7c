// A plain model of the dock, written from the spec and the notes. It has to stay apart from the
// program's modules, or a slip in one would be in both.
import time
import ./model_hours { Opening, Timetable }

pub data Rig { positions: Int, kg: Int }

pub fn Rig.holds(self, weights: [Int]) -> Bool {
  weights.size <= @positions and weights.sum() <= @kg
}

pub fn Rig.is_thin(self, pallets: Int, kg: Int, least_load: Int) -> Bool {
  100 * pallets / @positions < least_load and 100 * kg / @kg < least_load
}

pub data Town { name: Text, hours: Int }
pub data Booking { stop: Text, due: Moment, is_whole: Bool }

// Some of a shipment's pallets, by their numbers. With no numbers, it's all that are on the floor.
pub data Pick { id: Text, numbers: List<Int> }

// A `List<Int>` has each pallet's weight.
pub type Step =
  | set(floor: Int?, loading: Duration?, notice: Duration?, least_load: Int?)
  | lane(Text, List<Town>)
  // With no lane, they're the dock's.
  | hours(lane: Text?, week: List<Opening>)
  | holiday(date: time.Date, is_removed: Bool)
  | trailer(Text, Rig)
  | release(Text)
  | announce(Text, Booking, List<Int>, Moment)
  // With no weights, all that's awaited comes as it was announced.
  | arrive(Text, List<Int>)
  | arrive_unannounced(Text, Booking, List<Int>)
  | clear(List<Text>)
  | block(List<Text>)
  | cancel(Text)
  | amend(id: Text, eta: Moment?, due: Moment?)
  | remove(Text)
  // With no picks, the trailer takes its load list.
  | depart(Text, List<Pick>)

// A shipment. `came` has the weight of every pallet that has come, so pallet n is at n - 1.
pub data Stock {
  booking: Booking,
  awaited: List<Int> = [],
  eta: Moment? = none,
  came: List<Int> = [],
  gone: Set<Int> = Set(),
  is_cleared: Bool = false,
}

pub fn Stock.here(self) -> List<Int> {
  List.filled_by(@came.size, at => at + 1).filter(number => not @gone.has(number))
}

pub fn Stock.weights(self, numbers: [Int]) -> List<Int> { numbers.map(number => @came[number - 1]) }

pub fn Stock.may_load(self) -> Bool {
  @is_cleared and (@awaited.is_empty() or not @booking.is_whole)
}

fn Stock.receive(edit self, weights: [Int]) {
  need(not @awaited.is_empty())
  if weights.size > @awaited.size { @is_cleared = false }

  came = if weights.is_empty() { copy @awaited } else { copy weights }
  for kg in came {
    @came.push(kg)

    // It stands for the first announced of the nearest weight, and the others keep their order.
    nearest = @awaited.sorted().min_by(announced => (announced - kg).abs()) else continue
    first = @awaited.find(nearest) else panic("it's one of them")
    @awaited = @awaited[..first] + @awaited[first + 1..]
  }
}

// It starts as `with_dock` in main.tests leaves the dock.
pub data Model {
  floor: Int = 100,
  loading: Duration = 30m,
  notice: Duration = 24h,
  least_load: Int = 0,
  lanes: Map<Text, List<Town>> = Map.of_pairs([
    ("I35", towns([("LAREDO", 3), ("AUSTIN", 7), ("DALLAS", 10)])),
    ("GULF", towns([("HOUSTON", 8)])),
  ]),
  timetable: Timetable = Timetable {},
  rigs: Map<Text, Rig> = Map(),
  stock: Map<Text, Stock> = Map(),
  lists: Map<Text, List<Pick>> = Map(),
}

pub fn towns(stops: [(Str, Int)]) -> List<Town> {
  stops.map(((name, hours)) => Town { name, hours })
}

pub data Place { lane: Text, hours: Int }

pub fn Model.place(self, stop: Str) -> Place? {
  for lane, stops in @lanes {
    if stops.first_where(town => town.name == stop) is some(town) {
      return Place { lane, hours: town.hours }
    }
  }

  none
}

pub fn Model.leave_by(self, stock: Stock) -> Moment {
  place = @place(stock.booking.stop) else panic("a shipment's stop is on a lane")
  @timetable.last_chance(place.lane, stock.booking.due - 1h * place.hours)
}

// How late it would arrive, leaving at its first chance.
pub fn Model.lateness(self, stock: Stock, now: Moment) -> Duration {
  place = @place(stock.booking.stop) else panic("a shipment's stop is on a lane")
  @timetable.first_chance(place.lane, now) + 1h * place.hours - stock.booking.due
}

pub fn Model.is_urgent(self, stock: Stock, now: Moment) -> Bool {
  leave_by = @leave_by(stock)
  now <= leave_by and @timetable.open_time(now + @notice, leave_by) <= @loading
}

type Refused {}

// Returns the dock after an entry, or none if the entry has to be refused.
pub fn Model.after(self, step: Step) -> Model? {
  var next = copy self
  next.apply(step) catch _ { return none }

  next.stock.retain((_, stock) => not stock.here().is_empty() or not stock.awaited.is_empty())
  known = Set.of(next.stock.keys())
  next.lists.retain((_, picks) => picks.all(pick => known.has(pick.id)))
  next
}

fn need(condition: Bool) {
  if not condition { fail Refused {} }
}

fn Model.find(self, id: Str) -> edit Stock fails Refused { @stock.get(id) else fail Refused {} }

fn Model.apply(edit self, step: Step) {
  match step {
    :set(floor, loading, notice, least_load) => {
      if floor is some(positions) { @floor = positions }
      if loading is some(length) { @loading = length }
      if notice is some(length) { @notice = length }
      if least_load is some(percent) { @least_load = percent }
    }
    :lane(name, stops) => {
      need(stops.all(town => @place(town.name)?.lane is none or @place(town.name)?.lane == name))
      need(stops.map(town => town.hours).is_sorted())
      @lanes[name] = stops
      need(@stock.all((_, stock) => @place(stock.booking.stop) is not none))
    }
    :hours(lane, week) => {
      if lane is some(name) {
        need(@lanes.has(name))
        @timetable.lanes[name] = week
      } else {
        @timetable.dock = week
      }

      need(@timetable.is_valid())
    }
    :holiday(date, is_removed) => {
      if is_removed { need(@timetable.holidays.has(date)) }
      @timetable.holidays.retain(other => other != date)
      if not is_removed { @timetable.holidays.push(date) }
    }
    :trailer(id, rig) => {
      need(not @rigs.has(id))
      @rigs[id] = rig
    }
    :release(id) => _ = @release(id)
    :announce(id, booking, awaited, eta) => @book(id, Stock { booking, awaited, eta })
    :arrive(id, weights) => @find(id).receive(weights)
    :arrive_unannounced(id, booking, came) => @book(id, Stock { booking, came })
    :clear(ids) => for id in ids { @find(id).is_cleared = true }
    :block(ids) => for id in ids { @find(id).is_cleared = false }
    :cancel(id) => {
      need(not @find(id).awaited.is_empty())
      @find(id).awaited = []
      if @find(id).booking.is_whole { @find(id).is_cleared = false }
    }
    :amend(id, eta, due) => {
      edit stock = @find(id)
      if due is some(moment) { stock.booking.due = moment }
      if eta is not none {
        need(not stock.awaited.is_empty())
        stock.eta = eta
      }
    }
    :remove(id) => need(@stock.swap_remove(id) is not none)
    :depart(id, named) => @depart(id, @cargo(id, named))
  }
}

fn Model.book(edit self, id: Str, stock: Stock) {
  need(not @stock.has(id) and @place(stock.booking.stop) is not none)
  @stock[id] = stock
}

// Returns the pallets that a departure means.
pub fn Model.cargo(self, trailer: Str, named: [Pick]) -> List<Pick> {
  if named.is_empty() { return @lists.get(trailer) else [] }
  named.map(pick => if pick.numbers.is_empty() {
    Pick { id: pick.id, numbers: @stock.get(pick.id)?.here() else [] }
  } else {
    pick
  })
}

fn Model.release(edit self, trailer: Str) -> Rig {
  _ = @lists.swap_remove(trailer)
  @rigs.swap_remove(trailer) else fail Refused {}
}

fn Model.depart(edit self, trailer: Str, picks: [Pick]) {
  rig = @release(trailer)
  var weights = List<Int>(), lanes = Set<Text?>()
  for pick in picks {
    stock = @find(pick.id)
    need(stock.may_load() and not pick.numbers.is_empty())
    for number in pick.numbers {
      need(@find(pick.id).here().has(number))
      @find(pick.id).gone.add(number)
    }

    weights.append(stock.weights(pick.numbers))
    lanes.add(@place(stock.booking.stop)?.lane)
  }

  for pick in picks {
    need(not @find(pick.id).booking.is_whole or @find(pick.id).here().is_empty())
  }

  need(rig.holds(weights) and lanes.size == 1)
}
