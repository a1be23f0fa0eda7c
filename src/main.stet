// The command line. The rules are in the other modules, which use no files and no clock.
import cli
import io
import system
import zone
import ./departure { Item }
import ./dock { Dock, Percent, Settings }
import ./freight { Kg, Lane, Positions, Trailer }
import ./plan
import ./plan_report
import ./refusal { Refusal }
import ./report
import ./shipment { Awaited, Shipment }
import ./store
import ./typed
import ./wall_clock { WallClock }

// Remembers the freight on a border dock, and says which trailers should leave and which should
// wait.
data Options {
  file: cli.File?,  // where the dock is kept (default: dock.json)
  at: Text?,        // act as if it were this time, such as 14:00 or 2027-01-09T14:00
  command: Command,
}

type Command =
  // start a new dock
  | init(SettingOptions)
  // change the dock's settings
  | set(SettingOptions)
  // add or replace a lane, with its stops in unloading order, as in Laredo=3h Dallas=10h
  | lane(name: Text, stops: OneOrMore)
  // say when the dock is open, as in Mon-Fri=06:00-20:00 Sat=08:00-13:00, or always
  | hours(spans: OneOrMore, HoursOptions)
  // the dock is shut on a date, as in 2027-02-01
  | holiday(date: Text, HolidayOptions)
  // an empty trailer is available
  | trailer(id: Text, TrailerOptions)
  // a trailer is no longer available
  | release(trailer: Text)
  // a shipper says that pallets are coming, as in 6x450 2x800 (count x kg each)
  | announce(shipment: Text, pallets: OneOrMore, Announcement)
  // pallets came in: all that were announced, or as in 6x450 2x800
  | arrive(shipment: Text, pallets: List<Text>, Details)
  // paperwork has cleared
  | clear(shipments: OneOrMore)
  // paperwork is no longer cleared
  | block(shipments: OneOrMore)
  // the pallets that are still expected aren't coming
  | cancel(shipment: Text)
  // change a shipment's times
  | amend(shipment: Text, Amendment)
  // forget a shipment that was a mistake or went another way
  | remove(shipment: Text)
  // say which trailers to send and which to hold, with load lists
  | plan
  // a trailer left: with its latest load list, or with freight as in S1 S2:1-4
  | depart(trailer: Text, freight: List<Text>)
  // take back the latest entry
  | undo
  // show the inventory
  | floor
  // show how reliable each shipper has been
  | shippers
  // show the settings, the lanes, the trailers, the hours and the holidays
  | setup

type OneOrMore = List<Text> where it.size > 0

type WholeMinutes = Duration
  where it >= 0s and it.round_down(1m) == it, "has to be whole minutes, 0 or more"

data SettingOptions {
  floor: Positions?,              // how many pallets the floor holds
  loading: WholeMinutes?,         // how long it takes to load a trailer (30m at first)
  trailer_notice: WholeMinutes?,  // how long it takes to get another trailer (24h at first)
  least_load: Percent?,           // hold loads under this percentage of a trailer, 0 at first
}

data HoursOptions {
  lane: Text?,  // say instead when trailers may leave for this lane's crossing
}

data HolidayOptions {
  remove: Bool,  // take that holiday off
}

data TrailerOptions {
  positions: Positions,  // how many pallets it holds
  kg: Kg,                // the most that its freight may weigh
}

// What a shipment needs when it's first entered.
data Details {
  shipper: Text? = none,      // who sent it
  to: Text? = none,           // its stop
  due: Text? = none,          // when it has to be at its stop
  indivisible: Bool = false,  // it has to travel whole
}

data Announcement {
  shipper: Text,      // who is sending it
  to: Text,           // its stop
  eta: Text,          // when it should reach the dock
  due: Text,          // when it has to be at its stop
  indivisible: Bool,  // it has to travel whole
}

data Amendment {
  eta: Text?,  // when the rest of it should reach the dock
  due: Text?,  // when it has to be at its stop
} where eta is not none or due is not none, "give --eta or --due"

Options is cli.Cli { at as "--at TIME", command as "COMMAND" }

Details is cli.Cli {
  shipper as "--shipper NAME", to as "--to STOP", due as "--due TIME"
}

Announcement is cli.Cli {
  shipper as "--shipper NAME", to as "--to STOP", eta as "--eta TIME", due as "--due TIME"
}

Amendment is cli.Cli { eta as "--eta TIME", due as "--due TIME" }
SettingOptions is cli.Cli
HoursOptions is cli.Cli { lane as "--lane NAME" }
HolidayOptions is cli.Cli
TrailerOptions is cli.Cli

fn SettingOptions.applied_to(self, settings: Settings) -> Settings {
  Settings {
    floor_positions: @floor else settings.floor_positions,
    loading: @loading else settings.loading,
    trailer_notice: @trailer_notice else settings.trailer_notice,
    least_load: @least_load else settings.least_load,
  }
}

fn Details.new_shipment(self, id: Str, clock: WallClock) -> Shipment {
  (some(shipper), some(stop), some(due)) = (@shipper, @to, @due)
    else fail Refusal("{id} is a new shipment, so it needs --shipper, --to and --due")
  Shipment(id, typed.name(shipper), typed.name(stop), clock.parse(due), clock.now, @indivisible)
}

fn set_hours(edit dock: Dock, spans: OneOrMore, lane: Text?) -> Text {
  week = typed.week(spans)
  if lane is some(name) {
    dock.set_lane_hours(typed.name(name), week)
    report.lane_hours_line(typed.name(name), week)
  } else {
    dock.hours.set_dock(week)
    report.dock_hours_line(week)
  }
}

fn announce(
  edit dock: Dock,
  id: Str,
  pallets: [Text],
  said: Announcement,
  clock: WallClock,
) -> Text {
  details = Details {
    shipper: said.shipper,
    to: said.to,
    due: said.due,
    indivisible: said.indivisible,
  }

  awaited = Awaited(typed.pallets(pallets), clock.parse(said.eta))
  var shipment = details.new_shipment(id, clock)
  shipment.awaited = awaited
  dock.add_shipment(shipment)
  report.shipment_line(dock.shipment(id), clock)
}

fn arrive(edit dock: Dock, id: Str, pallets: [Text], details: Details, clock: WallClock) -> Text {
  // The weights that were typed are the ones that go on the floor, whatever was announced.
  claim before Dock.arrive(_, arrived, recorded, _) {
    arrived == id and any typed.pallets(groups) returned read {
      groups == pallets and (read.is_empty() or recorded == read)
    }
  }

  // With none typed, they're all that were still awaited, in that order.
  claim before Dock.arrive(_, _, recorded, _) {
    if pallets.is_empty() {
      any was in (old dock).shipments { was.id == id and recorded == was.awaited_weights() }
    }
  }

  claim if succeeds { Dock.arrive.calls.size == 1 }

  var weights = typed.pallets(pallets)
  if dock.has_shipment(id) {
    // This also catches an arrival that's entered twice.
    awaited = dock.shipment(id).awaited else fail Refusal("all of {id} has already arrived")
    if details != Details {} { fail Refusal("{id} was announced, so give only its pallets") }
    if weights.is_empty() { weights = awaited.weights }
  } else {
    dock.add_shipment(details.new_shipment(id, clock))
    if weights.is_empty() { fail Refusal("say which pallets came, such as 6x450") }
  }

  was_cleared = dock.shipment(id).is_cleared
  dock.arrive(id, weights, clock.now)
  var reply = report.shipment_line(dock.shipment(id), clock)
  if was_cleared and not dock.shipment(id).is_cleared {
    reply += "More pallets came than were announced, so its paperwork has to clear again.\n"
  }

  reply + report.floor_line(dock)
}

fn cancel(edit dock: Dock, id: Str, now: Moment) -> Text {
  missing = dock.awaited(id).weights.size
  was_cleared = dock.shipment(id).is_cleared
  dock.cancel(id, now)
  var reply: Text = "No longer expecting {report.pallet_count(missing)} of {id}.\n"
  if was_cleared and dock.has_shipment(id) and not dock.shipment(id).is_cleared {
    reply += "{id} is indivisible and now short, so its paperwork has to clear again.\n"
  }

  reply
}

fn amend(edit dock: Dock, id: Str, amendment: Amendment, clock: WallClock) -> Text {
  if amendment.eta is some(eta) { dock.set_eta(id, clock.parse(eta), clock.now) }
  if amendment.due is some(due) { dock.set_due(id, clock.parse(due)) }
  report.shipment_line(dock.shipment(id), clock)
}

fn set_cleared(edit dock: Dock, ids: [Text], is_cleared: Bool, clock: WallClock) -> Text {
  var reply = ""
  for id in ids {
    dock.set_cleared(typed.name(id), is_cleared, clock.now)
    reply += report.shipment_line(dock.shipment(typed.name(id)), clock)
  }

  reply
}

fn depart(edit dock: Dock, id: Str, freight: [Text]) -> Text {
  items = if freight.is_empty() {
    dock.load_list(id)
  } else {
    freight.map(text => read_item(dock, text))
  }

  totals = dock.depart(id, items)
  listed = items.map(item => "{item.shipment}:{report.number_ranges(item.numbers)}")
  "{id} left with {report.pallet_count(totals.pallets)}, {totals.kg.with_commas()} kg: {listed.join(" ")}\n"
    + report.floor_line(dock)
}

// Reads S1 for all of a shipment that's on the floor, or S1:1-4 for some of it.
fn read_item(dock: Dock, text: Str) -> Item {
  (id, chosen) = text.cut(':')
  shipment = dock.shipment(typed.name(id))
  if shipment.on_floor.is_empty() { fail Refusal("none of {shipment.id} is on the floor") }

  numbers = match chosen {
    some(ranges) => typed.pallet_numbers(ranges, shipment.received)
    none => shipment.on_floor.map(pallet => pallet.number)
  }

  Item { shipment: shipment.id, numbers }
}

fn read_clock(at: Text?) -> WallClock {
  local_zone = zone.local(system.time_zone()) catch e { fail Refusal("{e}") }
  clock = WallClock { local_zone, now: Clock.now().round_down(1m) }
  if at is some(text) { WallClock { ..clock, now: clock.parse(text) } } else { clock }
}

fn run(path: Path, command: Command, clock: WallClock) -> Text {
  // The dock's claims say which of its methods can change what. These say which command calls each.
  claim before Dock.set_cleared(_, _, is_cleared, _) {
    if is_cleared { command is :clear(_) } else { command is :block(_) }
  }

  claim before Dock.add_shipment(_, added) { not added.is_cleared and added.on_floor.is_empty() }
  claim before Dock.arrive { command is :arrive(_, _, _) }
  claim before Dock.cancel { command is :cancel(_) }
  claim before Dock.set_due { command is :amend(_, _) }
  claim before Dock.remove_shipment { command is :remove(_) }
  claim before Dock.depart { command is :depart(_, _) }

  match command {
    :init(options) => {
      floor_positions = options.floor else fail Refusal("say how many pallets fit, with --floor")
      settings = options.applied_to(Settings { floor_positions })
      store.create(path, Dock(settings))
      report.settings(settings)
    }
    :set(options) => store.change(path, (edit dock) => {
      dock.settings = options.applied_to(dock.settings)
      report.settings(dock.settings)
    })
    :lane(name, stops) => store.change(path, (edit dock) => {
      lane = Lane { name: typed.name(name), stops: stops.map(stop => typed.stop(stop)) }
      dock.set_lane(lane)
      report.lane_line(lane)
    })
    :hours(spans, options) =>
      store.change(path, (edit dock) => set_hours(edit dock, spans, options.lane))
    :holiday(typed_date, options) => store.change(path, (edit dock) => {
      date = wall_clock.parse_date(typed_date)
      if options.remove { dock.hours.remove_holiday(date) } else { dock.hours.add_holiday(date) }
      report.holidays_line(dock.hours)
    })
    :trailer(id, size) => store.change(path, (edit dock) => {
      trailer = Trailer { id: typed.name(id), positions: size.positions, max_kg: size.kg }
      dock.add_trailer(trailer)
      report.trailer_line(trailer)
    })
    :release(id) => store.change(path, (edit dock) => {
      dock.release_trailer(typed.name(id))
      "Trailer {typed.name(id)} is no longer available.\n"
    })
    :setup => report.setup(store.load(path))
    :announce(id, pallets, said) => store.change(path, (edit dock) => {
      announce(edit dock, typed.name(id), pallets, said, clock)
    })
    :arrive(id, pallets, details) => store.change(path, (edit dock) => {
      arrive(edit dock, typed.name(id), pallets, details, clock)
    })
    :clear(ids) => store.change(path, (edit dock) => set_cleared(edit dock, ids, true, clock))
    :block(ids) => store.change(path, (edit dock) => set_cleared(edit dock, ids, false, clock))
    :cancel(id) => store.change(path, (edit dock) => cancel(edit dock, typed.name(id), clock.now))
    :amend(id, amendment) =>
      store.change(path, (edit dock) => amend(edit dock, typed.name(id), amendment, clock))
    :remove(id) => store.change(path, (edit dock) => {
      dock.remove_shipment(typed.name(id))
      "Removed {typed.name(id)}.\n" + report.floor_line(dock)
    })
    :plan => store.replan(path, (edit dock) => {
      advised = plan.make(dock, clock)
      dock.load_lists = advised.load_lists()
      plan_report.write(dock, advised, clock)
    })
    :depart(id, freight) =>
      store.change(path, (edit dock) => depart(edit dock, typed.name(id), freight))
    :undo => "Took back the entry that said:\n{report.indented(store.undo(path))}"
    :shippers => report.shippers(store.load(path), clock.now)
    :floor => report.floor(store.load(path), clock)
  }
}

fn report_error(exit_code: u8, message: Str) -> u8 {
  io.report(exit_code, "dock: {system.unquoted_line(message)}")
}

fn main() -> u8 {
  // A command writes only by one update, which is saved whole or not at all.
  claim never uses files except [files.read, io.update]
  claim io.update.calls.size <= 1

  options = cli.read<Options>("dock") catch e { return cli.report(e) }
  path: Path = if options.file is some(file) { file.path() } else { "dock.json" }
  reply = run(path, options.command, read_clock(options.at)) catch e {
    return match e {
      Refusal(refusal) => report_error(1, refusal.message)
      store.Damaged(damaged) => report_error(3, damaged.reason)
      io.Error(failure) => report_error(3, failure.unquoted())
    }
  }

  io.write_stdout(reply) catch e { return report_error(4, "done, but the reply was lost: {e}") }
  0
}
