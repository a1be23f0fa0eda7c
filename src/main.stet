// The command line. The rules are in the other modules, which use no files and no clock.
import cli
import io
import system
import zone
import ./dock { Dock, Settings }
import ./freight { Kg, Lane, Positions, Trailer }
import ./refusal { Refusal }
import ./report
import ./shipment { Shipment }
import ./store
import ./typed
import ./wall_clock { WallClock }

// Remembers the freight on a border dock, and says which trailers should leave and which should
// wait.
data Options {
  file: cli.File?,  // where the dock is kept (default: dock.json)
  at: Text?,        // act as if it were this time, such as 14:00 or 2027-01-09T14:00
  command: Command,
}

type Command =
  | init(SettingOptions)                // start a new dock
  | set(SettingOptions)                 // change the dock's settings
  | lane(name: Text, stops: OneOrMore)  // add or replace a lane: its stops in order, as Dallas=9h
  | trailer(id: Text, TrailerOptions)   // an empty trailer is available
  | release(trailer: Text)              // a trailer is no longer available
  | setup                               // show the settings, the lanes and the trailers
  // pallets came in, as 6x450 2x800 (kg each)
  | arrive(shipment: Text, pallets: List<Text>, Details)
  | clear(shipments: OneOrMore)  // paperwork has cleared
  | block(shipments: OneOrMore)  // paperwork is no longer cleared
  | floor                        // show the inventory

type OneOrMore = List<Text> where it.size > 0
type Span = Duration where it >= 0s and it.seconds() % 60 == 0, "has to be whole minutes, 0 or more"

data SettingOptions {
  floor: Positions?,      // how many pallets the floor holds
  loading: Span?,         // how long it takes to load a trailer (30m at first)
  trailer_notice: Span?,  // how long it takes to get another trailer (24h at first)
}

data TrailerOptions {
  positions: Positions,  // how many pallets it holds
  kg: Kg,                // the most that its freight may weigh
}

// What a shipment needs when it's first entered.
data Details {
  shipper: Text?,     // who sent it
  to: Text?,          // its stop
  due: Text?,         // when it has to be at its stop
  indivisible: Bool,  // it has to travel whole
}

Options is cli.Cli { at as "--at TIME", command as "COMMAND" }

Details is cli.Cli {
  shipper as "--shipper NAME", to as "--to STOP", due as "--due TIME"
}

SettingOptions is cli.Cli
TrailerOptions is cli.Cli

fn SettingOptions.applied_to(self, settings: Settings) -> Settings {
  Settings {
    floor_positions: @floor else settings.floor_positions,
    loading: @loading else settings.loading,
    trailer_notice: @trailer_notice else settings.trailer_notice,
  }
}

fn Details.new_shipment(self, id: Str, clock: WallClock) -> Shipment {
  (some(shipper), some(stop), some(due)) = (@shipper, @to, @due)
    else fail Refusal("{id} is a new shipment, so it needs --shipper, --to and --due")
  Shipment {
    id,
    shipper: typed.name(shipper),
    stop: typed.name(stop),
    due: clock.parse(due),
    is_indivisible: @indivisible,
  }
}

fn arrive(edit dock: Dock, id: Str, pallets: [Text], details: Details, clock: WallClock) -> Text {
  dock.add_shipment(details.new_shipment(id, clock))
  if pallets.is_empty() { fail Refusal("say which pallets came, such as 6x450") }
  dock.arrive(id, typed.pallets(pallets))
  report.shipment_line(dock.shipment(id), clock) + report.floor_line(dock)
}

fn set_cleared(edit dock: Dock, ids: [Text], is_cleared: Bool, clock: WallClock) -> Text {
  var reply = ""
  for id in ids {
    dock.set_cleared(typed.name(id), is_cleared)
    reply += report.shipment_line(dock.shipment(typed.name(id)), clock)
  }

  reply
}

fn read_clock(at: Text?) -> WallClock {
  local_zone = zone.local(system.time_zone()) catch e { fail Refusal("{e}") }
  clock = WallClock { local_zone, now: Clock.now().round_down(1m) }
  if at is some(text) { WallClock { ..clock, now: clock.parse(text) } } else { clock }
}

fn run(path: Path, command: Command, clock: WallClock) -> Text {
  match command {
    :init(options) => {
      floor_positions = options.floor else fail Refusal("say how many pallets fit, with --floor")
      settings = options.applied_to(Settings { floor_positions })
      store.create(path, Dock { settings })
      report.settings(settings)
    }
    :set(options) => store.change(path, (edit dock) => {
      dock.settings = options.applied_to(dock.settings)
      report.settings(dock.settings)
    })
    :lane(name, stops) => store.change(path, (edit dock) => {
      lane = Lane { name: typed.name(name), stops: stops.map(stop => typed.stop(stop)) }
      dock.set_lane(lane)
      report.lane_line(lane)
    })
    :trailer(id, size) => store.change(path, (edit dock) => {
      trailer = Trailer { id: typed.name(id), positions: size.positions, max_kg: size.kg }
      dock.add_trailer(trailer)
      report.trailer_line(trailer)
    })
    :release(id) => store.change(path, (edit dock) => {
      dock.release_trailer(typed.name(id))
      "Trailer {typed.name(id)} is no longer available.\n"
    })
    :setup => report.setup(store.load(path))
    :arrive(id, pallets, details) => store.change(path, (edit dock) => {
      arrive(edit dock, typed.name(id), pallets, details, clock)
    })
    :clear(ids) => store.change(path, (edit dock) => set_cleared(edit dock, ids, true, clock))
    :block(ids) => store.change(path, (edit dock) => set_cleared(edit dock, ids, false, clock))
    :floor => report.floor(store.load(path), clock)
  }
}

fn report_error(exit_code: u8, message: Str) -> u8 {
  io.report(exit_code, "dock: {system.unquoted_line(message)}")
}

fn main() -> u8 {
  options = cli.read<Options>("dock") catch e { return cli.report(e) }
  path: Path = if options.file is some(file) { file.path() } else { "dock.json" }
  reply = run(path, options.command, read_clock(options.at)) catch e {
    return match e {
      Refusal(refusal) => report_error(1, refusal.message)
      store.Damaged(damaged) => report_error(3, damaged.reason)
      io.Error(failure) => report_error(3, failure.unquoted())
    }
  }

  io.write_stdout(reply) catch e { return report_error(4, "done, but the reply was lost: {e}") }
  0
}
