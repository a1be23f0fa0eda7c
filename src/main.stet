// The command line. The rules are in the other modules, which use no files and no clock.
import cli
import io
import system
import ./dock { Dock, Settings }
import ./freight { Kg, Lane, Positions, Trailer }
import ./refusal { Refusal }
import ./report
import ./store
import ./typed

// Remembers the freight on a border dock, and says which trailers should leave and which should
// wait.
data Options {
  file: cli.File?,  // where the dock is kept (default: dock.json)
  command: Command,
}

type Command =
  | init(SettingOptions)               // start a new dock
  | set(SettingOptions)                // change the dock's settings
  | lane(name: Text, stops: Stops)     // add or replace a lane: its stops in order, as Dallas=9h
  | trailer(id: Text, TrailerOptions)  // an empty trailer is available
  | release(trailer: Text)             // a trailer is no longer available
  | setup                              // show the settings, the lanes and the trailers

type Stops = List<Text> where it.size > 0
type Span = Duration where it >= 0s and it.seconds() % 60 == 0, "has to be whole minutes, 0 or more"

data SettingOptions {
  floor: Positions?,      // how many pallets the floor holds
  loading: Span?,         // how long it takes to load a trailer (30m at first)
  trailer_notice: Span?,  // how long it takes to get another trailer (24h at first)
}

data TrailerOptions {
  positions: Positions,  // how many pallets it holds
  kg: Kg,                // the most that its freight may weigh
}

Options is cli.Cli { command as "COMMAND" }
SettingOptions is cli.Cli
TrailerOptions is cli.Cli

fn SettingOptions.applied_to(self, settings: Settings) -> Settings {
  Settings {
    floor_positions: @floor else settings.floor_positions,
    loading: @loading else settings.loading,
    trailer_notice: @trailer_notice else settings.trailer_notice,
  }
}

fn run(path: Path, command: Command) -> Text {
  match command {
    :init(options) => {
      floor_positions = options.floor else fail Refusal("say how many pallets fit, with --floor")
      settings = options.applied_to(Settings { floor_positions })
      store.create(path, Dock { settings })
      report.settings(settings)
    }
    :set(options) => store.change(path, (edit dock) => {
      dock.settings = options.applied_to(dock.settings)
      report.settings(dock.settings)
    })
    :lane(name, stops) => store.change(path, (edit dock) => {
      lane = Lane { name: typed.name(name), stops: stops.map(stop => typed.stop(stop)) }
      dock.set_lane(lane)
      report.lane_line(lane)
    })
    :trailer(id, size) => store.change(path, (edit dock) => {
      trailer = Trailer { id: typed.name(id), positions: size.positions, max_kg: size.kg }
      dock.add_trailer(trailer)
      report.trailer_line(trailer)
    })
    :release(id) => store.change(path, (edit dock) => {
      dock.release_trailer(typed.name(id))
      "Trailer {typed.name(id)} is no longer available.\n"
    })
    :setup => report.setup(store.load(path))
  }
}

fn report_error(exit_code: u8, message: Str) -> u8 {
  io.report(exit_code, "dock: {system.unquoted_line(message)}")
}

fn main() -> u8 {
  options = cli.read<Options>("dock") catch e { return cli.report(e) }
  path: Path = if options.file is some(file) { file.path() } else { "dock.json" }
  reply = run(path, options.command) catch e {
    return match e {
      Refusal(refusal) => report_error(1, refusal.message)
      store.Damaged(damaged) => report_error(3, damaged.reason)
      io.Error(failure) => report_error(3, failure.unquoted())
    }
  }

  io.write_stdout(reply) catch e { return report_error(4, "done, but the reply was lost: {e}") }
  0
}
