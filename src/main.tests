// These tests run the real main on a simulated machine.
import server/scenarios { CommandResult, check_all_or_nothing, check_concurrent, run_command }

// Runs a command that has to succeed, and returns what it printed.
fn ok(command: Str) -> Text {
  outcome = run_command(command)
  expect (outcome.exit_code, outcome.stderr) == (0, "")
  outcome.stdout
}

// Runs a command that has to be refused without changing anything, and returns the reason.
fn refused(command: Str) -> Text {
  before = scenarios.read_file("dock.json")
  outcome = run_command(command)
  expect (outcome.exit_code, outcome.stdout) == (1, "")
  expect scenarios.read_file("dock.json") == before
  outcome.stderr.trim_prefix("dock: ").trim()
}

fn with_no_dock(scene: fn()) {
  scenarios.run(main, autostart: false, settings: ["TZ=UTC"], scene)
}

fn with_dock(scene: fn()) {
  with_no_dock(() => {
    _ = ok("init --floor 100")
    scene()
  })
}

test "a dock is started once, and keeps its settings" with scenarios {
  with_no_dock(() => {
    expect refused("setup").starts_with("there's no dock.json")
    expect refused("set --floor 5").starts_with("there's no dock.json")
    expect refused("init") == "say how many pallets fit, with --floor"
    expect ok("init --floor 80 --loading 45m")
      == "The floor has 80 positions. Loading takes 45m. Another trailer takes 24h to get.\n"
    expect refused("init --floor 5") == "dock.json already exists"

    _ = ok("set --trailer-notice 6h")
    _ = ok("--file other.json init --floor 5")
    expect ok("setup")
      == "The floor has 80 positions. Loading takes 45m. Another trailer takes 6h to get.\n"
    expect run_command(each("set --floor 0", "set --loading=-1h", "set --loading 5s")).exit_code
      == 2
  })
}

test "a damaged file is reported and left alone" with scenarios {
  with_no_dock(() => {
    scenarios.write_file("dock.json", "\{\"dock\":")
    outcome = run_command(each("setup", "set --floor 5"))
    expect outcome.exit_code == 3 and outcome.stderr.contains("can't be read as a dock")
    expect scenarios.read_file("dock.json") == "\{\"dock\":"
  })
}

test "two changes at once are both kept" with scenarios {
  with_dock(() => check_concurrent("set --floor 5", each("set --loading 1h", "setup")))
}

test "whatever fails, the settings are the old ones or the new ones" with scenarios {
  with_dock(() => check_all_or_nothing("set --floor 5", reads: ["setup"]))
}
