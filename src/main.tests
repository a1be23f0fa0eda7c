// These tests run the real main on a simulated machine.
import server/scenarios { CommandResult, check_all_or_nothing, check_concurrent, run_command }

// Runs a command that has to succeed, and returns what it printed.
fn ok(command: Str) -> Text {
  outcome = run_command(command)
  expect (outcome.exit_code, outcome.stderr) == (0, "")
  outcome.stdout
}

// Runs a command that has to be refused without changing anything, and returns the reason.
fn refused(command: Str) -> Text {
  before = scenarios.read_file("dock.json")
  outcome = run_command(command)
  expect (outcome.exit_code, outcome.stdout) == (1, "")
  expect scenarios.read_file("dock.json") == before
  outcome.stderr.trim_prefix("dock: ").trim()
}

fn with_no_dock(scene: fn()) {
  scenarios.run(main, autostart: false, settings: ["TZ=UTC"], scene)
}

fn with_dock(scene: fn()) {
  with_no_dock(() => {
    _ = ok("init --floor 100")
    _ = ok("lane I35 Laredo=3h Austin=7h Dallas=10h")
    _ = ok("lane Gulf Houston=8h")
    scene()
  })
}

test "a dock is started once, and keeps its settings" with scenarios {
  with_no_dock(() => {
    expect refused("setup").starts_with("there's no dock.json")
    expect refused("set --floor 5").starts_with("there's no dock.json")
    expect refused("init") == "say how many pallets fit, with --floor"
    expect ok("init --floor 80 --loading 45m")
      == "The floor has 80 positions. Loading takes 45m. Another trailer takes 24h to get.\n"
    expect refused("init --floor 5") == "dock.json already exists"

    _ = ok("set --trailer-notice 6h")
    _ = ok("--file other.json init --floor 5")
    expect ok("setup")
      == "The floor has 80 positions. Loading takes 45m. Another trailer takes 6h to get.\n"
    expect run_command(each("set --floor 0", "set --loading=-1h", "set --loading 5s")).exit_code
      == 2
  })
}

test "a damaged file is reported and left alone" with scenarios {
  with_no_dock(() => {
    scenarios.write_file("dock.json", "\{\"dock\":")
    outcome = run_command(each("setup", "set --floor 5"))
    expect outcome.exit_code == 3 and outcome.stderr.contains("can't be read as a dock")
    expect scenarios.read_file("dock.json") == "\{\"dock\":"
  })
}

test "two changes at once are both kept" with scenarios {
  with_dock(() => check_concurrent("set --floor 5", each("set --loading 1h", "setup")))
}

test "whatever fails, the settings are the old ones or the new ones" with scenarios {
  with_dock(() => check_all_or_nothing("set --floor 5", reads: ["setup"]))
}

test "a lane's stops are in order, and on no other lane" with scenarios {
  with_dock(() => {
    expect refused("lane West 'El Paso=9h' dallas=12h") == "DALLAS is already on lane I35"
    expect refused("lane West Tucson=9h tucson=12h") == "TUCSON is listed twice"
    expect refused("lane West Tucson=14h 'El Paso=9h'").starts_with("list the stops in unloading")
    expect ok("lane gulf Victoria=5h Houston=8h30m")
      == "Lane GULF: VICTORIA (5h), then HOUSTON (8h30m).\n"
    expect ok("setup").lines()[1..] == [
      "Lane I35: LAREDO (3h), then AUSTIN (7h), then DALLAS (10h).",
      "Lane GULF: VICTORIA (5h), then HOUSTON (8h30m).",
    ]
  })
}

test "a trailer is available until it's released" with scenarios {
  with_dock(() => {
    _ = ok("trailer t1 --positions 26 --kg 20000")
    expect ok("setup").ends_with("Trailer T1 is available: 26 positions, 20,000 kg.\n")
    expect refused("trailer T1 --positions 9 --kg 9") == "trailer T1 is already at the dock"
    expect ok("release t1") == "Trailer T1 is no longer available.\n"
    expect refused("release T1") == "there's no trailer T1 at the dock"
  })
}
