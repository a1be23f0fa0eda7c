// Starting a dock, and entering its settings, lanes and trailers.
import server/scenarios { run_command }
import ../commands { ok, refused }
import ../main { with_dock, with_no_dock }

test "a dock is started once, and keeps its settings" with scenarios {
  with_no_dock(() => {
    expect refused("setup").starts_with("there's no dock.json")
    expect refused("set --floor 5").starts_with("there's no dock.json")
    expect refused("init") == "say how many pallets fit, with --floor"
    expect ok("init --floor 80 --loading 45m")
      == "The floor has 80 positions. Loading takes 45m. Another trailer takes 24h to get.\n"
    expect refused("init --floor 5") == "dock.json already exists"

    _ = ok("set --trailer-notice 6h")
    _ = ok("--file other.json init --floor 5")
    expect ok("setup")
      == "The floor has 80 positions. Loading takes 45m. Another trailer takes 6h to get.\n"
    expect run_command(each("set --floor 0", "set --loading=-1h", "set --loading 5s")).exit_code
      == 2
  })
}

test "a setting is in whole minutes" with scenarios {
  with_dock(() => {
    command = "set {each("--loading", "--trailer-notice")} {each("500ms", "60.5s", "90s")}"
    expect run_command(command).exit_code == 2
  })
}

test "changing one setting leaves the others as they were" with scenarios {
  with_no_dock(() => {
    _ = ok("init --floor 80 --loading 45m --trailer-notice 48h")
    _ = ok(each("set --floor 80", "set --loading 45m", "set --trailer-notice 48h"))
    expect ok("setup")
      == "The floor has 80 positions. Loading takes 45m. Another trailer takes 48h to get.\n"
  })
}

test "the least load is shown while it's above 0, and stays until it's set again" with scenarios {
  with_no_dock(() => {
    others = "The floor has 120 positions. Loading takes 30m. Another trailer takes 24h to get."
    percent = each(1, 100)
    expect ok("init --floor 120 --least-load {percent}")
      == "{others} The least load is {percent}%.\n"
    expect ok("set --least-load 50") == "{others} The least load is 50%.\n"
    _ = ok("set --loading 30m")
    expect ok("setup") == "{others} The least load is 50%.\n"
    expect ok("set --least-load 0") == "{others}\n"
  })
}

test "the least load is a whole percentage from 0 to 100" with scenarios {
  with_dock(() => {
    before = scenarios.read_file("dock.json")
    command = each("set", "init --floor 5")
    outcome = run_command("{command} --least-load {each("101", "-1", "50.5", "50%", "half", "''")}")
    expect (outcome.exit_code, outcome.stdout) == (2, "")
    expect outcome.stderr.contains("--least-load")
    expect scenarios.read_file("dock.json") == before
  })
}

test "a lane's stops are in order, and on no other lane" with scenarios {
  with_dock(() => {
    expect refused("lane West 'El Paso=9h' dallas=12h") == "DALLAS is already on lane I35"
    expect refused("lane West Tucson=9h tucson=12h") == "TUCSON is listed twice"
    expect refused("lane West Tucson=14h 'El Paso=9h'").starts_with("list the stops in unloading")
    expect refused("lane West Tucson=9h 'El Paso=9h'").starts_with("list the stops in unloading")
    expect ok("lane gulf Victoria=5h Houston=8h30m")
      == "Lane GULF: VICTORIA (5h), then HOUSTON (8h30m).\n"
    expect ok("setup").lines()[1..] == [
      "Lane I35: LAREDO (3h), then AUSTIN (7h), then DALLAS (10h).",
      "Lane GULF: VICTORIA (5h), then HOUSTON (8h30m).",
    ]
  })
}

test "a trailer is available until it's released" with scenarios {
  with_dock(() => {
    _ = ok("trailer t1 --positions 26 --kg 20000")
    expect ok("setup").ends_with("Trailer T1 is available: 26 positions, 20,000 kg.\n")
    expect refused("trailer T1 --positions 9 --kg 9") == "trailer T1 is already at the dock"
    expect ok("release t1") == "Trailer T1 is no longer available.\n"
    expect refused("release T1") == "there's no trailer T1 at the dock"
  })
}
