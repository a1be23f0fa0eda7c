// Starts the real main on a simulated machine, for the tests in scenes/.
import server/scenarios { run_command }
import ./commands { ok, run_all }

pub fn with_no_dock(scene: fn()) {
  scenarios.run(main, autostart: false, settings: ["TZ=UTC"], scene)
}

pub fn with_dock(scene: fn()) {
  with_no_dock(() => {
    _ = ok("init --floor 100")
    _ = ok("lane I35 Laredo=3h Austin=7h Dallas=10h")
    _ = ok("lane Gulf Houston=8h")
    scene()
  })
}

// Two trailers of 10 positions and 5,000 kg, and cleared shipments A, B and C on lane I35.
pub fn with_freight(scene: fn()) {
  with_dock(() => {
    run_all([
      "trailer T1 --positions 10 --kg 5000",
      "trailer T2 --positions 10 --kg 5000",
      "arrive A 12x100 --shipper Acme --to Laredo --due 20:00",
      "arrive B 4x1000 --shipper Acme --to Dallas --due +48h --indivisible",
      "arrive C 2x1000 --shipper Acme --to Dallas --due +72h",
      "clear A B C",
    ])

    scene()
  })
}

test "with no --at, a plan is for this minute, in TZ's time zone" with scenarios {
  scenarios.run(main, autostart: false, settings: ["TZ=CST6"], () => {
    _ = ok("init --floor 100")
    scenarios.wait(37m)

    // The simulated clock starts at 09:00 UTC.
    expect run_command("plan").stdout.starts_with("Plan for Mon 1 Mar 03:37\n")
  })
}
