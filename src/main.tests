// These tests run the real main on a simulated machine.
import server/scenarios { run_command }

test "the game opens by introducing the town" with scenarios {
  scenarios.run(main, autostart: false, () => {
    expect run_command("").stdout.contains("bakers (Agnes, Barnaby)")
  })
}
