// These tests run the real main on a simulated machine.
import server/scenarios { run_command }

test "the truck sets off, and meets the hazards that are named" with scenarios {
  scenarios.run(main, autostart: false, () => {
    expect run_command("").stdout.contains("The truck sets off.")
    expect run_command("bridge").stdout.contains("The roof is now a quiff.")
    expect run_command("moat").exit_code == 2
  })
}
