// Runs README.md's example of calling the library, on a simulated machine.
import server/scenarios { CommandResult, run_command }

test "the text waits for 09:00 in Los Angeles" with scenarios {
  scenarios.run(main, autostart: false, () => {
    expect run_command("") == CommandResult { stdout: "send bill at 2027-01-15T17:00:00.000Z\n" }
  })
}
