// These tests run the real main on a simulated machine.
import server/scenarios { CommandResult, run_command, write_file }

fn refusal(message: Str) -> CommandResult {
  CommandResult { exit_code: 2, stderr: "relief: {message}\n" }
}

test "a plan that's missing or wrong is refused" with scenarios {
  scenarios.run(main, autostart: false, files: [("plant/a.tmp", "a")], () => {
    expect run_command("plant") == refusal("plant/relief.plan: no such file or folder")

    write_file("plant/relief.plan", "logger oxylog\ndelete *.tmp\nprotect\n")
    expect run_command("plant") == refusal("relief.plan: line 3: expected a pattern")
  })
}
