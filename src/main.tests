// These tests run the real main on a simulated machine.
import server/scenarios { CommandResult, run_command }

fn with_tool(scene: fn()) {
  scenarios.run(main, autostart: false, files: [("bar.csv", "0,0\n5,1\n")], scene)
}

fn refusal(message: Str) -> CommandResult {
  CommandResult { exit_code: 2, stderr: "tensile: {message}\n" }
}

test "the log comes from a file or standard input" with scenarios {
  with_tool(() => {
    expect run_command("bar.csv") == CommandResult { stdout: "2 readings\n" }
    expect run_command("-", input: "0,0\n5,1\n") == CommandResult { stdout: "2 readings\n" }
  })
}

test "a log that can't be read is refused" with scenarios {
  with_tool(() => {
    expect run_command("x") == refusal(`"x": no such file or folder`)
    expect run_command("-", input: "0,0\n5,a\n")
      == refusal(`line 2: the extension "a" isn't a number`)
  })
}
