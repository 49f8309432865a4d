// These tests run the real main on a simulated machine.
import server/scenarios { CommandResult, run_command }

fn with_tool(scene: fn()) {
  scenarios.run(main, autostart: false, files: [("bar.csv", "0,0\n5,1\n")], scene)
}

fn refusal(message: Str) -> CommandResult {
  CommandResult { exit_code: 2, stderr: "tensile: {message}\n" }
}

test "the log comes from a file or standard input" with scenarios {
  with_tool(() => {
    expect run_command("bar.csv --area 2 --length 50")
      == CommandResult { stdout: "Ultimate strength  2.5 MPa\n" }
    expect run_command("- --area 2 --length 50", input: "0,0\n5,1\n")
      == CommandResult { stdout: "Ultimate strength  2.5 MPa\n" }
  })
}

test "a log that can't be read is refused" with scenarios {
  with_tool(() => {
    expect run_command("x --area 2 --length 50") == refusal(`"x": no such file or folder`)
    expect run_command("- --area 2 --length 50", input: "0,0\n5,a\n")
      == refusal(`line 2: the extension "a" isn't a number`)
  })
}

test "the sample's size has to be given, and above zero" with scenarios {
  with_tool(() => {
    for options in [
      "--area 2",
      "--length 50",
      "--area 0 --length 50",
      "--area 2 --length -1",
      "--area nan --length 50",
      "--area 2 --length inf",
    ] {
      result = run_command("bar.csv {options}")
      expect result.exit_code == 2 and result.stdout == ""
    }
  })
}
