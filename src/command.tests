// Helpers that run the real main on a simulated machine. The tests that use them are in main.tests
// and the command_*.tests files.
import server/scenarios { CommandResult, run_command }
import ./steel_bar { Report }

// Runs the command on a log of a sample that's the size of the steel bar.
pub fn run_on(input: [u8], options: Str = "") -> CommandResult {
  run_command("- --area 20 --length 50 {options}", input: input)
}

// How a run ends.
pub type Outcome = reported(Report) | withheld(reason: Text) | stopped(message: Text)

// Checks the exit code and what's printed, both with and without `--curve`.
pub fn expect_outcome(input: [u8], outcome: Outcome, options: Str = "") {
  (result, plotted) = (run_on(input, options), run_on(input, "{options} --curve"))
  match outcome {
    :reported(report) => {
      expect result == CommandResult { stdout: report.text() }
      yield_marks = if report.offset_yield.starts_with("none") { 0 } else { 2 }
      expect plotted.exit_code == 0 and plotted.stdout.count("yield") == yield_marks
    }
    :withheld(reason) => {
      sentence = "Results withheld: {reason}.\n"
      expect result == CommandResult { exit_code: 1, stdout: sentence }
      expect plotted == CommandResult { exit_code: 1, stderr: "tensile: {sentence}" }
    }
    :stopped(message) => {
      expect result == CommandResult { exit_code: 2, stderr: "tensile: {message}\n" }
      expect plotted == result
    }
  }
}
