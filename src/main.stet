import cli
import io
import system
import ./curve { Curve, Sample }
import ./log

// Finds a metal's strength from a pull test's log.
data Options {
  log: cli.FileOrDash,      // a CSV file of loads and extensions, or - for standard input
  area: curve.Dimension,    // the sample's original cross-section, in square millimeters
  length: curve.Dimension,  // the original length that the extension is measured over, in mm
}

Options is cli.Cli { log as "LOG", area as "--area MM2", length as "--length MM" }

table Exit    | code: u8 {
  reported    | 0
  withheld    | 1
  bad_input   | 2
  output_lost | 3
}

// Prints the message on standard error, with any control characters escaped.
fn stop(exit: Exit, message: Str) -> u8 {
  io.report(exit.code, "tensile: {system.unquoted_line(message)}")
}

fn read_log(file: cli.FileOrDash) -> List<log.Reading> {
  bytes = io.reader_or_stdin(file.path()).read_all()

  // Lab software often writes its notes in an older encoding. That can't change a number.
  log.parse(bytes.utf8_lossy())
}

fn main() -> u8 {
  options = cli.read<Options>("tensile") catch e { return cli.report(e) }
  readings = read_log(options.log) catch e {
    return match e {
      log.InvalidLog(problem) => stop(:bad_input, problem.message)
      io.Error(problem) => stop(:bad_input, "{problem}")
    }
  }

  sample = Sample { area: options.area, length: options.length }
  pulled = Curve.of(readings, sample) else return stop(:withheld, "the load never rises above zero")
  output = "Ultimate strength  {pulled.peak_stress().to_fixed(1)} MPa\n"
  io.with_stdout(add => add(output)) catch e {
    return stop(:output_lost, "the output is incomplete: {e}")
  }

  Exit.reported.code
}
