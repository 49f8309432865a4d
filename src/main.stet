import cli
import io
import system
import ./log

// Reads a pull test's log.
data Options {
  log: cli.FileOrDash,  // a CSV file of loads and extensions, or - for standard input
}

Options is cli.Cli { log as "LOG" }

table Exit    | code: u8 {
  reported    | 0
  bad_input   | 2
  output_lost | 3
}

// Prints the message on standard error, with any control characters escaped.
fn stop(exit: Exit, message: Str) -> u8 {
  io.report(exit.code, "tensile: {system.unquoted_line(message)}")
}

fn read_log(file: cli.FileOrDash) -> List<log.Reading> {
  bytes = io.reader_or_stdin(file.path()).read_all()

  // Lab software often writes its notes in an older encoding. That can't change a number.
  log.parse(bytes.utf8_lossy())
}

fn main() -> u8 {
  options = cli.read<Options>("tensile") catch e { return cli.report(e) }
  readings = read_log(options.log) catch e {
    return match e {
      log.InvalidLog(problem) => stop(:bad_input, problem.message)
      io.Error(problem) => stop(:bad_input, "{problem}")
    }
  }

  output = "{readings.size} readings\n"
  io.with_stdout(add => add(output)) catch e {
    return stop(:output_lost, "the output is incomplete: {e}")
  }

  Exit.reported.code
}
