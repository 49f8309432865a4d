import cli
import io
import system
import ./analysis
import ./curve { Sample }
import ./encoding
import ./log
import ./offset { Offset }
import ./report { Request }
import ./stress_range { StressRange }

// Finds a metal's modulus, offset yield and ultimate strength from a pull test's log.
data Options {
  log: cli.FileOrDash,  // a CSV file of loads and extensions, or - for standard input
  area: curve.Dimension,  // the sample's original cross-section, in square millimeters
  length: curve.Dimension,  // the original length that the extension is measured over, in mm
  offset: Offset = Offset { strain: 0.002 },  // the offset line's shift, as in 0.2% or 0.002
  modulus_range: StressRange?,  // the stresses to take the modulus between, in MPa, as in 60:180
  load_column: Text?,  // the heading of the column of loads, with or without its unit
  extension_column: Text?,  // the heading of the column of extensions or strains
  has_decimal_comma: Bool,  // the log has 1,5 for 1.5, and semicolons or tabs between its cells
  as_curve: Bool,  // print the rezeroed curve as CSV, in place of the report
}

Options is cli.Cli {
  log as "LOG",
  area as "--area MM2",
  length as "--length MM",
  offset as "--offset STRAIN",
  modulus_range as "--modulus-range LOW:HIGH",
  load_column as "--load-column NAME",
  extension_column as "--extension-column NAME",
  has_decimal_comma as "--decimal-comma",
  as_curve as "--curve"
}

table Exit    | code: u8 {
  reported    | 0
  withheld    | 1
  bad_input   | 2
  output_lost | 3
}

// Prints the message on standard error, with any control characters escaped.
fn stop(exit: Exit, message: Str) -> u8 {
  io.report(exit.code, "tensile: {system.unquoted_line(message)}")
}

fn read_log(options: Options) -> log.PullLog {
  // A strain is multiplied by the same length that the analysis divides by.
  claim before log.parse(_, length, _) { identical(length, options.length) }

  bytes = io.reader_or_stdin(options.log.path()).read_all()
  format = log.Format {
    load_column: options.load_column,
    extension_column: options.extension_column,
    mark: if options.has_decimal_comma { :comma } else { :point },
  }

  log.parse(encoding.decode(bytes), options.length, format)
}

spec fn is_for(
  request: Request,
  readings: [log.Reading],
  sample: Sample,
  offset: F64,
  range: StressRange?,
) -> Bool {
  request.readings == readings
    and identical(request.sample, sample)
    and identical(request.offset.strain, offset)
    and identical(request.range, range)
}

fn main() -> u8 {
  // It analyzes the log that it read, with the size, the offset and the range that the user gave.
  claim before analysis.analyze(readings, sample, offset, range) {
    any cli.read<Options>(_, _, _, _, _) returned options {
      (any read_log(given) returned logged {
        identical(given, options) and logged.readings == readings
      })
        and identical(sample, Sample { area: options.area, length: options.length })
        and identical(offset, options.offset.strain)
        and identical(range, options.modulus_range)
    }
  }

  // What it prints is that analysis, and it names readings from the same log.
  claim before Request.report(request, analyzed) {
    any analysis.analyze(readings, sample, offset, range) returned made {
      is_for(request, readings, sample, offset, range) and identical(made, analyzed)
    }
  }

  claim before Request.curve_table(request, results) {
    any analysis.analyze(readings, sample, offset, range) returned :reported(made) {
      is_for(request, readings, sample, offset, range) and identical(made, results)
    }
  }

  options = cli.read<Options>("tensile") catch e { return cli.report(e) }
  log.PullLog { readings, legend } = read_log(options) catch e {
    return match e {
      log.InvalidLog(problem) => stop(:bad_input, problem.message)
      io.Error(problem) => stop(:bad_input, "{problem}")
    }
  }

  sample = Sample { area: options.area, length: options.length }
  analyzed = analysis.analyze(readings, sample, options.offset.strain, options.modulus_range)
  request = Request {
    readings,
    legend,
    sample,
    offset: options.offset,
    range: options.modulus_range,
  }

  output = if not options.as_curve {
    request.report(analyzed)
  } else {
    // The reason for withholding mustn't end up in a CSV file.
    :reported(results) = analyzed else return stop(:withheld, request.report(analyzed).trim())
    request.curve_table(results)
  }

  io.with_stdout(add => add(output)) catch e {
    return stop(:output_lost, "the output is incomplete: {e}")
  }

  if analyzed is :reported(_) { Exit.reported.code } else { Exit.withheld.code }
}
