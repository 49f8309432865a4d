// Tests of the command's options, and of the lines that it names. The command_*.tests files have
// the rest, and command.tests has their helpers.
import server/scenarios { CommandResult, run_command }
import ./audit { Audit }
import ./command { expect_outcome, run_on }
import ./metals { Specimen }

// This log's answers can be worked out by hand. With an area of 20 and a length of 50, it has a
// curved start, a modulus of 200 GPa up to 400 MPa with 0.1 mm of slack, and then a slope of 2 GPa
// up to its peak of 500 MPa.
const neat_log = """
  load,extension
  0,0
  300,0.07
  1000,0.11
  2000,0.125
  3000,0.1375
  4000,0.15
  5000,0.1625
  6000,0.175
  8000,0.2
  8040,0.25
  8200,0.45
  8400,0.7
  8600,0.95
  8800,1.2
  10000,2.7
  9000,4
  0,4.1
  """

const neat_report = """
  Modulus            200.0 GPa
  Offset yield       404.0 MPa at 0.2% offset
  Ultimate strength  500.0 MPa

  Straight stretch   lines 6 to 10: 5 readings, from 150.0 to 400.0 MPa
  Standard error     0.00% of the modulus
  Zero strain        at an extension of 0.10000 mm
  Yield              between lines 11 and 12
  Peak               line 16
  Header             line 1: "load" as N, "extension" as mm

  """

const neat_curve = """
  line,strain,stress_mpa,used_for
  4,0.00020000,50.0000,
  5,0.00050000,100.0000,
  6,0.00075000,150.0000,modulus
  7,0.00100000,200.0000,modulus
  8,0.00125000,250.0000,modulus
  9,0.00150000,300.0000,modulus
  10,0.00200000,400.0000,modulus
  11,0.00300000,402.0000,yield
  12,0.00700000,410.0000,yield
  13,0.01200000,420.0000,
  14,0.01700000,430.0000,
  15,0.02200000,440.0000,
  16,0.05200000,500.0000,peak
  17,0.07800000,450.0000,
  18,0.08000000,0.0000,

  """

// Runs the scene on a simulated machine that has the real main.
pub fn with_tool(scene: fn()) {
  scenarios.run(main, autostart: false, files: [("log.csv", neat_log)], scene)
}

// The log and the options

test "the log comes from a file or standard input" with scenarios {
  with_tool(() => {
    expect run_command("log.csv --area 20 --length 50") == CommandResult { stdout: neat_report }
    expect run_on(neat_log) == CommandResult { stdout: neat_report }
  })
}

test "a log that can't be read is refused" with scenarios {
  with_tool(() => {
    expect run_command("x --area 20 --length 50")
      == CommandResult { exit_code: 2, stderr: "tensile: \"x\": no such file or folder\n" }
    expect_outcome("0,0\n5,a\n", :stopped(`line 2: the extension "a" isn't a number`))
  })
}

test "the sample's size has to be given, and above zero" with scenarios {
  with_tool(() => {
    for options in [
      "--area 20",
      "--length 50",
      "--area 0 --length 50",
      "--area 20 --length -1",
      "--area nan --length 50",
      "--area 20 --length inf",
    ] {
      result = run_command("log.csv {options}")
      expect result.exit_code == 2 and result.stdout == ""
    }
  })
}

test "the user chooses the offset" with scenarios {
  with_tool(() => {
    command = "log.csv --area 20 --length 50 --offset"
    expect run_command("{command} 1%").stdout.contains("420.2 MPa at 1% offset\n")
    expect run_command("{command} 0").exit_code == 2

    beyond = run_command("{command} 0.2")
    expect beyond.exit_code == 0
    expect beyond.stdout.contains("none: the curve never meets the 20% offset line\n")
    expect beyond.stdout.contains("Ultimate strength  500.0 MPa\n")
    expect beyond.stdout.contains("looked for on lines 10 to 16\n")
  })
}

// The readings that are named

test "an offset that's within the noise gets a reason, and names no readings" with scenarios {
  noisy = neat_log.replace("4000,0.15", "4010,0.15")
  with_tool(() => {
    result = run_on(noisy, "--offset 0.00001%")
    expect result.exit_code == 0 and not result.stdout.contains("\nYield")
    expect result.stdout.contains("none: an offset of 0.00001% is within the noise of the readings")
  })
}

test "a slip of the grips gets a reason, and names the crossing" with scenarios {
  slipped =
    neat_log.replace("8040,0.25\n8200,0.45", "8000,0.4\n8500,0.4062\n9000,0.4125\n9500,0.4187")
  with_tool(() => {
    result = run_on(slipped)
    expect result.exit_code == 0 and result.stdout.contains("Modulus            200.0 GPa\n")
    expect result.stdout.contains(
      "none: the curve meets the 0.2% offset line, but the grips may have slipped\n"
    )
    expect result.stdout.contains("not taken from the crossing on lines 10 to 11\n")
  })
}

test "--curve prints each loaded reading, and what it was used for" with scenarios {
  with_tool(() => {
    expect run_command("log.csv --area 20 --length 50 --curve")
      == CommandResult { stdout: neat_curve }
  })
}

test "lines are numbered as in the file, whatever is between the readings" with scenarios {
  annotated = neat_log.replace("\n", "\n\n# note\n")  // Line n becomes line 3n - 2.
  with_tool(() => {
    expect run_on(annotated).stdout
      == neat_report
        .replace("lines 6 to 10", "lines 16 to 28")
        .replace("lines 11 and 12", "lines 31 and 34")
        .replace("line 16", "line 46")

    beyond = run_on(annotated, "--offset 0.2")
    expect beyond.stdout.contains("looked for on lines 28 to 46\n")
    late = run_on("# a\n0,0\n\n30,1\n100,2")
    expect late.stdout.contains("of its peak on line 4,")
    bent = run_on("0,0\n\n10,1\n19,2\n#\n27,3\n34,4\n40,5")
    expect bent.stdout.contains("on lines 3 to 8,")
  })
}

table Filler | text: Str {
  blank      | "\n"
  spaces     | "  \r\n"
  comment    | "# 99999,1\n"
}

// Each of `fillers` goes before one of the readings.
fn log_with(specimen: Specimen, fillers: [(u8, Filler)]) -> Text {
  rows = metals.log_text(metals.with_slack(specimen.pulled(), 0.15, until: 12.0)).lines()
  var text = "load,extension\n"
  for at, row in rows {
    for (place, filler) in fillers {
      if Int(place) % rows.size == at { text.add(filler.text) }
    }

    text.add("{row}\n")
  }

  text
}

test "every figure can be worked out again from the lines that are named" (
  specimen: Specimen,
  fillers: List<(u8, Filler)>,
  tenths: u8,
) with scenarios {
  (area, length, offset) = (12.5, 80.0, F64(1 + tenths % 20) / 1000.0)
  input = log_with(specimen, fillers)
  command = "- --area {area} --length {length} --offset {offset}"
  with_tool(() => {
    result = run_command(command, input: input)
    if result.exit_code == 1 and not specimen.is_exactly_straight() { return }

    expect result.exit_code == 0
    checked = Audit { log: input, area, length, offset, report: result.stdout }
    checked.expect_figures()
    checked.expect_curve(run_command("{command} --curve", input: input).stdout)
  })
}

test "with a range, the lines that are named are in it, and every figure follows from them" (
  specimen: Specimen,
  fillers: List<(u8, Filler)>,
  bottom: u8,
  top: u8,
) with scenarios {
  // It's from up to 40% of the strength, to between 80% and 110%.
  low = F64(specimen.strength * (Int(bottom) % 41)) / 100.0
  high = F64(specimen.strength * (80 + Int(top) % 31)) / 100.0
  (input, option) = (log_with(specimen, fillers), "--modulus-range {low}:{high}")
  with_tool(() => {
    result = run_on(input, option)
    is_straight = specimen.is_exactly_straight() and low >= 12.0 and high <= F64(specimen.strength)
    if result.exit_code == 1 and not is_straight { return }

    expect result.exit_code == 0
    checked = Audit { log: input, area: 20.0, length: 50.0, offset: 0.002, report: result.stdout }
    checked.expect_range(low, high)
    checked.expect_figures()
    checked.expect_curve(run_on(input, "{option} --curve").stdout)
  })
}
