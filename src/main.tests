// These tests run the real main on a simulated machine.
import server/scenarios { CommandResult, run_command }
import ./audit { Audit }
import ./command { run_on }
import ./metals { Specimen }

// With an area of 2 and a length of 50, this has a curved start, a modulus of 200 GPa up to 400 MPa
// with 0.1 mm of slack, and then a slope of 2 GPa up to its peak of 500 MPa.
const bar = """
  load,extension
  0,0
  30,0.07
  100,0.11
  200,0.125
  300,0.1375
  400,0.15
  500,0.1625
  600,0.175
  800,0.2
  804,0.25
  820,0.45
  840,0.7
  860,0.95
  880,1.2
  1000,2.7
  900,4
  0,4.1
  """

const bar_report = """
  Modulus            200.0 GPa
  Offset yield       404.0 MPa at 0.2% offset
  Ultimate strength  500.0 MPa

  Straight stretch   lines 6 to 10: 5 readings, from 150.0 to 400.0 MPa
  Standard error     0.00% of the modulus
  Zero strain        at an extension of 0.10000 mm
  Yield              between lines 11 and 12
  Peak               line 16
  Header             line 1: "load" as N, "extension" as mm

  """

pub fn with_tool(scene: fn()) {
  scenarios.run(main, autostart: false, files: [("bar.csv", bar)], scene)
}

fn refusal(message: Str) -> CommandResult {
  CommandResult { exit_code: 2, stderr: "tensile: {message}\n" }
}

test "the log comes from a file or standard input" with scenarios {
  with_tool(() => {
    expect run_command("bar.csv --area 2 --length 50") == CommandResult { stdout: bar_report }
    expect run_command("- --area 2 --length 50", input: bar) == CommandResult { stdout: bar_report }
  })
}

test "a log that can't be read is refused" with scenarios {
  with_tool(() => {
    expect run_command("x --area 2 --length 50") == refusal(`"x": no such file or folder`)
    expect run_command("- --area 2 --length 50", input: "0,0\n5,a\n")
      == refusal(`line 2: the extension "a" isn't a number`)
  })
}

test "the sample's size has to be given, and above zero" with scenarios {
  with_tool(() => {
    for options in [
      "--area 2",
      "--length 50",
      "--area 0 --length 50",
      "--area 2 --length -1",
      "--area nan --length 50",
      "--area 2 --length inf",
    ] {
      result = run_command("bar.csv {options}")
      expect result.exit_code == 2 and result.stdout == ""
    }
  })
}

test "the user chooses the offset" with scenarios {
  with_tool(() => {
    command = "bar.csv --area 2 --length 50 --offset"
    expect run_command("{command} 1%").stdout.contains("420.2 MPa at 1% offset\n")
    expect run_command("{command} 0").exit_code == 2

    beyond = run_command("{command} 0.2")
    expect beyond.exit_code == 0
    expect beyond.stdout.contains("none: the curve never meets the 20% offset line\n")
    expect beyond.stdout.contains("Ultimate strength  500.0 MPa\n")
    expect beyond.stdout.contains("looked for on lines 10 to 16\n")
  })
}

test "an offset that's within the noise gets a reason, and names no readings" with scenarios {
  noisy = bar.replace("400,0.15", "401,0.15")
  with_tool(() => {
    result = run_command("- --area 2 --length 50 --offset 0.00001%", input: noisy)
    expect result.exit_code == 0 and not result.stdout.contains("\nYield")
    expect result.stdout.contains("none: an offset of 0.00001% is within the noise of the readings")
  })
}

test "a slip of the grips gets a reason, and names the crossing" with scenarios {
  slipped = bar.replace("804,0.25\n820,0.45", "800,0.4\n850,0.4062\n900,0.4125\n950,0.4187")
  with_tool(() => {
    result = run_command("- --area 2 --length 50", input: slipped)
    expect result.exit_code == 0 and result.stdout.contains("Modulus            200.0 GPa\n")
    expect result.stdout.contains(
      "none: the curve meets the 0.2% offset line, but the grips may have slipped\n"
    )
    expect result.stdout.contains("not taken from the crossing on lines 10 to 11\n")
  })
}

const bar_curve = """
  line,strain,stress_mpa,used_for
  4,0.00020000,50.0000,
  5,0.00050000,100.0000,
  6,0.00075000,150.0000,modulus
  7,0.00100000,200.0000,modulus
  8,0.00125000,250.0000,modulus
  9,0.00150000,300.0000,modulus
  10,0.00200000,400.0000,modulus
  11,0.00300000,402.0000,yield
  12,0.00700000,410.0000,yield
  13,0.01200000,420.0000,
  14,0.01700000,430.0000,
  15,0.02200000,440.0000,
  16,0.05200000,500.0000,peak
  17,0.07800000,450.0000,
  18,0.08000000,0.0000,

  """

test "--curve prints each loaded reading, and what it was used for" with scenarios {
  with_tool(() => {
    expect run_command("bar.csv --area 2 --length 50 --curve")
      == CommandResult { stdout: bar_curve }
  })
}

test "lines are numbered as in the file, whatever is between the readings" with scenarios {
  annotated = bar.replace("\n", "\n\n# note\n")  // Line n becomes line 3n - 2.
  command = "- --area 2 --length 50"
  with_tool(() => {
    report = run_command("- --area 2 --length 50", input: annotated).stdout
    expect report
      == bar_report
        .replace("lines 6 to 10", "lines 16 to 28")
        .replace("lines 11 and 12", "lines 31 and 34")
        .replace("line 16", "line 46")

    beyond = run_command("{command} --offset 0.2", input: annotated)
    expect beyond.stdout.contains("looked for on lines 28 to 46\n")
    late = run_command(command, input: "# a\n0,0\n\n30,1\n100,2")
    expect late.stdout.contains("of its peak on line 4,")
    bent = run_command(command, input: "0,0\n\n10,1\n19,2\n#\n27,3\n34,4\n40,5")
    expect bent.stdout.contains("on lines 3 to 8,")
  })
}

table Filler | text: Str {
  blank      | "\n"
  spaces     | "  \r\n"
  comment    | "# 99999,1\n"
}

// Each of `fillers` goes before one of the readings.
fn log_with(specimen: Specimen, fillers: [(u8, Filler)]) -> Text {
  rows = metals.log_text(metals.with_slack(specimen.pulled(), 0.15, until: 12.0)).lines()
  var text = "load,extension\n"
  for at, row in rows {
    for (place, filler) in fillers {
      if Int(place) % rows.size == at { text.add(filler.text) }
    }

    text.add("{row}\n")
  }

  text
}

test "every figure can be worked out again from the lines that are named" (
  specimen: Specimen,
  fillers: List<(u8, Filler)>,
  tenths: u8,
) with scenarios {
  (area, length, offset) = (12.5, 80.0, F64(1 + tenths % 20) / 1000.0)
  input = log_with(specimen, fillers)
  command = "- --area {area} --length {length} --offset {offset}"
  with_tool(() => {
    result = run_command(command, input: input)
    if result.exit_code == 1 and not specimen.is_exactly_straight() { return }

    expect result.exit_code == 0
    checked = Audit { log: input, area, length, offset, report: result.stdout }
    checked.expect_figures()
    checked.expect_curve(run_command("{command} --curve", input: input).stdout)
  })
}

// With an area of 20 and a length of 50, these 11 lines are straight up to 400 MPa.
const straight_start = "0,0\n800,0.0101\n1600,0.0199\n2400,0.0301\n3200,0.04\n4000,0.0499\n"
  + "4800,0.0601\n5600,0.07\n6400,0.0799\n7200,0.0901\n8000,0.1\n"

// `rest` is the readings that follow that start, with spaces between them.
fn run_with_rest(rest: Str, options: Str = "") -> CommandResult {
  run_command("- --area 20 --length 50 {options}", input: straight_start + rest.replace(" ", "\n"))
}

// After the straight start, this peaks at 470 MPa, and ends on line 19 just before it breaks.
const ductile = "8100,0.15 8200,0.25 8300,0.35 8400,0.5 9000,2 9400,5 9000,7 8600,8"

// The straight start and the ductile rest, with loads in N and extensions in mm.
const plain_rows = straight_start + "{ductile} 0,8.2\n".replace(" ", "\n")

const export: Str = embed "../examples/export.csv"

// This has a curved start and a rounded knee.
const rounded_rows = (
  "0,0 100,0.06 400,0.10502 800,0.10998 1200,0.115 1600,0.12002 2000,0.125 2400,0.12998 "
    + "2800,0.13502 3200,0.14 3600,0.14498 4000,0.15001 4400,0.15504 4800,0.16006 5200,0.16524 "
    + "5600,0.17068 6000,0.1768 6400,0.1844 6800,0.19528 7200,0.21288 7600,0.24377 8000,0.3 "
    + "8400,0.40299 8600,0.6 9000,2 9400,5 9000,7 0,7.2 "
).replace(" ", "\n")

test "a range sets the stretch, and the figures follow from that" with scenarios {
  with_range = """
    Modulus            200.1 GPa
    Offset yield       400.0 MPa at 0.2% offset
    Ultimate strength  470.0 MPa

    Modulus range      60.00 to 180.0 MPa
    Straight stretch   lines 5 to 11: 7 readings, from 60.00 to 180.0 MPa
    Standard error     0.06% of the modulus
    Zero strain        at an extension of 0.10002 mm
    Yield              between lines 21 and 22
    Peak               line 26

    """
  without = """
    Modulus            199.8 GPa
    Offset yield       400.0 MPa at 0.2% offset
    Ultimate strength  470.0 MPa

    Straight stretch   lines 7 to 13: 7 readings, from 100.0 to 220.0 MPa
    Standard error     0.08% of the modulus
    Zero strain        at an extension of 0.09996 mm
    Yield              between lines 22 and 23
    Peak               line 26

    """
  with_tool(() => {
    expect run_on(rounded_rows, "--modulus-range 60:180") == CommandResult { stdout: with_range }
    expect run_on(rounded_rows) == CommandResult { stdout: without }
  })
}

test "a range is in MPa, whatever the log's units" with scenarios {
  report = """
    Modulus            199.8 GPa
    Offset yield       407.6 MPa at 0.2% offset
    Ultimate strength  470.0 MPa

    Modulus range      62.50 to 310.0 MPa
    Straight stretch   lines 10 to 15: 6 readings, from 80.00 to 280.0 MPa
    Standard error     0.23% of the modulus
    Zero strain        at an extension of -0.00005 mm
    Yield              between lines 19 and 20
    Peak               line 24
    Header             line 6: "Load" as kN, "Strain 1" as %

    """
  with_tool(() => {
    expect run_on(export, `--modulus-range 62.5:310 --extension-column "strain 1"`)
      == CommandResult { stdout: report }
  })
}

test "a range's stretch starts after a dip under it" with scenarios {
  dipped = plain_rows.replace("3200,", "1900,0.0238\n2500,0.0312\n3200,")
  report = """
    Modulus            199.6 GPa
    Offset yield       407.6 MPa at 0.2% offset
    Ultimate strength  470.0 MPa

    Modulus range      100.0 to 300.0 MPa
    Straight stretch   lines 6 to 10: 5 readings, from 125.0 to 280.0 MPa
    Standard error     0.25% of the modulus
    Zero strain        at an extension of -0.00011 mm
    Yield              between lines 14 and 15
    Peak               line 19

    """
  with_tool(() => {
    expect run_on(dipped, "--modulus-range 100:300") == CommandResult { stdout: report }
  })
}

test "a range that goes above the peak ends there" with scenarios {
  report = """
    Modulus            200.2 GPa
    Offset yield       none: the curve never meets the 0.2% offset line
    Ultimate strength  400.0 MPa

    Modulus range      220.0 to 500.0 MPa
    Straight stretch   lines 7 to 11: 5 readings, from 240.0 to 400.0 MPa
    Standard error     0.30% of the modulus
    Zero strain        at an extension of 0.00010 mm
    Yield              looked for on lines 11 to 11
    Peak               line 11

    """
  with_tool(() => {
    expect run_with_rest("0,0.3", "--modulus-range 220:500") == CommandResult { stdout: report }
  })
}

test "--curve is rezeroed by a range's stretch, and marks its readings" with scenarios {
  plotted = """
    line,strain,stress_mpa,used_for
    2,0.00020305,40.0000,
    3,0.00039905,80.0000,modulus
    4,0.00060305,120.0000,modulus
    5,0.00080105,160.0000,modulus
    6,0.00099905,200.0000,modulus
    7,0.00120305,240.0000,modulus
    8,0.00140105,280.0000,modulus
    9,0.00159905,320.0000,
    10,0.00180305,360.0000,
    11,0.00200105,400.0000,
    12,0.00300105,405.0000,yield
    13,0.00500105,410.0000,yield
    14,0.00700105,415.0000,
    15,0.01000105,420.0000,
    16,0.04000105,450.0000,
    17,0.10000105,470.0000,peak
    18,0.14000105,450.0000,
    19,0.16000105,430.0000,
    20,0.16400105,0.0000,

    """
  with_tool(() => {
    expect run_on(plain_rows, "--modulus-range 80:280 --curve") == CommandResult { stdout: plotted }
  })
}

fn expect_range_withheld(input: Str, range: Str, reason: Str) {
  message = "Results withheld: the modulus range gives {reason}.\n"
  expect run_on(input, "--modulus-range {range}") == CommandResult { exit_code: 1, stdout: message }
  expect run_on(input, "--modulus-range {range} --curve")
    == CommandResult { exit_code: 1, stderr: "tensile: {message}" }
}

test "a range that gives no credible stretch gets a reason" with scenarios {
  with_tool(() => {
    expect_range_withheld(plain_rows, "120:279.9", "a stretch of fewer than 5 readings")
    expect_range_withheld(
      plain_rows,
      "80:450",
      "a stretch, on lines 3 to 16, that has too wide a gap between its readings",
    )
    expect_range_withheld(
      "1,5\n2,4\n3,3\n4,2\n5,1",
      "0:1",
      "a stretch, on lines 1 to 5, that doesn't rise as the extension grows",
    )
    expect_range_withheld(
      "200,0\n400,6\n1200,12\n1400,13\n1600,14\n1800,15\n2000,16",
      "60:100",
      "a stretch, on lines 3 to 7, that is too short to rule out a gradual bend, and no stretch "
        + "that doubles the stress is credibly straight",
    )
  })
}

test "a bad range is refused, by the option's name" with scenarios {
  with_tool(() => {
    for range in ["200:200", "180:60", "-1:60", "0:2e9", "60", "a:b", `""`, ""] {
      result = run_on(plain_rows, "--modulus-range {range}")
      expect result.exit_code == 2 and result.stdout == ""
      expect result.stderr.lines()[0].contains("--modulus-range")
    }
  })
}

test "with a range, the lines that are named are in it, and every figure follows from them" (
  specimen: Specimen,
  fillers: List<(u8, Filler)>,
  bottom: u8,
  top: u8,
) with scenarios {
  // It's from up to 40% of the strength, to between 80% and 110%.
  low = F64(specimen.strength * (Int(bottom) % 41)) / 100.0
  high = F64(specimen.strength * (80 + Int(top) % 31)) / 100.0
  (input, option) = (log_with(specimen, fillers), "--modulus-range {low}:{high}")
  with_tool(() => {
    result = run_on(input, option)
    is_straight = specimen.is_exactly_straight() and low >= 12.0 and high <= F64(specimen.strength)
    if result.exit_code == 1 and not is_straight { return }

    expect result.exit_code == 0
    checked = Audit { log: input, area: 20.0, length: 50.0, offset: 0.002, report: result.stdout }
    checked.expect_range(low, high)
    checked.expect_figures()
    checked.expect_curve(run_on(input, "{option} --curve").stdout)
  })
}

// Its steps are all under 5% of the peak, and the two before yield are averaged away.
test "nor does a range from 0 get the hardening by taking in the knee" with scenarios {
  points = metals.sampled(0.0, 0.000275, 3, x => 2e5 * x)
    + metals.sampled(0.000275, 0.1, 124, x => 55.0 + 4462.0 * (x - 0.000275))
  reason = "a stretch, on lines 2 to 78, that starts with a steeper part of the curve, so the "
    + "sample may have yielded"
  with_tool(() => expect_range_withheld(metals.log_text(points), "0:326", reason))
}
