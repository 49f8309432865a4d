// What the command does with `--modulus-range`.
import server/scenarios { CommandResult }
import ./command { Outcome, expect_outcome, run_on }
import ./main { with_tool }
import ./metals
import ./steel_bar { Report, bar_log, bar_report, exported_bar, rows, straight_part }

test "a range sets the stretch, and the figures follow from that" with scenarios {
  // This has a curved start and a rounded knee.
  input = rows(
    "0,0 100,0.06 400,0.10502 800,0.10998 1200,0.115 1600,0.12002 2000,0.125 2400,0.12998 "
      + "2800,0.13502 3200,0.14 3600,0.14498 4000,0.15001 4400,0.15504 4800,0.16006 5200,0.16524 "
      + "5600,0.17068 6000,0.1768 6400,0.1844 6800,0.19528 7200,0.21288 7600,0.24377 8000,0.3 "
      + "8400,0.40299 8600,0.6 9000,2 9400,5 9000,7 0,7.2"
  )
  without = Report {
    modulus: "199.8",
    offset_yield: "400.0 MPa at 0.2% offset",
    ultimate: "470.0",
    stretch: "lines 7 to 13: 7 readings, from 100.0 to 220.0",
    error: "0.08%",
    zero: "0.09996",
    yield_lines: "between lines 22 and 23",
    peak_line: 26,
  }

  with_range = Report {
    ..without,
    modulus: "200.1",
    range: "60.00 to 180.0",
    stretch: "lines 5 to 11: 7 readings, from 60.00 to 180.0",
    error: "0.06%",
    zero: "0.10002",
    yield_lines: "between lines 21 and 22",
  }

  with_tool(() => {
    expect_outcome(input, :reported(without))
    expect_outcome(input, :reported(with_range), "--modulus-range 60:180")
  })
}

test "a range is in MPa, whatever the log's units" with scenarios {
  report = Report {
    ..bar_report(7, `line 6: "Load" as kN, "Strain 1" as %`),
    modulus: "199.8",
    range: "62.50 to 310.0",
    stretch: "lines 10 to 15: 6 readings, from 80.00 to 280.0",
    error: "0.23%",
    zero: "-0.00005",
  }

  options = `--modulus-range 62.5:310 --extension-column "strain 1"`
  with_tool(() => expect_outcome(exported_bar, :reported(report), options))
}

test "a range's stretch starts after a dip under it" with scenarios {
  dipped = bar_log.replace("3200,", "1900,0.0238\n2500,0.0312\n3200,")
  report = Report {
    ..bar_report(2),
    modulus: "199.6",
    range: "100.0 to 300.0",
    stretch: "lines 6 to 10: 5 readings, from 125.0 to 280.0",
    error: "0.25%",
    zero: "-0.00011",
  }

  with_tool(() => expect_outcome(dipped, :reported(report), "--modulus-range 100:300"))
}

test "a range that goes above the peak ends there" with scenarios {
  report = Report {
    ..bar_report(),
    offset_yield: "none: the curve never meets the 0.2% offset line",
    ultimate: "400.0",
    range: "220.0 to 500.0",
    stretch: "lines 7 to 11: 5 readings, from 240.0 to 400.0",
    zero: "0.00010",
    yield_lines: "looked for on lines 11 to 11",
    peak_line: 11,
  }

  input = straight_part + "0,0.3"
  with_tool(() => expect_outcome(input, :reported(report), "--modulus-range 220:500"))
}

const range_curve = """
  line,strain,stress_mpa,used_for
  2,0.00020305,40.0000,
  3,0.00039905,80.0000,modulus
  4,0.00060305,120.0000,modulus
  5,0.00080105,160.0000,modulus
  6,0.00099905,200.0000,modulus
  7,0.00120305,240.0000,modulus
  8,0.00140105,280.0000,modulus
  9,0.00159905,320.0000,
  10,0.00180305,360.0000,
  11,0.00200105,400.0000,
  12,0.00300105,405.0000,yield
  13,0.00500105,410.0000,yield
  14,0.00700105,415.0000,
  15,0.01000105,420.0000,
  16,0.04000105,450.0000,
  17,0.10000105,470.0000,peak
  18,0.14000105,450.0000,
  19,0.16000105,430.0000,
  20,0.16400105,0.0000,

  """

test "--curve is rezeroed by a range's stretch, and marks its readings" with scenarios {
  with_tool(() => {
    expect run_on(bar_log, "--modulus-range 80:280 --curve")
      == CommandResult { stdout: range_curve }
  })
}

test "--curve shows a later reading under 5% of the peak, with the strain that was logged"
    with scenarios {
  let_off = rows("6000,0.075 4000,0.05 1900,0.0238 200,-0.3 4000,0.05 8000,0.1")
  input = bar_log.replace("8100,", "{let_off}8100,")
  plotted = range_curve.lines()[..11].join("\n") + "\n" + """
    12,0.00150105,300.0000,
    13,0.00100105,200.0000,
    14,0.00047705,95.0000,
    15,-0.00599895,10.0000,
    16,0.00100105,200.0000,
    17,0.00200105,400.0000,
    18,0.00300105,405.0000,yield
    19,0.00500105,410.0000,yield
    20,0.00700105,415.0000,
    21,0.01000105,420.0000,
    22,0.04000105,450.0000,
    23,0.10000105,470.0000,peak
    24,0.14000105,450.0000,
    25,0.16000105,430.0000,
    26,0.16400105,0.0000,

    """
  with_tool(() => {
    expect run_on(input, "--modulus-range 80:280 --curve") == CommandResult { stdout: plotted }
  })
}

fn refused(what: Str) -> Outcome { :withheld("the modulus range gives {what}") }

test "a range that gives no credible stretch gets a reason" with scenarios {
  (input, range, reason) = each(
    (bar_log, "120:279.9", "a stretch of fewer than 5 readings"),
    (
      bar_log,
      "80:450",
      "a stretch, on lines 3 to 16, that has too wide a gap between its readings",
    ),
    (
      rows("1,5 2,4 3,3 4,2 5,1"),
      "0:1",
      "a stretch, on lines 1 to 5, that doesn't rise as the extension grows",
    ),
    (
      rows("200,0 400,6 1200,12 1400,13 1600,14 1800,15 2000,16"),
      "60:100",
      "a stretch, on lines 3 to 7, that is too short to rule out a gradual bend, and no stretch "
        + "that doubles the stress is credibly straight",
    ),
  )
  with_tool(() => expect_outcome(input, refused(reason), "--modulus-range {range}"))
}

// Its steps are all under 5% of the peak, and the two before yield are averaged away.
test "a range from 0 doesn't get the hardening by taking in the knee" with scenarios {
  points = metals.sampled(0.0, 0.000275, 3, x => 2e5 * x)
    + metals.sampled(0.000275, 0.1, 124, x => 55.0 + 4462.0 * (x - 0.000275))
  reason = "a stretch, on lines 2 to 78, that starts with a steeper part of the curve, so the "
    + "sample may have yielded"
  with_tool(() => expect_outcome(metals.log_text(points), refused(reason), "--modulus-range 0:326"))
}

test "a bad range is refused, by the option's name" with scenarios {
  with_tool(() => {
    for range in ["200:200", "180:60", "-1:60", "0:2e9", "60", "a:b", `""`, ""] {
      result = run_on(bar_log, "--modulus-range {range}")
      expect result.exit_code == 2 and result.stdout == ""
      expect result.stderr.lines()[0].contains("--modulus-range")
    }
  })
}
