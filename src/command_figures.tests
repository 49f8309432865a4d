// What the command says about each shape of curve: its figures, or why one is missing.
import server/scenarios
import ./command { Outcome, expect_outcome, run_on }
import ./main { with_tool }
import ./metals
import ./steel_bar { Report, bar_log, bar_report, rows, straight_part, up_to_break }

// The yield

// The report on a log that starts with the bar's straight part, and then goes its own way.
fn ending(offset_yield: Str, ultimate: Str, yield_lines: Str, peak_line: Int) -> Outcome {
  :reported(Report { ..bar_report(), offset_yield, ultimate, yield_lines, peak_line })
}

const doesnt_stay = "none: the curve doesn't stay past the 0.2% offset line for three readings"
const too_far_apart = "none: the readings on either side of the 0.2% offset line are too far apart"

test "a jump in the extension at a brittle break isn't yield" with scenarios {
  input = straight_part + rows("7950,0.3 0,0.35")
  outcome = ending(doesnt_stay, "400.0", "looked for on lines 9 to 12", 11)
  with_tool(() => expect_outcome(input, outcome))
}

test "two readings past the line at the end of the log aren't yield" with scenarios {
  input = straight_part + rows("8100,0.15 8200,0.25 8300,0.35")
  outcome = ending(doesnt_stay, "415.0", "looked for on lines 9 to 14", 14)
  with_tool(() => expect_outcome(input, outcome))
}

// 0.25 mm is a strain of 0.5%.
test "a yield is drawn across a gap of 0.5%, and no wider" with scenarios {
  with_tool(() => {
    expect_outcome(
      straight_part + rows("8100,0.15 8300,0.4 8350,0.5 8400,0.6"),
      ending("407.1 MPa at 0.2% offset", "420.0", "between lines 12 and 13", 15),
    )
    expect_outcome(
      straight_part + rows("8100,0.15 8300,0.401 8350,0.5 8400,0.6"),
      ending(too_far_apart, "420.0", "not taken from the crossing on lines 12 to 13", 15),
    )
  })
}

test "mild steel's drop at yield isn't a slip" with scenarios {
  input = straight_part
    + rows("7200,0.12 7200,0.18 7200,0.24 7200,0.4 7200,1 9000,4 10000,9 9600,11 0,11.5")
  outcome = ending("360.0 MPa at 0.2% offset", "500.0", "between lines 13 and 14", 18)
  with_tool(() => expect_outcome(input, outcome))
}

test "a crossing just after the load was off may be a slip" with scenarios {
  input = bar_log.replace("8100,0.15", "1900,0.0238\n200,0.0025")
  slipped = "none: the curve meets the 0.2% offset line, but the grips may have slipped"
  outcome = ending(slipped, "470.0", "not taken from the crossing on lines 13 to 14", 18)
  with_tool(() => expect_outcome(input, outcome))
}

test "an offset that's within the noise costs only the yield" with scenarios {
  report = Report {
    ..bar_report(),
    offset_yield: "none: an offset of 0.0001% is within the noise of the readings",
    yield_lines: none,
  }

  with_tool(() => expect_outcome(bar_log, :reported(report), "--offset 0.0001%"))
}

// Slack

test "a gauge that springs back at the break doesn't get the results withheld" with scenarios {
  tight = metals.points_in(straight_part + "0,0\n")
  loose = metals.with_slack(tight, 0.1, until: 20.0, comes_back: true)
  report = Report {
    ..bar_report(),
    offset_yield: "none: the curve never meets the 0.2% offset line",
    ultimate: "400.0",
    zero: "0.10004",
    yield_lines: "looked for on lines 9 to 11",
    peak_line: 11,
  }

  with_tool(() => expect_outcome(metals.log_text(loose), :reported(report)))
}

// A steel of 200 GPa that's preloaded, let off, and pulled to 400 MPa, all in steps of 5 MPa. Its
// slack is over by 15 MPa, and comes back under that.
fn preloaded_log(preload_steps: Int, slack_mm: F64) -> Text {
  steel = List.filled_by(81, step => {
    stress = 5.0 * F64(step)
    (stress / 2e5 + max(stress - 300.0, 0.0) * 0.000495, stress)
  })

  preloaded = metals.with_reload(steel, preload_steps, 2e5, share: 0.0, count: preload_steps)
  metals.log_text(metals.with_slack(preloaded, slack_mm, until: 15.0, comes_back: true))
}

test "slack that comes back when a preload is let off changes no figure" with scenarios {
  report = Report {
    modulus: "200.0",
    offset_yield: "304.0 MPa at 0.2% offset",
    ultimate: "400.0",
    range: "0 to 180.0",
    stretch: "lines 45 to 77: 33 readings, from 20.00 to 180.0",
    error: "0.00%",
    zero: "0.10000",
    yield_lines: "between lines 101 and 102",
    peak_line: 121,
  }

  in_preload = Report {
    ..report,
    range: "30.00 to 90.00",
    stretch: "lines 7 to 19: 13 readings, from 30.00 to 90.00",
  }

  input = preloaded_log(each(20, 12), each(0.1, 0.0005, 0.0))
  with_tool(() => {
    expect_outcome(preloaded_log(20, 0.1), :reported(report), "--modulus-range 0:180")
    expect_outcome(preloaded_log(20, 0.1), :reported(in_preload), "--modulus-range 30:90")
    for options in ["", "--modulus-range 0:180", "--modulus-range 30:90"] {
      expect run_on(input, options).stdout.lines()[..3] == report.text().lines()[..3]
    }
  })
}

// Withholding

test "withheld results have a reason, and no figures" with scenarios {
  (readings, reason) = each(
    ("0,0 -5,1", "the load never rises above zero"),
    ("0,0", "the load never rises above zero"),
    ("1,5 2,4 3,3 4,2 5,1", "the extension doesn't grow as the load rises"),
    (
      "0,0 30,1 100,2",
      "the load is already over 25% of its peak on line 2, so the log has missed the early part "
        + "of the curve",
    ),
    (
      "0,0 10,1 100,2",
      "a straight stretch needs 5 readings between 5% of the peak load and the peak, and there "
        + "are too few",
    ),
  )
  with_tool(() => expect_outcome(rows(readings), :withheld(reason)))
}

test "each flaw in a stretch has its own reason" with scenarios {
  (readings, flaw) = each(
    ("10,1 20,2 30,3 40,4 90,9", "1 to 5, has too wide a gap between its readings"),
    ("0,0 10,1 19,2 27,3 34,4 40,5", "2 to 6, bows by 2.79% of its rise, and the limit is 0.15%"),
    (
      "10.1,1 19.6,2 30.6,3 39.6,4 50.1,5",
      "1 to 5, has a slope that's uncertain by 1.53%, and the limit is 1.25%",
    ),
    (
      "20,0.9 60,1 80,2 100,3 120,4 140,5",
      "2 to 6, comes after a steeper part of the curve, so the sample may have yielded",
    ),
    (
      "10,0 45,3.5 50,9 10,5 20,6 30,7 40,8 51,9.1",
      "4 to 8, comes after the sample was loaded and unloaded, so it may have yielded",
    ),
    (
      "10,1 20,2 30,3 40,4 50,5 58,5",
      "1 to 5, comes before a steeper part of the curve, so it may be slack",
    ),
    (
      "11,1.1 20,2 30,3 40,4 50,5 210,40",
      "1 to 5, ends too far below the knee of the curve to rule out a gradual bend",
    ),
  )
  reason = "no stretch is credibly straight. The steepest, on lines {flaw}"
  with_tool(() => expect_outcome(rows(readings), :withheld(reason)))
}

test "hardening isn't the modulus of a log with a reading or two up to yield" with scenarios {
  (count, slope, gap) = each((500, 1300.0, "42.44 and 200.0"), (1000, 600.0, "100.0 and 200.0"))
  points = metals.sampled(0.0, 0.5, count, x => min(2e5 * x, 200.0 + slope * (x - 0.001)))
  reason = "the curve rises with no reading between {gap} MPa, and then in far smaller steps, so "
    + "the sample may have yielded unseen"
  options = each("", "--modulus-range 300:700", "--modulus-range 200:210")
  with_tool(() => expect_outcome("0,0\n{metals.log_text(points)}", :withheld(reason), options))
}

fn load_lost(lost_line: Int, peak_line: Int) -> Outcome {
  :withheld(
    "the load is lost on line {lost_line}, before its peak on line {peak_line}, so the log may go "
      + "on past the break"
  )
}

test "a spike after the break isn't the ultimate strength" with scenarios {
  input = up_to_break + rows("0,8.2 11000,8.3 12000,8.3 0,8.3")
  with_tool(() => expect_outcome(input, load_lost(20, 22)))
}

test "a spike after the break isn't the ultimate strength with a range either" with scenarios {
  input = bar_log + rows("12000,8.3 0,8.3")
  with_tool(() => expect_outcome(input, load_lost(20, 21), "--modulus-range 80:280"))
}

test "the peak of a second test in the file isn't the ultimate strength" with scenarios {
  second = straight_part + rows("9000,0.15 9100,0.25 9200,0.35 9300,0.5 10400,5 10000,7")
  with_tool(() => expect_outcome(up_to_break + second, load_lost(20, 35)))
}

test "the first loss of the load is the one that's named" with scenarios {
  input = up_to_break + rows("0,8.2 9000,8.3 0,8.3 12000,8.3")
  with_tool(() => expect_outcome(input, load_lost(20, 23)))
}

test "a log with no credible stretch keeps that reason, even if its load is lost" with scenarios {
  with_tool(() => {
    result = run_on(rows("10,1 19,2 27,3 34,4 40,5 0,6 41,7"))
    expect result.exit_code == 1 and result.stdout.contains("no stretch is credibly straight")
  })
}
