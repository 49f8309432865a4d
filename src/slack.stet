// Proves how far slack in the grips is sure to leave the answers alone.
part of analysis

// Two logs get exactly the same analysis if they have the same loads from the first that's 5% of
// the peak, and their extensions differ by a constant wherever the load is that high. Under that
// load they may have any extensions, and before it each may have any number of readings.
pub proof fn slack_changes_nothing(
  tight: [Reading],
  loose: [Reading],
  tight_start: Size,
  loose_start: Size,
  peak: Size,
  slack: Int,
  sample: Sample,
  offset: F64,
  range: StressRange?,
) {
  require curve.is_first_peak(tight, peak), curve.is_first_loaded(tight, tight_start, peak)
  require loose.size - loose_start == tight.size - tight_start
  require every i in 0..loose_start { loose[i].load * 20 < tight[peak].load }
  require every i in loose_start..loose.size {
    same = tight[i - loose_start + tight_start]
    loose[i].load == same.load
      and if same.load * 20 >= tight[peak].load { loose[i].extension == same.extension + slack }
  }

  claim if analyze(tight, sample, offset, range) returns before {
    if analyze(loose, sample, offset, range) returns after { identical(before, after) }
  }

  // The two logs make the same curve, and the analysis sees only that and its readings' loads.
  if Curve.of(tight, sample) is some(a) and Curve.of(loose, sample) is some(b) {
    prove every i in 0..a.points.size { identical(a.points[i], b.points[i]) }
    prove identical(a, b)
    spec tight_readings = tight.last_items(a.points.size)
    spec loose_readings = loose.last_items(a.points.size)
    prove every i in 0..a.points.size { tight_readings[i].load == loose_readings[i].load }
    prove every at: Int {
      load_loss.is_lost_at(tight_readings, at) == load_loss.is_lost_at(loose_readings, at)
    }
  }
}

// Slack that lasts longer can change which stretch is chosen. But if it doesn't, and it's over by
// the start of that stretch, the answers are exactly the same.
pub proof fn slack_below_the_stretch_changes_no_figure(
  tight: [Reading],
  loose: [Reading],
  slack_end: Size,
  slack: Int,
  sample: Sample,
  offset: F64,
  range: StressRange?,
) {
  require loose.size == tight.size
  require every i in 0..tight.size { loose[i].load == tight[i].load }
  require every i in slack_end..tight.size { loose[i].extension == tight[i].extension + slack }

  claim if analyze(tight, sample, offset, range) returns :reported(a)
      and analyze(loose, sample, offset, range) returns :reported(b)
      and a.stretch.first == b.stretch.first
      and a.stretch.last == b.stretch.last
      and tight.size - a.curve.points.size + a.stretch.first >= slack_end {
    identical(a.stretch.fit, b.stretch.fit)
      and identical(a.offset_yield, b.offset_yield)
      and identical(a.curve.peak_stress(), b.curve.peak_stress())
  }

  if analyze(tight, sample, offset, range) returns :reported(a)
      and analyze(loose, sample, offset, range) returns :reported(b)
      and a.stretch.first == b.stretch.first
      and a.stretch.last == b.stretch.last
      and tight.size - a.curve.points.size + a.stretch.first >= slack_end {
    prove a.curve.points.size - a.curve.peak == b.curve.points.size - b.curve.peak
    prove a.curve.points.size == b.curve.points.size
    prove every i in a.stretch.first..a.curve.points.size {
      identical(a.curve.points[i], b.curve.points[i])
    }

    same_yield(a.curve, b.curve, a.stretch, offset, a.offset_yield, b.offset_yield)
  }
}

// The yield depends on nothing before the stretch.
proof fn same_yield(a: Curve, b: Curve, used: Stretch, offset: F64, of_a: Yield, of_b: Yield) {
  require a.points.size == b.points.size, a.peak == b.peak, used.last <= a.peak
  require every i in used.first..a.points.size { identical(a.points[i], b.points[i]) }
  require offset_yield.is_yield_of(a, used, offset, of_a),
    offset_yield.is_yield_of(b, used, offset, of_b)
  claim identical(of_a, of_b)

  line = used.fit.line
  prove every at: Int {
    offset_yield.shows_it_whole(a, line.slope, at) == offset_yield.shows_it_whole(b, line.slope, at)
  }

  prove every at in 0..a.points.size {
    offset_yield.is_unbroken(a, line.slope, at) == offset_yield.is_unbroken(b, line.slope, at)
  }

  prove every at in used.first..a.points.size {
    offset_yield.is_past(a, line, offset, at) == offset_yield.is_past(b, line, offset, at)
  }

  // With no crossing, both name the same last point before the break.
  if of_a is :never_met(x) | :unconfirmed(x) and of_b is :never_met(y) | :unconfirmed(y) {
    prove offset_yield.is_unbroken(a, line.slope, x) and offset_yield.is_unbroken(b, line.slope, y)
  }
}
