// Puts an analysis into words, and names readings by their lines in the log.
import ./analysis { Analysis, Results }
import ./curve { Curve, Sample }
import ./fit
import ./log { Label, Legend, Reading }
import ./offset { Offset }
import ./stress_range { StressRange }
import ./stretch { Flaw, Refusal, Stretch }

// What the user gave.
pub data Request {
  readings: List<Reading>,
  legend: Legend?,
  sample: Sample,
  offset: Offset,
  range: StressRange?,
}

// Returns the reading that a point of the curve came from.
fn Request.reading(self, pulled: Curve, at: Int) -> Reading {
  claim if curve.is_made_from(@readings, @sample, pulled) {
    result == @readings[@readings.size - pulled.points.size + at]
      and identical(pulled.points[at].stress, F64(result.load) / 1e6 / @sample.area)
  }

  @readings.last_items(pulled.points.size)[at]
}

fn Request.lines(self, pulled: Curve, first: Int, last: Int) -> Text {
  "lines {@reading(pulled, first).line} to {@reading(pulled, last).line}"
}

// At least four significant digits.
fn figure(value: F64) -> Text {
  if value == 0.0 { return "0" }
  rounded_up = value.abs() * 1.00005  // So that 99.999 has the places of 100.
  value.to_fixed((3.0 - rounded_up.log10().floor()).to_int_clamped(0, 100))
}

// Adding zero keeps a tiny negative number from printing with a sign.
fn fixed(value: F64, places: Int) -> Text { (value.round_to(places) + 0.0).to_fixed(places) }

fn percent(share: F64) -> Text { "{(share * 100.0).to_fixed(2)}%" }

fn row(label: Str, value: Str) -> Text { "{label.pad_end(19)}{value}\n" }

fn flaw_text(flaw: Flaw, flawed: Stretch) -> Text {
  match flaw {
    :sparse => "has too wide a gap between its readings"
    :bent => "bows by {percent(flawed.fit.bend)} of its rise, "
      + "and the limit is {percent(stretch.max_bend)}"
    :noisy => "has a slope that's uncertain by {percent(flawed.fit.uncertainty)}, "
      + "and the limit is {percent(stretch.max_uncertainty)}"
    :steeper_before if flawed.first == 0 =>
      "starts with a steeper part of the curve, so the sample may have yielded"
    :steeper_before => "comes after a steeper part of the curve, so the sample may have yielded"
    :reloading => "comes after the sample was loaded and unloaded, so it may have yielded"
    :steeper_after => "comes before a steeper part of the curve, so it may be slack"
    :ends_too_low => "ends too far below the knee of the curve to rule out a gradual bend"
  }
}

fn Request.range_text(self, pulled: Curve, first: Int, last: Int, fault: Str) -> Text {
  "the modulus range gives a stretch, on {@lines(pulled, first, last)}, that {fault}"
}

fn Request.refusal_text(self, pulled: Curve, refusal: Refusal) -> Text {
  match refusal {
    :starts_late => "the load is already over {stretch.latest_start * 100.0}% of its peak on line "
      + "{@reading(pulled, 0).line}, so the log has missed the early part of the curve"
    :starts_sparsely(from, to) =>
      "the curve rises with no reading between {figure(from)} and {figure(to)} MPa, and then in "
        + "far smaller steps, so the sample may have yielded unseen"
    :too_few_readings => "a straight stretch needs {fit.min_points} readings between "
      + "{curve.loaded_percent}% of the peak load and the peak, and there are too few"
    :never_stretches => "the extension doesn't grow as the load rises"
    :flawed(steepest, flaw) => "no stretch is credibly straight. The steepest, on "
      + "{@lines(pulled, steepest.first, steepest.last)}, {flaw_text(flaw, steepest)}"
    :range_has_too_few =>
      "the modulus range gives a stretch of fewer than {fit.min_points} readings"
    :range_never_rises(first, last) =>
      @range_text(pulled, first, last, "doesn't rise as the extension grows")
    :range_flawed(named, flaw) =>
      @range_text(pulled, named.first, named.last, flaw_text(flaw, named))
    :range_too_short(named) => @range_text(
      pulled,
      named.first,
      named.last,
      "is too short to rule out a gradual bend",
    ) + ", and no stretch that doubles the stress is credibly straight"
  }
}

fn Request.figures(self, results: Results) -> Text {
  yield_text = match results.offset_yield {
    :met(stress, _) => "{figure(stress)} MPa at {@offset} offset"
    :slipped(_) => "none: the curve meets the {@offset} offset line, but the grips may have slipped"
    :too_far_apart(_) =>
      "none: the readings on either side of the {@offset} offset line are too far apart"
    :never_met(_) => "none: the curve never meets the {@offset} offset line"
    :unconfirmed(_) =>
      "none: the curve doesn't stay past the {@offset} offset line for three readings"
    :offset_within_noise => "none: an offset of {@offset} is within the noise of the readings"
  }

  row("Modulus", "{figure(results.stretch.fit.line.slope / 1000.0)} GPa")
    + row("Offset yield", yield_text)
    + row("Ultimate strength", "{figure(results.curve.peak_stress())} MPa")
}

fn label_text(label: Label) -> Text { "\"{label.heading}\" as {label.unit.symbol}" }

fn Request.header_row(self) -> Text {
  legend = @legend else return ""
  row("Header", "line {legend.line}: {label_text(legend.load)}, {label_text(legend.extension)}")
}

fn Request.range_row(self) -> Text {
  range = @range else return ""
  row("Modulus range", "{figure(range.low)} to {figure(range.high)} MPa")
}

fn Request.evidence(self, results: Results) -> Text {
  (pulled, straight) = (results.curve, results.stretch)
  (low, high) = (pulled.points[straight.first].stress, pulled.points[straight.last].stress)
  stretch_text = "{@lines(pulled, straight.first, straight.last)}: "
    + "{straight.last - straight.first + 1} readings, from {figure(low)} to {figure(high)} MPa"

  peak = @reading(pulled, pulled.peak)
  zero_mm = F64(peak.extension) / log.extension_steps_per_mm
    + straight.fit.line.zero_strain * @sample.length

  yield_row = match results.offset_yield {
    :met(_, after) => row(
      "Yield",
      "between lines {@reading(pulled, after - 1).line} and {@reading(pulled, after).line}",
    )
    :slipped(after) | :too_far_apart(after) =>
      row("Yield", "not taken from the crossing on {@lines(pulled, after - 1, after)}")
    :never_met(last) | :unconfirmed(last) =>
      row("Yield", "looked for on {@lines(pulled, straight.last, last)}")
    :offset_within_noise => ""
  }

  @range_row()
    + row("Straight stretch", stretch_text)
    + row("Standard error", "{percent(straight.fit.uncertainty)} of the modulus")
    + row("Zero strain", "at an extension of {fixed(zero_mm, 5)} mm")
    + yield_row
    + row("Peak", "line {peak.line}")
    + @header_row()
}

pub fn Request.report(self, analyzed: Analysis) -> Text {
  match analyzed {
    :reported(results) => "{@figures(results)}\n{@evidence(results)}"
    :withheld(pulled, refusal) => "Results withheld: {@refusal_text(pulled, refusal)}.\n"
    :load_lost(pulled, at) =>
      "Results withheld: the load is lost on line {@reading(pulled, at).line}, before its peak on "
        + "line {@reading(pulled, pulled.peak).line}, so the log may go on past the break.\n"
    :never_loaded => "Results withheld: the load never rises above zero.\n"
  }
}

// Returns the figures that a point was used for, with spaces between them.
fn uses_of(results: Results, at: Size) -> Text {
  var figures = List<Str>()
  if results.stretch.first <= at <= results.stretch.last { figures.push("modulus") }
  if results.offset_yield is :met(_, after) and after - 1 <= at <= after { figures.push("yield") }
  if at == results.curve.peak { figures.push("peak") }
  figures.join(" ")
}

// The rezeroed curve as CSV, with a row for each of its points.
pub fn Request.curve_table(self, results: Results) -> Text {
  var text = "line,strain,stress_mpa,used_for\n"
  origin = @reading(results.curve, results.curve.peak).extension
  for at, point in results.curve.points {
    // The strain comes from the reading, since a point that isn't loaded has none.
    Reading { line, extension, .. } = @reading(results.curve, at)
    strain = fixed(@sample.strain(extension - origin) - results.stretch.fit.line.zero_strain, 8)
    text.add("{line},{strain},{fixed(point.stress, 4)},{uses_of(results, at)}\n")
  }

  text
}

expect fixed(-1e-9, 5) == "0.00000" and fixed(-0.25, 2) == "-0.25"
expect figure(each(99.9999, 100.0, 100.04)) == "100.0"
expect figure(12345.6) == "12346" and figure(-0.012344) == "-0.01234"
