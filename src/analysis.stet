// All that's worked out from a log. It depends only on the readings that are in its Curve.
part slack

import ./curve { Curve, Sample }
import ./fit { Fit }
import ./load_loss
import ./log { Reading }
import ./offset_yield { Yield }
import ./stress_range { StressRange }
import ./stretch { Refusal, Stretch }

pub data Results { curve: Curve, stretch: Stretch, offset_yield: Yield }

pub type Analysis =
  | reported(Results)
  | withheld(Curve, Refusal)
  | load_lost(Curve, at: Size)  // Also withheld. The step to this point loses the load.
  | never_loaded

spec fn is_right_stretch(pulled: Curve, range: StressRange?, used: Stretch) -> Bool {
  named = range else return stretch.is_right_choice(pulled.up_to_peak(), used)
  stretch.is_right_choice_in(pulled.up_to_peak(), named, used)
}

spec fn is_fair(pulled: Curve, range: StressRange?, refusal: Refusal) -> Bool {
  named = range else return stretch.is_fair(pulled.up_to_peak(), refusal)
  stretch.is_fair_in(pulled.up_to_peak(), named, refusal)
}

// The search never sees past the peak, since a gauge may read anything once the sample has broken.
fn stretch_for(pulled: Curve, range: StressRange?) -> Stretch fails Refusal {
  rising = pulled.up_to_peak()
  if range is some(named) { stretch.find_in(rising, named) } else { stretch.find(rising) }
}

pub fn analyze(
  readings: [Reading],
  sample: Sample,
  offset: F64,
  range: StressRange? = none,
) -> Analysis {
  // What each part proves holds of the whole, for this log, sample, offset and range.
  claim match result {
    :reported(results) => curve.is_made_from(readings, sample, results.curve)
      and is_right_stretch(results.curve, range, results.stretch)
      and offset_yield.is_yield_of(results.curve, results.stretch, offset, results.offset_yield)
    :withheld(pulled, refusal) =>
      curve.is_made_from(readings, sample, pulled) and is_fair(pulled, range, refusal)
    :load_lost(pulled, at) => {
      first = readings.size - pulled.points.size
      curve.is_made_from(readings, sample, pulled)
        and stretch_for(pulled, range) returns straight
        and load_loss.is_first_lost(
          readings,
          first + straight.first,
          first + pulled.peak,
          first + at,
        )
    }
    :never_loaded => every reading in readings { reading.load <= 0 }
  }

  // There are no figures if the load is lost between the start of the stretch and the peak.
  claim if result is :reported(results) {
    first = readings.size - results.curve.points.size
    load_loss.is_kept(readings, first + results.stretch.first, first + results.curve.peak)
  }

  // The modulus is never fitted to a reading outside the range, give or take rounding.
  claim if result is :reported(results) and range is some(named) {
    (points, used) = (results.curve.points, results.stretch)
    Fit.of(points[used.first..used.last + 1]) is some(fitted)
      and identical(fitted, used.fit)
      and every at in used.first..used.last + 1 {
        named.low - 1e-15 * named.low <= points[at].stress <= named.high + 1e-15 * named.high
      }
  }

  pulled = Curve.of(readings, sample) else return :never_loaded
  straight = stretch_for(pulled, range) catch refusal { return :withheld(pulled, refusal) }

  // The load can't be lost within the stretch, since every reading there is loaded.
  curve_readings = readings.last_items(pulled.points.size)
  if load_loss.find(curve_readings, straight.last, pulled.peak) is some(at) {
    return :load_lost(pulled, at)
  }

  yielded = offset_yield.find(pulled, straight, offset)
  :reported(Results { curve: pulled, stretch: straight, offset_yield: yielded })
}

// Two logs that are the same up to the peak get the same stretch and modulus, or are both withheld.
pub proof fn nothing_after_the_peak_changes_the_modulus(
  one: [Reading],
  other: [Reading],
  peak: Size,
  sample: Sample,
  offset: F64,
  range: StressRange?,
) {
  require curve.is_first_peak(one, peak), curve.is_first_peak(other, peak)
  require every i in 0..peak + 1 { one[i] == other[i] }

  claim if analyze(one, sample, offset, range) returns a
      and analyze(other, sample, offset, range) returns b {
    (a is :reported(_)) == (b is :reported(_))
      and if a is :reported(x) and b is :reported(y) { identical(x.stretch, y.stretch) }
  }

  // The two curves are the same up to the peak, and so are the places where the load is lost.
  if Curve.of(one, sample) is some(a) and Curve.of(other, sample) is some(b) {
    prove one.size - a.points.size + a.peak == peak and other.size - b.points.size + b.peak == peak
    prove a.peak == b.peak
    prove every i in 0..a.peak + 1 { identical(a.points[i], b.points[i]) }
    prove identical(a.up_to_peak(), b.up_to_peak())
    spec one_readings = one.last_items(a.points.size)
    spec other_readings = other.last_items(b.points.size)
    prove every i in 0..a.peak + 1 { one_readings[i].load == other_readings[i].load }
    prove every at in 0..a.peak {
      load_loss.is_lost_at(one_readings, at) == load_loss.is_lost_at(other_readings, at)
    }
  }
}
