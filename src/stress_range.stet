// The stresses between which the modulus is to be taken, and the part of a curve that they mark.
import ./curve { Curve, Point }

// In MPa.
pub data StressRange { low: F64, high: F64 }

// Dividing a load by the area rounds, which mustn't put a reading that's exactly at a limit outside
// it. This share of the limit allows for that.
const rounding = 1e-15

StressRange is Shown {
  fn text(self) -> Text { "{@low}:{@high}" }
}

pub StressRange is FromText {
  misfit = "has to be two stresses from 0 to 1e9 MPa, the first below the second, such as 60:180"

  fn read(text: Str) -> StressRange? {
    (before, some(after)) = text.cut(':') else return none
    (low, high) = (try before.to_float(), try after.to_float())
    if 0.0 <= low < high <= 1e9 { StressRange { low, high } } else { none }
  }
}

// Returns `(first, end)`, where the points `first..end` are the last loaded run in the range
// before the stress first goes over it, or up to the peak. The run may be empty.
pub fn StressRange.run_in(self, curve: Curve) -> (Size, Size) {
  claim is_run(curve, self, result.0, result.1)

  (floor, ceiling) = (@low - rounding * @low, @high + rounding * @high)
  rising = curve.points[..curve.peak + 1]
  end = rising.find_where(point => not (point.stress <= ceiling)) else rising.size
  under = rising[..end].find_last_where(point => not (point.is_loaded() and point.stress >= floor))
    else return (0, end)
  (under + 1, end)
}

// The rule, for the claims. It spells out the allowance for rounding, so that changing the constant
// above doesn't change what's claimed.

spec fn is_over(range: StressRange, stress: F64) -> Bool {
  not (stress <= range.high + 1e-15 * range.high)
}

// Whether the point is under the range, or under 5% of the peak load.
spec fn is_under(range: StressRange, point: Point) -> Bool {
  not (point.stress >= range.low - 1e-15 * range.low) or not point.is_loaded()
}

// Whether the points `first..end` are the ones that the range sets.
pub spec fn is_run(curve: Curve, range: StressRange, first: Int, end: Int) -> Bool {
  0 <= first <= end <= curve.peak + 1
    and (every at in 0..end { not is_over(range, curve.points[at].stress) })
    and (end == curve.peak + 1 or is_over(range, curve.points[end].stress))
    and (every at in first..end { not is_under(range, curve.points[at]) })
    and (first == 0 or is_under(range, curve.points[first - 1]))
}
