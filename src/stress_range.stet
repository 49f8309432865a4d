// The stresses between which the modulus is to be taken, and the part of a curve that they mark.
import ./curve { Curve }

// In MPa.
pub data StressRange { low: F64, high: F64 }

// Dividing a load by the area rounds, which mustn't put a reading that's exactly at a limit outside
// it. This share of the limit allows for that.
const rounding = 1e-15

StressRange is Shown {
  fn text(self) -> Text { "{@low}:{@high}" }
}

pub StressRange is FromText {
  misfit = "has to be two stresses from 0 to 1e9 MPa, the first below the second, such as 60:180"

  fn read(text: Str) -> StressRange? {
    (before, some(after)) = text.cut(':') else return none
    (low, high) = (try before.to_float(), try after.to_float())
    if 0.0 <= low < high <= 1e9 { StressRange { low, high } } else { none }
  }
}

// Returns `(first, end)`, where the points `first..end` are the last run in the range before the
// stress first goes over it, or up to the peak. The run may be empty.
pub fn StressRange.run_in(self, curve: Curve) -> (Size, Size) {
  (floor, ceiling) = (@low - rounding * @low, @high + rounding * @high)
  rising = curve.points[..curve.peak + 1]
  end = rising.find_where(point => not (point.stress <= ceiling)) else rising.size
  under = rising[..end].find_last_where(point => not (point.stress >= floor)) else return (0, end)
  (under + 1, end)
}
