// Checks that a log shows the early part of its curve.
part of stretch

// A curve whose first loaded reading is above this share of its peak may already have yielded.
pub const latest_start = 0.25

// The yield can hide in any of this many of the lowest gaps between a curve's stresses, if the gap
// is over this share of the peak. Higher up, the readings under a gap show the steeper start.
const lowest_gaps = 3
const wide_gap = 0.05

// The steps above a gap are far smaller than it, if this many readings are in the middle half of
// another such gap. A hold at either end of that one isn't counted.
const small_steps = 3
const middle_start = 0.25
const middle_end = 0.75

// Fails if the sample may have yielded before there were enough readings to show it, since its
// hardening can be just as straight. This goes by the stresses alone, which slack can't change.
fn check_start(curve: Curve) fails Refusal {
  claim if succeeds { not starts_late(curve) }
  claim if fails refusal {
    refusal is :starts_late | :starts_sparsely(_, _) and is_fair(curve, refusal)
  }

  (rising, peak) = (curve.points[..curve.peak + 1], curve.peak_stress())
  if rising[0].stress > latest_start * peak { fail Refusal.starts_late }

  var from = peak * F64(loaded_percent) / 100.0
  for _ in 0..lowest_gaps {
    var to = peak
    for point in rising {
      if from < point.stress < to { to = point.stress }
    }

    gap = to - from
    (low, high) = (to + middle_start * gap, to + middle_end * gap)
    if gap > wide_gap * peak and rising.count(point => low < point.stress < high) >= small_steps {
      fail Refusal.starts_sparsely(from, to)
    }

    from = to
  }
}
