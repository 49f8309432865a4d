// What it means for a stretch to be credible, for the claims. It spells out its limits and shares
// no helper with the search, so that a slip there can't change what's claimed.
part of stretch

// Whether the stretch comes before the peak, stays loaded, doubles the stress, and has the line
// that's fitted to just the points that it names.
pub spec fn is_drawn_from(curve: Curve, stretch: Stretch) -> Bool {
  stretch.last <= curve.peak
    and (every at in stretch.first..stretch.last + 1 { curve.points[at].is_loaded() })
    and curve.points[stretch.first].stress <= curve.points[stretch.last].stress / 2.0
    and Fit.of(curve.points[stretch.first..stretch.last + 1]) is some(fitted)
    and identical(fitted, stretch.fit)
}

spec fn line_stress(stretch: Stretch, point: Point) -> F64 {
  stretch.fit.line.slope * (point.strain - stretch.fit.line.zero_strain)
}

spec fn is_above(stretch: Stretch, point: Point, margin: F64) -> Bool {
  point.is_loaded() and point.stress - line_stress(stretch, point) > margin
}

spec fn is_under(stretch: Stretch, point: Point, margin: F64) -> Bool {
  point.is_loaded() and point.stress - line_stress(stretch, point) < -margin
}

// This share of a stress, and what noise could add to it.
spec fn with_noise_of(stretch: Stretch, share: F64, stress: F64) -> F64 {
  (share + 3.0 * stretch.fit.uncertainty) * stress + 5.0 * stretch.fit.scatter
}

spec fn is_steeper_before(curve: Curve, stretch: Stretch) -> Bool {
  (start, top) = (curve.points[0], curve.points[stretch.last].stress)
  (wide, narrow) = (with_noise_of(stretch, 0.05, top), with_noise_of(stretch, 0.01, top))
  dips_under = any at in 0..stretch.first { is_under(stretch, curve.points[at], wide) }
  starts_steeply = any at in 0..stretch.last {
    (rise, run) = (curve.points[at].stress - start.stress, curve.points[at].strain - start.strain)
    curve.points[at].is_loaded() and rise > 2.0 * stretch.fit.line.slope * run + narrow
  }

  dips_under or (is_under(stretch, start, narrow) and starts_steeply)
}

spec fn follows_a_set(curve: Curve, stretch: Stretch) -> Bool {
  top = curve.points[stretch.last].stress
  was_as_high = any at in 0..stretch.first { curve.points[at].stress >= 0.85 * top }
  was_shorter = any at in 0..stretch.first {
    point = curve.points[at]
    point.stress > top / 2.0 and is_above(stretch, point, with_noise_of(stretch, 0.01, top))
  }

  was_as_high and was_shorter
}

// Whether each loaded point holds half of the line's stress from the end of the stretch up to this
// point, and the curve never drops from over a quarter of its peak to under 5% of where it was.
spec fn is_before_knee(curve: Curve, stretch: Stretch, at: Int) -> Bool {
  at < curve.points.size and every i in stretch.last..at + 1 {
    not (curve.points[i].is_loaded()
        and curve.points[i].stress < line_stress(stretch, curve.points[i]) / 2.0)
      and not (i > stretch.last
        and curve.points[i].stress < 0.05 * curve.points[i - 1].stress
        and curve.points[i - 1].stress > 0.25 * curve.points[curve.peak].stress)
  }
}

spec fn is_steeper_after(curve: Curve, stretch: Stretch, rivals: [Stretch]) -> Bool {
  climbs_above = any at in stretch.last..curve.points.size {
    point = curve.points[at]
    is_before_knee(curve, stretch, at)
      and is_above(stretch, point, with_noise_of(stretch, 0.05, point.stress))
  }

  climbs_above or any rival in rivals {
    rival.last > stretch.last
      and rival.fit.line.slope * (1.0 - 3.0 * rival.fit.uncertainty)
        > stretch.fit.line.slope * (1.03 + 2.0 * stretch.fit.uncertainty)
  }
}

spec fn ends_too_low(curve: Curve, stretch: Stretch) -> Bool {
  reach = 0.25 + 25.0 * stretch.fit.uncertainty
  any at in stretch.last..curve.points.size {
    is_before_knee(curve, stretch, at)
      and curve.points[stretch.last].stress < reach * curve.points[at].stress
  }
}

// `rivals` are all the stretches that were tried.
spec fn has_flaw(curve: Curve, stretch: Stretch, rivals: [Stretch], flaw: Flaw) -> Bool {
  if stretch.last >= curve.points.size { return true }
  match flaw {
    :sparse => stretch.fit.widest_gap > 0.4
    :bent => not (stretch.fit.bend <= 0.0015)
    :noisy => not (stretch.fit.uncertainty <= 0.0125)
    :steeper_before => is_steeper_before(curve, stretch)
    :reloading => follows_a_set(curve, stretch)
    :steeper_after => is_steeper_after(curve, stretch, rivals)
    :ends_too_low => ends_too_low(curve, stretch)
  }
}

spec fn is_credible(curve: Curve, stretch: Stretch, rivals: [Stretch]) -> Bool {
  not has_flaw(curve, stretch, rivals, :sparse)
    and not has_flaw(curve, stretch, rivals, :bent)
    and not has_flaw(curve, stretch, rivals, :noisy)
    and not has_flaw(curve, stretch, rivals, :steeper_before)
    and not has_flaw(curve, stretch, rivals, :reloading)
    and not has_flaw(curve, stretch, rivals, :steeper_after)
    and not has_flaw(curve, stretch, rivals, :ends_too_low)
}

spec fn starts_late(curve: Curve) -> Bool {
  curve.points[0].stress > 0.25 * curve.points[curve.peak].stress
}

// Whether the curve skips over 5% of its peak on the way up, and then has three readings within
// half as much.
spec fn jumps_then_creeps(curve: Curve, from: F64, to: F64) -> Bool {
  rising = curve.points[..curve.peak + 1]
  to - from > 0.05 * curve.points[curve.peak].stress
    and (every point in rising { not (from < point.stress < to) })
    and rising.count(point => to + 0.25 * (to - from) < point.stress < to + 0.75 * (to - from)) >= 3
}

// Whether `chosen` is credible, and the steepest of the credible stretches that end at 80% or more
// of the stress where the latest one does. `tried` runs from the latest in the log to the earliest.
spec fn is_best(curve: Curve, chosen: Stretch, tried: [Stretch]) -> Bool {
  latest = tried.filter(stretch => is_credible(curve, stretch, tried)).first() else return false
  is_credible(curve, chosen, tried)
    and ends_high_enough(curve, chosen, latest)
    and every other in tried {
      if is_credible(curve, other, tried) and ends_high_enough(curve, other, latest) {
        not (other.fit.line.slope > chosen.fit.line.slope)
      }
    }
}

// Whether this is the stretch that the figures should come from.
pub spec fn is_right_choice(curve: Curve, chosen: Stretch) -> Bool {
  not starts_late(curve)
    and is_drawn_from(curve, chosen)
    and stretches_to_try(curve) returns tried
    and is_best(curve, chosen, tried)
}

// Whether results have to be withheld, and the reason is true.
pub spec fn is_fair(curve: Curve, refusal: Refusal) -> Bool {
  match refusal {
    :starts_late => starts_late(curve)
    :starts_sparsely(from, to) => jumps_then_creeps(curve, from, to)
    :too_few_readings => stretches_to_try(curve) fails :too_few_readings
    :never_stretches => stretches_to_try(curve) returns tried and tried.is_empty()
    :flawed(named, flaw) => stretches_to_try(curve) returns tried
      and is_drawn_from(curve, named)
      and has_flaw(curve, named, tried, flaw)
      and every stretch in tried { not is_credible(curve, stretch, tried) }
    else => false  // The rest are only for a range.
  }
}

spec fn ends_high_enough(curve: Curve, stretch: Stretch, latest: Stretch) -> Bool {
  max(stretch.last, latest.last) < curve.points.size
    and curve.points[stretch.last].stress >= 0.8 * curve.points[latest.last].stress
}

spec fn is_too_short(curve: Curve, named: Stretch, tried: [Stretch]) -> Bool {
  named.last < curve.points.size
    and not (curve.points[named.first].stress <= curve.points[named.last].stress / 2.0)
    and every stretch in tried { not is_credible(curve, stretch, tried) }
}

// Whether the stretch has the points that the range sets, and the line that's fitted to just those.
spec fn is_set_by(curve: Curve, range: StressRange, named: Stretch) -> Bool {
  stress_range.is_run(curve, range, named.first, named.last + 1)
    and Fit.of(curve.points[named.first..named.last + 1]) is some(fitted)
    and identical(fitted, named.fit)
}

// Whether this is the stretch that the figures should come from, with this range.
pub spec fn is_right_choice_in(curve: Curve, range: StressRange, named: Stretch) -> Bool {
  not starts_late(curve)
    and is_set_by(curve, range, named)
    and stretches_to_try(curve) returns tried
    and is_credible(curve, named, tried)
    and not is_too_short(curve, named, tried)
}

// Whether results have to be withheld with this range, and the reason is true.
pub spec fn is_fair_in(curve: Curve, range: StressRange, refusal: Refusal) -> Bool {
  match refusal {
    :starts_late | :starts_sparsely(_, _) | :too_few_readings => is_fair(curve, refusal)
    :never_stretches | :flawed(_, _) => false
    :range_has_too_few => {
      (first, end) = range.run_in(curve)
      end - first < 5
    }
    :range_never_rises(first, last) => stress_range.is_run(curve, range, first, last + 1)
      and last + 1 - first >= 5
      and Fit.of(curve.points[first..last + 1]) is none
    :range_flawed(named, flaw) => is_set_by(curve, range, named)
      and stretches_to_try(curve) returns tried
      and has_flaw(curve, named, tried, flaw)
    :range_too_short(named) => is_set_by(curve, range, named)
      and stretches_to_try(curve) returns tried
      and is_too_short(curve, named, tried)
  }
}
