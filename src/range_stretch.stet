// Takes the stretch from the stresses that the user names.
part of stretch

// Returns the stretch that the user's range sets. It's judged like any other.
pub fn find_in(curve: Curve, range: StressRange) -> Stretch fails Refusal {
  claim if succeeds { is_right_choice_in(curve, range, result) }
  claim if fails refusal { is_fair_in(curve, range, refusal) }

  (first, end) = range.run_in(curve)
  if end - first < min_points { fail Refusal.range_has_too_few }
  check_start(curve)

  last = end - 1
  fitted = Fit.of(curve.points[first..end]) else fail Refusal.range_never_rises(first, last)
  named = Stretch { first, last, fit: fitted }
  rivals = stretches_to_try(curve)
  if named.flaw(curve, rivals) is some(flaw) { fail Refusal.range_flawed(named, flaw) }

  // The middle of an S has no flaw if it's cut short enough, so a stretch that doesn't double the
  // stress can't be the only sign that the curve is straight.
  doubles = curve.points[first].stress <= curve.points[last].stress / 2.0
  if not doubles and rivals.all(rival => rival.flaw(curve, rivals) is not none) {
    fail Refusal.range_too_short(named)
  }

  named
}
