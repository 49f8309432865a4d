// Finds a curve's early straight stretch, or the reason that it has none.
//
// Slack bends the bottom of a curve, so the search works down from the top, and takes no more of
// the curve than it needs. Widening the stretch downward would let slack into the answers.
part credibility

import ./curve { Curve, Point, settling_percent }
import ./fit { Fit, min_points }
import ./stress_range { StressRange }

// A bow of this size is a slope that changes by about 4% from one end of the stretch to the other.
pub const max_bend = 0.0015
pub const max_uncertainty = 0.0125

// This takes at least four different strains, and fewer can't show an S.
const max_gap = 0.4

// A curve whose first loaded reading is above this share of its peak may already have yielded.
pub const latest_start = 0.25

// The yield can hide in any of this many of the lowest gaps between a curve's stresses, if the gap
// is over this share of the peak. Higher up, the readings under a gap show the steeper start.
const lowest_gaps = 3
const wide_gap = 0.05

// The steps above a gap are far smaller than it, if this many readings are in the middle half of
// another such gap. A hold at either end of that one isn't counted.
const small_steps = 3

// A stretch may end just under each of a series of ceilings, which step down from the peak. In a
// sparse log every reading counts, so it may also end at any of the first few that are loaded.
const ceiling_step = 0.98
const early_points = 40

// The highest straight stretch ends where a bend is only just too small to see, so the choice is
// among all that end above this share of its stress.
const back_off = 0.8

// A sample that has yielded reloads in a straight line to about its highest load so far. So that
// load has to be under this share of a stretch's top, for the stretch to show that it hadn't.
const reload_share = 0.85

// The curve's points from `first` to `last`, including both.
pub data Stretch { first: Size, last: Size, fit: Fit } where last - first + 1 >= min_points

pub type Flaw = sparse | bent | noisy | steeper_before | reloading | steeper_after | ends_too_low

pub type Refusal =
  | starts_late
  | starts_sparsely(from: F64, to: F64)  // No reading up to the peak is between these stresses.
  | too_few_readings
  | never_stretches
  | flawed(Stretch, Flaw)  // The steepest stretch, and what's wrong with it.
  | range_has_too_few
  | range_never_rises(first: Size, last: Size)
  | range_flawed(Stretch, Flaw)
  | range_too_short(Stretch)  // It doesn't double the stress, and no stretch that does is credible.

// Fails if the sample may have yielded before there were enough readings to show it, since its
// hardening can be just as straight. This goes by the stresses alone, which slack can't change.
fn check_start(curve: Curve) fails Refusal {
  claim if succeeds { not starts_late(curve) }
  claim if fails refusal {
    refusal is :starts_late | :starts_sparsely(_, _) and is_fair(curve, refusal)
  }

  (rising, peak) = (curve.points[..curve.peak + 1], curve.peak_stress())
  if rising[0].stress > latest_start * peak { fail Refusal.starts_late }

  var from = peak * F64(settling_percent) / 100.0
  for _ in 0..lowest_gaps {
    var to = peak
    for point in rising {
      if from < point.stress < to { to = point.stress }
    }

    gap = to - from
    (low, high) = (to + 0.25 * gap, to + 0.75 * gap)
    if gap > wide_gap * peak and rising.count(point => low < point.stress < high) >= small_steps {
      fail Refusal.starts_sparsely(from, to)
    }

    from = to
  }
}

// Returns the points at which a stretch might end, from the last to the first.
fn ends_to_try(curve: Curve) -> List<Int> {
  claim every last in result { last <= curve.peak }
  claim every i in 1..result.size { result[i - 1] >= result[i] }

  rising = curve.points[..curve.peak + 1]
  var ends = List<Int>(), share = 1.0
  for at, point in rising {
    if ends.size == early_points { break }
    if point.is_loaded() { ends.push(at) }
  }

  while share * 100.0 >= 2.0 * F64(settling_percent) {
    ceiling = share * curve.peak_stress()
    ends.push_unique((rising.find_where(point => point.stress > ceiling) else rising.size) - 1)
    share *= ceiling_step
  }

  ends.sorted().reversed()
}

// Returns the start of the shortest run up to `last` that doubles the stress, and has enough points
// to judge. They all have to be loaded.
fn start_for(curve: Curve, last: Int) -> Size? {
  claim if result is some(first) {
    curve.points[first].stress <= curve.points[last].stress / 2.0
      and every at in first..last + 1 { curve.points[at].is_loaded() }
  }

  if last + 1 < min_points { return none }
  half = curve.points[last].stress / 2.0
  first = try curve.points[..last + 2 - min_points].find_last_where(point => point.stress <= half)
  if curve.points[first..last + 1].all(point => point.is_loaded()) { first } else { none }
}

// How far from the line a point at about this stress has to be, for noise not to explain it.
// `share` is what's allowed on top of the noise, and its default covers a permitted bend.
fn Stretch.margin(self, stress: F64, share: F64 = 0.05) -> F64 {
  (share + 3.0 * @fit.uncertainty) * stress + 5.0 * @fit.scatter
}

// Whether the curve starts under the line, and then rises more than twice as steeply. No permitted
// bend does that, so this needs less of a margin, and can see a yield that's early in the curve.
// That rise may be within the stretch, where averaging would hide it from the fit.
fn Stretch.follows_steep_start(self, curve: Curve) -> Bool {
  start = curve.points[0]
  margin = @margin(curve.points[@last].stress, share: 0.01)
  @fit.line.height_of(start) < -margin and curve.points[..@last].any(point => {
    point.stress - start.stress > 2.0 * @fit.line.slope * (point.strain - start.strain) + margin
  })
}

// Whether the sample has borne about this much before, and took a set under such loads. The line
// would put that set down to slack, though it may have been yield.
fn Stretch.is_reloading(self, curve: Curve) -> Bool {
  (earlier, top) = (curve.points[..@first], curve.points[@last].stress)
  margin = @margin(top, share: 0.01)
  earlier.any(point => point.stress >= reload_share * top)
    and earlier.any(point => point.stress > top / 2.0 and @fit.line.height_of(point) > margin)
}

// Whether this step is sure to lose the load. That shows a break even though its strain is unknown.
fn breaks(from: Point, to: Point, peak_stress: F64) -> Bool {
  to.stress < 0.05 * from.stress and from.stress > 0.25 * peak_stress
}

// Returns the points from the end of the stretch to the knee, which is where the curve has fallen
// to half of the line's stress, or breaks.
fn Stretch.points_to_knee(self, curve: Curve) -> [Point] {
  claim identical(result, curve.points[@last..@last + result.size])
  claim every at in @last..curve.points.size {
    is_before_knee(curve, self, at) == (at < @last + result.size)
  }

  rest = curve.points[@last..]
  for at, point in rest {
    if point.stress < @fit.line.stress_at(point.strain) / 2.0 { return rest[..at] }
    if at > 0 and breaks(rest[at - 1], point, curve.peak_stress()) { return rest[..at] }
  }

  rest
}

// Every smooth curve is straight over a small enough part, so the stretch has to get some way to
// the knee. Noise can hide a bend, so the noisier the stretch is, the further it has to get.
fn Stretch.required_reach(self) -> F64 { 0.25 + 25.0 * @fit.uncertainty }

// Whether this stretch is steeper than the other by more than noise or a permitted bend explains.
fn Stretch.is_steeper_than(self, other: Stretch) -> Bool {
  @assured_slope() > other.fit.line.slope * (1.03 + 2.0 * other.fit.uncertainty)
}

// `rivals` are all the stretches that were tried.
fn Stretch.flaw(self, curve: Curve, rivals: [Stretch]) -> Flaw? {
  claim (result is none) == is_credible(curve, self, rivals)
  claim if result is some(found) { has_flaw(curve, self, rivals, found) }

  if @fit.widest_gap > max_gap { return :sparse }
  if not (@fit.bend <= max_bend) { return :bent }
  if not (@fit.uncertainty <= max_uncertainty) { return :noisy }

  // Hardening after yield can be straight too, but then the start of the curve is under its line.
  // Slack can only put the start above the line.
  top = curve.points[@last].stress
  if curve.points[..@first].any(point => @fit.line.height_of(point) < -@margin(top))
      or @follows_steep_start(curve) {
    return :steeper_before
  }

  if @is_reloading(curve) { return :reloading }

  // Slack can be straight too, but then the curve goes on to climb above its line.
  later = @points_to_knee(curve)
  if later.any(point => @fit.line.height_of(point) > @margin(point.stress))
      or rivals.any(rival => rival.last > @last and rival.is_steeper_than(self)) {
    return :steeper_after
  }

  if later.any(point => top < @required_reach() * point.stress) { return :ends_too_low }
  none
}

// The least slope that the readings support, so that a short, noisy stretch isn't steepest by luck.
fn Stretch.assured_slope(self) -> F64 { @fit.line.slope * (1.0 - 3.0 * @fit.uncertainty) }

// Whether the stretch comes before the peak, stays loaded, doubles the stress, and has the line
// that's fitted to just the points that it names.
pub spec fn is_drawn_from(curve: Curve, stretch: Stretch) -> Bool {
  stretch.last <= curve.peak
    and (every at in stretch.first..stretch.last + 1 { curve.points[at].is_loaded() })
    and curve.points[stretch.first].stress <= curve.points[stretch.last].stress / 2.0
    and Fit.of(curve.points[stretch.first..stretch.last + 1]) is some(fitted)
    and identical(fitted, stretch.fit)
}

// Returns every stretch that rises, from the highest down.
fn stretches_to_try(curve: Curve) -> List<Stretch> fails Refusal {
  claim if succeeds {
    every stretch in result { is_drawn_from(curve, stretch) }
  }

  claim if succeeds {
    every i in 1..result.size { result[i - 1].last >= result[i].last }
  }

  claim if fails refusal { refusal is :too_few_readings }

  var stretches = List<Stretch>(), has_enough_points = false
  ends = ends_to_try(curve)
  for at, last in ends {
    // Each stretch is fitted to its own points, and they're added in the order of their ends.
    invariant every stretch in stretches { is_drawn_from(curve, stretch) }
    invariant if stretches.size > 0 {
      at > 0 and stretches[stretches.size - 1].last >= ends[at - 1]
    }

    first = start_for(curve, last) else continue
    has_enough_points = true
    fitted = Fit.of(curve.points[first..last + 1]) else continue
    stretches.push(Stretch { first, last, fit: fitted })
  }

  if not has_enough_points { fail Refusal.too_few_readings }
  stretches
}

pub fn find(curve: Curve) -> Stretch fails Refusal {
  claim if succeeds { is_drawn_from(curve, result) }
  claim if succeeds {
    result.fit.bend <= 0.0015 and result.fit.uncertainty <= 0.0125
  }

  claim if succeeds { is_right_choice(curve, result) }
  claim if fails refusal { is_fair(curve, refusal) }

  check_start(curve)
  stretches = stretches_to_try(curve)
  credible = stretches.filter(stretch => stretch.flaw(curve, stretches) is none)
  highest = credible.first() else {
    steepest =
      stretches.max_by(stretch => stretch.assured_slope()) else fail Refusal.never_stretches
    fail Refusal.flawed(
      steepest,
      steepest.flaw(curve, stretches) else panic("no stretch is credible"),
    )
  }

  // Both slack and the start of yield flatten a stretch, so the steepest has the least of either.
  lowest_top = back_off * curve.points[highest.last].stress
  near_top = credible.filter(stretch => curve.points[stretch.last].stress >= lowest_top)
  chosen =
    near_top.max_by(stretch => stretch.fit.line.slope) else panic("the highest is near the top")

  // Without these two steps, the proof needs a much longer search.
  prove is_drawn_from(curve, chosen)
  prove is_best(curve, chosen, stretches)
  chosen
}

// Returns the stretch that the user's range sets. It's judged like any other.
pub fn find_in(curve: Curve, range: StressRange) -> Stretch fails Refusal {
  claim if succeeds { is_right_choice_in(curve, range, result) }
  claim if fails refusal { is_fair_in(curve, range, refusal) }

  (first, end) = range.run_in(curve)
  if end - first < min_points { fail Refusal.range_has_too_few }
  check_start(curve)

  last = end - 1
  fitted = Fit.of(curve.points[first..end]) else fail Refusal.range_never_rises(first, last)
  named = Stretch { first, last, fit: fitted }
  rivals = stretches_to_try(curve)
  if named.flaw(curve, rivals) is some(flaw) { fail Refusal.range_flawed(named, flaw) }

  // The middle of an S has no flaw if it's cut short enough, so a stretch that doesn't double the
  // stress can't be the only sign that the curve is straight.
  doubles = curve.points[first].stress <= curve.points[last].stress / 2.0
  if not doubles and rivals.all(rival => rival.flaw(curve, rivals) is not none) {
    fail Refusal.range_too_short(named)
  }

  named
}
