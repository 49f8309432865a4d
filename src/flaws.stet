// Judges whether a stretch is credibly the curve's early straight part.
part of stretch

// A bow of this size is a slope that changes by about 4% from one end of the stretch to the other.
pub const max_bend = 0.0015
pub const max_uncertainty = 0.0125

// This takes at least four different strains, and fewer can't show an S.
const max_gap = 0.4

// Noise may move a slope by this many standard errors, and a point by this many times the scatter.
const slope_errors = 3.0
const point_scatters = 5.0

// A point may be off the line by a share of the stress, on top of the noise. The wide share covers
// a permitted bend. The narrow one is for signs of yield that no such bend could give.
const wide_share = 0.05
const narrow_share = 0.01

// A start is steep if it rises at over this many times the line's slope.
const steep_start = 2.0

// A sample that has yielded reloads in a straight line to about its highest load so far. So that
// load has to be under this share of a stretch's top, for the stretch to show that it hadn't.
const reload_share = 0.85

// The knee is where the line's stress is this many times the curve's.
const knee_ratio = 2.0

// A stretch has to get this share of the way to the knee, plus this many times its uncertainty.
const min_reach = 0.25
const reach_per_uncertainty = 25.0

// A later stretch may be this many times as steep, plus this many of the earlier one's standard
// errors.
const max_steepening = 1.03
const steepening_errors = 2.0

pub type Flaw = sparse | bent | noisy | steeper_before | reloading | steeper_after | ends_too_low

// How far from the line a point at about this stress has to be, for noise not to explain it.
// `share` is what's allowed on top of the noise.
fn Stretch.margin(self, stress: F64, share: F64) -> F64 {
  (share + slope_errors * @fit.uncertainty) * stress + point_scatters * @fit.scatter
}

// Whether a point is above the stretch's line, by more than the margin. One that isn't loaded has a
// height of NaN, which fails any comparison, so this busy test needn't ask.
fn Stretch.has_above(self, point: Point, margin: F64) -> Bool {
  claim if result { point.is_loaded() }

  @fit.line.height_of(point) > margin
}

// The same for a point under the line.
fn Stretch.has_under(self, point: Point, margin: F64) -> Bool {
  claim if result { point.is_loaded() }

  @fit.line.height_of(point) < -margin
}

// Whether the curve starts under the line, and then rises more than twice as steeply. No permitted
// bend does that, so this needs less of a margin, and can see a yield that's early in the curve.
// That rise may be within the stretch, where averaging would hide it from the fit.
fn Stretch.follows_steep_start(self, curve: Curve) -> Bool {
  start = curve.points[0]
  margin = @margin(curve.points[@last].stress, narrow_share)
  @has_under(start, margin) and curve.points[..@last].any(point => {
    (rise, run) = (point.stress - start.stress, point.strain - start.strain)
    rise > steep_start * @fit.line.slope * run + margin and point.is_loaded()
  })
}

// Whether the sample has borne about this much before, and took a set under such loads. The line
// would put that set down to slack, though it may have been yield.
fn Stretch.is_reloading(self, curve: Curve) -> Bool {
  (earlier, top) = (curve.points[..@first], curve.points[@last].stress)
  margin = @margin(top, narrow_share)
  earlier.any(point => point.stress >= reload_share * top)
    and earlier.any(point => point.stress > top / 2.0 and @has_above(point, margin))
}

// Returns the points from the end of the stretch to the knee, which is where the curve has fallen
// to half of the line's stress, or loses its load. A point that isn't loaded can only show the
// second.
fn Stretch.points_to_knee(self, curve: Curve) -> [Point] {
  claim identical(result, curve.points[@last..@last + result.size])
  claim every at in @last..curve.points.size {
    is_before_knee(curve, self, at) == (at < @last + result.size)
  }

  rest = curve.points[@last..]
  for at, point in rest {
    if point.stress < @fit.line.stress_at(point.strain) / knee_ratio and point.is_loaded() {
      return rest[..at]
    }

    if at > 0 and load_loss.is_surely_lost(rest[at - 1].stress, point.stress, curve.peak_stress()) {
      return rest[..at]
    }
  }

  rest
}

// Every smooth curve is straight over a small enough part, so the stretch has to get some way to
// the knee. Noise can hide a bend, so the noisier the stretch is, the further it has to get.
fn Stretch.required_reach(self) -> F64 { min_reach + reach_per_uncertainty * @fit.uncertainty }

// Whether this stretch is steeper than the other by more than noise or a permitted bend explains.
fn Stretch.is_steeper_than(self, other: Stretch) -> Bool {
  @assured_slope()
    > other.fit.line.slope * (max_steepening + steepening_errors * other.fit.uncertainty)
}

// `rivals` are all the stretches that were tried.
fn Stretch.flaw(self, curve: Curve, rivals: [Stretch]) -> Flaw? {
  claim (result is none) == is_credible(curve, self, rivals)
  claim if result is some(found) { has_flaw(curve, self, rivals, found) }

  if @fit.widest_gap > max_gap { return :sparse }
  if not (@fit.bend <= max_bend) { return :bent }
  if not (@fit.uncertainty <= max_uncertainty) { return :noisy }

  // Hardening after yield can be straight too, but then the start of the curve is under its line.
  // Slack can only put the start above the line.
  top = curve.points[@last].stress
  if curve.points[..@first].any(point => @has_under(point, @margin(top, wide_share)))
      or @follows_steep_start(curve) {
    return :steeper_before
  }

  if @is_reloading(curve) { return :reloading }

  // Slack can be straight too, but then the curve goes on to climb above its line.
  later = @points_to_knee(curve)
  if later.any(point => @has_above(point, @margin(point.stress, wide_share)))
      or rivals.any(rival => rival.last > @last and rival.is_steeper_than(self)) {
    return :steeper_after
  }

  if later.any(point => top < @required_reach() * point.stress) { return :ends_too_low }
  none
}

// The least slope that the readings support, so that a short, noisy stretch isn't steepest by luck.
fn Stretch.assured_slope(self) -> F64 { @fit.line.slope * (1.0 - slope_errors * @fit.uncertainty) }
