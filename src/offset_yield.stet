// Finds where a curve meets the offset line.
part interpolation

import ./curve { Curve, Point }
import ./fit { Line }
import ./slip
import ./stretch { Stretch }

// The curve has to stay past the line for this many points, so that neither a stray reading nor a
// jump at the break can pass for yield.
const confirming_points = 3

// The most strain that a yield is interpolated across, unless the offset is larger.
const max_gap = 0.005

// A sample has broken once the stress is under this share of its peak.
const broken_share = 0.5

// At the end of a test, a step that loses more than this share of the peak is part of the break.
const sudden_drop = 0.05

pub type Yield =
  | met(stress: F64, after: Size)  // The line is between the points `after - 1` and `after`.
  | slipped(after: Size)  // The curve crosses there too, but perhaps only by a slip of the grips.
  | too_far_apart(after: Size)  // It crosses there, but the step is too long to show where.
  | never_met(last: Size)  // `last` is the last point before the break, or the end of the log.
  | unconfirmed(last: Size)  // Some points up to there reach the line, but too few in a row.
  | offset_within_noise

// Whether a step stretches the sample, with no sudden drop in its load.
fn is_bearing(from: Point, to: Point, peak_stress: F64) -> Bool {
  to.strain > from.strain and from.stress - to.stress <= sudden_drop * peak_stress
}

// This falls just when the load drops faster than the sample's own stiffness would let it.
fn progress(point: Point, modulus: F64) -> F64 { point.stress + modulus * point.strain }

// Returns the number of points before the break. The fall to zero load crosses every offset line,
// but says nothing about yield.
fn unbroken_size(curve: Curve, modulus: F64) -> Size {
  claim curve.peak < result <= curve.points.size
  claim every at in 0..curve.points.size { is_unbroken(curve, modulus, at) == (at < result) }

  peak_stress = curve.peak_stress()
  var size = curve.peak + 1, furthest = -F64.infinity()
  for at in curve.peak + 1..curve.points.size {
    // `furthest` is the most progress so far. The prover has to allow for a NaN in any Curve, so
    // this says `not (… > …)`.
    invariant every i in curve.peak..at - 1 { not (progress(curve.points[i], modulus) > furthest) }
    invariant furthest == -F64.infinity()
      or any i in curve.peak..at - 1 { progress(curve.points[i], modulus) == furthest }

    // `size` ends at the last step that's shown whole.
    invariant size == curve.peak + 1 or shows_it_whole(curve, modulus, size - 1)

    // This stops before any point that isn't loaded, so both strains are known below.
    (from, to) = (curve.points[at - 1], curve.points[at])
    if to.stress < broken_share * peak_stress { break }

    // Noise can make any one step of a break look gentle, but it can't make up for those before.
    if progress(from, modulus) > furthest { furthest = progress(from, modulus) }
    if progress(to, modulus) < furthest { continue }
    if is_bearing(from, to, peak_stress) { size = at + 1 }
  }

  size
}

fn has_reached(line: Line, point: Point) -> Bool {
  point.is_loaded() and not (line.height_of(point) > 0.0)
}

// Returns the first point after `start` from which the points stay on or past the line.
fn first_crossing(points: [Point], line: Line, start: Size) -> Size? {
  // No earlier three in a row have reached the line, and these three have.
  claim every at in start + 1..(result else points.size - 2) {
    not has_reached(line, points[at])
      or not has_reached(line, points[at + 1])
      or not has_reached(line, points[at + 2])
  }

  claim if result is some(at) {
    start < at < points.size - 2 and every i in at..at + 3 { has_reached(line, points[i]) }
  }

  for at in start + 1..points.size - confirming_points + 1 {
    if points[at..at + confirming_points].all(point => has_reached(line, point)) { return at }
  }

  none
}

// Returns the stress at which the step between two points crosses the line.
fn stress_at_crossing(line: Line, before: Point, after: Point) -> F64 {
  share = line.height_of(before) / (line.height_of(before) - line.height_of(after))
  before.stress + share * (after.stress - before.stress)
}

fn is_within_gap(before: Point, after: Point, offset: F64) -> Bool {
  // Each strain has been rounded, which mustn't put a gap of exactly the limit over it.
  rounding = 1e-15 * (before.strain.abs() + after.strain.abs())
  (after.strain - before.strain).abs() <= max(max_gap, offset) + rounding
}

fn may_be_slip(curve: Curve, stretch: Stretch, after: Int) -> Bool {
  // A sample that got past the line while its load was off didn't yield there.
  if not curve.points[after - 1].is_loaded() { return true }
  slip.is_suspected(curve.points[stretch.last..curve.peak + 1], stretch.fit, after - stretch.last)
}

// The rules, for the claims. They spell out their limits, so that changing a constant above doesn't
// change what's claimed.

// How far a point is above the line that's parallel to `straight`, and `offset` to its right.
pub spec fn height_above(straight: Line, offset: F64, point: Point) -> F64 {
  point.stress - straight.slope * (point.strain - (straight.zero_strain + offset))
}

pub spec fn is_short_of(straight: Line, offset: F64, point: Point) -> Bool {
  height_above(straight, offset, point) > 0.0
}

// Whether the stress falls faster than the modulus, from one point to a later one.
spec fn falls_too_fast(from: Point, to: Point, modulus: F64) -> Bool {
  to.stress + modulus * to.strain < from.stress + modulus * from.strain
}

// Whether the step to this point, which is after the peak, shows that the sample is still whole.
pub spec fn shows_it_whole(curve: Curve, modulus: F64, at: Int) -> Bool {
  if not (curve.peak < at < curve.points.size) { return false }
  (from, to, peak) = (curve.points[at - 1], curve.points[at], curve.points[curve.peak])
  to.strain > from.strain
    and from.stress - to.stress <= 0.05 * peak.stress
    and (every i in curve.peak..at { not falls_too_fast(curve.points[i], to, modulus) })
    and every i in curve.peak + 1..at + 1 { not (curve.points[i].stress < 0.5 * peak.stress) }
}

// Whether a point comes before the break.
pub spec fn is_unbroken(curve: Curve, modulus: F64, at: Int) -> Bool {
  at <= curve.peak or any later in at..curve.points.size { shows_it_whole(curve, modulus, later) }
}

// Whether this point is loaded, comes before the break, and is on or past the offset line.
pub spec fn is_past(curve: Curve, straight: Line, offset: F64, at: Int) -> Bool {
  0 <= at < curve.points.size
    and curve.points[at].is_loaded()
    and is_unbroken(curve, straight.slope, at)
    and not is_short_of(straight, offset, curve.points[at])
}

// Whether that's so of this point and the next two.
pub spec fn stays_past(curve: Curve, straight: Line, offset: F64, at: Int) -> Bool {
  is_past(curve, straight, offset, at)
    and is_past(curve, straight, offset, at + 1)
    and is_past(curve, straight, offset, at + 2)
}

spec fn is_last_unbroken(curve: Curve, modulus: F64, last: Int) -> Bool {
  0 <= last < curve.points.size
    and every at in 0..curve.points.size { is_unbroken(curve, modulus, at) == (at <= last) }
}

// Whether two strains differ by no more than 0.5% or the offset, give or take their own rounding.
spec fn is_close(from: Point, to: Point, offset: F64) -> Bool {
  (to.strain - from.strain).abs()
    <= max(0.005, offset) + 1e-15 * (from.strain.abs() + to.strain.abs())
}

// The stress at which the straight step from one point to the next meets the offset line.
pub spec fn stress_between(straight: Line, offset: F64, from: Point, to: Point) -> F64 {
  (above, below) = (height_above(straight, offset, from), height_above(straight, offset, to))
  from.stress + above / (above - below) * (to.stress - from.stress)
}

// Whether the step to this point is the first after the stretch that takes the curve past the line
// to stay.
pub spec fn is_first_crossing(curve: Curve, stretch: Stretch, offset: F64, after: Int) -> Bool {
  line = stretch.fit.line
  stretch.last < after < curve.points.size
    and (is_short_of(line, offset, curve.points[after - 1])
      or not curve.points[after - 1].is_loaded())
    and stays_past(curve, line, offset, after)
    and every at in stretch.last + 1..after { not stays_past(curve, line, offset, at) }
}

// Whether `answer` is the one right answer for this curve, stretch and offset.
pub spec fn is_yield_of(curve: Curve, stretch: Stretch, offset: F64, answer: Yield) -> Bool {
  (line, points) = (stretch.fit.line, curve.points)
  if stretch.last >= points.size { return false }
  is_clear = every at in stretch.first..stretch.last + 1 { is_short_of(line, offset, points[at]) }

  match answer {
    :offset_within_noise => not is_clear
    :never_met(last) => is_clear
      and is_last_unbroken(curve, line.slope, last)
      and every at in stretch.last + 1..points.size { not is_past(curve, line, offset, at) }
    :unconfirmed(last) => is_clear
      and is_last_unbroken(curve, line.slope, last)
      and (any at in stretch.last + 1..points.size { is_past(curve, line, offset, at) })
      and every at in stretch.last + 1..points.size { not stays_past(curve, line, offset, at) }
    :slipped(after) => is_clear
      and is_first_crossing(curve, stretch, offset, after)
      and may_be_slip(curve, stretch, after)
    :too_far_apart(after) => is_clear
      and is_first_crossing(curve, stretch, offset, after)
      and not may_be_slip(curve, stretch, after)
      and not is_close(points[after - 1], points[after], offset)
    :met(stress, after) => is_clear
      and is_first_crossing(curve, stretch, offset, after)
      and not may_be_slip(curve, stretch, after)
      and is_close(points[after - 1], points[after], offset)
      and identical(stress, stress_between(line, offset, points[after - 1], points[after]))
  }
}

pub fn find(curve: Curve, stretch: Stretch, offset: F64) -> Yield {
  proved require stretch.last < curve.points.size
  proved require every at in stretch.first..stretch.last + 1 { curve.points[at].is_loaded() }
  claim is_yield_of(curve, stretch, offset, result)

  // There's a figure only where the curve steps across the offset line, after the stretch, and
  // stays past it for three readings before the break.
  claim if result is :met(_, after) {
    stretch.last < after < curve.points.size - 2
      and is_short_of(stretch.fit.line, offset, curve.points[after - 1])
      and every at in after..after + 3 {
        is_unbroken(curve, stretch.fit.line.slope, at)
          and curve.points[at].is_loaded()
          and not is_short_of(stretch.fit.line, offset, curve.points[at])
      }
  }

  // A figure is never drawn across more than 0.5% of strain, or the offset if that's larger.
  claim if result is :met(_, after) {
    is_close(curve.points[after - 1], curve.points[after], offset)
  }

  // A curve that's past the line for three loaded points before its peak isn't said to fall short.
  claim if result is :never_met(_) | :unconfirmed(_) {
    every at in stretch.last + 1..curve.peak - 1 {
      is_short_of(stretch.fit.line, offset, curve.points[at])
        or is_short_of(stretch.fit.line, offset, curve.points[at + 1])
        or is_short_of(stretch.fit.line, offset, curve.points[at + 2])
        or any i in at..at + 3 { not curve.points[i].is_loaded() }
    }
  }

  straight = stretch.fit.line
  line = Line { ..straight, zero_strain: straight.zero_strain + offset }
  if curve.points[stretch.first..stretch.last + 1].any(point => has_reached(line, point)) {
    return :offset_within_noise
  }

  unbroken = curve.points[..unbroken_size(curve, straight.slope)]
  after = first_crossing(unbroken, line, stretch.last) else {
    last = unbroken.size - 1
    is_reached = unbroken[stretch.last + 1..].any(point => has_reached(line, point))
    return if is_reached { :unconfirmed(last) } else { :never_met(last) }
  }

  if may_be_slip(curve, stretch, after) { return :slipped(after) }
  if not is_within_gap(unbroken[after - 1], unbroken[after], offset) {
    return :too_far_apart(after)
  }

  :met(stress_at_crossing(line, unbroken[after - 1], unbroken[after]), after)
}
