// Finds where a curve meets the offset line.
import ./curve { Curve, Point }
import ./fit { Line }
import ./stretch { Stretch }

// The curve has to stay past the line for this many points, or to its end, so that one stray
// reading can't pass for yield.
const confirming_points = 3

// A sample has broken once the stress is under this share of its peak.
const broken_share = 0.5

// At the end of a test, a step that loses more than this share of the peak is part of the break.
const sudden_drop = 0.05

pub type Yield =
  | met(stress: F64, after: Size)  // The line is between the points `after - 1` and `after`.
  | never_met(last: Size)  // `last` is the last point before the break, or the end of the log.
  | offset_within_noise

// Whether a step stretches the sample while it still bears its load. In a break, the load drops
// suddenly, or faster than the sample's own stiffness would let it.
fn is_bearing(from: Point, to: Point, modulus: F64, peak_stress: F64) -> Bool {
  drop = from.stress - to.stress
  to.strain > from.strain
    and drop <= modulus * (to.strain - from.strain)
    and drop <= sudden_drop * peak_stress
}

// Returns the number of points before the break. The fall to zero load crosses every offset line,
// but says nothing about yield.
fn unbroken_size(curve: Curve, modulus: F64) -> Size {
  peak_stress = curve.peak_stress()
  var size = curve.peak + 1
  for at in curve.peak + 1..curve.points.size {
    if curve.points[at].stress < broken_share * peak_stress { break }
    if is_bearing(curve.points[at - 1], curve.points[at], modulus, peak_stress) { size = at + 1 }
  }

  size
}

fn has_reached(line: Line, point: Point) -> Bool { not (line.height_of(point) > 0.0) }

// Returns the first point after `start` from which the points stay on or past the line.
fn first_crossing(points: [Point], line: Line, start: Size) -> Size? {
  for at in start + 1..points.size {
    if points[at..].first_items(confirming_points).all(point => has_reached(line, point)) {
      return at
    }
  }

  none
}

// Returns the stress at which the step between two points crosses the line.
fn stress_at_crossing(line: Line, before: Point, after: Point) -> F64 {
  share = line.height_of(before) / (line.height_of(before) - line.height_of(after))
  before.stress + share * (after.stress - before.stress)
}

// Whether a point is above the line that's parallel to `straight`, and `offset` to its right.
pub spec fn is_short_of(straight: Line, offset: F64, point: Point) -> Bool {
  point.stress - straight.slope * (point.strain - (straight.zero_strain + offset)) > 0.0
}

pub fn find(curve: Curve, stretch: Stretch, offset: F64) -> Yield {
  // There's a figure only where the curve steps across the offset line, after the stretch.
  claim if result is :met(_, after) {
    stretch.last < after < curve.points.size
      and is_short_of(stretch.fit.line, offset, curve.points[after - 1])
      and not is_short_of(stretch.fit.line, offset, curve.points[after])
  }

  // A curve that's past the line for three points before its peak isn't said never to meet it.
  claim if result is :never_met(_) {
    every at in stretch.last + 1..curve.peak - 1 {
      is_short_of(stretch.fit.line, offset, curve.points[at])
        or is_short_of(stretch.fit.line, offset, curve.points[at + 1])
        or is_short_of(stretch.fit.line, offset, curve.points[at + 2])
    }
  }

  straight = stretch.fit.line
  line = Line { ..straight, zero_strain: straight.zero_strain + offset }
  if curve.points[stretch.first..stretch.last + 1].any(point => has_reached(line, point)) {
    return :offset_within_noise
  }

  unbroken = curve.points[..unbroken_size(curve, straight.slope)]
  after = first_crossing(unbroken, line, stretch.last) else return :never_met(unbroken.size - 1)
  :met(stress_at_crossing(line, unbroken[after - 1], unbroken[after]), after)
}
