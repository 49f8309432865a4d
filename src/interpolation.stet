// Proves that the yield's formula does its job. `find` is only proved to follow that formula, and
// the harm would be a figure that's off the curve or off the line, by a slip in it or by rounding.
part of offset_yield

// Rounding can only be bounded for numbers that are. These ranges are far beyond any metal.
spec fn is_realistic(straight: Line, offset: F64, from: Point, to: Point) -> Bool {
  0.0 <= straight.slope <= 1e7
    and straight.zero_strain.abs() <= 10.0
    and 0.0 <= offset <= 1.0
    and from.strain.abs() <= 10.0
    and from.stress.abs() <= 1e5
    and to.strain.abs() <= 10.0
    and to.stress.abs() <= 1e5
}

// The point that's this share of the way along the step from one point to the next.
spec fn along(from: Point, to: Point, share: F64) -> Point {
  Point {
    strain: from.strain + share * (to.strain - from.strain),
    stress: from.stress + share * (to.stress - from.stress),
  }
}

// The figure is the stress of a point on the step, and that point is on the offset line, to within
// a ten-thousandth of a megapascal.
pub proof fn figure_is_on_the_line(straight: Line, offset: F64, from: Point, to: Point) {
  require is_realistic(straight, offset, from, to)
  require is_short_of(straight, offset, from), not is_short_of(straight, offset, to)
  require height_above(straight, offset, from) - height_above(straight, offset, to) >= 1e-30

  spec above = height_above(straight, offset, from)
  spec below = height_above(straight, offset, to)
  spec share = above / (above - below)
  spec figure = stress_between(straight, offset, from, to)
  claim identical(figure, along(from, to, share).stress)
  claim min(from.stress, to.stress) - 1e-4 <= figure <= max(from.stress, to.stress) + 1e-4
  claim height_above(straight, offset, along(from, to, share)).abs() <= 1e-4

  share_cancels(above, below)
  stays_between(from.stress, to.stress, share)
  height_is_linear(straight, offset, from, to, share)
}

proof fn share_cancels(above: F64, below: F64) {
  require 0.0 < above <= 3e8, -3e8 <= below <= 0.0, above - below >= 1e-30

  spec share = above / (above - below)
  claim 0.0 <= share <= 1.000000000001
  claim (above + share * (below - above)).abs() <= 1e-5
}

proof fn stays_between(from: F64, to: F64, share: F64) {
  require from.abs() <= 1e5, to.abs() <= 1e5, 0.0 <= share <= 1.000000000001
  claim min(from, to) - 1e-4 <= from + share * (to - from) <= max(from, to) + 1e-4
}

proof fn height_is_linear(straight: Line, offset: F64, from: Point, to: Point, share: F64) {
  require is_realistic(straight, offset, from, to), 0.0 <= share <= 1.000000000001

  spec above = height_above(straight, offset, from)
  spec below = height_above(straight, offset, to)
  spec height = height_above(straight, offset, along(from, to, share))
  claim (height - (above + share * (below - above))).abs() <= 1e-5
}
