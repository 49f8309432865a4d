// Fits a line to some points, and tells a bend in them from noise.
import ./curve { Point }

// A cubic takes four points, so the fifth is the first that can show any noise.
pub const min_points = 5

// Longer runs are averaged down to this many points. Otherwise noise in the strain would flatten
// the slope however many readings there were, and noise that drifts would look like a bend.
const max_points = 20

// A bend is put down to noise up to this many standard deviations. But however noisy the points
// are, no more than `max_excused_bend` is, or any curve would pass if it were noisy enough.
const noise_allowance = 3.0
const max_excused_bend = 0.005

// A line that rises from zero stress at `zero_strain`.
pub data Line { slope: F64, zero_strain: F64 }

pub fn Line.stress_at(self, strain: F64) -> F64 { @slope * (strain - @zero_strain) }

// Negative for a point that's under the line. It's NaN for one that isn't loaded.
pub fn Line.height_of(self, point: Point) -> F64 { point.stress - @stress_at(point.strain) }

// "Typical" here means the root mean square.
pub data Fit {
  line: Line,
  // The standard error of the slope, as a share of the slope.
  uncertainty: F64,
  // How far the points typically bow from the line beyond what noise explains, as a share of the
  // line's rise.
  bend: F64,
  // The longest step from one averaged point to the next, as a share of the strain that they span.
  widest_gap: F64,
  // How far a single point typically is from the line, in MPa.
  scatter: F64,
}

fn mean(points: [Point]) -> Point {
  Point {
    strain: points.sum(point => point.strain) / F64(points.size),
    stress: points.sum(point => point.stress) / F64(points.size),
  }
}

fn averaged(points: [Point]) -> List<Point> {
  count = min(points.size, max_points)
  List.filled_by(count, i => mean(points[i * points.size / count..(i + 1) * points.size / count]))
}

fn dot(a: [F64], b: [F64]) -> F64 {
  var total = 0.0
  for i, x in a { total += x * b[i] }
  total
}

// Subtracts the multiple of `shape` that leaves the least of `values`.
fn remove_shape(edit values: List<F64>, shape: [F64]) {
  size = dot(shape, shape)
  if size == 0.0 { return }
  share = dot(values, shape) / size
  for i in 0..values.size { values[i] -= share * shape[i] }
}

// Returns the sum of squares that's left of `ys` by the best cubic in `xs`. A cubic follows both a
// bow and an S, so what it leaves is noise.
fn left_by_cubic(xs: [F64], take ys: List<F64>) -> F64 {
  var shapes = List<List<F64>>()
  for power in 0..=3 {
    var shape = xs.map(x => x.powi(power))
    for earlier in shapes { remove_shape(edit shape, earlier) }
    remove_shape(edit ys, shape)
    shapes.push(shape)
  }

  dot(ys, ys)
}

// Fits stress to strain by least squares, for points that are all loaded. Returns none unless the
// points rise to the right.
pub fn Fit.of(points: [Point]) -> Fit? {
  require points.size >= min_points

  means = averaged(points)
  count = F64(means.size)
  center = mean(means)
  span = means[means.size - 1].strain - means[0].strain
  strains = means.map(point => point.strain - center.strain)
  spread = dot(strains, strains)
  slope = dot(strains, means.map(point => point.stress - center.stress)) / spread
  if not (span > 0.0 and slope > 0.0) { return none }

  line = Line { slope, zero_strain: center.strain - center.stress / slope }
  heights = means.map(point => line.height_of(point))
  left_by_line = dot(heights, heights)
  noise = left_by_cubic(strains.map(strain => strain / span), heights)
  rise = slope * span
  excused =
    min(noise_allowance.powi(2) * noise / (count - 4.0), count * (max_excused_bend * rise).powi(2))

  var widest_step = 0.0
  for i in 1..means.size {
    widest_step = max(widest_step, means[i].strain - means[i - 1].strain)
  }

  Fit {
    line,
    uncertainty: (left_by_line / (count - 2.0) / spread).sqrt() / slope,
    bend: (max(left_by_line - noise - excused, 0.0) / count).sqrt() / rise,
    widest_gap: widest_step / span,
    scatter: (points.sum(point => line.height_of(point).powi(2)) / F64(points.size)).sqrt(),
  }
}
