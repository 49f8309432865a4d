import random

// Points at even strains from 0 to 1.
fn sampled(count: Size, stress_at: fn(F64) -> F64) -> List<Point> {
  List.filled_by(count, i => {
    strain = F64(i) / F64(count - 1)
    Point { strain, stress: stress_at(strain) }
  })
}

fn fitted(points: [Point]) -> Fit { Fit.of(points) else panic("these points rise") }

test "points on a line give that line" {
  fit = fitted(sampled(each(5, 20, 21, 39, 1000), x => 200.0 * (x + 0.25)))
  expect fit.line.slope.is_near(200.0, 1e-9) and fit.line.zero_strain.is_near(-0.25, 1e-9)
  expect fit.uncertainty < 1e-9 and fit.bend < 1e-9 and fit.scatter < 1e-9
}

// The errors are 0.01 × (1, -4, 6, -4, 1), of which no cubic follows any part.
test "noise, worked out by hand" {
  stresses = [1.01, 1.96, 3.06, 3.96, 5.01]
  fit = fitted(List.filled_by(5, i => Point { strain: F64(i), stress: stresses[i] }))
  expect fit.line.slope.is_near(1.0, 1e-9) and fit.line.zero_strain.is_near(-1.0, 1e-9)
  expect fit.uncertainty.is_near((0.007 / 3.0 / 10.0).sqrt(), 1e-9)
  expect fit.scatter.is_near((0.007 / 5.0).sqrt(), 1e-9)
  expect fit.bend == 0.0 and fit.widest_gap == 0.25
}

test "a bow and an S are both bends" {
  expect fitted(sampled(400, x => x + 0.1 * (x - 0.5).powi(2))).bend.is_near(0.0078, 0.0001)
  expect fitted(sampled(400, x => x - 0.2 * (x - 0.5).powi(3))).bend.is_near(0.0040, 0.0001)
}

test "noise in the strain doesn't flatten the slope" {
  var rng = random.new(1), points = sampled(20_000, x => x)
  for edit point in points { point.strain += 0.1 * rng.normal() }
  expect fitted(points).line.slope.is_near(1.0, 0.01)  // Without averaging, it would be 0.89.
}

test "points that don't rise to the right have no fit" {
  expect Fit.of(sampled(9, _ => 5.0)) is none
  expect Fit.of(sampled(9, x => -x)) is none
  expect Fit.of(sampled(9, x => x).reversed()) is none
  expect Fit.of(List.filled_by(9, i => Point { strain: 0.1, stress: F64(i) })) is none
}

// The squares of the bow add up to 14 and those of the zigzag to 70, and the rise is 4.
test "noise excuses a bend of up to three standard deviations, but never over 0.5% of the rise" {
  (bow, zigzag) = ([2.0, -1.0, -2.0, -1.0, 2.0], [1.0, -4.0, 6.0, -4.0, 1.0])
  (bow_size, noise_size, excused) =
    each((0.01, 0.001, 9.0 * 70e-6), (0.02, 0.01, 5.0 * 0.02 * 0.02))
  fit = fitted(List.filled_by(5, i => {
    Point { strain: F64(i), stress: F64(i) + bow_size * bow[i] + noise_size * zigzag[i] }
  }))

  expect fit.bend.is_near(((14.0 * bow_size * bow_size - excused) / 5.0).sqrt() / 4.0, 1e-9)
}
