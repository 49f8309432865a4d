import ./metals { Metal, Truth, curve_of, gradual, is_within, sampled, with_noise, with_slack }

fn modulus_of(points: [Truth]) -> F64 { find(curve_of(points)).fit.line.slope }

test "the modulus is the slope before the corner, however straight the curve is after it" {
  metal = Metal { corner: each(75.0, 150.0, 240.0, 300.0, 490.0, 500.0) }
  expect is_within(1e-5, modulus_of(metal.pulled(each(12, 100, 3000))), 200_000.0)
}

test "a metal that yields gradually" {
  expect is_within(0.01, modulus_of(gradual(each(6, 10, 20, 40))), 70_000.0)
}

test "a curved start isn't part of the stretch" {
  points = with_slack(Metal {}.pulled(), each(0.025, 2.5), until: each(10.0, 60.0, 140.0))
  expect is_within(1e-5, modulus_of(points), 200_000.0)
}

// The stress has to double along the stretch, so here it can't quite avoid the slack.
test "a curved start that's half as high as the corner is only just reached" {
  points = with_slack(Metal {}.pulled(), 0.025, until: 150.0)
  expect is_within(1e-4, modulus_of(points), 200_000.0)
}

test "a curved start that leaves too little of the straight part is refused" {
  points = with_slack(Metal {}.pulled(), each(0.025, 2.5), until: each(220.0, 300.0))
  expect modulus_of(points) fails :flawed(_, _)
}

test "noise moves the modulus only a little" {
  points = with_noise(Metal {}.pulled(300), each(0..50), in_stress: 1.5, in_strain: 5e-6)
  expect is_within(0.015, modulus_of(points), 200_000.0)
}

test "five loaded readings are enough, and four aren't" {
  expect is_within(1e-5, modulus_of(Metal {}.pulled(5)), 200_000.0)
  expect modulus_of(sampled(0.0, 0.002, 4, x => 2e5 * x)) fails :too_few_readings
}

test "hardening isn't taken for the stretch when the readings before it are too few" {
  expect modulus_of(Metal { corner: 200.0 }.pulled(4)) fails :flawed(_, _)
  expect modulus_of(Metal { corner: 200.0 }.pulled(each(2, 3))) fails :starts_sparsely(_, _)
  expect modulus_of(Metal { corner: 200.0 }.pulled(1)) fails :starts_late
}

// These once got the slope of their hardening, which is 4.5 GPa, as their modulus.
test "hardening isn't taken for the stretch when the yield is early" {
  points = Metal { corner: each(33.0, 40.0, 48.0) }.pulled(each(30, 100, 1000))
  expect modulus_of(points) fails :flawed(_, _)
}

test "nor when an early yield is noisy" {
  (corner, noise) = each((45.0, 1.0), (60.0, 2.5), (70.0, 2.5))
  points = with_noise(Metal { corner }.pulled(), each(0..15), in_stress: noise)
  expect modulus_of(points) fails :flawed(_, _)
}

test "slack that's straight isn't taken for the stretch" {
  points = sampled(0.0, 0.004, 100, x => 5e4 * x)
    + Metal {}.pulled().filter(point => point.1 > 200.0).map(((x, y)) => (x + 0.003, y))
  expect modulus_of(points) fails :flawed(_, _)
}

type Shape = root | square | nearly_linear | arch | saturating | s_curve

fn Shape.stress(self, x: F64) -> F64 {
  500.0 * match self {
    :root => x.sqrt()
    :square => x * x
    :nearly_linear => x.pow(0.85)
    :arch => x * (2.0 - x)
    :saturating => 1.0 - (-5.0 * x).exp()
    :s_curve => 1.0 / (1.0 + (6.0 - 12.0 * x).exp())
  }
}

test "a curve that bends all the way is refused" {
  shape = each(Shape.all)
  points = sampled(0.0, 0.02, each(50, 2000), strain => shape.stress(strain / 0.02))
  expect modulus_of(points) fails :flawed(_, _)
}

test "a log that's mostly noise is refused" {
  points = with_noise(Metal {}.pulled(), each(0..50), in_stress: each(30.0, 300.0))
  expect modulus_of(points) fails _
}

test "readings at only two loads don't make a line" {
  points = List.filled(9, (0.0002, 40.0)) + List.filled(9, (0.001, 200.0)) + [(0.1, 500.0)]
  expect modulus_of(points) fails :flawed(_, :sparse)
}

test "an extension that's stuck or runs backward is refused" {
  direction = each(0.0, -1.0)
  points = Metal {}.pulled().map(((strain, stress)) => (direction * strain, stress))
  expect modulus_of(points) fails :never_stretches
}

test "noise doesn't get a strong bend accepted" {
  shape = each(Shape.root, Shape.square, Shape.saturating)
  points = sampled(0.0, 0.02, 400, strain => shape.stress(strain / 0.02))
  expect modulus_of(with_noise(points, each(0..20), in_stress: each(1.0, 2.5, 5.0))) fails _
}

test "however high the slack and loud the noise, a modulus that's given is near the truth" {
  points = with_slack(Metal {}.pulled(), 0.05, until: each(80.0, 180.0, 240.0, 300.0))
  modulus = modulus_of(with_noise(points, each(0..20), in_stress: each(1.0, 2.5, 5.0))) catch _ {
    return
  }

  expect is_within(0.06, modulus, 200_000.0)
}

test "sound logs aren't withheld for noise of 0.5% of the peak" {
  points = with_noise(Metal {}.pulled(), each(0..100), in_stress: 2.5)
  expect is_within(0.05, modulus_of(points), 200_000.0)
}

// Only one reading shows the climb, so there's no steeper stretch to give the slack away.
test "straight slack is refused if the curve then climbs above its line" {
  slack = sampled(0.0, 0.004, 100, x => 5e4 * x)
  expect modulus_of(slack + [(0.0043, each(230.0, 260.0)), (0.05, 270.0)]) fails :flawed(
    _, :steeper_after,
  )
}

// Each of the next tests puts a log just inside one of the limits, and another just outside it.

// Five readings, 0.02% of strain apart, on a line of 200 GPa but for `size` times each of `errors`.
fn five_readings(errors: [F64], size: F64) -> List<Truth> {
  List.filled_by(5, i => (0.0002 * F64(i + 1), 40.0 * F64(i + 1) + size * errors[i]))
}

test "a gap may be 40% of the stretch's strain" {
  place = each(0..4)
  expect modulus_of(with_gap(place, 0.399)) succeeds
  expect modulus_of(with_gap(place, 0.401)) fails :flawed(_, :sparse)
}

// Five readings on a line, with this share of their span after the one at `place`.
fn with_gap(place: Int, share: F64) -> List<Truth> {
  step = (1.0 - share) / 3.0
  List.filled_by(5, i => {
    strain = 0.0002 + 0.001 * (F64(i) * step + if i > place { share - step } else { 0.0 })
    (strain, 2e5 * strain)
  })
}

// The bow's root mean square is 1.673 times its size, and the rise is 160 MPa.
test "a stretch may bow by 0.15% of its rise" {
  bow = each([2.0, -1.0, -2.0, -1.0, 2.0], [-2.0, 1.0, 2.0, 1.0, -2.0])
  expect modulus_of(five_readings(bow, 0.143)) succeeds
  expect modulus_of(five_readings(bow, 0.144)) fails :flawed(_, :bent)
}

// The standard error is 3.819% of the slope for each MPa of size.
test "the slope's standard error may be 1.25%" {
  zigzag = [1.0, -4.0, 6.0, -4.0, 1.0]
  expect modulus_of(five_readings(zigzag, 0.327)) succeeds
  expect modulus_of(five_readings(zigzag, 0.328)) fails :flawed(_, :noisy)
}

test "the first loaded reading may be a quarter of the peak" {
  expect modulus_of(sampled(0.0, 0.002, 20, x => 2e5 * x)[4..]) succeeds
  expect modulus_of(sampled(0.0, 0.002, 20, x => 2e5 * x)[4..19]) fails :starts_late
}

// Readings on a line of 200 GPa at these stresses, and then from 120 to 400 MPa.
fn starting_with(stresses: [F64]) -> List<Truth> {
  stresses.map(stress => (stress / 2e5, stress)) + sampled(0.0005, 0.002, 15, x => 2e5 * x)
}

test "a gap at the start may be 5% of the peak, counted from the least stress that counts as loaded" {
  expect modulus_of(starting_with([40.0, 48.0, 50.0, 52.0])) succeeds
  expect modulus_of(starting_with([40.1, 48.0, 50.0, 52.0])) fails :starts_sparsely(_, _)
}

test "or wider, unless three readings are in the middle half of the next such gap" {
  expect modulus_of(starting_with([60.0, 60.1, 60.2, 70.0, 79.0, 81.0, 90.0])) succeeds
  expect modulus_of(starting_with([60.0, 70.1, 80.0, 89.9])) fails :starts_sparsely(_, _)
}

test "or if three loaded readings are under it" {
  rest: List<F64> = [60.0, 75.0, 80.0, 85.0]
  expect modulus_of(starting_with([21.0, 22.0, 23.0] + rest)) succeeds
  expect modulus_of(starting_with([19.0, 22.0, 23.0] + rest)) fails :starts_sparsely(_, _)
}

// Readings on a line of 200 GPa, from 100 to 200 MPa.
fn upper_half() -> List<Truth> { sampled(0.000375, 0.001, 5, x => 2e5 * x) }

test "an earlier reading may be under the line by 5% of the stretch's top" {
  expect modulus_of([(0.0001, 20.0), (0.00025, 40.1)] + upper_half()) succeeds
  expect modulus_of([(0.0001, 20.0), (0.00025, 39.9)] + upper_half()) fails :flawed(_, _)
}

test "but only by 1% if it's the first, and the curve then rises twice as steeply" {
  expect modulus_of([(0.0001, 18.1), (0.0001, 21.0)] + upper_half()) succeeds
  expect modulus_of([(0.0001, 17.9), (0.0001, 21.0)] + upper_half()) fails :flawed(_, _)
  expect modulus_of([(0.0001, 12.0), (0.00012, 21.9)] + upper_half()) succeeds
  expect modulus_of([(0.0001, 12.0), (0.00012, 22.1)] + upper_half()) fails :flawed(_, _)
}

test "a sample that took a set may have borne up to 85% of the stretch's top" {
  expect modulus_of([(0.0001, 20.0), (0.0005, 169.9)] + upper_half()) succeeds
  expect modulus_of([(0.0001, 20.0), (0.0005, 170.1)] + upper_half()) fails :flawed(_, _)
}

test "or more, if its set in the stretch's range of stress was under 1% of that top" {
  preload = (0.00095, 190.0)
  expect modulus_of([(0.0001, 20.0), (0.00055, 111.9), preload] + upper_half()) succeeds
  expect modulus_of([(0.0001, 20.0), (0.00055, 112.1), preload] + upper_half()) fails :flawed(_, _)
  expect modulus_of([(0.0001, 20.0), (0.0002, 99.9), preload] + upper_half()) succeeds
  expect modulus_of([(0.0001, 20.0), (0.0002, 100.1), preload] + upper_half()) fails :flawed(_, _)
}

test "a later reading may be above the line by 5% of its own stress" {
  expect modulus_of([(0.0001, 20.0)] + upper_half() + [(0.001, 210.5)]) succeeds
  expect modulus_of([(0.0001, 20.0)] + upper_half() + [(0.001, 210.6)]) fails :flawed(_, _)
}

// It's 200 GPa up to 200 MPa. Then it's this much steeper, with too wide a gap to be used itself.
fn stiffening(share: F64) -> List<Truth> {
  rises: List<F64> = [1.0, 2.0, 3.0, 200.0]
  [(0.00025, 50.0)]
    + upper_half()
    + rises.map(rise => (0.001 + rise / (2e5 * (1.0 + share)), 200.0 + rise))
}

test "a later stretch may be 3% steeper" {
  expect modulus_of(stiffening(0.029)) succeeds
  expect modulus_of(stiffening(0.032)) fails :flawed(_, _)
}

test "a stretch without noise has to get a quarter of the way to the knee" {
  expect modulus_of([(0.00025, 50.0)] + upper_half() + [(0.007, 799.0)]) succeeds
  expect modulus_of([(0.00025, 50.0)] + upper_half() + [(0.007, 801.0)]) fails :flawed(
    _, :ends_too_low,
  )
}

test "with a standard error of 1%, it has to get halfway" {
  noisy = five_readings([1.0, -4.0, 6.0, -4.0, 1.0], 0.2619)
  expect modulus_of(noisy + [(0.0035, 398.0)]) succeeds
  expect modulus_of(noisy + [(0.0035, 403.0)]) fails :flawed(_, :ends_too_low)
}

test "the stretch is high on the straight part, and no longer than it has to be" {
  pulled = curve_of(with_noise(Metal {}.pulled(300), each(0..10), in_stress: 0.1))
  found = find(pulled)
  top = pulled.points[found.last].stress
  expect 235.0 < top < 301.0
  expect pulled.points[found.first].stress <= top / 2.0 < pulled.points[found.first + 1].stress
}

// It's pulled to 300 MPa, let off, and pulled 1% more steeply to 150. Its next reading is the peak.
test "the choice is among stretches near the latest credible one, even if another is higher" {
  again = sampled(0.0003, 0.00075, 6, x => 2.02e5 * x - 1.5)
  points = sampled(0.0, 0.0015, 10, x => 2e5 * x) + again + [(0.05, 400.0)]
  expect is_within(1e-4, modulus_of(points), 202_000.0)
}

fn modulus_in(points: [Truth], low: F64, high: F64) -> F64 {
  find_in(curve_of(points), StressRange { low, high }).fit.line.slope
}

test "a range on the straight part gives its modulus, whether or not it doubles the stress" {
  (low, high) = each((0.0, 300.0), (60.0, 180.0), (250.0, 280.0))
  expect is_within(1e-5, modulus_in(Metal {}.pulled(), low, high), 200_000.0)
}

// There's a reading every 3 MPa.
test "five readings in a range are enough, and four aren't" {
  expect modulus_in(Metal {}.pulled(), 240.0, 252.0) succeeds
  expect modulus_in(Metal {}.pulled(), 240.0, 251.9) fails :range_has_too_few
  expect modulus_in(Metal {}.pulled(), 240.1, 252.0) fails :range_has_too_few
}

test "a range is refused if it takes in the knee, or is in the hardening or the slack" {
  expect modulus_in(Metal {}.pulled(), 100.0, 310.0) fails :range_flawed(_, :bent)
  expect modulus_in(Metal {}.pulled(), 350.0, 450.0) fails :range_flawed(_, :steeper_before)

  slack = sampled(0.0, 0.002, 50, x => 5e4 * x)
    + Metal {}.pulled().filter(point => point.1 > 100.0).map(((x, y)) => (x + 0.0015, y))
  expect modulus_in(slack, 30.0, 100.0) fails :range_flawed(_, :steeper_after)
  expect is_within(1e-5, modulus_in(slack, 100.0, 200.0), 200_000.0)
}

test "a range has to get a quarter of the way to the knee too" {
  expect modulus_in(Metal {}.pulled(), 30.0, 78.0) succeeds
  expect modulus_in(Metal {}.pulled(), 30.0, 75.0) fails :range_flawed(_, :ends_too_low)
}

test "a range doesn't excuse a late start, or an extension that's stuck" {
  late = Metal {}.pulled()[50..]
  expect modulus_in(late, 160.0, 280.0) fails :starts_late
  expect modulus_in(late, 60.0, 160.0) fails :range_has_too_few

  stuck = Metal {}.pulled().map(((_, stress)) => (0.0, stress))
  expect modulus_in(stuck, 60.0, 180.0) fails :range_never_rises(_, _)
}

test "no range gets a modulus from a curve that bends all the way" {
  shape = each(Shape.all)
  pulled = curve_of(sampled(0.0, 0.02, each(50, 2000), strain => shape.stress(strain / 0.02)))
  for low in 0..500 by 20 {
    for width in [5, 20, 60, 150, 400] {
      expect find_in(pulled, StressRange { low: F64(low), high: F64(low + width) }) fails _
    }
  }
}

test "the middle of an S is refused only because it's short" {
  points = sampled(0.0, 0.02, 2000, strain => Shape.s_curve.stress(strain / 0.02))
  expect modulus_in(points, 220.0, 280.0) fails :range_too_short(_)
}

test "a long range is enough by itself, in a log that's too noisy for the shorter stretches" {
  points = List.filled_by(20, i => {
    (0.0001 * F64(i + 2), 20.0 * F64(i + 2) + if i % 2 == 0 { 4.0 } else { -4.0 })
  })

  expect modulus_of(points) fails :flawed(_, :noisy)
  expect is_within(0.005, modulus_in(points, 0.0, 500.0), 200_000.0)
}
