import ./metals { Metal, Truth, curve_of, gradual, is_within, sampled, with_noise, with_toe }

fn modulus_of(points: [Truth]) -> F64 { find(curve_of(points)).fit.line.slope }

test "the modulus is the slope before the corner, however straight the curve is after it" {
  metal = Metal { corner: each(75.0, 150.0, 240.0, 300.0, 490.0, 500.0) }
  expect is_within(1e-5, modulus_of(metal.pulled(each(12, 100, 3000))), 200_000.0)
}

test "a metal that yields gradually" {
  expect is_within(0.01, modulus_of(gradual(each(6, 10, 20, 40))), 70_000.0)
}

test "a curved start isn't part of the stretch" {
  points = with_toe(Metal {}.pulled(), each(0.0005, 0.05), until: each(10.0, 60.0, 140.0))
  expect is_within(1e-5, modulus_of(points), 200_000.0)
}

// The stress has to double along the stretch, so here it can't quite avoid the slack.
test "a curved start that's half as high as the corner is only just reached" {
  points = with_toe(Metal {}.pulled(), 0.0005, until: 150.0)
  expect is_within(1e-4, modulus_of(points), 200_000.0)
}

test "a curved start that leaves too little of the straight part is refused" {
  points = with_toe(Metal {}.pulled(), each(0.0005, 0.05), until: each(220.0, 300.0))
  expect modulus_of(points) fails :flawed(_, _)
}

test "noise moves the modulus only a little" {
  points = with_noise(Metal {}.pulled(300), each(0..50), in_stress: 1.5, in_strain: 5e-6)
  expect is_within(0.015, modulus_of(points), 200_000.0)
}

test "five loaded readings are enough, and four aren't" {
  expect is_within(1e-5, modulus_of(Metal {}.pulled(5)), 200_000.0)
  expect modulus_of(sampled(0.0, 0.002, 4, x => 2e5 * x)) fails :too_few_readings
}

test "hardening isn't taken for the stretch when the readings before it are too few" {
  expect modulus_of(Metal { corner: 200.0 }.pulled(each(2, 3, 4))) fails :flawed(_, _)
  expect modulus_of(Metal { corner: 200.0 }.pulled(1)) fails :starts_late
}

test "slack that's straight isn't taken for the stretch" {
  points = sampled(0.0, 0.004, 100, x => 5e4 * x)
    + Metal {}.pulled().filter(point => point.1 > 200.0).map(((x, y)) => (x + 0.003, y))
  expect modulus_of(points) fails :flawed(_, _)
}

type Shape = root | square | nearly_linear | arch | saturating | s_curve

fn Shape.stress(self, x: F64) -> F64 {
  500.0 * match self {
    :root => x.sqrt()
    :square => x * x
    :nearly_linear => x.pow(0.85)
    :arch => x * (2.0 - x)
    :saturating => 1.0 - (-5.0 * x).exp()
    :s_curve => 1.0 / (1.0 + (6.0 - 12.0 * x).exp())
  }
}

test "a curve that bends all the way is refused" {
  shape = each(Shape.all)
  points = sampled(0.0, 0.02, each(50, 2000), strain => shape.stress(strain / 0.02))
  expect modulus_of(points) fails :flawed(_, _)
}

test "a log that's mostly noise is refused" {
  points = with_noise(Metal {}.pulled(), each(0..50), in_stress: each(30.0, 300.0))
  expect modulus_of(points) fails _
}

test "readings at only two loads don't make a line" {
  points = List.filled(9, (0.0002, 40.0)) + List.filled(9, (0.001, 200.0)) + [(0.1, 500.0)]
  expect modulus_of(points) fails :flawed(_, :sparse)
}

test "an extension that's stuck or runs backward is refused" {
  direction = each(0.0, -1.0)
  points = Metal {}.pulled().map(((strain, stress)) => (direction * strain, stress))
  expect modulus_of(points) fails :never_stretches
}

test "noise doesn't get a strong bend accepted" {
  shape = each(Shape.root, Shape.square, Shape.saturating)
  points = sampled(0.0, 0.02, 400, strain => shape.stress(strain / 0.02))
  expect modulus_of(with_noise(points, each(0..20), in_stress: each(1.0, 2.5, 5.0))) fails _
}

test "however high the slack and loud the noise, a modulus that's given is near the truth" {
  points = with_toe(Metal {}.pulled(), 0.001, until: each(80.0, 180.0, 240.0, 300.0))
  modulus = modulus_of(with_noise(points, each(0..20), in_stress: each(1.0, 2.5, 5.0))) catch _ {
    return
  }

  expect is_within(0.06, modulus, 200_000.0)
}
