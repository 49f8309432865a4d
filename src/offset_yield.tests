import ./metals { Metal, Truth, curve_of, gradual, is_within, sampled, with_noise }

fn yield_of(points: [Truth], offset: F64 = 0.002) -> Yield {
  pulled = curve_of(points)
  find(pulled, stretch.find(pulled), offset)
}

// 200 GPa, up to this stress.
fn elastic(stress: F64) -> List<Truth> { sampled(0.0, stress / 2e5, 100, strain => 2e5 * strain) }

test "yield is where the offset line meets the hardening line" {
  metal = Metal { corner: each(100.0, 300.0, 500.0) }
  offset = each(0.0001, 0.002, 0.005, 0.05)
  truth = metal.corner + offset / (1.0 / metal.hardening() - 1.0 / metal.modulus)
  expect yield_of(metal.pulled(), offset) is :met(stress, _) and is_within(1e-6, stress, truth)
}

test "a metal that yields gradually" {
  points = gradual(each(6, 10, 20, 40))
  expect yield_of(points) is :met(stress, _) and is_within(0.005, stress, 250.0)
}

test "a log that ends short of the line has no yield" {
  expect yield_of(elastic(800.0)) is :never_met(_)
  expect yield_of(Metal {}.pulled(), offset: 0.1) is :never_met(_)
}

test "the fall at a brittle break isn't yield" {
  step = each(-1e-5, 0.0, 1e-6, 0.01)
  fall: List<F64> = each([0.0], [700.0], [700.0, 550.0, 420.0, 200.0, 0.0, 1.0, 1.0])
  points = elastic(800.0) + List.filled_by(fall.size, i => (0.004 + step * F64(i + 1), fall[i]))
  expect yield_of(points, offset: each(0.0002, 0.002)) == :never_met(95)
}

test "nor is a fall that a fast logger catches in many steps" {
  points = elastic(800.0) + sampled(0.004, 0.0041, 200, strain => (0.0041 - strain) * 8e6)
  expect yield_of(points, offset: 0.001) == :never_met(95)
}

test "a curve may meet the line after its peak, as mild steel's can" {
  points = elastic(400.0) + sampled(0.002, 0.02, 200, _ => 340.0) + [(0.021, 0.0)]
  expect yield_of(points) is :met(stress, _) and stress == 340.0
}

test "one stray reading isn't yield" {
  var points = Metal {}.pulled()
  truth = yield_of(points)
  points[102].0 += 0.01
  expect yield_of(points) == truth
}

test "an offset that's within the noise gives no figure" {
  expect yield_of(with_noise(Metal {}.pulled(), 1, in_stress: 1.0), offset: 1e-6)
    == :offset_within_noise
}
