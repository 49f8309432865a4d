import ./metals { Metal, Truth, bar, gradual, logged, with_noise, with_toe }

type Material = sharp | rounded | brittle

fn Material.pulled(self) -> List<Truth> {
  match self {
    :sharp => Metal {}.pulled(200)
    :rounded => gradual(20)
    :brittle => Metal {}.pulled(200)[..200] + [(0.0016, 0.0)]
  }
}

// The modulus, the yield and the ultimate strength, to the last bit.
fn answers(points: [Truth]) -> (F64, F64?, F64) {
  :reported(results) = analyze(logged(points), bar, 0.002) else panic("the results were withheld")
  yield_stress: F64? = if results.offset_yield is :met(stress, _) { stress } else { none }
  (results.stretch.fit.line.slope, yield_stress, results.curve.peak_stress())
}

test "travel before the grips bite changes nothing" (material: Material, seed: u8, travel: u16) {
  readings = logged(with_noise(material.pulled(), seed, in_stress: 0.5, in_strain: 2e-6))
  step = 1_234_567
  idle = List.filled_by(travel % 50, i => Reading { line: 0, load: i * 999, extension: i * step })
  moved =
    readings.map(reading => Reading { ..reading, extension: reading.extension + travel * step })
  expect analyze(idle + moved, bar, 0.002) == analyze(readings, bar, 0.002)
}

test "a curved start that ends below the stretch changes no answer" {
  points = with_noise(each(Material.all).pulled(), each(0..5), in_stress: each(0.0, 0.5))
  exact = logged(points).map(reading => (F64(reading.extension) / 5e10, F64(reading.load) / 2e7))
  slack = with_toe(exact, each(0.0001, 0.002, 0.1), until: each(10.0, 30.0, 55.0))
  expect answers(slack) == answers(exact)
}

// Any loads and extensions at all, in any order.
test "a log of nonsense is analyzed without a panic" (pairs: List<(log.Steps, log.Steps)>) {
  readings = pairs.map(((load, extension)) => Reading { line: 0, load, extension })
  sample = Sample { area: each(1e-9, 1e9), length: each(1e-9, 1e9) }
  expect (analyze(readings, sample, 0.002) is :never_loaded) == pairs.all(pair => pair.0 <= 0)
}

test "whatever follows the straight part, a yield is finite and no more than the peak" (
  tail: List<(i16, i16)>,
) {
  points = Metal {}.pulled(20)[..20] + tail.map(((x, y)) => (F64(x) / 1000.0, F64(y) * 10.0))
  if analyze(logged(points), bar, 0.002) is :reported(results)
      and results.offset_yield is :met(stress, after) {
    (before, past) = (results.curve.points[after - 1].stress, results.curve.points[after].stress)
    expect min(before, past) <= stress <= max(before, past) <= results.curve.peak_stress()
  }
}
