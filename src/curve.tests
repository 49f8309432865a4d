const sample = Sample { area: 2.0, length: 10.0 }

fn curve_of(text: Str) -> Curve? { Curve.of(log.parse(text, sample.length).readings, sample) }

test "stress is load over area, and strain is extension over length" {
  expect curve_of("50,1\n100,6\n80,8.5") == Curve {
    points: [
      Point { strain: -0.5, stress: 25.0 },
      Point { strain: 0.0, stress: 50.0 },
      Point { strain: 0.25, stress: 40.0 },
    ],
    peak: 1,
  }
}

test "the curve starts when the load first reaches 5% of its peak" {
  expect landmarks(log.parse("0,0\n4.999,1\n5,2\n1,3\n100,4\n100,5\n0,6", sample.length).readings)
    == Landmarks { first_loaded: 2, peak: 4 }
}

test "a sample that was never pulled has no curve" {
  expect curve_of(each("0,0\n0,1", "-5,0\n-9,-1")) is none
  expect Curve.of([], sample) is none
}

test "slack leaves no trace in the curve" {
  expect curve_of("0,0\n-1,0.7\n3,1.2\n50,1.401\n100,1.403") == curve_of("50,0.001\n100,0.003")
}
