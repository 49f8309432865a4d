import ./curve { Sample }
import ./log { Reading }
import ./metals

test "a range is two stresses, the lower first" {
  expect StressRange.read("62.5:310") == StressRange { low: 62.5, high: 310.0 }
  expect StressRange.read("0:1e9") == StressRange { low: 0.0, high: 1e9 }
  for text in ["200:200", "180:60", "-1:60", "0:1.1e9", "nan:60", "0:nan", "0:inf"] {
    expect StressRange.read(text) is none
  }

  for text in ["", "60", "60:", ":180", "60:180:200", "60-180", "62,5:310", "60:180MPa"] {
    expect StressRange.read(text) is none
  }
}

// The stresses that a range takes from a log of these stresses.
fn taken(low: F64, high: F64, stresses: [F64]) -> List<F64> {
  pulled = metals.curve_of(stresses.map(stress => (0.0, stress)))
  (first, end) = StressRange { low, high }.run_in(pulled)
  pulled.points[first..end].map(point => point.stress)
}

test "the run ends just before the stress first goes over the range" {
  expect taken(20.0, 40.0, [10.0, 20.0, 40.0, 30.0, 41.0, 35.0, 50.0]) == [20.0, 40.0, 30.0]
}

test "or at the first peak, if it never does" {
  expect taken(20.0, each(50.0, 1e9), [10.0, 30.0, 50.0, 40.0, 50.0]) == [30.0, 50.0]
}

test "it goes back only as far as a reading that's under the range" {
  expect taken(20.0, 40.0, [10.0, 25.0, 19.9, 30.0, 20.0, 35.0, 50.0]) == [30.0, 20.0, 35.0]
}

test "or under 5% of the peak load" {
  expect taken(0.0, 40.0, [0.0, 4.9, 5.0, 30.0, 100.0]) == [5.0, 30.0]
  expect taken(0.0, 40.0, [0.0, 4.9, 5.0, 4.0, 30.0, 100.0]) == [30.0]
  expect taken(0.0, 40.0, [20.0, 4.9, 10.0, 5.0, 30.0, 100.0]) == [10.0, 5.0, 30.0]
}

test "it's empty if the range is under the curve, stepped over or above it" {
  (low, high) = each((0.0, 9.0), (11.0, 49.0), (51.0, 60.0))
  expect taken(low, high, [10.0, 50.0, 30.0]).is_empty()
}

test "a reading that's exactly at a limit is in the range, however its stress rounds" {
  for tenths in 1..1000 {
    // These loads are 60.1 and 180.3 MPa, and the others are a millionth of a newton outside.
    (low, high) = (601 * tenths * 10_000, 1803 * tenths * 10_000)
    readings = [low - 1, low, high, high + 1].map(load => Reading { line: 0, load, extension: 0 })
    sample = Sample { area: F64(tenths) / 10.0, length: 50.0 }
    pulled = Curve.of(readings, sample) else panic("it's loaded")
    expect StressRange { low: 60.1, high: 180.3 }.run_in(pulled) == (1, 3)
  }
}
