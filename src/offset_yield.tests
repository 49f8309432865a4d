import ./curve { Sample }
import ./log { Reading }
import ./metals { Metal, Truth, curve_of, gradual, is_within, sampled, with_noise }

fn yield_of(points: [Truth], offset: F64 = 0.002) -> Yield {
  pulled = curve_of(points)
  find(pulled, stretch.find(pulled), offset)
}

// 200 GPa, up to this stress.
fn elastic(stress: F64) -> List<Truth> { sampled(0.0, stress / 2e5, 100, strain => 2e5 * strain) }

test "yield is where the offset line meets the hardening line" {
  metal = Metal { corner: each(100.0, 300.0, 500.0) }
  offset = each(0.0001, 0.002, 0.005, 0.05)
  truth = metal.corner + offset / (1.0 / metal.hardening() - 1.0 / metal.modulus)
  expect yield_of(metal.pulled(), offset) is :met(stress, _) and is_within(1e-6, stress, truth)
}

test "a metal that yields gradually" {
  points = gradual(each(6, 10, 20, 40))
  expect yield_of(points) is :met(stress, _) and is_within(0.005, stress, 250.0)
}

test "a log that ends short of the line has no yield" {
  expect yield_of(elastic(800.0)) is :never_met(_)
  expect yield_of(Metal {}.pulled(), offset: 0.1) is :never_met(_)
}

test "the fall at a brittle break isn't yield" {
  step = each(-1e-5, 0.0, 1e-6, 0.01)
  fall: List<F64> = each([0.0], [700.0], [700.0, 550.0, 420.0, 200.0, 0.0, 1.0, 1.0])
  points = elastic(800.0) + List.filled_by(fall.size, i => (0.004 + step * F64(i + 1), fall[i]))
  expect yield_of(points, offset: each(0.0002, 0.002)) == :never_met(95)
}

test "nor is a fall that a fast logger catches in many steps" {
  points = elastic(800.0) + sampled(0.004, 0.0041, 200, strain => (0.0041 - strain) * 8e6)
  expect yield_of(points, offset: 0.001) == :never_met(95)
}

test "nor is such a fall if the extension has a micrometer of noise" {
  points = elastic(1200.0) + sampled(0.006, 0.0061, 200, strain => (0.0061 - strain) * 12e6)
  expect yield_of(with_noise(points, each(0..5), in_stress: 0.0, in_strain: 2e-5)) is :never_met(_)
}

test "nor is a fall in which the logger repeats each load" {
  fall = [950.0, 950.0, 700.0, 700.0, 400.0, 400.0, 0.0]
  points = elastic(1200.0) + List.filled_by(fall.size, i => (0.006 + 1e-6 * F64(i + 1), fall[i]))
  expect yield_of(points) is :never_met(_)
}

// It may neck by up to half of the offset. Then the load falls in any steps, while the extension
// wanders by up to a tenth of the offset.
test "no fall in load gives a yield figure to a sample that hasn't stretched that far" (
  necking: u8,
  fall: List<(u8, i8)>,
) {
  broken_at = 0.006 + 0.001 * F64(necking) / 255.0
  var points = elastic(1200.0) + [(broken_at, 1199.0)], stress = 1199.0
  for (drop, wander) in fall {
    stress = max(stress - F64(drop), 0.0)
    points.push((broken_at + 0.0002 * F64(wander) / 128.0, stress))
  }

  expect yield_of(points) is :never_met(_)
}

type OneOrTwoJumps = List<(u8, i8)> where 1 <= it.size <= 2

// The extension jumps by up to 1% a reading, at about the same load. Then the load falls to under
// half, and anything but a new peak may follow.
test "no two readings at a brittle break give a yield figure" (
  jumps: OneOrTwoJumps,
  after_break: List<(u8, u8)>,
) {
  var points = elastic(800.0), strain = 0.004
  for (jump, change) in jumps {
    strain += F64(jump) / 25_000.0
    points.push((strain, 800.0 + F64(change) / 4.0))
  }

  for at, (jump, stress) in after_break {
    strain += F64(jump) / 25_000.0
    points.push((strain, F64(stress) * if at == 0 { 1.5 } else { 3.0 }))
  }

  expect yield_of(points) is not :met(_, _)
}

test "a curve may meet the line after its peak, as mild steel's can" {
  points = elastic(400.0) + sampled(0.002, 0.02, 200, _ => 340.0) + [(0.021, 0.0)]
  expect yield_of(points) is :met(stress, _) and stress == 340.0
}

test "one stray reading isn't yield" {
  var points = Metal {}.pulled()
  truth = yield_of(points)
  points[102].0 += 0.01
  expect yield_of(points) == truth
}

test "nor are two in a row, but three are" {
  var points = Metal {}.pulled()
  truth = yield_of(points)
  for at in 102..104 { points[at].0 += 0.004 }
  expect yield_of(points) == truth

  points[104].0 += 0.004
  expect yield_of(points) is :met(stress, _) and points[101].1 < stress < points[102].1
}

test "it takes three even if the test ends there" {
  past: List<Truth> = [(0.008, 800.0), (0.009, 800.0), (0.01, 800.0)]
  ending: List<Truth> = each([], [(0.0101, 0.0)], List.filled(3, (0.0101, 0.0)))
  expect yield_of(elastic(800.0) + past[..1] + ending) == :unconfirmed(96)
  expect yield_of(elastic(800.0) + past[..2] + ending) == :unconfirmed(97)
  expect yield_of(elastic(800.0) + past + ending) == :met(800.0, 96)
}

test "a curve that's past the line for just one stray reading isn't said never to meet it" {
  var points = elastic(800.0)
  points[98].0 += 0.01
  expect yield_of(points) == :unconfirmed(95)
}

// The metal yields at 304 MPa.
test "one step from 280 MPa to 2% strain gives no figure" {
  points = Metal {}.pulled().filter(((strain, stress)) => stress < 280.0 or strain > 0.02)
  expect yield_of(points) == :too_far_apart(85)
}

// This keeps the figure in README.md true.
test "a gap that's allowed can still cut the corner" {
  points = Metal {}.pulled().filter(((strain, stress)) => stress < 280.0 or strain > 0.0062)
  expect yield_of(points) is :met(stress, _) and stress.is_near(292.0, 0.5)
}

test "no later crossing is tried" {
  points =
    elastic(400.0) + sampled(0.01, 0.011, 3, _ => 400.0) + sampled(0.003, 0.01, 70, _ => 400.0)
  expect yield_of(points) == :too_far_apart(96)
}

// The line of a soft metal can be crossed by a fall in load, even as the extension goes back.
test "a gap counts in either direction" {
  soft = sampled(0.0, 0.04, 100, strain => 1e4 * strain)
  flow = sampled(0.04, 0.1, 60, _ => 300.0)
  expect yield_of(soft + [(0.035, 300.0)] + flow) is :met(_, 96)
  expect yield_of(soft + [(0.0349, 300.0)] + flow) == :too_far_apart(96)
}

test "a slip is still called one if its readings are too far apart as well" {
  expect yield_of(metals.with_slip(Metal {}.pulled(), 79, 0.01)) is :slipped(_)
}

type Millimeters = Int where 1 <= it <= 1000
type TenThousandths = Int where 1 <= it <= 2000

// The log is in whole steps, so the gap is exactly at its limit, or 1e-9 mm to one side. Strains
// are measured from the peak, so where that is changes how they round.
test "there's a figure just if the gap is within its limit, for any length and offset" (
  length: Millimeters,
  offset: TenThousandths,
  place: u8,
  to_peak: u16,
) {
  unit = length * 100_000  // The extension for a strain of 0.01%.
  excess = each(-1, 0, 1)
  before = 20 * unit + offset * unit * (1 + Int(place)) / 257
  after = before + max(50, offset) * unit + excess
  rows = List.filled_by(20, i => (20 * (i + 1), unit * (i + 1)))
    + [(400, before), (400, after), (400, after + unit), (401, after + (2 + Int(to_peak)) * unit)]
  readings =
    rows.map(((newtons, extension)) => Reading { line: 0, load: newtons * 1_000_000, extension })
  pulled = Curve.of(readings, Sample { area: 1.0, length: F64(length) }) else panic("it's loaded")
  found = find(pulled, stretch.find(pulled), F64(offset) / 10_000.0)
  expect (found is :met(_, _)) == (excess <= 0)
}

test "a curve that crosses the line twice yields at the first crossing" {
  points = elastic(400.0)
    + sampled(0.002, 0.0045, 25, _ => 400.0)
    + sampled(0.0045, 0.005, 5, strain => 400.0 + 5e5 * (strain - 0.0045))
    + sampled(0.005, 0.01, 50, _ => 650.0)
  expect yield_of(points) is :met(stress, _) and stress == 400.0
}

test "a very ductile metal yields at any offset that it reaches" {
  offset = each(0.1, 0.31, 0.6, 0.999)
  points = elastic(300.0) + sampled(0.0015, 1.2, 200, strain => 300.0 + 100.0 * (strain - 0.0015))
  truth = 300.0 + offset / (1.0 / 100.0 - 1.0 / 2e5)
  expect yield_of(points, offset) is :met(stress, _) and is_within(1e-6, stress, truth)
}

// It peaks at 800 MPa, falls at once to this stress, and goes on stretching.
fn holding(stress: F64) -> List<Truth> { elastic(800.0) + sampled(0.004, 0.02, 50, _ => stress) }

test "a sample that still holds half of its peak load hasn't broken" {
  expect yield_of(holding(each(400.0, 500.0, 660.0)), offset: 0.005) is :met(_, _)
  expect yield_of(holding(399.9), offset: 0.005) == :never_met(95)
}

test "a last step is part of the break if it loses more than 5% of the peak" {
  expect yield_of(elastic(800.0) + [(0.01, 760.0)]) == :unconfirmed(96)
  expect yield_of(elastic(800.0) + [(0.01, 759.9)]) == :never_met(95)
}

test "or if it falls faster than the modulus, or doesn't stretch the sample" {
  expect yield_of(elastic(800.0) + [(0.0041, 781.0)], offset: 0.0001) == :unconfirmed(96)
  expect yield_of(elastic(800.0) + [(0.0041, 779.0)], offset: 0.0001) == :never_met(95)
  expect yield_of(elastic(800.0) + [(0.004, 800.0)]) == :never_met(95)
}

// It's flat at 300 MPa for 1% of strain. Then it climbs this much at this slope, and is flat again.
fn climbing(rise: F64, slope: F64) -> List<Truth> {
  top = 0.0115 + rise / slope
  elastic(300.0)
    + sampled(0.0015, 0.0115, 20, _ => 300.0)
    + sampled(0.0115, top, 200, strain => 300.0 + slope * (strain - 0.0115))
    + [(0.1, 301.0 + rise)]
}

// It takes two whole steps of 5%, and the climb may start anywhere in the step before them.
test "a later climb at about the modulus marks a slip if it's by a sixth, but not by a tenth" {
  expect yield_of(climbing(each(50.0, 100.0), each(1.51e5, 2e5, 2.99e5))) is :slipped(_)
  expect yield_of(climbing(30.0, 2e5)) is :met(_, _)
  expect yield_of(climbing(100.0, each(1.49e5, 3.01e5))) is :met(_, _)
}

// It drops from 400 MPa to a plateau, flows there to a strain of 2%, and hardens to 500 MPa.
fn mild_steel(plateau: F64, plateau_points: Size = 90) -> List<Truth> {
  elastic(400.0)
    + sampled(0.002, 0.02, plateau_points, _ => plateau)
    + sampled(0.02, 0.2, 50, strain => 500.0 - (500.0 - plateau) * ((0.2 - strain) / 0.18).powi(2))
}

type Plateau = Int where 200 <= it <= 400

test "no drop at yield is a slip if it keeps half of the load" (plateau: Plateau, extra: u8) {
  expect yield_of(mild_steel(F64(plateau), 20 + Int(extra))) is :met(stress, _)
    and stress == F64(plateau)
}

test "one that loses more than half is" {
  expect yield_of(mild_steel(200.0)) is :met(stress, _) and stress == 200.0
  expect yield_of(mild_steel(199.9)) is :slipped(_)
}

test "an extension that stops being logged after yield isn't a slip" {
  last = 0.005 + F64(each(0..100)) * 1e-4
  points = Metal {}.pulled().map(((strain, stress)) => (min(strain, last), stress))
  expect yield_of(points) is :met(stress, _) and is_within(1e-3, stress, 304.1)
}

test "a rounded knee isn't a slip, however small the offset" {
  expect yield_of(gradual(each(5, 6, 10, 40)), each(0.00002, 0.0001)) is :met(_, _)
}

test "a brittle break isn't yield even if a stray reading after it is the peak" {
  expect yield_of(elastic(800.0) + List.filled(5, (0.0041, 0.0)) + [(0.0041, 900.0)])
    is :never_met(_)
}

test "an offset that's within the noise gives no figure" {
  expect yield_of(with_noise(Metal {}.pulled(), 1, in_stress: 1.0), offset: 1e-6)
    == :offset_within_noise
}

test "an offset is within the noise just if a reading in the stretch reaches its line" {
  pulled = curve_of(with_noise(Metal {}.pulled(), each(0..10), in_stress: 1.0))
  straight = stretch.find(pulled)
  line = straight.fit.line
  shifts = pulled.points[straight.first..straight.last + 1].map(
    point => point.strain - line.zero_strain - point.stress / line.slope
  )
  furthest = shifts.max() else panic("a stretch has points")
  expect find(pulled, straight, 0.999 * furthest) == :offset_within_noise
  expect find(pulled, straight, 1.001 * furthest) is :met(_, _)
}

// The load is let off to 1 MPa, where the strain is short of the line or past it.
test "a reading under 5% of the peak is on neither side of the line" {
  let_off: List<Truth> = [(each(0.0, 0.003), 1.0)]
  past: List<Truth> = [(0.0041, 401.0), (0.0042, 402.0), (0.0043, 403.0)]
  expect yield_of(elastic(400.0) + let_off + [(0.00201, 402.0)]) is :never_met(_)
  expect yield_of(elastic(400.0) + past[..2] + let_off + past[2..]) is :unconfirmed(_)
  expect yield_of(elastic(400.0) + let_off + past) is :slipped(_)
}
