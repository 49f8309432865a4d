import ./metals {
  Metal, Specimen, Toe, Truth, bar, gradual, is_within, logged, sampled, with_noise, with_reload,
  with_slack, with_slip,
}

type Material = sharp | rounded | brittle

fn Material.pulled(self) -> List<Truth> {
  match self {
    :sharp => Metal {}.pulled(200)
    :rounded => gradual(20)
    :brittle => Metal {}.pulled(200)[..200] + [(0.0016, 0.0)]
  }
}

// The modulus, the yield and the ultimate strength, to the last bit.
fn answers(points: [Truth]) -> (F64, F64?, F64) {
  figures_of(logged(points), none) else panic("the results were withheld")
}

// `==` won't do, since an unknown strain isn't equal to itself. Printing keeps every bit.
fn is_same(a: Analysis, b: Analysis) -> Bool { "{a}" == "{b}" }

test "travel before the grips bite changes nothing" (material: Material, seed: u8, travel: u16) {
  readings = logged(with_noise(material.pulled(), seed, in_stress: 0.5, in_strain: 2e-6))
  step = 1_234_567
  idle = List.filled_by(travel % 50, i => Reading { line: 0, load: i * 999, extension: i * step })
  moved =
    readings.map(reading => Reading { ..reading, extension: reading.extension + travel * step })
  expect is_same(analyze(idle + moved, bar, 0.002), analyze(readings, bar, 0.002))
}

test "a curved start that ends below the stretch changes no answer" {
  points = with_noise(each(Material.all).pulled(), each(0..5), in_stress: each(0.0, 0.5))
  loose = with_slack(points, each(0.005, 0.1, 5.0), until: each(10.0, 30.0, 55.0))
  expect answers(loose) == answers(points)
}

fn results_of(points: [Truth]) -> Results? {
  if analyze(logged(points), bar, 0.002) is :reported(results) { results } else { none }
}

fn Results.modulus(self) -> F64 { @stretch.fit.line.slope }

fn Results.stretch_start(self) -> F64 { @curve.points[@stretch.first].stress }

// From a tenth of a micrometer to 5 mm.
fn slack_mm(size: u8) -> F64 { 1e-4 * 5e4.pow(F64(size) / 255.0) }

// Returns whether the slack changed the stretch, which it may do in just one way.
fn check_slack(specimen: Specimen, toe: Toe, mm: F64, share_of_start: F64) -> Bool {
  points = specimen.pulled()
  tight = results_of(points) else {
    expect not specimen.is_exactly_straight()
    return false
  }

  until = tight.stretch_start() * share_of_start
  loose = results_of(with_slack(points, mm, until, toe)) else panic("slack got it withheld")
  expect loose.curve.peak_stress() == tight.curve.peak_stress()
  if loose.stretch == tight.stretch {
    expect loose.offset_yield == tight.offset_yield
    return false
  }

  // It straightened a lower stretch that was bent or noisy, and that one was then chosen.
  expect not specimen.is_exactly_straight() and loose.stretch_start() < until
  true
}

test "slack that ends below the stretch changes nothing, unless it draws the stretch into itself" (
  specimen: Specimen,
  toe: Toe,
  size: u8,
  depth: u8,
) {
  _ = check_slack(specimen, toe, slack_mm(size), share_of_start: 1.0 - F64(depth) / 320.0)
}

test "in a sparse log, slack that ends only halfway up to the stretch can do that" {
  sparse = Specimen {
    knee: :rounded,
    modulus: 91,
    strength: 100,
    exponent: 7,
    elastic_points: 15,
    noise: 1,
    seed: 7,
  }

  expect check_slack(sparse, :sudden, 1e-4, share_of_start: 0.5)
}

// A Ramberg-Osgood steel of 200 GPa, with a reading every 0.5 MPa up to 400.
fn steel(exponent: Int) -> List<Truth> {
  List.filled_by(801, i => {
    stress = F64(i) / 2.0
    (stress / 2e5 + 0.002 * (stress / 250.0).powi(exponent), stress)
  })
}

fn modulus_of(points: [Truth]) -> F64 {
  (results_of(points) else panic("the results were withheld")).modulus()
}

test "slack that ends right at the stretch moves the figures only a little" {
  points = with_noise(each(Material.all).pulled(), each(0..4), in_stress: each(0.0, 0.5))
  tight = results_of(points) else panic("these logs are sound")
  loose = with_slack(points, each(0.001, 0.03, 2.0), tight.stretch_start(), each(Toe.all))
  expect is_within(0.005, modulus_of(loose), tight.modulus())
}

// The next three tests show what slack can do if it lasts past 5% of the peak load. README.md gives
// these limits, so change it if they get better.

// The slack straightens a lower stretch, which then becomes credible and is chosen.
test "slack that ends just below the stretch can change which stretch is used" {
  tight = results_of(steel(5)) else panic("this log is sound")
  loose = results_of(with_slack(steel(5), 0.05, until: 30.0)) else panic("so is this")
  expect tight.stretch_start() == 30.5 and loose.stretch_start() == 29.5
  expect tight.modulus().is_near(198_000.0, 50.0) and loose.modulus().is_near(198_200.0, 50.0)
}

test "slack that cancels the bend of a gradual yield lowers the modulus, even with no noise" {
  expect modulus_of(steel(7)).is_near(199_400.0, 50.0)
  expect modulus_of(with_slack(steel(7), 0.005, until: 125.0)).is_near(178_200.0, 50.0)
}

test "slack that's taken up evenly until yield makes the very log of a softer metal" {
  stiff = sampled(0.0, 0.0015, 100, x => 2e5 * x) + [(0.05, 400.0)]
  soft = sampled(0.0, 0.003, 100, x => 1e5 * x) + [(0.0515, 400.0)]
  expect logged(with_slack(stiff, 0.075, until: 300.0, toe: :even)) == logged(soft)
  expect is_within(1e-9, modulus_of(soft), 100_000.0)
}

test "a reload after yield isn't taken for the straight stretch" {
  points = Metal {}.pulled(20)
  reloaded = with_reload(points, each(300..320), 200_000.0, share: 0.1, count: 20)
  expect answers(reloaded) == answers(points)
}

test "however it's unloaded and reloaded after yield, the figures are from the first loading" (
  specimen: Specimen,
  place: u8,
  depth: u8,
  extra_points: u8,
) {
  points = specimen.pulled()
  steady = results_of(points) else return
  :met(_, after) = steady.offset_yield else return
  confirmed = points.size - steady.curve.points.size + after + 2
  if confirmed >= points.size - 1 { return }

  at = confirmed + Int(place) % (points.size - 1 - confirmed)
  (share, count) = (F64(depth) / 320.0, 5 + Int(extra_points) % 40)
  reloaded = with_reload(points, at, F64(specimen.modulus) * 1000.0, share, count)
  results = results_of(reloaded)
  if results is some(same) and same.stretch == steady.stretch {
    // After the peak, a fall to under half of it is the break, and what follows doesn't count.
    peak = steady.curve.peak_stress()
    is_broken = at >= points.size - steady.curve.points.size + steady.curve.peak
      and share * points[at].1 < peak / 2.0
    counted = metals.curve_of(if is_broken { points[..at + 1] } else { points[..] })
    expect same.offset_yield == offset_yield.find(counted, steady.stretch, 0.002)
    expect same.curve.peak_stress() == peak
    return
  }

  // A bent or noisy stretch is judged by what follows it, so it may be refused, or lose its place.
  expect not specimen.is_exactly_straight()
  if results is some(other) { expect other.stretch.last < after }
}

// The metal yields at 304 MPa, and these slips are at 165 and 240.
test "a slip of the grips isn't taken for yield" {
  expect answers(with_slip(Metal {}.pulled(), each(54, 79), 0.003)).1 is none
}

// The load falls from 285 MPa with no change in the extension, and is then taken up again.
test "nor is a slip that lets the load off" {
  points = Metal { modulus: 100_000.0 }.pulled()
  fall = List.filled_by(25, i => (points[94].0, 275.0 - 10.0 * F64(i)))
  expect answers(points[..95] + fall + with_slip(points, 0, 0.0025)[12..]).1 is none
}

// What the load does while the grips slip.
type Slipping = holds | falls_at_once | falls_slowly

test "no slip that leaves a quarter of the straight part, or lets the load off, gives a low yield" (
  specimen: Specimen,
  slipping: Slipping,
  place: u8,
  size: u8,
) {
  // After a slip in a rounded knee, there's no straight part left to give it away.
  if specimen.knee is :rounded { return }

  (points, strength) = (specimen.pulled(), F64(specimen.strength))
  corner = strength / (F64(specimen.modulus) * 1000.0)
  room = if slipping is :holds { specimen.elastic_points * 3 / 4 } else { specimen.elastic_points }
  at = Int(place) % (room - 1)
  slip = max(0.0025, corner / 4.0) * (1.0 + F64(size) / 64.0)
  (strain, stress) = points[at]
  fall = List.filled_by(50, i => (strain, stress * (1.0 - F64(i + 1) / 50.0)))
  again = points.map(((x, y)) => (x + slip, y))
  slipped = match slipping {
    :holds => with_slip(points, at, slip)
    :falls_at_once => points[..at + 1] + again
    :falls_slowly => points[..at + 1] + fall + again
  }

  if results_of(slipped)?.offset_yield is :met(figure, _) {
    expect specimen.knee != :breaks and figure > 0.8 * strength
  }
}

test "whatever follows a break, one sample's stretch never gets a peak from after it" (
  specimen: Specimen,
  spikes: List<u16>,
  second: Specimen?,
) {
  first_test = specimen.pulled()
  end = first_test[first_test.size - 1].0
  noise = spikes.map(height => (end, F64(specimen.strength) * F64(height % 400) / 100.0))
  points = first_test + noise + (second?.pulled() else [])
  results = results_of(points) else return
  first_after_break = first_test.size - (points.size - results.curve.points.size)
  expect (results.stretch.last < first_after_break) == (results.curve.peak < first_after_break)
}

// This keeps the limits in README.md true. The first sample peaks at 500 MPa, or breaks at 300.
test "a peak from after the break is still given if the load isn't lost in that way" {
  gentle_fall = Metal {}.pulled() + [(0.101, 100.0), (0.102, 0.0), (0.103, 600.0)]
  expect answers(gentle_fall).2 == 600.0

  // Its extension carries on from the break, so the stretch is taken from it too.
  stronger = Metal { corner: 500.0, peak: 600.0 }.pulled().map(((x, y)) => (x + 0.0016, y))
  expect answers(Metal {}.pulled()[..100] + [(0.0016, 0.0)] + stronger).2 == 600.0
}

// Any loads and extensions at all, in any order.
test "a log of nonsense is analyzed without a panic" (pairs: List<(log.Steps, log.Steps)>) {
  readings = pairs.map(((load, extension)) => Reading { line: 0, load, extension })
  sample = Sample { area: each(1e-9, 1e9), length: each(1e-9, 1e9) }
  expect (analyze(readings, sample, 0.002) is :never_loaded) == pairs.all(pair => pair.0 <= 0)

  ranged = analyze(readings, sample, 0.002, StressRange { low: 0.0, high: 1e9 })
  expect (ranged is :never_loaded) == pairs.all(pair => pair.0 <= 0)
}

// Returns whether there's a yield figure.
fn check_yield(points: [Truth]) -> Bool {
  results = results_of(points) else return false
  :met(stress, after) = results.offset_yield else return false
  (before, past) = (results.curve.points[after - 1].stress, results.curve.points[after].stress)
  expect min(before, past) <= stress <= max(before, past) <= results.curve.peak_stress()
  true
}

test "whatever follows the straight part, a yield is finite and no more than the peak" (
  tail: List<(i16, i16)>,
  hardening: u8,
) {
  straight = Metal {}.pulled(20)[..20]
  anything = tail.map(((x, y)) => (F64(x) / 1000.0, F64(y) * 10.0))
  _ = check_yield(straight + anything)

  // Few of those logs have a yield. This one has to, since it flows first and has no later peak.
  flow = sampled(0.0015, 0.0085, 7, x => 300.0 + 20.0 * F64(hardening) * (x - 0.0015))
  expect check_yield(straight + flow + anything.filter(point => point.1 <= 300.0))
}

fn analyze_in(readings: [Reading], low: F64, high: F64) -> Analysis {
  analyze(readings, bar, 0.002, StressRange { low, high })
}

// The log is so dense that the break and the spike would be averaged away.
test "a range from 0 doesn't run through the break, and make a spike after it the peak" {
  points = sampled(0.0, 0.0015, 10_000, x => 2e5 * x) + [(0.0015, 0.0), (0.0015, 320.0)]
  expect analyze_in(logged(points), 0.0, 200.0) is :load_lost(_, _)
  expect analyze_in(logged(points), 0.0, each(310.0, 1000.0)) is :withheld(_, :range_has_too_few)
}

test "slack that's over by 5% of the peak changes nothing, even with a range from 0" {
  points = with_noise(each(Material.all).pulled(), 1, in_stress: 0.1)
  tight = analyze_in(logged(points), 0.0, 150.0)
  expect tight is :reported(_)
  loose = with_slack(points, 0.5, until: 14.0, toe: each(Toe.all))
  expect is_same(analyze_in(logged(loose), 0.0, 150.0), tight)
}

test "a range doesn't take a reload after yield for the straight stretch" {
  reloaded = with_reload(Metal {}.pulled(20), 300, 200_000.0, share: 0.1, count: 200)
  top = Metal {}.pulled(20)[300].1
  expect analyze_in(logged(reloaded), 100.0, top + 0.1)
    is :withheld(_, :range_flawed(_, :reloading))
}

// A range within the first 102% of this stress.
fn range_from(shares: (u8, u8)?, stress: F64) -> StressRange? {
  (a, b) = try shares
  StressRange {
    low: stress * F64(min(a, b)) / 250.0,
    high: stress * (F64(max(a, b)) + 1.0) / 250.0,
  }
}

type YieldPercent = Int where 11 <= it <= 90
type HardeningCount = Int where 100 <= it <= 2000

// The first reading may be past yield already, or there may be one or two up to it. Three count
// too if their steps are over 5% of the peak.
test "a metal with too few readings up to yield gets no figures, whatever the range" (
  percent: YieldPercent,
  count: HardeningCount,
  shares: (u8, u8)?,
) {
  metal = Metal { corner: 5.0 * F64(percent) }
  corner = metal.corner / metal.modulus
  points = [(0.0, 0.0)]
    + sampled(0.0, corner, each(0..if percent > 15 { 4 } else { 3 }), x => metal.modulus * x)
    + sampled(corner, 0.1, count, x => metal.corner + metal.hardening() * (x - corner))
  expect analyze(logged(points), bar, 0.002, range_from(shares, metal.peak)) is :withheld(_, _)
}

// This keeps the limit in README.md true. The hardening is 4.5 GPa.
test "a range from 0 can still get the hardening of a short log that yields very early" {
  points = sampled(0.0, 0.000275, 3, x => 2e5 * x)
    + sampled(0.000275, 0.1, 100, x => 55.0 + 4462.0 * (x - 0.000275))
  expect analyze_in(logged(points), 0.0, 328.0) is :reported(results) and results.modulus() < 5000.0
}

type ElasticCount = Int where 13 <= it <= 400

// No step is over 5% of the peak, but the steps vary, and there may be a hold or a quick preload.
test "a metal that's read closely from zero load keeps its modulus" (
  count: ElasticCount,
  place: u8,
  held: u8,
  has_preload: Bool,
) {
  coarse = sampled(0.0, 0.0005, count / 3 + 1, x => 2e5 * x)
  at = Int(place) % coarse.size
  hold = with_noise(List.filled(held, coarse[at]), held, in_stress: 0.05)
  preload: List<Truth> = if has_preload { [(0.0005, 100.0), (0.0, 0.0)] } else { [] }
  rest = Metal {}.pulled(count).filter(point => point.1 > 100.0)
  points = preload + coarse[..at] + hold + coarse[at..] + rest
  expect is_within(1e-4, modulus_of(points), 200_000.0)
}

fn stretch_of(readings: [Reading], range: StressRange?) -> Stretch? {
  if analyze(readings, bar, 0.002, range) is :reported(results) { results.stretch } else { none }
}

test "whatever follows the peak, the stretch is that of a log that ends there" (
  specimen: Specimen,
  tail: List<(u8, i8)>,
  shares: (u8, u8)?,
) {
  readings = logged(specimen.pulled())
  peak = (curve.landmarks(readings) else panic("it was pulled")).peak
  after = tail.map(((load, extension)) => Reading {
    line: 0,
    load: readings[peak].load * load / 255,
    extension: readings[peak].extension * extension / 64,
  })

  (rising, range) = (readings[..peak + 1], range_from(shares, F64(specimen.strength)))
  expect stretch_of(rising + after, range) == stretch_of(rising, range)
}

// The three figures, to the last bit, or none if they're withheld.
fn figures_of(readings: [Reading], range: StressRange?) -> (F64, F64?, F64)? {
  :reported(results) = analyze(readings, bar, 0.002, range) else return none
  yield_stress: F64? = if results.offset_yield is :met(stress, _) { stress } else { none }
  (results.modulus(), yield_stress, results.curve.peak_stress())
}

// The proof covers any extensions. Here the slack also takes time, and so adds readings.
test "slack under 5% of the peak changes no figure, wherever the load is let off" (
  specimen: Specimen,
  place: u8,
  steps: u8,
  size: u8,
  shares: (u8, u8)?,
) {
  points = specimen.pulled()
  (at, modulus) = (Int(place) % (points.size - 1), F64(specimen.modulus) * 1000.0)
  tight = logged(with_reload(points, at, modulus, share: 0.0, count: 1 + Int(steps) % 30))
  peak = tight.map(reading => reading.load).max() else panic("there are readings")
  slack = (slack_mm(size) * 1e9).round().to_int() else panic("too much slack")

  var loose = List<Reading>()
  for reading in tight {
    if reading.load * 20 >= peak {
      loose.push(Reading { ..reading, extension: reading.extension + slack })
    } else {
      loose.grow_by(1 + Int(size) % 20, reading)
    }
  }

  range = range_from(shares, F64(specimen.strength))
  expect figures_of(loose, range) == figures_of(tight, range)
}
