// Makes logs of imaginary metals, whose true properties are known.
import random
import ./curve { Curve, Sample }
import ./log { Reading }

pub const bar = Sample { area: 20.0, length: 50.0 }

// A point of a true curve: its strain, and its stress in MPa.
pub type Truth = (F64, F64)

// `count` points at even strains after `from`, up to `to`.
pub fn sampled(from: F64, to: F64, count: Size, stress_at: fn(F64) -> F64) -> List<Truth> {
  List.filled_by(count, i => {
    strain = from + (to - from) * F64(i + 1) / F64(count)
    (strain, stress_at(strain))
  })
}

// Straight up to a sharp corner, and then straight again up to its peak at a strain of 10%.
pub data Metal { modulus: F64 = 200_000.0, corner: F64 = 300.0, peak: F64 = 500.0 }

pub fn Metal.hardening(self) -> F64 { (@peak - @corner) / (0.1 - @corner / @modulus) }

pub fn Metal.pulled(self, elastic_points: Size = 100) -> List<Truth> {
  corner_strain = @corner / @modulus
  sampled(0.0, corner_strain, elastic_points, strain => @modulus * strain)
    + sampled(corner_strain, 0.1, 500, strain => @corner + @hardening() * (strain - corner_strain))
}

// A Ramberg-Osgood metal, which yields gradually. Its modulus is 70 GPa and its 0.2% yield is 250
// MPa.
pub fn gradual(exponent: Int) -> List<Truth> {
  var points = List<Truth>(), stress = 0.0, strain = 0.0
  while strain < 0.1 {
    strain = stress / 70_000.0 + 0.002 * (stress / 250.0).powi(exponent)
    points.push((strain, stress))
    stress += 0.5
  }

  points
}

// What a metal does at the end of its straight part.
pub type Knee = sharp | rounded | drops | breaks

type Gigapascals = Int where 40 <= it <= 400
type Megapascals = Int where 100 <= it <= 1200
type ReadingCount = Int where 15 <= it <= 150
type Exponent = Int where 6 <= it <= 30
type PerThousand = Int where 0 <= it <= 3

// A metal and the way that it's logged, for tests to generate.
pub data Specimen {
  knee: Knee,
  modulus: Gigapascals,
  strength: Megapascals,  // The stress at the knee.
  exponent: Exponent,     // The higher it is, the tighter a rounded knee.
  elastic_points: ReadingCount,
  noise: PerThousand,  // A share of the strength.
  seed: u8,
}

// Any other specimen may fairly be refused, since it may be too bent or noisy for its few readings.
pub fn Specimen.is_exactly_straight(self) -> Bool { @noise == 0 and @knee != :rounded }

// The whole test, from no load to the break.
pub fn Specimen.pulled(self) -> List<Truth> {
  (modulus, strength) = (F64(@modulus) * 1000.0, F64(@strength))
  corner = strength / modulus
  elastic = sampled(0.0, corner, @elastic_points, strain => modulus * strain)
  bearing = match @knee {
    :sharp =>
      elastic + sampled(corner, corner + 0.1, 60, x => strength * (1.0 + 5.0 * (x - corner)))
    :rounded => List.filled_by(@elastic_points * 5 / 4, i => {
      share = F64(i + 1) / F64(@elastic_points)
      (share * corner + 0.002 * share.powi(@exponent), share * strength)
    })
    :drops => elastic + sampled(corner, corner + 0.03, 60, _ => 0.85 * strength)
    :breaks => elastic
  }

  broken = (bearing[bearing.size - 1].0 + 0.001, 0.0)
  with_noise(bearing + [broken], @seed, in_stress: strength * F64(@noise) / 1000.0)
}

// How slack is taken up as the load rises.
pub type Toe = curved | even | sudden

// The share of the slack that's taken up, at this share of the load that ends it.
fn Toe.taken_up(self, share: F64) -> F64 {
  if share >= 1.0 { return 1.0 }
  match self {
    :curved => 1.0 - (1.0 - share).powi(2)
    :even => share
    :sudden => 0.0
  }
}

// Adds slack that's all taken up when the stress first reaches `until`. If it `comes_back`, it's
// there again whenever the stress is under that. The points and the slack are both rounded as a log
// would round them, so that all the extensions after the slack move by exactly the same amount.
pub fn with_slack(
  points: [Truth],
  mm: F64,
  until: F64,
  toe: Toe = :curved,
  comes_back: Bool = false,
) -> List<Truth> {
  var borne = 0.0
  points_in(log_text(points)).map(((strain, stress)) => {
    borne = if comes_back { stress } else { max(borne, stress) }
    (strain + (mm * toe.taken_up(borne / until)).round_to(8) / bar.length, stress)
  })
}

// After the point `at`, the load is let off to `share` of what it was and then put back, along a
// line of this modulus, with `count` points each way.
pub fn with_reload(
  points: [Truth],
  at: Size,
  modulus: F64,
  share: F64,
  count: Size,
) -> List<Truth> {
  (strain, stress) = points[at]
  bottom = strain - (1.0 - share) * stress / modulus
  down = sampled(strain, bottom, count, x => stress - modulus * (strain - x))
  back_up = sampled(bottom, strain, count, x => stress - modulus * (strain - x))
  points[..at + 1] + down + back_up + points[at + 1..]
}

// After the point `at`, the grips slip by this strain.
pub fn with_slip(points: [Truth], at: Size, slip: F64) -> List<Truth> {
  points[..at + 1] + points[at + 1..].map(((strain, stress)) => (strain + slip, stress))
}

// Adds normal noise with these standard deviations.
pub fn with_noise(points: [Truth], seed: Int, in_stress: F64, in_strain: F64 = 0.0) -> List<Truth> {
  var rng = random.new(seed)
  points.map(((strain, stress)) => {
    (strain + in_strain * rng.normal(), stress + in_stress * rng.normal())
  })
}

pub fn log_text(points: [Truth]) -> Text {
  points
    .map(((strain, stress)) => {
      "{(stress * bar.area).to_fixed(4)},{(strain * bar.length).to_fixed(8)}\n"
    })
    .join("")
}

pub fn logged(points: [Truth]) -> List<Reading> { log.parse(log_text(points), bar.length).readings }

pub fn points_in(text: Str) -> List<Truth> {
  log.parse(text, bar.length).readings
    .map(reading => (bar.strain(reading.extension), bar.stress(reading.load)))
}

pub fn curve_of(points: [Truth]) -> Curve {
  Curve.of(logged(points), bar) else panic("the metal was pulled")
}

pub fn is_within(share: F64, value: F64, truth: F64) -> Bool {
  (value - truth).abs() <= share * truth
}
