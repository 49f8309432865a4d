// Turns a log into a stress-strain curve that has no trace of where the extension was zeroed, or of
// what it did while the grips may have been slack.
import ./log { Reading }

// These bounds are far beyond any sample. They keep every later sum and square finite.
pub type Dimension = F64 where 1e-9 <= it <= 1e9, "has to be from 1e-9 to 1e9"

// The sample before the test, in square millimeters and millimeters.
pub data Sample { area: Dimension, length: Dimension }

// In MPa.
pub fn Sample.stress(self, load: Int) -> F64 { F64(load) / log.load_steps_per_newton / @area }

pub fn Sample.strain(self, extension: Int) -> F64 {
  F64(extension) / log.extension_steps_per_mm / @length
}

// Strain is measured from the peak, which slack moves by as much as it does the rest of the curve.
// A point that isn't loaded has no strain, so it's neither above nor under any line. Its `strain`
// is NaN, which keeps a point small, so ask `is_loaded` wherever one may turn up.
pub data Point { strain: F64, stress: F64 }

pub fn Point.is_loaded(self) -> Bool { not @strain.is_nan() }

// `points` has one point for each reading, from the first that's loaded to the end of the log.
pub data Curve { points: List<Point>, peak: Size } where peak < points.size

// A reading is loaded if it has at least this share of the peak load. Under that, the grips may be
// slack.
pub const loaded_percent = 5

fn is_loaded_reading(reading: Reading, peak_load: Int) -> Bool {
  reading.load * 100 >= peak_load * loaded_percent
}

// Positions in the log: its first loaded reading, and the first that has the highest load.
pub data Landmarks { first_loaded: Size, peak: Size } where first_loaded <= peak

pub spec fn is_first_peak(readings: [Reading], peak: Int) -> Bool {
  0 <= peak < readings.size
    and (every i in 0..readings.size { readings[i].load <= readings[peak].load })
    and (every i in 0..peak { readings[i].load < readings[peak].load })
}

// Whether `first` is the first reading that has 5% of the peak's load.
pub spec fn is_first_loaded(readings: [Reading], first: Int, peak: Int) -> Bool {
  0 <= first <= peak < readings.size
    and readings[first].load * 20 >= readings[peak].load
    and (every i in 0..first { readings[i].load * 20 < readings[peak].load })
}

// Returns none if the sample was never pulled.
pub fn landmarks(readings: [Reading]) -> Landmarks? {
  claim (result is none) == every reading in readings { reading.load <= 0 }
  claim if result is some(marks) {
    is_first_peak(readings, marks.peak)
      and is_first_loaded(readings, marks.first_loaded, marks.peak)
  }

  var peak = 0
  for at, reading in readings {
    if reading.load > readings[peak].load { peak = at }
  }

  peak_load = (try readings.get(peak)).load
  if peak_load <= 0 { return none }
  first_loaded = readings.find_where(reading => is_loaded_reading(reading, peak_load))
    else panic("the peak is loaded")
  Landmarks { first_loaded, peak }
}

// Whether a curve holds nothing but the log's loads from the first that's 5% of the peak, and the
// extensions at loads that high, measured from the peak's. So its peak stress is the highest load
// in the whole log, over the area.
pub spec fn is_made_from(readings: [Reading], sample: Sample, made: Curve) -> Bool {
  first = readings.size - made.points.size
  is_first_peak(readings, first + made.peak)
    and is_first_loaded(readings, first, first + made.peak)
    and every i, point in made.points {
      stretched = readings[first + i].extension - readings[first + made.peak].extension
      is_loaded = readings[first + i].load * 20 >= readings[first + made.peak].load
      point.is_loaded() == is_loaded
        and identical(
          point.strain,
          if is_loaded { F64(stretched) / 1e9 / sample.length } else { F64.nan() },
        )
        and identical(point.stress, F64(readings[first + i].load) / 1e6 / sample.area)
    }
}

pub fn Curve.of(readings: [Reading], sample: Sample) -> Curve? {
  claim (result is none) == every reading in readings { reading.load <= 0 }
  claim if result is some(made) { is_made_from(readings, sample, made) }

  // The ultimate strength is the highest load in the whole log, over the area.
  claim if result is some(made) {
    at = readings.size - made.points.size + made.peak
    is_first_peak(readings, at)
      and identical(made.peak_stress(), F64(readings[at].load) / 1e6 / sample.area)
  }

  marks = try landmarks(readings)
  peak = readings[marks.peak]
  points = readings[marks.first_loaded..].map(reading => Point {
    strain: if is_loaded_reading(reading, peak.load) {
      sample.strain(reading.extension - peak.extension)
    } else {
      F64.nan()
    },
    stress: sample.stress(reading.load),
  })

  Curve { points, peak: marks.peak - marks.first_loaded }
}

pub fn Curve.peak_stress(self) -> F64 { @points[@peak].stress }

pub fn Curve.up_to_peak(self) -> Curve { Curve { points: @points[..@peak + 1], peak: @peak } }
