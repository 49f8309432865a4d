// Finds a curve's early straight stretch, or the reason that it has none.
//
// Slack bends the bottom of a curve, so the search works back from the peak, and takes no more of
// the curve than it needs. Widening the stretch downward would let slack into the answers.
//
// The search is here. start.stet checks the start of the log first, flaws.stet judges each stretch,
// and range_stretch.stet takes the stretch from the user's range in place of a search.
part start, flaws, range_stretch, credibility

import ./curve { Curve, Point, loaded_percent }
import ./fit { Fit, min_points }
import ./load_loss
import ./stress_range { StressRange }

// A stretch may end just under each of a series of ceilings, which step down from the peak. In a
// sparse log every reading counts, so it may also end at any of the first few that are loaded.
const ceiling_step = 0.98
const early_points = 40

// Under this ceiling, the stress can't have doubled from that of a loaded reading.
const lowest_ceiling_percent = 2 * loaded_percent

// The latest straight stretch in the log ends where a bend is only just too small to see, so the
// choice is among all that end at this share of its last stress or more. It's usually the highest
// too, but needn't be if the sample was unloaded early.
const back_off = 0.8

// The curve's points from `first` to `last`, including both.
pub data Stretch { first: Size, last: Size, fit: Fit } where last - first + 1 >= min_points

pub type Refusal =
  | starts_late
  | starts_sparsely(from: F64, to: F64)  // No reading up to the peak is between these stresses.
  | too_few_readings
  | never_stretches
  | flawed(Stretch, Flaw)  // The steepest stretch, and what's wrong with it.
  | range_has_too_few
  | range_never_rises(first: Size, last: Size)
  | range_flawed(Stretch, Flaw)
  | range_too_short(Stretch)  // It doesn't double the stress, and no stretch that does is credible.

// Returns the points at which a stretch might end, from the last to the first.
fn ends_to_try(curve: Curve) -> List<Int> {
  claim every last in result { last <= curve.peak }
  claim every i in 1..result.size { result[i - 1] >= result[i] }

  rising = curve.points[..curve.peak + 1]
  var ends = List<Int>(), share = 1.0
  for at, point in rising {
    if ends.size == early_points { break }
    if point.is_loaded() { ends.push(at) }
  }

  while share * 100.0 >= F64(lowest_ceiling_percent) {
    ceiling = share * curve.peak_stress()
    ends.push_unique((rising.find_where(point => point.stress > ceiling) else rising.size) - 1)
    share *= ceiling_step
  }

  ends.sorted().reversed()
}

// Returns the start of the shortest run up to `last` that doubles the stress, and has enough points
// to judge. They all have to be loaded.
fn start_for(curve: Curve, last: Int) -> Size? {
  claim if result is some(first) {
    curve.points[first].stress <= curve.points[last].stress / 2.0
      and every at in first..last + 1 { curve.points[at].is_loaded() }
  }

  if last + 1 < min_points { return none }
  half = curve.points[last].stress / 2.0
  first = try curve.points[..last + 2 - min_points].find_last_where(point => point.stress <= half)
  if curve.points[first..last + 1].all(point => point.is_loaded()) { first } else { none }
}

// Returns every stretch that rises, from the latest in the log to the earliest.
fn stretches_to_try(curve: Curve) -> List<Stretch> fails Refusal {
  claim if succeeds {
    every stretch in result { is_drawn_from(curve, stretch) }
  }

  claim if succeeds {
    every i in 1..result.size { result[i - 1].last >= result[i].last }
  }

  claim if fails refusal { refusal is :too_few_readings }

  var stretches = List<Stretch>(), has_enough_points = false
  ends = ends_to_try(curve)
  for at, last in ends {
    // Each stretch is fitted to its own points, and they're added in the order of their ends.
    invariant every stretch in stretches { is_drawn_from(curve, stretch) }
    invariant if stretches.size > 0 {
      at > 0 and stretches[stretches.size - 1].last >= ends[at - 1]
    }

    first = start_for(curve, last) else continue
    has_enough_points = true
    fitted = Fit.of(curve.points[first..last + 1]) else continue
    stretches.push(Stretch { first, last, fit: fitted })
  }

  if not has_enough_points { fail Refusal.too_few_readings }
  stretches
}

pub fn find(curve: Curve) -> Stretch fails Refusal {
  claim if succeeds { is_right_choice(curve, result) }
  claim if fails refusal { is_fair(curve, refusal) }

  check_start(curve)
  stretches = stretches_to_try(curve)
  credible = stretches.filter(stretch => stretch.flaw(curve, stretches) is none)
  latest = credible.first() else {
    steepest =
      stretches.max_by(stretch => stretch.assured_slope()) else fail Refusal.never_stretches
    fail Refusal.flawed(
      steepest,
      steepest.flaw(curve, stretches) else panic("no stretch is credible"),
    )
  }

  // Both slack and the start of yield flatten a stretch, so the steepest has the least of either.
  lowest_end = back_off * curve.points[latest.last].stress
  candidates = credible.filter(stretch => curve.points[stretch.last].stress >= lowest_end)
  chosen =
    candidates.max_by(stretch => stretch.fit.line.slope) else panic("the latest is among them")

  // Without these two steps, the proof needs a much longer search.
  prove is_drawn_from(curve, chosen)
  prove is_best(curve, chosen, stretches)
  chosen
}
