// Tells a slip of the grips from yield. Both carry the curve across the offset line, but a sample
// that has yielded goes on bearing its load, and is never again as stiff under a higher one.
import ./curve { Point }
import ./fit { Fit }

// The climb is followed in steps of this share of the stress, plus what noise could add. Two of
// them are more than the jump that a faster pull usually gives a yielding metal.
const climb_step = 0.05

// A curve that's under its line by this share of its stress is far flatter than the line, if yield
// is what put it there.
const far_behind = 0.2

// A reading holds the load if it's within this share of the highest so far.
const holding_drop = 0.2

// Whether the curve falls far behind its line, and then climbs parallel to it for two steps. One
// isn't enough, since it could span the place where an extensometer was taken off.
fn climbs_again(rising: [Point], straight: Fit) -> Bool {
  var from = rising[0], was_parallel = false
  for to in rising {
    rise = to.stress - from.stress
    if rise <= climb_step * from.stress + 5.0 * straight.scatter { continue }

    // Both points are loaded, since neither is under the stretch's last.
    (before, after) = (straight.line.height_of(from), straight.line.height_of(to))
    is_parallel = before < -far_behind * from.stress and (after - before).abs() <= rise / 3.0
    if is_parallel and was_parallel { return true }
    from = to
    was_parallel = is_parallel
  }

  false
}

// Whether half of the load is lost from the crossing on, before any reading shows the sample
// stretching while it holds that load. One that isn't loaded has only its stress to go by.
fn loses_load(rising: [Point], modulus: F64, crossing: Int) -> Bool {
  // A drop that keeps half of the load, as mild steel's at yield does, is never taken for this.
  claim if result {
    any before in 0..crossing {
      any later in crossing..rising.size { rising[later].stress < rising[before].stress / 2.0 }
    }
  }

  if crossing >= rising.size { return false }
  high = rising[..crossing].max_by(point => point.stress) else panic("it follows the stretch")
  rest = rising[crossing..]
  lost = rest.find_where(point => point.stress < high.stress / 2.0) else return false
  rest[..lost].all(point => {
    drop = high.stress - point.stress
    drop > holding_drop * high.stress
      or (point.is_loaded() and drop > modulus * (point.strain - high.strain))
  })
}

// `rising` runs from the last point of the straight stretch to the peak. `crossing` is how many
// points after its first the curve gets past the offset line, which may be after the peak.
pub fn is_suspected(rising: [Point], straight: Fit, crossing: Int) -> Bool {
  climbs_again(rising, straight) or loses_load(rising, straight.line.slope, crossing)
}
