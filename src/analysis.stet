// All that's worked out from a log. It depends only on the readings that are in its Curve.
part slack

import ./curve { Curve, Sample }
import ./load_loss
import ./log { Reading }
import ./offset_yield { Yield }
import ./stress_range { StressRange }
import ./stretch { Refusal, Stretch }

pub data Results { curve: Curve, stretch: Stretch, offset_yield: Yield }

pub type Analysis =
  | reported(Results)
  | withheld(Curve, Refusal)
  | load_lost(Curve, at: Size)  // Also withheld. The step to this point loses the load.
  | never_loaded

fn stretch_for(pulled: Curve, range: StressRange?) -> Stretch fails Refusal {
  if range is some(named) { stretch.find_in(pulled, named) } else { stretch.find(pulled) }
}

pub fn analyze(
  readings: [Reading],
  sample: Sample,
  offset: F64,
  range: StressRange? = none,
) -> Analysis {
  // What each part proves holds of the whole, for this log, this sample and this offset.
  claim match result {
    :reported(results) => curve.is_made_from(readings, sample, results.curve)
      and stretch.is_right_choice(results.curve, results.stretch)
      and offset_yield.is_yield_of(results.curve, results.stretch, offset, results.offset_yield)
    :withheld(pulled, refusal) =>
      curve.is_made_from(readings, sample, pulled) and stretch.is_fair(pulled, refusal)
    :load_lost(pulled, at) => {
      first = readings.size - pulled.points.size
      curve.is_made_from(readings, sample, pulled)
        and stretch.find(pulled) returns straight
        and load_loss.is_first_lost(
          readings,
          first + straight.last,
          first + pulled.peak,
          first + at,
        )
    }
    :never_loaded => every reading in readings { reading.load <= 0 }
  }

  // There are no figures if the load is lost between the straight stretch and the peak.
  claim if result is :reported(results) {
    first = readings.size - results.curve.points.size
    load_loss.is_kept(readings, first + results.stretch.last, first + results.curve.peak)
  }

  pulled = Curve.of(readings, sample) else return :never_loaded
  straight = stretch_for(pulled, range) catch refusal { return :withheld(pulled, refusal) }
  loaded = readings.last_items(pulled.points.size)

  // A range from 0 can run on through the break, so a loss within its stretch counts too.
  since = if range is none { straight.last } else { straight.first }
  if load_loss.find(loaded, since, pulled.peak) is some(at) { return :load_lost(pulled, at) }

  yielded = offset_yield.find(pulled, straight, offset)
  :reported(Results { curve: pulled, stretch: straight, offset_yield: yielded })
}

// A point's strain, measured from where the straight stretch reaches zero stress.
pub fn Results.rezeroed_strain(self, at: Size) -> F64 {
  @curve.points[at].strain - @stretch.fit.line.zero_strain
}
