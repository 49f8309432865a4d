// All that's worked out from a log. It depends on the log only through its Curve.
part slack

import ./curve { Curve, Sample }
import ./load_loss
import ./log { Reading }
import ./offset_yield { Yield }
import ./stretch { Refusal, Stretch }

pub data Results { curve: Curve, stretch: Stretch, offset_yield: Yield }

pub type Analysis = reported(Results) | withheld(Curve, Refusal) | never_loaded

pub fn analyze(readings: [Reading], sample: Sample, offset: F64) -> Analysis {
  // What each part proves holds of the whole, for this log, this sample and this offset.
  claim match result {
    :reported(results) => curve.is_made_from(readings, sample, results.curve)
      and stretch.is_right_choice(results.curve, results.stretch)
      and offset_yield.is_yield_of(results.curve, results.stretch, offset, results.offset_yield)
    :withheld(pulled, refusal) =>
      curve.is_made_from(readings, sample, pulled) and stretch.is_fair(pulled, refusal)
    :never_loaded => every reading in readings { reading.load <= 0 }
  }

  // There are no figures if the load is lost between the straight stretch and the peak.
  claim if result is :reported(results) {
    first = readings.size - results.curve.points.size
    load_loss.is_kept(readings, first + results.stretch.last, first + results.curve.peak)
  }

  if Curve.of(readings, sample) is some(pulled) {
    analyze_curve(pulled, offset)
  } else {
    :never_loaded
  }
}

fn analyze_curve(take pulled: Curve, offset: F64) -> Analysis {
  straight = stretch.find(pulled) catch refusal { return :withheld(pulled, refusal) }
  yielded = offset_yield.find(pulled, straight, offset)
  :reported(Results { curve: pulled, stretch: straight, offset_yield: yielded })
}

// A point's strain, measured from where the straight stretch reaches zero stress.
pub fn Results.rezeroed_strain(self, at: Size) -> F64 {
  @curve.points[at].strain - @stretch.fit.line.zero_strain
}
