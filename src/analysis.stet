// All that's worked out from a log. It depends on the log only through its Curve.
import ./curve { Curve, Sample }
import ./log { Reading }
import ./offset_yield { Yield }
import ./stretch { Refusal, Stretch }

pub data Results { curve: Curve, stretch: Stretch, offset_yield: Yield }

pub type Analysis = reported(Results) | withheld(Curve, Refusal) | never_loaded

pub fn analyze(readings: [Reading], sample: Sample, offset: F64) -> Analysis {
  pulled = Curve.of(readings, sample) else return :never_loaded
  straight = stretch.find(pulled) catch refusal { return :withheld(pulled, refusal) }
  yielded = offset_yield.find(pulled, straight, offset)
  :reported(Results { curve: pulled, stretch: straight, offset_yield: yielded })
}

// A point's strain, measured from where the straight stretch reaches zero stress.
pub fn Results.rezeroed_strain(self, at: Size) -> F64 {
  @curve.points[at].strain - @stretch.fit.line.zero_strain
}
