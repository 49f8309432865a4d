// Spots a log that may go on past the break, so that its peak may not be the sample's.
//
// `find` works on the log's loads, which are whole numbers, so that its limits are exact.
import ./log { Reading }

// The load is lost when one step takes it from over the first of these shares of the highest load
// so far to under the second.
const bearing_percent = 25
const lost_percent = 5
const bearing_share = F64(bearing_percent) / 100.0
const lost_share = F64(lost_percent) / 100.0

// Returns the first reading between `start` and `end` at which the load is lost.
pub fn find(readings: [Reading], start: Size, end: Size) -> Size? {
  require start <= end < readings.size
  claim if result is some(at) {
    is_first_lost(readings, start, end, at)
  } else {
    is_kept(readings, start, end)
  }

  var highest = readings[0].load
  for at in 1..end {
    // `highest` is the highest load so far.
    invariant every i in 0..at { readings[i].load <= highest }
    invariant any i in 0..at { readings[i].load == highest }

    (from, to) = (readings[at - 1].load, readings[at].load)
    if at > start and from * 100 > highest * bearing_percent and to * 100 < highest * lost_percent {
      return at
    }

    highest = max(highest, to)
  }

  none
}

// Whether a step between two stresses loses the load, whatever the highest so far is. That's at
// least `from`, and at most `peak`.
pub fn is_surely_lost(from: F64, to: F64, peak: F64) -> Bool {
  to < lost_share * from and from > bearing_share * peak
}

// The rule, for the claims. It spells out its limits, so that changing a constant above doesn't
// change what's claimed.

// Whether the step to this reading takes the load from over a quarter of the highest so far to
// under 5% of it.
pub spec fn is_lost_at(readings: [Reading], at: Int) -> Bool {
  0 < at < readings.size
    and (every i in 0..at { readings[at - 1].load * 4 > readings[i].load })
    and any i in 0..at { readings[at].load * 20 < readings[i].load }
}

// Whether the load isn't lost at any reading between these two.
pub spec fn is_kept(readings: [Reading], start: Int, end: Int) -> Bool {
  every at in start + 1..end { not is_lost_at(readings, at) }
}

pub spec fn is_first_lost(readings: [Reading], start: Int, end: Int, at: Int) -> Bool {
  start < at < end and is_lost_at(readings, at) and is_kept(readings, start, at)
}
