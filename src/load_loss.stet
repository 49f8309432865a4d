// Spots a log that may go on past the break, so that its peak may not be the sample's.
import ./log { Reading }

// Whether the step to this reading takes the load from over a quarter of the highest so far to
// under 5% of it.
pub spec fn is_lost_at(readings: [Reading], at: Int) -> Bool {
  0 < at < readings.size
    and (every i in 0..at { readings[at - 1].load * 4 > readings[i].load })
    and any i in 0..at { readings[at].load * 20 < readings[i].load }
}

// Whether the load isn't lost at any reading between these two.
pub spec fn is_kept(readings: [Reading], start: Int, end: Int) -> Bool {
  every at in start + 1..end { not is_lost_at(readings, at) }
}
