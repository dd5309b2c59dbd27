// Estimates how fast the two clocks drift apart, from the floor of the pairs' net differences.

part proofs/drift_lemmas

import ./delays { NetDifference }

// The most that the clocks can drift apart, in ppb, which is nanoseconds per second.
pub type DriftLimit = Int where 0 <= it <= 1_000_000

// It's positive if the downstream clock runs faster.
pub type Drift = Int where -1_000_000 <= it <= 1_000_000

pub const ns_per_second = 1_000_000_000

// A match's place in its list, its upstream time, and its net difference.
pub data Point { at: Size, time_ns: Int, net_difference_ns: NetDifference }

// Twice the height, halfway between two times, of the line of this slope through the point. It's in
// billionths of a nanosecond.
spec fn line_height(point: Point, slope: Int, earliest_ns: Int, latest_ns: Int) -> Int {
  2_000_000_000 * point.net_difference_ns + slope * (earliest_ns + latest_ns - 2 * point.time_ns)
}

// Whether `slope` wins against `other`. The highest line that passes above no point is the lowest
// of those that pass through one.
spec fn wins(slope: Int, other: Int, points: [Point], earliest_ns: Int, latest_ns: Int) -> Bool {
  any lowest in points {
    every point in points {
      line_height(point, slope, earliest_ns, latest_ns)
        >= line_height(lowest, other, earliest_ns, latest_ns)
          + if other.abs() < slope.abs() { 1 } else { 0 }
    }
  }
}

// Whether this slope is the drift of these points, which may be in any order.
pub spec fn is_drift_of(slope: Int, points: [Point], limit_ppb: Int) -> Bool {
  slope.abs() <= limit_ppb and any earliest in points {
    any latest in points {
      (every point in points { earliest.time_ns <= point.time_ns <= latest.time_ns })
        and every other in -limit_ppb..limit_ppb + 1 {
          wins(slope, other, points, earliest.time_ns, latest.time_ns)
        }
    }
  }
}

// How far this drift moves the clocks apart in this time, rounded toward minus infinity.
pub spec fn slide_of(elapsed_ns: Int, drift_ppb: Int) -> Int {
  opaque

  claim 0 <= elapsed_ns * drift_ppb - result * 1_000_000_000 < 1_000_000_000

  exact = elapsed_ns * drift_ppb
  if exact >= 0 { exact / 1_000_000_000 } else { -1 - (-1 - exact) / 1_000_000_000 }
}

pub spec fn is_in_time_order(points: [Point]) -> Bool {
  points.sorted((a, b) => a.time_ns < b.time_ns)
}

// Of the lines that pass above no point, returns the slope of the one that's highest halfway
// between the first point and the last. A tie goes to the slope nearest 0.
pub fn estimate_drift(points: [Point], limit_ppb: DriftLimit) -> Drift {
  require not points.is_empty()
  proved require is_in_time_order(points)

  claim is_drift_of(result, points, limit_ppb)

  spec earliest_ns = points[0].time_ns
  spec latest_ns = points[points.size - 1].time_ns

  // As the slope grows, the height rises, may stay level, and then falls. So two neighboring slopes
  // show which side the best one is on.
  var low: Drift = -limit_ppb, high: Drift = limit_ppb
  while low < high {
    invariant -limit_ppb <= low <= high <= limit_ppb

    // The best slope is neither below `low` nor above `high`.
    invariant low == -limit_ppb or should_rise(low - 1, points, earliest_ns, latest_ns)
    invariant high == limit_ppb or not should_rise(high, points, earliest_ns, latest_ns)

    slope = low + (high - low) / 2
    rise = rise_halfway(points, slope)
    if rise > 0 or (rise == 0 and slope < 0) { low = slope + 1 } else { high = slope }
  }

  prove every other in -limit_ppb..limit_ppb + 1 {
    wins(low, other, points, earliest_ns, latest_ns)
  } by {
    peak_wins(low, other, points, earliest_ns, latest_ns)
  }

  low
}

// How much higher, halfway, the highest line that passes above no point is at the next slope up
// than at this one. It's in units of half a billionth of a nanosecond, so that nothing is rounded.
// Both heights are found in one pass, since a long stretch's points don't fit in the cache.
fn rise_halfway(points: [Point], slope: Drift) -> i128 {
  require not points.is_empty()

  claim result
    == lowest_height(points, slope + 1, points[0].time_ns, points[points.size - 1].time_ns)
      - lowest_height(points, slope, points[0].time_ns, points[points.size - 1].time_ns)

  earliest_ns = points[0].time_ns
  latest_ns = points[points.size - 1].time_ns
  var lowest = i128.max_value(), next_lowest = i128.max_value()
  for at, point in points {
    invariant if at == 0 {
      lowest == next_lowest == i128.max_value()
    } else {
      lowest == lowest_height(points[..at], slope, earliest_ns, latest_ns)
        and next_lowest == lowest_height(points[..at], slope + 1, earliest_ns, latest_ns)
    }

    twice_to_halfway = i128(earliest_ns) + latest_ns - 2 * i128(point.time_ns)
    height = point.net_difference_ns * (2 * ns_per_second) + twice_to_halfway * slope
    lowest = min(lowest, height)
    next_lowest = min(next_lowest, height + twice_to_halfway)
  }

  next_lowest - lowest
}
