// Estimates how fast the two clocks drift apart, from the floor of the pairs' time differences.

// The most that the clocks can drift apart, in ppb, which is nanoseconds per second.
pub type DriftLimit = Int where 0 <= it <= 1_000_000

// It's positive if the downstream clock runs faster.
pub type Drift = Int where -1_000_000 <= it <= 1_000_000

pub const ns_per_second = 1_000_000_000

// A match's place in its list, its upstream time, and its downstream time less that.
pub data Point { at: Size, time_ns: Int, difference_ns: Int }

// Of the lines that pass above no point, returns the slope of the one that's highest halfway
// between the first point and the last. A tie goes to the slope nearest 0. The points have to be in
// order of time.
pub fn estimate_drift(points: [Point], limit_ppb: DriftLimit) -> Drift {
  require not points.is_empty()

  // As the slope grows, the height rises, may stay level, and then falls. So two neighboring slopes
  // show which side the best one is on.
  var low: Drift = -limit_ppb, high: Drift = limit_ppb
  while low < high {
    slope = low + (high - low) / 2
    rise = height_halfway(points, slope + 1) - height_halfway(points, slope)
    if rise > 0 or (rise == 0 and slope < 0) { low = slope + 1 } else { high = slope }
  }

  low
}

// The height of the highest line of this slope that passes above no point. It's in units of half a
// billionth of a nanosecond, so that nothing is rounded.
fn height_halfway(points: [Point], slope: Drift) -> i128 {
  require not points.is_empty()

  twice_halfway = i128(points[0].time_ns) + points[points.size - 1].time_ns
  var lowest = height_through(points[0], slope, twice_halfway)
  for point in points[1..] {
    lowest = min(lowest, height_through(point, slope, twice_halfway))
  }

  lowest
}

fn height_through(point: Point, slope: Drift, twice_halfway: i128) -> i128 {
  i128(point.difference_ns) * (2 * ns_per_second)
    + (twice_halfway - 2 * i128(point.time_ns)) * slope
}
