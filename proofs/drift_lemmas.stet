// Why a slope that beats its two neighbors beats every other.

part of drift

spec fn lowest_height(points: [Point], slope: Int, earliest_ns: Int, latest_ns: Int) -> Int {
  claim every point in points { result <= line_height(point, slope, earliest_ns, latest_ns) }
  claim points.size == 0
    or any point in points { result == line_height(point, slope, earliest_ns, latest_ns) }

  last = points.last() else return 0
  height = line_height(last, slope, earliest_ns, latest_ns)
  if points.size == 1 { return height }
  min(lowest_height(points[..points.size - 1], slope, earliest_ns, latest_ns), height)
}

// Whether the next slope up is better than this one.
spec fn should_rise(slope: Int, points: [Point], earliest_ns: Int, latest_ns: Int) -> Bool {
  here = lowest_height(points, slope, earliest_ns, latest_ns)
  next = lowest_height(points, slope + 1, earliest_ns, latest_ns)
  next > here or (next == here and slope < 0)
}

proof fn peak_wins(peak: Int, other: Int, points: [Point], earliest_ns: Int, latest_ns: Int) {
  require points.size > 0
  require other >= peak or should_rise(peak - 1, points, earliest_ns, latest_ns)
  require other <= peak or not should_rise(peak, points, earliest_ns, latest_ns)

  claim wins(peak, other, points, earliest_ns, latest_ns)

  // The point that holds the neighboring slope down holds down every slope beyond it.
  neighbor = peak + (other - peak).sign()
  height = lowest_height(points, neighbor, earliest_ns, latest_ns)
  if points.first_where(point => line_height(point, neighbor, earliest_ns, latest_ns) == height)
      is some(lowest) {
    lever = earliest_ns + latest_ns - 2 * lowest.time_ns
    prove (other - neighbor) * lever <= 0
  }
}

pub proof fn drift_ignores_order(slope: Int, a: [Point], b: [Point], limit_ppb: Int) {
  require is_permutation(a, b), is_drift_of(slope, a, limit_ppb)

  claim is_drift_of(slope, b, limit_ppb)

  prove every earliest in a {
    every latest in a {
      every other in -limit_ppb..limit_ppb + 1 {
        if wins(slope, other, a, earliest.time_ns, latest.time_ns) {
          wins(slope, other, b, earliest.time_ns, latest.time_ns)
        }
      }
    }
  }
}

// A drift that's short of its limit has beaten both its neighbors.
pub proof fn drift_within_limit_is_best(
  slope: Int,
  points: [Point],
  limit_ppb: Int,
  higher_ppb: Int,
) {
  require is_drift_of(slope, points, limit_ppb), slope.abs() < limit_ppb <= higher_ppb

  claim is_drift_of(slope, points, higher_ppb)

  prove every earliest in points {
    every latest in points {
      every other in -higher_ppb..higher_ppb + 1 {
        if wins(slope, slope - 1, points, earliest.time_ns, latest.time_ns)
            and wins(slope, slope + 1, points, earliest.time_ns, latest.time_ns) {
          wins(slope, other, points, earliest.time_ns, latest.time_ns)
        }
      }
    }
  } by {
    peak_wins(slope, other, points, earliest.time_ns, latest.time_ns)
  }
}
