const second = 1_000_000_000

// Each point is an upstream time and a net difference.
fn drift_of(points: [(Int, Int)], limit_ppb: DriftLimit = 20_000) -> Drift {
  estimate_drift(
    List.filled_by(points.size, at => Point {
      at,
      time_ns: points[at].0,
      net_difference_ns: points[at].1,
    }),
    limit_ppb,
  )
}

test "the drift follows the fastest points, up or down" {
  expect drift_of([(0, 5000), (second, 90_000), (2 * second, 25_000)]) == 10_000
  expect drift_of([(0, 25_000), (second, 90_000), (2 * second, 5000)]) == -10_000
}

test "the drift stops at the limit" {
  limit_ppb = each(0, 1, 4000, 1_000_000)
  expect drift_of([(0, 0), (second, second)], limit_ppb) == limit_ppb
  expect drift_of([(0, second), (second, 0)], limit_ppb) == -limit_ppb
}

test "a tie goes to the slope nearest 0" {
  expect drift_of([(0, 500), (second, 100), (2 * second, 900)]) == 0
  expect drift_of([(0, 0), (second, 100), (2 * second, 900)]) == 100
  expect drift_of([(0, 900), (second, 100), (2 * second, 0)]) == -100

  // The slopes on either side of 2.5 are as good as each other.
  expect drift_of([(0, 0), (2 * second, 5)]) == 2
  expect drift_of([(0, 5), (2 * second, 0)]) == -2
}

test "points that share one time have no drift" {
  expect drift_of([(7, 100)]) == 0
  expect drift_of([(7, 100), (7, -5), (7, 900)]) == 0
}

test "the halfway time isn't rounded" {
  expect drift_of([(0, 9), (1, 0), (3, 9)]) == 20_000
  expect drift_of([(0, 9), (2, 0), (3, 9)]) == -20_000
}

test "the ends of Int give the exact answer" {
  least = Int.min_value()
  most = Int.max_value()
  expect drift_of([(most - second, most - 3), (most, most)]) == 3
  expect drift_of([(least, least + 3), (least + second, least)]) == -3
  expect drift_of([(least, least), (most, most)], 1_000_000) == 1_000_000
}
