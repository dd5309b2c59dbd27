test "a percentile is the latency of the nearest rank" {
  latencies = Latencies([50, 15, 40, 20, 35])
  expect latencies.percentile_ns(0) == 15
  expect latencies.percentile_ns(20) == 15
  expect latencies.percentile_ns(20.0001) == 20
  expect latencies.percentile_ns(50) == 35
  expect latencies.percentile_ns(100) == 50
  expect latencies.count() == 5 and latencies.min_ns() == 15 and latencies.max_ns() == 50
}

// In floating point, 99.9 / 100 * 1000 is a little over 999, and would round up to the maximum.
test "a fractional percentile has an exact rank" {
  expect Latencies(List.filled_by(1000, i => i + 1)).percentile_ns(99.9) == 999
}

test "a lone latency is every percentile" (latency: Int, percent: Percent) {
  expect Latencies([latency]).percentile_ns(percent) == latency
}

test "a higher percentile is never a lower latency" (
  first: Int,
  rest: List<Int>,
  a: Percent,
  b: Percent,
) {
  latencies = Latencies(rest + [first])
  expect latencies.percentile_ns(min(a, b)) <= latencies.percentile_ns(max(a, b))
}
