import ./helpers { latencies_of, matched_after }

const second = 1_000_000_000
const day = 86_400 * second
const least = Int.min_value()
const most = Int.max_value()

// Corrects one pair for each (upstream time, time difference).
fn corrected(
  points: [(Int, Int)],
  stretch_ns: StretchLength = second,
  limit_ppb: DriftLimit = 20_000,
) -> Corrected<Int> {
  feed = matched_after(points)
  correct_by_stretch(feed.captures(), feed.matches, DriftCorrection { stretch_ns, limit_ppb })
}

fn jumps_of(result: Corrected<Int>) -> List<Bool> { result.stretches.map(stretch => stretch.jumps) }

test "stretches are in order of time, and pairs keep their own order" {
  result = corrected([(25, 90), (3, 47), (21, 80), (1, 40)], 10, 0)
  expect result.offset_ns == 40 and latencies_of(result) == [10, 7, 0, 0]
  expect result.stretches == [
    Stretch { earliest_ns: 1, pair_count: 2, offset_ns: 40, drift_ppb: 0 },
    Stretch { earliest_ns: 21, pair_count: 2, offset_ns: 80, drift_ppb: 0, jumps: true },
  ]
}

test "a slide is measured from the earliest pair, and rounded down" {
  rising = corrected([(7, 0), (7 + second / 2, 10), (7 + second, 3)], 10 * second)
  expect rising.stretches[0].drift_ppb == 3 and latencies_of(rising) == [0, 9, 0]

  falling = corrected([(7, 0), (7 + second / 2, 10), (7 + second, -3)], 10 * second)
  expect falling.stretches[0].drift_ppb == -3 and latencies_of(falling) == [0, 12, 0]
}

test "a jump can be up or down, and is judged against the previous stretch alone" {
  points = [(0, 0), (second, -2000), (2 * second, -4001), (3 * second, -2000)]
  expect jumps_of(corrected(points, second, 1000)) == [false, false, true, true]
}

test "the drift that's allowed between stretches isn't rounded up" {
  expect jumps_of(corrected([(0, 0), (second / 4, 1)], second / 4, 1)) == [false, true]
  expect jumps_of(corrected([(0, 0), (second / 4, 1)], second / 4, 2)) == [false, false]
}

test "a whole day at the largest drift is exact" {
  result = corrected([(0, 0), (day - 1000, day / 1000 - 1)], day, 1_000_000)
  expect result.stretches[0].drift_ppb == 1_000_000 and latencies_of(result) == [0, 0]
}

test "a difference less its slide needn't fit, if the latency does" {
  result = corrected([(-second, most), (-second / 4, most), (-1, most - 1000)])
  expect result.offset_ns == most and latencies_of(result) == [0, 750, 0]
}

test "an offset that overflows is refused" {
  expect corrected([(0, 0), (second / 4, least), (second - 1, 0)]) fails TimesTooFarApart {
    upstream: 1,
    downstream: 1,
  }
}

test "a latency that overflows is blamed on the pair whose timestamps are further apart" {
  expect corrected([(0, -1), (0, most)]) fails TimesTooFarApart { upstream: 1, downstream: 1 }
  expect corrected([(0, least), (0, 0)]) fails TimesTooFarApart { upstream: 0, downstream: 0 }
  expect latencies_of(corrected([(0, 0), (0, most)])) == [0, most]
}

// Neither difference reaches 2^62, which is 146 years and 50 days.
test "a slide can tip a latency over" {
  far = (1 << 62) - 1
  points = [(0, far), (second / 4, -far), (second - 1, 0)]
  expect latencies_of(corrected(points, second, 0)) == [2 * far, 0, far]
  expect corrected(points) fails TimesTooFarApart { upstream: 0, downstream: 0 }
}
