import ./helpers { latencies_of, matched_at }

// Corrects one pair for each (upstream time, downstream time).
fn corrected(times: [(Int, Int)]) -> Corrected<Int> {
  feed = matched_at(times)
  correct(feed.captures(), feed.matches)
}

test "a downstream clock that's ahead has a positive offset" {
  result = corrected([(0, 5030), (100, 5110), (200, 5290)])
  expect result.offset_ns == 5010 and latencies_of(result) == [20, 0, 80]
}

test "a downstream clock that's behind gives no negative latency" {
  result = corrected([(5000, 30), (5100, 110), (5200, 290)])
  expect result.offset_ns == -4990 and latencies_of(result) == [20, 0, 80]
}

test "with no pairs there's no offset" {
  expect corrected([]) == Corrected { offset_ns: none, pairs: [] }
}

test "one clock may count from 1970 and the other from boot" {
  result = corrected([(1_799_000_000_000_000_001, 40), (1_799_000_000_000_000_002, 44)])
  expect result.offset_ns == -1_798_999_999_999_999_961 and latencies_of(result) == [0, 3]
}

test "the largest latency that an Int holds is reported" {
  expect latencies_of(corrected([(0, 0), (0, Int.max_value())])) == [0, Int.max_value()]
}

test "a time difference that overflows is refused" {
  expect corrected([(0, 0), (-1, Int.max_value())]) fails TimesTooFarApart {
    upstream: 1,
    downstream: 1,
  }
}

test "a latency that overflows is refused" {
  expect corrected([(0, Int.max_value()), (1, 0)]) fails TimesTooFarApart {
    upstream: 0,
    downstream: 0,
  }
}

test "the fastest pair is blamed if its timestamps are the further apart" {
  expect corrected([(0, 0), (0, Int.min_value())]) fails TimesTooFarApart {
    upstream: 1,
    downstream: 1,
  }
}
