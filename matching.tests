import ./capture { Message, index_capture }

fn index_of(keys: [Int?]) -> CaptureIndex<Int> {
  index_capture(
    List.filled_by(keys.size, at => Message { channel: 1, time_ns: at, bytes: "" }),
    keys,
  )
}

test "messages are matched even if they were reordered" {
  expect match_keys(index_of([7, 8]), index_of([8, 7]), each(DuplicatePolicy.all))
    == [Match { key: 7, upstream: 0, downstream: 1 }, Match { key: 8, upstream: 1, downstream: 0 }]
}

test "a repeated key is matched once, by its earliest copies" {
  expect match_keys(index_of([7, 7]), index_of([9, 7, 7]), :pair_earliest)
    == [Match { key: 7, upstream: 0, downstream: 1 }]
}

test "a key that either side repeats can be left unpaired" {
  expect match_keys(index_of([7, 7, 8, 9]), index_of([7, 8, 8, 9]), :leave_unpaired)
    == [Match { key: 9, upstream: 3, downstream: 3 }]
}

test "a key that's left unpaired counts once, whichever sides repeat it, unless it was missed" {
  upstream = index_of([1, 1, 1, 2, 3, 3, 4, 4, 6, none, none])
  downstream = index_of([1, 1, 2, 2, 3, 5, 5, 6, none, none])
  expect count_left_unpaired(upstream, downstream, :leave_unpaired) == 3
  expect count_left_unpaired(upstream, downstream, :pair_earliest) == 0
}

test "messages with no key don't match each other" {
  expect match_keys(index_of([none]), index_of([none]), each(DuplicatePolicy.all)).is_empty()
}

test "a key is unmatched only if the other side has no copy of it" {
  expect unmatched_keys(index_of([7, 7, 8, none, 8]), index_of([7, 9]))
    == [Unmatched { key: 8, position: 2 }]
}
