import ./capture { Message, index_capture }

fn index_of(keys: [Int?]) -> CaptureIndex<Int> {
  index_capture(
    List.filled_by(keys.size, at => Message { channel: 1, time_ns: at, bytes: "" }),
    keys,
  )
}

test "messages are matched even if they were reordered" {
  expect match_keys(index_of([7, 8]), index_of([8, 7]), each(DuplicatePolicy.all))
    == [Match { key: 7, upstream: 0, downstream: 1 }, Match { key: 8, upstream: 1, downstream: 0 }]
}

test "a repeated key is matched once, by its earliest copies" {
  expect match_keys(index_of([7, 7]), index_of([9, 7, 7]), :pair_earliest)
    == [Match { key: 7, upstream: 0, downstream: 1 }]
}

test "a key that either side repeats can be left unpaired" {
  expect match_keys(index_of([7, 7, 8, 9]), index_of([7, 8, 8, 9]), :leave_unpaired)
    == [Match { key: 9, upstream: 3, downstream: 3 }]
}

test "messages with no key don't match each other" {
  expect match_keys(index_of([none]), index_of([none]), each(DuplicatePolicy.all)).is_empty()
}

test "a key is unmatched only if the other side has no copy of it" {
  expect unmatched_keys(index_of([7, 7, 8, none, 8]), index_of([7, 9]))
    == [Unmatched { key: 8, position: 2 }]
}
