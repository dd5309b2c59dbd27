fn key(id: Int) -> MessageKey<Int> { MessageKey { channel: 1, id } }

// Indexes a capture of one channel, from each message's id and time.
fn index_of(seen: [(Int?, Int)]) -> CaptureIndex<MessageKey<Int>> {
  messages = seen.map(((_, time_ns)) => Message { channel: 1, time_ns, bytes: "" })
  index_capture(messages, seen.map(((id, _)) => id.map(key)))
}

test "keys that are seen once aren't duplicates" {
  index = index_of([(7, 100), (8, 110)])
  expect index.earliest == Map.of_pairs([(key(7), 0), (key(8), 1)])
  expect index.duplicates.is_empty() and index.unidentified.is_empty()
}

test "every copy of a repeated key is listed, in the capture's order" {
  index = index_of([(7, 300), (8, 110), (7, 100), (7, 200)])
  expect index.duplicates.keys() == [key(7)]
  expect index.duplicates[key(7)] == [0, 2, 3]
}

test "the earliest copy goes by time, and then by position" {
  expect index_of([(7, 300), (7, 100), (7, 200), (7, 100)]).earliest.get(key(7)) == 1
}

test "messages with no key aren't duplicates of each other" {
  index = index_of([(none, 100), (7, 110), (none, 120)])
  expect index.unidentified == [0, 2]
  expect index.duplicates.is_empty()
}
