// The messages of one capture, and an index of them by key.

// Any number that names a channel, such as its UDP port. Both captures have to use the same one.
pub type Channel = Int

// A message as one capture point saw it, with the time on that point's own clock. The bytes are
// borrowed, so a capture can point into the buffer that its file was read into.
pub data Message { channel: Channel, time_ns: Int, bytes: [u8] }

// A message's identity. Channels number their messages separately, so an id alone isn't enough.
pub data MessageKey<Id> { channel: Channel, id: Id }

// Each number here is a message's position in the capture.
pub data CaptureIndex<K: Key> {
  earliest: Map<K, Size>,
  // Every copy of each key that was seen more than once.
  duplicates: Map<K, List<Size>>,
  unidentified: List<Size>,
}

// The positions of the messages that have this key, or with none, of those that have no key.
pub spec fn positions_of<K: Exact>(keys: [K?], key: K?) -> [Int] {
  claim every at in result { 0 <= at < keys.size and identical(keys[at], key) }
  claim every at in 0..keys.size {
    if identical(keys[at], key) { result.has(at) }
  }

  if keys.size == 0 { return [] }
  last = keys.size - 1
  before = positions_of(keys[..last], key)
  if identical(keys[last], key) { before + [last] } else { before }
}

// Whether the message at this position is the earliest that has the key. A tie goes to the first.
pub spec fn is_earliest<K: Exact>(messages: [Message], keys: [K?], key: K, at: Int) -> Bool {
  0 <= at < keys.size <= messages.size
    and identical(keys[at], some(key))
    and every other in 0..keys.size {
      if identical(keys[other], some(key)) {
        messages[at].time_ns < messages[other].time_ns
          or (messages[at].time_ns == messages[other].time_ns and at <= other)
      }
    }
}

// Whether the first copy of `a` is before the first copy of `b` in the capture.
spec fn appears_before<K: Exact>(keys: [K?], a: K, b: K) -> Bool {
  positions_of(keys, some(a)).first() is some(first_a)
    and positions_of(keys, some(b)).first() is some(first_b)
    and first_a < first_b
}

pub spec fn in_order_of_appearance<K: Exact>(listed: [K], keys: [K?]) -> Bool {
  every i in 0..listed.size {
    every j in 0..i { appears_before(keys, listed[j], listed[i]) }
  }
}

// Indexes a capture, given the key of each of its messages.
pub fn index_capture<K: Key + Copy + Owned>(messages: [Message], keys: [K?]) -> CaptureIndex<K> {
  require keys.size == messages.size

  claim every key, at in result.earliest { is_earliest(messages, keys, key, at) }
  claim in_order_of_appearance(result.earliest.keys(), keys)
  claim every found in keys {
    if found is some(key) { result.earliest.has(key) }
  }

  claim every key: K {
    result.duplicates.has(key) == (positions_of(keys, key).size > 1)
  }

  claim every key, copies in result.duplicates { copies == positions_of(keys, key) }
  claim result.unidentified == positions_of(keys, none)

  var earliest = Map<K, Size>()
  var duplicates = Map<K, List<Size>>()
  var unidentified = List<Size>()
  for at, found in keys {
    invariant every key, first in earliest { is_earliest(messages, keys[..at], key, first) }
    invariant in_order_of_appearance(earliest.keys(), keys[..at])
    invariant every done in keys[..at] {
      if done is some(key) { earliest.has(key) }
    }

    invariant every key: K {
      positions_of(keys[..at], key)
        == if duplicates.get(key) is some(copies) {
          copies
        } else if earliest.get(key) is some(first) {
          [first]
        } else {
          []
        }
    }

    invariant every key, copies in duplicates { copies.size > 1 and earliest.has(key) }
    invariant unidentified == positions_of(keys[..at], none)

    key = found else {
      unidentified.push(at)
      continue
    }

    edit first = earliest.get_or_insert(key, at)
    if first == at { continue }
    duplicates.get_or_insert(key, [first]).push(at)

    // A capture that was merged from several queues may not be in order of time.
    if messages[at].time_ns < messages[first].time_ns { first = at }
  }

  CaptureIndex { earliest, duplicates, unidentified }
}
