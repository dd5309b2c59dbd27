// Pairs the keys that both capture points saw, and finds those that only one of them did.

import ./capture { CaptureIndex }

// The positions of one message in the two captures.
pub data Match<K> { key: K, upstream: Size, downstream: Size }

// A key that the other side never saw, and the position of its earliest copy on this side.
pub data Unmatched<K> { key: K, position: Size }

// What to do with a key that either side saw more than once. It's warned about in both cases.
// If one side missed the first copy, the two earliest copies aren't the same message. That false
// pair can then set the offset and so inflate every latency, which `leave_unpaired` prevents.
pub type DuplicatePolicy = pair_earliest | leave_unpaired

// Returns the matches, in the order in which their keys first appear upstream.
pub fn match_keys<K: Key + Copy + Owned>(
  upstream: CaptureIndex<K>,
  downstream: CaptureIndex<K>,
  policy: DuplicatePolicy,
) -> List<Match<K>> {
  claim every found in result {
    upstream.earliest.get(found.key) == found.upstream
      and downstream.earliest.get(found.key) == found.downstream
  }

  claim every key, _ in upstream.earliest {
    result.any(found => found.key == key)
      == (downstream.earliest.has(key)
        and (policy is :pair_earliest
          or not (upstream.duplicates.has(key) or downstream.duplicates.has(key))))
  }

  claim every i in 0..result.size {
    every j in 0..i { result[i].key != result[j].key }
  }

  claim keeps_order_of(result.map(found => found.key), upstream.earliest.keys())

  var matches = List<Match<K>>()
  for key, position in upstream.earliest {
    invariant every found in matches { not _rest.has(found.key) }

    if policy is :leave_unpaired
        and (upstream.duplicates.has(key) or downstream.duplicates.has(key)) {
      continue
    }

    if downstream.earliest.get(key) is some(other) {
      matches.push(Match { key, upstream: position, downstream: other })
    }
  }

  matches
}

// Counts the keys that both sides saw, but that the policy leaves unpaired for being repeated.
pub fn count_left_unpaired<K: Key + Copy + Owned>(
  upstream: CaptureIndex<K>,
  downstream: CaptureIndex<K>,
  policy: DuplicatePolicy,
) -> Size {
  proved require every key, _ in upstream.duplicates { upstream.earliest.has(key) }
  proved require every key, _ in downstream.duplicates { downstream.earliest.has(key) }

  claim any counted: List<K> {
    counted.size == result and are_left_unpaired(counted, upstream, downstream, policy)
  }

  if policy is :pair_earliest { return 0 }

  spec keys = upstream.duplicates.keys().filter(key => downstream.earliest.has(key))
    + downstream.duplicates.keys()
      .filter(key => upstream.earliest.has(key) and not upstream.duplicates.has(key))
  prove are_left_unpaired(keys, upstream, downstream, policy)
  proof pigeonhole(keys, key => key, upstream.earliest.keys())

  repeated_upstream = upstream.duplicates.count((key, _) => downstream.earliest.has(key))
  repeated_only_downstream = downstream.duplicates.count(
    (key, _) => upstream.earliest.has(key) and not upstream.duplicates.has(key)
  )
  repeated_upstream + repeated_only_downstream
}

// Returns the keys that this side saw and the other didn't, in the order in which they first
// appear.
pub fn unmatched_keys<K: Key + Copy + Owned>(
  side: CaptureIndex<K>,
  other: CaptureIndex<K>,
) -> List<Unmatched<K>> {
  claim every missed in result {
    side.earliest.get(missed.key) == missed.position and not other.earliest.has(missed.key)
  }

  claim every key, _ in side.earliest {
    other.earliest.has(key) or any missed in result { missed.key == key }
  }

  claim every i in 0..result.size {
    every j in 0..i { result[i].key != result[j].key }
  }

  claim keeps_order_of(result.map(missed => missed.key), side.earliest.keys())

  var unmatched = List<Unmatched<K>>()
  for key, position in side.earliest {
    if not other.earliest.has(key) { unmatched.push(Unmatched { key, position }) }
  }

  unmatched
}

// Whether each key that's left unpaired is listed once, and no other is.
spec fn are_left_unpaired<K: Key + Copy>(
  keys: [K],
  upstream: CaptureIndex<K>,
  downstream: CaptureIndex<K>,
  policy: DuplicatePolicy,
) -> Bool {
  keys.all_distinct(key => key) and every key: K {
    keys.has(key)
      == (policy is :leave_unpaired
        and upstream.earliest.has(key)
        and downstream.earliest.has(key)
        and (upstream.duplicates.has(key) or downstream.duplicates.has(key)))
  }
}

// Whether any two of the listed keys are in the same order as they are in `all`.
spec fn keeps_order_of<K: Exact>(listed: [K], all: [K]) -> Bool {
  every i in 0..listed.size {
    every j in 0..i {
      any b in 0..all.size {
        identical(all[b], listed[i]) and any a in 0..b { identical(all[a], listed[j]) }
      }
    }
  }
}
