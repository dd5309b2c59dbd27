// Which messages are candidates, and which keys are left unpaired. Nothing here runs.

import ./capture { in_order_of_appearance, is_earliest, positions_of }
import ./inputs { Inputs }
import ./matching { Match }

// Whether these are the pairs that would be made with no stray limit. Only one list is.
pub spec fn are_candidates<K: Key + Copy>(candidates: [Match<K>], inputs: Inputs<K>) -> Bool {
  (every found in candidates {
    joins_earliest_copies(found.key, found.upstream, found.downstream, inputs)
  })
    and covers_shared_keys(candidates, inputs)
    and in_order_of_appearance(candidates.map(found => found.key), inputs.upstream_keys)
}

// Whether the messages at these positions both have this key, and each is the earliest copy on its
// side.
pub spec fn joins_earliest_copies<K: Key + Copy>(
  key: K,
  from: Int,
  to: Int,
  inputs: Inputs<K>,
) -> Bool {
  is_earliest(inputs.captures.upstream, inputs.upstream_keys, key, from)
    and is_earliest(inputs.captures.downstream, inputs.downstream_keys, key, to)
}

// Whether every key that both sides saw is a candidate, apart from the repeated ones if the caller
// asked.
spec fn covers_shared_keys<K: Key + Copy>(candidates: [Match<K>], inputs: Inputs<K>) -> Bool {
  every found in inputs.upstream_keys {
    if found is some(key) and inputs.downstream_keys.has(found) {
      (any candidate in candidates { candidate.key == key }) == may_pair(key, inputs)
    }
  }
}

spec fn may_pair<K: Key + Copy>(key: K, inputs: Inputs<K>) -> Bool {
  inputs.policy is :pair_earliest
    or (positions_of(inputs.upstream_keys, key).size <= 1
      and positions_of(inputs.downstream_keys, key).size <= 1)
}

// Whether this is the number of different keys that both sides saw, but that may not be paired.
pub spec fn counts_left_unpaired<K: Key + Copy>(count: Int, inputs: Inputs<K>) -> Bool {
  any counted: List<K> {
    counted.size == count and counted.all_distinct(key => key) and every key: K {
      counted.has(key)
        == (inputs.upstream_keys.has(some(key))
          and inputs.downstream_keys.has(some(key))
          and not may_pair(key, inputs))
    }
  }
}
