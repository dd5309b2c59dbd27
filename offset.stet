// Estimates the offset between the two clocks, and takes it out of each pair's latency.

import ./corrections { Corrected, Pair }
import ./differences { Captures, net_differences_of }
import ./matching { Match }
import ./refusal_rules { are_within_half_range, overflows_one_offset, reaches_half_range }
import ./refusals { TimesTooFarApart, latency_overflow, too_far_apart }

// The offset is the smallest net difference of any match. A larger one would make that match's
// latency negative, and nothing in the captures is evidence for a smaller one.
pub fn correct<K: Copy + Owned>(captures: Captures, matches: [Match<K>]) -> Corrected<K>
    fails TimesTooFarApart {
  proved require captures.has_all(matches)

  claim if succeeds { result.pairs.size == matches.size }
  claim if succeeds { (result.offset_ns is none) == matches.is_empty() }
  claim if succeeds { result.stretches.is_empty() }
  claim if succeeds {
    every at, pair in result.pairs {
      identical(pair.key, matches[at].key)
        and pair.upstream == matches[at].upstream
        and pair.downstream == matches[at].downstream
    }
  }

  claim if succeeds and result.offset_ns is some(offset) {
    (every pair in result.pairs {
      0 <= pair.latency_ns == captures.net_difference(pair.upstream, pair.downstream) - offset
    }) and any pair in result.pairs { pair.latency_ns == 0 }
  }

  claim if are_within_half_range(captures) { succeeds }
  claim if fails TimesTooFarApart(refused) { overflows_one_offset(refused, captures, matches) }
  claim if fails TimesTooFarApart(refused) { reaches_half_range(refused, captures) }

  net_differences = net_differences_of(captures, matches)
  fastest = net_differences.find_min_by(net_difference => net_difference)
    else return Corrected { offset_ns: none, pairs: [] }
  offset_ns = Int.of(net_differences[fastest]) else fail too_far_apart(matches[fastest])
  var pairs = List<Pair<K>>()
  for at, found in matches {
    latency_ns = Int.of(net_differences[at] - offset_ns)
      else fail latency_overflow(found, net_differences[at], matches[fastest], offset_ns)

    pairs.push(Pair {
      key: found.key,
      upstream: found.upstream,
      downstream: found.downstream,
      latency_ns,
    })
  }

  Corrected { offset_ns, pairs }
}
