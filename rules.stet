// The rules that a report keeps, as NOTES.md gives them. proved.stet claims `keeps_every_rule` of
// `compare`, so a rule that's added there is proved of what users get. Nothing here runs.

import ./capture { Channel, Message, MessageKey, in_order_of_appearance, is_earliest, positions_of }
import ./matching { DuplicatePolicy }
import ./offset { Pair, TimesTooFarApart, overflows, time_difference }
import ./percentiles { Latencies }
import ./report { Report, Side }

// Whether this is the report on two captures whose messages have these keys.
pub spec fn keeps_every_rule<Id: Key + Copy>(
  report: Report<Id>,
  upstream: [Message],
  upstream_keys: [MessageKey<Id>?],
  downstream: [Message],
  downstream_keys: [MessageKey<Id>?],
  policy: DuplicatePolicy,
) -> Bool {
  uses_no_message_twice(report.pairs)
    and (every pair in report.pairs {
      // A pair joins two messages with equal keys, and each is the earliest copy on its side.
      is_earliest(upstream, upstream_keys, pair.key, pair.upstream)
        and is_earliest(downstream, downstream_keys, pair.key, pair.downstream)
    })
    and pairs_shared_keys(report.pairs, upstream_keys, downstream_keys, policy)
    and in_order_of_appearance(report.pairs.map(pair => pair.key), upstream_keys)
    and is_corrected(report, upstream, downstream)
    and splits_by_channel(report.channels, report.pairs)
    and describes(report.upstream, upstream, upstream_keys, downstream_keys)
    and describes(report.downstream, downstream, downstream_keys, upstream_keys)
}

spec fn uses_no_message_twice<K: Copy>(pairs: [Pair<K>]) -> Bool {
  every i, a in pairs {
    every b in pairs[..i] { a.upstream != b.upstream and a.downstream != b.downstream }
  }
}

// Whether every key that both sides saw is paired, apart from the repeated ones if the caller
// asked.
spec fn pairs_shared_keys<K: Key + Copy>(
  pairs: [Pair<K>],
  upstream_keys: [K?],
  downstream_keys: [K?],
  policy: DuplicatePolicy,
) -> Bool {
  every found in upstream_keys {
    if found is some(key) and downstream_keys.has(found) {
      (any pair in pairs { pair.key == key })
        == may_pair(key, upstream_keys, downstream_keys, policy)
    }
  }
}

spec fn may_pair<K: Key + Copy>(
  key: K,
  upstream_keys: [K?],
  downstream_keys: [K?],
  policy: DuplicatePolicy,
) -> Bool {
  policy is :pair_earliest
    or (positions_of(upstream_keys, key).size <= 1 and positions_of(downstream_keys, key).size <= 1)
}

// Whether all the latencies are corrected by one offset, which is the largest that leaves none of
// them negative. There's no offset without a pair to estimate it from.
spec fn is_corrected<Id: Key + Copy>(
  report: Report<Id>,
  upstream: [Message],
  downstream: [Message],
) -> Bool {
  offset = report.offset_ns else return report.pairs.size == 0
  (every pair in report.pairs {
    pair.latency_ns >= 0
      and pair.latency_ns + offset
        == time_difference(upstream, downstream, pair.upstream, pair.downstream)
  }) and any pair in report.pairs { pair.latency_ns == 0 }
}

pub spec fn latencies_on<Id: Copy>(pairs: [Pair<MessageKey<Id>>], channel: Channel) -> [Int] {
  pairs.filter(pair => pair.key.channel == channel).map(pair => pair.latency_ns)
}

// Whether each pair's channel is there, and each channel has its own pairs' latencies and no
// others.
pub spec fn splits_by_channel<Id: Copy>(
  channels: Map<Channel, Latencies>,
  pairs: [Pair<MessageKey<Id>>],
) -> Bool {
  (every pair in pairs { channels.has(pair.key.channel) })
    and every channel, latencies in channels {
      is_permutation(latencies.sorted_ns, latencies_on(pairs, channel))
    }
}

// Whether a Side lists all that it should of a capture, and nothing else.
spec fn describes<K: Key + Copy>(
  side: Side<K>,
  messages: [Message],
  keys: [K?],
  other_keys: [K?],
) -> Bool {
  (every i, missed in side.unmatched {
    is_earliest(messages, keys, missed.key, missed.position)
      and not other_keys.has(some(missed.key))
      and every before in side.unmatched[..i] { before.key != missed.key }
  })
    and in_order_of_appearance(side.unmatched.map(missed => missed.key), keys)
    and (every found in keys {
      if found is some(key) and not other_keys.has(found) {
        any missed in side.unmatched { missed.key == key }
      }
    })
    and (every key: K {
      side.duplicates.has(key) == (positions_of(keys, key).size > 1)
    })
    and (every key, copies in side.duplicates { copies == positions_of(keys, key) })
    and side.unidentified == positions_of(keys, none)
}

// Whether a refusal names two messages that should be paired, and that really cause an
// overflow.
pub spec fn is_justified<K: Key + Copy>(
  refused: TimesTooFarApart,
  upstream: [Message],
  upstream_keys: [K?],
  downstream: [Message],
  downstream_keys: [K?],
  policy: DuplicatePolicy,
) -> Bool {
  should_pair(
    refused.upstream, refused.downstream, upstream, upstream_keys, downstream, downstream_keys,
    policy,
  )
    and any from in 0..upstream.size {
      any to in 0..downstream.size {
        should_pair(from, to, upstream, upstream_keys, downstream, downstream_keys, policy)
          and overflows(upstream, downstream, refused, from, to)
      }
    }
}

spec fn should_pair<K: Key + Copy>(
  from: Int,
  to: Int,
  upstream: [Message],
  upstream_keys: [K?],
  downstream: [Message],
  downstream_keys: [K?],
  policy: DuplicatePolicy,
) -> Bool {
  0 <= from < upstream_keys.size
    and upstream_keys[from] is some(key)
    and is_earliest(upstream, upstream_keys, key, from)
    and is_earliest(downstream, downstream_keys, key, to)
    and may_pair(key, upstream_keys, downstream_keys, policy)
}
