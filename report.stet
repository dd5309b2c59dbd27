// Builds the report on two captures whose keys have been extracted. The package's rules are claimed
// here, for any keys at all, so that they don't depend on the extractor.

import ./capture {
  Channel, Message, MessageKey, CaptureIndex, index_capture, is_earliest, positions_of,
}
import ./matching { DuplicatePolicy, Unmatched, match_keys, unmatched_keys }
import ./offset { Pair, TimesTooFarApart, are_within_146_years, correct, time_difference }
import ./percentiles { Latencies, Percent }

pub data Report<Id: Key> {
  // How far the downstream clock is ahead, plus the fastest pair's time in transit. It's none if
  // nothing was paired.
  offset_ns: Int?,
  // In the order in which their keys first appear upstream.
  pairs: List<Pair<MessageKey<Id>>>,
  // The corrected latencies of each channel that has a pair.
  channels: Map<Channel, Latencies>,
  upstream: Side<MessageKey<Id>>,
  downstream: Side<MessageKey<Id>>,
}

// What was out of the ordinary in one capture. Each number is a position in that capture.
pub data Side<K: Key> {
  // The messages that this side saw and the other side missed.
  unmatched: List<Unmatched<K>>,
  // A warning for each key that this side saw more than once, with all of its copies.
  duplicates: Map<K, List<Size>>,
  // The messages in which the extractor found no id.
  unidentified: List<Size>,
}

pub fn build_report<Id: Key + Copy + Owned>(
  upstream: [Message],
  upstream_keys: [MessageKey<Id>?],
  downstream: [Message],
  downstream_keys: [MessageKey<Id>?],
  policy: DuplicatePolicy,
) -> Report<Id> fails TimesTooFarApart {
  require upstream_keys.size == upstream.size, downstream_keys.size == downstream.size

  claim if are_within_146_years(upstream + downstream) { succeeds }

  // No message is in more than one pair.
  claim if succeeds {
    every i, a in result.pairs {
      every b in result.pairs[..i] { a.upstream != b.upstream and a.downstream != b.downstream }
    }
  }

  // A pair joins two messages with equal keys, and each is the earliest copy on its side.
  claim if succeeds {
    every pair in result.pairs {
      is_earliest(upstream, upstream_keys, pair.key, pair.upstream)
        and is_earliest(downstream, downstream_keys, pair.key, pair.downstream)
    }
  }

  // Every key that both sides saw is paired, apart from the repeated ones if the caller asked.
  claim if succeeds {
    every found in upstream_keys {
      if found is some(key) and downstream_keys.has(found) {
        (any pair in result.pairs { pair.key == key })
          == (policy is :pair_earliest
            or (positions_of(upstream_keys, key).size <= 1
              and positions_of(downstream_keys, key).size <= 1))
      }
    }
  }

  // No latency is negative, and all are corrected by the same offset.
  claim if succeeds {
    every pair in result.pairs {
      pair.latency_ns >= 0
        and result.offset_ns is some(offset)
        and pair.latency_ns + offset
          == time_difference(upstream, downstream, pair.upstream, pair.downstream)
    }
  }

  // No larger offset would do, and there's none without a pair to estimate it from.
  claim if succeeds and result.offset_ns is not none {
    any pair in result.pairs { pair.latency_ns == 0 }
  }

  // The percentiles are taken from these, so each channel has all of its pairs and no others.
  claim if succeeds { splits_by_channel(result.channels, result.pairs) }

  claim if succeeds {
    describes(result.upstream, upstream, upstream_keys, downstream_keys)
  }

  claim if succeeds {
    describes(result.downstream, downstream, downstream_keys, upstream_keys)
  }

  upstream_index = index_capture(upstream, upstream_keys)
  downstream_index = index_capture(downstream, downstream_keys)
  corrected = correct(upstream, downstream, match_keys(upstream_index, downstream_index, policy))
  channels = latencies_by_channel(corrected.pairs)
  Report {
    offset_ns: corrected.offset_ns,
    pairs: corrected.pairs,
    channels,
    upstream: side_of(upstream_index, downstream_index),
    downstream: side_of(downstream_index, upstream_index),
  }
}

fn latencies_by_channel<Id: Copy>(pairs: [Pair<MessageKey<Id>>]) -> Map<Channel, Latencies> {
  claim splits_by_channel(result, pairs)

  var groups = Map<Channel, List<Int>>()
  for at, pair in pairs {
    invariant every channel: Channel {
      (groups.get(channel) else []) == latencies_on(pairs[..at], channel)
    }

    groups.get_or_insert(pair.key.channel, []).push(pair.latency_ns)
  }

  var channels = Map<Channel, Latencies>()
  for channel, group in groups { channels[channel] = Latencies(group) }
  channels
}

fn side_of<K: Key + Copy + Owned>(index: CaptureIndex<K>, other: CaptureIndex<K>) -> Side<K> {
  Side {
    unmatched: unmatched_keys(index, other),
    duplicates: index.duplicates,
    unidentified: index.unidentified,
  }
}

spec fn latencies_on<Id: Copy>(pairs: [Pair<MessageKey<Id>>], channel: Channel) -> [Int] {
  pairs.filter(pair => pair.key.channel == channel).map(pair => pair.latency_ns)
}

// Whether each pair's channel is there, and each channel has its own pairs' latencies and no
// others.
spec fn splits_by_channel<Id: Copy>(
  channels: Map<Channel, Latencies>,
  pairs: [Pair<MessageKey<Id>>],
) -> Bool {
  (every pair in pairs { channels.has(pair.key.channel) })
    and every channel, latencies in channels {
      is_permutation(latencies.sorted_ns, latencies_on(pairs, channel))
    }
}

// Whether a Side lists all that it should of a capture, and nothing else.
spec fn describes<K: Key + Copy>(
  side: Side<K>,
  messages: [Message],
  keys: [K?],
  other_keys: [K?],
) -> Bool {
  (every i, missed in side.unmatched {
    is_earliest(messages, keys, missed.key, missed.position)
      and not other_keys.has(some(missed.key))
      and every before in side.unmatched[..i] { before.key != missed.key }
  })
    and (every found in keys {
      if found is some(key) and not other_keys.has(found) {
        any missed in side.unmatched { missed.key == key }
      }
    })
    and (every key: K {
      side.duplicates.has(key) == (positions_of(keys, key).size > 1)
    })
    and (every key, copies in side.duplicates { copies == positions_of(keys, key) })
    and side.unidentified == positions_of(keys, none)
}

// Every percentile is the corrected latency of a pair on its own channel, so none is negative.
pub proof fn percentiles_come_from_pairs(report: Report<u64>, channel: Channel, percent: Percent) {
  // `build_report` claims both of these.
  require splits_by_channel(report.channels, report.pairs)
  require every pair in report.pairs { pair.latency_ns >= 0 }

  claim if report.channels.get(channel) is some(latencies) {
    latencies.percentile_ns(percent) >= 0 and any pair in report.pairs {
      pair.key.channel == channel and pair.latency_ns == latencies.percentile_ns(percent)
    }
  }
}
