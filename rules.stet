// The rules that a report keeps. proved.stet claims `keeps_every_rule` of `compare`, so a rule
// that's added there is proved of what users get. Nothing here runs.

import ./candidate_rules { are_candidates, counts_left_unpaired, joins_earliest_copies }
import ./capture { Channel, Message, MessageKey, in_order_of_appearance, is_earliest, positions_of }
import ./corrections { Pair }
import ./delays { Delays }
import ./differences { Captures }
import ./inputs { DriftCorrection, Inputs }
import ./matching { Match }
import ./percentiles { Latencies }
import ./report { Report, Side }
import ./stray_rules { Sifting, sifting_of }
import ./stretches { is_corrected_by }

// Whether this is the report on these inputs. The groups are those of README.md's list of what's
// proved.
pub spec fn keeps_every_rule<Id: Key + Copy>(
  report: Report<Id>,
  inputs: Inputs<MessageKey<Id>>,
) -> Bool {
  captures = inputs.captures

  // Pairing
  uses_no_message_twice(report.pairs)
    and (every pair in report.pairs {
      joins_earliest_copies(pair.key, pair.upstream, pair.downstream, inputs)
    })
    and counts_left_unpaired(report.left_unpaired_count, inputs)
    and describes(report.upstream, captures.upstream, inputs.upstream_keys, inputs.downstream_keys)
    and describes(
      report.downstream, captures.downstream, inputs.downstream_keys, inputs.upstream_keys,
    )
    and in_order_of_appearance(report.pairs.map(pair => pair.key), inputs.upstream_keys)
    // Candidates and strays
    and (any candidates: List<Match<MessageKey<Id>>> {
      are_candidates(candidates, inputs) and shares_out(report, sifting_of(candidates, inputs))
    })
    // With drift correction, and without
    and (if inputs.drift_correction is some(correction) {
      is_corrected_for_drift(report, captures, correction)
    } else {
      is_corrected(report, captures) and report.stretches.size == 0
    })
    // Delays
    and lists_delays(report.delays_ns, report.channels, captures.delays)
    // Percentiles
    and splits_by_channel(report.channels, report.pairs)
}

// Setting strays aside spoils none of what the candidates had.
pub proof fn pairs_follow_candidates<Id: Key + Copy>(
  report: Report<Id>,
  candidates: [Match<MessageKey<Id>>],
  inputs: Inputs<MessageKey<Id>>,
) {
  require are_candidates(candidates, inputs)
  require shares_out(report, sifting_of(candidates, inputs))

  claim every pair in report.pairs {
    joins_earliest_copies(pair.key, pair.upstream, pair.downstream, inputs)
  }

  claim in_order_of_appearance(report.pairs.map(pair => pair.key), inputs.upstream_keys)
  claim uses_no_message_twice(report.pairs)

  // The pairs have the keys of some of the candidates, in the same order.
  kept = sifting_of(candidates, inputs).kept()
  prove identical(report.pairs.map(pair => pair.key), kept.map(found => found.key))
  prove in_order_of_appearance(kept.map(found => found.key), inputs.upstream_keys)
}

spec fn uses_no_message_twice<K: Copy>(pairs: [Pair<K>]) -> Bool {
  every i, a in pairs {
    every b in pairs[..i] { a.upstream != b.upstream and a.downstream != b.downstream }
  }
}

// Whether the report lists the candidates that are strays, and pairs all the others, in order.
pub spec fn shares_out<Id: Key + Copy>(
  report: Report<Id>,
  sifting: Sifting<MessageKey<Id>>,
) -> Bool {
  kept = sifting.kept()
  identical(report.strays, sifting.strays())
    and report.pairs.size == kept.size
    and every at, pair in report.pairs {
      identical(pair.key, kept[at].key)
        and pair.upstream == kept[at].upstream
        and pair.downstream == kept[at].downstream
    }
}

// Whether all the latencies are corrected by one offset, which is the largest that leaves none of
// them negative. There's no offset without a pair to estimate it from.
pub spec fn is_corrected<Id: Key + Copy>(report: Report<Id>, captures: Captures) -> Bool {
  offset = report.offset_ns else return report.pairs.size == 0
  (every pair in report.pairs {
    pair.latency_ns >= 0
      and pair.latency_ns + offset == captures.net_difference(pair.upstream, pair.downstream)
  }) and any pair in report.pairs { pair.latency_ns == 0 }
}

// Whether each latency is corrected by its own stretch, and the report's offset is the first one's.
pub spec fn is_corrected_for_drift<Id: Key + Copy>(
  report: Report<Id>,
  captures: Captures,
  correction: DriftCorrection,
) -> Bool {
  is_corrected_by(report.stretches, report.pairs, captures, correction)
    and report.offset_ns == report.stretches.first()?.offset_ns
}

pub spec fn latencies_on<Id: Copy>(pairs: [Pair<MessageKey<Id>>], channel: Channel) -> [Int] {
  pairs.filter(pair => pair.key.channel == channel).map(pair => pair.latency_ns)
}

// Whether each pair's channel is there, and each channel has its own pairs' latencies and no
// others.
pub spec fn splits_by_channel<Id: Copy>(
  channels: Map<Channel, Latencies>,
  pairs: [Pair<MessageKey<Id>>],
) -> Bool {
  (every pair in pairs { channels.has(pair.key.channel) })
    and every channel, latencies in channels {
      is_permutation(latencies.sorted_ns, latencies_on(pairs, channel))
    }
}

// Whether just the channels that have a pair and a delay are listed, each with its own delay.
pub spec fn lists_delays(
  listed: Delays,
  channels: Map<Channel, Latencies>,
  delays: Delays,
) -> Bool {
  every channel: Channel {
    if channels.has(channel) and delays.get(channel) is some(delay) and delay != 0 {
      listed.get(channel) == delay
    } else {
      not listed.has(channel)
    }
  }
}

// Whether a Side lists all that it should of a capture, and nothing else.
pub spec fn describes<K: Key + Copy>(
  side: Side<K>,
  messages: [Message],
  keys: [K?],
  other_keys: [K?],
) -> Bool {
  (every i, missed in side.unmatched {
    is_earliest(messages, keys, missed.key, missed.position)
      and not other_keys.has(some(missed.key))
      and every before in side.unmatched[..i] { before.key != missed.key }
  })
    and in_order_of_appearance(side.unmatched.map(missed => missed.key), keys)
    and (every found in keys {
      if found is some(key) and not other_keys.has(found) {
        any missed in side.unmatched { missed.key == key }
      }
    })
    and (every key: K {
      side.duplicates.has(key) == (positions_of(keys, key).size > 1)
    })
    and (every key, copies in side.duplicates { copies == positions_of(keys, key) })
    and side.unidentified == positions_of(keys, none)
}
