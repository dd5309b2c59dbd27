// The rules that a report keeps, as NOTES.md gives them. proved.stet claims `keeps_every_rule` of
// `compare`, so a rule that's added there is proved of what users get. Nothing here runs.

import ./capture { Channel, Message, MessageKey, in_order_of_appearance, is_earliest, positions_of }
import ./corrections { Pair }
import ./delays { Delays }
import ./differences { Captures }
import ./inputs { DriftCorrection, Inputs }
import ./matching { Match }
import ./percentiles { Latencies }
import ./refusal_rules { is_146_years_apart, is_out_of_range, overflows }
import ./refusals { TimesTooFarApart }
import ./report { Report, Side }
import ./stray_rules { Sifting, sifting_of }
import ./stretches { is_corrected_by, is_over_146_years, overflows_a_stretch }

// Whether this is the report on these inputs.
pub spec fn keeps_every_rule<Id: Key + Copy>(
  report: Report<Id>,
  inputs: Inputs<MessageKey<Id>>,
) -> Bool {
  uses_no_message_twice(report.pairs)
    and (every pair in report.pairs {
      // A pair joins two messages with equal keys, and each is the earliest copy on its side.
      is_earliest(inputs.captures.upstream, inputs.upstream_keys, pair.key, pair.upstream)
        and is_earliest(
          inputs.captures.downstream, inputs.downstream_keys, pair.key, pair.downstream,
        )
    })
    and (any candidates: List<Match<MessageKey<Id>>> {
      are_candidates(candidates, inputs) and shares_out(report, sifting_of(candidates, inputs))
    })
    and in_order_of_appearance(report.pairs.map(pair => pair.key), inputs.upstream_keys)
    and (if inputs.drift_correction is some(asked) {
      is_corrected_for_drift(report, inputs.captures, asked)
    } else {
      is_corrected(report, inputs.captures) and report.stretches.size == 0
    })
    and splits_by_channel(report.channels, report.pairs)
    and lists_delays(report.delays_ns, report.channels, inputs.captures.delays)
    and counts_left_unpaired(report.left_unpaired_count, inputs)
    and describes(
      report.upstream, inputs.captures.upstream, inputs.upstream_keys, inputs.downstream_keys,
    )
    and describes(
      report.downstream, inputs.captures.downstream, inputs.downstream_keys, inputs.upstream_keys,
    )
}

// Setting strays aside spoils none of what the candidates had.
pub proof fn pairs_follow_candidates<Id: Key + Copy>(
  report: Report<Id>,
  candidates: [Match<MessageKey<Id>>],
  inputs: Inputs<MessageKey<Id>>,
) {
  require are_candidates(candidates, inputs)
  require shares_out(report, sifting_of(candidates, inputs))

  claim every pair in report.pairs {
    is_earliest(inputs.captures.upstream, inputs.upstream_keys, pair.key, pair.upstream)
      and is_earliest(inputs.captures.downstream, inputs.downstream_keys, pair.key, pair.downstream)
  }

  claim in_order_of_appearance(report.pairs.map(pair => pair.key), inputs.upstream_keys)
  claim uses_no_message_twice(report.pairs)
}

spec fn uses_no_message_twice<K: Copy>(pairs: [Pair<K>]) -> Bool {
  every i, a in pairs {
    every b in pairs[..i] { a.upstream != b.upstream and a.downstream != b.downstream }
  }
}

// Whether these are the pairs that would be made with no stray limit. Only one list is.
pub spec fn are_candidates<K: Key + Copy>(candidates: [Match<K>], inputs: Inputs<K>) -> Bool {
  (every found in candidates {
    is_earliest(inputs.captures.upstream, inputs.upstream_keys, found.key, found.upstream)
      and is_earliest(
        inputs.captures.downstream, inputs.downstream_keys, found.key, found.downstream,
      )
  })
    and covers_shared_keys(candidates, inputs)
    and in_order_of_appearance(candidates.map(found => found.key), inputs.upstream_keys)
}

// Whether the report lists the candidates that are strays, and pairs all the others, in order.
pub spec fn shares_out<Id: Key + Copy>(
  report: Report<Id>,
  sifting: Sifting<MessageKey<Id>>,
) -> Bool {
  kept = sifting.kept()
  identical(report.strays, sifting.strays())
    and report.pairs.size == kept.size
    and every at, pair in report.pairs {
      identical(pair.key, kept[at].key)
        and pair.upstream == kept[at].upstream
        and pair.downstream == kept[at].downstream
    }
}

// Whether every key that both sides saw is a candidate, apart from the repeated ones if the caller
// asked.
spec fn covers_shared_keys<K: Key + Copy>(candidates: [Match<K>], inputs: Inputs<K>) -> Bool {
  every found in inputs.upstream_keys {
    if found is some(key) and inputs.downstream_keys.has(found) {
      (any candidate in candidates { candidate.key == key }) == may_pair(key, inputs)
    }
  }
}

spec fn may_pair<K: Key + Copy>(key: K, inputs: Inputs<K>) -> Bool {
  inputs.policy is :pair_earliest
    or (positions_of(inputs.upstream_keys, key).size <= 1
      and positions_of(inputs.downstream_keys, key).size <= 1)
}

// Whether this is the number of different keys that both sides saw, but that may not be paired.
pub spec fn counts_left_unpaired<K: Key + Copy>(count: Int, inputs: Inputs<K>) -> Bool {
  any counted: List<K> {
    counted.size == count and counted.all_distinct(key => key) and every key: K {
      counted.has(key)
        == (inputs.upstream_keys.has(some(key))
          and inputs.downstream_keys.has(some(key))
          and not may_pair(key, inputs))
    }
  }
}

// Whether all the latencies are corrected by one offset, which is the largest that leaves none of
// them negative. There's no offset without a pair to estimate it from.
pub spec fn is_corrected<Id: Key + Copy>(report: Report<Id>, captures: Captures) -> Bool {
  offset = report.offset_ns else return report.pairs.size == 0
  (every pair in report.pairs {
    pair.latency_ns >= 0
      and pair.latency_ns + offset == captures.net_difference(pair.upstream, pair.downstream)
  }) and any pair in report.pairs { pair.latency_ns == 0 }
}

// Whether each latency is corrected by its own stretch, and the report's offset is the first one's.
pub spec fn is_corrected_for_drift<Id: Key + Copy>(
  report: Report<Id>,
  captures: Captures,
  correction: DriftCorrection,
) -> Bool {
  is_corrected_by(report.stretches, report.pairs, captures, correction)
    and report.offset_ns == report.stretches.first()?.offset_ns
}

pub spec fn latencies_on<Id: Copy>(pairs: [Pair<MessageKey<Id>>], channel: Channel) -> [Int] {
  pairs.filter(pair => pair.key.channel == channel).map(pair => pair.latency_ns)
}

// Whether each pair's channel is there, and each channel has its own pairs' latencies and no
// others.
pub spec fn splits_by_channel<Id: Copy>(
  channels: Map<Channel, Latencies>,
  pairs: [Pair<MessageKey<Id>>],
) -> Bool {
  (every pair in pairs { channels.has(pair.key.channel) })
    and every channel, latencies in channels {
      is_permutation(latencies.sorted_ns, latencies_on(pairs, channel))
    }
}

// Whether just the channels that have a pair and a delay are listed, each with its own delay.
pub spec fn lists_delays(
  listed: Delays,
  channels: Map<Channel, Latencies>,
  delays: Delays,
) -> Bool {
  every channel: Channel {
    if channels.has(channel) and delays.get(channel) is some(delay) and delay != 0 {
      listed.get(channel) == delay
    } else {
      not listed.has(channel)
    }
  }
}

// Whether a Side lists all that it should of a capture, and nothing else.
spec fn describes<K: Key + Copy>(
  side: Side<K>,
  messages: [Message],
  keys: [K?],
  other_keys: [K?],
) -> Bool {
  (every i, missed in side.unmatched {
    is_earliest(messages, keys, missed.key, missed.position)
      and not other_keys.has(some(missed.key))
      and every before in side.unmatched[..i] { before.key != missed.key }
  })
    and in_order_of_appearance(side.unmatched.map(missed => missed.key), keys)
    and (every found in keys {
      if found is some(key) and not other_keys.has(found) {
        any missed in side.unmatched { missed.key == key }
      }
    })
    and (every key: K {
      side.duplicates.has(key) == (positions_of(keys, key).size > 1)
    })
    and (every key, copies in side.duplicates { copies == positions_of(keys, key) })
    and side.unidentified == positions_of(keys, none)
}

// Whether a refusal names a candidate that really causes an overflow. Unless it's the candidate's
// own time difference that overflows, no stray has a part in it.
pub spec fn is_justified<K: Key + Copy>(refused: TimesTooFarApart, inputs: Inputs<K>) -> Bool {
  any candidates: List<Match<K>> {
    are_candidates(candidates, inputs) and is_to_blame(refused, candidates, inputs)
  }
}

pub spec fn is_to_blame<K: Key + Copy>(
  refused: TimesTooFarApart,
  candidates: [Match<K>],
  inputs: Inputs<K>,
) -> Bool {
  captures = inputs.captures
  if is_out_of_range(captures, refused) { return names_one_of(refused, candidates) }
  kept = sifting_of(candidates, inputs).kept()
  if inputs.drift_correction is some(asked) {
    return overflows_a_stretch(refused, captures, kept, asked)
  }

  names_one_of(refused, kept) and any other in kept {
    overflows(captures, refused, other.upstream, other.downstream)
  }
}

// Whether the refused candidate's own timestamps are over 146 years apart.
pub spec fn is_far_apart(
  refused: TimesTooFarApart,
  captures: Captures,
  correction: DriftCorrection?,
) -> Bool {
  is_over_146_years(captures.time_difference(refused.upstream, refused.downstream))
    and (correction is not none or is_146_years_apart(captures, refused))
}

spec fn names_one_of<K: Copy>(refused: TimesTooFarApart, matches: [Match<K>]) -> Bool {
  any found in matches {
    found.upstream == refused.upstream and found.downstream == refused.downstream
  }
}
