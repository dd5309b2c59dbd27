// Builds the report on two captures whose keys have been extracted. The package's rules are claimed
// here, for any keys at all, so that they don't depend on the extractor.

import ./candidate_rules { are_candidates, counts_left_unpaired }
import ./capture { CaptureIndex, Channel, MessageKey, index_capture }
import ./corrections { Pair, Stretch }
import ./delays { Delays }
import ./inputs { Inputs }
import ./matching { Match, Unmatched, count_left_unpaired, match_keys, unmatched_keys }
import ./offset { correct }
import ./percentiles { Latencies }
import ./refusal_rules {
  are_within_half_range, is_justified, is_over_146_years_apart, reaches_half_range,
}
import ./refusals { TimesTooFarApart }
import ./rules {
  describes, keeps_every_rule, latencies_on, lists_delays, pairs_follow_candidates,
  splits_by_channel,
}
import ./strays { set_aside_strays }
import ./stretches { correct_by_stretch }

pub data Report<Id: Key> {
  // How far the downstream clock is ahead, plus the fastest pair's time in transit. It's none if
  // nothing was paired. With drift correction, it's the first stretch's.
  offset_ns: Int?,
  // In the order in which their keys first appear upstream.
  pairs: List<Pair<MessageKey<Id>>>,
  // The corrected latencies of each channel that has a pair.
  channels: Map<Channel, Latencies>,
  upstream: Side<MessageKey<Id>>,
  downstream: Side<MessageKey<Id>>,
  // The pairs that were set aside as too fast to be believed, in the same order as `pairs`.
  strays: List<Match<MessageKey<Id>>> = [],
  // With drift correction, each stretch that has pairs, in order of time.
  stretches: List<Stretch> = [],
  // The delay that was taken off each channel that has a pair, unless it's 0.
  delays_ns: Delays = Map(),
  // How many keys both sides saw, but `:leave_unpaired` kept out of the pairs for being repeated.
  left_unpaired_count: Size = 0,
}

// What was out of the ordinary in one capture. Each number is a position in that capture.
pub data Side<K: Key> {
  // The messages that this side saw and the other side missed.
  unmatched: List<Unmatched<K>>,
  // A warning for each key that this side saw more than once, with all of its copies.
  duplicates: Map<K, List<Size>>,
  // The messages in which the extractor found no id.
  unidentified: List<Size>,
}

pub fn build_report<Id: Key + Copy + Owned>(inputs: Inputs<MessageKey<Id>>) -> Report<Id>
    fails TimesTooFarApart {
  require inputs.upstream_keys.size == inputs.captures.upstream.size,
    inputs.downstream_keys.size == inputs.captures.downstream.size

  claim if are_within_half_range(inputs.captures) { succeeds }
  claim if fails TimesTooFarApart(refused) {
    is_justified(refused, inputs) and is_over_146_years_apart(refused, inputs.captures)
  }

  claim if fails TimesTooFarApart(refused) and inputs.drift_correction is none {
    reaches_half_range(refused, inputs.captures)
  }

  claim if succeeds { keeps_every_rule(result, inputs) }

  captures = inputs.captures
  upstream_index = index_capture(captures.upstream, inputs.upstream_keys)
  downstream_index = index_capture(captures.downstream, inputs.downstream_keys)
  candidates = match_keys(upstream_index, downstream_index, inputs.policy)
  spec all = candidates
  prove are_candidates(all, inputs)
  left_unpaired_count = count_left_unpaired(upstream_index, downstream_index, inputs.policy)
  prove counts_left_unpaired(left_unpaired_count, inputs)
  var sifted = set_aside_strays(
    captures,
    candidates,
    inputs.stray_limit_ns,
    inputs.drift_correction?.stretch_ns,
  )
  corrected = if inputs.drift_correction is some(correction) {
    correct_by_stretch(captures, sifted.kept, correction)
  } else {
    correct(captures, sifted.kept)
  }

  sifted.kept = []  // Freeing the matches here lowers the peak memory.
  channels = latencies_by_channel(corrected.pairs)
  delays_ns = delays_taken_off(captures.delays, channels)
  upstream = side_of(upstream_index, downstream_index)
  downstream = side_of(downstream_index, upstream_index)

  // Proving these apart from the other rules keeps the search short.
  prove describes(upstream, captures.upstream, inputs.upstream_keys, inputs.downstream_keys)
  prove describes(downstream, captures.downstream, inputs.downstream_keys, inputs.upstream_keys)

  report = Report {
    offset_ns: corrected.offset_ns,
    pairs: corrected.pairs,
    channels,
    upstream,
    downstream,
    strays: sifted.strays,
    stretches: corrected.stretches,
    delays_ns,
    left_unpaired_count,
  }

  proof pairs_follow_candidates(report, all, inputs)
  report
}

fn latencies_by_channel<Id: Copy>(pairs: [Pair<MessageKey<Id>>]) -> Map<Channel, Latencies> {
  claim splits_by_channel(result, pairs)

  var groups = Map<Channel, List<Int>>()
  for at, pair in pairs {
    invariant every channel: Channel {
      (groups.get(channel) else []) == latencies_on(pairs[..at], channel)
    }

    groups.get_or_insert(pair.key.channel, []).push(pair.latency_ns)
  }

  var channels = Map<Channel, Latencies>()
  for channel, group in groups { channels[channel] = Latencies(group) }
  channels
}

fn delays_taken_off(delays: Delays, channels: Map<Channel, Latencies>) -> Delays {
  claim lists_delays(result, channels, delays)

  var taken_off = copy delays
  taken_off.retain((channel, delay_ns) => delay_ns > 0 and channels.has(channel))
  taken_off
}

fn side_of<K: Key + Copy + Owned>(index: CaptureIndex<K>, other: CaptureIndex<K>) -> Side<K> {
  Side {
    unmatched: unmatched_keys(index, other),
    duplicates: index.duplicates,
    unidentified: index.unidentified,
  }
}
