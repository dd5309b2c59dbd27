// This file is only here for its proofs, and the package's users can't import it. They follow a
// whole call of `compare`, from the messages' bytes to the report. The claims are in the groups
// of README.md's list of what's proved, which names each one's definition.
//
// The claims aren't on `compare` itself, because the prover then refuses to use any claim to show
// that the package can't panic.

import ./delays { Delays }
import ./differences { Captures }
import ./feedlatency {
  Channel, DriftCorrection, DuplicatePolicy, Message, MessageKey, Report, SequenceField, StrayLimit,
  TimesTooFarApart, compare, sequence_number,
}
import ./harms {
  calls_no_pair_missed, each_stretch_has_a_zero, has_real_percentiles, has_zero_in_each_stretch,
  hides_nothing_slow, keeps_half_within, keeps_most, lists_strays_once, measures_shared_keys,
  mentions_all, moves_offset_only_if_needed, no_key_is_dropped, one_median_decides,
  only_drift_is_removed, percentiles_come_from_pairs, removes_only_drift, spares_each_stretch,
  strays_are_listed_once, strays_beat_previous_pairs, strays_look_back, strays_spare_stretches,
  takes_off_listed_delays, unmarked_drifts_are_best, unmarked_drifts_ignore_limit,
}
import ./inputs { Inputs }
import ./refusal_rules {
  are_within_half_range, is_justified, is_over_146_years_apart, reaches_half_range,
}
import ./rules { keeps_every_rule }
import ./sequences { number_in }
import ./stretches { latencies_are_not_negative }

// This has to return `compare`'s answer untouched. It's proved for each extractor that's passed
// below.
fn proved_compare<Id: Key + Copy + Owned, E>(
  upstream: [Message],
  downstream: [Message],
  identify: readonly fn(Channel, [u8]) -> Id? fails E,
  duplicates: DuplicatePolicy,
  stray_limit_ns: StrayLimit?,
  drift_correction: DriftCorrection?,
  delays: Delays,
) -> Report<Id> fails TimesTooFarApart | E {
  spec captures = Captures { upstream, downstream, delays }
  spec upstream_keys = keys_of(upstream, identify)
  spec downstream_keys = keys_of(downstream, identify)
  spec inputs = Inputs {
    captures,
    upstream_keys,
    downstream_keys,
    policy: duplicates,
    stray_limit_ns,
    drift_correction,
  }

  spec is_readable = accepts_all(upstream, identify) and accepts_all(downstream, identify)

  // The report follows the rules in rules.stet, which has the same groups.
  claim if succeeds { keeps_every_rule(result, inputs) }

  // Pairing: no key drops out of the report in silence, and no paired message is called lost.
  claim if succeeds and result.left_unpaired_count == 0 {
    measures_shared_keys(result, upstream_keys, downstream_keys)
  }

  claim if succeeds {
    mentions_all(result, upstream_keys) and mentions_all(result, downstream_keys)
  }

  claim if succeeds { calls_no_pair_missed(result) }

  // Candidates and strays: a stray needs a stray limit, and is never counted twice or called lost.
  claim if succeeds and stray_limit_ns is none { result.strays.size == 0 }
  claim if succeeds { lists_strays_once(result) }

  // Without drift correction: a stray limit hides no slow pair, keeps most of the feed, and stops a
  // few wrong pairs from inflating the typical latency.
  claim if succeeds and drift_correction is none { hides_nothing_slow(result, captures) }
  claim if succeeds and drift_correction is none { keeps_most(result) }
  claim if succeeds and drift_correction is none and stray_limit_ns is some(allowed_ns) {
    keeps_half_within(result, allowed_ns)
  }

  // With drift correction: no stretch's latencies are all inflated, no more is taken out than the
  // clocks could have drifted, and a drift that was held back is marked. Each stretch keeps its
  // slow pairs and most of its pairs, and a burst makes no strays of those that match the pairs
  // before it.
  claim if succeeds and drift_correction is some(correction) {
    has_zero_in_each_stretch(result, captures, correction.stretch_ns)
  }

  claim if succeeds and drift_correction is some(correction) {
    removes_only_drift(result, captures, correction)
  }

  claim if succeeds and drift_correction is some(correction) and correction.limit_ppb > 0 {
    unmarked_drifts_ignore_limit(result, captures, correction.stretch_ns)
  }

  claim if succeeds and drift_correction is some(correction) {
    spares_each_stretch(result, captures, correction.stretch_ns)
  }

  claim if succeeds
      and drift_correction is some(correction)
      and stray_limit_ns is some(allowed_ns) {
    strays_beat_previous_pairs(result, captures, allowed_ns, correction.stretch_ns)
  }

  // Delays: a pair loses just the delay that the report gives for its channel, and the offset moves
  // only to keep a latency from going negative.
  claim if succeeds { takes_off_listed_delays(result, captures) }
  claim if succeeds and drift_correction is none { moves_offset_only_if_needed(result, captures) }

  // Percentiles: each is a latency that a message really had.
  claim if succeeds { has_real_percentiles(result) }

  // Failures: the extractor's is never swallowed, and sound captures are never refused. A refusal
  // names a pair that's to blame, and never two messages whose timestamps are sound.
  claim if not is_readable { fails }
  claim if is_readable and fails {
    fails TimesTooFarApart(refused) and is_justified(refused, inputs)
  }

  claim if is_readable and are_within_half_range(captures) { succeeds }
  claim if is_readable and fails TimesTooFarApart(refused) {
    is_over_146_years_apart(refused, captures)
  }

  claim if is_readable and fails TimesTooFarApart(refused) and drift_correction is none {
    reaches_half_range(refused, captures)
  }

  report =
    compare(upstream, downstream, identify, duplicates, stray_limit_ns, drift_correction, delays)
  proof no_key_is_dropped(report, inputs)
  proof strays_are_listed_once(report, inputs)
  if drift_correction is some(correction) {
    proof latencies_are_not_negative(report.stretches, report.pairs, captures, correction)
    proof each_stretch_has_a_zero(report, captures, correction)
    proof only_drift_is_removed(report, captures, correction)
    proof unmarked_drifts_are_best(report, captures, correction)
    proof strays_spare_stretches(report, inputs, correction.stretch_ns)
    proof strays_look_back(report, inputs, correction.stretch_ns)
  } else {
    proof one_median_decides(report, inputs)
  }

  proof percentiles_come_from_pairs(report)
  report
}

// Each message's key, which is its channel and the id that the extractor gives it.
spec fn keys_of<Id: Copy + Owned, E>(
  messages: [Message],
  identify: readonly fn(Channel, [u8]) -> Id? fails E,
) -> [MessageKey<Id>?] {
  messages.map(message => {
    id = try (identify(message.channel, message.bytes) catch _ { none })
    MessageKey { channel: message.channel, id }
  })
}

spec fn accepts_all<Id: Copy + Owned, E>(
  messages: [Message],
  identify: readonly fn(Channel, [u8]) -> Id? fails E,
) -> Bool {
  every message in messages { identify(message.channel, message.bytes) succeeds }
}

// --- The extractors that the proofs cover ---

pub fn compare_by_sequence(
  upstream: [Message],
  downstream: [Message],
  fields: Map<Channel, SequenceField>,
  duplicates: DuplicatePolicy,
  stray_limit_ns: StrayLimit?,
  drift_correction: DriftCorrection?,
  delays: Delays,
) -> Report<u64> {
  claim if are_within_half_range(Captures { upstream, downstream, delays }) { succeeds }

  // A pair never joins two channels, or two different sequence numbers.
  claim if succeeds {
    every pair in result.pairs {
      upstream.get(pair.upstream) is some(sent)
        and downstream.get(pair.downstream) is some(received)
        and sent.channel == pair.key.channel == received.channel
        and number_in(fields, sent.channel, sent.bytes) == pair.key.id
        and number_in(fields, received.channel, received.bytes) == pair.key.id
    }
  }

  proved_compare(
    upstream,
    downstream,
    (channel, bytes) => sequence_number(fields, channel, bytes),
    duplicates,
    stray_limit_ns,
    drift_correction,
    delays,
  )
}

pub type Answer = id(List<u8>) | unreadable
pub data Unreadable {}

// Captures are finite, so some table gives the same answers as any extractor that goes only by a
// message's channel and bytes. This proof is for every table.
pub fn compare_by_table(
  upstream: [Message],
  downstream: [Message],
  answers: Map<Channel, Map<List<u8>, Answer>>,
  duplicates: DuplicatePolicy,
  stray_limit_ns: StrayLimit?,
  drift_correction: DriftCorrection?,
  delays: Delays,
) -> Report<List<u8>> {
  proved_compare(
    upstream,
    downstream,
    (channel, bytes) => look_up(answers, channel, bytes),
    duplicates,
    stray_limit_ns,
    drift_correction,
    delays,
  )
}

fn look_up(
  answers: Map<Channel, Map<List<u8>, Answer>>,
  channel: Channel,
  bytes: [u8],
) -> List<u8>? {
  on_channel = try answers.get(channel)
  match try on_channel.get(bytes) {
    :id(id) => id
    :unreadable => fail Unreadable {}
  }
}
