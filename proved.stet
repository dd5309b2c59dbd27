// This file is only here for its proofs, and the package's users can't import it. They follow a
// whole call of `compare`, from the messages' bytes to the report.
//
// The claims aren't on `compare` itself, because the prover then refuses to use any claim to show
// that the package can't panic.

part proofs/drift_harm_lemmas, proofs/stray_lemmas

import ./candidate_rules { are_candidates }
import ./delays { Delays }
import ./differences { Captures }
import ./drift { Point, drift_within_limit_is_best, is_drift_of, slide_of }
import ./feedlatency {
  Channel, DriftCorrection, DuplicatePolicy, Message, MessageKey, Percent, Report, SequenceField,
  StrayLimit, StretchLength, TimesTooFarApart, compare, sequence_number,
}
import ./inputs { Inputs }
import ./matching { Match }
import ./refusal_rules {
  are_within_half_range, is_justified, is_over_146_years_apart, reaches_half_range,
}
import ./rules { is_corrected, keeps_every_rule, shares_out, splits_by_channel }
import ./runs { is_plot_of, points_in, stretch_of }
import ./sequences { number_in }
import ./stray_rules { Sifting, StretchSifting, is_lower_median, median_exists, sifting_of }
import ./stretches {
  are_stretches_of, has_latency, is_corrected_by, latencies_are_not_negative, latency_of,
  matches_of,
}

// This has to return `compare`'s answer untouched. It's proved for each extractor that's passed
// below.
fn proved_compare<Id: Key + Copy + Owned, E>(
  upstream: [Message],
  downstream: [Message],
  identify: readonly fn(Channel, [u8]) -> Id? fails E,
  duplicates: DuplicatePolicy,
  stray_limit_ns: StrayLimit?,
  drift_correction: DriftCorrection?,
  delays: Delays,
) -> Report<Id> fails TimesTooFarApart | E {
  spec captures = Captures { upstream, downstream, delays }
  spec upstream_keys = keys_of(upstream, identify)
  spec downstream_keys = keys_of(downstream, identify)
  spec inputs = Inputs {
    captures,
    upstream_keys,
    downstream_keys,
    policy: duplicates,
    stray_limit_ns,
    drift_correction,
  }

  spec is_readable = accepts_all(upstream, identify) and accepts_all(downstream, identify)

  claim if succeeds { keeps_every_rule(result, inputs) }

  // An extractor's failure is never swallowed, and sound captures are never refused.
  claim if not is_readable { fails }
  claim if is_readable and are_within_half_range(captures) { succeeds }
  claim if is_readable and fails {
    fails TimesTooFarApart(refused) and is_justified(refused, inputs)
  }

  // A refusal never sends the user to two messages whose timestamps are sound.
  claim if is_readable and fails TimesTooFarApart(refused) {
    is_over_146_years_apart(refused, captures)
  }

  claim if is_readable and fails TimesTooFarApart(refused) and drift_correction is none {
    reaches_half_range(refused, captures)
  }

  // What would mislead a user, whatever the rules say: a figure that no message had, a key that the
  // report is silent about, and a message that's called lost although it was paired.
  claim if succeeds { has_real_percentiles(result) }

  claim if succeeds {
    mentions_all(result, upstream_keys) and mentions_all(result, downstream_keys)
  }

  claim if succeeds {
    every pair in result.pairs {
      result.upstream.unmatched.all(missed => missed.position != pair.upstream)
        and result.downstream.unmatched.all(missed => missed.position != pair.downstream)
    }
  }

  // Nor may a key that both sides saw be missing from the figures with no warning.
  claim if succeeds and result.left_unpaired_count == 0 {
    measures_shared_keys(result, upstream_keys, downstream_keys)
  }

  // What a stray limit mustn't do: count a message twice or call it lost, hide a slow pair, throw
  // out most of the feed, or let a few wrong pairs inflate the typical latency past the limit.
  claim if succeeds { lists_strays_once(result) }
  claim if succeeds and drift_correction is none { hides_nothing_slow(result, captures) }

  claim if succeeds and drift_correction is none { keeps_most(result) }

  claim if succeeds and drift_correction is none and stray_limit_ns is some(allowed_ns) {
    keeps_half_within(result, allowed_ns)
  }

  claim if succeeds and stray_limit_ns is none { result.strays.size == 0 }

  // What drift correction mustn't do: take out more than the clocks could have drifted, inflate a
  // whole stretch's latencies, or set aside a stretch's slow pairs or most of its pairs.
  claim if succeeds and drift_correction is some(correction) {
    removes_only_drift(result, captures, correction)
  }

  claim if succeeds and drift_correction is some(correction) {
    has_zero_in_each_stretch(result, captures, correction.stretch_ns)
  }

  claim if succeeds and drift_correction is some(correction) {
    spares_each_stretch(result, captures, correction.stretch_ns)
  }

  // Nor may a burst, however long, make strays of candidates that match the last pairs before them.
  claim if succeeds
      and drift_correction is some(correction)
      and stray_limit_ns is some(allowed_ns) {
    strays_beat_previous_pairs(result, captures, allowed_ns, correction.stretch_ns)
  }

  // Nor may the drift limit hold back a stretch's drift with no warning.
  claim if succeeds and drift_correction is some(correction) and correction.limit_ppb > 0 {
    unmarked_drifts_ignore_limit(result, captures, correction.stretch_ns)
  }

  // What delays mustn't do: take off a pair anything but what the report gives for its channel, or
  // move the offset when just taking them off the latencies would have left none negative.
  claim if succeeds { takes_off_listed_delays(result, captures) }

  claim if succeeds and drift_correction is none { moves_offset_only_if_needed(result, captures) }

  report =
    compare(upstream, downstream, identify, duplicates, stray_limit_ns, drift_correction, delays)
  proof no_key_is_dropped(report, inputs)
  proof strays_are_listed_once(report, inputs)
  if drift_correction is some(correction) {
    proof latencies_are_not_negative(report.stretches, report.pairs, captures, correction)
    proof each_stretch_has_a_zero(report, captures, correction)
    proof only_drift_is_removed(report, captures, correction)
    proof unmarked_drifts_are_best(report, captures, correction)
    proof strays_spare_stretches(report, inputs, correction.stretch_ns)
    proof strays_look_back(report, inputs, correction.stretch_ns)
  } else {
    proof one_median_decides(report, inputs)
  }

  proof percentiles_come_from_pairs(report)
  report
}

pub fn compare_by_sequence(
  upstream: [Message],
  downstream: [Message],
  fields: Map<Channel, SequenceField>,
  duplicates: DuplicatePolicy,
  stray_limit_ns: StrayLimit?,
  drift_correction: DriftCorrection?,
  delays: Delays,
) -> Report<u64> {
  claim if are_within_half_range(Captures { upstream, downstream, delays }) { succeeds }

  // A pair never joins two channels, or two different sequence numbers.
  claim if succeeds {
    every pair in result.pairs {
      upstream.get(pair.upstream) is some(sent)
        and downstream.get(pair.downstream) is some(received)
        and sent.channel == pair.key.channel == received.channel
        and number_in(fields, sent.channel, sent.bytes) == pair.key.id
        and number_in(fields, received.channel, received.bytes) == pair.key.id
    }
  }

  proved_compare(
    upstream,
    downstream,
    (channel, bytes) => sequence_number(fields, channel, bytes),
    duplicates,
    stray_limit_ns,
    drift_correction,
    delays,
  )
}

pub type Answer = id(List<u8>) | unreadable
pub data Unreadable {}

// Captures are finite, so some table gives the same answers as any extractor that goes only by a
// message's channel and bytes. This proof is for every table.
pub fn compare_by_table(
  upstream: [Message],
  downstream: [Message],
  answers: Map<Channel, Map<List<u8>, Answer>>,
  duplicates: DuplicatePolicy,
  stray_limit_ns: StrayLimit?,
  drift_correction: DriftCorrection?,
  delays: Delays,
) -> Report<List<u8>> {
  proved_compare(
    upstream,
    downstream,
    (channel, bytes) => look_up(answers, channel, bytes),
    duplicates,
    stray_limit_ns,
    drift_correction,
    delays,
  )
}

fn look_up(
  answers: Map<Channel, Map<List<u8>, Answer>>,
  channel: Channel,
  bytes: [u8],
) -> List<u8>? {
  on_channel = try answers.get(channel)
  match try on_channel.get(bytes) {
    :id(id) => id
    :unreadable => fail Unreadable {}
  }
}

// Each message's key, which is its channel and the id that the extractor gives it.
spec fn keys_of<Id: Copy + Owned, E>(
  messages: [Message],
  identify: readonly fn(Channel, [u8]) -> Id? fails E,
) -> [MessageKey<Id>?] {
  messages.map(message => {
    id = try (identify(message.channel, message.bytes) catch _ { none })
    MessageKey { channel: message.channel, id }
  })
}

spec fn accepts_all<Id: Copy + Owned, E>(
  messages: [Message],
  identify: readonly fn(Channel, [u8]) -> Id? fails E,
) -> Bool {
  every message in messages { identify(message.channel, message.bytes) succeeds }
}

// Whether every percentile is the latency of a pair on its own channel, and isn't negative.
spec fn has_real_percentiles<Id: Key + Copy>(report: Report<Id>) -> Bool {
  every channel, latencies in report.channels {
    every percent: Percent {
      latencies.percentile_ns(percent) >= 0 and any pair in report.pairs {
        pair.key.channel == channel and pair.latency_ns == latencies.percentile_ns(percent)
      }
    }
  }
}

proof fn percentiles_come_from_pairs<Id: Key + Copy>(report: Report<Id>) {
  require splits_by_channel(report.channels, report.pairs)
  require every pair in report.pairs { pair.latency_ns >= 0 }

  claim has_real_percentiles(report)
}

// Whether each of these keys is paired, set aside, reported as missed, or warned about.
spec fn mentions_all<Id: Key + Copy>(report: Report<Id>, keys: [MessageKey<Id>?]) -> Bool {
  every found in keys {
    if found is some(key) {
      report.pairs.any(pair => pair.key == key)
        or report.strays.any(stray => stray.key == key)
        or report.upstream.unmatched.any(missed => missed.key == key)
        or report.downstream.unmatched.any(missed => missed.key == key)
        or report.upstream.duplicates.has(key)
        or report.downstream.duplicates.has(key)
    }
  }
}

// Whether every key that both sides saw is paired or set aside.
spec fn measures_shared_keys<Id: Key + Copy>(
  report: Report<Id>,
  upstream_keys: [MessageKey<Id>?],
  downstream_keys: [MessageKey<Id>?],
) -> Bool {
  every found in upstream_keys {
    if found is some(key) and downstream_keys.has(found) {
      report.pairs.any(pair => pair.key == key) or report.strays.any(stray => stray.key == key)
    }
  }
}

// Whether neither of a stray's messages is in a pair or another stray, or is called missed.
spec fn lists_strays_once<Id: Key + Copy>(report: Report<Id>) -> Bool {
  every at, stray in report.strays {
    report.pairs.all(
      pair => pair.upstream != stray.upstream and pair.downstream != stray.downstream
    )
      and report.strays[..at].all(
        other => other.upstream != stray.upstream and other.downstream != stray.downstream
      )
      and report.upstream.unmatched.all(missed => missed.position != stray.upstream)
      and report.downstream.unmatched.all(missed => missed.position != stray.downstream)
  }
}

// Whether every stray is faster than every pair, once their delays are off.
spec fn hides_nothing_slow<Id: Key + Copy>(report: Report<Id>, captures: Captures) -> Bool {
  every stray in report.strays {
    every pair in report.pairs {
      captures.net_difference(stray.upstream, stray.downstream)
        < captures.net_difference(pair.upstream, pair.downstream)
    }
  }
}

// Whether any strays are fewer than the pairs.
spec fn keeps_most<Id: Key + Copy>(report: Report<Id>) -> Bool {
  report.strays.size == 0 or report.strays.size < report.pairs.size
}

// Whether no more than half of the candidates are given a latency over the limit.
spec fn keeps_half_within<Id: Key + Copy>(report: Report<Id>, stray_limit_ns: Int) -> Bool {
  2 * report.pairs.count(pair => pair.latency_ns > stray_limit_ns)
    <= report.pairs.size + report.strays.size
}

// The number of the stretch that holds an upstream message.
spec fn stretch_at(captures: Captures, at: Int, length: StretchLength) -> Int {
  stretch_of(captures.upstream_time(at), length)
}

// Whether the amounts taken off two pairs of one stretch, apart from their delays, differ by at
// most the drift limit times the time between them, rounded up.
spec fn removes_only_drift<Id: Key + Copy>(
  report: Report<Id>,
  captures: Captures,
  correction: DriftCorrection,
) -> Bool {
  length = correction.stretch_ns
  every a in report.pairs {
    every b in report.pairs {
      if stretch_at(captures, a.upstream, length) == stretch_at(captures, b.upstream, length) {
        could_have_drifted(
          (captures.net_difference(a.upstream, a.downstream) - a.latency_ns)
            - (captures.net_difference(b.upstream, b.downstream) - b.latency_ns),
          captures.upstream_time(a.upstream) - captures.upstream_time(b.upstream),
          correction.limit_ppb,
        )
      }
    }
  }
}

spec fn could_have_drifted(amount_ns: Int, elapsed_ns: Int, limit_ppb: Int) -> Bool {
  opaque

  (amount_ns.abs() - 1) * 1_000_000_000 < limit_ppb * elapsed_ns.abs()
}

// Whether every pair shares its stretch with one whose latency is 0.
spec fn has_zero_in_each_stretch<Id: Key + Copy>(
  report: Report<Id>,
  captures: Captures,
  length: StretchLength,
) -> Bool {
  every pair in report.pairs {
    any fastest in report.pairs {
      fastest.latency_ns == 0
        and stretch_at(captures, fastest.upstream, length)
          == stretch_at(captures, pair.upstream, length)
    }
  }
}

// Whether every stray is faster than every pair of its stretch, which has more pairs than strays.
spec fn spares_each_stretch<Id: Key + Copy>(
  report: Report<Id>,
  captures: Captures,
  length: StretchLength,
) -> Bool {
  every stray in report.strays {
    number = stretch_at(captures, stray.upstream, length)
    (every pair in report.pairs {
      if stretch_at(captures, pair.upstream, length) == number {
        captures.net_difference(stray.upstream, stray.downstream)
          < captures.net_difference(pair.upstream, pair.downstream)
      }
    })
      and report.strays.count(other => stretch_at(captures, other.upstream, length) == number)
        < report.pairs.count(pair => stretch_at(captures, pair.upstream, length) == number)
  }
}

// Whether every stray is more than the limit faster than every pair of the previous stretch with
// pairs.
spec fn strays_beat_previous_pairs<Id: Key + Copy>(
  report: Report<Id>,
  captures: Captures,
  stray_limit_ns: StrayLimit,
  length: StretchLength,
) -> Bool {
  every stray in report.strays {
    number = stretch_at(captures, stray.upstream, length)
    every pair in report.pairs {
      earlier = stretch_at(captures, pair.upstream, length)
      if earlier < number
          and (every other in report.pairs {
            not (earlier < stretch_at(captures, other.upstream, length) < number)
          }) {
        captures.net_difference(stray.upstream, stray.downstream) + stray_limit_ns
          < captures.net_difference(pair.upstream, pair.downstream)
      }
    }
  }
}

// Whether every stretch that isn't marked would have the same drift under the highest limit of all.
spec fn unmarked_drifts_ignore_limit<Id: Key + Copy>(
  report: Report<Id>,
  captures: Captures,
  length: StretchLength,
) -> Bool {
  any points: List<Point> {
    is_plot_of(points, captures, matches_of(report.pairs)) and every stretch in report.stretches {
      own = points_in(points, stretch_of(stretch.earliest_ns, length), length)
      stretch.is_at_limit or is_drift_of(stretch.drift_ppb, own, 1_000_000)
    }
  }
}

// The delay that the report gives for the channel in a pair's key.
spec fn listed_delay<Id: Key + Copy>(report: Report<Id>, key: MessageKey<Id>) -> Int {
  report.delays_ns.get(key.channel) else 0
}

// Whether the net difference that the rules go by is each pair's time difference less its listed
// delay.
spec fn takes_off_listed_delays<Id: Key + Copy>(report: Report<Id>, captures: Captures) -> Bool {
  every pair in report.pairs {
    captures.net_difference(pair.upstream, pair.downstream)
      == captures.time_difference(pair.upstream, pair.downstream) - listed_delay(report, pair.key)
  }
}

// Whether the offset is still the smallest time difference of any pair, unless some pair's is above
// that by less than its delay.
spec fn moves_offset_only_if_needed<Id: Key + Copy>(
  report: Report<Id>,
  captures: Captures,
) -> Bool {
  every fastest in report.pairs {
    smallest = captures.time_difference(fastest.upstream, fastest.downstream)
    (report.offset_ns is some(offset) and offset == smallest) or any pair in report.pairs {
      captures.time_difference(pair.upstream, pair.downstream) - smallest
        < listed_delay(report, pair.key)
    }
  }
}
