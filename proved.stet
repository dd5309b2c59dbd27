// This file is only here for its proofs, and the package's users can't import it. They follow a
// whole call of `compare`, from the messages' bytes to the report.
//
// The claims aren't on `compare` itself, because the prover then refuses to use any claim to show
// that the package can't panic.

import ./feedlatency {
  Channel, DuplicatePolicy, Message, MessageKey, Percent, Report, SequenceField, StrayLimit,
  TimesTooFarApart, compare, sequence_number,
}
import ./matching { Match }
import ./offset { are_within_146_years, is_146_years_apart }
import ./rules { are_candidates, is_justified, keeps_every_rule, shares_out, splits_by_channel }
import ./sequences { number_in }

// This has to return `compare`'s answer untouched. It's proved for each extractor that's passed
// below.
fn proved_compare<Id: Key + Copy + Owned, E>(
  upstream: [Message],
  downstream: [Message],
  identify: readonly fn(Channel, [u8]) -> Id? fails E,
  duplicates: DuplicatePolicy,
  stray_limit_ns: StrayLimit?,
) -> Report<Id> fails TimesTooFarApart | E {
  spec upstream_keys = keys_of(upstream, identify)
  spec downstream_keys = keys_of(downstream, identify)
  spec is_readable = accepts_all(upstream, identify) and accepts_all(downstream, identify)

  claim if succeeds {
    keeps_every_rule(
      result, upstream, upstream_keys, downstream, downstream_keys, duplicates, stray_limit_ns,
    )
  }

  // An extractor's failure is never swallowed, and sound captures are never refused.
  claim if not is_readable { fails }
  claim if is_readable and are_within_146_years(upstream + downstream) { succeeds }
  claim if is_readable and fails {
    fails TimesTooFarApart(refused)
      and is_justified(
        refused, upstream, upstream_keys, downstream, downstream_keys, duplicates, stray_limit_ns,
      )
  }

  // A refusal never sends the user to two messages whose timestamps are sound.
  claim if is_readable and fails TimesTooFarApart(refused) {
    is_146_years_apart(upstream, downstream, refused)
  }

  // What would mislead a user, whatever the rules say: a figure that no message had, a key that the
  // report is silent about, and a message that's called lost although it was paired.
  claim if succeeds { has_real_percentiles(result) }

  claim if succeeds {
    mentions_all(result, upstream_keys) and mentions_all(result, downstream_keys)
  }

  claim if succeeds {
    every pair in result.pairs {
      result.upstream.unmatched.all(missed => missed.position != pair.upstream)
        and result.downstream.unmatched.all(missed => missed.position != pair.downstream)
    }
  }

  report = compare(upstream, downstream, identify, duplicates, stray_limit_ns)
  proof percentiles_come_from_pairs(report)
  proof no_key_is_dropped(
    report, upstream, upstream_keys, downstream, downstream_keys, duplicates, stray_limit_ns,
  )
  report
}

pub fn compare_by_sequence(
  upstream: [Message],
  downstream: [Message],
  fields: Map<Channel, SequenceField>,
  duplicates: DuplicatePolicy,
  stray_limit_ns: StrayLimit?,
) -> Report<u64> {
  claim if are_within_146_years(upstream + downstream) { succeeds }

  // A pair never joins two channels, or two different sequence numbers.
  claim if succeeds {
    every pair in result.pairs {
      upstream.get(pair.upstream) is some(sent)
        and downstream.get(pair.downstream) is some(received)
        and sent.channel == pair.key.channel == received.channel
        and number_in(fields, sent.channel, sent.bytes) == pair.key.id
        and number_in(fields, received.channel, received.bytes) == pair.key.id
    }
  }

  proved_compare(
    upstream,
    downstream,
    (channel, bytes) => sequence_number(fields, channel, bytes),
    duplicates,
    stray_limit_ns,
  )
}

pub type Answer = id(List<u8>) | unreadable
pub data Unreadable {}

// Captures are finite, so some table gives the same answers as any extractor that goes only by a
// message's channel and bytes. This proof is for every table.
pub fn compare_by_table(
  upstream: [Message],
  downstream: [Message],
  answers: Map<Channel, Map<List<u8>, Answer>>,
  duplicates: DuplicatePolicy,
  stray_limit_ns: StrayLimit?,
) -> Report<List<u8>> {
  proved_compare(
    upstream,
    downstream,
    (channel, bytes) => look_up(answers, channel, bytes),
    duplicates,
    stray_limit_ns,
  )
}

fn look_up(
  answers: Map<Channel, Map<List<u8>, Answer>>,
  channel: Channel,
  bytes: [u8],
) -> List<u8>? {
  on_channel = try answers.get(channel)
  match try on_channel.get(bytes) {
    :id(id) => id
    :unreadable => fail Unreadable {}
  }
}

// Each message's key, which is its channel and the id that the extractor gives it.
spec fn keys_of<Id: Copy + Owned, E>(
  messages: [Message],
  identify: readonly fn(Channel, [u8]) -> Id? fails E,
) -> [MessageKey<Id>?] {
  messages.map(message => {
    id = try (identify(message.channel, message.bytes) catch _ { none })
    MessageKey { channel: message.channel, id }
  })
}

spec fn accepts_all<Id: Copy + Owned, E>(
  messages: [Message],
  identify: readonly fn(Channel, [u8]) -> Id? fails E,
) -> Bool {
  every message in messages { identify(message.channel, message.bytes) succeeds }
}

// Whether every percentile is the latency of a pair on its own channel, and isn't negative.
spec fn has_real_percentiles<Id: Key + Copy>(report: Report<Id>) -> Bool {
  every channel, latencies in report.channels {
    every percent: Percent {
      latencies.percentile_ns(percent) >= 0 and any pair in report.pairs {
        pair.key.channel == channel and pair.latency_ns == latencies.percentile_ns(percent)
      }
    }
  }
}

proof fn percentiles_come_from_pairs<Id: Key + Copy>(report: Report<Id>) {
  require splits_by_channel(report.channels, report.pairs)
  require every pair in report.pairs { pair.latency_ns >= 0 }

  claim has_real_percentiles(report)
}

// Whether each of these keys is paired, set aside, reported as missed, or warned about.
spec fn mentions_all<Id: Key + Copy>(report: Report<Id>, keys: [MessageKey<Id>?]) -> Bool {
  every found in keys {
    if found is some(key) {
      report.pairs.any(pair => pair.key == key)
        or report.strays.any(stray => stray.key == key)
        or report.upstream.unmatched.any(missed => missed.key == key)
        or report.downstream.unmatched.any(missed => missed.key == key)
        or report.upstream.duplicates.has(key)
        or report.downstream.duplicates.has(key)
    }
  }
}

proof fn no_key_is_dropped<Id: Key + Copy>(
  report: Report<Id>,
  upstream: [Message],
  upstream_keys: [MessageKey<Id>?],
  downstream: [Message],
  downstream_keys: [MessageKey<Id>?],
  policy: DuplicatePolicy,
  limit_ns: StrayLimit?,
) {
  require keeps_every_rule(
    report, upstream, upstream_keys, downstream, downstream_keys, policy, limit_ns,
  )

  claim mentions_all(report, upstream_keys) and mentions_all(report, downstream_keys)

  prove every candidates: List<Match<MessageKey<Id>>> {
    if shares_out(report, candidates, upstream, downstream, limit_ns) {
      every found in candidates {
        report.pairs.any(pair => pair.key == found.key)
          or report.strays.any(stray => stray.key == found.key)
      }
    }
  }
}
