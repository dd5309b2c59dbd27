// Matches the messages of a feed that was captured at two points, and reports how long they took
// in between. Start with `compare`.

pub module

must not panic

import ./capture
import ./corrections
import ./delays
import ./differences
import ./drift
import ./inputs
import ./matching
import ./percentiles
import ./refusals
import ./report
import ./runs
import ./sequences
import ./summary

pub type Channel = capture.Channel
pub type Message = capture.Message
pub type MessageKey<Id> = capture.MessageKey<Id>
pub type DuplicatePolicy = matching.DuplicatePolicy
pub type StrayLimit = inputs.StrayLimit
pub type DriftCorrection = inputs.DriftCorrection
pub type StretchLength = runs.StretchLength
pub type DriftLimit = drift.DriftLimit
pub type Delay = delays.Delay

pub type Report<Id: Key> = report.Report<Id>
pub type Side<K: Key> = report.Side<K>
pub type Pair<K> = corrections.Pair<K>
pub type Stray<K> = matching.Match<K>
pub type Stretch = corrections.Stretch
pub type Drift = drift.Drift
pub type Unmatched<K> = matching.Unmatched<K>
pub type Latencies = percentiles.Latencies
pub type Percent = percentiles.Percent
pub type TimesTooFarApart = refusals.TimesTooFarApart

pub type SequenceField = sequences.SequenceField
pub type ByteOrder = sequences.ByteOrder
pub type Width = sequences.Width

// Pairs the messages of two captures, and corrects their latencies for the offset between the two
// clocks. `upstream` is the point that messages pass first. Neither capture has to be in order.
//
// `identify` is called once for each message, with its channel and its bytes. It returns the
// message's id within that channel, or none for one that has no id, such as a heartbeat. If it
// fails, so does this call.
//
// With a `stray_limit_ns`, a pair whose net difference is more than that below the median is set
// aside as a stray, so that it can't set the offset. README.md says how to choose one.
//
// With a `drift_correction`, upstream time is cut into stretches, and each gets its own offset and
// its own estimate of the drift between the clocks. Strays are then judged by the stretches too.
//
// `delays_ns` gives the fixed time by which downstream stamps a channel's messages late. A pair's
// *net difference* is its downstream time less its upstream time and that delay, and it's what
// strays, offsets and drifts are found from.
pub fn compare<Id: Key + Copy + Owned, E>(
  upstream: [Message],
  downstream: [Message],
  identify: readonly fn(Channel, [u8]) -> Id? fails E,
  duplicates: DuplicatePolicy = :pair_earliest,
  stray_limit_ns: StrayLimit? = none,
  drift_correction: DriftCorrection? = none,
  delays_ns: Map<Channel, Delay> = Map(),
) -> Report<Id> fails TimesTooFarApart | E {
  upstream_keys = extract_keys(upstream, identify)
  downstream_keys = extract_keys(downstream, identify)
  report.build_report(inputs.Inputs {
    captures: differences.Captures { upstream, downstream, delays: delays_ns },
    upstream_keys,
    downstream_keys,
    policy: duplicates,
    stray_limit_ns,
    drift_correction,
  })
}

// Returns a few lines for a person to read: the offset, any drift, each channel's percentiles and
// delay, how many messages each side missed, and any warnings.
pub fn summarize<Id: Key>(result: Report<Id>) -> Text { summary.summarize(result) }

// A ready-made extractor, which reads the field that the table gives for the message's channel. It
// returns none if the channel isn't in the table, or the message ends before its field does.
pub fn sequence_number(fields: Map<Channel, SequenceField>, channel: Channel, bytes: [u8]) -> u64? {
  claim result == sequences.number_in(fields, channel, bytes)

  sequences.sequence_number(fields, channel, bytes)
}

fn extract_keys<Id: Owned, E>(
  messages: [Message],
  identify: readonly fn(Channel, [u8]) -> Id? fails E,
) -> List<MessageKey<Id>?> fails E {
  claim if succeeds { result.size == messages.size }
  claim if succeeds {
    every at, message in messages {
      identify(message.channel, message.bytes) returns id
        and identical(result[at]?.id, id)
        and if result[at] is some(key) { key.channel == message.channel }
    }
  }

  messages.map(message => {
    id = try identify(message.channel, message.bytes)
    MessageKey { channel: message.channel, id }
  })
}
