// This file is only here for its proofs, and the package's users can't import it. They follow a
// whole call of `compare`, from the messages' bytes to the pairs.
import ./feedlatency {
  Channel, DuplicatePolicy, Message, Report, SequenceField, compare, sequence_number,
}

pub fn compare_by_sequence(
  upstream: [Message],
  downstream: [Message],
  fields: Map<Channel, SequenceField>,
  duplicates: DuplicatePolicy,
) -> Report<u64> {
  // A pair never joins two channels, or two different sequence numbers.
  claim if succeeds {
    every pair in result.pairs {
      upstream.get(pair.upstream) is some(sent)
        and downstream.get(pair.downstream) is some(received)
        and sent.channel == pair.key.channel == received.channel
        and sequence_number(fields, sent.channel, sent.bytes) == pair.key.id
        and sequence_number(fields, received.channel, received.bytes) == pair.key.id
    }
  }

  compare(
    upstream,
    downstream,
    (channel, bytes) => sequence_number(fields, channel, bytes),
    duplicates,
  )
}
