// These tests see only what the package's users do.
import feedlatency {
  Channel, MessageKey, Pair, SequenceField, TimesTooFarApart, Unmatched, compare, sequence_number,
}
import ./helpers { decimal_id, seen }

fn key(channel: Channel, id: Int) -> MessageKey<Int> { MessageKey { channel, id } }

test "captures with drops, duplicates, reordering and a heartbeat" {
  upstream = [seen(1, 9000, "1"), seen(1, 9010, "2"), seen(1, 9020, "3"), seen(1, 9030, "beat")]
  downstream = [seen(1, 120, "3"), seen(1, 125, "1"), seen(1, 130, "1"), seen(1, 140, "4")]
  report = compare(upstream, downstream, decimal_id)

  expect report.offset_ns == -8900
  expect report.pairs == [
    Pair { key: key(1, 1), upstream: 0, downstream: 1, latency_ns: 25 },
    Pair { key: key(1, 3), upstream: 2, downstream: 0, latency_ns: 0 },
  ]
  expect report.upstream.unmatched == [Unmatched { key: key(1, 2), position: 1 }]
  expect report.downstream.unmatched == [Unmatched { key: key(1, 4), position: 3 }]
  expect report.upstream.duplicates.is_empty()
  expect report.downstream.duplicates.keys() == [key(1, 1)]
  expect report.downstream.duplicates[key(1, 1)] == [1, 2]
  expect report.upstream.unidentified == [3] and report.downstream.unidentified.is_empty()
}

test "the same id on two channels is two messages" {
  report = compare([seen(1, 0, "5"), seen(2, 1, "5")], [seen(3, 9, "5")], decimal_id)
  expect report.pairs.is_empty() and report.upstream.duplicates.is_empty()
  expect report.upstream.unmatched.size == 2 and report.downstream.unmatched.size == 1
}

test "channels share one offset, and each has its own percentiles" {
  upstream = [seen(1, 0, "1"), seen(2, 0, "1"), seen(2, 0, "2"), seen(1, 0, "2"), seen(3, 0, "1")]
  downstream = [seen(1, 104, "1"), seen(2, 170, "1"), seen(2, 150, "2"), seen(1, 100, "2")]
  report = compare(upstream, downstream, decimal_id)

  expect report.channels.keys() == [1, 2]
  expect report.channels[1].sorted_ns == [0, 4] and report.channels[2].sorted_ns == [50, 70]
  expect report.channels[2].percentile_ns(50) == 50 and report.channels[2].percentile_ns(99) == 70
}

test "leaving duplicates unpaired keeps a missed first copy from spoiling the offset" {
  // Message 1 is sent again much later, and the upstream capture has only that second copy.
  upstream = [seen(1, 10, "2"), seen(1, 20, "3"), seen(1, 9000, "1")]
  downstream = [seen(1, 5, "1"), seen(1, 15, "2"), seen(1, 27, "3"), seen(1, 9005, "1")]
  expect compare(upstream, downstream, decimal_id).channels[1].sorted_ns == [0, 9000, 9002]

  report = compare(upstream, downstream, decimal_id, duplicates: :leave_unpaired)
  expect report.offset_ns == 5 and report.channels[1].sorted_ns == [0, 2]
  expect report.downstream.duplicates.keys() == [key(1, 1)]
  expect report.upstream.unmatched.is_empty() and report.downstream.unmatched.is_empty()
}

test "empty captures give an empty report" {
  report = compare([], [], decimal_id)
  expect report.offset_ns is none and report.pairs.is_empty() and report.channels.is_empty()
}

test "an id can be the message's own bytes" {
  report = compare(
    [seen(1, 0, "buy")],
    [seen(1, 5, "sell"), seen(1, 7, "buy")],
    (_, bytes) => some(copy bytes),
  )
  expect report.pairs.map(pair => pair.downstream) == [1]
}

test "an extractor can consult a table of sequence fields" {
  fields = Map.of_pairs([
    (1, SequenceField { offset: 0, width: 2 }),
    (2, SequenceField { offset: 4, width: 1 }),
  ])
  upstream = [seen(1, 0, "17 buy"), seen(2, 0, "ask 4"), seen(2, 0, "ask"), seen(3, 0, "17 buy")]
  downstream = [seen(2, 8, "ASK 4"), seen(1, 9, "17 BUY")]
  report =
    compare(upstream, downstream, (channel, bytes) => sequence_number(fields, channel, bytes))

  expect report.pairs.map(pair => (pair.upstream, pair.downstream)) == [(0, 1), (1, 0)]
  expect report.upstream.unidentified == [2, 3]
}

port Calls {
  saw(channel: Channel, text: Text) readonly
}

test "the extractor is called once for each message" {
  upstream = [seen(1, 0, "5"), seen(1, 1, "5"), seen(2, 2, "beat")]
  _ = compare(upstream, [seen(1, 9, "5"), seen(3, 9, "6")], (channel, bytes) => {
    Calls.saw(channel, bytes.utf8_lossy())
    bytes.to_int()
  })

  expect Calls.saw.calls.map(call => "{call.args.channel}:{call.args.text}").sorted()
    == ["1:5", "1:5", "1:5", "2:beat", "3:6"]
}

data NotANumber { channel: Channel }

test "an extractor's failure reaches the caller" {
  expect compare([seen(1, 0, "5")], [seen(2, 9, "x")], (channel, bytes) => {
    some(bytes.to_int() else fail NotANumber { channel })
  }) fails NotANumber { channel: 2 }
}

test "a corrupt timestamp is refused, with its pair's positions" {
  upstream = [seen(1, 0, "beat"), seen(1, 0, "1"), seen(1, Int.min_value(), "2")]
  downstream = [seen(1, 5, "2"), seen(1, 5, "1")]
  refusal = TimesTooFarApart { upstream: 2, downstream: 0 }
  expect compare(upstream, downstream, decimal_id) fails TimesTooFarApart {
    upstream: 2,
    downstream: 0,
  }

  expect "{refusal}"
    == "the times of upstream message 2 and downstream message 0 are over 146 years apart"
}

test "a corrupt timestamp that makes its pair the fastest isn't blamed on a sound pair" {
  upstream = [seen(1, 100, "1"), seen(1, Int.max_value(), "2"), seen(1, 300, "3")]
  downstream = [seen(1, 5100, "1"), seen(1, 5300, "3"), seen(1, 200, "2")]
  expect compare(upstream, downstream, decimal_id) fails TimesTooFarApart {
    upstream: 1,
    downstream: 2,
  }
}

test "a corrupt timestamp does no harm outside a pair" {
  upstream = [seen(1, Int.min_value(), "1"), seen(1, 0, "2")]
  downstream = [seen(1, Int.max_value(), "2"), seen(1, 5, "2"), seen(1, Int.max_value(), "beat")]
  expect compare(upstream, downstream, decimal_id).offset_ns == 5
}

test "an extractor's failure upstream reaches the caller, even with nothing to pair" {
  expect compare([seen(1, 0, "5"), seen(4, 1, "x")], [], (channel, bytes) => {
    some(bytes.to_int() else fail NotANumber { channel })
  }) fails NotANumber { channel: 4 }
}
