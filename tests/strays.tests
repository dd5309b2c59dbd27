// What a caller sees with a stray limit.
import feedlatency { Channel, Message, MessageKey, Stray, TimesTooFarApart, compare, summarize }
import ./helpers { decimal_id, latencies, seen }

const ids: List<Text> = ["1", "2", "3", "4"]

// A capture of channel 1, with ids 1, 2, 3… in that order.
fn numbered(times: [Int]) -> List<Message> {
  List.filled_by(times.size, at => seen(1, times[at], ids[at]))
}

fn stray(channel: Channel, id: Int, upstream: Size, downstream: Size) -> Stray<MessageKey<Int>> {
  Stray { key: MessageKey { channel, id }, upstream, downstream }
}

test "a timestamp that was left at 0 is set aside, and isn't missed" {
  base = 1_799_000_000_000_000_000
  upstream = numbered([base + 1000, base + 2000, base + 3000, base + 4000])
  downstream = numbered([base + 6000, 0, base + 8100, base + 9300])
  unlimited = compare(upstream, downstream, decimal_id)
  expect unlimited.offset_ns == -(base + 2000) and unlimited.strays.is_empty()

  report = compare(upstream, downstream, decimal_id, stray_limit_ns: 1_000_000)
  expect report.strays == [stray(1, 2, 1, 1)]
  expect report.offset_ns == 5000 and latencies(report) == [0, 100, 300]
  expect report.upstream.unmatched.is_empty() and report.downstream.unmatched.is_empty()
  expect summarize(report) == """
    clock offset: 5000 ns
    channel 1: 3 pairs, min 0, p50 100, p90 300, p99 300, p99.9 300, max 300 ns
    warning: set aside 1 stray pair
    """
}

test "a pair that's exactly the limit below isn't a stray, and nor is a slow one" {
  upstream = numbered([0, 0, 0, 0])
  downstream = numbered([100, 200, 300, 900_000])
  at_limit = compare(upstream, downstream, decimal_id, stray_limit_ns: 100)
  expect at_limit.strays.is_empty()
  expect at_limit.offset_ns == 100 and latencies(at_limit) == [0, 100, 200, 899_900]

  report = compare(upstream, downstream, decimal_id, stray_limit_ns: each(99, 0))
  expect report.strays == [stray(1, 1, 0, 0)]
  expect report.offset_ns == 200 and latencies(report) == [0, 100, 899_800]
}

test "a channel that has only strays has no figures" {
  upstream = numbered([1000, 2000, 3000]) + [seen(2, 20_000_000, "1")]
  downstream = numbered([1500, 2600, 3550]) + [seen(2, 4500, "1")]
  report = compare(upstream, downstream, decimal_id, stray_limit_ns: 1000)
  expect report.strays == [stray(2, 1, 3, 3)]
  expect report.offset_ns == 500 and latencies(report) == [0, 100, 50]
  expect report.channels.keys() == [1] and report.channels[1].sorted_ns == [0, 50, 100]
  expect not summarize(report).contains("channel 2")
}

test "no other copy of a stray's key is paired in its place" {
  upstream = numbered([1000, 2000, 3000, 20_000_000])
  downstream = numbered([1500, 2600, 3550, 4500]) + [seen(1, 20_000_500, "4")]
  report = compare(upstream, downstream, decimal_id, stray_limit_ns: 1000)
  expect report.strays == [stray(1, 4, 3, 3)]
  expect report.offset_ns == 500 and latencies(report) == [0, 100, 50]
  expect summarize(report).lines()[2..]
    == ["warning: downstream saw 1 key more than once", "warning: set aside 1 stray pair"]

  unpaired = compare(upstream, downstream, decimal_id, :leave_unpaired, 1000)
  expect unpaired.strays.is_empty()
  expect unpaired.offset_ns == 500 and latencies(unpaired) == [0, 100, 50]
  expect summarize(unpaired).lines()[2..]
    == ["warning: downstream saw 1 key more than once", "warning: left 1 repeated key unpaired"]
}

test "a stray can't make another pair's latency overflow" {
  upstream = numbered([100, Int.max_value(), 300])
  downstream = numbered([5100, 200, 5300])
  expect compare(upstream, downstream, decimal_id) fails TimesTooFarApart {
    upstream: 1,
    downstream: 1,
  }

  report = compare(upstream, downstream, decimal_id, stray_limit_ns: 1000)
  expect report.strays == [stray(1, 2, 1, 1)]
  expect report.offset_ns == 5000 and latencies(report) == [0, 0]
}

test "a candidate whose own difference overflows is refused, with a limit or without" {
  upstream = numbered([100, Int.max_value(), 300])
  downstream = numbered([5100, -200, 5300])
  expect compare(
    upstream,
    downstream,
    decimal_id,
    stray_limit_ns: each(none, some(1000)),
  ) fails TimesTooFarApart { upstream: 1, downstream: 1 }
}

test "a slow pair whose latency overflows is refused, and a stray isn't blamed" {
  upstream = numbered([0, 0, 0, 0])
  downstream = numbered([Int.min_value(), -1, -1, Int.max_value()])
  expect compare(upstream, downstream, decimal_id, stray_limit_ns: 1000) fails TimesTooFarApart {
    upstream: 3,
    downstream: 3,
  }
}

test "of two middle differences, the lower is the typical one" {
  upstream = numbered([10_000, 10_000])
  downstream = numbered([0, 5000])
  report = compare(upstream, downstream, decimal_id, stray_limit_ns: each(10, Int.max_value()))
  expect report.strays.is_empty()
  expect report.offset_ns == -10_000 and latencies(report) == [0, 5000]
}

test "with no candidates there's no offset and no stray" {
  report = compare(numbered([5]), [], decimal_id, stray_limit_ns: 1000)
  expect report.offset_ns is none and report.strays.is_empty()
  expect summarize(report) == """
    clock offset: unknown, since no messages were paired
    downstream missed 1 message on channel 1
    """
}
