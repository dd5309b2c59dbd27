// Feeds whose figures mislead, though every rule is followed. README.md gives each as a limit.
import feedlatency { DriftCorrection, Message, SequenceField, compare, sequence_number, summarize }
import ./helpers { decimal_id, feed_of, latencies, ms, second, seen }

test "captures that are swapped get no warning, and a stray limit then hides the slow pairs" {
  feed = feed_of(
    List.filled_by(1000, n => n * ms),
    List.filled_by(1000, n => if n % 100 == 0 { 1_005_000 } else { 5000 }),
  )

  expect summarize(compare(feed.downstream(), feed.upstream(), decimal_id)) == """
    clock offset: -1005000 ns
    channel 1: 1,000 pairs, min 0, p50 1000000, p90 1000000, p99 1000000, p99.9 1000000, max 1000000 ns
    """

  limited = compare(feed.downstream(), feed.upstream(), decimal_id, stray_limit_ns: 100_000)
  expect limited.offset_ns == -5000 and limited.strays.size == 10
  expect latencies(limited) == List.filled(990, 0)
}

test "a slow channel looks fast in the stretches that it has to itself" {
  feed = feed_of([0, 0, second, 2 * second], [5000, 45_000, 45_000, 45_000], [1, 2, 2, 2])
  report = feed.report(DriftCorrection { stretch_ns: second, limit_ppb: 50_000 })
  expect latencies(report) == [0, 40_000, 0, 0]
  expect not summarize(report).contains("warning")
}

test "drift under 1 ppb stays in a long stretch" {
  feed = feed_of(List.filled_by(3600, n => n * second), List.filled_by(3600, n => 5000 + n / 2))
  report = feed.report(DriftCorrection { stretch_ns: 3600 * second, limit_ppb: 100 })
  expect summarize(report) == """
    clock offset: 5000 ns
    clock drift: 0 ppb, over 1 stretch
    channel 1: 3,600 pairs, min 0, p50 899, p90 1619, p99 1781, p99.9 1798, max 1799 ns
    """
}

test "a drift limit of 0 turns jitter into jumps" {
  feed = feed_of([0, second, 2 * second], [5000, 5001, 5000])
  strict = feed.report(DriftCorrection { stretch_ns: second, limit_ppb: 0 })
  expect summarize(strict).lines()[3..] == ["warning: 2 jumps in the offset"]
  expect latencies(strict) == [0, 0, 0]

  lenient = feed.report(DriftCorrection { stretch_ns: second, limit_ppb: 1 })
  expect not summarize(lenient).contains("warning")
  expect latencies(lenient) == [0, 0, 0]
}

test "a sequence number that wraps hides losses" {
  numbers = List.filled_by(300, n => u8(n % 256))
  var upstream = List<Message>(), downstream = List<Message>()
  for n in 0..300 {
    upstream.push(seen(1, n * 1000, numbers[n..n + 1]))
    if n != 7 and n != 260 { downstream.push(seen(1, n * 1000 + 5000, numbers[n..n + 1])) }
  }

  fields = Map.of_pairs([(1, SequenceField { offset: 0, width: 1 })])
  report =
    compare(upstream, downstream, (channel, bytes) => sequence_number(fields, channel, bytes))
  expect report.upstream.unmatched.is_empty() and report.downstream.unmatched.is_empty()
  expect summarize(report) == """
    clock offset: 5000 ns
    channel 1: 256 pairs, min 0, p50 0, p90 0, p99 0, p99.9 256000, max 256000 ns
    warning: upstream saw 44 keys more than once
    warning: downstream saw 42 keys more than once
    """
}
