import feedlatency { DriftCorrection, Message, compare, summarize }
import ./helpers { decimal_id, feed_of, seen }

fn summary_of(upstream: [Message], downstream: [Message]) -> Text {
  summarize(compare(upstream, downstream, decimal_id))
}

test "each figure is the percentile that it's labeled as" {
  ids = List.filled_by(2000, id => "{id}")
  upstream = List.filled_by(2000, at => seen(7, 0, ids[at]))
  downstream = List.filled_by(2000, at => seen(7, at - 50, ids[at]))
  expect summary_of(upstream, downstream) == """
    clock offset: -50 ns
    channel 7: 2,000 pairs, min 0, p50 999, p90 1799, p99 1979, p99.9 1997, max 1999 ns
    """
}

test "channels are in order, and losses and warnings name the right side" {
  upstream = [
    seen(9, 0, "1"),
    seen(2, 0, "1"),
    seen(9, 0, "2"),
    seen(9, 0, "3"),
    seen(5, 0, "1"),
    seen(2, 0, "beat"),
  ]
  downstream = [seen(9, 10, "1"), seen(2, 14, "1"), seen(2, 15, "1"), seen(2, 16, "2")]
  expect summary_of(upstream, downstream) == """
    clock offset: 10 ns
    channel 2: 1 pair, min 4, p50 4, p90 4, p99 4, p99.9 4, max 4 ns
    channel 9: 1 pair, min 0, p50 0, p90 0, p99 0, p99.9 0, max 0 ns
    upstream missed 1 message on channel 2
    downstream missed 1 message on channel 5
    downstream missed 2 messages on channel 9
    warning: upstream saw 1 message with no id
    warning: downstream saw 1 key more than once
    """
}

test "channels are in order of number, even a negative one, and have no commas" {
  expect summarize(feed_of([0, 0, 0], [5000, 5010, 5020], [31_001, 9, -5]).report()) == """
    clock offset: 5000 ns
    channel -5: 1 pair, min 20, p50 20, p90 20, p99 20, p99.9 20, max 20 ns
    channel 9: 1 pair, min 10, p50 10, p90 10, p99 10, p99.9 10, max 10 ns
    channel 31001: 1 pair, min 0, p50 0, p90 0, p99 0, p99.9 0, max 0 ns
    """
}

test "with no pairs, no offset is made up" {
  expect summary_of([], []) == "clock offset: unknown, since no messages were paired"
}

test "each side's warnings have its own counts, of keys and not of copies" {
  upstream = [seen(1, 0, "1"), seen(1, 0, "1"), seen(1, 0, "1"), seen(2, 0, "1"), seen(2, 0, "1")]
  downstream = [seen(9, 0, "1"), seen(3, 0, "1"), seen(3, 0, "2"), seen(3, 0, "a"), seen(4, 0, "b")]
  expect summary_of(upstream, downstream) == """
    clock offset: unknown, since no messages were paired
    upstream missed 2 messages on channel 3
    upstream missed 1 message on channel 9
    downstream missed 1 message on channel 1
    downstream missed 1 message on channel 2
    warning: upstream saw 2 keys more than once
    warning: downstream saw 2 messages with no id
    """
}

test "an offset of zero is a known one" {
  expect summary_of([seen(1, 5, "1")], [seen(1, 5, "1")]).lines()[0] == "clock offset: 0 ns"
}

test "the strays are counted last, after every other warning" {
  ids = List.filled_by(3000, id => "{id}")
  upstream = List.filled_by(3000, at => seen(7, 0, ids[at]))
  downstream = List.filled_by(3000, at => seen(7, if at < 1200 { 0 } else { 500 }, ids[at]))
  report = compare(upstream, downstream + [seen(7, 0, "beat")], decimal_id, stray_limit_ns: 100)

  expect summarize(report) == """
    clock offset: 500 ns
    channel 7: 1,800 pairs, min 0, p50 0, p90 0, p99 0, p99.9 0, max 0 ns
    warning: downstream saw 1 message with no id
    warning: set aside 1,200 stray pairs
    """
}

test "the drifts run from lowest to highest, and jumps are counted after the other warnings" {
  times = [0, 500_000_000, 1_000_000_000, 1_500_000_000, 2_000_000_000]
  differences = [0, 5061, 900_000, 899_980, 0]
  ids = ["1", "2", "3", "4", "5"]
  report = compare(
    List.filled_by(5, at => seen(7, times[at], ids[at])),
    List.filled_by(5, at => seen(7, times[at] + differences[at], ids[at])) + [seen(7, 0, "beat")],
    decimal_id,
    drift_correction: DriftCorrection { stretch_ns: 1_000_000_000, limit_ppb: 20_000 },
  )

  expect summarize(report) == """
    clock offset: 0 ns
    clock drift: -40 to 10122 ppb, over 3 stretches
    channel 7: 5 pairs, min 0, p50 0, p90 0, p99 0, p99.9 0, max 0 ns
    warning: downstream saw 1 message with no id
    warning: 2 jumps in the offset
    """
}

// A capture of channel 1, whose times are 0, 10, 20 and so on.
fn capture_of(ids: [Str]) -> List<Message> {
  List.filled_by(ids.size, at => seen(1, 10 * at, ids[at]))
}

test "repeated keys that are left unpaired are counted, but not one that was missed" {
  upstream = capture_of(["1", "1", "2", "3", "3", "4", "4", "5"])
  downstream = capture_of(["1", "1", "2", "2", "4", "5"])
  report = compare(upstream, downstream, decimal_id, :leave_unpaired)
  expect report.left_unpaired_count == 3
  expect summarize(report) == """
    clock offset: -20 ns
    channel 1: 1 pair, min 0, p50 0, p90 0, p99 0, p99.9 0, max 0 ns
    downstream missed 1 message on channel 1
    warning: upstream saw 3 keys more than once
    warning: downstream saw 2 keys more than once
    warning: left 3 repeated keys unpaired
    """

  by_default = compare(upstream, downstream, decimal_id)
  expect by_default.left_unpaired_count == 0
  expect summarize(by_default) == """
    clock offset: -20 ns
    channel 1: 4 pairs, min 0, p50 10, p90 20, p99 20, p99.9 20, max 20 ns
    downstream missed 1 message on channel 1
    warning: upstream saw 3 keys more than once
    warning: downstream saw 2 keys more than once
    """
}

test "leaving a feed's whole tail unpaired brings a warning" {
  ids = List.filled_by(24_000, id => "{id}")
  upstream = List.filled_by(24_000, at => seen(7, 0, ids[at]))
  downstream =
    List.filled_by(24_000, at => seen(7, if at % 20 == 0 { 20_000_000 } else { 0 }, ids[at]))
  with_copies = downstream + downstream.filter(message => message.time_ns > 0)
  expect compare(upstream, with_copies, decimal_id).channels[7].percentile_ns(99) == 20_000_000

  report = compare(upstream, with_copies, decimal_id, :leave_unpaired)
  expect summarize(report) == """
    clock offset: 0 ns
    channel 7: 22,800 pairs, min 0, p50 0, p90 0, p99 0, p99.9 0, max 0 ns
    warning: downstream saw 1,200 keys more than once
    warning: left 1,200 repeated keys unpaired
    """
}

test "the warnings are about each side, then keys left unpaired, drift, jumps and strays" {
  times = [0, 100, 500_000_000, 1_000_000_000, 1_000_000_000]
  differences = [0, -900_000, 10_000, 900_000, 900_000]
  ids = ["1", "2", "3", "4", "5"]
  report = compare(
    List.filled_by(5, at => seen(7, times[at], ids[at])) + [seen(7, 0, "5")],
    List.filled_by(5, at => seen(7, times[at] + differences[at], ids[at])) + [seen(7, 0, "beat")],
    decimal_id,
    :leave_unpaired,
    100_000,
    DriftCorrection { stretch_ns: 1_000_000_000, limit_ppb: 20_000 },
  )

  expect summarize(report).lines()[3..] == [
    "warning: upstream saw 1 key more than once",
    "warning: downstream saw 1 message with no id",
    "warning: left 1 repeated key unpaired",
    "warning: drift is at its limit in 1 stretch",
    "warning: 1 jump in the offset",
    "warning: set aside 1 stray pair",
  ]
}
