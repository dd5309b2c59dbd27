// What a caller sees with a table of delays.
import feedlatency {
  Channel, Delay, DriftCorrection, Stretch, TimesTooFarApart, compare, summarize,
}
import ./helpers { Feed, decimal_id, feed_of, latencies, second, seen, stray_ids }

const least = Int.min_value()
const most = Int.max_value()
const level = DriftCorrection { stretch_ns: second, limit_ppb: 0 }
const drifting = DriftCorrection { stretch_ns: 10 * second, limit_ppb: 20_000 }

// Each message is a channel and a time difference. They're sent at even gaps from time 0.
fn spaced(messages: [(Channel, Int)], gap_ns: Int = 1000) -> Feed {
  feed_of(
    List.filled_by(messages.size, at => at * gap_ns),
    messages.map(((_, difference)) => difference),
    messages.map(((channel, _)) => channel),
  )
}

const feed: List<(Channel, Int)> = [(1, 5000), (1, 5120), (2, 5800), (2, 5900), (2, 6750)]

test "a delay comes off its own channel's pairs and percentiles" {
  report = spaced(feed).report(delays: [(2, 750)])
  expect report.offset_ns == 5000 and latencies(report) == [0, 120, 50, 150, 1000]
  expect report.channels[1].sorted_ns == [0, 120]
  expect report.channels[2].sorted_ns == [50, 150, 1000]
  expect report.delays_ns.keys() == [2] and report.delays_ns[2] == 750
  expect summarize(report) == """
    clock offset: 5000 ns
    channel 1: 2 pairs, min 0, p50 0, p90 120, p99 120, p99.9 120, max 120 ns
    channel 2: 3 pairs, min 50, p50 150, p90 1000, p99 1000, p99.9 1000, max 1000 ns (750 ns of delay taken off)
    """
}

test "a delay of 0 does nothing, and nor does one for a channel with no messages" {
  report = spaced(feed).report(delays: [(2, 0), (9, 750)])
  expect latencies(report) == [0, 120, 800, 900, 1750]
  expect summarize(report) == """
    clock offset: 5000 ns
    channel 1: 2 pairs, min 0, p50 0, p90 120, p99 120, p99.9 120, max 120 ns
    channel 2: 3 pairs, min 800, p50 900, p90 1750, p99 1750, p99.9 1750, max 1750 ns
    """

  plain = spaced(feed)
  expect report == compare(plain.upstream(), plain.downstream(), decimal_id)
}

test "a delay can be a whole second" {
  report = spaced(feed + [(3, 1_000_005_040)]).report(delays: [(2, 750), (3, second)])
  expect report.offset_ns == 5000 and latencies(report) == [0, 120, 50, 150, 1000, 40]
  expect summarize(report)
    == summarize(spaced(feed).report(delays: [(2, 750)]))
      + "\nchannel 3: 1 pair, min 40, p50 40, p90 40, p99 40, p99.9 40, max 40 ns (1000000000 ns of delay taken off)"
  expect Delay.of(second + 1) is none and Delay.of(-1) is none
}

test "a delay hides no miss or repeat, and a channel with no pairs gets no line" {
  sound = spaced(feed)
  report = compare(
    sound.upstream() + [seen(4, 5000, "6")],
    sound.downstream() + [seen(2, 9000, "3")],
    decimal_id,
    delays_ns: Map.of_pairs([(2, 750), (4, 300)]),
  )

  expect report.delays_ns.keys() == [2]
  expect summarize(report)
    == summarize(spaced(feed).report(delays: [(2, 750)]))
      + "\ndownstream missed 1 message on channel 4\nwarning: downstream saw 1 key more than once"
}

const far_feed: List<(Channel, Int)> = [
  (1, 5000),
  (1, 5120),
  (2, 2_005_050),
  (2, 2_005_150),
  (2, 2_006_000),
]

test "a delayed channel makes no strays of the others' pairs" {
  correction = each(none, some(level))
  expect stray_ids(spaced(far_feed).report(correction, 100_000)) == [1, 2]

  report = spaced(far_feed).report(correction, 100_000, delays: [(2, 2_000_000)])
  expect report.strays.is_empty()
  expect report.offset_ns == 5000 and latencies(report) == [0, 120, 50, 150, 1000]
}

test "a real stray is still set aside, and a delay doesn't hide one on its own channel" {
  wrong = each((1, -20_000_000), (2, 5000))
  report =
    spaced(far_feed + [wrong]).report(each(none, some(level)), 100_000, delays: [(2, 2_000_000)])
  expect stray_ids(report) == [6]
  expect report.offset_ns == 5000 and latencies(report) == [0, 120, 50, 150, 1000]
}

const drifting_feed: List<(Channel, Int)> = [
  (1, 5000),
  (2, 16_050),
  (1, 25_000),
  (2, 35_800),
  (1, 45_000),
]

test "a delay comes off with drift correction too" {
  report = spaced(drifting_feed, second).report(drifting, delays: [(2, 750)])
  expect report.offset_ns == 5000 and latencies(report) == [0, 300, 0, 50, 0]
  expect summarize(report) == """
    clock offset: 5000 ns
    clock drift: 10000 ppb, over 1 stretch
    channel 1: 3 pairs, min 0, p50 0, p90 0, p99 0, p99.9 0, max 0 ns
    channel 2: 2 pairs, min 50, p50 50, p90 300, p99 300, p99.9 300, max 300 ns (750 ns of delay taken off)
    """
}

test "a delay that's more than a latency lowers the offset, so that none is negative" {
  report = spaced([(1, 5000), (2, 5100)]).report(each(none, some(level)), delays: [(2, 750)])
  expect report.offset_ns == 4350 and latencies(report) == [650, 0]
}

test "a delay on every channel changes the offset and no latency" {
  report = spaced(feed).report(each(none, some(level)), delays: [(1, 750), (2, 750)])
  expect report.offset_ns == 4250 and latencies(report) == [0, 120, 800, 900, 1750]
}

test "a delayed channel that starts late passes for neither drift nor a jump" {
  messages = [(1, 5000), (1, 5000), (2, 55_000), (2, 55_000)]
  whole = spaced(messages, second).report(drifting, delays: [(2, 50_000)])
  expect latencies(whole) == [0, 0, 0, 0]
  expect whole.stretches
    == [Stretch { earliest_ns: 0, pair_count: 4, offset_ns: 5000, drift_ppb: 0 }]

  apart = spaced(messages, second).report(level, delays: [(2, 50_000)])
  expect apart.stretches.map(stretch => (stretch.offset_ns, stretch.jumps))
    == List.filled(4, (5000, false))
}

test "an offset that a delay takes below the smallest Int is refused" {
  correction = each(none, some(level))
  messages = [(1, least + 9), (2, least + 750)]
  expect spaced(messages).report(correction, delays: [(2, 750)]).offset_ns == least
  expect spaced(messages).report(correction, delays: [(2, 751)]) fails TimesTooFarApart {
    upstream: 1,
    downstream: 1,
  }
}

test "a latency has to fit once the delays are off, and not before" {
  correction = each(none, some(level))
  messages = [(1, -750), (2, most)]
  expect latencies(spaced(messages, 0).report(correction, delays: [(2, 750)])) == [0, most]
  expect spaced(messages, 0).report(correction, delays: [(1, 1), (2, 750)]) fails TimesTooFarApart {
    upstream: 1,
    downstream: 1,
  }
}

test "a time difference that overflows is refused, even if its delay would bring it back" {
  expect compare(
    [seen(2, -1, "1")],
    [seen(2, most, "1")],
    decimal_id,
    stray_limit_ns: each(none, some(1000)),
    drift_correction: each(none, some(level)),
    delays_ns: Map.of_pairs([(2, 750)]),
  ) fails TimesTooFarApart { upstream: 0, downstream: 0 }
}

test "a stray is judged exactly, even if its delay takes it below the smallest Int" {
  correction = each(none, some(level))
  messages = [(1, least), (1, least), (2, least)]
  expect stray_ids(spaced(messages).report(correction, 749, delays: [(2, 750)])) == [3]
  expect spaced(messages).report(correction, 750, delays: [(2, 750)]) fails TimesTooFarApart {
    upstream: 2,
    downstream: 2,
  }
}

test "a pair's net difference needn't fit, if its slide brings it back" {
  report = spaced([(1, least + 100), (2, least)], second).report(drifting, delays: [(2, 750)])
  expect report.offset_ns == least + 100 and latencies(report) == [0, 0]
  expect report.stretches[0].drift_ppb == -850
}
