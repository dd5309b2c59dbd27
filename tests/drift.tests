// What a caller sees with drift correction.
import feedlatency {
  Channel, Drift, DriftCorrection, DriftLimit, Report, Stretch, StretchLength, TimesTooFarApart,
  compare, summarize,
}
import ./helpers { decimal_id, feed_of, latencies, ms, second, seen, stray_ids }

fn correcting(
  stretch_ns: StretchLength = second,
  limit_ppb: DriftLimit = 20_000,
) -> DriftCorrection {
  DriftCorrection { stretch_ns, limit_ppb }
}

fn at_limit(report: Report<Int>) -> List<Bool> {
  report.stretches.map(stretch => stretch.is_at_limit)
}

fn stretch(
  earliest_ns: Int,
  pair_count: Size,
  offset_ns: Int,
  drift_ppb: Drift,
  jumps: Bool = false,
  is_at_limit: Bool = false,
) -> Stretch {
  Stretch { earliest_ns, pair_count, offset_ns, drift_ppb, jumps, is_at_limit }
}

const five_seconds: List<Int> = [0, second, 2 * second, 3 * second, 4 * second]
const drifting: List<Int> = [5000, 15_300, 25_000, 35_050, 45_000]

test "a steady drift is taken out of the latencies" {
  report = feed_of(five_seconds, drifting).report(correcting(10 * second))
  expect latencies(report) == [0, 300, 0, 50, 0]
  expect report.offset_ns == 5000 and report.stretches == [stretch(0, 5, 5000, 10_000)]
  expect summarize(report) == """
    clock offset: 5000 ns
    clock drift: 10000 ppb, over 1 stretch
    channel 1: 5 pairs, min 0, p50 0, p90 300, p99 300, p99.9 300, max 300 ns
    """
}

test "channels share one drift, and the order of a capture doesn't matter" {
  feed = feed_of(five_seconds, drifting, [1, each(1, 2), 1, 1, 1])
  var upstream = feed.upstream(), downstream = feed.downstream()
  if each(false, true) { upstream.reverse() }
  if each(false, true) { downstream.reverse() }

  report = compare(upstream, downstream, decimal_id, drift_correction: correcting(10 * second))
  expect report.pairs.sorted_by(pair => pair.key.id).map(pair => pair.latency_ns)
    == [0, 300, 0, 50, 0]
}

test "drift beyond the limit stays in the latencies" {
  report = feed_of(five_seconds, drifting).report(correcting(10 * second, 4000))
  expect report.stretches == [stretch(0, 5, 5000, 4000, is_at_limit: true)]
  expect latencies(report) == [0, 6300, 12_000, 18_050, 24_000]

  plain = feed_of(five_seconds, drifting).report()
  expect latencies(plain) == [0, 10_300, 20_000, 30_050, 40_000] and plain.stretches.is_empty()
  expect feed_of(five_seconds, drifting).report(correcting(10 * second, 0)).pairs == plain.pairs
}

test "of the slopes that tie, the one nearest 0 is the drift" {
  level = feed_of([0, second, 2 * second], [500, 100, 900]).report(correcting(10 * second))
  expect level.stretches == [stretch(0, 3, 100, 0)] and latencies(level) == [400, 0, 800]

  rising = feed_of([0, second, 2 * second], [0, 100, 900]).report(correcting(10 * second))
  expect rising.stretches == [stretch(0, 3, 0, 100)] and latencies(rising) == [0, 0, 700]
}

test "a slide is rounded toward minus infinity" {
  report = feed_of([0, 500 * ms, second], [0, 10, -3]).report(correcting(10 * second))
  expect report.stretches == [stretch(0, 3, 0, -3)] and latencies(report) == [0, 12, 0]
}

const around_zero: List<Int> = [-1, 0, second - 1, 3 * second]

test "an offset jumps if it moves by more than the clocks could have drifted" {
  last = each(6100, 6101)
  report = feed_of(around_zero, [100, 2100, 2100, last]).report(correcting(second, 1000))
  expect report.offset_ns == 100 and latencies(report) == [0, 0, 0, 0]
  expect report.stretches == [
    stretch(-1, 1, 100, 0),
    stretch(0, 2, 2100, 0),
    stretch(3 * second, 1, last, 0, jumps: last == 6101),
  ]

  warnings: List<Str> = if last == 6101 { ["warning: 1 jump in the offset"] } else { [] }
  expect summarize(report).lines()[3..] == warnings
}

test "drift makes no strays of sound pairs, and a stray has no part in its stretch" {
  times = List.filled_by(12, at => at / 3 * second + at % 3 * 400 * ms)
  var differences = times.map(time_ns => time_ns / 100_000)
  differences[4] = -20_000_000
  report = feed_of(times, differences).report(correcting(), stray_limit_ns: 5000)
  expect stray_ids(report) == [5] and latencies(report) == List.filled(11, 0)
  expect report.stretches == [
    stretch(0, 3, 0, 10_000),
    stretch(second, 2, 10_000, 10_000),
    stretch(2 * second, 3, 20_000, 10_000),
    stretch(3 * second, 3, 30_000, 10_000),
  ]

  expect stray_ids(feed_of(times, differences).report(none, 5000)) == [1, 2, 3, 4, 5]
}

const burst_times: List<Int> = [1000 * ms, 1200 * ms, 1400 * ms, 1600 * ms, 1900 * ms]
const burst: List<Int> = [0, 0, 0, 50_000, 60_000, 70_000, 0]

test "a burst of slow pairs makes no strays after a calm stretch, whether they touch or not" {
  calm_ns = each(0, -second)
  report = feed_of([calm_ns, calm_ns + 500 * ms] + burst_times, burst)
    .report(correcting(), stray_limit_ns: 1000)
  expect report.strays.is_empty() and latencies(report) == burst
  expect report.stretches == [stretch(calm_ns, 2, 0, 0), stretch(second, 5, 0, 0)]
}

test "a burst that begins a capture, and that no stretch touches, is judged by its own median" {
  report =
    feed_of([3000 * ms, 3500 * ms] + burst_times, burst).report(correcting(), stray_limit_ns: 1000)
  expect stray_ids(report) == [3, 7] and latencies(report) == [0, 0, 0, 6000, 12_000]
  expect report.stretches
    == [stretch(1200 * ms, 3, 50_000, 20_000, is_at_limit: true), stretch(3 * second, 2, 0, 0)]
}

test "a lower drift limit makes a jump of that burst" {
  report =
    feed_of([3000 * ms, 3500 * ms] + burst_times, burst).report(correcting(second, 10_000), 1000)
  expect summarize(report) == """
    clock offset: 50000 ns
    clock drift: 0 to 10000 ppb, over 2 stretches
    channel 1: 5 pairs, min 0, p50 0, p90 16000, p99 16000, p99.9 16000, max 16000 ns
    warning: drift is at its limit in 1 stretch
    warning: 1 jump in the offset
    warning: set aside 2 stray pairs
    """
}

const up_to_50_ppm = DriftCorrection { stretch_ns: second, limit_ppb: 50_000 }

test "a burst that fills most of thirty stretches keeps its latencies, and makes no strays" {
  report = feed_of(
    List.filled_by(120_000, n => n * ms),
    List.filled_by(120_000, n => if 20_000 <= n < 50_000 and n % 10 >= 3 {
      5_005_000
    } else {
      5000
    }),
  ).report(up_to_50_ppm, 150_000)

  expect summarize(report) == """
    clock offset: 5000 ns
    clock drift: 0 ppb, over 120 stretches
    channel 1: 120,000 pairs, min 0, p50 0, p90 5000000, p99 5000000, p99.9 5000000, max 5000000 ns
    """
}

// Three calm messages, and a minute later one with this difference and two that are 1 ms slow.
fn late_burst(fourth: Int, first_channel: Channel = 1) -> Report<Int> {
  feed_of(
    [0, ms, 2 * ms, 60_000 * ms, 60_001 * ms, 60_002 * ms],
    [5000, 5000, 5000, fourth, 1_005_000, 1_005_000],
    [first_channel, 1, 1, 1, 1, 1],
  ).report(up_to_50_ppm, 150_000, [(2, 1)])
}

test "a burst after a quiet time keeps its latencies, and makes no strays" {
  report = late_burst(5000)
  expect report.strays.is_empty() and latencies(report) == [0, 0, 0, 0, 999_950, 999_900]
  expect summarize(report) == """
    clock offset: 5000 ns
    clock drift: 0 to 50000 ppb, over 2 stretches
    channel 1: 6 pairs, min 0, p50 0, p90 999950, p99 999950, p99.9 999950, max 999950 ns
    warning: drift is at its limit in 1 stretch
    """
}

test "a stray is more than the limit below the previous stretch's smallest net difference" {
  kept = late_burst(-145_000)
  expect kept.strays.is_empty() and latencies(kept) == [0, 0, 0, 0, 1_149_950, 1_149_900]

  set_aside = late_burst(-145_001)
  expect stray_ids(set_aside) == [4] and latencies(set_aside) == [0, 0, 0, 0, 0]

  delayed = late_burst(-145_001, first_channel: 2)
  expect delayed.strays.is_empty() and delayed.pairs.size == 6
}

test "a stray doesn't hide those of the next stretch" {
  report = feed_of(
    List.filled_by(12, at => at / 4 * second + at % 4 * 300 * ms),
    List.filled_by(12, at => if at % 4 == 1 { -19_995_000 } else { 5000 }),
  ).report(up_to_50_ppm, 150_000)

  expect stray_ids(report) == [2, 6, 10] and latencies(report) == List.filled(9, 0)
}

test "a key that's left unpaired has no say in the next stretch's strays" {
  feed = feed_of([0, 0, second, second, second], [5000, -995_000, -995_000, 5000, 5000])
  downstream = feed.downstream() + [seen(1, -995_000, "2")]
  paired = compare(
    feed.upstream(),
    downstream,
    decimal_id,
    stray_limit_ns: 150_000,
    drift_correction: up_to_50_ppm,
  )

  expect paired.strays.is_empty() and latencies(paired) == [1_000_000, 0, 0, 1_000_000, 1_000_000]

  report = compare(feed.upstream(), downstream, decimal_id, :leave_unpaired, 150_000, up_to_50_ppm)
  expect stray_ids(report) == [3]
  expect summarize(report) == """
    clock offset: 5000 ns
    clock drift: 0 ppb, over 2 stretches
    channel 1: 3 pairs, min 0, p50 0, p90 0, p99 0, p99.9 0, max 0 ns
    warning: downstream saw 1 key more than once
    warning: left 1 repeated key unpaired
    warning: set aside 1 stray pair
    """
}

test "a stretch is marked if its drift equals the limit, up or down, unless that's 0" {
  sign = each(1, -1)
  (limit_ppb, drift_ppb, is_at_limit) =
    each((10_000, 10_000, true), (10_001, 10_000, false), (0, 0, false))
  report = feed_of([0, 500 * ms], [5000, 5000 + sign * 5000]).report(correcting(second, limit_ppb))
  expect report.stretches[0].drift_ppb == sign * drift_ppb and at_limit(report) == [is_at_limit]

  warnings: List<Str> = if is_at_limit {
    ["warning: drift is at its limit in 1 stretch"]
  } else {
    []
  }

  expect summarize(report).lines()[3..] == warnings
}

test "resends that spoil a stretch bring a warning" {
  report = feed_of(
    [0, ms, 2 * ms, 999 * ms, 1001 * ms],
    [5000, 5000, 5000, -19_995_000, -19_995_000],
  ).report(up_to_50_ppm, 100_000)

  expect at_limit(report) == [true, false]
  expect summarize(report) == """
    clock offset: -19945050 ns
    clock drift: -50000 to 0 ppb, over 2 stretches
    channel 1: 5 pairs, min 0, p50 19950050, p90 19950150, p99 19950150, p99.9 19950150, max 19950150 ns
    warning: drift is at its limit in 1 stretch
    """
}

test "a clock step halfway through the last stretch brings a warning" {
  report = feed_of(
    List.filled_by(2000, n => n * ms),
    List.filled_by(2000, n => if n < 1500 { 5000 } else { 1_005_000 }),
  ).report(up_to_50_ppm)

  expect report.channels[1].percentile_ns(90) == 989_950 and at_limit(report) == [false, true]
  expect summarize(report).lines()[3..] == ["warning: drift is at its limit in 1 stretch"]
}

test "a slow channel that tilts every stretch brings a warning" {
  var times = List<Int>(), channels = List<Channel>()
  for start in 0..60 {
    times.push(start * second)
    channels.push(2)
    times.append(List.filled_by(4000, n => start * second + 600 * ms + n * 100_000))
    channels.grow_by(4000, 1)
  }

  differences = channels.map(channel => if channel == 2 { 105_000 } else { 5000 })
  report = feed_of(times, differences, channels).report(up_to_50_ppm)
  expect report.stretches.all(stretch => stretch.drift_ppb == -50_000 and stretch.is_at_limit)
  expect report.channels[1].percentile_ns(50) == 9995
    and report.channels[2].percentile_ns(50) == 70_000
  expect summarize(report).lines()[4..] == ["warning: drift is at its limit in 60 stretches"]
}

test "the count of stretches at their limit has commas" {
  times = List.filled_by(7200, n => n * 500 * ms)
  report = feed_of(times, times.map(time_ns => time_ns / 50_000)).report(correcting())
  expect summarize(report).lines()[3..] == ["warning: drift is at its limit in 3,600 stretches"]
}

test "a minute of feed that drifts by 10 ppm" {
  report = feed_of(
    List.filled_by(300_000, n => 1_799_000_000 * second + 200_000 * n),
    List.filled_by(300_000, n => 5000 + 2 * n + 100 * (n % 10)),
  ).report(correcting())

  expect summarize(report) == """
    clock offset: 5000 ns
    clock drift: 10000 ppb, over 60 stretches
    channel 1: 300,000 pairs, min 0, p50 400, p90 800, p99 900, p99.9 900, max 900 ns
    """
}

test "the first and last times that an Int holds each have a stretch" {
  ends = [Int.min_value(), Int.max_value()]
  report = feed_of(ends, [0, 0]).report(correcting(each(86_400 * second, 1)), each(none, some(0)))
  expect report.stretches == [stretch(ends[0], 1, 0, 0), stretch(ends[1], 1, 0, 0)]
}

test "differences that are too far apart for one stretch can be in two" {
  differences = [-5_000_000_000_000_000_000, 5_000_000_000_000_000_000]
  expect feed_of([0, 0], differences)
    .report(each(none, some(correcting()))) fails TimesTooFarApart { upstream: 1, downstream: 1 }

  report = feed_of([0, second], differences).report(correcting())
  expect latencies(report) == [0, 0]
  expect report.stretches
    == [stretch(0, 1, differences[0], 0), stretch(second, 1, differences[1], 0, jumps: true)]
}

test "a candidate whose own difference overflows is refused, with a stray limit or without" {
  expect compare(
    [seen(1, Int.max_value(), "1")],
    [seen(1, -200, "1")],
    decimal_id,
    stray_limit_ns: each(none, some(1000)),
    drift_correction: correcting(),
  ) fails TimesTooFarApart { upstream: 0, downstream: 0 }
}

test "with no candidates there's no offset and no stretch" {
  report = feed_of([], []).report(correcting(), stray_limit_ns: each(none, some(1000)))
  expect report.offset_ns is none and report.stretches.is_empty()
  expect summarize(report) == "clock offset: unknown, since no messages were paired"
}

// README.md gives these three as limits of the method.
test "a steady rise of up to twice the drift limit makes no jump" {
  rise = each(2000, 2001)
  report = feed_of(List.filled_by(60, n => n * second), List.filled_by(60, n => n * rise))
    .report(correcting(second, 1000))
  expect latencies(report) == List.filled(60, 0)
  expect report.stretches.count(stretch => stretch.jumps) == if rise == 2000 { 0 } else { 59 }
}

test "a step partway through a stretch stays in its latencies, and the next one jumps" {
  report = feed_of([0, 600 * ms, 900 * ms, second], [0, 0, 500_000, 500_000]).report(correcting())
  expect latencies(report) == [0, 0, 500_000, 0]
  expect report.stretches == [stretch(0, 3, 0, 0), stretch(second, 1, 500_000, 0, jumps: true)]
}

test "an upstream timestamp that was left at 0 gets a stretch of its own" {
  base = 1_799_000_000 * second
  report = feed_of([base, 0, base + ms], [5000, base + 5000, 5000])
    .report(correcting(), stray_limit_ns: 1000)
  expect report.offset_ns == base + 5000
    and report.strays.is_empty()
    and latencies(report) == [0, 0, 0]
  expect report.stretches == [stretch(0, 1, base + 5000, 0), stretch(base, 2, 5000, 0, jumps: true)]
}
