// Compares drift correction with a slow, plain reading of its rules, which tries every slope. All
// its arithmetic is in i128, so it also says just which captures are refused.
import feedlatency { Delay, DriftCorrection, Message, Report, StrayLimit, Stretch, compare }
import ./helpers { decimal_id, second }

// The difference has its channel's delay taken off.
data Candidate { id: Size, time: i128, difference: i128 }

// The report's figures, before they have to fit in an Int.
data Fitted {
  earliest: i128,
  count: Size,
  offset: i128,
  drift: Int,
  jumps: Bool,
  is_at_limit: Bool,
}

data Expected { strays: List<Size>, latencies: Map<Size, i128>, stretches: List<Fitted> }

fn start_of(time: i128, length: Int) -> i128 { time - time.floor_mod(length) }

fn starts_of(candidates: [Candidate], length: Int) -> List<i128> {
  var starts = candidates.map(candidate => start_of(candidate.time, length)).sorted()
  starts.dedup()
  starts
}

fn those_from(start: i128, length: Int, candidates: [Candidate]) -> List<Candidate> {
  candidates.filter(candidate => start <= candidate.time < start + length)
}

fn median(candidates: [Candidate]) -> i128? {
  all = candidates.map(candidate => candidate.difference)
  all.filter(value => 2 * all.count(other => other <= value) >= all.size).min()
}

// Judges the stretches in order of time, since each looks back at the last one that has pairs.
fn strays_among(all: [Candidate], length: Int, stray_limit: StrayLimit?) -> List<Size> {
  allowed = stray_limit else return []
  var strays = List<Size>(), previous_pairs = List<Candidate>()
  for start in starts_of(all, length) {
    own = those_from(start, length, all)
    typical = [
      median(own),
      median(those_from(start + length, length, all)),
      previous_pairs.map(pair => pair.difference).min(),
    ]
      .filter_map(value => value)
      .sorted()[0]

    for candidate in own {
      if typical - candidate.difference > allowed { strays.push(candidate.id) }
    }

    pairs = own.filter(candidate => not strays.has(candidate.id))
    if not pairs.is_empty() { previous_pairs = pairs }
  }

  strays.sorted()
}

// The height of the highest line of this slope that passes above no pair, at the earliest pair's
// time plus that at the latest's, in billionths of a nanosecond. That's twice its height halfway.
fn height(slope: Int, pairs: [Candidate]) -> i128 {
  times = pairs.map(pair => pair.time).sorted()
  at_zero = pairs.map(pair => pair.difference * second - pair.time * slope).sorted()[0]
  (at_zero + times[0] * slope) + (at_zero + times[times.size - 1] * slope)
}

fn drift_of(pairs: [Candidate], limit_ppb: Int) -> Int {
  List
    .filled_by(2 * limit_ppb + 1, at => at - limit_ppb)
    .sorted_by(slope => (-height(slope, pairs), slope.abs()))[0]
}

fn model(
  candidates: [Candidate],
  correction: DriftCorrection,
  stray_limit: StrayLimit?,
) -> Expected {
  length = correction.stretch_ns
  strays = strays_among(candidates, length, stray_limit)
  pairs = candidates.filter(candidate => not strays.has(candidate.id))
  starts = starts_of(pairs, length)

  var latencies = Map<Size, i128>(), stretches = List<Fitted>()
  for at, start in starts {
    own = those_from(start, length, pairs)
    earliest = own.map(pair => pair.time).sorted()[0]
    drift = drift_of(own, correction.limit_ppb)
    slid = own.map(pair => pair.difference - ((pair.time - earliest) * drift).floor_div(second))
    offset = slid.sorted()[0]
    for i, pair in own { latencies[pair.id] = slid[i] - offset }

    jumps = at > 0
      and (offset - stretches[at - 1].offset).abs() * second
        > (start + length - starts[at - 1]) * correction.limit_ppb
    is_at_limit = drift != 0 and [-correction.limit_ppb, correction.limit_ppb].has(drift)
    stretches.push(Fitted { earliest, count: own.size, offset, drift, jumps, is_at_limit })
  }

  Expected { strays, latencies, stretches }
}

fn fits(value: i128) -> Bool { Int.of(value) is not none }

// Each message has an upstream time and a downstream time. They take turns on two channels, and
// downstream has them in the opposite order.
fn expect_agreement(
  times: [(Int, Int)],
  correction: DriftCorrection,
  stray_limit: StrayLimit?,
  delays: [Delay; 2],
) {
  ids = List.filled_by(times.size, id => "{id}")
  upstream = List.filled_by(ids.size, id => Message {
    channel: id % 2,
    time_ns: times[id].0,
    bytes: ids[id],
  })

  downstream =
    List.filled_by(ids.size, id => Message { ..upstream[id], time_ns: times[id].1 }).reversed()
  differences = times.map(((sent, received)) => i128(received) - sent)
  candidates = List.filled_by(ids.size, id => Candidate {
    id,
    time: times[id].0,
    difference: differences[id] - delays[id % 2],
  })

  expected = model(candidates, correction, stray_limit)
  all_fit = differences.all(fits)
    and expected.stretches.all(stretch => fits(stretch.offset))
    and expected.latencies.all((_, latency) => fits(latency))

  report = compare(
    upstream,
    downstream,
    decimal_id,
    :pair_earliest,
    stray_limit,
    correction,
    Map.of_pairs([(0, delays[0]), (1, delays[1])]),
  ) catch refused {
    expect not all_fit
    expect refused.downstream == ids.size - 1 - refused.upstream
    expect differences[refused.upstream].abs() > 146 * 31_557_600 * second
    return
  }

  expect all_fit
  expect report.strays.map(stray => stray.upstream) == expected.strays
  expect report.pairs.map(pair => pair.upstream) == expected.latencies.keys().sorted()
  expect report.pairs.all(pair => pair.latency_ns == expected.latencies[pair.upstream])
  expect report.stretches.map(fitted) == expected.stretches
  expect report.offset_ns == report.stretches.first()?.offset_ns
  for channel, latencies in report.channels {
    expect latencies.sorted_ns
      == report.pairs
        .filter(pair => pair.upstream % 2 == channel)
        .map(pair => pair.latency_ns)
        .sorted()
  }
}

fn fitted(stretch: Stretch) -> Fitted {
  Fitted {
    earliest: stretch.earliest_ns,
    count: stretch.pair_count,
    offset: stretch.offset_ns,
    drift: stretch.drift_ppb,
    jumps: stretch.jumps,
    is_at_limit: stretch.is_at_limit,
  }
}

type Small = Int where -12 <= it <= 12
type Few = Int where 0 <= it <= 12
type Nudge = Int where -1 <= it <= 1

// A time is on a quarter of a second or next to one, so that ties and edges are common.
data Near { quarters: Small, nudge: Nudge }

fn Near.time_ns(self) -> Int { @quarters * second / 4 + @nudge }

test "drift correction agrees with a plain model" (
  points: List<(Near, Small)>,
  limit_ppb: Few,
  stray_limit: Few?,
  delays: [Few; 2],
) {
  expect_agreement(
    points.map(((sent, difference)) => (sent.time_ns(), sent.time_ns() + difference)),
    DriftCorrection { stretch_ns: each(1, second / 2, second, 3 * second), limit_ppb },
    stray_limit,
    if each(false, true) { [delays[0], delays[1]] } else { [0, 0] },
  )
}

table Era | time_ns: Int {
  first   | Int.min_value()
  early   | -(1 << 62)
  present | 0
  late    | 1 << 62
  last    | Int.max_value()
}

// A time that would be past an end of Int is at that end.
fn time_in(era: Era, near: Near) -> Int { era.time_ns.saturating_add(near.time_ns()) }

test "the model agrees on what's refused, and on the answers near the ends of Int" (
  sent_era: Era,
  points: List<(Near, Era, Small)>,
  limit_ppb: Few,
  stray_limit: StrayLimit?,
  delays: [Delay; 2],
) {
  expect_agreement(
    points.map(((sent, era, difference)) => {
      (time_in(sent_era, sent), time_in(era, sent).saturating_add(difference))
    }),
    DriftCorrection { stretch_ns: each(1, second, 86_400 * second), limit_ppb },
    stray_limit,
    if each(false, true) { delays } else { [0, 0] },
  )
}
