// Compares the package with a slow, plain reading of the spec, on small captures whose keys and
// times often collide.
import feedlatency {
  Channel, Delay, DriftCorrection, DuplicatePolicy, Message, MessageKey, Percent, Report, Side,
  StrayLimit, compare, summarize,
}
import ./helpers { decimal_id }

type Few = Int where 0 <= it <= 2
type Time = Int where -20 <= it <= 20
type SmallStrayLimit = Int where 0 <= it <= 20
type Lag = Int where 0 <= it <= 20
data Seen { channel: Few, id: Few, time: Time }

// An id of 0 stands for a message that has none.
const bytes_of_id: List<Text> = ["", "1", "2"]

fn report_on(
  upstream: [Seen],
  downstream: [Seen],
  policy: DuplicatePolicy,
  stray_limit: StrayLimit?,
  clock_shift: Int = 0,
  drift_correction: DriftCorrection? = none,
  delays: Map<Channel, Delay> = Map(),
) -> Report<Int> {
  compare(
    capture_of(upstream, 0),
    capture_of(downstream, clock_shift),
    decimal_id,
    policy,
    stray_limit,
    drift_correction,
    delays,
  )
}

fn table_of(lags: [(Few, Lag)]) -> Map<Channel, Delay> {
  var delays = Map<Channel, Delay>()
  for (channel, lag) in lags { delays[channel] = lag }
  delays
}

fn capture_of(side: [Seen], clock_shift: Int) -> List<Message> {
  side.map(seen => Message {
    channel: seen.channel,
    time_ns: seen.time + clock_shift,
    bytes: bytes_of_id[seen.id],
  })
}

fn key_of(seen: Seen) -> MessageKey<Int> { MessageKey { channel: seen.channel, id: seen.id } }

fn positions(side: [Seen]) -> List<Int> { List.filled_by(side.size, at => at) }

fn copies(side: [Seen], of: Seen) -> List<Int> {
  positions(side)
    .filter(at => of.id != 0 and side[at].id == of.id and side[at].channel == of.channel)
}

fn earliest(side: [Seen], of: Seen) -> Int? {
  copies(side, of).sorted_by(at => (side[at].time, at)).first()
}

fn model_candidates(
  upstream: [Seen],
  downstream: [Seen],
  policy: DuplicatePolicy,
) -> List<(Int, Int)> {
  var pairs = List<(Int, Int)>()
  for at, seen in upstream {
    if copies(upstream, seen).first() != at { continue }
    from = earliest(upstream, seen) else continue
    to = earliest(downstream, seen) else continue
    is_repeated = copies(upstream, seen).size + copies(downstream, seen).size > 2
    if policy is :pair_earliest or not is_repeated { pairs.push((from, to)) }
  }

  pairs
}

fn model_percentile(latencies: [Int], percent: Percent) -> Int? {
  latencies
    .filter(
      bound => 1_000_000 * latencies.count(other => other <= bound)
        >= percent.units * latencies.size
    )
    .min()
}

// The 50th percentile by nearest rank is the lower of two middle values.
fn model_is_stray(difference: Int, differences: [Int], stray_limit: SmallStrayLimit?) -> Bool {
  stray_limit is some(allowed)
    and model_percentile(differences, 50) is some(typical)
    and typical - difference > allowed
}

fn model_difference(sent: Seen, received: Seen, delays: Map<Channel, Delay>) -> Int {
  received.time - (delays.get(received.channel) else 0) - sent.time
}

fn expect_side(actual: Side<MessageKey<Int>>, side: [Seen], other: [Seen]) {
  firsts = positions(side).filter(at => copies(side, side[at]).first() == at).map(at => side[at])
  expect actual.unmatched.map(missed => missed.position)
    == firsts
      .filter(seen => copies(other, seen).is_empty())
      .filter_map(seen => earliest(side, seen))
  expect actual.duplicates.map((_, all) => all.map(at => Int(at))).sorted()
    == firsts.map(seen => copies(side, seen)).filter(all => all.size > 1)
  expect actual.unmatched.all(missed => missed.key == key_of(side[missed.position]))
  expect actual.duplicates.all((key, all) => key == key_of(side[all[0]]))
  expect actual.unidentified.map(at => Int(at)) == positions(side).filter(at => side[at].id == 0)
}

test "the report agrees with a plain model" (
  upstream: List<Seen>,
  downstream: List<Seen>,
  policy: DuplicatePolicy,
  drawn_limit: SmallStrayLimit,
  percent: Percent,
  lags: List<(Few, Lag)>,
) {
  delays = table_of(if each(false, true) { lags } else { [] })
  stray_limit = each(none, some(drawn_limit))
  report = report_on(upstream, downstream, policy, stray_limit, delays: delays)
  candidates = model_candidates(upstream, downstream, policy)
  all_differences =
    candidates.map(((from, to)) => model_difference(upstream[from], downstream[to], delays))
  var pairs = List<(Int, Int)>(), strays = List<(Int, Int)>()
  for at, candidate in candidates {
    if model_is_stray(all_differences[at], all_differences, stray_limit) {
      strays.push(candidate)
    } else {
      pairs.push(candidate)
    }
  }

  expect report.strays.map(stray => (Int(stray.upstream), Int(stray.downstream))) == strays
  expect report.strays.all(stray => stray.key == key_of(upstream[stray.upstream]))
  expect report.pairs.map(pair => (Int(pair.upstream), Int(pair.downstream))) == pairs
  expect report.pairs.all(pair => pair.key == key_of(upstream[pair.upstream]))
  expect_side(report.upstream, upstream, downstream)
  expect_side(report.downstream, downstream, upstream)
  expect report.left_unpaired_count
    == model_candidates(upstream, downstream, :pair_earliest).size - candidates.size

  differences = pairs.map(((from, to)) => model_difference(upstream[from], downstream[to], delays))
  expect report.offset_ns == differences.min() and report.stretches.is_empty()
  expect report.pairs.map(pair => pair.latency_ns)
    == differences.map(difference => difference - differences.sorted()[0])
  for channel in 0..=2 {
    var latencies = List<Int>()
    for at, (from, _) in pairs {
      if upstream[from].channel == channel {
        latencies.push(differences[at] - differences.sorted()[0])
      }
    }

    expect report.channels.get(channel)?.percentile_ns(percent)
      == model_percentile(latencies, percent)
  }
}

test "setting a clock wrong changes the offset and nothing else" (
  upstream: List<Seen>,
  downstream: List<Seen>,
  policy: DuplicatePolicy,
  stray_limit: SmallStrayLimit?,
  shift: i32,
) {
  report = report_on(upstream, downstream, policy, stray_limit)
  expect report_on(upstream, downstream, policy, stray_limit, shift)
    == Report { ..report, offset_ns: report.offset_ns.map(offset => offset + shift) }
}

test "the order of a capture doesn't change a latency" (
  upstream: List<Seen>,
  downstream: List<Seen>,
  policy: DuplicatePolicy,
  stray_limit: SmallStrayLimit?,
) {
  report = report_on(upstream, downstream, policy, stray_limit)
  reversed = report_on(upstream.reversed(), downstream.reversed(), policy, stray_limit)
  expect reversed.offset_ns == report.offset_ns and reversed.channels == report.channels
}

test "stretches change nothing about pairing, misses or repeated keys" (
  upstream: List<Seen>,
  downstream: List<Seen>,
  policy: DuplicatePolicy,
  correction: DriftCorrection,
) {
  plain = report_on(upstream, downstream, policy, none)
  report = report_on(upstream, downstream, policy, none, drift_correction: correction)
  expect report.upstream == plain.upstream and report.downstream == plain.downstream
  expect report.pairs.map(pair => (pair.key, pair.upstream, pair.downstream))
    == plain.pairs.map(pair => (pair.key, pair.upstream, pair.downstream))
}

test "delays change nothing about candidates, misses or repeated keys" (
  upstream: List<Seen>,
  downstream: List<Seen>,
  policy: DuplicatePolicy,
  stray_limit: SmallStrayLimit?,
  correction: DriftCorrection?,
  lags: List<(Few, Lag)>,
) {
  plain = report_on(upstream, downstream, policy, none)
  report = report_on(upstream, downstream, policy, stray_limit, 0, correction, table_of(lags))
  expect report.upstream == plain.upstream and report.downstream == plain.downstream

  paired = report.pairs.map(pair => (pair.upstream, pair.downstream))
  set_aside = report.strays.map(stray => (stray.upstream, stray.downstream))
  expect (paired + set_aside).sorted()
    == plain.pairs.map(pair => (pair.upstream, pair.downstream)).sorted()
}

test "a delay that's given exactly undoes one in the capture" (
  upstream: List<Seen>,
  downstream: List<Seen>,
  policy: DuplicatePolicy,
  stray_limit: SmallStrayLimit?,
  correction: DriftCorrection?,
  by_channel: [Delay; 3],
) {
  late = capture_of(downstream, 0)
    .map(message => Message { ..message, time_ns: message.time_ns + by_channel[message.channel] })

  report = compare(
    capture_of(upstream, 0),
    late,
    decimal_id,
    policy,
    stray_limit,
    correction,
    Map.of_pairs([(0, by_channel[0]), (1, by_channel[1]), (2, by_channel[2])]),
  )

  expect Report { ..report, delays_ns: Map() }
    == report_on(upstream, downstream, policy, stray_limit, 0, correction)
}

test "delays of 0, and those of silent channels, change nothing" (
  upstream: List<Seen>,
  downstream: List<Seen>,
  policy: DuplicatePolicy,
  stray_limit: SmallStrayLimit?,
  correction: DriftCorrection?,
  unused: Delay,
) {
  delays = Map<Channel, Delay>.of_pairs([(0, 0), (2, 0), (9, unused)])
  expect report_on(upstream, downstream, policy, stray_limit, 0, correction, delays)
    == report_on(upstream, downstream, policy, stray_limit, 0, correction)
}

// The proofs are checked for two types of id, and neither of them is a record.
data Order { account: Text, number: Int }

test "the type of an id changes nothing" (
  upstream: List<Seen>,
  downstream: List<Seen>,
  policy: DuplicatePolicy,
  stray_limit: SmallStrayLimit?,
) {
  by_number = report_on(upstream, downstream, policy, stray_limit)
  by_order = compare(
    capture_of(upstream, 0),
    capture_of(downstream, 0),
    (_, bytes) => bytes.to_int().map(number => Order { account: "desk", number }),
    policy,
    stray_limit,
  )

  expect by_order.pairs.map(pair => (pair.upstream, pair.downstream, pair.key.id.number))
    == by_number.pairs.map(pair => (pair.upstream, pair.downstream, pair.key.id))
  expect summarize(by_order) == summarize(by_number)
}
