// Compares large captures whose answers are known, and prints how long that took. An argument sets
// the number of messages, which has to be a multiple of 1,000.
import feedlatency {
  Channel, Delay, DriftCorrection, DuplicatePolicy, Message, Report, SequenceField, StrayLimit,
  StretchLength, compare, sequence_number,
}

const channel_count = 4
const start_ns = 1_799_000_000_000_000_000
const offset_ns = -37_000_000_000

data WrongAnswer { about: Text }

fn check(holds: Bool, about: Str) {
  if not holds { fail WrongAnswer { about } }
}

// The bytes of a feed's messages, end to end. Each is a sequence number of eight bytes.
type Numbers { buffer: List<u8> }

// Each number is given to this many messages in a row.
fn Numbers.new(count: Int, copies: Int) -> Numbers {
  var buffer = List<u8>()
  for n in 0..count { buffer.put_be64(u64(n / copies)) }
  Numbers { buffer }
}

fn Numbers.bytes(self, n: Int) -> [u8] { @buffer[8 * n..8 * n + 8] }

// Messages that take turns on the channels, which each number theirs from 0.
type Feed { numbers: Numbers, first_ns: Int, gap_ns: Int }

fn Feed.new(count: Int, first_ns: Int = start_ns, gap_ns: Int = 100) -> Feed {
  Feed { numbers: Numbers(count, channel_count), first_ns, gap_ns }
}

// Message n as upstream sees it.
fn Feed.sent(self, n: Int, late_ns: Int = 0) -> Message {
  Message {
    channel: n % channel_count,
    time_ns: @first_ns + @gap_ns * n + late_ns,
    bytes: @numbers.bytes(n),
  }
}

// Message n as downstream sees it, on its own clock.
fn Feed.received(self, n: Int, late_ns: Int) -> Message { @sent(n, offset_ns + late_ns) }

fn timed(
  name: Str,
  upstream: [Message],
  downstream: [Message],
  stray_limit_ns: StrayLimit? = none,
  drift_correction: DriftCorrection? = none,
  delays_ns: Map<Channel, Delay> = Map(),
  duplicates: DuplicatePolicy = :pair_earliest,
) -> Report<u64> {
  fields = Map.of_pairs(
    List.filled_by(channel_count, channel => (channel, SequenceField { offset: 0, width: 8 }))
  )
  start = Clock.monotonic()
  report = compare(
    upstream,
    downstream,
    (channel, bytes) => sequence_number(fields, channel, bytes),
    duplicates: duplicates,
    stray_limit_ns: stray_limit_ns,
    drift_correction: drift_correction,
    delays_ns: delays_ns,
  )
  Console.print(
    "{name}: {upstream.size} and {downstream.size} messages in {Clock.monotonic() - start}"
  )
  report
}

// Of each 1,000 messages, upstream misses one, and downstream misses one and sees one twice.
fn check_lossy_feed(count: Int) {
  feed = Feed(count)
  var upstream = List<Message>(), downstream = List<Message>()
  for n in 0..count {
    if n % 1000 != 1 { upstream.push(feed.sent(n)) }
    if n % 1000 != 2 { downstream.push(feed.received(n, n % 1000)) }
    if n % 1000 == 3 { downstream.push(feed.received(n, n % 1000 + 5000)) }
  }

  downstream.sort_by_int(message => message.time_ns)
  report = timed("a lossy feed", upstream, downstream)
  rounds = count / 1000
  check(report.offset_ns == offset_ns, "offset")
  check(report.pairs.size == 998 * rounds, "pairs")
  check(report.upstream.unmatched.size == rounds, "missed downstream")
  check(report.downstream.unmatched.size == rounds, "missed upstream")
  check(report.downstream.duplicates.size == rounds, "duplicates")
  check(report.channels[0].percentile_ns(50) == 496, "median")
  check(report.channels[3].max_ns() == 999, "maximum")
}

// Of each 1,000 messages, upstream sees only the resend of one, 20 ms late. The time differences
// are scattered, so that finding their median takes real work.
fn check_resends(count: Int) {
  feed = Feed(count)
  upstream = List.filled_by(count, n => feed.sent(n, if n % 1000 == 1 { 20_000_000 } else { 0 }))
  downstream = List.filled_by(count, n => feed.received(n, n * 7919 % 1_000_000))

  report = timed("resends", upstream, downstream, stray_limit_ns: 1_000_000)
  rounds = count / 1000
  check(report.offset_ns == offset_ns, "offset without the strays")
  check(report.pairs.size == 999 * rounds, "pairs without the strays")
  check(report.strays.size == rounds, "number of strays")
  check(report.strays.all(stray => stray.upstream % 1000 == 1), "strays")
  check(report.channels.all((_, latencies) => latencies.max_ns() < 1_000_000), "latencies")
}

// Messages are 100 µs apart, and the clocks drift by 1 ns from each to the next. The captures are
// scrambled, so that putting them into stretches takes real work.
fn check_drift(count: Int, stretch_ns: StretchLength) {
  gap_ns = 100_000

  // This starts at 0, so that every stretch starts with one of the fastest messages.
  feed = Feed(count, 0, gap_ns)
  var upstream = List<Message>(), downstream = List<Message>()
  for at in 0..count {
    n = at * 1_000_000_007 % count
    upstream.push(feed.sent(n))
    downstream.push(feed.received(n, n + n % 2 * 700))
  }

  correction = DriftCorrection { stretch_ns, limit_ppb: 1_000_000 }
  report = timed("stretches of {stretch_ns} ns", upstream, downstream, 1_000_000_000, correction)
  check(report.offset_ns == offset_ns and report.pairs.size == count, "pairs with drift")
  per_stretch = stretch_ns.ceil_div(gap_ns)
  check(report.stretches.size == count.ceil_div(per_stretch), "number of stretches")
  if per_stretch == 1 {
    check(report.pairs.all(pair => pair.latency_ns == 0), "latencies of lone pairs")
    check(report.stretches.count(stretch => stretch.jumps) == count - 1, "jumps")
  } else {
    check(report.stretches.all(stretch => stretch.drift_ppb == 10_000), "drifts")
    check(report.stretches.all(stretch => not stretch.jumps), "lack of jumps")
    check(
      report.pairs.all(pair => pair.latency_ns == pair.key.channel % 2 * 700),
      "latencies without the drift",
    )
  }
}

// Three of the four channels are stamped late, by far more than the stray limit. The time
// differences are scattered, as they are with the resends.
fn check_delays(name: Str, count: Int, correction: DriftCorrection?) {
  delays = Map<Channel, Delay>.of_pairs([(0, 1_000_000_000), (1, 20_000_000), (2, 5_000_000)])
  feed = Feed(count)
  upstream = List.filled_by(count, n => feed.sent(n))
  downstream = List.filled_by(count, n => {
    feed.received(n, scattered_latency(n) + (delays.get(upstream[n].channel) else 0))
  })

  report = timed(name, upstream, downstream, 1_000_000, correction, delays)
  check(report.offset_ns == offset_ns and report.pairs.size == count, "pairs with delays")
  check(
    report.pairs.all(pair => pair.latency_ns == scattered_latency(pair.upstream)),
    "latencies without the delays",
  )
}

// One message in 101 doesn't queue, so that the floor of the latencies is level.
fn scattered_latency(n: Int) -> Int {
  if n % 101 == 0 { 0 } else { n * 7919 % 1_000_000 }
}

// A stuck sequence number mustn't make the work quadratic.
fn check_one_key(count: Int) {
  capture =
    List.filled_by(count, n => Message { channel: 0, time_ns: start_ns - n, bytes: "stuck at" })
  report = timed("one key", capture, capture)
  check(report.pairs.size == 1 and report.pairs[0].upstream == count - 1, "earliest copy")
  check(report.upstream.duplicates.value_at(0).size == count, "copies")
}

// Both sides see every message twice, so every key is left unpaired.
fn check_repeats(count: Int) {
  numbers = Numbers(count, 2)
  capture = List.filled_by(count, n => Message {
    channel: 0,
    time_ns: start_ns + n,
    bytes: numbers.bytes(n),
  })

  report = timed("every key twice", capture, capture, duplicates: :leave_unpaired)
  check(report.pairs.is_empty() and report.left_unpaired_count == count / 2, "keys left unpaired")
}

fn main() {
  count = if Env.args() is [word] {
    word.to_int() else panic("expected a number of messages")
  } else {
    1_000_000
  }

  check_lossy_feed(count)
  check_resends(count)
  check_delays("delays", count, none)
  check_delays("delays in stretches", count, DriftCorrection {
    stretch_ns: 1_000_000_000,
    limit_ppb: 50_000,
  })

  check_one_key(count)
  check_repeats(count)
  for stretch_ns in [1, 400_000, 1_000_000_000, 86_400_000_000_000] {
    check_drift(count, stretch_ns)
  }
}
