// What the tests in this folder share. Like them, it sees only what the package's users do.
import feedlatency { Channel, Delay, DriftCorrection, Message, Report, StrayLimit, compare }

pub const ms = 1_000_000
pub const second = 1_000_000_000

pub fn seen(channel: Channel, time_ns: Int, bytes: [u8]) -> Message {
  Message { channel, time_ns, bytes }
}

// The extractor for messages whose bytes are their id, in decimal.
pub fn decimal_id(_channel: Channel, bytes: [u8]) -> Int? { bytes.to_int() }

pub fn latencies(report: Report<Int>) -> List<Int> { report.pairs.map(pair => pair.latency_ns) }

pub fn stray_ids(report: Report<Int>) -> List<Int> { report.strays.map(stray => stray.key.id) }

// Messages that both sides saw, with ids 1, 2, 3… in that order. Its captures borrow the ids.
pub type Feed { ids: List<Text>, channels: List<Channel>, times: List<Int>, differences: List<Int> }

// Each message has an upstream time and a time difference. With no channels, all are on channel 1.
pub fn feed_of(times: [Int], differences: [Int], channels: [Channel] = []) -> Feed {
  Feed {
    ids: List.filled_by(times.size, at => "{at + 1}"),
    channels: if channels.is_empty() { List.filled(times.size, 1) } else { channels },
    times,
    differences,
  }
}

pub fn Feed.upstream(self) -> List<Message> {
  List.filled_by(@ids.size, at => seen(@channels[at], @times[at], @ids[at]))
}

pub fn Feed.downstream(self) -> List<Message> {
  List.filled_by(@ids.size, at => seen(@channels[at], @times[at] + @differences[at], @ids[at]))
}

pub fn Feed.report(
  self,
  drift_correction: DriftCorrection? = none,
  stray_limit_ns: StrayLimit? = none,
  delays: [(Channel, Delay)] = [],
) -> Report<Int> {
  compare(
    @upstream(),
    @downstream(),
    decimal_id,
    :pair_earliest,
    stray_limit_ns,
    drift_correction,
    Map.of_pairs(delays),
  )
}
