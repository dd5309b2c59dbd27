// What the tests of offset.stet, strays.stet and stretches.stet share.
import ./capture { Message }
import ./corrections { Corrected }
import ./delays { Delays }
import ./differences { Captures }
import ./matching { Match }

// Two captures of channel 1, and a match for each message. A match's key is its position.
pub data Matched {
  upstream: List<Message>,
  downstream: List<Message>,
  matches: List<Match<Int>>,
  delays: Delays = Map(),
}

pub fn Matched.captures(self) -> Captures {
  Captures { upstream: @upstream, downstream: @downstream, delays: @delays }
}

// Each message has an upstream time and a downstream time.
pub fn matched_at(times: [(Int, Int)]) -> Matched {
  Matched {
    upstream: times.map(((time_ns, _)) => Message { channel: 1, time_ns, bytes: "" }),
    downstream: times.map(((_, time_ns)) => Message { channel: 1, time_ns, bytes: "" }),
    matches: List.filled_by(times.size, at => Match { key: at, upstream: at, downstream: at }),
  }
}

// Each message has an upstream time and a time difference.
pub fn matched_after(points: [(Int, Int)]) -> Matched {
  matched_at(points.map(((sent, difference)) => (sent, sent + difference)))
}

pub fn latencies_of(result: Corrected<Int>) -> List<Int> {
  result.pairs.map(pair => pair.latency_ns)
}
