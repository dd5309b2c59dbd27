// When `compare` may refuse two captures, and which pair it may blame. Nothing here runs.

import ./differences { Captures }
import ./refusals { TimesTooFarApart }

// Whether the refused pair's own time difference doesn't fit in an Int.
pub spec fn is_out_of_range(captures: Captures, refused: TimesTooFarApart) -> Bool {
  difference = captures.time_difference(refused.upstream, refused.downstream)
  not (Int.min_value() <= difference <= Int.max_value())
}

// Whether the refused pair's time difference doesn't fit in an Int, or its net difference is too
// low for an offset that does, or so far from that of the pair at `from` and `to` that the slower
// one's latency wouldn't.
pub spec fn overflows(captures: Captures, refused: TimesTooFarApart, from: Int, to: Int) -> Bool {
  difference = captures.net_difference(refused.upstream, refused.downstream)
  is_out_of_range(captures, refused)
    or difference < Int.min_value()
    or (difference - captures.net_difference(from, to)).abs() > Int.max_value()
}

// Whether the refused pair's own two timestamps are 2^62 ns or more apart, in either direction,
// once its delay is taken off.
pub spec fn is_146_years_apart(captures: Captures, refused: TimesTooFarApart) -> Bool {
  captures.net_difference(refused.upstream, refused.downstream).abs() >= 1 << 62
}

// Whether no two timestamps are 2^62 ns or more apart, even with a delay added to the gap.
pub spec fn are_within_146_years(captures: Captures) -> Bool {
  messages = captures.upstream + captures.downstream
  every a in messages {
    every b in messages {
      a.time_ns - b.time_ns + (captures.delays.get(a.channel) else 0) < 1 << 62
    }
  }
}
