// When `compare` may refuse two captures, and which pair it may blame. Nothing here runs.

import ./capture { Message }
import ./delays { Delays }
import ./differences { net_difference, time_difference }
import ./refusals { TimesTooFarApart }

// Whether the refused pair's own time difference doesn't fit in an Int.
pub spec fn is_out_of_range(
  upstream: [Message],
  downstream: [Message],
  refused: TimesTooFarApart,
) -> Bool {
  difference = time_difference(upstream, downstream, refused.upstream, refused.downstream)
  not (Int.min_value() <= difference <= Int.max_value())
}

// Whether the refused pair's time difference doesn't fit in an Int, or its net difference is too
// low for an offset that does, or so far from that of the pair at `from` and `to` that the slower
// one's latency wouldn't.
pub spec fn overflows(
  upstream: [Message],
  downstream: [Message],
  delays: Delays,
  refused: TimesTooFarApart,
  from: Int,
  to: Int,
) -> Bool {
  difference = net_difference(upstream, downstream, delays, refused.upstream, refused.downstream)
  is_out_of_range(upstream, downstream, refused)
    or difference < Int.min_value()
    or (difference - net_difference(upstream, downstream, delays, from, to)).abs() > Int.max_value()
}

// Whether the refused pair's own two timestamps are 2^62 ns or more apart, in either direction,
// once its delay is taken off.
pub spec fn is_146_years_apart(
  upstream: [Message],
  downstream: [Message],
  delays: Delays,
  refused: TimesTooFarApart,
) -> Bool {
  net_difference(upstream, downstream, delays, refused.upstream, refused.downstream).abs()
    >= 1 << 62
}

// Whether no two timestamps are 2^62 ns or more apart, even with a delay added to the gap.
pub spec fn are_within_146_years(messages: [Message], delays: Delays) -> Bool {
  every a in messages {
    every b in messages {
      a.time_ns - b.time_ns + (delays.get(a.channel) else 0) < 1 << 62
    }
  }
}
