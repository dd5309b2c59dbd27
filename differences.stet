// The differences between a message's two timestamps, from which every figure is found.

import ./capture { Message }
import ./delays { Delays, longest_delay_ns }
import ./matching { Match }
import ./refusals { TimesTooFarApart, too_far_apart }

// A time difference less its channel's delay. It can be below the smallest Int in a capture whose
// figures all fit, such as one where that pair is a stray.
pub type NetDifference = i128
  where i128(Int.min_value()) - longest_delay_ns <= it <= Int.max_value()

// Returns each match's downstream time less its upstream time and its channel's delay.
pub fn net_differences_of<K>(
  upstream: [Message],
  downstream: [Message],
  delays: Delays,
  matches: [Match<K>],
) -> List<NetDifference> fails TimesTooFarApart {
  proved require every found in matches {
    found.upstream < upstream.size and found.downstream < downstream.size
  }

  matches.map(found => {
    sent = upstream[found.upstream]
    difference =
      downstream[found.downstream].time_ns.checked_sub(sent.time_ns) else fail too_far_apart(found)
    NetDifference(i128(difference) - (delays.get(sent.channel) else 0))
  })
}

// The difference between the two clocks' readings for one message.
pub spec fn time_difference(upstream: [Message], downstream: [Message], from: Int, to: Int) -> Int {
  (downstream.get(to)?.time_ns else 0) - (upstream.get(from)?.time_ns else 0)
}

// That difference less the delay of the message's channel.
pub spec fn net_difference(
  upstream: [Message],
  downstream: [Message],
  delays: Delays,
  from: Int,
  to: Int,
) -> Int {
  delay = if upstream.get(from) is some(sent) { delays.get(sent.channel) else 0 } else { 0 }
  time_difference(upstream, downstream, from, to) - delay
}

pub spec fn net_differences<K: Copy>(
  upstream: [Message],
  downstream: [Message],
  delays: Delays,
  matches: [Match<K>],
) -> [Int] {
  matches.map(
    found => net_difference(upstream, downstream, delays, found.upstream, found.downstream)
  )
}
