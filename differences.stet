// The differences between a message's two timestamps, from which every figure is found.

import ./capture { Message }
import ./delays { Delays, NetDifference }
import ./matching { Match }
import ./refusals { TimesTooFarApart, too_far_apart }

// The two captures, with the delays that make their timestamps comparable.
pub data Captures { upstream: [Message], downstream: [Message], delays: read Delays }

// Returns each match's net difference.
pub fn net_differences_of<K>(captures: Captures, matches: [Match<K>]) -> List<NetDifference>
    fails TimesTooFarApart {
  proved require captures.has_all(matches)

  matches.map(found => {
    sent = captures.upstream[found.upstream]
    received = captures.downstream[found.downstream]
    difference = received.time_ns.checked_sub(sent.time_ns) else fail too_far_apart(found)
    NetDifference(i128(difference) - (captures.delays.get(sent.channel) else 0))
  })
}

// Whether both positions of each match are in the captures.
pub spec fn Captures.has_all<K>(self, matches: [Match<K>]) -> Bool {
  every found in matches {
    found.upstream < @upstream.size and found.downstream < @downstream.size
  }
}

pub spec fn Captures.upstream_time(self, at: Int) -> Int { @upstream.get(at)?.time_ns else 0 }

// The difference between the two clocks' readings for one message.
pub spec fn Captures.time_difference(self, from: Int, to: Int) -> Int {
  (@downstream.get(to)?.time_ns else 0) - @upstream_time(from)
}

// That difference less the delay of the message's channel.
pub spec fn Captures.net_difference(self, from: Int, to: Int) -> Int {
  delay = if @upstream.get(from) is some(sent) { @delays.get(sent.channel) else 0 } else { 0 }
  @time_difference(from, to) - delay
}

pub spec fn Captures.net_differences<K: Copy>(self, matches: [Match<K>]) -> [Int] {
  matches.map(found => @net_difference(found.upstream, found.downstream))
}
