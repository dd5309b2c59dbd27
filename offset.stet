// Estimates the offset between the two clocks, and takes it out of each pair's latency.

import ./capture { Message }
import ./delays { Delays, NetDifference }
import ./matching { Match }
import ./stretches { Stretch }

// One message's positions in the two captures, and its latency after correction.
pub data Pair<K> { key: K, upstream: Size, downstream: Size, latency_ns: Int }

// An Int of nanoseconds holds 292 years, so a time difference or a latency that's more than that
// means that a timestamp is corrupt. These are the positions of the pair that's to blame, whose own
// timestamps are over 146 years apart.
pub data TimesTooFarApart { upstream: Size, downstream: Size }

pub TimesTooFarApart is Shown {
  fn text(self) -> Text {
    "the times of upstream message {@upstream} and downstream message {@downstream} are over 146 years apart"
  }
}

pub data Corrected<K> { offset_ns: Int?, pairs: List<Pair<K>>, stretches: List<Stretch> = [] }

// The difference between the two clocks' readings for one message.
pub spec fn time_difference(upstream: [Message], downstream: [Message], from: Int, to: Int) -> Int {
  (downstream.get(to)?.time_ns else 0) - (upstream.get(from)?.time_ns else 0)
}

// That difference less the delay of the message's channel.
pub spec fn net_difference(
  upstream: [Message],
  downstream: [Message],
  delays: Delays,
  from: Int,
  to: Int,
) -> Int {
  delay = if upstream.get(from) is some(sent) { delays.get(sent.channel) else 0 } else { 0 }
  time_difference(upstream, downstream, from, to) - delay
}

// The offset is the smallest net difference of any match. A larger one would make that match's
// latency negative, and nothing in the captures is evidence for a smaller one.
pub fn correct<K: Copy + Owned>(
  upstream: [Message],
  downstream: [Message],
  delays: Delays,
  matches: [Match<K>],
) -> Corrected<K> fails TimesTooFarApart {
  proved require every found in matches {
    found.upstream < upstream.size and found.downstream < downstream.size
  }

  claim if succeeds { result.pairs.size == matches.size }
  claim if succeeds { (result.offset_ns is none) == matches.is_empty() }
  claim if succeeds { result.stretches.is_empty() }
  claim if succeeds {
    every at, pair in result.pairs {
      identical(pair.key, matches[at].key)
        and pair.upstream == matches[at].upstream
        and pair.downstream == matches[at].downstream
    }
  }

  claim if succeeds and result.offset_ns is some(offset) {
    (every pair in result.pairs {
      0
        <= pair.latency_ns
        == net_difference(upstream, downstream, delays, pair.upstream, pair.downstream) - offset
    }) and any pair in result.pairs { pair.latency_ns == 0 }
  }

  claim if are_within_146_years(upstream + downstream, delays) { succeeds }
  claim if fails TimesTooFarApart(refused) {
    any found in matches {
      found.upstream == refused.upstream and found.downstream == refused.downstream
    }
  }

  claim if fails TimesTooFarApart(refused) {
    any other in matches {
      overflows(upstream, downstream, delays, refused, other.upstream, other.downstream)
    }
  }

  claim if fails TimesTooFarApart(refused) {
    is_146_years_apart(upstream, downstream, delays, refused)
  }

  differences = net_differences_of(upstream, downstream, delays, matches)
  fastest = differences.find_min_by(difference => difference)
    else return Corrected { offset_ns: none, pairs: [] }
  offset_ns = Int.of(differences[fastest]) else fail too_far_apart(matches[fastest])
  var pairs = List<Pair<K>>()
  for at, found in matches {
    latency_ns = Int.of(differences[at] - offset_ns) else {
      // Either pair may be the corrupt one, so blame the one whose timestamps are further apart.
      fail too_far_apart(if differences[at] + offset_ns >= 0 { found } else { matches[fastest] })
    }

    pairs.push(Pair {
      key: found.key,
      upstream: found.upstream,
      downstream: found.downstream,
      latency_ns,
    })
  }

  Corrected { offset_ns, pairs }
}

// Returns each match's downstream time less its upstream time and its channel's delay.
pub fn net_differences_of<K>(
  upstream: [Message],
  downstream: [Message],
  delays: Delays,
  matches: [Match<K>],
) -> List<NetDifference> fails TimesTooFarApart {
  proved require every found in matches {
    found.upstream < upstream.size and found.downstream < downstream.size
  }

  matches.map(found => {
    sent = upstream[found.upstream]
    difference =
      downstream[found.downstream].time_ns.checked_sub(sent.time_ns) else fail too_far_apart(found)
    NetDifference(i128(difference) - (delays.get(sent.channel) else 0))
  })
}

pub fn too_far_apart<K>(found: Match<K>) -> TimesTooFarApart {
  TimesTooFarApart { upstream: found.upstream, downstream: found.downstream }
}

// Whether the refused pair's own time difference doesn't fit in an Int.
pub spec fn is_out_of_range(
  upstream: [Message],
  downstream: [Message],
  refused: TimesTooFarApart,
) -> Bool {
  difference = time_difference(upstream, downstream, refused.upstream, refused.downstream)
  not (Int.min_value() <= difference <= Int.max_value())
}

// Whether the refused pair's time difference doesn't fit in an Int, or its net difference is too
// low for an offset that does, or so far from that of the pair at `from` and `to` that the slower
// one's latency wouldn't.
pub spec fn overflows(
  upstream: [Message],
  downstream: [Message],
  delays: Delays,
  refused: TimesTooFarApart,
  from: Int,
  to: Int,
) -> Bool {
  difference = net_difference(upstream, downstream, delays, refused.upstream, refused.downstream)
  is_out_of_range(upstream, downstream, refused)
    or difference < Int.min_value()
    or (difference - net_difference(upstream, downstream, delays, from, to)).abs() > Int.max_value()
}

// Whether the refused pair's own two timestamps are 2^62 ns or more apart, in either direction,
// once its delay is taken off.
pub spec fn is_146_years_apart(
  upstream: [Message],
  downstream: [Message],
  delays: Delays,
  refused: TimesTooFarApart,
) -> Bool {
  net_difference(upstream, downstream, delays, refused.upstream, refused.downstream).abs()
    >= 1 << 62
}

// Whether no two timestamps are 2^62 ns or more apart, even with a delay added to the gap.
pub spec fn are_within_146_years(messages: [Message], delays: Delays) -> Bool {
  every a in messages {
    every b in messages {
      a.time_ns - b.time_ns + (delays.get(a.channel) else 0) < 1 << 62
    }
  }
}
