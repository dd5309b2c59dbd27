// How `compare` refuses captures whose figures wouldn't fit in an Int.

import ./delays { NetDifference }
import ./matching { Match }

// An Int of nanoseconds holds 292 years, so a time difference or a latency that's more than that
// means that a timestamp is corrupt. These are the positions of the pair that's to blame, whose own
// timestamps are over 146 years apart.
pub data TimesTooFarApart { upstream: Size, downstream: Size }

pub TimesTooFarApart is Shown {
  fn text(self) -> Text {
    "the times of upstream message {@upstream} and downstream message {@downstream} are over 146 years apart"
  }
}

pub fn too_far_apart<K>(found: Match<K>) -> TimesTooFarApart {
  TimesTooFarApart { upstream: found.upstream, downstream: found.downstream }
}

// The refusal for a slow match whose latency, measured from the fastest, overflows. Either may be
// the corrupt one, so this blames the one whose timestamps are further apart.
pub fn latency_overflow<K>(
  slow: Match<K>,
  slow_net_ns: NetDifference,
  fastest: Match<K>,
  fastest_net_ns: NetDifference,
) -> TimesTooFarApart {
  if slow_net_ns + fastest_net_ns >= 0 { too_far_apart(slow) } else { too_far_apart(fastest) }
}
