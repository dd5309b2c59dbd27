// Sets aside the matches that are too fast to be believed, before one of them can set the offset.

import ./capture { Message }
import ./matching { Match }
import ./offset { TimesTooFarApart, differences_of }

// How many nanoseconds a match's time difference may be below the typical one.
pub type StrayLimit = Int where 0 <= it

// Both lists keep the order of the candidates.
pub data Sifted<K> { kept: List<Match<K>>, strays: List<Match<K>> }

pub fn set_aside_strays<K: Copy + Owned>(
  upstream: [Message],
  downstream: [Message],
  take candidates: List<Match<K>>,
  limit_ns: StrayLimit?,
) -> Sifted<K> fails TimesTooFarApart {
  proved require every found in candidates {
    found.upstream < upstream.size and found.downstream < downstream.size
  }

  limit = limit_ns else return Sifted { kept: candidates, strays: [] }
  differences = differences_of(upstream, downstream, candidates)
  typical = lower_median(differences) else return Sifted { kept: [], strays: [] }

  // This can be below the smallest Int.
  least_believable = i128(typical) - limit
  var kept = List<Match<K>>(), strays = List<Match<K>>()
  for at, found in take candidates {
    if differences[at] < least_believable { strays.push(found) } else { kept.push(found) }
  }

  Sifted { kept, strays }
}

fn lower_median(values: [Int]) -> Int? {
  if values.is_empty() { return none }
  values.sorted()[(values.size - 1) / 2]
}
