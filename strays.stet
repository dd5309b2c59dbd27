// Sets aside the matches that are too fast to be believed, before one of them can set the offset.

import ./capture { Message }
import ./drift { Point }
import ./matching { Match }
import ./offset { TimesTooFarApart, differences_of, is_out_of_range, time_difference }
import ./stretches { StretchLength, cut, plot, stretch_number }

// How many nanoseconds a match's time difference may be below the typical one.
pub type StrayLimit = Int where 0 <= it

// Both lists keep the order of the candidates.
pub data Sifted<K> { kept: List<Match<K>>, strays: List<Match<K>> }

// Whether a time difference is more than the limit below the median of all the candidates'.
pub spec fn is_stray(difference: Int, differences: [Int], limit_ns: StrayLimit?) -> Bool {
  limit = limit_ns else return false
  any typical in differences {
    is_lower_median(typical, differences) and typical - difference > limit
  }
}

// Whether under half of the values are below this one, and at least half are no greater.
pub spec fn is_lower_median(median: Int, values: [Int]) -> Bool {
  2 * values.count(value => value < median) < values.size
    and values.size <= 2 * values.count(value => value <= median)
}

pub spec fn time_differences<K: Copy>(
  upstream: [Message],
  downstream: [Message],
  matches: [Match<K>],
) -> [Int] {
  matches.map(found => time_difference(upstream, downstream, found.upstream, found.downstream))
}

// The candidates that are strays, or with `false`, those that aren't.
pub spec fn those_judged<K: Copy>(
  are_strays: Bool,
  upstream: [Message],
  downstream: [Message],
  candidates: [Match<K>],
  limit_ns: StrayLimit?,
) -> [Match<K>] {
  differences = time_differences(upstream, downstream, candidates)
  candidates.filter(
    found => are_strays == is_stray(
      time_difference(upstream, downstream, found.upstream, found.downstream),
      differences,
      limit_ns,
    )
  )
}

// With a stretch length, a candidate is judged by those around it, and otherwise by them all.
pub fn set_aside_strays<K: Copy + Owned>(
  upstream: [Message],
  downstream: [Message],
  take candidates: List<Match<K>>,
  limit_ns: StrayLimit?,
  stretch_ns: StretchLength?,
) -> Sifted<K> fails TimesTooFarApart {
  proved require every found in candidates {
    found.upstream < upstream.size and found.downstream < downstream.size
  }

  claim if succeeds {
    identical(result.strays, those_judged(true, upstream, downstream, old candidates, limit_ns))
  }

  claim if succeeds {
    identical(result.kept, those_judged(false, upstream, downstream, old candidates, limit_ns))
  }

  claim if fails TimesTooFarApart(refused) {
    is_out_of_range(upstream, downstream, refused) and any found in old candidates {
      found.upstream == refused.upstream and found.downstream == refused.downstream
    }
  }

  limit = limit_ns else return Sifted { kept: candidates, strays: [] }
  differences = differences_of(upstream, downstream, candidates)
  typicals = if stretch_ns is some(length) {
    typicals_by_stretch(plot(upstream, downstream, candidates), length)
  } else {
    median = lower_median(differences) else return Sifted { kept: [], strays: [] }
    List.filled(differences.size, median)
  }

  var kept = List<Match<K>>(), strays = List<Match<K>>()
  for at, found in take candidates {
    // This can be below the smallest Int.
    least_believable = i128(typicals[at]) - limit
    if differences[at] < least_believable { strays.push(found) } else { kept.push(found) }
  }

  Sifted { kept, strays }
}

// Returns each candidate's typical difference, which is the lowest of the medians of its stretch
// and the two that touch it. A burst of slow pairs can fill most of one stretch, and the sound
// pairs there mustn't be judged by it.
fn typicals_by_stretch(take points: List<Point>, length: StretchLength) -> List<Int> {
  proved require every point in points { point.at < points.size }

  points.sort_by_int(point => point.time_ns)
  runs = cut(points, length)
  medians = runs.map(run => lower_median(run.map(point => point.difference_ns)) else never)
  var typicals = List.filled(points.size, 0)
  for at, run in runs {
    var typical = medians[at]
    if at > 0 and touches(runs[at - 1], run, length) { typical = min(typical, medians[at - 1]) }
    if at + 1 < runs.size and touches(run, runs[at + 1], length) {
      typical = min(typical, medians[at + 1])
    }

    for point in run { typicals[point.at] = typical }
  }

  typicals
}

// Whether the later run's stretch starts where the earlier one's ends.
fn touches(earlier: [Point], later: [Point], length: StretchLength) -> Bool {
  proved require not earlier.is_empty(), not later.is_empty()

  i128(stretch_number(earlier[0].time_ns, length)) + 1 == stretch_number(later[0].time_ns, length)
}

fn lower_median(values: [Int]) -> Int? {
  claim (result is none) == values.is_empty()
  claim if result is some(median) { values.has(median) and is_lower_median(median, values) }

  if values.is_empty() { return none }
  values.sorted()[(values.size - 1) / 2]
}
