// Sets aside the matches that are too fast to be believed, before one of them can set the offset.

part proofs/median_lemmas

import ./differences { Captures, NetDifference, net_differences_of }
import ./drift { Point }
import ./inputs { StrayLimit }
import ./matching { Match }
import ./refusal_rules { is_out_of_range }
import ./refusals { TimesTooFarApart }
import ./runs {
  Plot, StretchLength, are_runs_of, every_point_has_a_run, is_plot_of, number_of, points_in,
  run_has_own_points, stretch_number, stretch_of,
}

// Both lists keep the order of the candidates.
pub data Sifted<K> { kept: List<Match<K>>, strays: List<Match<K>> }

// Whether a net difference is more than the limit below the median of all the candidates'.
pub spec fn is_stray(difference: Int, differences: [Int], stray_limit_ns: StrayLimit?) -> Bool {
  limit = stray_limit_ns else return false
  any typical in differences {
    is_lower_median(typical, differences) and typical - difference > limit
  }
}

// Whether under half of the values are below this one, and at least half are no greater.
pub spec fn is_lower_median(median: Int, values: [Int]) -> Bool {
  2 * values.count(value => value < median) < values.size
    and values.size <= 2 * values.count(value => value <= median)
}

// Whether a net difference is more than the limit below its stretch's typical one, and so below all
// of these: its stretch's median, the next stretch's if there is one, and each previous pair.
pub spec fn is_stray_among(
  difference: Int,
  previous_pairs: [Int],
  own: [Int],
  next: [Int],
  limit: StrayLimit,
) -> Bool {
  is_stray(difference, own, limit)
    and (next.size == 0 or is_stray(difference, next, limit))
    and every pair in previous_pairs { pair - difference > limit }
}

// The net differences of the candidates in the stretch that has this number.
pub spec fn net_differences_in<K: Copy>(
  number: Int,
  captures: Captures,
  candidates: [Match<K>],
  length: StretchLength,
) -> [Int] {
  captures.net_differences(
    candidates.filter(found => stretch_of(captures.upstream_time(found.upstream), length) == number)
  )
}

// The net differences of the pairs in the last stretch before this one that has any.
pub spec fn pairs_before<K: Copy>(
  number: Int,
  captures: Captures,
  candidates: [Match<K>],
  limit: StrayLimit,
  length: StretchLength,
) -> [Int] {
  opaque

  decreases number - Int.min_value()

  if number <= Int.min_value() { return [] }
  earlier = pairs_before(number - 1, captures, candidates, limit, length)
  own = net_differences_in(number - 1, captures, candidates, length)
  next = net_differences_in(number, captures, candidates, length)
  pairs = own.filter(difference => not is_stray_among(difference, earlier, own, next, limit))
  if pairs.size > 0 { pairs } else { earlier }
}

// Whether one of the candidates is a stray, with stretches or without.
pub spec fn is_set_aside<K: Copy>(
  found: Match<K>,
  captures: Captures,
  candidates: [Match<K>],
  stray_limit_ns: StrayLimit?,
  stretch_ns: StretchLength?,
) -> Bool {
  difference = captures.net_difference(found.upstream, found.downstream)
  length = stretch_ns
    else return is_stray(difference, captures.net_differences(candidates), stray_limit_ns)
  limit = stray_limit_ns else return false
  number = stretch_of(captures.upstream_time(found.upstream), length)
  is_stray_among(
    difference,
    pairs_before(number, captures, candidates, limit, length),
    net_differences_in(number, captures, candidates, length),
    net_differences_in(number + 1, captures, candidates, length),
    limit,
  )
}

// The candidates that are strays, or with `false`, those that aren't.
pub spec fn those_judged<K: Copy>(
  are_strays: Bool,
  captures: Captures,
  candidates: [Match<K>],
  stray_limit_ns: StrayLimit?,
  stretch_ns: StretchLength?,
) -> [Match<K>] {
  candidates.filter(
    found => are_strays == is_set_aside(found, captures, candidates, stray_limit_ns, stretch_ns)
  )
}

// With a stretch length, a candidate is judged by those around it, and otherwise by them all.
pub fn set_aside_strays<K: Copy + Owned>(
  captures: Captures,
  take candidates: List<Match<K>>,
  stray_limit_ns: StrayLimit?,
  stretch_ns: StretchLength?,
) -> Sifted<K> fails TimesTooFarApart {
  proved require captures.has_all(candidates)

  claim if succeeds {
    identical(
      result.strays,
      those_judged(true, captures, old candidates, stray_limit_ns, stretch_ns),
    )
  }

  claim if succeeds {
    identical(
      result.kept,
      those_judged(false, captures, old candidates, stray_limit_ns, stretch_ns),
    )
  }

  claim if fails TimesTooFarApart(refused) {
    is_out_of_range(captures, refused) and any found in old candidates {
      found.upstream == refused.upstream and found.downstream == refused.downstream
    }
  }

  spec all = candidates
  limit = stray_limit_ns else return Sifted { kept: candidates, strays: [] }
  differences = net_differences_of(captures, candidates)
  typicals = if stretch_ns is some(length) {
    typicals_by_stretch(captures, candidates, differences, limit, length)
  } else {
    median = lower_median(differences) else return Sifted { kept: [], strays: [] }
    prove differences == captures.net_differences(all)

    // There's only one lower median, so `is_stray` can mean no other.
    prove every other in differences {
      if is_lower_median(other, differences) { other == median }
    }

    List.filled(differences.size, median)
  }

  prove every at, found in all {
    is_set_aside(found, captures, all, stray_limit_ns, stretch_ns)
      == (typicals[at] - differences[at] > limit)
  }

  var kept = List<Match<K>>(), strays = List<Match<K>>()
  for at, found in take candidates {
    invariant identical(
      strays,
      all[..at].filter(done => is_set_aside(done, captures, all, stray_limit_ns, stretch_ns)),
    )
    invariant identical(
      kept,
      all[..at].filter(done => not is_set_aside(done, captures, all, stray_limit_ns, stretch_ns)),
    )

    least_believable = typicals[at] - limit
    if differences[at] < least_believable { strays.push(found) } else { kept.push(found) }
  }

  Sifted { kept, strays }
}

// Returns each candidate's typical difference, which is the lowest of its stretch's median, the
// median of the stretch that begins where it ends, and the fastest pair of the previous stretch
// with pairs. A burst can raise the medians of many stretches in a row, so the sound pairs in it
// mustn't be judged by medians alone.
fn typicals_by_stretch<K: Copy>(
  captures: Captures,
  candidates: [Match<K>],
  net_differences: [NetDifference],
  limit: StrayLimit,
  length: StretchLength,
) -> List<NetDifference> {
  proved require captures.has_all(candidates),
    net_differences == captures.net_differences(candidates)

  claim result.size == candidates.size and every at, found in candidates {
    difference = captures.net_difference(found.upstream, found.downstream)
    is_set_aside(found, captures, candidates, limit, length) == (result[at] - difference > limit)
  }

  plot = Plot(captures, candidates, net_differences)
  runs = plot.runs(length)
  medians = runs.map(run => lower_median(run.map(point => point.net_difference_ns)) else never)

  var typicals = List<NetDifference>.filled(candidates.size, 0)
  var previous_fastest: NetDifference? = none
  proof nothing_is_before_first_run(runs, plot.points, captures, candidates, limit, length)
  for at, run in runs {
    invariant typicals.size == candidates.size
    invariant every i in 0..at {
      number = number_of(runs[i], length)
      every point in runs[i] {
        typicals.get(point.at) is some(done)
          and is_typical_of(done, number, captures, candidates, limit, length)
      }
    }

    invariant if at < runs.size {
      number = number_of(runs[at], length)
      previous = pairs_before(number, captures, candidates, limit, length)
      is_smallest(previous_fastest, previous)
    }

    var typical = medians[at]
    if previous_fastest is some(fastest) { typical = min(typical, fastest) }
    if at + 1 < runs.size and touches(run, runs[at + 1], length) {
      typical = min(typical, medians[at + 1])
    }

    proof neighbors_give_typical(
      typical, previous_fastest, runs, medians, at, plot.points, captures, candidates, limit,
      length,
    )
    proof run_has_own_points(runs, at, plot.points, length)
    for point in run { typicals[point.at] = typical }

    // A stretch's median is never a stray, so every run has a pair.
    previous_fastest = fastest_from(typical - limit, run)
    proof pairs_are_before_next_run(
      previous_fastest, typical, runs, at, plot.points, captures, candidates, limit, length,
    )
  }

  proof every_point_has_a_run(runs, plot.points, length)
  proof typicals_decide_strays(typicals, plot.points, captures, candidates, limit, length)
  typicals
}

// The smallest of the net differences that are at least `least`.
fn fastest_from(least: i128, points: [Point]) -> NetDifference? {
  claim is_fastest_from(result, least, points)

  var fastest: NetDifference? = none
  for point in points {
    if point.net_difference_ns >= least {
      fastest = min(fastest else point.net_difference_ns, point.net_difference_ns)
    }
  }

  fastest
}

// Whether the later run's stretch starts where the earlier one's ends.
fn touches(earlier: [Point], later: [Point], length: StretchLength) -> Bool {
  require not earlier.is_empty(), not later.is_empty()

  i128(stretch_number(earlier[0].time_ns, length)) + 1 == stretch_number(later[0].time_ns, length)
}

fn lower_median(values: [NetDifference]) -> NetDifference? {
  claim (result is none) == values.is_empty()
  claim if result is some(median) { values.has(median) and is_lower_median(median, values) }

  if values.is_empty() { return none }
  values.sorted()[(values.size - 1) / 2]
}
