// Sets aside the matches that are too fast to be believed, before one of them can set the offset.

part proofs/typical_lemmas

import ./delays { NetDifference }
import ./differences { Captures, net_differences_of }
import ./drift { Point }
import ./inputs { StrayLimit }
import ./matching { Match }
import ./refusal_rules { is_out_of_range, names_one_of }
import ./refusals { TimesTooFarApart }
import ./runs {
  Plot, StretchLength, are_runs_of, every_point_has_a_run, is_plot_of, number_of, points_in,
  run_has_own_points, stretch_number, stretch_of,
}
import ./stray_rules {
  Sifting, StretchSifting, is_lower_median, is_median_in, median_decides_strays,
}

// Both lists keep the order of the candidates.
pub data Sifted<K> { kept: List<Match<K>>, strays: List<Match<K>> }

// With a stretch length, a candidate is judged by those around it, and otherwise by them all.
pub fn set_aside_strays<K: Copy + Owned>(
  captures: Captures,
  take candidates: List<Match<K>>,
  stray_limit_ns: StrayLimit?,
  stretch_ns: StretchLength?,
) -> Sifted<K> fails TimesTooFarApart {
  spec sifting = Sifting { captures, candidates: old candidates, stray_limit_ns, stretch_ns }

  proved require captures.has_all(candidates)

  claim if succeeds { identical(result.strays, sifting.strays()) }
  claim if succeeds { identical(result.kept, sifting.kept()) }
  claim if fails TimesTooFarApart(refused) {
    is_out_of_range(refused, captures) and names_one_of(refused, old candidates)
  }

  allowed_ns = stray_limit_ns else return Sifted { kept: candidates, strays: [] }
  net_differences = net_differences_of(captures, candidates)
  typicals = if stretch_ns is some(length) {
    typicals_by_stretch(captures, candidates, net_differences, allowed_ns, length)
  } else {
    median = lower_median(net_differences) else return Sifted { kept: [], strays: [] }
    prove net_differences == captures.net_differences(candidates)
    proof median_decides_strays(median, net_differences, net_differences, allowed_ns)
    List.filled(net_differences.size, median)
  }

  prove every at, found in candidates {
    sifting.is_set_aside(found) == (typicals[at] - net_differences[at] > allowed_ns)
  }

  var kept = List<Match<K>>(), strays = List<Match<K>>()
  for at, found in take candidates {
    invariant identical(strays, sifting.candidates[..at].filter(done => sifting.is_set_aside(done)))
    invariant identical(
      kept,
      sifting.candidates[..at].filter(done => not sifting.is_set_aside(done)),
    )

    least_believable = typicals[at] - allowed_ns
    if net_differences[at] < least_believable { strays.push(found) } else { kept.push(found) }
  }

  Sifted { kept, strays }
}

// Returns each candidate's typical difference, which is the lowest of its stretch's median, the
// median of the stretch that begins where it ends, and the fastest pair of the previous stretch
// with pairs. A burst can raise the medians of many stretches in a row, so the sound pairs in it
// mustn't be judged by medians alone.
fn typicals_by_stretch<K: Copy>(
  captures: Captures,
  candidates: [Match<K>],
  net_differences: [NetDifference],
  stray_limit_ns: StrayLimit,
  length: StretchLength,
) -> List<NetDifference> {
  spec sifting = StretchSifting { captures, candidates, stray_limit_ns, length }

  proved require captures.has_all(candidates),
    net_differences == captures.net_differences(candidates)

  claim result.size == candidates.size and every at, found in candidates {
    sifting.as_sifting().is_set_aside(found) == (result[at] - net_differences[at] > stray_limit_ns)
  }

  plot = Plot(captures, candidates, net_differences)
  runs = plot.runs(length)
  medians = runs.map(run => lower_median(run.map(point => point.net_difference_ns)) else never)

  var typicals = List<NetDifference>.filled(candidates.size, 0)
  var previous_fastest: NetDifference? = none
  proof nothing_is_before_first_run(runs, plot.points, sifting)
  for at, run in runs {
    invariant every i in 0..at {
      number = number_of(runs[i], length)
      every point in runs[i] {
        typicals.get(point.at) is some(done) and is_typical_of(done, number, sifting)
      }
    }

    // One number stands for all the pairs of the previous stretch with pairs.
    invariant if at < runs.size {
      number = number_of(runs[at], length)
      previous = sifting.pairs_before(number)
      is_smallest(previous_fastest, previous)
    }

    var typical = medians[at]
    if previous_fastest is some(fastest) { typical = min(typical, fastest) }
    if at + 1 < runs.size and touches(run, runs[at + 1], length) {
      typical = min(typical, medians[at + 1])
    }

    proof neighbors_give_typical(typical, previous_fastest, runs, medians, at, plot.points, sifting)
    proof run_has_own_points(runs, at, plot.points, length)
    for point in run { typicals[point.at] = typical }

    // A stretch's median is never a stray, so every run has a pair.
    previous_fastest = fastest_from(typical - stray_limit_ns, run)
    proof pairs_are_before_next_run(previous_fastest, typical, runs, at, plot.points, sifting)
  }

  proof every_point_has_a_run(runs, plot.points, length)
  proof typicals_decide_strays(typicals, plot.points, sifting)
  typicals
}

// The smallest of the net differences that are at least `least`.
fn fastest_from(least: i128, points: [Point]) -> NetDifference? {
  claim is_fastest_from(result, least, points)

  var fastest: NetDifference? = none
  for point in points {
    if point.net_difference_ns >= least {
      fastest = min(fastest else point.net_difference_ns, point.net_difference_ns)
    }
  }

  fastest
}

// Whether the later run's stretch starts where the earlier one's ends.
fn touches(earlier: [Point], later: [Point], length: StretchLength) -> Bool {
  require not earlier.is_empty(), not later.is_empty()

  i128(stretch_number(earlier[0].time_ns, length)) + 1 == stretch_number(later[0].time_ns, length)
}

fn lower_median(values: [NetDifference]) -> NetDifference? {
  claim (result is none) == values.is_empty()
  claim if result is some(median) { values.has(median) and is_lower_median(median, values) }

  if values.is_empty() { return none }
  values.sorted()[(values.size - 1) / 2]
}
