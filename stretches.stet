// Takes each stretch's own offset and drift out of its latencies.

part stretch_rules, proofs/stretch_lemmas

import ./corrections { Corrected, Pair, Stretch }
import ./delays { longest_delay_ns }
import ./differences { Captures, net_differences_of }
import ./drift {
  Drift, DriftLimit, Point, drift_ignores_order, estimate_drift, is_drift_of, is_in_time_order,
  ns_per_second, slide_of,
}
import ./inputs { DriftCorrection }
import ./matching { Match }
import ./refusal_rules {
  are_within_half_range, is_out_of_range, is_over_146_years, is_over_146_years_apart, names,
  names_one_of, overflows_a_stretch, overflows_after_slide, overflows_among,
}
import ./refusals { TimesTooFarApart, latency_overflow, too_far_apart }
import ./runs {
  Plot, StretchLength, are_runs_of, is_plot_of, longest_stretch_ns, number_of, points_in,
  run_has_own_points, stretch_of,
}

pub fn correct_by_stretch<K: Copy + Owned>(
  captures: Captures,
  matches: [Match<K>],
  correction: DriftCorrection,
) -> Corrected<K> fails TimesTooFarApart {
  proved require captures.has_all(matches)

  claim if succeeds { result.pairs.size == matches.size }
  claim if succeeds { result.offset_ns == result.stretches.first()?.offset_ns }
  claim if succeeds {
    every at, pair in result.pairs {
      identical(pair.key, matches[at].key)
        and pair.upstream == matches[at].upstream
        and pair.downstream == matches[at].downstream
    }
  }

  claim if succeeds {
    is_corrected_by(result.stretches, result.pairs, captures, correction)
  }

  claim if are_within_half_range(captures) { succeeds }
  claim if fails TimesTooFarApart(refused) { is_over_146_years_apart(refused, captures) }

  claim if fails TimesTooFarApart(refused) {
    if is_out_of_range(refused, captures) {
      names_one_of(refused, matches)
    } else {
      overflows_a_stretch(refused, captures, matches, correction)
    }
  }

  plot = Plot(captures, matches, net_differences_of(captures, matches))
  runs = plot.runs(correction.stretch_ns)
  var latencies = List.filled(matches.size, 0)
  var stretches = List<Stretch>()
  for at, run in runs {
    invariant latencies.size == matches.size and stretches.size == at
    invariant every i in 0..at { fits(stretches[i], runs[i], correction.limit_ppb) }

    // No run overwrites an earlier one's latencies.
    invariant every i in 0..at {
      every point in runs[i] { latencies.get(point.at) == latency_of(point, stretches[i]) }
    }

    proof run_has_own_points(runs, at, plot.points, correction.stretch_ns)
    proof overflow_is_in_stretch(run, plot.points, captures, matches, correction)
    proof near_times_never_overflow(run, plot.points, captures, matches, correction)
    stretch = correct_stretch(run, matches, correction.limit_ppb, edit latencies)
    jumps = stretches.last() is some(previous) and is_jump(previous, stretch, correction)
    stretches.push(Stretch { ..stretch, jumps })
  }

  proof stretches_follow_runs(stretches, runs, plot.points, latencies, correction)
  pairs = List.filled_by(matches.size, at => Pair {
    key: matches[at].key,
    upstream: matches[at].upstream,
    downstream: matches[at].downstream,
    latency_ns: latencies[at],
  })

  prove is_plot_of(plot.points, captures, matches_of(pairs))
  Corrected { offset_ns: stretches.first()?.offset_ns, pairs, stretches }
}

// Fits a line to one stretch's points, and fills in their latencies.
fn correct_stretch<K>(
  run: [Point],
  matches: [Match<K>],
  limit_ppb: DriftLimit,
  edit latencies: [Int],
) -> Stretch fails TimesTooFarApart {
  require not run.is_empty()
  proved require is_in_time_order(run)
  proved require every point in run { point.at < matches.size == latencies.size }
  proved require every a in run {
    every b in run { a.at != b.at or a == b }
  }

  proved require every point in run { point.time_ns - run[0].time_ns < longest_stretch_ns }

  claim if succeeds {
    fits(result, run, limit_ppb) and result.earliest_ns == run[0].time_ns
  }

  claim if succeeds {
    every point in run { latencies[point.at] == latency_of(point, result) }
  }

  claim every at in 0..latencies.size {
    latencies[at] == (old latencies)[at] or any point in run { point.at == at }
  }

  claim if fails TimesTooFarApart(refused) {
    any point in run {
      names(refused, matches[point.at])
        and overflows_among(point, run, limit_ppb)
        and is_over_146_years(point.net_difference_ns.abs() - longest_delay_ns)
    }
  }

  earliest_ns = run[0].time_ns
  drift_ppb = estimate_drift(run, limit_ppb)
  prove every point in run {
    slide_of(point.time_ns - earliest_ns, drift_ppb).abs() <= most_slide_ns
  }

  proof overflow_is_among(run, drift_ppb, limit_ppb)
  fastest = run.min_by(point => less_slide(point, earliest_ns, drift_ppb)) else never
  offset_ns =
    Int.of(less_slide(fastest, earliest_ns, drift_ppb)) else fail too_far_apart(matches[fastest.at])

  for point in run {
    latencies[point.at] = Int.of(less_slide(point, earliest_ns, drift_ppb) - offset_ns)
      else fail latency_overflow(
        matches[point.at],
        point.net_difference_ns,
        matches[fastest.at],
        fastest.net_difference_ns,
      )
  }

  is_at_limit = limit_ppb > 0 and drift_ppb.abs() == limit_ppb
  Stretch { earliest_ns, pair_count: run.size, offset_ns, drift_ppb, is_at_limit }
}

// A point's net difference less its slide. That may not fit in an Int even if its latency does.
fn less_slide(point: Point, earliest_ns: Int, drift_ppb: Drift) -> i128 {
  claim result == point.net_difference_ns - slide_of(point.time_ns - earliest_ns, drift_ppb)

  point.net_difference_ns
    - ((i128(point.time_ns) - earliest_ns) * drift_ppb).floor_div(ns_per_second)
}

fn is_jump(previous: Stretch, stretch: Stretch, correction: DriftCorrection) -> Bool {
  claim result == jumps_from(
    previous.earliest_ns, previous.offset_ns, stretch.earliest_ns, stretch.offset_ns, correction,
  )

  length = correction.stretch_ns
  start = i128(previous.earliest_ns) - previous.earliest_ns.floor_mod(length)
  end = i128(stretch.earliest_ns) - stretch.earliest_ns.floor_mod(length) + length
  change = (i128(stretch.offset_ns) - previous.offset_ns).abs()
  change * ns_per_second > (end - start) * correction.limit_ppb
}
