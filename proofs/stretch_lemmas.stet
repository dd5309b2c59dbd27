// Why correcting each run, in its sorted order, corrects every point by its own stretch, and why
// only a corrupt timestamp makes that overflow.

part of stretches

proof fn stretches_follow_runs(
  stretches: [Stretch],
  runs: [[Point]],
  points: [Point],
  latencies: [Int],
  correction: DriftCorrection,
) {
  spec length = correction.stretch_ns

  require are_runs_of(runs, points, length),
    stretches.size == runs.size,
    latencies.size == points.size
  require every at, point in points { point.at == at }
  require every i in 0..runs.size {
    stretch_of(stretches[i].earliest_ns, length) == number_of(runs[i], length)
  }

  require every i in 0..runs.size { fits(stretches[i], runs[i], correction.limit_ppb) }
  require every i in 0..runs.size {
    every point in runs[i] { latencies.get(point.at) == latency_of(point, stretches[i]) }
  }

  require reports_jumps(stretches, correction)

  claim are_stretches_of(stretches, points, correction)
  claim every at, point in points { has_latency(point, latencies[at], stretches, length) }

  prove every i, stretch in stretches {
    fits(
      stretch,
      points_in(points, stretch_of(stretch.earliest_ns, length), length),
      correction.limit_ppb,
    )
  } by {
    fit_ignores_order(
      stretch,
      runs[i],
      points_in(points, number_of(runs[i], length), length),
      correction.limit_ppb,
    )
  }

  prove every at, point in points { has_latency(point, latencies[at], stretches, length) } by {
    if runs.find_where(run => number_of(run, length) == stretch_of(point.time_ns, length))
        is some(i) {
      prove points_in(points, number_of(runs[i], length), length).has(point)
    }
  }
}

proof fn fit_ignores_order(stretch: Stretch, a: [Point], b: [Point], limit_ppb: DriftLimit) {
  require is_permutation(a, b), fits(stretch, a, limit_ppb)

  claim fits(stretch, b, limit_ppb)

  drift_ignores_order(stretch.drift_ppb, a, b, limit_ppb)
}

proof fn overflow_ignores_order(a: [Point], b: [Point], limit_ppb: DriftLimit) {
  require is_permutation(a, b)

  claim every point in a {
    if overflows_among(point, a, limit_ppb) { overflows_among(point, b, limit_ppb) }
  }

  prove every drift_ppb: Drift {
    if is_drift_of(drift_ppb, a, limit_ppb) { is_drift_of(drift_ppb, b, limit_ppb) }
  } by {
    drift_ignores_order(drift_ppb, a, b, limit_ppb)
  }
}

proof fn overflow_is_among(run: [Point], drift_ppb: Drift, limit_ppb: DriftLimit) {
  require run.size > 0, is_in_time_order(run), is_drift_of(drift_ppb, run, limit_ppb)

  claim every blamed in run {
    every other in run {
      if overflows_after_slide(blamed, other, run[0].time_ns, drift_ppb) {
        overflows_among(blamed, run, limit_ppb)
      }
    }
  }
}

proof fn overflow_is_in_stretch<K: Copy>(
  run: [Point],
  points: [Point],
  captures: Captures,
  matches: [Match<K>],
  correction: DriftCorrection,
) {
  spec own = points_in(points, number_of(run, correction.stretch_ns), correction.stretch_ns)

  require is_plot_of(points, captures, matches), is_permutation(run, own)

  // `overflows_a_stretch` asks for a List of the points, and no List in code has more items.
  require points.size <= 1 << 48

  claim every point in run {
    if overflows_among(point, run, correction.limit_ppb) {
      matches.get(point.at) is some(found)
        and overflows_a_stretch(
          TimesTooFarApart { upstream: found.upstream, downstream: found.downstream },
          captures,
          matches,
          correction,
        )
    }
  }

  overflow_ignores_order(run, own, correction.limit_ppb)
}

proof fn near_times_never_overflow<K: Copy>(
  run: [Point],
  points: [Point],
  captures: Captures,
  matches: [Match<K>],
  correction: DriftCorrection,
) {
  require is_plot_of(points, captures, matches), is_in_time_order(run)
  require captures.has_all(matches)

  require every point in run {
    points.get(point.at) == point and point.time_ns - run[0].time_ns < correction.stretch_ns
  }

  claim if are_within_half_range(captures) {
    every point in run { not overflows_among(point, run, correction.limit_ppb) }
  }
}

pub proof fn latencies_are_not_negative<K: Copy>(
  stretches: [Stretch],
  pairs: [Pair<K>],
  captures: Captures,
  correction: DriftCorrection,
) {
  require is_corrected_by(stretches, pairs, captures, correction)

  claim every pair in pairs { pair.latency_ns >= 0 }
}
