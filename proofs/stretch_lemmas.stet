// Why correcting each run, in its sorted order, corrects every point by its own stretch.

part of stretches

proof fn stretches_follow_runs(
  stretches: [Stretch],
  runs: [[Point]],
  points: [Point],
  latencies: [Int],
  correction: DriftCorrection,
) {
  spec length = correction.stretch_ns

  require are_runs_of(runs, points, length),
    stretches.size == runs.size,
    latencies.size == points.size
  require every at, point in points { point.at == at }
  require every i in 0..runs.size {
    stretch_of(stretches[i].earliest_ns, length) == number_of(runs[i], length)
  }

  require every i in 0..runs.size { fits(stretches[i], runs[i], correction.limit_ppb) }
  require every i in 0..runs.size {
    every point in runs[i] { latencies.get(point.at) == latency_of(point, stretches[i]) }
  }

  require reports_jumps(stretches, correction)

  claim are_stretches_of(stretches, points, correction)
  claim every at, point in points { has_latency(point, latencies[at], stretches, length) }

  prove every i, stretch in stretches {
    fits(
      stretch,
      points_in(points, stretch_of(stretch.earliest_ns, length), length),
      correction.limit_ppb,
    )
  } by {
    fit_ignores_order(
      stretch,
      runs[i],
      points_in(points, number_of(runs[i], length), length),
      correction.limit_ppb,
    )
  }

  prove every at, point in points { has_latency(point, latencies[at], stretches, length) } by {
    if runs.find_where(run => number_of(run, length) == stretch_of(point.time_ns, length))
        is some(i) {
      prove points_in(points, number_of(runs[i], length), length).has(point)
      prove runs[i].has(point)
      prove latencies[at] == latency_of(point, stretches[i])
    }
  }
}

proof fn fit_ignores_order(stretch: Stretch, a: [Point], b: [Point], limit_ppb: DriftLimit) {
  require is_permutation(a, b), fits(stretch, a, limit_ppb)

  claim fits(stretch, b, limit_ppb)

  prove every point in a { b.has(point) }
  prove every point in b { a.has(point) }

  drift_ignores_order(stretch.drift_ppb, a, b, limit_ppb)
}
