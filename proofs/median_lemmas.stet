// Why the medians of neighboring runs give each stretch's typical difference.

part of strays

spec fn differences_at(number: Int, points: [Point], length: StretchLength) -> [Int] {
  points_in(points, number, length).map(point => point.difference_ns)
}

spec fn is_typical_of(typical: Int, number: Int, points: [Point], length: StretchLength) -> Bool {
  opaque

  is_lowest_median(
    typical,
    differences_at(number - 1, points, length),
    differences_at(number, points, length),
    differences_at(number + 1, points, length),
  )
}

proof fn neighbors_give_typical(
  typical: Int,
  runs: [[Point]],
  medians: [Int],
  at: Int,
  points: [Point],
  length: StretchLength,
) {
  require are_runs_of(runs, points, length), 0 <= at < runs.size, medians.size == runs.size
  require every i, run in runs {
    is_median_in(medians[i], run.map(point => point.difference_ns))
  }

  require typical == min(
    medians[at],
    min(
      if at > 0 and number_of(runs[at - 1], length) == number_of(runs[at], length) - 1 {
        medians[at - 1]
      } else {
        medians[at]
      },
      if at + 1 < runs.size and number_of(runs[at + 1], length) == number_of(runs[at], length) + 1 {
        medians[at + 1]
      } else {
        medians[at]
      },
    ),
  )

  claim is_typical_of(typical, number_of(runs[at], length), points, length)

  number = number_of(runs[at], length)
  median_of_run(medians[at], runs[at], points, length)
  if at > 0 and number_of(runs[at - 1], length) == number - 1 {
    median_of_run(medians[at - 1], runs[at - 1], points, length)
  } else {
    prove points_in(points, number - 1, length).size == 0
  }

  if at + 1 < runs.size and number_of(runs[at + 1], length) == number + 1 {
    median_of_run(medians[at + 1], runs[at + 1], points, length)
  } else {
    prove points_in(points, number + 1, length).size == 0
  }
}

proof fn median_of_run(median: Int, run: [Point], points: [Point], length: StretchLength) {
  spec own = differences_at(number_of(run, length), points, length)

  require is_permutation(run, points_in(points, number_of(run, length), length))
  require is_median_in(median, run.map(point => point.difference_ns))

  claim is_median_in(median, own) and has_no_median_below(median, own)

  permutation_map(
    run,
    points_in(points, number_of(run, length), length),
    point => point.difference_ns,
  )
  prove is_median_in(median, own)
}

proof fn typicals_decide_strays<K: Copy>(
  points: [Point],
  upstream: [Message],
  downstream: [Message],
  delays: Delays,
  candidates: [Match<K>],
  limit: StrayLimit,
  length: StretchLength,
) {
  require is_plot_of(points, upstream, downstream, delays, candidates)

  claim every at, point in points {
    every typical: NetDifference {
      if is_typical_of(typical, stretch_of(point.time_ns, length), points, length) {
        is_set_aside(candidates[at], upstream, downstream, delays, candidates, limit, length)
          == (typical - point.difference_ns > limit)
      }
    }
  } by {
    number = stretch_of(point.time_ns, length)
    plot_has_same_differences(number - 1, points, upstream, downstream, delays, candidates, length)
    plot_has_same_differences(number, points, upstream, downstream, delays, candidates, length)
    plot_has_same_differences(number + 1, points, upstream, downstream, delays, candidates, length)
  }
}

proof fn plot_has_same_differences<K: Copy>(
  number: Int,
  points: [Point],
  upstream: [Message],
  downstream: [Message],
  delays: Delays,
  candidates: [Match<K>],
  length: StretchLength,
) {
  require is_plot_of(points, upstream, downstream, delays, candidates)
  decreases points.size

  claim differences_at(number, points, length)
    == differences_in(number, upstream, downstream, delays, candidates, length)

  if points.size > 0 {
    last = points.size - 1
    plot_has_same_differences(
      number,
      points[..last],
      upstream,
      downstream,
      delays,
      candidates[..last],
      length,
    )
  }
}
