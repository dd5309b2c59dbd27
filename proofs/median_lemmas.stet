// Why going through the runs in order gives each stretch's typical difference.

part of strays

spec fn net_differences_at(number: Int, points: [Point], length: StretchLength) -> [Int] {
  points_in(points, number, length).map(point => point.net_difference_ns)
}

// Whether the stretch's strays are just those that are more than the limit below `typical`.
spec fn is_typical_of<K: Copy>(
  typical: Int,
  number: Int,
  captures: Captures,
  candidates: [Match<K>],
  limit: StrayLimit,
  length: StretchLength,
) -> Bool {
  opaque

  previous_pairs = pairs_before(number, captures, candidates, limit, length)
  own = net_differences_in(number, captures, candidates, length)
  next = net_differences_in(number + 1, captures, candidates, length)
  every difference in own {
    is_stray_among(difference, previous_pairs, own, next, limit) == (typical - difference > limit)
  }
}

spec fn is_median_in(median: Int, values: [Int]) -> Bool {
  values.has(median) and is_lower_median(median, values)
}

spec fn is_smallest(smallest: NetDifference?, values: [Int]) -> Bool {
  least = smallest else return values.size == 0
  values.has(least) and every value in values { least <= value }
}

spec fn is_fastest_from(fastest: NetDifference?, least: Int, points: [Point]) -> Bool {
  smallest = fastest else return every point in points { point.net_difference_ns < least }
  least <= smallest
    and (any point in points { point.net_difference_ns == smallest })
    and every point in points {
      point.net_difference_ns < least or smallest <= point.net_difference_ns
    }
}

proof fn neighbors_give_typical<K: Copy>(
  typical: Int,
  previous_fastest: NetDifference?,
  runs: [[Point]],
  medians: [Int],
  at: Int,
  points: [Point],
  captures: Captures,
  candidates: [Match<K>],
  limit: StrayLimit,
  length: StretchLength,
) {
  require is_plot_of(points, captures, candidates)
  require are_runs_of(runs, points, length), 0 <= at < runs.size, medians.size == runs.size
  require every i, run in runs {
    is_median_in(medians[i], run.map(point => point.net_difference_ns))
  }

  require is_smallest(
    previous_fastest,
    pairs_before(number_of(runs[at], length), captures, candidates, limit, length),
  )
  require typical == min(
    if previous_fastest is some(fastest) { min(medians[at], fastest) } else { medians[at] },
    if at + 1 < runs.size and number_of(runs[at + 1], length) == number_of(runs[at], length) + 1 {
      medians[at + 1]
    } else {
      medians[at]
    },
  )

  claim is_typical_of(typical, number_of(runs[at], length), captures, candidates, limit, length)
  claim any point in runs[at] { typical <= point.net_difference_ns }

  number = number_of(runs[at], length)
  plot_has_same_net_differences(number, points, captures, candidates, length)
  plot_has_same_net_differences(number + 1, points, captures, candidates, length)
  median_of_run(medians[at], runs[at], points, length)
  median_decides_strays(
    medians[at],
    net_differences_at(number, points, length),
    net_differences_at(number, points, length),
    limit,
  )
  if at + 1 < runs.size and number_of(runs[at + 1], length) == number + 1 {
    // The next run is the whole of the next stretch, so it has that stretch's median.
    median_of_run(medians[at + 1], runs[at + 1], points, length)
    median_decides_strays(
      medians[at + 1],
      net_differences_at(number + 1, points, length),
      net_differences_at(number, points, length),
      limit,
    )
  } else {
    prove points_in(points, number + 1, length).size == 0
  }
}

proof fn median_of_run(median: Int, run: [Point], points: [Point], length: StretchLength) {
  require is_permutation(run, points_in(points, number_of(run, length), length))
  require is_median_in(median, run.map(point => point.net_difference_ns))

  claim is_median_in(median, net_differences_at(number_of(run, length), points, length))
}

// There's only one lower median, so `is_stray` can mean no other.
proof fn median_decides_strays(median: Int, values: [Int], judged: [Int], limit: StrayLimit) {
  require is_median_in(median, values)

  claim every difference in judged {
    is_stray(difference, values, limit) == (median - difference > limit)
  }
}

proof fn nothing_is_before_first_run<K: Copy>(
  runs: [[Point]],
  points: [Point],
  captures: Captures,
  candidates: [Match<K>],
  limit: StrayLimit,
  length: StretchLength,
) {
  require is_plot_of(points, captures, candidates)
  require are_runs_of(runs, points, length)

  claim runs.size == 0
    or pairs_before(number_of(runs[0], length), captures, candidates, limit, length).size == 0

  if runs.size == 0 { return }
  empty_stretches_change_nothing(
    Int.min_value(),
    number_of(runs[0], length),
    points,
    captures,
    candidates,
    limit,
    length,
  )
}

proof fn pairs_are_before_next_run<K: Copy>(
  fastest: NetDifference?,
  typical: Int,
  runs: [[Point]],
  at: Int,
  points: [Point],
  captures: Captures,
  candidates: [Match<K>],
  limit: StrayLimit,
  length: StretchLength,
) {
  require is_plot_of(points, captures, candidates)
  require are_runs_of(runs, points, length), 0 <= at < runs.size
  require is_typical_of(typical, number_of(runs[at], length), captures, candidates, limit, length)
  require any point in runs[at] { typical <= point.net_difference_ns }
  require is_fastest_from(fastest, typical - limit, runs[at])

  claim at + 1 == runs.size
    or is_smallest(
      fastest,
      pairs_before(number_of(runs[at + 1], length), captures, candidates, limit, length),
    )

  if at + 1 == runs.size { return }
  number = number_of(runs[at], length)
  plot_has_same_net_differences(number, points, captures, candidates, length)
  own = net_differences_in(number, captures, candidates, length)
  prove every point in runs[at] { own.has(point.net_difference_ns) }
  prove every difference in own {
    any point in runs[at] { point.net_difference_ns == difference }
  }

  prove is_smallest(fastest, pairs_before(number + 1, captures, candidates, limit, length))
  empty_stretches_change_nothing(
    number + 1,
    number_of(runs[at + 1], length),
    points,
    captures,
    candidates,
    limit,
    length,
  )
}

proof fn empty_stretches_change_nothing<K: Copy>(
  from: Int,
  to: Int,
  points: [Point],
  captures: Captures,
  candidates: [Match<K>],
  limit: StrayLimit,
  length: StretchLength,
) {
  require is_plot_of(points, captures, candidates), Int.min_value() <= from <= to
  require every point in points { not (from <= stretch_of(point.time_ns, length) < to) }
  decreases to - from

  claim identical(
    pairs_before(to, captures, candidates, limit, length),
    pairs_before(from, captures, candidates, limit, length),
  )

  if from == to { return }
  empty_stretches_change_nothing(from, to - 1, points, captures, candidates, limit, length)
}

proof fn typicals_decide_strays<K: Copy>(
  typicals: [Int],
  points: [Point],
  captures: Captures,
  candidates: [Match<K>],
  limit: StrayLimit,
  length: StretchLength,
) {
  require is_plot_of(points, captures, candidates), typicals.size == points.size
  require every at, point in points {
    is_typical_of(
      typicals[at],
      stretch_of(point.time_ns, length),
      captures,
      candidates,
      limit,
      length,
    )
  }

  claim every at, point in points {
    is_set_aside(candidates[at], captures, candidates, limit, length)
      == (typicals[at] - point.net_difference_ns > limit)
  }
}

proof fn plot_has_same_net_differences<K: Copy>(
  number: Int,
  points: [Point],
  captures: Captures,
  candidates: [Match<K>],
  length: StretchLength,
) {
  require is_plot_of(points, captures, candidates)
  decreases points.size

  claim net_differences_at(number, points, length)
    == net_differences_in(number, captures, candidates, length)

  if points.size > 0 {
    last = points.size - 1
    plot_has_same_net_differences(number, points[..last], captures, candidates[..last], length)
  }
}
