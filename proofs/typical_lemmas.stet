// Why going through the runs in order gives each stretch's typical difference.

part of strays

spec fn net_differences_at(number: Int, points: [Point], length: StretchLength) -> [Int] {
  points_in(points, number, length).map(point => point.net_difference_ns)
}

// Whether the stretch's strays are just those that are more than the stray limit below `typical`.
spec fn is_typical_of<K: Copy>(typical: Int, number: Int, sifting: StretchSifting<K>) -> Bool {
  opaque

  every net_difference in sifting.net_differences_in(number) {
    sifting.is_stray_in(number, net_difference)
      == (typical - net_difference > sifting.stray_limit_ns)
  }
}

spec fn is_smallest(smallest: NetDifference?, values: [Int]) -> Bool {
  least = smallest else return values.size == 0
  values.has(least) and every value in values { least <= value }
}

spec fn is_fastest_from(fastest: NetDifference?, least: Int, points: [Point]) -> Bool {
  smallest = fastest else return every point in points { point.net_difference_ns < least }
  least <= smallest
    and (any point in points { point.net_difference_ns == smallest })
    and every point in points {
      point.net_difference_ns < least or smallest <= point.net_difference_ns
    }
}

proof fn neighbors_give_typical<K: Copy>(
  typical: Int,
  previous_fastest: NetDifference?,
  runs: [[Point]],
  medians: [Int],
  at: Int,
  points: [Point],
  sifting: StretchSifting<K>,
) {
  spec length = sifting.length

  require is_plot_of(points, sifting.captures, sifting.candidates)
  require are_runs_of(runs, points, length), 0 <= at < runs.size, medians.size == runs.size
  require every i, run in runs {
    is_median_in(medians[i], run.map(point => point.net_difference_ns))
  }

  require is_smallest(previous_fastest, sifting.pairs_before(number_of(runs[at], length)))
  require typical == min(
    if previous_fastest is some(fastest) { min(medians[at], fastest) } else { medians[at] },
    if at + 1 < runs.size and number_of(runs[at + 1], length) == number_of(runs[at], length) + 1 {
      medians[at + 1]
    } else {
      medians[at]
    },
  )

  claim is_typical_of(typical, number_of(runs[at], length), sifting)
  claim any point in runs[at] { typical <= point.net_difference_ns }

  number = number_of(runs[at], length)
  plot_has_same_net_differences(number, points, sifting)
  plot_has_same_net_differences(number + 1, points, sifting)
  median_of_run(medians[at], runs[at], points, length)
  median_decides_strays(
    medians[at],
    net_differences_at(number, points, length),
    net_differences_at(number, points, length),
    sifting.stray_limit_ns,
  )
  if at + 1 < runs.size and number_of(runs[at + 1], length) == number + 1 {
    // The next run is the whole of the next stretch, so it has that stretch's median.
    median_of_run(medians[at + 1], runs[at + 1], points, length)
    median_decides_strays(
      medians[at + 1],
      net_differences_at(number + 1, points, length),
      net_differences_at(number, points, length),
      sifting.stray_limit_ns,
    )
  } else {
    prove points_in(points, number + 1, length).size == 0
  }
}

proof fn median_of_run(median: Int, run: [Point], points: [Point], length: StretchLength) {
  require is_permutation(run, points_in(points, number_of(run, length), length))
  require is_median_in(median, run.map(point => point.net_difference_ns))

  claim is_median_in(median, net_differences_at(number_of(run, length), points, length))
}

proof fn nothing_is_before_first_run<K: Copy>(
  runs: [[Point]],
  points: [Point],
  sifting: StretchSifting<K>,
) {
  spec length = sifting.length

  require is_plot_of(points, sifting.captures, sifting.candidates)
  require are_runs_of(runs, points, length)

  claim runs.size == 0 or sifting.pairs_before(number_of(runs[0], length)).size == 0

  if runs.size == 0 { return }
  empty_stretches_change_nothing(Int.min_value(), number_of(runs[0], length), points, sifting)
}

proof fn pairs_are_before_next_run<K: Copy>(
  fastest: NetDifference?,
  typical: Int,
  runs: [[Point]],
  at: Int,
  points: [Point],
  sifting: StretchSifting<K>,
) {
  spec length = sifting.length

  require is_plot_of(points, sifting.captures, sifting.candidates)
  require are_runs_of(runs, points, length), 0 <= at < runs.size
  require is_typical_of(typical, number_of(runs[at], length), sifting)
  require any point in runs[at] { typical <= point.net_difference_ns }
  require is_fastest_from(fastest, typical - sifting.stray_limit_ns, runs[at])

  claim at + 1 == runs.size
    or is_smallest(fastest, sifting.pairs_before(number_of(runs[at + 1], length)))

  if at + 1 == runs.size { return }
  number = number_of(runs[at], length)
  plot_has_same_net_differences(number, points, sifting)
  own = sifting.net_differences_in(number)
  prove every point in runs[at] { own.has(point.net_difference_ns) }
  prove every net_difference in own {
    any point in runs[at] { point.net_difference_ns == net_difference }
  }

  prove is_smallest(fastest, sifting.pairs_before(number + 1))
  empty_stretches_change_nothing(number + 1, number_of(runs[at + 1], length), points, sifting)
}

proof fn empty_stretches_change_nothing<K: Copy>(
  from: Int,
  to: Int,
  points: [Point],
  sifting: StretchSifting<K>,
) {
  require is_plot_of(points, sifting.captures, sifting.candidates), Int.min_value() <= from <= to
  require every point in points { not (from <= stretch_of(point.time_ns, sifting.length) < to) }
  decreases to - from

  claim identical(sifting.pairs_before(to), sifting.pairs_before(from))

  if from == to { return }
  empty_stretches_change_nothing(from, to - 1, points, sifting)
}

proof fn typicals_decide_strays<K: Copy>(
  typicals: [Int],
  points: [Point],
  sifting: StretchSifting<K>,
) {
  require is_plot_of(points, sifting.captures, sifting.candidates), typicals.size == points.size
  require every at, point in points {
    is_typical_of(typicals[at], stretch_of(point.time_ns, sifting.length), sifting)
  }

  claim every at, point in points {
    sifting.as_sifting().is_set_aside(sifting.candidates[at])
      == (typicals[at] - point.net_difference_ns > sifting.stray_limit_ns)
  }
}

proof fn plot_has_same_net_differences<K: Copy>(
  number: Int,
  points: [Point],
  sifting: StretchSifting<K>,
) {
  require is_plot_of(points, sifting.captures, sifting.candidates)
  decreases points.size

  claim net_differences_at(number, points, sifting.length) == sifting.net_differences_in(number)

  if points.size > 0 {
    last = points.size - 1
    plot_has_same_net_differences(number, points[..last], StretchSifting {
      ..sifting,
      candidates: sifting.candidates[..last],
    })
  }
}
