// Why sorting points by time puts each stretch's side by side.

part of stretches

proof fn stretches_keep_order(a: Int, b: Int, length: StretchLength) {
  claim if a <= b { stretch_of(a, length) <= stretch_of(b, length) }
}

proof fn chunks_are_runs(points: [Point], length: StretchLength) {
  spec runs = points.chunks_by(point => stretch_of(point.time_ns, length))

  require is_in_time_order(points)
  decreases points.size

  claim are_runs_of(runs, points, length)

  if points.size == 0 { return }
  first = runs[0]
  rest = points[first.size..]
  later = rest.chunks_by(point => stretch_of(point.time_ns, length))
  number = number_of(points, length)
  prove identical(first, points[..first.size])
  prove identical(runs, [first] + later)
  prove every point in first { stretch_of(point.time_ns, length) == number }
  prove rest.size == 0 or number_of(rest, length) != number
  prove every point in rest { stretch_of(point.time_ns, length) > number } by {
    stretches_keep_order(points[0].time_ns, rest[0].time_ns, length)
    stretches_keep_order(rest[0].time_ns, point.time_ns, length)
  }

  chunks_are_runs(rest, length)
  one_more_run(first, later, rest, length)
  prove identical(points, first + rest)
}

proof fn one_more_run(first: [Point], later: [[Point]], rest: [Point], length: StretchLength) {
  spec number = number_of(first, length)

  require first.size > 0, is_in_time_order(first), are_runs_of(later, rest, length)
  require every point in first { stretch_of(point.time_ns, length) == number }
  require every point in rest { stretch_of(point.time_ns, length) > number }

  claim are_runs_of([first] + later, first + rest, length)

  prove identical(points_in(first + rest, number, length), first)
  prove every run in later { number_of(run, length) > number } by {
    prove points_in(rest, number_of(run, length), length).size > 0
  }

  prove every run in later {
    identical(
      points_in(first + rest, number_of(run, length), length),
      points_in(rest, number_of(run, length), length),
    )
  }
}

pub proof fn runs_ignore_order(
  runs: [[Point]],
  sorted: [Point],
  points: [Point],
  length: StretchLength,
) {
  require are_runs_of(runs, sorted, length), is_permutation(sorted, points)

  claim are_runs_of(runs, points, length)

  prove every run in runs {
    is_permutation(run, points_in(points, number_of(run, length), length))
  } by {
    number = number_of(run, length)
    permutation_filter(sorted, points, point => stretch_of(point.time_ns, length) == number)
    permutation_transitive(
      run,
      points_in(sorted, number, length),
      points_in(points, number, length),
    )
  }
}

// No two runs share a point, and no two points share a place.
pub proof fn run_has_own_points(runs: [[Point]], at: Int, points: [Point], length: StretchLength) {
  require are_runs_of(runs, points, length), 0 <= at < runs.size
  require every i, point in points { point.at == i }

  claim every point in runs[at] {
    point.at < points.size
      and point == points[point.at]
      and stretch_of(point.time_ns, length) == number_of(runs[at], length)
  }

  claim every i in 0..at {
    every earlier in runs[i] {
      every point in runs[at] { earlier.at != point.at }
    }
  }

  prove every run in runs {
    every point in run {
      points.has(point) and stretch_of(point.time_ns, length) == number_of(run, length)
    }
  }
}

proof fn run_is_short(runs: [[Point]], at: Int, points: [Point], length: StretchLength) {
  require are_runs_of(runs, points, length), 0 <= at < runs.size

  claim every point in runs[at] { point.time_ns - runs[at][0].time_ns < length }

  prove every point in runs[at] {
    stretch_of(point.time_ns, length) == stretch_of(runs[at][0].time_ns, length)
  }
}

pub proof fn every_point_has_a_run(runs: [[Point]], points: [Point], length: StretchLength) {
  require are_runs_of(runs, points, length)

  claim every point in points {
    any run in runs {
      run.has(point) and number_of(run, length) == stretch_of(point.time_ns, length)
    }
  }

  prove every point in points {
    points_in(points, stretch_of(point.time_ns, length), length).has(point)
  }
}
