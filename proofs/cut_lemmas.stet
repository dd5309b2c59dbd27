// Why sorting points by time puts each stretch's side by side.

part of runs

proof fn chunks_are_runs(points: [Point], length: StretchLength) {
  spec runs = points.chunks_by(point => stretch_of(point.time_ns, length))

  require is_in_time_order(points)
  decreases points.size

  claim are_runs_of(runs, points, length)

  if points.size == 0 { return }
  first = runs[0]
  rest = points[first.size..]
  later = rest.chunks_by(point => stretch_of(point.time_ns, length))
  number = number_of(points, length)
  prove identical(first, points[..first.size])
  prove identical(runs, [first] + later)
  prove every point in rest { stretch_of(point.time_ns, length) > number }

  chunks_are_runs(rest, length)
  one_more_run(first, later, rest, length)
}

proof fn one_more_run(first: [Point], later: [[Point]], rest: [Point], length: StretchLength) {
  spec number = number_of(first, length)

  require first.size > 0, is_in_time_order(first), are_runs_of(later, rest, length)
  require every point in first { stretch_of(point.time_ns, length) == number }
  require every point in rest { stretch_of(point.time_ns, length) > number }

  claim are_runs_of([first] + later, first + rest, length)

  prove identical(points_in(first + rest, number, length), first)
  prove every run in later { number_of(run, length) > number }
}

// No two runs share a point, and no two points share a place.
pub proof fn run_has_own_points(runs: [[Point]], at: Int, points: [Point], length: StretchLength) {
  require are_runs_of(runs, points, length), 0 <= at < runs.size
  require every i, point in points { point.at == i }

  claim every point in runs[at] {
    point.at < points.size
      and point == points[point.at]
      and stretch_of(point.time_ns, length) == number_of(runs[at], length)
  }

  claim every i in 0..at {
    every earlier in runs[i] {
      every point in runs[at] { earlier.at != point.at }
    }
  }

  prove every run in runs {
    every point in run {
      points.has(point) and stretch_of(point.time_ns, length) == number_of(run, length)
    }
  }
}

pub proof fn every_point_has_a_run(runs: [[Point]], points: [Point], length: StretchLength) {
  require are_runs_of(runs, points, length)

  claim every point in points {
    any run in runs {
      run.has(point) and number_of(run, length) == stretch_of(point.time_ns, length)
    }
  }
}
