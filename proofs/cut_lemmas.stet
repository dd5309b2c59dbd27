// Why sorting points by time puts each stretch's side by side.

part of stretches

proof fn stretches_keep_order(a: Int, b: Int, length: StretchLength) {
  claim if a <= b { stretch_of(a, length) <= stretch_of(b, length) }
}

proof fn chunks_are_runs(points: [Point], length: StretchLength) {
  spec runs = points.chunks_by(point => stretch_of(point.time_ns, length))

  require is_in_time_order(points)
  decreases points.size

  claim are_runs_of(runs, points, length)

  if points.size == 0 { return }
  first = runs[0]
  rest = points[first.size..]
  later = rest.chunks_by(point => stretch_of(point.time_ns, length))
  number = number_of(points, length)
  prove identical(first, points[..first.size])
  prove identical(runs, [first] + later)
  prove every point in first { stretch_of(point.time_ns, length) == number }
  prove rest.size == 0 or number_of(rest, length) != number
  prove every point in rest { stretch_of(point.time_ns, length) > number } by {
    stretches_keep_order(points[0].time_ns, rest[0].time_ns, length)
    stretches_keep_order(rest[0].time_ns, point.time_ns, length)
  }

  chunks_are_runs(rest, length)
  one_more_run(first, later, rest, length)
  prove identical(points, first + rest)
}

proof fn one_more_run(first: [Point], later: [[Point]], rest: [Point], length: StretchLength) {
  spec number = number_of(first, length)

  require first.size > 0, is_in_time_order(first), are_runs_of(later, rest, length)
  require every point in first { stretch_of(point.time_ns, length) == number }
  require every point in rest { stretch_of(point.time_ns, length) > number }

  claim are_runs_of([first] + later, first + rest, length)

  prove identical(points_in(first + rest, number, length), first)
  prove every run in later { number_of(run, length) > number } by {
    prove points_in(rest, number_of(run, length), length).size > 0
  }

  prove every run in later {
    identical(
      points_in(first + rest, number_of(run, length), length),
      points_in(rest, number_of(run, length), length),
    )
  }
}
