// Plots matches by upstream time, and cuts the plot into stretches. The points of one stretch, in
// order of time, are its *run*. Strays and drifts are both found from runs.

part proofs/cut_lemmas

import ./delays { NetDifference }
import ./differences { Captures }
import ./drift { Point, is_in_time_order }
import ./matching { Match }

// One day.
pub const longest_stretch_ns = 86_400_000_000_000

pub type StretchLength = Int where 1 <= it <= longest_stretch_ns

pub fn stretch_number(time_ns: Int, length: StretchLength) -> Int {
  claim result == stretch_of(time_ns, length)

  time_ns.floor_div(length)
}

// A point for each match. The code needs them in order of time, and the rules in the matches'
// order.
pub type Plot { by_time: List<Point>, pub readonly points: ProofOnly<List<Point>> }
  claim is_in_time_order(@by_time) and is_permutation(@by_time, @points)

pub fn Plot.new<K: Copy>(
  captures: Captures,
  matches: [Match<K>],
  net_differences: [NetDifference],
) -> Plot {
  proved require captures.has_all(matches), net_differences == captures.net_differences(matches)

  claim is_plot_of(result.points, captures, matches)

  var points = List.filled_by(matches.size, at => Point {
    at,
    time_ns: captures.upstream[matches[at].upstream].time_ns,
    net_difference_ns: net_differences[at],
  })

  spec unsorted = points
  points.sort_by_int(point => point.time_ns)
  Plot { by_time: points, points: proof_only(unsorted) }
}

// Returns a run for each stretch that has any points.
pub fn Plot.runs(self, length: StretchLength) -> List<[Point]> {
  claim are_runs_of(result, @points, length)

  proof chunks_are_runs(@by_time, length)
  @by_time.chunks_by(point => stretch_number(point.time_ns, length))
}

// The number of the stretch that holds this time. Stretch 0 starts at time 0, and -1 ends there.
pub spec fn stretch_of(time_ns: Int, length: StretchLength) -> Int {
  opaque

  claim result * length <= time_ns < (result + 1) * length

  if time_ns >= 0 { time_ns / length } else { -1 - (-1 - time_ns) / length }
}

pub spec fn points_in(points: [Point], number: Int, length: StretchLength) -> [Point] {
  points.filter(point => stretch_of(point.time_ns, length) == number)
}

// Whether there's a point for each match, in the same order.
pub spec fn is_plot_of<K: Copy>(points: [Point], captures: Captures, matches: [Match<K>]) -> Bool {
  points.size == matches.size and every at, point in points {
    point.at == at
      and point.time_ns == captures.upstream_time(matches[at].upstream)
      and point.net_difference_ns
        == captures.net_difference(matches[at].upstream, matches[at].downstream)
  }
}

// The number of the stretch that a run's first point is in.
pub spec fn number_of(run: [Point], length: StretchLength) -> Int {
  stretch_of(run.first()?.time_ns else 0, length)
}

// Whether each stretch that has points has a run of them, and all is in order of time.
pub spec fn are_runs_of(runs: [[Point]], points: [Point], length: StretchLength) -> Bool {
  (every run in runs {
    run.size > 0
      and is_in_time_order(run)
      and is_permutation(run, points_in(points, number_of(run, length), length))
  })
    and (every point in points {
      any run in runs { number_of(run, length) == stretch_of(point.time_ns, length) }
    })
    and every i in 0..runs.size {
      every j in 0..i { number_of(runs[j], length) < number_of(runs[i], length) }
    }
}
