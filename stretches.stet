// Cuts upstream time into stretches, and takes each one's own offset and drift out of its
// latencies.

part proofs/cut_lemmas

import ./capture { Message }
import ./drift { Drift, DriftLimit, Point, estimate_drift, is_in_time_order, ns_per_second }
import ./matching { Match }
import ./offset {
  Corrected, Pair, TimesTooFarApart, differences_of, is_out_of_range, time_difference,
  too_far_apart,
}

// From a nanosecond to a day.
pub type StretchLength = Int where 1 <= it <= 86_400_000_000_000

// README.md says how to choose these.
pub data DriftCorrection { stretch_ns: StretchLength, limit_ppb: DriftLimit }

// A stretch of upstream time that has pairs, and how they were corrected.
pub data Stretch {
  // The upstream time of its earliest pair, from which each pair's slide is measured.
  earliest_ns: Int,
  pair_count: Size,
  // The smallest of its pairs' time differences, each less its slide.
  offset_ns: Int,
  drift_ppb: Drift,
  // Whether the offset is further from the previous stretch's than the drift limit can explain.
  jumps: Bool = false,
}

// The number of the stretch that holds this time. Stretch 0 starts at time 0, and -1 ends there.
pub spec fn stretch_of(time_ns: Int, length: StretchLength) -> Int {
  opaque

  claim result * length <= time_ns < (result + 1) * length

  if time_ns >= 0 { time_ns / length } else { -1 - (-1 - time_ns) / length }
}

pub spec fn points_in(points: [Point], number: Int, length: StretchLength) -> [Point] {
  points.filter(point => stretch_of(point.time_ns, length) == number)
}

// Whether there's a point for each match, in the same order.
pub spec fn is_plot_of<K: Copy>(
  points: [Point],
  upstream: [Message],
  downstream: [Message],
  matches: [Match<K>],
) -> Bool {
  points.size == matches.size and every at, point in points {
    point.at == at
      and point.time_ns == time_of(upstream, matches[at].upstream)
      and point.difference_ns
        == time_difference(upstream, downstream, matches[at].upstream, matches[at].downstream)
  }
}

pub spec fn time_of(messages: [Message], at: Int) -> Int { messages.get(at)?.time_ns else 0 }

// The number of the stretch that a run's first point is in.
pub spec fn number_of(run: [Point], length: StretchLength) -> Int {
  stretch_of(run.first()?.time_ns else 0, length)
}

// Whether each stretch that has points has a *run* of them, and all is in order of time.
pub spec fn are_runs_of(runs: [[Point]], points: [Point], length: StretchLength) -> Bool {
  (every run in runs {
    run.size > 0
      and is_in_time_order(run)
      and is_permutation(run, points_in(points, number_of(run, length), length))
  })
    and (every point in points {
      any run in runs { number_of(run, length) == stretch_of(point.time_ns, length) }
    })
    and every i in 0..runs.size {
      every j in 0..i { number_of(runs[j], length) < number_of(runs[i], length) }
    }
}

pub fn stretch_number(time_ns: Int, length: StretchLength) -> Int {
  claim result == stretch_of(time_ns, length)

  time_ns.floor_div(length)
}

pub fn plot<K: Copy>(upstream: [Message], downstream: [Message], matches: [Match<K>]) -> List<Point>
    fails TimesTooFarApart {
  proved require every found in matches {
    found.upstream < upstream.size and found.downstream < downstream.size
  }

  claim if succeeds { is_plot_of(result, upstream, downstream, matches) }
  claim if fails TimesTooFarApart(refused) {
    is_out_of_range(upstream, downstream, refused) and any found in matches {
      found.upstream == refused.upstream and found.downstream == refused.downstream
    }
  }

  differences = differences_of(upstream, downstream, matches)
  List.filled_by(matches.size, at => Point {
    at,
    time_ns: upstream[matches[at].upstream].time_ns,
    difference_ns: differences[at],
  })
}

// Returns the runs of these points, which have to be in order of time.
pub fn cut(points: [Point], length: StretchLength) -> List<[Point]> {
  proved require is_in_time_order(points)

  claim are_runs_of(result, points, length)

  proof chunks_are_runs(points, length)
  points.chunks_by(point => stretch_number(point.time_ns, length))
}

pub fn correct_by_stretch<K: Copy + Owned>(
  upstream: [Message],
  downstream: [Message],
  matches: [Match<K>],
  correction: DriftCorrection,
) -> Corrected<K> fails TimesTooFarApart {
  proved require every found in matches {
    found.upstream < upstream.size and found.downstream < downstream.size
  }

  var points = plot(upstream, downstream, matches)
  points.sort_by_int(point => point.time_ns)
  var latencies = List.filled(matches.size, 0)
  var stretches = List<Stretch>()
  for run in cut(points, correction.stretch_ns) {
    stretch = correct_stretch(run, matches, correction.limit_ppb, edit latencies)
    jumps = stretches.last() is some(previous) and is_jump(previous, stretch, correction)
    stretches.push(Stretch { ..stretch, jumps })
  }

  pairs = List.filled_by(matches.size, at => Pair {
    key: matches[at].key,
    upstream: matches[at].upstream,
    downstream: matches[at].downstream,
    latency_ns: latencies[at],
  })

  Corrected { offset_ns: stretches.first()?.offset_ns, pairs, stretches }
}

// Fits a line to one stretch's points, and fills in their latencies.
fn correct_stretch<K>(
  run: [Point],
  matches: [Match<K>],
  limit_ppb: DriftLimit,
  edit latencies: [Int],
) -> Stretch fails TimesTooFarApart {
  require not run.is_empty()
  proved require is_in_time_order(run)
  proved require every point in run { point.at < matches.size == latencies.size }

  earliest_ns = run[0].time_ns
  drift_ppb = estimate_drift(run, limit_ppb)
  fastest = run.min_by(point => less_slide(point, earliest_ns, drift_ppb)) else never
  offset_ns =
    Int.of(less_slide(fastest, earliest_ns, drift_ppb)) else fail too_far_apart(matches[fastest.at])

  for point in run {
    latencies[point.at] = Int.of(less_slide(point, earliest_ns, drift_ppb) - offset_ns) else {
      // Either pair may be the corrupt one, so blame the one whose timestamps are further apart.
      blamed = if i128(point.difference_ns) + fastest.difference_ns >= 0 { point } else { fastest }
      fail too_far_apart(matches[blamed.at])
    }
  }

  Stretch { earliest_ns, pair_count: run.size, offset_ns, drift_ppb }
}

// A point's time difference less its slide. That may not fit in an Int even if its latency does.
fn less_slide(point: Point, earliest_ns: Int, drift_ppb: Drift) -> i128 {
  point.difference_ns - ((i128(point.time_ns) - earliest_ns) * drift_ppb).floor_div(ns_per_second)
}

fn is_jump(previous: Stretch, stretch: Stretch, correction: DriftCorrection) -> Bool {
  length = correction.stretch_ns
  start = i128(previous.earliest_ns) - previous.earliest_ns.floor_mod(length)
  end = i128(stretch.earliest_ns) - stretch.earliest_ns.floor_mod(length) + length
  change = (i128(stretch.offset_ns) - previous.offset_ns).abs()
  change * ns_per_second > (end - start) * correction.limit_ppb
}
