// Cuts upstream time into stretches, and takes each one's own offset and drift out of its
// latencies.

import ./capture { Message }
import ./drift { Drift, DriftLimit, Point, estimate_drift, is_in_time_order, ns_per_second }
import ./matching { Match }
import ./offset { Corrected, Pair, TimesTooFarApart, differences_of, too_far_apart }

// From a nanosecond to a day.
pub type StretchLength = Int where 1 <= it <= 86_400_000_000_000

// README.md says how to choose these.
pub data DriftCorrection { stretch_ns: StretchLength, limit_ppb: DriftLimit }

// A stretch of upstream time that has pairs, and how they were corrected.
pub data Stretch {
  // The upstream time of its earliest pair, from which each pair's slide is measured.
  earliest_ns: Int,
  pair_count: Size,
  // The smallest of its pairs' time differences, each less its slide.
  offset_ns: Int,
  drift_ppb: Drift,
  // Whether the offset is further from the previous stretch's than the drift limit can explain.
  jumps: Bool = false,
}

// Stretch 0 starts at time 0, and stretch -1 ends there.
pub fn stretch_number(time_ns: Int, length: StretchLength) -> Int { time_ns.floor_div(length) }

// Returns a point for each match, in order of upstream time.
pub fn plot<K>(upstream: [Message], matches: [Match<K>], differences: [Int]) -> List<Point> {
  proved require differences.size == matches.size
  proved require every found in matches { found.upstream < upstream.size }

  var points = List.filled_by(matches.size, at => Point {
    at,
    time_ns: upstream[matches[at].upstream].time_ns,
    difference_ns: differences[at],
  })

  points.sort_by_int(point => point.time_ns)
  points
}

// Returns the points of each stretch that has any. They have to be in order of time.
pub fn cut(points: [Point], length: StretchLength) -> List<[Point]> {
  points.chunks_by(point => stretch_number(point.time_ns, length))
}

pub fn correct_by_stretch<K: Copy + Owned>(
  upstream: [Message],
  downstream: [Message],
  matches: [Match<K>],
  correction: DriftCorrection,
) -> Corrected<K> fails TimesTooFarApart {
  proved require every found in matches {
    found.upstream < upstream.size and found.downstream < downstream.size
  }

  points = plot(upstream, matches, differences_of(upstream, downstream, matches))
  var latencies = List.filled(matches.size, 0)
  var stretches = List<Stretch>()
  for run in cut(points, correction.stretch_ns) {
    stretch = correct_stretch(run, matches, correction.limit_ppb, edit latencies)
    jumps = stretches.last() is some(previous) and is_jump(previous, stretch, correction)
    stretches.push(Stretch { ..stretch, jumps })
  }

  pairs = List.filled_by(matches.size, at => Pair {
    key: matches[at].key,
    upstream: matches[at].upstream,
    downstream: matches[at].downstream,
    latency_ns: latencies[at],
  })

  Corrected { offset_ns: stretches.first()?.offset_ns, pairs, stretches }
}

// Fits a line to one stretch's points, and fills in their latencies.
fn correct_stretch<K>(
  run: [Point],
  matches: [Match<K>],
  limit_ppb: DriftLimit,
  edit latencies: [Int],
) -> Stretch fails TimesTooFarApart {
  require not run.is_empty()
  proved require is_in_time_order(run)
  proved require every point in run { point.at < matches.size == latencies.size }

  earliest_ns = run[0].time_ns
  drift_ppb = estimate_drift(run, limit_ppb)
  fastest = run.min_by(point => less_slide(point, earliest_ns, drift_ppb)) else never
  offset_ns =
    Int.of(less_slide(fastest, earliest_ns, drift_ppb)) else fail too_far_apart(matches[fastest.at])

  for point in run {
    latencies[point.at] = Int.of(less_slide(point, earliest_ns, drift_ppb) - offset_ns) else {
      // Either pair may be the corrupt one, so blame the one whose timestamps are further apart.
      blamed = if i128(point.difference_ns) + fastest.difference_ns >= 0 { point } else { fastest }
      fail too_far_apart(matches[blamed.at])
    }
  }

  Stretch { earliest_ns, pair_count: run.size, offset_ns, drift_ppb }
}

// A point's time difference less its slide. That may not fit in an Int even if its latency does.
fn less_slide(point: Point, earliest_ns: Int, drift_ppb: Drift) -> i128 {
  point.difference_ns - ((i128(point.time_ns) - earliest_ns) * drift_ppb).floor_div(ns_per_second)
}

fn is_jump(previous: Stretch, stretch: Stretch, correction: DriftCorrection) -> Bool {
  length = correction.stretch_ns
  start = i128(previous.earliest_ns) - previous.earliest_ns.floor_mod(length)
  end = i128(stretch.earliest_ns) - stretch.earliest_ns.floor_mod(length) + length
  change = (i128(stretch.offset_ns) - previous.offset_ns).abs()
  change * ns_per_second > (end - start) * correction.limit_ppb
}
