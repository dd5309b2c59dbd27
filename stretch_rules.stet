// What the claims about stretches mean. Nothing here runs.

part of stretches

// Whether the pairs are corrected by these stretches, and the stretches are the pairs' own.
pub spec fn is_corrected_by<K: Copy>(
  stretches: [Stretch],
  pairs: [Pair<K>],
  captures: Captures,
  correction: DriftCorrection,
) -> Bool {
  any points: List<Point> {
    is_plot_of(points, captures, matches_of(pairs))
      and are_stretches_of(stretches, points, correction)
      and every at, point in points {
        has_latency(point, pairs[at].latency_ns, stretches, correction.stretch_ns)
      }
  }
}

pub spec fn matches_of<K: Copy>(pairs: [Pair<K>]) -> [Match<K>] {
  pairs.map(pair => Match { key: pair.key, upstream: pair.upstream, downstream: pair.downstream })
}

// Whether these are in order of time, each fits its own points, and just those that jump say so.
pub spec fn are_stretches_of(
  stretches: [Stretch],
  points: [Point],
  correction: DriftCorrection,
) -> Bool {
  length = correction.stretch_ns
  (every stretch in stretches {
    fits(
      stretch,
      points_in(points, stretch_of(stretch.earliest_ns, length), length),
      correction.limit_ppb,
    )
  })
    and are_in_order(stretches, length)
    and reports_jumps(stretches, correction)
}

spec fn are_in_order(stretches: [Stretch], length: StretchLength) -> Bool {
  every i in 0..stretches.size {
    every j in 0..i {
      stretch_of(stretches[j].earliest_ns, length) < stretch_of(stretches[i].earliest_ns, length)
    }
  }
}

// Whether this is the stretch of these points, apart from whether it jumps.
pub spec fn fits(stretch: Stretch, points: [Point], limit_ppb: DriftLimit) -> Bool {
  stretch.pair_count == points.size
    and is_drift_of(stretch.drift_ppb, points, limit_ppb)
    and stretch.is_at_limit
      == (limit_ppb != 0 and (stretch.drift_ppb == limit_ppb or stretch.drift_ppb == -limit_ppb))
    and (every point in points {
      stretch.earliest_ns <= point.time_ns and latency_of(point, stretch) >= 0
    })
    and (any point in points { point.time_ns == stretch.earliest_ns })
    and any point in points { latency_of(point, stretch) == 0 }
}

// Whether the point's stretch is listed, and gives it this latency.
pub spec fn has_latency(
  point: Point,
  latency_ns: Int,
  stretches: [Stretch],
  length: StretchLength,
) -> Bool {
  any stretch in stretches {
    stretch_of(stretch.earliest_ns, length) == stretch_of(point.time_ns, length)
      and latency_ns == latency_of(point, stretch)
  }
}

pub spec fn latency_of(point: Point, stretch: Stretch) -> Int {
  point.net_difference_ns
    - slide_of(point.time_ns - stretch.earliest_ns, stretch.drift_ppb)
    - stretch.offset_ns
}

// A day at the largest drift.
const most_slide_ns = 86_400_000_000

spec fn reports_jumps(stretches: [Stretch], correction: DriftCorrection) -> Bool {
  every at, stretch in stretches {
    stretch.jumps
      == (at > 0
        and jumps_from(
          stretches[at - 1].earliest_ns,
          stretches[at - 1].offset_ns,
          stretch.earliest_ns,
          stretch.offset_ns,
          correction,
        ))
  }
}

spec fn jumps_from(
  earlier_ns: Int,
  earlier_offset_ns: Int,
  later_ns: Int,
  later_offset_ns: Int,
  correction: DriftCorrection,
) -> Bool {
  opaque

  length = correction.stretch_ns
  span_ns = (stretch_of(later_ns, length) + 1) * length - stretch_of(earlier_ns, length) * length
  (later_offset_ns - earlier_offset_ns).abs() * 1_000_000_000 > span_ns * correction.limit_ppb
}
