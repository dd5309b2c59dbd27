// What the two corrections return. offset.stet has the one without drift, and stretches.stet the
// one with it.

import ./drift { Drift }

pub data Corrected<K> { offset_ns: Int?, pairs: List<Pair<K>>, stretches: List<Stretch> = [] }

// One message's positions in the two captures, and its latency after correction.
pub data Pair<K> { key: K, upstream: Size, downstream: Size, latency_ns: Int }

// A stretch of upstream time that has pairs, and how they were corrected.
pub data Stretch {
  // The upstream time of its earliest pair, from which each pair's slide is measured.
  earliest_ns: Int,
  pair_count: Size,
  // The smallest of its pairs' net differences, each less its slide.
  offset_ns: Int,
  drift_ppb: Drift,
  // Whether the offset is further from the previous stretch's than the drift limit can explain.
  jumps: Bool = false,
  // Whether the drift equals the drift limit, up or down, and that isn't 0. If so, the stretch's
  // latencies may be badly wrong.
  is_at_limit: Bool = false,
}
