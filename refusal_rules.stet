// When `compare` may refuse two captures, and which pair it may blame. Nothing here runs.

import ./candidate_rules { are_candidates }
import ./differences { Captures }
import ./drift { Drift, DriftLimit, Point, is_drift_of, slide_of }
import ./inputs { DriftCorrection, Inputs }
import ./matching { Match }
import ./refusals { TimesTooFarApart }
import ./runs { is_plot_of, points_in, stretch_of }
import ./stray_rules { sifting_of }

// --- How far apart the timestamps are ---

// What a refusal tells the user, in years of 365.25 days.
const ns_in_146_years = 146 * 31_557_600 * 1_000_000_000

// Half of the largest Int, rounded up, which is about 50 days more than 146 years. Two net
// differences that are each short of this can be subtracted without overflow.
const half_range_ns = 1 << 62

// Whether no two timestamps are half the range apart, even with a delay added to the gap. Such
// captures are never refused.
pub spec fn are_within_half_range(captures: Captures) -> Bool {
  messages = captures.upstream + captures.downstream
  every a in messages {
    every b in messages {
      a.time_ns - b.time_ns + (captures.delays.get(a.channel) else 0) < half_range_ns
    }
  }
}

// Whether the refused pair's net difference is at least half the range, in either direction. With
// drift correction it needn't be, since a slide can tip a latency over.
pub spec fn reaches_half_range(refused: TimesTooFarApart, captures: Captures) -> Bool {
  captures.net_difference(refused.upstream, refused.downstream).abs() >= half_range_ns
}

// Whether the refused pair's own two timestamps are as far apart as the refusal says. The 50 days
// leave room for any delay and any slide.
pub spec fn is_over_146_years_apart(refused: TimesTooFarApart, captures: Captures) -> Bool {
  is_over_146_years(captures.time_difference(refused.upstream, refused.downstream))
}

pub spec fn is_over_146_years(gap_ns: Int) -> Bool { gap_ns.abs() > ns_in_146_years }

// --- Which pair is to blame ---

// Whether a refusal names a candidate that really causes an overflow. Unless it's the candidate's
// own time difference that overflows, no stray has a part in it.
pub spec fn is_justified<K: Key + Copy>(refused: TimesTooFarApart, inputs: Inputs<K>) -> Bool {
  any candidates: List<Match<K>> {
    are_candidates(candidates, inputs) and is_to_blame(refused, candidates, inputs)
  }
}

spec fn is_to_blame<K: Key + Copy>(
  refused: TimesTooFarApart,
  candidates: [Match<K>],
  inputs: Inputs<K>,
) -> Bool {
  captures = inputs.captures
  if is_out_of_range(refused, captures) { return names_one_of(refused, candidates) }
  kept = sifting_of(candidates, inputs).kept()
  if inputs.drift_correction is some(correction) {
    overflows_a_stretch(refused, captures, kept, correction)
  } else {
    overflows_one_offset(refused, captures, kept)
  }
}

pub spec fn names<K>(refused: TimesTooFarApart, found: Match<K>) -> Bool {
  found.upstream == refused.upstream and found.downstream == refused.downstream
}

pub spec fn names_one_of<K: Copy>(refused: TimesTooFarApart, matches: [Match<K>]) -> Bool {
  any found in matches { names(refused, found) }
}

// Whether the refused pair's own time difference doesn't fit in an Int.
pub spec fn is_out_of_range(refused: TimesTooFarApart, captures: Captures) -> Bool {
  difference = captures.time_difference(refused.upstream, refused.downstream)
  not (Int.min_value() <= difference <= Int.max_value())
}

// Whether a refusal names one of these matches, which overflows when they all share one offset.
// Either its time difference doesn't fit in an Int, or its net difference is too low for an offset
// that does, or so far from another's that the slower one's latency wouldn't.
pub spec fn overflows_one_offset<K: Copy>(
  refused: TimesTooFarApart,
  captures: Captures,
  matches: [Match<K>],
) -> Bool {
  own = captures.net_difference(refused.upstream, refused.downstream)
  names_one_of(refused, matches) and any other in matches {
    is_out_of_range(refused, captures)
      or own < Int.min_value()
      or (own - captures.net_difference(other.upstream, other.downstream)).abs() > Int.max_value()
  }
}

// Whether a refusal names one of these matches, which makes its stretch's offset or a latency
// overflow.
pub spec fn overflows_a_stretch<K: Copy>(
  refused: TimesTooFarApart,
  captures: Captures,
  matches: [Match<K>],
  correction: DriftCorrection,
) -> Bool {
  opaque

  length = correction.stretch_ns
  any points: List<Point> {
    is_plot_of(points, captures, matches) and any at, point in points {
      names(refused, matches[at])
        and overflows_among(
          point,
          points_in(points, stretch_of(point.time_ns, length), length),
          correction.limit_ppb,
        )
    }
  }
}

// Whether one of a stretch's points would make its offset, or its own latency or another's,
// overflow.
pub spec fn overflows_among(blamed: Point, points: [Point], limit_ppb: DriftLimit) -> Bool {
  opaque

  any drift_ppb: Drift {
    is_drift_of(drift_ppb, points, limit_ppb) and any earliest in points {
      (every point in points { earliest.time_ns <= point.time_ns }) and any other in points {
        overflows_after_slide(blamed, other, earliest.time_ns, drift_ppb)
      }
    }
  }
}

pub spec fn overflows_after_slide(
  blamed: Point,
  other: Point,
  earliest_ns: Int,
  drift_ppb: Int,
) -> Bool {
  own = blamed.net_difference_ns - slide_of(blamed.time_ns - earliest_ns, drift_ppb)
  others = other.net_difference_ns - slide_of(other.time_ns - earliest_ns, drift_ppb)
  own < Int.min_value() or (own - others).abs() > Int.max_value()
}
