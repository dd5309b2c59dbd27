// What would mislead a user, whatever the rules say, and so must never happen. proved.stet claims
// each of these of `compare`, in the same groups. Nothing here runs.

part proofs/drift_harm_lemmas, proofs/harm_lemmas

import ./candidate_rules { are_candidates }
import ./capture { MessageKey }
import ./differences { Captures }
import ./drift { Point, drift_within_limit_is_best, is_drift_of, slide_of }
import ./inputs { DriftCorrection, Inputs, StrayLimit }
import ./matching { Match }
import ./percentiles { Percent }
import ./report { Report }
import ./rules { is_corrected, keeps_every_rule, shares_out, splits_by_channel }
import ./runs { StretchLength, is_plot_of, points_in, stretch_of }
import ./stray_rules { Sifting, StretchSifting, is_lower_median, median_exists, sifting_of }
import ./stretches { are_stretches_of, has_latency, is_corrected_by, latency_of, matches_of }

// --- Pairing ---

// Whether every key that both sides saw is paired or set aside.
pub spec fn measures_shared_keys<Id: Key + Copy>(
  report: Report<Id>,
  upstream_keys: [MessageKey<Id>?],
  downstream_keys: [MessageKey<Id>?],
) -> Bool {
  every found in upstream_keys {
    if found is some(key) and downstream_keys.has(found) {
      report.pairs.any(pair => pair.key == key) or report.strays.any(stray => stray.key == key)
    }
  }
}

// Whether each of these keys is paired, set aside, reported as missed, or warned about.
pub spec fn mentions_all<Id: Key + Copy>(report: Report<Id>, keys: [MessageKey<Id>?]) -> Bool {
  every found in keys {
    if found is some(key) {
      report.pairs.any(pair => pair.key == key)
        or report.strays.any(stray => stray.key == key)
        or report.upstream.unmatched.any(missed => missed.key == key)
        or report.downstream.unmatched.any(missed => missed.key == key)
        or report.upstream.duplicates.has(key)
        or report.downstream.duplicates.has(key)
    }
  }
}

// Whether neither of a pair's messages is called missed.
pub spec fn calls_no_pair_missed<Id: Key + Copy>(report: Report<Id>) -> Bool {
  every pair in report.pairs {
    report.upstream.unmatched.all(missed => missed.position != pair.upstream)
      and report.downstream.unmatched.all(missed => missed.position != pair.downstream)
  }
}

// --- Candidates and strays ---

// Whether neither of a stray's messages is in a pair or another stray, or is called missed.
pub spec fn lists_strays_once<Id: Key + Copy>(report: Report<Id>) -> Bool {
  every at, stray in report.strays {
    report.pairs.all(
      pair => pair.upstream != stray.upstream and pair.downstream != stray.downstream
    )
      and report.strays[..at].all(
        other => other.upstream != stray.upstream and other.downstream != stray.downstream
      )
      and report.upstream.unmatched.all(missed => missed.position != stray.upstream)
      and report.downstream.unmatched.all(missed => missed.position != stray.downstream)
  }
}

// --- Without drift correction ---

// Whether every stray is faster than every pair, once their delays are off.
pub spec fn hides_nothing_slow<Id: Key + Copy>(report: Report<Id>, captures: Captures) -> Bool {
  every stray in report.strays {
    every pair in report.pairs {
      captures.net_difference(stray.upstream, stray.downstream)
        < captures.net_difference(pair.upstream, pair.downstream)
    }
  }
}

// Whether any strays are fewer than the pairs.
pub spec fn keeps_most<Id: Key + Copy>(report: Report<Id>) -> Bool {
  report.strays.size == 0 or report.strays.size < report.pairs.size
}

// Whether no more than half of the candidates are given a latency over the stray limit.
pub spec fn keeps_half_within<Id: Key + Copy>(report: Report<Id>, stray_limit_ns: Int) -> Bool {
  2 * report.pairs.count(pair => pair.latency_ns > stray_limit_ns)
    <= report.pairs.size + report.strays.size
}

// --- With drift correction ---

// The number of the stretch that holds an upstream message.
spec fn stretch_at(captures: Captures, at: Int, length: StretchLength) -> Int {
  stretch_of(captures.upstream_time(at), length)
}

// Whether every pair shares its stretch with one whose latency is 0.
pub spec fn has_zero_in_each_stretch<Id: Key + Copy>(
  report: Report<Id>,
  captures: Captures,
  length: StretchLength,
) -> Bool {
  every pair in report.pairs {
    any fastest in report.pairs {
      fastest.latency_ns == 0
        and stretch_at(captures, fastest.upstream, length)
          == stretch_at(captures, pair.upstream, length)
    }
  }
}

// Whether the amounts taken off two pairs of one stretch, apart from their delays, differ by at
// most the drift limit times the time between them, rounded up.
pub spec fn removes_only_drift<Id: Key + Copy>(
  report: Report<Id>,
  captures: Captures,
  correction: DriftCorrection,
) -> Bool {
  length = correction.stretch_ns
  every a in report.pairs {
    every b in report.pairs {
      if stretch_at(captures, a.upstream, length) == stretch_at(captures, b.upstream, length) {
        could_have_drifted(
          (captures.net_difference(a.upstream, a.downstream) - a.latency_ns)
            - (captures.net_difference(b.upstream, b.downstream) - b.latency_ns),
          captures.upstream_time(a.upstream) - captures.upstream_time(b.upstream),
          correction.limit_ppb,
        )
      }
    }
  }
}

spec fn could_have_drifted(amount_ns: Int, elapsed_ns: Int, limit_ppb: Int) -> Bool {
  opaque

  (amount_ns.abs() - 1) * 1_000_000_000 < limit_ppb * elapsed_ns.abs()
}

// Whether every stretch that isn't marked would have the same drift under the highest drift limit.
pub spec fn unmarked_drifts_ignore_limit<Id: Key + Copy>(
  report: Report<Id>,
  captures: Captures,
  length: StretchLength,
) -> Bool {
  any points: List<Point> {
    is_plot_of(points, captures, matches_of(report.pairs)) and every stretch in report.stretches {
      own = points_in(points, stretch_of(stretch.earliest_ns, length), length)
      stretch.is_at_limit or is_drift_of(stretch.drift_ppb, own, 1_000_000)
    }
  }
}

// Whether every stray is faster than every pair of its stretch, which has more pairs than strays.
pub spec fn spares_each_stretch<Id: Key + Copy>(
  report: Report<Id>,
  captures: Captures,
  length: StretchLength,
) -> Bool {
  every stray in report.strays {
    number = stretch_at(captures, stray.upstream, length)
    (every pair in report.pairs {
      if stretch_at(captures, pair.upstream, length) == number {
        captures.net_difference(stray.upstream, stray.downstream)
          < captures.net_difference(pair.upstream, pair.downstream)
      }
    })
      and report.strays.count(other => stretch_at(captures, other.upstream, length) == number)
        < report.pairs.count(pair => stretch_at(captures, pair.upstream, length) == number)
  }
}

// Whether every stray is more than the stray limit faster than every pair of the previous stretch
// with pairs.
pub spec fn strays_beat_previous_pairs<Id: Key + Copy>(
  report: Report<Id>,
  captures: Captures,
  stray_limit_ns: StrayLimit,
  length: StretchLength,
) -> Bool {
  every stray in report.strays {
    number = stretch_at(captures, stray.upstream, length)
    every pair in report.pairs {
      earlier = stretch_at(captures, pair.upstream, length)
      if earlier < number
          and (every other in report.pairs {
            not (earlier < stretch_at(captures, other.upstream, length) < number)
          }) {
        captures.net_difference(stray.upstream, stray.downstream) + stray_limit_ns
          < captures.net_difference(pair.upstream, pair.downstream)
      }
    }
  }
}

// --- Delays ---

// The delay that the report gives for the channel in a pair's key.
spec fn listed_delay<Id: Key + Copy>(report: Report<Id>, key: MessageKey<Id>) -> Int {
  report.delays_ns.get(key.channel) else 0
}

// Whether the net difference that the rules go by is each pair's time difference less its listed
// delay.
pub spec fn takes_off_listed_delays<Id: Key + Copy>(
  report: Report<Id>,
  captures: Captures,
) -> Bool {
  every pair in report.pairs {
    captures.net_difference(pair.upstream, pair.downstream)
      == captures.time_difference(pair.upstream, pair.downstream) - listed_delay(report, pair.key)
  }
}

// Whether the offset is still the smallest time difference of any pair, unless some pair's is above
// that by less than its delay.
pub spec fn moves_offset_only_if_needed<Id: Key + Copy>(
  report: Report<Id>,
  captures: Captures,
) -> Bool {
  every fastest in report.pairs {
    smallest = captures.time_difference(fastest.upstream, fastest.downstream)
    (report.offset_ns is some(offset) and offset == smallest) or any pair in report.pairs {
      captures.time_difference(pair.upstream, pair.downstream) - smallest
        < listed_delay(report, pair.key)
    }
  }
}

// --- Percentiles ---

// Whether every percentile is the latency of a pair on its own channel, and isn't negative.
pub spec fn has_real_percentiles<Id: Key + Copy>(report: Report<Id>) -> Bool {
  every channel, latencies in report.channels {
    every percent: Percent {
      latencies.percentile_ns(percent) >= 0 and any pair in report.pairs {
        pair.key.channel == channel and pair.latency_ns == latencies.percentile_ns(percent)
      }
    }
  }
}
