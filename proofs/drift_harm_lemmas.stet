// Why the rules leave no room for the harms of drift correction in harms.stet.

part of harms

// Whether these are the points that `is_corrected_by` says there are.
spec fn are_points_of<Id: Key + Copy>(
  points: [Point],
  report: Report<Id>,
  captures: Captures,
  correction: DriftCorrection,
) -> Bool {
  is_plot_of(points, captures, matches_of(report.pairs))
    and are_stretches_of(report.stretches, points, correction)
    and every at, point in points {
      has_latency(point, report.pairs[at].latency_ns, report.stretches, correction.stretch_ns)
    }
}

pub proof fn only_drift_is_removed<Id: Key + Copy>(
  report: Report<Id>,
  captures: Captures,
  correction: DriftCorrection,
) {
  require is_corrected_by(report.stretches, report.pairs, captures, correction)

  claim removes_only_drift(report, captures, correction)

  prove every points: List<Point> {
    if are_points_of(points, report, captures, correction) {
      removes_only_drift(report, captures, correction)
    }
  } by {
    prove every stretch in report.stretches {
      every a in points {
        every b in points {
          could_have_drifted(
            slide_of(a.time_ns - stretch.earliest_ns, stretch.drift_ppb)
              - slide_of(b.time_ns - stretch.earliest_ns, stretch.drift_ppb),
            a.time_ns - b.time_ns,
            correction.limit_ppb,
          )
        }
      }
    } by {
      slides_keep_to_limit(
        a.time_ns - stretch.earliest_ns,
        b.time_ns - stretch.earliest_ns,
        stretch.drift_ppb,
        correction.limit_ppb,
      )
    }
  }
}

proof fn slides_keep_to_limit(a: Int, b: Int, drift_ppb: Int, limit_ppb: Int) {
  require drift_ppb.abs() <= limit_ppb

  claim could_have_drifted(slide_of(a, drift_ppb) - slide_of(b, drift_ppb), a - b, limit_ppb)
}

pub proof fn each_stretch_has_a_zero<Id: Key + Copy>(
  report: Report<Id>,
  captures: Captures,
  correction: DriftCorrection,
) {
  spec length = correction.stretch_ns

  require is_corrected_by(report.stretches, report.pairs, captures, correction)

  claim has_zero_in_each_stretch(report, captures, length)

  prove every points: List<Point> {
    if are_points_of(points, report, captures, correction) {
      has_zero_in_each_stretch(report, captures, length)
    }
  } by {
    prove every stretch in report.stretches {
      any at, point in points {
        stretch_of(point.time_ns, length) == stretch_of(stretch.earliest_ns, length)
          and report.pairs[at].latency_ns == 0
      }
    } by {
      own = points_in(points, stretch_of(stretch.earliest_ns, length), length)
      if own.first_where(point => latency_of(point, stretch) == 0) is some(fastest) {
        prove points.has(fastest)
      }
    }
  }
}

pub proof fn unmarked_drifts_are_best<Id: Key + Copy>(
  report: Report<Id>,
  captures: Captures,
  correction: DriftCorrection,
) {
  spec length = correction.stretch_ns

  require is_corrected_by(report.stretches, report.pairs, captures, correction)

  claim if correction.limit_ppb > 0 { unmarked_drifts_ignore_limit(report, captures, length) }

  if correction.limit_ppb == 0 { return }
  prove every points: List<Point> {
    if are_points_of(points, report, captures, correction) {
      unmarked_drifts_ignore_limit(report, captures, length)
    }
  } by {
    prove every stretch in report.stretches {
      own = points_in(points, stretch_of(stretch.earliest_ns, length), length)
      if not stretch.is_at_limit { is_drift_of(stretch.drift_ppb, own, 1_000_000) }
    } by {
      own = points_in(points, stretch_of(stretch.earliest_ns, length), length)
      if not stretch.is_at_limit {
        drift_within_limit_is_best(stretch.drift_ppb, own, correction.limit_ppb, 1_000_000)
      }
    }
  }
}

pub proof fn strays_spare_stretches<Id: Key + Copy>(
  report: Report<Id>,
  inputs: Inputs<MessageKey<Id>>,
  length: StretchLength,
) {
  spec captures = inputs.captures

  require keeps_every_rule(report, inputs), inputs.drift_correction?.stretch_ns == length

  claim spares_each_stretch(report, captures, length)

  stray_limit_ns = inputs.stray_limit_ns else return
  prove every candidates: List<Match<MessageKey<Id>>> {
    if shares_out(report, sifting_of(candidates, inputs)) {
      spares_each_stretch(report, captures, length)
    }
  } by {
    pairs_outnumber_strays(report, StretchSifting { captures, candidates, stray_limit_ns, length })
  }
}

proof fn pairs_outnumber_strays<Id: Key + Copy>(
  report: Report<Id>,
  sifting: StretchSifting<MessageKey<Id>>,
) {
  spec captures = sifting.captures
  spec length = sifting.length

  require shares_out(report, sifting.as_sifting())

  claim every stray in report.strays {
    number = stretch_at(captures, stray.upstream, length)
    report.strays.count(other => stretch_at(captures, other.upstream, length) == number)
      < report.pairs.count(pair => stretch_at(captures, pair.upstream, length) == number)
  } by {
    number = stretch_at(captures, stray.upstream, length)
    own = sifting.net_differences_in(number)
    median_exists(own)
    if own.first_where(median => is_lower_median(median, own)) is some(median) {
      strays_are_below_median(median, number, sifting)
    }
  }
}

proof fn strays_are_below_median<K: Copy>(median: Int, number: Int, sifting: StretchSifting<K>) {
  spec own = sifting.net_differences_in(number)
  spec strays = sifting.as_sifting().strays()
  spec kept = sifting.as_sifting().kept()

  require own.has(median), is_lower_median(median, own)

  claim strays.count(found => sifting.stretch_at(found) == number)
    < kept.count(found => sifting.stretch_at(found) == number)

  prove every found in sifting.candidates {
    if sifting.stretch_at(found) == number and sifting.as_sifting().is_set_aside(found) {
      sifting.captures.net_difference(found.upstream, found.downstream) < median
    }
  }

  prove strays.count(found => sifting.stretch_at(found) == number)
    <= own.count(net_difference => net_difference < median)
  prove strays.count(found => sifting.stretch_at(found) == number)
      + kept.count(found => sifting.stretch_at(found) == number)
    == own.size
}

pub proof fn strays_look_back<Id: Key + Copy>(
  report: Report<Id>,
  inputs: Inputs<MessageKey<Id>>,
  length: StretchLength,
) {
  spec captures = inputs.captures

  require keeps_every_rule(report, inputs), inputs.drift_correction?.stretch_ns == length

  claim if inputs.stray_limit_ns is some(stray_limit_ns) {
    strays_beat_previous_pairs(report, captures, stray_limit_ns, length)
  }

  stray_limit_ns = inputs.stray_limit_ns else return
  prove every candidates: List<Match<MessageKey<Id>>> {
    if shares_out(report, sifting_of(candidates, inputs)) {
      strays_beat_previous_pairs(report, captures, stray_limit_ns, length)
    }
  } by {
    sifting = StretchSifting { captures, candidates, stray_limit_ns, length }
    kept = sifting.as_sifting().kept()
    prove every stray in report.strays {
      every pair in kept {
        if sifting.stretch_at(pair) < sifting.stretch_at(stray)
            and (every other in kept {
              not (sifting.stretch_at(pair) < sifting.stretch_at(other) < sifting.stretch_at(stray))
            }) {
          captures.net_difference(stray.upstream, stray.downstream) + stray_limit_ns
            < captures.net_difference(pair.upstream, pair.downstream)
        }
      }
    } by {
      pair_is_before(pair, sifting.stretch_at(stray), sifting)
    }
  }
}

// A pair counts for every later stretch, up to the next that has pairs.
proof fn pair_is_before<K: Copy>(pair: Match<K>, number: Int, sifting: StretchSifting<K>) {
  spec earlier = sifting.stretch_at(pair)
  spec kept = sifting.as_sifting().kept()

  require earlier < number, any found in kept { identical(found, pair) }
  require every other in kept { not (earlier < sifting.stretch_at(other) < number) }

  decreases number - earlier

  claim sifting.pairs_before(number)
    .has(sifting.captures.net_difference(pair.upstream, pair.downstream))

  own = sifting.net_differences_in(number - 1)
  net_difference = sifting.captures.net_difference(pair.upstream, pair.downstream)
  if earlier == number - 1 {
    prove own.has(net_difference)
  } else {
    pair_is_before(pair, number - 1, sifting)
    prove every found in sifting.candidates {
      if sifting.stretch_at(found) == number - 1 { sifting.as_sifting().is_set_aside(found) }
    }

    prove every other in own { sifting.is_stray_in(number - 1, other) }
  }
}
