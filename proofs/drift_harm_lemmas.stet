// Why the rules leave no room for the harms that proved.stet says drift correction never does.

part of proved

proof fn drift_correction_does_no_harm<Id: Key + Copy>(
  report: Report<Id>,
  inputs: Inputs<MessageKey<Id>>,
) {
  require keeps_every_rule(report, inputs)

  claim if inputs.drift_correction is some(asked) {
    removes_only_drift(report, inputs.captures, asked)
      and has_zero_in_each_stretch(report, inputs.captures, asked.stretch_ns)
      and spares_each_stretch(report, inputs.captures, asked.stretch_ns)
  }

  claim if inputs.drift_correction is some(asked)
      and inputs.stray_limit_ns is some(stray_limit_ns) {
    strays_beat_previous_pairs(report, inputs.captures, stray_limit_ns, asked.stretch_ns)
  }

  claim if inputs.drift_correction is some(asked) and asked.limit_ppb > 0 {
    unmarked_drifts_ignore_limit(report, inputs.captures, asked.stretch_ns)
  }

  asked = inputs.drift_correction else return
  prove every points: List<Point> {
    if asked.limit_ppb > 0
        and is_plot_of(points, inputs.captures, matches_of(report.pairs))
        and are_stretches_of(report.stretches, points, asked) {
      unmarked_drifts_ignore_limit(report, inputs.captures, asked.stretch_ns)
    }
  } by {
    prove every stretch in report.stretches {
      own = points_in(points, stretch_of(stretch.earliest_ns, asked.stretch_ns), asked.stretch_ns)
      if not stretch.is_at_limit { is_drift_of(stretch.drift_ppb, own, 1_000_000) }
    } by {
      own = points_in(points, stretch_of(stretch.earliest_ns, asked.stretch_ns), asked.stretch_ns)
      if not stretch.is_at_limit {
        drift_within_limit_is_best(stretch.drift_ppb, own, asked.limit_ppb, 1_000_000)
      }
    }
  }

  prove every points: List<Point> {
    if is_plot_of(points, inputs.captures, matches_of(report.pairs))
        and are_stretches_of(report.stretches, points, asked)
        and (every at, point in points {
          has_latency(point, report.pairs[at].latency_ns, report.stretches, asked.stretch_ns)
        }) {
      removes_only_drift(report, inputs.captures, asked)
        and has_zero_in_each_stretch(report, inputs.captures, asked.stretch_ns)
    }
  } by {
    stretches_do_no_harm(report, points, inputs.captures, asked)
  }

  prove every candidates: List<Match<MessageKey<Id>>> {
    if shares_out(report, sifting_of(candidates, inputs)) {
      spares_each_stretch(report, inputs.captures, asked.stretch_ns)
    }
  } by {
    if inputs.stray_limit_ns is some(stray_limit_ns) {
      strays_spare_stretches(report, StretchSifting {
        captures: inputs.captures,
        candidates,
        stray_limit_ns: stray_limit_ns,
        length: asked.stretch_ns,
      })
    }
  }

  stray_limit_ns = inputs.stray_limit_ns else return
  prove every candidates: List<Match<MessageKey<Id>>> {
    if shares_out(report, sifting_of(candidates, inputs)) {
      strays_beat_previous_pairs(report, inputs.captures, stray_limit_ns, asked.stretch_ns)
    }
  } by {
    strays_look_back(report, StretchSifting {
      captures: inputs.captures,
      candidates,
      stray_limit_ns: stray_limit_ns,
      length: asked.stretch_ns,
    })
  }
}

proof fn stretches_do_no_harm<Id: Key + Copy>(
  report: Report<Id>,
  points: [Point],
  captures: Captures,
  correction: DriftCorrection,
) {
  spec length = correction.stretch_ns

  require is_plot_of(points, captures, matches_of(report.pairs))
  require are_stretches_of(report.stretches, points, correction)
  require every at, point in points {
    has_latency(point, report.pairs[at].latency_ns, report.stretches, length)
  }

  claim removes_only_drift(report, captures, correction)
  claim has_zero_in_each_stretch(report, captures, length)

  prove every stretch in report.stretches {
    every a in points {
      every b in points {
        could_have_drifted(
          slide_of(a.time_ns - stretch.earliest_ns, stretch.drift_ppb)
            - slide_of(b.time_ns - stretch.earliest_ns, stretch.drift_ppb),
          a.time_ns - b.time_ns,
          correction.limit_ppb,
        )
      }
    }
  } by {
    slides_keep_to_limit(
      a.time_ns - stretch.earliest_ns,
      b.time_ns - stretch.earliest_ns,
      stretch.drift_ppb,
      correction.limit_ppb,
    )
  }

  prove every stretch in report.stretches {
    any at, point in points {
      stretch_of(point.time_ns, length) == stretch_of(stretch.earliest_ns, length)
        and report.pairs[at].latency_ns == 0
    }
  } by {
    own = points_in(points, stretch_of(stretch.earliest_ns, length), length)
    if own.first_where(point => latency_of(point, stretch) == 0) is some(fastest) {
      prove points.has(fastest)
    }
  }
}

proof fn slides_keep_to_limit(a: Int, b: Int, drift_ppb: Int, limit_ppb: Int) {
  require drift_ppb.abs() <= limit_ppb

  claim could_have_drifted(slide_of(a, drift_ppb) - slide_of(b, drift_ppb), a - b, limit_ppb)
}

proof fn strays_spare_stretches<Id: Key + Copy>(
  report: Report<Id>,
  sifting: StretchSifting<MessageKey<Id>>,
) {
  spec captures = sifting.captures
  spec length = sifting.length

  require shares_out(report, sifting.as_sifting())

  claim spares_each_stretch(report, captures, length)

  prove every stray in report.strays {
    number = stretch_at(captures, stray.upstream, length)
    report.strays.count(other => stretch_at(captures, other.upstream, length) == number)
      < report.pairs.count(pair => stretch_at(captures, pair.upstream, length) == number)
  } by {
    number = stretch_at(captures, stray.upstream, length)
    own = sifting.net_differences_in(number)
    median_exists(own)
    if own.first_where(median => is_lower_median(median, own)) is some(median) {
      strays_are_below_median(median, number, sifting)
    }
  }
}

proof fn strays_are_below_median<K: Copy>(median: Int, number: Int, sifting: StretchSifting<K>) {
  spec own = sifting.net_differences_in(number)
  spec strays = sifting.as_sifting().strays()
  spec kept = sifting.as_sifting().kept()

  require own.has(median), is_lower_median(median, own)

  claim strays.count(found => sifting.stretch_at(found) == number)
    < kept.count(found => sifting.stretch_at(found) == number)

  prove every found in sifting.candidates {
    if sifting.stretch_at(found) == number and sifting.as_sifting().is_set_aside(found) {
      sifting.captures.net_difference(found.upstream, found.downstream) < median
    }
  }

  prove strays.count(found => sifting.stretch_at(found) == number)
    <= own.count(net_difference => net_difference < median)
  prove strays.count(found => sifting.stretch_at(found) == number)
      + kept.count(found => sifting.stretch_at(found) == number)
    == own.size
}

proof fn strays_look_back<Id: Key + Copy>(
  report: Report<Id>,
  sifting: StretchSifting<MessageKey<Id>>,
) {
  require shares_out(report, sifting.as_sifting())

  claim strays_beat_previous_pairs(report, sifting.captures, sifting.stray_limit_ns, sifting.length)

  kept = sifting.as_sifting().kept()
  prove every stray in report.strays {
    every pair in kept {
      if sifting.stretch_at(pair) < sifting.stretch_at(stray)
          and (every other in kept {
            not (sifting.stretch_at(pair) < sifting.stretch_at(other) < sifting.stretch_at(stray))
          }) {
        sifting.captures.net_difference(stray.upstream, stray.downstream) + sifting.stray_limit_ns
          < sifting.captures.net_difference(pair.upstream, pair.downstream)
      }
    }
  } by {
    pair_is_before(pair, sifting.stretch_at(stray), sifting)
  }
}

// A pair counts for every later stretch, up to the next that has pairs.
proof fn pair_is_before<K: Copy>(pair: Match<K>, number: Int, sifting: StretchSifting<K>) {
  spec earlier = sifting.stretch_at(pair)
  spec kept = sifting.as_sifting().kept()

  require earlier < number, any found in kept { identical(found, pair) }
  require every other in kept { not (earlier < sifting.stretch_at(other) < number) }

  decreases number - earlier

  claim sifting.pairs_before(number)
    .has(sifting.captures.net_difference(pair.upstream, pair.downstream))

  own = sifting.net_differences_in(number - 1)
  net_difference = sifting.captures.net_difference(pair.upstream, pair.downstream)
  if earlier == number - 1 {
    prove own.has(net_difference)
  } else {
    pair_is_before(pair, number - 1, sifting)
    prove every found in sifting.candidates {
      if sifting.stretch_at(found) == number - 1 { sifting.as_sifting().is_set_aside(found) }
    }

    prove every other in own { sifting.is_stray_in(number - 1, other) }
  }
}
