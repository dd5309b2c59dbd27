// Why the rules leave no room for the harms in harms.stet, apart from those of drift correction.

part of harms

pub proof fn no_key_is_dropped<Id: Key + Copy>(report: Report<Id>, inputs: Inputs<MessageKey<Id>>) {
  require keeps_every_rule(report, inputs)

  claim mentions_all(report, inputs.upstream_keys) and mentions_all(report, inputs.downstream_keys)
  claim if report.left_unpaired_count == 0 {
    measures_shared_keys(report, inputs.upstream_keys, inputs.downstream_keys)
  }

  prove every candidates: List<Match<MessageKey<Id>>> {
    if shares_out(report, sifting_of(candidates, inputs)) {
      every found in candidates {
        report.pairs.any(pair => pair.key == found.key)
          or report.strays.any(stray => stray.key == found.key)
      }
    }
  }
}

pub proof fn strays_are_listed_once<Id: Key + Copy>(
  report: Report<Id>,
  inputs: Inputs<MessageKey<Id>>,
) {
  require keeps_every_rule(report, inputs)

  claim lists_strays_once(report)

  prove every candidates: List<Match<MessageKey<Id>>> {
    if are_candidates(candidates, inputs) and shares_out(report, sifting_of(candidates, inputs)) {
      lists_strays_once(report)
    }
  } by {
    prove every i, a in candidates {
      every b in candidates[..i] { a.upstream != b.upstream and a.downstream != b.downstream }
    }

    prove every at, stray in report.strays {
      report.strays[..at].all(
        other => other.upstream != stray.upstream and other.downstream != stray.downstream
      )
    }

    prove every stray in report.strays {
      report.pairs.all(
        pair => pair.upstream != stray.upstream and pair.downstream != stray.downstream
      )
    }

    prove every stray in report.strays {
      report.upstream.unmatched.all(missed => missed.position != stray.upstream)
        and report.downstream.unmatched.all(missed => missed.position != stray.downstream)
    }
  }
}

// With one offset, one median divides the strays from the pairs.
pub proof fn one_median_decides<Id: Key + Copy>(
  report: Report<Id>,
  inputs: Inputs<MessageKey<Id>>,
) {
  require keeps_every_rule(report, inputs), inputs.drift_correction is none

  claim keeps_most(report) and hides_nothing_slow(report, inputs.captures)
  claim if inputs.stray_limit_ns is some(stray_limit_ns) {
    keeps_half_within(report, stray_limit_ns)
  }

  stray_limit_ns = inputs.stray_limit_ns else return
  prove every candidates: List<Match<MessageKey<Id>>> {
    if shares_out(report, sifting_of(candidates, inputs)) {
      keeps_most(report)
        and hides_nothing_slow(report, inputs.captures)
        and keeps_half_within(report, stray_limit_ns)
    }
  } by {
    net_differences = inputs.captures.net_differences(candidates)
    if candidates.size > 0 {
      median_exists(net_differences)
      if net_differences.first_where(typical => is_lower_median(typical, net_differences))
          is some(typical) {
        counts_around_median(report, sifting_of(candidates, inputs), stray_limit_ns, typical)
      }
    }
  }
}

// Strays are all below the median, and latencies over the stray limit are all above it.
proof fn counts_around_median<Id: Key + Copy>(
  report: Report<Id>,
  sifting: Sifting<MessageKey<Id>>,
  stray_limit_ns: StrayLimit,
  typical: Int,
) {
  spec captures = sifting.captures
  spec net_differences = captures.net_differences(sifting.candidates)

  require shares_out(report, sifting),
    sifting.stray_limit_ns == stray_limit_ns,
    sifting.stretch_ns is none
  require is_corrected(report, captures)
  require net_differences.has(typical), is_lower_median(typical, net_differences)

  claim keeps_most(report) and keeps_half_within(report, stray_limit_ns)

  prove every other in net_differences {
    if is_lower_median(other, net_differences) { other == typical }
  }

  kept = sifting.kept()
  prove report.strays.size <= net_differences.count(net_difference => net_difference < typical)

  prove report.pairs.count(pair => pair.latency_ns > stray_limit_ns)
    <= kept.count(found => captures.net_difference(found.upstream, found.downstream) > typical)
  prove kept.count(found => captures.net_difference(found.upstream, found.downstream) > typical)
    <= net_differences.count(net_difference => net_difference > typical)
}

pub proof fn percentiles_come_from_pairs<Id: Key + Copy>(report: Report<Id>) {
  require splits_by_channel(report.channels, report.pairs)
  require every pair in report.pairs { pair.latency_ns >= 0 }

  claim has_real_percentiles(report)
}
