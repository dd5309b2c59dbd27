// Why the rules in rules.stet leave no room for the harms that proved.stet says strays never do.

part of proved

proof fn no_key_is_dropped<Id: Key + Copy>(report: Report<Id>, inputs: Inputs<MessageKey<Id>>) {
  require keeps_every_rule(report, inputs)

  claim mentions_all(report, inputs.upstream_keys) and mentions_all(report, inputs.downstream_keys)
  claim if report.left_unpaired_count == 0 {
    measures_shared_keys(report, inputs.upstream_keys, inputs.downstream_keys)
  }

  prove every candidates: List<Match<MessageKey<Id>>> {
    if shares_out(
      report, candidates, inputs.captures, inputs.stray_limit_ns, inputs.drift_correction,
    ) {
      every found in candidates {
        report.pairs.any(pair => pair.key == found.key)
          or report.strays.any(stray => stray.key == found.key)
      }
    }
  }
}

proof fn strays_do_no_harm<Id: Key + Copy>(report: Report<Id>, inputs: Inputs<MessageKey<Id>>) {
  require keeps_every_rule(report, inputs)

  claim lists_strays_once(report)
  claim if inputs.drift_correction is none {
    keeps_most(report) and hides_nothing_slow(report, inputs.captures)
  }

  claim if inputs.drift_correction is none and inputs.stray_limit_ns is some(limit) {
    keeps_half_within(report, limit)
  }

  prove every candidates: List<Match<MessageKey<Id>>> {
    if are_candidates(candidates, inputs)
        and shares_out(
          report, candidates, inputs.captures, inputs.stray_limit_ns, inputs.drift_correction,
        ) {
      lists_strays_once(report)
        and (if inputs.drift_correction is none {
          keeps_most(report) and hides_nothing_slow(report, inputs.captures)
        })
        and if inputs.drift_correction is none and inputs.stray_limit_ns is some(limit) {
          keeps_half_within(report, limit)
        }
    }
  } by {
    prove every i, a in candidates {
      every b in candidates[..i] { a.upstream != b.upstream and a.downstream != b.downstream }
    }

    prove every at, stray in report.strays {
      report.strays[..at].all(
        other => other.upstream != stray.upstream and other.downstream != stray.downstream
      )
    }

    prove every stray in report.strays {
      report.pairs.all(
        pair => pair.upstream != stray.upstream and pair.downstream != stray.downstream
      )
    }

    prove every stray in report.strays {
      report.upstream.unmatched.all(missed => missed.position != stray.upstream)
        and report.downstream.unmatched.all(missed => missed.position != stray.downstream)
    }

    differences = inputs.captures.net_differences(candidates)
    if inputs.drift_correction is none
        and inputs.stray_limit_ns is some(limit)
        and candidates.size > 0 {
      median_exists(differences)
      if differences.first_where(typical => is_lower_median(typical, differences))
          is some(typical) {
        counts_around_median(report, candidates, inputs.captures, limit, typical)
      }
    }
  }
}

proof fn median_exists(values: [Int]) {
  require values.size > 0

  claim any median in values { is_lower_median(median, values) }

  bound = values.sum(value => value.abs())
  median_is_between(values, -bound, bound)
}

// Counting up from `low` reaches the median.
proof fn median_is_between(values: [Int], low: Int, high: Int) {
  require 2 * values.count(value => value < low) < values.size
  require every value in values { value <= high }
  decreases high - low

  claim any median in values { is_lower_median(median, values) }

  if not is_lower_median(low, values) { median_is_between(values, low + 1, high) }
}

// Strays are all below the median, and latencies over the limit are all above it.
proof fn counts_around_median<Id: Key + Copy>(
  report: Report<Id>,
  candidates: [Match<MessageKey<Id>>],
  captures: Captures,
  limit: StrayLimit,
  typical: Int,
) {
  spec differences = captures.net_differences(candidates)

  require shares_out(report, candidates, captures, limit, none)
  require is_corrected(report, captures)
  require differences.has(typical), is_lower_median(typical, differences)

  claim keeps_most(report) and keeps_half_within(report, limit)

  prove every other in differences {
    if is_lower_median(other, differences) { other == typical }
  }

  kept = those_judged(false, captures, candidates, limit, none)
  prove report.strays.size <= differences.count(difference => difference < typical)

  prove report.pairs.count(pair => pair.latency_ns > limit)
    <= kept.count(found => captures.net_difference(found.upstream, found.downstream) > typical)
  prove kept.count(found => captures.net_difference(found.upstream, found.downstream) > typical)
    <= differences.count(difference => difference > typical)
}
