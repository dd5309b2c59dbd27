// Why the rules in rules.stet leave no room for the harms that proved.stet says strays never do.

part of proved

proof fn no_key_is_dropped<Id: Key + Copy>(
  report: Report<Id>,
  upstream: [Message],
  upstream_keys: [MessageKey<Id>?],
  downstream: [Message],
  downstream_keys: [MessageKey<Id>?],
  policy: DuplicatePolicy,
  stray_limit_ns: StrayLimit?,
  correction: DriftCorrection?,
  delays: Delays,
) {
  require keeps_every_rule(
    report, upstream, upstream_keys, downstream, downstream_keys, policy, stray_limit_ns,
    correction, delays,
  )

  claim mentions_all(report, upstream_keys) and mentions_all(report, downstream_keys)
  claim if report.left_unpaired_count == 0 {
    measures_shared_keys(report, upstream_keys, downstream_keys)
  }

  prove every candidates: List<Match<MessageKey<Id>>> {
    if shares_out(report, candidates, upstream, downstream, delays, stray_limit_ns, correction) {
      every found in candidates {
        report.pairs.any(pair => pair.key == found.key)
          or report.strays.any(stray => stray.key == found.key)
      }
    }
  }
}

proof fn strays_do_no_harm<Id: Key + Copy>(
  report: Report<Id>,
  upstream: [Message],
  upstream_keys: [MessageKey<Id>?],
  downstream: [Message],
  downstream_keys: [MessageKey<Id>?],
  policy: DuplicatePolicy,
  stray_limit_ns: StrayLimit?,
  correction: DriftCorrection?,
  delays: Delays,
) {
  require keeps_every_rule(
    report, upstream, upstream_keys, downstream, downstream_keys, policy, stray_limit_ns,
    correction, delays,
  )

  claim lists_strays_once(report)
  claim if correction is none {
    keeps_most(report) and hides_nothing_slow(report, upstream, downstream, delays)
  }

  claim if correction is none and stray_limit_ns is some(limit) { keeps_half_within(report, limit) }

  prove every candidates: List<Match<MessageKey<Id>>> {
    if are_candidates(candidates, upstream, upstream_keys, downstream, downstream_keys, policy)
        and shares_out(
          report, candidates, upstream, downstream, delays, stray_limit_ns, correction,
        ) {
      lists_strays_once(report)
        and (if correction is none {
          keeps_most(report) and hides_nothing_slow(report, upstream, downstream, delays)
        })
        and if correction is none and stray_limit_ns is some(limit) {
          keeps_half_within(report, limit)
        }
    }
  } by {
    prove every i, a in candidates {
      every b in candidates[..i] { a.upstream != b.upstream and a.downstream != b.downstream }
    }

    prove every at, stray in report.strays {
      report.strays[..at].all(
        other => other.upstream != stray.upstream and other.downstream != stray.downstream
      )
    }

    prove every stray in report.strays {
      report.pairs.all(
        pair => pair.upstream != stray.upstream and pair.downstream != stray.downstream
      )
    }

    prove every stray in report.strays {
      report.upstream.unmatched.all(missed => missed.position != stray.upstream)
        and report.downstream.unmatched.all(missed => missed.position != stray.downstream)
    }

    differences = net_differences(upstream, downstream, delays, candidates)
    if correction is none and stray_limit_ns is some(limit) and candidates.size > 0 {
      median_exists(differences)
      if differences.first_where(typical => is_lower_median(typical, differences))
          is some(typical) {
        counts_around_median(report, candidates, upstream, downstream, delays, limit, typical)
      }
    }
  }
}

proof fn median_exists(values: [Int]) {
  require values.size > 0

  claim any median in values { is_lower_median(median, values) }

  bound = values.sum(value => value.abs())
  median_is_between(values, -bound, bound)
}

// Counting up from `low` reaches the median.
proof fn median_is_between(values: [Int], low: Int, high: Int) {
  require 2 * values.count(value => value < low) < values.size
  require every value in values { value <= high }
  decreases high - low

  claim any median in values { is_lower_median(median, values) }

  if not is_lower_median(low, values) { median_is_between(values, low + 1, high) }
}

// Strays are all below the median, and latencies over the limit are all above it.
proof fn counts_around_median<Id: Key + Copy>(
  report: Report<Id>,
  candidates: [Match<MessageKey<Id>>],
  upstream: [Message],
  downstream: [Message],
  delays: Delays,
  limit: StrayLimit,
  typical: Int,
) {
  spec differences = net_differences(upstream, downstream, delays, candidates)

  require shares_out(report, candidates, upstream, downstream, delays, limit, none)
  require is_corrected(report, upstream, downstream, delays)
  require differences.has(typical), is_lower_median(typical, differences)

  claim keeps_most(report) and keeps_half_within(report, limit)

  prove every other in differences {
    if is_lower_median(other, differences) { other == typical }
  }

  kept = those_judged(false, upstream, downstream, delays, candidates, limit, none)
  prove report.strays.size <= differences.count(difference => difference < typical)

  prove report.pairs.count(pair => pair.latency_ns > limit) <= kept.count(
    found => net_difference(upstream, downstream, delays, found.upstream, found.downstream)
      > typical
  )
  prove kept.count(
    found => net_difference(upstream, downstream, delays, found.upstream, found.downstream)
      > typical
  ) <= differences.count(difference => difference > typical)
}
