// Which candidates are strays. Nothing here runs.

part proofs/median_lemmas

import ./differences { Captures }
import ./inputs { Inputs, StrayLimit }
import ./matching { Match }
import ./runs { StretchLength, stretch_of }

// All that decides which candidates are strays.
pub spec data Sifting<K> {
  captures: Captures,
  candidates: List<Match<K>>,
  stray_limit_ns: StrayLimit?,
  stretch_ns: StretchLength?,
}

pub spec fn sifting_of<K: Copy>(candidates: [Match<K>], inputs: Inputs<K>) -> Sifting<K> {
  Sifting {
    captures: inputs.captures,
    candidates,
    stray_limit_ns: inputs.stray_limit_ns,
    stretch_ns: inputs.drift_correction?.stretch_ns,
  }
}

pub spec fn Sifting.strays<K: Copy>(self) -> [Match<K>] {
  @candidates.filter(found => @is_set_aside(found))
}

// The candidates that become pairs.
pub spec fn Sifting.kept<K: Copy>(self) -> [Match<K>] {
  @candidates.filter(found => not @is_set_aside(found))
}

// Whether one of the candidates is a stray, with stretches or without.
pub spec fn Sifting.is_set_aside<K: Copy>(self, found: Match<K>) -> Bool {
  stray_limit_ns = @stray_limit_ns else return false
  net_difference = @captures.net_difference(found.upstream, found.downstream)
  length = @stretch_ns
    else return is_stray(net_difference, @captures.net_differences(@candidates), stray_limit_ns)
  by_stretch = StretchSifting {
    captures: @captures,
    candidates: @candidates,
    stray_limit_ns,
    length,
  }

  by_stretch.is_stray_in(by_stretch.stretch_at(found), net_difference)
}

// Whether a net difference is more than the stray limit below the median of these.
pub spec fn is_stray(net_difference: Int, among: [Int], stray_limit_ns: StrayLimit) -> Bool {
  any typical in among {
    is_lower_median(typical, among) and typical - net_difference > stray_limit_ns
  }
}

// Whether under half of the values are below this one, and at least half are no greater.
pub spec fn is_lower_median(median: Int, values: [Int]) -> Bool {
  2 * values.count(value => value < median) < values.size
    and values.size <= 2 * values.count(value => value <= median)
}

// A sifting that has both a stray limit and stretches. Its methods name a stretch by its number.
pub spec data StretchSifting<K> {
  captures: Captures,
  candidates: List<Match<K>>,
  stray_limit_ns: StrayLimit,
  length: StretchLength,
}

pub spec fn StretchSifting.as_sifting<K: Copy>(self) -> Sifting<K> {
  Sifting {
    captures: @captures,
    candidates: @candidates,
    stray_limit_ns: @stray_limit_ns,
    stretch_ns: @length,
  }
}

pub spec fn StretchSifting.stretch_at<K: Copy>(self, found: Match<K>) -> Int {
  stretch_of(@captures.upstream_time(found.upstream), @length)
}

// Whether a candidate of this stretch that has this net difference is a stray.
pub spec fn StretchSifting.is_stray_in<K: Copy>(self, number: Int, net_difference: Int) -> Bool {
  @is_stray_after(@pairs_before(number), number, net_difference)
}

// Whether a net difference is more than the stray limit below its stretch's typical one, and so
// below all of these: its stretch's median, the next stretch's if there is one, and each previous
// pair.
spec fn StretchSifting.is_stray_after<K: Copy>(
  self,
  previous_pairs: [Int],
  number: Int,
  net_difference: Int,
) -> Bool {
  next = @net_differences_in(number + 1)
  is_stray(net_difference, @net_differences_in(number), @stray_limit_ns)
    and (next.size == 0 or is_stray(net_difference, next, @stray_limit_ns))
    and every pair in previous_pairs { pair - net_difference > @stray_limit_ns }
}

// The net differences of the candidates in this stretch.
pub spec fn StretchSifting.net_differences_in<K: Copy>(self, number: Int) -> [Int] {
  @captures.net_differences(@candidates.filter(found => @stretch_at(found) == number))
}

// The net differences of the pairs in the last stretch before this one that has any.
pub spec fn StretchSifting.pairs_before<K: Copy>(self, number: Int) -> [Int] {
  opaque

  decreases number - Int.min_value()

  if number <= Int.min_value() { return [] }
  earlier = @pairs_before(number - 1)
  pairs = @net_differences_in(number - 1)
    .filter(net_difference => not @is_stray_after(earlier, number - 1, net_difference))
  if pairs.size > 0 { pairs } else { earlier }
}
