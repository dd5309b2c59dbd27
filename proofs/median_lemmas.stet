// Why every list has just one lower median.

part of stray_rules

pub spec fn is_median_in(median: Int, values: [Int]) -> Bool {
  values.has(median) and is_lower_median(median, values)
}

pub proof fn median_exists(values: [Int]) {
  require values.size > 0

  claim any median in values { is_lower_median(median, values) }

  bound = values.sum(value => value.abs())
  median_is_between(values, -bound, bound)
}

// Counting up from `low` reaches the median.
proof fn median_is_between(values: [Int], low: Int, high: Int) {
  require 2 * values.count(value => value < low) < values.size
  require every value in values { value <= high }
  decreases high - low

  claim any median in values { is_lower_median(median, values) }

  if not is_lower_median(low, values) { median_is_between(values, low + 1, high) }
}

// There's only one lower median, so `is_stray` can mean no other.
pub proof fn median_decides_strays(
  median: Int,
  values: [Int],
  judged: [Int],
  stray_limit_ns: StrayLimit,
) {
  require is_median_in(median, values)

  claim every net_difference in judged {
    is_stray(net_difference, values, stray_limit_ns) == (median - net_difference > stray_limit_ns)
  }
}
