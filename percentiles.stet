// Exact percentiles of a list of latencies.

// Four places reach 99.9999, the worst latency but one in a million.
pub type Percent = Decimal(4) where 0 <= it <= 100

const units_in_100_percent = 1_000_000

// One or more latencies, smallest first.
pub type Latencies { pub readonly sorted_ns: List<Int> } where not sorted_ns.is_empty()
  claim @sorted_ns.sorted((a, b) => a < b)

pub Latencies is Equal

pub fn Latencies.new(take latencies_ns: List<Int>) -> Latencies {
  require not latencies_ns.is_empty()

  claim is_permutation(result.sorted_ns, old latencies_ns)

  latencies_ns.sort()
  Latencies { sorted_ns: latencies_ns }
}

pub fn Latencies.count(self) -> Size {
  claim result == @sorted_ns.size

  @sorted_ns.size
}

pub fn Latencies.min_ns(self) -> Int {
  claim @sorted_ns.has(result) and every latency in @sorted_ns { result <= latency }

  @sorted_ns[0]
}

pub fn Latencies.max_ns(self) -> Int {
  claim @sorted_ns.has(result) and every latency in @sorted_ns { latency <= result }

  @sorted_ns[@count() - 1]
}

// Returns the smallest latency that at least this percentage of them don't exceed (the nearest
// rank). It never interpolates, so the result is a latency that some message really had.
pub fn Latencies.percentile_ns(self, percent: Percent) -> Int {
  claim @sorted_ns.has(result)
  claim @min_ns() <= result <= @max_ns()

  // Enough latencies are no greater than the result, and no smaller latency would do.
  claim @sorted_ns.count(latency => latency <= result) * 1_000_000
    >= percent.units * @sorted_ns.size
  claim result == @min_ns()
    or @sorted_ns.count(latency => latency < result) * 1_000_000 < percent.units * @sorted_ns.size

  // Those two take a unit to be a millionth of the whole, as the code does. This checks that it is.
  claim if percent == 100 { result == @max_ns() }

  rank = @count().mul_div(percent.units, units_in_100_percent, :ceiling) else never
  @sorted_ns[max(rank, 1) - 1]
}
