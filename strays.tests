import ./helpers { matched_after }

// Sifts one candidate for each time difference. A candidate's key is its position.
fn sifted(differences: [Int], stray_limit_ns: StrayLimit?) -> Sifted<Int> {
  feed = matched_after(differences.map(difference => (0, difference)))
  set_aside_strays(feed.captures(), feed.matches, stray_limit_ns, none)
}

fn strays_among(differences: [Int], stray_limit_ns: StrayLimit?) -> List<Int> {
  sifted(differences, stray_limit_ns).strays.map(stray => differences[stray.key])
}

test lower_median {
  []           => none
  [7]          => 7
  [9, 7]       => 7
  [9, -7, 8]   => 8
  [9, 6, 8, 7] => 7
  [5, 9, 5, 9] => 5
}

test "with no limit, nothing is a stray" {
  expect strays_among([Int.min_value(), 5, 5], none).is_empty()
}

test "a stray is more than the limit below the typical difference" {
  expect strays_among([89, 90, 100, 100, 100], 10) == [89]
}

test "a slow match is never a stray" { expect strays_among([5, Int.max_value(), 5], 0).is_empty() }

test "both lists keep the candidates' order" {
  result = sifted([52, 1, 50, 0, 51], 10)
  expect result.kept.map(found => found.key) == [0, 2, 4]
  expect result.strays.map(found => found.key) == [1, 3]
}

// Without the two strays the median would be 200, and 100 would be a stray too.
test "the median isn't taken again" { expect strays_among([0, 0, 100, 200, 300], 50) == [0, 0] }

test "the ends of Int give the exact answer" {
  least = Int.min_value()
  most = Int.max_value()
  expect strays_among([least, -1, -1], most).is_empty()
  expect strays_among([least, 0, 0], most) == [least]
  expect strays_among([least, -2, -2], most).is_empty()
  expect strays_among([-1, 0, most, most, most], most) == [-1]
  expect strays_among([least, least, most], each(0, 1, most)).is_empty()
}

// Each candidate is an upstream time and a difference. Returns the upstream times of the strays,
// with a stray limit of 10.
fn stray_times(points: [(Int, Int)], stretch_ns: StretchLength = 100) -> List<Int> {
  feed = matched_after(points)
  set_aside_strays(feed.captures(), feed.matches, 10, stretch_ns).strays
    .map(stray => points[stray.key].0)
}

const burst: List<(Int, Int)> = [(0, 50), (1, 900), (2, 900)]

test "each stretch has its own median, and strays keep the candidates' order" {
  expect stray_times([(500, -9000), (501, -7000), (502, -7000)] + burst) == [500, 0]
}

test "a lower median in the stretch that begins where this one ends is the typical one" {
  time_ns = each(100, 199)
  expect stray_times(burst + [(time_ns, 60), (time_ns, 900)]).is_empty()
  expect stray_times(burst + [(time_ns, 61), (time_ns, 55), (time_ns, 900)]) == [0]
}

test "a later stretch that doesn't touch has no say" {
  expect stray_times(burst + [(200, 50)]) == [0]
}

test "a low median reaches the stretch before it, and no further" {
  expect stray_times(burst + [(100, 50), (101, 900), (102, 900), (200, 50)]) == [0]
}

test "a faster pair in the previous stretch with pairs is the typical one, however far back" {
  time_ns = each(-1, -100, -101, Int.min_value())
  expect stray_times(burst + [(time_ns, 60)]).is_empty()
  expect stray_times(burst + [(time_ns, 61)]) == [0]
}

test "it's the previous stretch's fastest pair that counts, and not its median or a stray" {
  before: List<(Int, Int)> = [(-9, 70), (-8, -500), (-7, 70), (-6, 70)]
  expect stray_times(before + [(-5, 60)] + burst) == [-8]
  expect stray_times(before + [(-5, 61)] + burst) == [-8, 0]
}

// README.md gives these two as limits of the rule.
test "a burst makes strays after a stretch whose pairs are all slow" {
  expect stray_times([(-200, 50), (-100, 900)] + burst) == [0]
}

test "a wrong pair that's kept hides strays for as long as each stretch has one" {
  wrong: List<(Int, Int)> = [(-500, -9000), (-300, -9000), (-299, 50), (-298, 50)]
  last = [(100, -9000), (101, 50), (102, 50)]
  expect stray_times(wrong + last).is_empty()
  expect stray_times(wrong + [(-100, 50)] + last) == [100]
}

test "a stretch's only candidate is never a stray" {
  expect stray_times([(-1, 900), (0, -9000), (100, 900)]).is_empty()
}

test "the first and last stretches of all don't touch each other" {
  most = Int.max_value()
  expect stray_times([(Int.min_value(), 0), (most, -50), (most, 0), (most, 0)], 1) == [most]
  expect stray_times([(most, -50)] + burst.map(((_, slow)) => (Int.min_value(), slow - 50)), 1)
    == [Int.min_value()]
}
