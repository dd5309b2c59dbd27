// Sifts one candidate for each time difference. A candidate's key is its position.
fn sifted(differences: [Int], limit_ns: StrayLimit?) -> Sifted<Int> {
  set_aside_strays(
    differences.map(_ => Message { channel: 1, time_ns: 0, bytes: "" }),
    differences.map(time_ns => Message { channel: 1, time_ns, bytes: "" }),
    List.filled_by(differences.size, at => Match { key: at, upstream: at, downstream: at }),
    limit_ns,
  )
}

fn strays_among(differences: [Int], limit_ns: StrayLimit?) -> List<Int> {
  sifted(differences, limit_ns).strays.map(stray => differences[stray.key])
}

test lower_median {
  []           => none
  [7]          => 7
  [9, 7]       => 7
  [9, -7, 8]   => 8
  [9, 6, 8, 7] => 7
  [5, 9, 5, 9] => 5
}

test "with no limit, nothing is a stray" {
  expect strays_among([Int.min_value(), 5, 5], none).is_empty()
}

test "a stray is more than the limit below the typical difference" {
  expect strays_among([89, 90, 100, 100, 100], 10) == [89]
}

test "a slow match is never a stray" { expect strays_among([5, Int.max_value(), 5], 0).is_empty() }

test "both lists keep the candidates' order" {
  result = sifted([52, 1, 50, 0, 51], 10)
  expect result.kept.map(found => found.key) == [0, 2, 4]
  expect result.strays.map(found => found.key) == [1, 3]
}

// Without the two strays the median would be 200, and 100 would be a stray too.
test "the median isn't taken again" { expect strays_among([0, 0, 100, 200, 300], 50) == [0, 0] }

test "the ends of Int give the exact answer" {
  least = Int.min_value()
  most = Int.max_value()
  expect strays_among([least, -1, -1], most).is_empty()
  expect strays_among([least, 0, 0], most) == [least]
  expect strays_among([least, -2, -2], most).is_empty()
  expect strays_among([-1, 0, most, most, most], most) == [-1]
  expect strays_among([least, least, most], each(0, 1, most)).is_empty()
}
