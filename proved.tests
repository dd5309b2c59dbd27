import ./tests/helpers { seen }

// The claims take `look_up` as they find it. If it never gave an id or a failure, they'd still be
// proved, but only for captures in which nothing is paired.
test "the table's ids, gaps and failures all reach compare" {
  on_channel = Map<List<u8>, Answer>.of_pairs([
    ([1], :id([7])),
    ([2], :id([7])),
    ([3], :id([8])),
    ([4], :unreadable),
  ])
  answers = Map.of_pairs([(1, on_channel)])
  upstream = [seen(1, 0, "\x01"), seen(1, 0, "\x03"), seen(1, 0, "\x05"), seen(2, 0, "\x01")]

  report =
    compare_by_table(upstream, [seen(1, 0, "\x02")], answers, :pair_earliest, none, none, Map())
  expect report.pairs.map(pair => (pair.upstream, pair.key.id)) == [(0, [7])]
  expect report.upstream.unmatched.map(missed => missed.key.id) == [[8]]
  expect report.upstream.unidentified == [2, 3]
  expect compare_by_table(
    upstream,
    [seen(1, 0, "\x04")],
    answers,
    :pair_earliest,
    none,
    none,
    Map(),
  ) fails Unreadable {}
}
