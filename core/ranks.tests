// Expects `wanted` to be just the `listed` ranks, as far as its methods show.
fn expect_ranks(wanted: Ranks, listed: [Int]) {
  expect wanted.count() == listed.size and wanted.is_empty() == listed.is_empty()
  expect listed.is_empty() or (wanted.from, wanted.to) == (listed[0], listed[listed.size - 1] + 1)
}

test "a part of a part has the ranks that are in it, counted from its own start" {
  lists: List<List<Int>> = [[], [0], [2, 2, 5], [0, 3, 4, 7]]
  listed = lists[each(0..lists.size)]
  wanted = Ranks.exactly(listed, 8)
  expect_ranks(wanted, listed)

  start = each(0..9)
  inner_start = each(start..9)
  end = each(inner_start..9)
  expect_ranks(
    wanted.between(start, 8).between(inner_start - start, end - start),
    listed.filter(rank => inner_start <= rank < end).map(rank => rank - inner_start),
  )
}

test "listed ranks become a range only if they're close together" {
  close: List<Int> = [10, 41]
  apart: List<Int> = [10, 42]
  expect_ranks(Ranks.of_list(close, 100), List.filled_by(32, at => 10 + at))
  expect_ranks(Ranks.of_list(apart, 100), apart)
}
