import ./checks { expect_own_indexes, positions, shaped }

test "swaps two ranges, and touches nothing else" {
  count = each(0, 5, task_size, 2 * task_size + 1)
  input = shaped(:scattered, 2 * count + 3)
  var keys = copy input, indexes = positions(input.size), expected = copy input
  swap_ranges(edit keys, edit indexes, 1, count + 2, count)
  for at in 0..count { expected.swap(1 + at, count + 2 + at) }
  expect keys == expected
  expect_own_indexes(input, keys, indexes)
}
