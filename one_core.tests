// These calls share their sorting code with lanesort's, whose tests try every type of key.

import ./core/checks {
  Shape, expect_own_indexes, expect_ranked, floats, positions, ranked, shaped, size_below,
  some_range, some_size,
}

test "each call gives the plain sort's keys" (shape: Shape, seed: u32) {
  input = shaped(shape, size_below(10_000, seed), seed)
  expected = input.sorted()
  (third, half) = (input.size / 3, input.size / 2)

  var all = copy input, smallest = copy input, ranks = copy input
  sort(edit all)
  sort_smallest(edit smallest, third)
  sort_ranks(edit ranks, third, half)
  expect all == expected and smallest[..third] == expected[..third]
  expect ranks[third..half] == expected[third..half]
  expect smallest.sorted() == expected and ranks.sorted() == expected
}

test "each indexed call keeps the indexes with their keys, and puts NaNs last" {
  input = shaped(each(Shape.all), 9000).map(F64) + List.filled(each(0, 50), F64.nan())
  var keys = copy input, indexes = positions(input.size)
  match each(0..3) {
    0 => sort_indexed(edit keys, edit indexes)
    1 => sort_smallest_indexed(edit keys, edit indexes, 9001)
    else => sort_ranks_indexed(edit keys, edit indexes, 8000, 9000)
  }

  expect keys[8000..9000] == input.sorted()[8000..9000] and keys[9000..].all(key => key.is_nan())
  expect_own_indexes(input, keys, indexes)
}

test "ties by index give the model's entries in any range of ranks" (
  shape: Shape,
  index_shape: Shape,
  direction: Direction,
  odd_share: u8,
  seed: u32,
) {
  size = some_size(seed) + 1
  (from, to) = some_range(size, seed)
  var keys = floats(shape, size, odd_share, seed)
  var indexes = shaped(index_shape, size, Int(seed) + 3)
  expected = ranked(keys, indexes, direction)
  sort_ranks_indexed(edit keys, edit indexes, from, to, direction, :by_index)
  expect_ranked(expected, keys, indexes, from, to, direction)
}
