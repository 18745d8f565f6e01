// The first keys and other ranges of ranks, with ties in any order.

import lanesort { Direction }
import ../core/checks { Shape, floats, positions, shaped, some_range, some_size }
import ./calls { Cores }
import ./expectations { expect_in_place, expect_sorts, expect_sorts_ranks }

test "descending, the first keys are the largest, even among integers that can't be negated" {
  cores = each(Cores.all)
  var two: List<i8> = [0, -128, 127, -1, 5], nine = copy two
  cores.sort_first(edit two, 2, :descending)
  expect two[..2] == [127, 5] and two[2..].sorted() == [-128, -1, 0]
  cores.sort_first(edit nine, 9, :descending)
  expect nine == [127, 5, 0, -1, -128]

  var wide: List<u64> = [0, u64.max_value(), 1 << 63, 1]
  cores.sort(edit wide, :descending)
  expect wide == [u64.max_value(), 1 << 63, 1, 0]
}

test "descending, the first indexes are those of the largest keys" {
  var keys: List<Int> = [4, 9, 1, 7], indexes = positions(4)
  each(Cores.all).sort_first_indexed(edit keys, edit indexes, each(2, 9), :descending)
  expect keys[..2] == [9, 7] and indexes[..2] == [1, 3]
}

test "asking for no ranks changes nothing" {
  var keys: List<Int> = [3, 2, 1]
  lanesort.sort_smallest(edit keys, 0)
  rank = each(0..4)
  lanesort.sort_ranks(edit keys, rank, rank)
  expect keys == [3, 2, 1]
}

test "sorts any range of ranks" (shape: Shape, odd_share: u8, seed: u32) {
  size = some_size(seed) + 1
  (from, to) = some_range(size, seed)
  for direction in Direction.all {
    expect_sorts_ranks(shaped(shape, size, seed), from, to, direction)
    expect_sorts_ranks(floats(shape, size, odd_share, seed).map(F32), from, to, direction)
  }
}

test "finds each single rank, even one among the NaNs" {
  input = floats(each(Shape.scattered, :few_values), 600, 100, 1)
  direction = each(Direction.all)
  for rank in 0..input.size { expect_sorts_ranks(input, rank, rank + 1, direction) }
}

test "sorts the smallest keys, or all of them if there are too few" {
  input = floats(each(Shape.all), 3000, 20, 1)
  count = each(1, 10, 1500, 2999, 3000, 3001)
  expect_in_place(
    input,
    0,
    min(count, 3000),
    :ascending,
    (edit keys) => lanesort.sort_smallest(edit keys, count),
    (edit keys, edit indexes) => lanesort.sort_smallest_indexed(edit keys, edit indexes, count),
  )
}

test "sorts all or part of a list that's long enough to share among cores" {
  set_time_limit(120s)
  input = floats(each(Shape.all), 300_000, 3, 1)
  expect_sorts(input, :ascending)
  expect_sorts_ranks(input, 200_000, 290_000, :ascending)
}
