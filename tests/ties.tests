// Ties by index are compared with a slow model, which is a stable sort by index and then by key.

import lanesort { Direction }
import ../core/checks {
  Shape, expect_ranked, floats, is_same, positions, ranked, shaped, some_range, some_size,
  sorted_between, two_runs,
}
import ../core/items { IndexItem, Item }
import ./calls { Cores, Trial }

test "the smallest index comes first in both directions" {
  var keys: List<Int> = [7, 3, 7, 3, 7], indexes: List<i32> = [4, 9, -2, 1, 0]
  direction = each(Direction.all)
  each(Cores.all).sort_indexed(edit keys, edit indexes, direction, :by_index)
  match direction {
    :ascending => expect keys == [3, 3, 7, 7, 7] and indexes == [1, 9, -2, 0, 4]
    :descending => expect keys == [7, 7, 7, 3, 3] and indexes == [-2, 0, 4, 1, 9]
  }
}

test "the two zeros tie and keep their signs, and NaNs tie" {
  nan = F32.nan()
  var keys: List<F32> = [0.0, nan, -0.0, 1.0, nan, 0.0]
  var indexes: List<u64> = [5, 1 << 63, 3, 8, 1, 2]
  each(Cores.all).sort_indexed(edit keys, edit indexes, :descending, :by_index)
  expected: List<F32> = [1.0, 0.0, -0.0, 0.0, nan, nan]
  expect positions(6).all(at => is_same(keys[at], expected[at]))
  expect indexes == [8, 2, 3, 5, 1, 1 << 63]
}

test "a range may begin and end among equal keys, and an empty one does nothing" {
  cores = each(Cores.all)
  var keys: List<Int> = [5, 5, 1, 5, 5, 9], indexes: List<u32> = [40, 10, 60, 30, 20, 50]
  cores.sort_ranks_indexed(edit keys, edit indexes, 3, 3, :ascending, :by_index)
  expect keys == [5, 5, 1, 5, 5, 9] and indexes == [40, 10, 60, 30, 20, 50]

  cores.sort_ranks_indexed(edit keys, edit indexes, 2, 4, :ascending, :by_index)
  expect indexes[2..4] == [20, 30]
  expect indexes[..2].sorted() == [10, 60] and indexes[4..].sorted() == [40, 50]
}

test "indexes may repeat, and may be the ends of their type" {
  (least, greatest) = (Int.min_value(), Int.max_value())
  var keys: List<u8> = [2, 1, 2, 1, 2], indexes: List<Int> = [7, 3, 7, least, greatest]
  each(Cores.all).sort_first_indexed(edit keys, edit indexes, 9, :descending, :by_index)
  expect keys == [2, 2, 2, 1, 1] and indexes == [7, 7, greatest, least, 3]
}

test "a page of a column that runs backward has the smallest indexes first" {
  var keys = List.filled_by(100_000, row => (99_999 - row) / 10), rows = positions(100_000)
  each(Cores.all).sort_ranks_indexed(edit keys, edit rows, 8, 12, :ascending, :by_index)
  expect keys[8..12] == [0, 0, 1, 1] and rows[8..12] == [99_998, 99_999, 99_980, 99_981]
  expect rows[..8].sorted() == List.filled_by(8, at => u32(99_990 + at))
}

test "the first few of equal keys are those with the smallest indexes" {
  var keys = List.filled(1000, 4), indexes = shaped(each(Shape.falling, :scattered), 1000)
  expected = indexes.sorted()
  each(Cores.all).sort_first_indexed(edit keys, edit indexes, 3, each(Direction.all), :by_index)
  expect indexes[..3] == expected[..3]
}

// Tries the whole sort, and a range of ranks.
fn Trial.expect_ranks<K: Item, I: IndexItem>(self, input: [K], input_indexes: [I]) {
  expected = ranked(input, input_indexes, @direction)
  for (from, to) in [(0, input.size), some_range(input.size, @seed)] {
    var keys = copy input, indexes = copy input_indexes
    @cores.sort_ranks_indexed(edit keys, edit indexes, from, to, @direction, :by_index)
    expect_ranked(expected, keys, indexes, from, to, @direction)
  }
}

test "any indexes order the ties" (trial: Trial, shape: Shape, index_shape: Shape, odd_share: u8) {
  set_time_limit(120s)
  size = some_size(trial.seed) / 4 + 1
  input = shaped(shape, size, trial.seed)
  reals = floats(shape, size, odd_share, trial.seed)
  indexes = shaped(index_shape, size, Int(trial.seed) + 3)
  trial.expect_ranks(input.map(key => i8.wrap(key)), indexes)
  trial.expect_ranks(input.map(key => i128(key) << 63), indexes.map(index => u32.wrap(index)))
  trial.expect_ranks(reals, indexes.map(index => i32.wrap(index)))
  trial.expect_ranks(reals.map(F32), indexes.map(index => u64.wrap(index)))

  // The model is slow, so only one pair of types gets longer lists.
  long_size = some_size(trial.seed) + 1
  long_reals = floats(shape, long_size, odd_share, trial.seed)
  long_indexes = shaped(index_shape, long_size, Int(trial.seed) + 3)
  for cores in Cores.all {
    Trial { ..trial, cores }.expect_ranks(long_reals, long_indexes)
  }
}

test "ties are in order after a merge" (trial: Trial, shape: Shape, odd_share: u8) {
  input = floats(shape, 5000, odd_share / 64, trial.seed)
  middle = 5000 - (5000 >> (Int(trial.seed) % 13))
  indexes = shaped(:scattered, 5000, Int(trial.seed) + 3)
  trial.expect_ranks(two_runs(input, middle, trial.direction), indexes)
  trial.expect_ranks(sorted_between(input, 0, middle, trial.direction), indexes)
}

test "pages that are asked for separately show each row once, in the whole sort's order" {
  (cores, direction) = (each(Cores.all), each(Direction.all))
  input = floats(each(Shape.few_values, :equal), 5000, 30, 1)
  var shown = List<u32>()
  for page in 0..20 {
    var keys = copy input, rows = positions(input.size)
    (from, to) = (250 * page, 250 * (page + 1))
    cores.sort_ranks_indexed(edit keys, edit rows, from, to, direction, :by_index)
    shown.extend(rows[from..to])
  }

  expect shown.sorted() == positions(input.size)
  expect shown == ranked(input, positions(input.size), direction).map(((_, row)) => row)
}

test "ties are in order in lists that are long enough to share among cores" {
  set_time_limit(120s)
  size = 270_000
  trial = Trial { cores: :every_core, direction: :descending, seed: 1 }
  input = match each(0..3) {
    0 => floats(:few_values, size, 3, 1)
    1 => shaped(:two_values, size).map(key => [0.0, -0.0][key])
    else => two_runs(floats(:few_values, size, 0, 1), size / 2, :descending)
  }

  trial.expect_ranks(input, shaped(:scattered, size, 2).map(index => i32.wrap(index)))
}

test "two stable sorts order a table by two columns, as README.md shows" {
  cores = each(Cores.all)
  regions = [2, 1, 2, 1, 1]
  var sales: List<F64> = [10.0, 30.0, 50.0, 30.0, F64.nan()], rows = positions(5)
  cores.sort_indexed(edit sales, edit rows, :descending, :by_index)

  var region_keys = rows.map(row => regions[row]), places = positions(5)
  cores.sort_indexed(edit region_keys, edit places, :ascending, :by_index)
  expect places.map(place => rows[place]) == [1, 3, 4, 2, 0]
}
