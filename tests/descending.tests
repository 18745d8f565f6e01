// Descending sorts are compared with Stet's plain sort, whose numbers are then reversed.

import random
import ../core/checks {
  Shape, expect_own_indexes, expect_same_order, floats, huddled, negative_zeros, positions, shaped,
  some_range, some_size, sorted_between, sorted_in, two_runs,
}
import ../core/items { Item }
import ./calls { Cores }

test "the largest key comes first, and NaNs still go last" {
  infinity = F64.infinity()
  var keys: List<F64> = [2.0, F64.nan(), -infinity, 9.5, infinity, -1.0], indexes = positions(6)
  each(Cores.all).sort_indexed(edit keys, edit indexes, :descending)
  expect keys[..5] == [infinity, 9.5, 2.0, -1.0, -infinity] and keys[5].is_nan()
  expect indexes == [4, 3, 0, 5, 2, 1]
}

test "the first keys are the largest, even among integers that can't be negated" {
  cores = each(Cores.all)
  var two: List<i8> = [0, -128, 127, -1, 5], nine = copy two
  cores.sort_first(edit two, 2, :descending)
  expect two[..2] == [127, 5] and two[2..].sorted() == [-128, -1, 0]
  cores.sort_first(edit nine, 9, :descending)
  expect nine == [127, 5, 0, -1, -128]

  var wide: List<u64> = [0, u64.max_value(), 1 << 63, 1]
  cores.sort(edit wide, :descending)
  expect wide == [u64.max_value(), 1 << 63, 1, 0]
}

test "i128 keys descend by all of their bits" {
  (least, greatest, wide) = (i128.min_value(), i128.max_value(), i128(1) << 64)
  var keys: List<i128> = [wide - 1, least, 0, greatest, -1, wide], indexes = positions(6)
  each(Cores.all).sort_indexed(edit keys, edit indexes, :descending)
  expect keys == [greatest, wide, wide - 1, 0, -1, least] and indexes == [3, 5, 0, 2, 4, 1]
}

test "the first indexes are those of the largest keys" {
  var keys: List<Int> = [4, 9, 1, 7], indexes = positions(4)
  each(Cores.all).sort_first_indexed(edit keys, edit indexes, each(2, 9), :descending)
  expect keys[..2] == [9, 7] and indexes[..2] == [1, 3]
}

// Sorting each side by itself has to finish the job, without touching `from..to`.
fn expect_descends<K: Item>(cores: Cores, input: [K], from: Size, to: Size) {
  expected = sorted_in(input, :descending)
  var bare = copy input, keys = copy input, indexes = positions(input.size)
  cores.sort_ranks(edit bare, from, to, :descending)
  cores.sort_ranks_indexed(edit keys, edit indexes, from, to, :descending)
  for found in [bare, keys] {
    (before, after) = (sorted_in(found[..from], :descending), sorted_in(found[to..], :descending))
    expect_same_order(before + found[from..to].list() + after, expected)
  }

  expect negative_zeros(bare) == negative_zeros(input)
  expect_own_indexes(input, keys, indexes)
}

test "sorts each type of key" (cores: Cores, shape: Shape, odd_share: u8, seed: u32) {
  size = some_size(seed)
  input = shaped(shape, size, seed)
  reals = floats(shape, size, odd_share, seed)
  expect_descends(cores, input, 0, size)
  expect_descends(cores, input.map(key => u64.wrap(key)), 0, size)
  expect_descends(cores, input.map(key => i32.wrap(key)), 0, size)
  expect_descends(cores, input.map(key => u32.wrap(key)), 0, size)
  expect_descends(cores, input.map(key => i16.wrap(key)), 0, size)
  expect_descends(cores, input.map(key => u16.wrap(key)), 0, size)
  expect_descends(cores, input.map(key => i8.wrap(key)), 0, size)
  expect_descends(cores, input.map(key => u8.wrap(key)), 0, size)
  expect_descends(cores, input.map(key => i128(key) * 1_000_003), 0, size)
  expect_descends(cores, reals, 0, size)
  expect_descends(cores, reals.map(F32), 0, size)
}

test "sorts any range of ranks" (cores: Cores, shape: Shape, odd_share: u8, seed: u32) {
  size = some_size(seed) + 1
  (from, to) = some_range(size, seed)
  expect_descends(cores, shaped(shape, size, seed), from, to)
  expect_descends(cores, floats(shape, size, odd_share, seed).map(F32), from, to)
}

test "sorts a list that's nearly all one extreme value" {
  cores = each(Cores.all)
  mostly_zero = shaped(:mostly_one, 9000)
  real = each(F64.infinity(), -F64.infinity(), F64.nan())
  odd = [F64.nan(), F64.infinity(), -F64.infinity(), 1.0]
  expect_descends(
    cores,
    mostly_zero.map(key => if key == 0 { real } else { odd[key & 3] }),
    0,
    9000,
  )
  expect_descends(
    cores,
    mostly_zero.map(key => if key == 0 { Int.max_value() } else { key }),
    0,
    9000,
  )
  expect_descends(
    cores,
    mostly_zero.map(key => if key == 0 { Int.min_value() } else { key }),
    0,
    9000,
  )
}

test "tells neighboring floats apart, whether they're scattered or in runs" (seed: u32) {
  var rng = random.new(seed)
  size = 4097 + rng.below(2000)
  input = huddled([0.0, 1.0, -1.0, 1e-30, F64.infinity(), -F64.infinity()], size, edit rng)
  (middle, from) = (rng.below(size), rng.below(size))
  for laid_out in [
    input,
    two_runs(input, middle, :descending),
    sorted_between(input, 0, middle, :descending),
  ] {
    expect_descends(:every_core, laid_out, 0, size)
    expect_descends(:every_core, laid_out, from, size - (size - from) / 2)
  }
}
