// The package is compared with Stet's own plain sort, which also puts NaNs last.

import random
import ./core/checks {
  Shape, expect_own_indexes, expect_same_order, floats, huddled, negative_zeros, positions, shaped,
  some_range, some_size,
}

fn expect_sorts<K: Item>(input: [K]) {
  expected = input.sorted()

  var bare = copy input
  sort(edit bare)
  expect_same_order(bare, expected)
  expect negative_zeros(bare) == negative_zeros(input)

  var keys = copy input, indexes = positions(input.size)
  sort_indexed(edit keys, edit indexes)
  expect_same_order(keys, expected)
  expect_own_indexes(input, keys, indexes)
}

test "the example at the top of the module" {
  var prices: List<F64> = [9.5, 2.0, 4.25], rows: List<u32> = [0, 1, 2]
  sort_indexed(edit prices, edit rows)
  expect prices == [2.0, 4.25, 9.5] and rows == [1, 2, 0]
}

test "sorts short lists" (integers: List<Int>, reals: List<F64>) {
  expect_sorts(integers)
  expect_sorts(reals)
}

test "sorts each type of integer" (shape: Shape, seed: u32) {
  input = shaped(shape, some_size(seed), seed)
  expect_sorts(input)
  expect_sorts(input.map(key => u64.wrap(key)))
  expect_sorts(input.map(key => i32.wrap(key)))
  expect_sorts(input.map(key => u32.wrap(key)))
  expect_sorts(input.map(key => i16.wrap(key)))
  expect_sorts(input.map(key => u16.wrap(key)))
  expect_sorts(input.map(key => i8.wrap(key)))
  expect_sorts(input.map(key => u8.wrap(key)))
  expect_sorts(input.map(key => i128(key) * 1_000_003))
}

test "sorts the largest and smallest integers" (seed: u32) {
  input = shaped(:few_values, some_size(seed), seed)
  expect_sorts(input.map(key => key +% Int.max_value()))
  expect_sorts(input.map(key => i32(key) +% i32.max_value()))
}

test "sorts floats among NaNs, infinities and both zeros" (shape: Shape, odd_share: u8, seed: u32) {
  input = floats(shape, some_size(seed), odd_share, seed)
  expect_sorts(input)
  expect_sorts(input.map(key => F32(key)))
}

test "a lone NaN goes last from any position" {
  input = floats(each(Shape.scattered, :rising, :falling, :equal), each(1, 2, 17, 300), 0, 1)
  for at in 0..input.size {
    var keys = copy input
    keys[at] = F64.nan()
    sort(edit keys)
    expect keys[keys.size - 1].is_nan() and keys[..keys.size - 1].is_sorted()
  }
}

test "sorts a list that has few numbers or none among its NaNs" {
  nans = List.filled(1000, F64.nan())
  expect_sorts(nans + floats(:scattered, each(0, 1, 15, 16, 200), 0, 1))
}

fn expect_indexes_follow<K: Item, I: IndexItem>(input: [K], index_of: fn(K) -> I) {
  var keys = copy input, indexes = input.map(index_of)
  sort_indexed(edit keys, edit indexes)
  expect keys == input.sorted() and indexes == keys.map(index_of)
}

test "each type of index keeps all of its bits" {
  wide = shaped(:scattered, 3000)
  expect_indexes_follow(wide, key => ~key)
  expect_indexes_follow(wide, key => u64.wrap(key))
  expect_indexes_follow(wide, key => u32.wrap(key))
  expect_indexes_follow(wide, key => i32.wrap(key))

  narrow = wide.map(key => i32.wrap(key))
  expect_indexes_follow(narrow, key => Int(key) * 0xffff_ffff)
  expect_indexes_follow(narrow, key => ~key)
}

test "sorting a slice leaves the rest of its list alone" {
  input = shaped(:scattered, 1000)
  var keys = copy input
  sort(edit keys[100..707])
  expect keys == checks.sorted_between(input, 100, 707)
}

// Sorting each side by itself has to finish the job, without touching `from..to`.
fn expect_only_sides_unsorted<K: Item>(input: [K], keys: [K], from: Size, to: Size) {
  expect_same_order(
    keys[..from].sorted() + keys[from..to].list() + keys[to..].sorted(),
    input.sorted(),
  )
}

fn expect_sorts_ranks<K: Item>(input: [K], from: Size, to: Size) {
  var bare = copy input
  sort_ranks(edit bare, from, to)
  expect_only_sides_unsorted(input, bare, from, to)

  var keys = copy input, indexes = positions(input.size)
  sort_ranks_indexed(edit keys, edit indexes, from, to)
  expect_only_sides_unsorted(input, keys, from, to)
  expect_own_indexes(input, keys, indexes)
}

test "sorts any range of ranks" (shape: Shape, odd_share: u8, seed: u32) {
  size = some_size(seed) + 1
  (from, to) = some_range(size, seed)
  expect_sorts_ranks(shaped(shape, size, seed), from, to)
  expect_sorts_ranks(floats(shape, size, odd_share, seed).map(key => F32(key)), from, to)
}

test "finds each single rank, even one among the NaNs" {
  input = floats(each(Shape.scattered, :few_values), 600, 100, 1)
  for rank in 0..input.size { expect_sorts_ranks(input, rank, rank + 1) }
}

test "sorts the smallest keys, or all of them if there are too few" {
  input = floats(each(Shape.all), 3000, 20, 1)
  count = each(1, 10, 1500, 2999, 3000, 3001)

  var bare = copy input
  sort_smallest(edit bare, count)
  expect_only_sides_unsorted(input, bare, 0, min(count, 3000))

  var keys = copy input, indexes = positions(input.size)
  sort_smallest_indexed(edit keys, edit indexes, count)
  expect_only_sides_unsorted(input, keys, 0, min(count, 3000))
  expect_own_indexes(input, keys, indexes)
}

test "asking for no ranks changes nothing" {
  var keys: List<Int> = [3, 2, 1]
  sort_smallest(edit keys, 0)
  rank = each(0..4)
  sort_ranks(edit keys, rank, rank)
  expect keys == [3, 2, 1]
}

test "sorts lists that are long enough to share among cores" {
  set_time_limit(120s)
  input = floats(each(Shape.all), 300_000, 3, 1)
  expect_sorts(input)
  expect_sorts_ranks(input, 200_000, 290_000)
}

test "sorts a sorted run that any keys follow" (shape: Shape, odd_share: u8, seed: u32) {
  input = floats(shape, 9000, odd_share / 64, seed)
  middle = 9000 - (9000 >> (Int(seed) % 14))
  joined = checks.two_runs(input, middle)
  appended = checks.sorted_between(input, 0, middle)
  expect_sorts(joined)
  expect_sorts(appended)
  expect_sorts_ranks(appended, Int(seed) % 8000, Int(seed) % 8000 + 1000)
}

test "merges runs that have both zeros, and the floats next to them" {
  values = [-0.9999999999999998, -5e-324, 0.0, -0.0, 5e-324, 1.0]
  expect_sorts(checks.two_runs(List.filled_by(4200, at => values[at % 6]), 1000))
}

fn expect_sorts_huddles<K: Item>(landmarks: [K], seed: Int) {
  var rng = random.new(seed)
  size = 4097 + rng.below(2000)
  input = huddled(landmarks, size, edit rng)
  (middle, from) = (rng.below(size), rng.below(size))
  for laid_out in [input, checks.two_runs(input, middle), checks.sorted_between(input, 0, middle)] {
    expect_sorts(laid_out)
    expect_sorts_ranks(laid_out, from, size - (size - from) / 2)
  }
}

test "tells neighboring values apart, whether the keys are scattered or in runs" (seed: u32) {
  set_time_limit(120s)
  landmarks = [0.0, 1.0, -1.0, -0.5, -1e30, -1e-30, F64.infinity(), -F64.infinity()]
  expect_sorts_huddles(landmarks, seed)
  expect_sorts_huddles(landmarks.map(F32), seed)
  expect_sorts_huddles([0, 1 << 31, -(1 << 31), 1 << 52, Int.max_value()], seed)
}
