// Whole sorts, with ties in any order.

import lanesort { Direction }
import ../core/checks { Shape, floats, positions, shaped, some_size, sorted_between }
import ../core/items { IndexItem, Item }
import ./calls { Cores }
import ./expectations { expect_sorts }

test "the example at the top of lanesort.stet" {
  var prices: List<F64> = [9.5, 2.0, 4.25], rows: List<u32> = [0, 1, 2]
  lanesort.sort_indexed(edit prices, edit rows)
  expect prices == [2.0, 4.25, 9.5] and rows == [1, 2, 0]
}

test "descending, the largest key comes first, and NaNs still go last" {
  infinity = F64.infinity()
  var keys: List<F64> = [2.0, F64.nan(), -infinity, 9.5, infinity, -1.0], indexes = positions(6)
  each(Cores.all).sort_indexed(edit keys, edit indexes, :descending)
  expect keys[..5] == [infinity, 9.5, 2.0, -1.0, -infinity] and keys[5].is_nan()
  expect indexes == [4, 3, 0, 5, 2, 1]
}

test "i128 keys descend by all of their bits" {
  (least, greatest, wide) = (i128.min_value(), i128.max_value(), i128(1) << 64)
  var keys: List<i128> = [wide - 1, least, 0, greatest, -1, wide], indexes = positions(6)
  each(Cores.all).sort_indexed(edit keys, edit indexes, :descending)
  expect keys == [greatest, wide, wide - 1, 0, -1, least] and indexes == [3, 5, 0, 2, 4, 1]
}

test "sorts short lists" (integers: List<Int>, reals: List<F64>) {
  for direction in Direction.all {
    expect_sorts(integers, direction)
    expect_sorts(reals, direction)
  }
}

test "sorts each type of integer" (shape: Shape, seed: u32) {
  set_time_limit(120s)
  input = shaped(shape, some_size(seed), seed)
  for direction in Direction.all {
    expect_sorts(input, direction)
    expect_sorts(input.map(key => u64.wrap(key)), direction)
    expect_sorts(input.map(key => i32.wrap(key)), direction)
    expect_sorts(input.map(key => u32.wrap(key)), direction)
    expect_sorts(input.map(key => i16.wrap(key)), direction)
    expect_sorts(input.map(key => u16.wrap(key)), direction)
    expect_sorts(input.map(key => i8.wrap(key)), direction)
    expect_sorts(input.map(key => u8.wrap(key)), direction)
    expect_sorts(input.map(key => i128(key) * 1_000_003), direction)
  }
}

test "sorts the largest and smallest integers" (seed: u32) {
  input = shaped(:few_values, some_size(seed), seed)
  for direction in Direction.all {
    expect_sorts(input.map(key => key +% Int.max_value()), direction)
    expect_sorts(input.map(key => i32(key) +% i32.max_value()), direction)
  }
}

test "sorts floats among NaNs, infinities and both zeros" (shape: Shape, odd_share: u8, seed: u32) {
  input = floats(shape, some_size(seed), odd_share, seed)
  for direction in Direction.all {
    expect_sorts(input, direction)
    expect_sorts(input.map(F32), direction)
  }
}

test "sorts a list that's nearly all one extreme value" {
  direction = each(Direction.all)
  mostly_zero = shaped(:mostly_one, 9000)
  odd = [F64.nan(), F64.infinity(), -F64.infinity(), 1.0]
  for real in odd[..3] {
    expect_sorts(mostly_zero.map(key => if key == 0 { real } else { odd[key & 3] }), direction)
  }

  for integer in [Int.max_value(), Int.min_value()] {
    expect_sorts(mostly_zero.map(key => if key == 0 { integer } else { key }), direction)
  }
}

test "a lone NaN goes last from any position" {
  input = floats(each(Shape.scattered, :rising, :falling, :equal), each(1, 2, 17, 300), 0, 1)
  for at in 0..input.size {
    var keys = copy input
    keys[at] = F64.nan()
    lanesort.sort(edit keys)
    expect keys[keys.size - 1].is_nan() and keys[..keys.size - 1].is_sorted()
  }
}

test "sorts a list that has few numbers or none among its NaNs" {
  nans = List.filled(1000, F64.nan())
  expect_sorts(nans + floats(:scattered, each(0, 1, 15, 16, 200), 0, 1), each(Direction.all))
}

fn expect_indexes_follow<K: Item, I: IndexItem>(input: [K], index_of: fn(K) -> I) {
  var keys = copy input, indexes = input.map(index_of)
  lanesort.sort_indexed(edit keys, edit indexes)
  expect keys == input.sorted() and indexes == keys.map(index_of)
}

test "each type of index keeps all of its bits" {
  wide = shaped(:scattered, 3000)
  expect_indexes_follow(wide, key => ~key)
  expect_indexes_follow(wide, key => u64.wrap(key))
  expect_indexes_follow(wide, key => u32.wrap(key))
  expect_indexes_follow(wide, key => i32.wrap(key))

  narrow = wide.map(key => i32.wrap(key))
  expect_indexes_follow(narrow, key => Int(key) * 0xffff_ffff)
  expect_indexes_follow(narrow, key => ~key)
}

test "sorting a slice leaves the rest of its list alone" {
  input = shaped(:scattered, 1000)
  var keys = copy input
  lanesort.sort(edit keys[100..707])
  expect keys == sorted_between(input, 100, 707)
}
