import ./checks { Shape, is_same, positions, shaped, size_below, sorted_in }
import ./ranks { Ranks }

// Returns whether the count sorted the keys. If it didn't, they have to be as they were.
fn is_counted<K: Item>(input: [K]) -> Bool {
  direction = each(Direction.all)
  var keys = copy input
  is_sorted = try_sort(edit keys, pivot.choose(input, Ranks.range(0, input.size), direction))
  expected = if is_sorted {
    sorted_in(input.sorted_by(key => F64(key).bits() == 0), direction)
  } else {
    input.list()
  }

  expect positions(keys.size).find_where(at => not is_same(keys[at], expected[at])) == none
  is_sorted
}

test "counts any narrow keys" (shape: Shape, seed: u32) {
  input = shaped(shape, 32 + size_below(2000, seed), seed)
  expect is_counted(input.map(key => i16.wrap(key))) and is_counted(input.map(key => u8.wrap(key)))
}

test "counts wide keys that are close together, even at the ends of their type" {
  input = shaped(:few_values, each(1000, 4 * task_size + 1))
  expect is_counted(input.map(key => Int.max_value() - 6 + key))
  expect is_counted(input.map(key => i32.min_value() + 6 + i32(key)))
}

test "counts few values that are far apart, with both zeros and NaNs" {
  values = [0.0, -0.0, F64.nan(), F64.infinity(), -F64.infinity(), 0.01, -1e300]
  input = shaped(:few_values, each(1000, 4 * task_size + 1)).map(key => values[key.floor_mod(7)])
  expect is_counted(input) and is_counted(input.map(F32))
}

test "a key that the sample misses is counted too" {
  var input = shaped(:few_values, 1000)
  input[each(0, 500, 999)] = each(Int.min_value(), 40_000, 1 << 32)
  expect is_counted(input)
}

test "gives up on too many values, even if neither half has too many" {
  size = 4 * task_size
  every_nth = each(3, size / (tables.max_values * 3 / 2))
  expect not is_counted(List.filled_by(size, at => if at % every_nth == 0 {
    at << 20
  } else {
    at % 2
  }))
}

test "NaNs go last when all the other keys are infinite" {
  infinity = each(F64.infinity(), -F64.infinity())
  input = shaped(:two_values, 1000).map(key => if key == 0 { infinity } else { F64.nan() })
  expect is_counted(input) and is_counted(input.map(F32))
}
