import ./checks { Shape, expect_own_indexes, positions, shaped, size_below, sorted_in }

test "sorts any shape, near its order or not" (shape: Shape, direction: Direction, seed: u32) {
  input = shaped(shape, size_below(20_000, seed), seed)
  var keys = copy input, indexes = positions(input.size)
  expect try_sort(edit keys, edit indexes, direction, may_hold_nan: false)
    and keys == sorted_in(input, direction)
  expect_own_indexes(input, keys, indexes)
}

test "sorts a long list, unless it has a NaN, and keeps every entry either way" {
  direction = each(Direction.all)
  var input = shaped(:jittered, 2 * task_size + 1).map(key => direction.oriented(F64(key)))
  nan_at = each(none, some(7), some(2 * task_size))
  if nan_at is some(at) { input[at] = F64.nan() }

  var keys = copy input, indexes = positions(input.size)
  expect try_sort(edit keys, edit indexes, direction, may_hold_nan: true) == (nan_at is none)
  expect nan_at is not none or keys == sorted_in(input, direction)
  expect_own_indexes(input, keys, indexes)
}

test "only keys that are near their places seem to be in order" {
  near = shaped(each(Shape.rising, :jittered), 100_000)
  expect seems_in_order(near, :ascending) and not seems_in_order(near, :descending)
  expect seems_in_order(near.reversed(), :descending)
  expect not seems_in_order(
    shaped(each(Shape.scattered, :falling, :organ_pipe), 100_000),
    :ascending,
  )
}
