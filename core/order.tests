import ./checks { shaped }

test "a run's end is found on either side of where two tasks meet" {
  direction = each(Direction.all)
  var keys = shaped(:rising, 2 * task_size + 2).map(key => direction.oriented(F32(key)))
  expect run_size(keys, direction) == keys.size

  end = each(1, 2) * task_size + each(-1, 0, 1)
  keys[end] = each(direction.oriented(F32(-1.0)), F32.nan())
  expect run_size(keys, direction) == end
}
