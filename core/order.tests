import ./checks { shaped }

test "a run's end is found on either side of where two tasks meet" {
  var keys = shaped(:rising, 2 * task_size + 2).map(F32)
  expect rising_size(keys) == keys.size

  end = each(1, 2) * task_size + each(-1, 0, 1)
  keys[end] = each(F32(-1.0), F32.nan())
  expect rising_size(keys) == end
}
