fn is_rising(keys: [F64]) -> Bool { is_run(keys, :ascending) }

fn is_falling(keys: [F64]) -> Bool { is_run(keys, :descending) }

test "one odd key is noticed at any position" {
  size = each(2, 64, 65, 66, 200)
  level = List.filled(size, 1.0)
  expect is_rising(level) and is_falling(level) and not has_nan(level)

  for at in 0..size {
    var keys = copy level
    keys[at] = 2.0
    expect is_rising(keys) == (at == size - 1) and is_falling(keys) == (at == 0)

    keys[at] = F64.nan()
    expect has_nan(keys) and rising_size(keys) == at and not is_falling(keys)
    expect run_size(keys, :descending) == at
  }
}

test "an empty list is in order" {
  empty = List<F64>()
  expect is_rising(empty) and is_falling(empty) and not has_nan(empty)
}

test "the least and the greatest key are found at any position" {
  size = each(16, 17, 50)
  for at in 0..size {
    var keys = List.filled(size, 0)
    keys[at] = -1
    keys[(at + 1) % size] = 1
    expect bounds(keys) == (-1, 1)
  }
}
