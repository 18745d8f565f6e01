fn is_rising(keys: [F64]) -> Bool { is_run(keys, :ascending) }

fn is_falling(keys: [F64]) -> Bool { is_run(keys, :descending) }

test "one odd key is noticed at any position" {
  size = each(2, 64, 65, 66, 200)
  level = List.filled(size, 1.0)
  expect is_rising(level) and is_falling(level) and not has_nan(level)

  for at in 0..size {
    var keys = copy level
    keys[at] = 2.0
    expect is_rising(keys) == (at == size - 1) and is_falling(keys) == (at == 0)

    keys[at] = F64.nan()
    expect has_nan(keys) and rising_size(keys) == at and not is_falling(keys)
    expect run_size(keys, :descending) == at
  }
}

test "an empty list is in order" {
  empty = List<F64>()
  expect is_rising(empty) and is_falling(empty) and not has_nan(empty)
}

test "the least and the greatest key are found at any position" {
  size = each(16, 17, 50)
  for at in 0..size {
    var keys = List.filled(size, 0)
    keys[at] = -1
    keys[(at + 1) % size] = 1
    expect bounds(keys) == (-1, 1)
  }
}

test "the first tie, and its end, are found at any position" {
  size = each(2, 64, 65, 66, 200)
  distinct = List.filled_by(size, at => F64(at + 1))
  expect untied_size(distinct) == size and tied_size(distinct) == 1

  (a, b) = each((0.0, -0.0), (F64.nan(), F64.nan()), (0.5, 0.5))
  for at in 1..size {
    var keys = copy distinct
    (keys[at - 1], keys[at]) = (a, b)
    expect untied_size(keys) == at - 1

    keys[..at].fill(a)
    expect tied_size(keys) == at + 1 and has_both_zeros(keys[..at + 1]) == (a == 0.0)
    expect not has_both_zeros(keys[..at])
  }
}
