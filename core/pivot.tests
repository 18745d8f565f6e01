import ./checks { Shape, shaped }

test "ties go where they leave neither side empty" {
  expect limit_at([1, 5, 5, 5], 2) == 4
  expect limit_at([1, 1, 1, 5], 2) == 1
  expect choose([1; 32], Ranks.range(0, 32), :ascending)
    is Pivot { limit: 1, least: 1, greatest: 1, .. }
}

test "the pivot is in the middle half of any ordinary shape" {
  keys = shaped(each(Shape.all), each(1024, 16_384, 70_000))
  direction = each(Direction.all)
  limit = choose(keys, Ranks.range(0, keys.size), direction).limit

  // The pivot is the limit if its ties go left, and the integer after it if they go right.
  expect [limit, limit + if direction is :ascending { 1 } else { -1 }].any(pivot => {
    max(keys.count(key => key < pivot), keys.count(key => key > pivot)) <= keys.size * 3 / 4
  })
}

test "the sample has a key from each stretch" (extra: u8) {
  size = min_size + Int(extra)
  for at, key in sample<Int, min_size>(shaped(:rising, size), :ascending) {
    expect key / (size / min_size) == at
  }
}

test "the pivot is just past ranks that are near an end" {
  keys = shaped(:rising, 100_000)
  expect 1000 < choose(keys, Ranks.range(0, 1000), :ascending).limit < 5000
  expect 95_000 < choose(keys, Ranks.range(99_000, 99_001), :ascending).limit < 99_000
  expect 95_000 < choose(keys, Ranks.range(0, 1000), :descending).limit < 99_000
}

test "a descending sample counts a NaN as negative infinity" {
  keys = List.filled_by(32, at => if at < 4 { F64.nan() } else { F64(at) })
  chosen = choose(keys, Ranks.range(0, 32), :descending)
  expect 15.0 < chosen.limit <= 16.0 and chosen.left_size == 16
  expect chosen.least == -F64.infinity() and chosen.greatest == 31.0
}
