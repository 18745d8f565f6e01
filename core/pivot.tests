import ./checks { Shape, shaped }

test "ties go where they leave neither side empty" {
  expect limit_at([1, 5, 5, 5], 2) == 4
  expect limit_at([1, 1, 1, 5], 2) == 1
  expect choose([1; 32], Ranks { from: 0, to: 32 }) is Pivot { limit: 1, least: 1, greatest: 1, .. }
}

test "the pivot is in the middle half of any ordinary shape" {
  keys = shaped(each(Shape.all), each(1024, 16_384, 70_000))
  limit = choose(keys, Ranks { from: 0, to: keys.size }).limit

  // The pivot is the limit if its ties go left, and the next integer if they go right.
  expect [limit, limit + 1].any(pivot => {
    max(keys.count(key => key < pivot), keys.count(key => key > pivot)) <= keys.size * 3 / 4
  })
}

test "the sample has a key from each stretch" (extra: u8) {
  size = min_size + Int(extra)
  for at, key in sample<Int, min_size>(shaped(:rising, size)) {
    expect key / (size / min_size) == at
  }
}

test "the pivot is just past ranks that are near an end" {
  keys = shaped(:rising, 100_000)
  expect 1000 < choose(keys, Ranks { from: 0, to: 1000 }).limit < 5000
  expect 95_000 < choose(keys, Ranks { from: 99_000, to: 99_001 }).limit < 99_000
}
