import ./checks { Shape, expect_own_indexes, positions, shaped, size_below }

test "partitions any shape from either end" (shape: Shape, is_to_front: Bool, seed: u32) {
  input = shaped(shape, size_below(500, seed), seed).map(F32) + [F32.nan(), 3.0]
  limit = input[Int(seed) % input.size].min_ignoring_nan(F32.infinity())
  var keys = copy input, indexes = positions(input.size)
  middle = if is_to_front {
    to_front(edit keys, edit indexes, key => key <= limit)
  } else {
    to_back(edit keys, edit indexes, key => key <= limit)
  }

  expect keys[..middle].all(key => key <= limit) and not keys[middle..].any(key => key <= limit)
  expect_own_indexes(input, keys, indexes)
}
