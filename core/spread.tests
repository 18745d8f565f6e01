import ./checks { Shape, expect_own_indexes, positions, shaped, size_below }
import ./directions { Direction }

fn expect_partition(input: [Int], limit: Int, direction: Direction, left_size: Size) {
  var keys = copy input, indexes = positions(input.size)
  pivot = Pivot {
    limit,
    direction,
    left_size,
    moves_few: each(false, true),
    least: 0,
    greatest: 0,
    variety: 0,
  }

  middle = partition(edit keys, edit indexes, pivot)
  expect keys[..middle].all(key => direction.is_up_to(key, limit))
  expect keys[middle..].all(key => direction.is_before(limit, key))
  expect_own_indexes(input, keys, indexes)
}

test "partitions any shape, however good the estimate is" (
  shape: Shape,
  direction: Direction,
  share: u8,
  seed: u32,
) {
  input = shaped(shape, 1 + size_below(40_000, seed), seed)
  limit = input[Int(seed) % input.size]
  expect_partition(input, limit, direction, input.count(key => direction.is_up_to(key, limit)))
  expect_partition(input, limit, direction, input.size * share / 255)
}

test "all the keys may go to one side" {
  expect_partition(
    shaped(:equal, 30_001),
    each(6, 7, 8),
    each(Direction.all),
    each(0, 15_000, 30_001),
  )
}
