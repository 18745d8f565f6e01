import ./checks { Shape, expect_own_indexes, positions, shaped }

// Partitions all of the input but a margin at each end, which has to stay as it was.
fn expect_partition<K: Item>(input: [K], margin: Size, limit: K) {
  end = input.size - margin
  for direction in Direction.all {
    var keys = copy input, indexes = positions(input.size)
    middle = margin + partition(edit keys[margin..end], edit indexes[margin..end], limit, direction)

    expect keys[margin..middle].all(key => direction.is_up_to(key, limit))
    expect keys[middle..end].all(key => direction.is_before(limit, key))
    expect keys[..margin] == input[..margin] and keys[end..] == input[end..]
    expect_own_indexes(input, keys, indexes)
  }
}

fn expect_both_widths(input: [Int], margin: Size, limit: Int) {
  expect_partition(input, margin, limit)
  expect_partition(input.map(key => i32.wrap(key)), margin, i32.wrap(limit))
}

test "partitions a list of every size, up to five batches" {
  for size in 0..=5 * batch_size { expect_both_widths(shaped(:scattered, size, size), 0, 0) }
}

test "has room when all the keys go to one side" {
  input = shaped(:equal, each(256, 383, 1023, 1024))
  expect_both_widths(input, 0, input[0] - each(-1, 0, 1))
}

test "partitions any shape around any of its keys" (
  shape: Shape,
  size: u16,
  margin: u8,
  seed: u32,
) {
  input = shaped(shape, 256 + Int(size) % 2000 + 2 * Int(margin), seed)
  expect_both_widths(input, margin, input[Int(seed) % input.size])
}
