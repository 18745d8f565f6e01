import ./checks { Shape, expect_own_indexes, positions, shaped }

fn expect_order<lanes>(mask: Int) {
  var set = List<u8>(), clear = List<u8>()
  for lane in 0..lanes {
    if (mask >> lane) & 1 == 1 { set.push(u8(lane)) } else { clear.push(u8(lane)) }
  }

  expect squeeze_order<lanes>(u64(mask)).list() == set + clear.reversed()
}

test "every mask gets the shuffle that squeezes its row" {
  for mask in 0..1 << 8 { expect_order<8>(mask) }
  for mask in 0..1 << 16 { expect_order<16>(mask) }
}

// Partitions all of the input but a margin at each end, which has to stay as it was.
fn expect_partition<lanes>(input: [Int], margin: Size, pivot: Int) {
  end = input.size - margin
  var keys = copy input, indexes = positions(input.size)
  middle = partition<Int, u32, lanes>(edit keys, edit indexes, margin, end, key => key < pivot)

  expect keys[margin..middle].all(key => key < pivot)
  expect keys[middle..end].all(key => key >= pivot)
  expect keys[..margin] == input[..margin] and keys[end..] == input[end..]
  expect_own_indexes(input, keys, indexes)
}

test "partitions a range of every size, up to four blocks" {
  for size in 0..=4 * block_rows * 8 { expect_partition<8>(shaped(:scattered, size, size), 0, 0) }
  for size in 0..=4 * block_rows * 16 { expect_partition<16>(shaped(:scattered, size, size), 0, 0) }
}

test "has room when all the keys go to one side" {
  input = shaped(:equal, each(256, 383, 1023, 1024))
  pivot = input[0] + each(0, 1)
  expect_partition<8>(input, 0, pivot)
  expect_partition<16>(input, 0, pivot)
}

test "partitions any shape around any of its keys" (
  shape: Shape,
  size: u16,
  margin: u8,
  seed: u32,
) {
  input = shaped(shape, 256 + Int(size) % 2000 + 2 * Int(margin), seed)
  pivot = input[Int(seed) % input.size]
  expect_partition<8>(input, margin, pivot)
  expect_partition<16>(input, margin, pivot)
}
