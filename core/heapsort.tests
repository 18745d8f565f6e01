import ./checks { Shape, expect_own_indexes, positions, shaped, sorted_between }
import ./items { no_indexes }

test "sorts its range, and touches nothing else" (shape: Shape, size: u8, margin: u8, seed: u32) {
  start = Int(margin)
  end = start + size
  input = shaped(shape, end + margin, seed)

  var keys = copy input, indexes = positions(input.size)
  sort(edit keys[start..end], edit indexes[start..end])
  expect keys == sorted_between(input, start, end)
  expect_own_indexes(input, keys, indexes)
}

test "sorts keys that have no indexes" (input: List<Int>) {
  var keys = copy input, indexes = no_indexes()
  sort(edit keys, edit indexes)
  expect keys == input.sorted()
}
