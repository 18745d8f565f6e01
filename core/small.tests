import ./checks {
  Shape, expect_own_indexes, is_same, positions, shaped, size_below, sorted_between,
}
import ./items { NoIndex, no_indexes }

// Sorts all of the input but a margin at each end, which has to stay as it was.
fn expect_sorted<K: Item>(input: [K], margin: Size = 0) {
  end = input.size - margin
  expected = sorted_between(input, margin, end)

  var keys = copy input, indexes = positions(input.size), scratch = Scratch<K, u32, max_size> {}
  sort(edit keys[margin..end], edit indexes[margin..end], edit scratch)
  expect keys == expected
  expect_own_indexes(input, keys, indexes)

  var bare = copy input, nothing = no_indexes(), bare_scratch = Scratch<K, NoIndex, max_size> {}
  sort(edit bare[margin..end], edit nothing, edit bare_scratch)
  expect bare == expected
  expect bare.count(key => is_same(key, 0)) == input.count(key => is_same(key, 0))
}

test "sorts its keys, and touches nothing else" (shape: Shape, margin: u8, seed: u32) {
  input = shaped(shape, size_below(max_size + 1, seed) + 2 * Int(margin), seed)
  expect_sorted(input, margin)
  expect_sorted(input.map(key => F32(key)), margin)
}

test "a zero keeps its sign and its index" (seed: u32) {
  values = [0.0, -0.0, each(0.0, 1.0, -1.0)]
  input = shaped(:few_values, 256, seed).map(key => values[key.floor_mod(3)])
  expect_sorted(input)
  expect_sorted(input.map(key => F32(key)))
}

test "sorts keys that are too close for their codes to tell apart" {
  input = shaped(:scattered, each(17, 300, max_size))
  expect_sorted(input.map(key => key >> (key & 63)))
  expect_sorted(input.map(key => (i128(key) << 63) >> (key & 127)))
}

test "heapsort finishes the job if the rounds run out" {
  input = shaped(:scattered, 3000).map(key => key >> (key & 63))
  var keys = copy input, indexes = positions(input.size), scratch = FullScratch<Int, u32> {}
  sort(edit keys, edit indexes, edit scratch, rounds: each(0, 1, 2))
  expect keys == input.sorted()
  expect_own_indexes(input, keys, indexes)
}

test "sorts keys whose span is just around what a code can hold" {
  span = (Int(network.code_limit) << each(0..12) >> 6) + each(-1, 0, 1)
  expect_sorted(List.filled_by(64, at => if at % 2 == 0 { span - at } else { 63 - at }))
}
