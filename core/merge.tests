import random
import ./checks { Shape, expect_own_indexes, positions, shaped, two_runs }

test "merges the wanted ranks of even and uneven runs" (shape: Shape, wants_all: Bool, seed: u32) {
  var rng = random.new(seed)
  middle = rng.below(2000) >> (3 * rng.below(3))
  size = middle + 1 + (rng.below(2000) >> (3 * rng.below(3)))
  from = if wants_all { 0 } else { rng.below(size) }
  to = if wants_all { size } else { from + 1 + rng.below(size - from) }
  input = two_runs(shaped(shape, size, seed), middle)

  var keys = copy input, indexes = positions(size)
  merge_in_shares(edit keys, edit indexes, middle, Ranks { from, to }, share_size: 100)
  expect keys[..from].sorted() + keys[from..to].list() + keys[to..].sorted() == input.sorted()
  expect_own_indexes(input, keys, indexes)
}
