import random
import ./checks { Shape, expect_own_indexes, positions, shaped, sorted_between, two_runs }

test "merges runs of any sizes, and touches nothing else" (
  shape: Shape,
  direction: Direction,
  seed: u32,
) {
  var rng = random.new(seed)
  middle = rng.below(16_000) >> (4 * rng.below(3))
  size = middle + (rng.below(16_000) >> (4 * rng.below(3)))
  input = [direction.oriented(5)].list()
    + two_runs(shaped(shape, size, seed), middle, direction)
    + [direction.oriented(-5)]

  var keys = copy input, indexes = positions(input.size), scratch = FullScratch<Int, u32> {}
  Runs { start: 1, middle: middle + 1, end: size + 1 }.merge(
    edit keys,
    edit indexes,
    direction,
    edit scratch,
  )
  expect keys == sorted_between(input, 1, size + 1, direction)
  expect_own_indexes(input, keys, indexes)
}
