import random
import ./checks { Shape, expect_own_indexes, positions, shaped, sorted_in, two_runs }

test "merges the wanted ranks of even and uneven runs" (
  shape: Shape,
  direction: Direction,
  wants_all: Bool,
  seed: u32,
) {
  var rng = random.new(seed)
  middle = rng.below(2000) >> (3 * rng.below(3))
  size = middle + 1 + (rng.below(2000) >> (3 * rng.below(3)))
  from = if wants_all { 0 } else { rng.below(size) }
  to = if wants_all { size } else { from + 1 + rng.below(size - from) }
  input = two_runs(shaped(shape, size, seed), middle, direction)

  var keys = copy input, indexes = positions(size)
  merge_in_shares(
    edit keys,
    edit indexes,
    middle,
    Ranks.range(from, to),
    direction,
    share_size: 100,
  )
  (before, after) = (sorted_in(keys[..from], direction), sorted_in(keys[to..], direction))
  expect before + keys[from..to].list() + after == sorted_in(input, direction)
  expect_own_indexes(input, keys, indexes)
}
