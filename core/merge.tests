import random
import ./checks { Shape, expect_own_indexes, positions, shaped, sorted_in, two_runs }

test "merges the wanted ranks of even and uneven runs" (
  shape: Shape,
  direction: Direction,
  wants_all: Bool,
  seed: u32,
) {
  var rng = random.new(seed)
  middle = rng.below(2000) >> (3 * rng.below(3))
  size = middle + 1 + (rng.below(2000) >> (3 * rng.below(3)))
  from = if wants_all { 0 } else { rng.below(size) }
  to = if wants_all { size } else { from + 1 + rng.below(size - from) }
  input = two_runs(shaped(shape, size, seed), middle, direction)

  var keys = copy input, indexes = positions(size)
  merge_in_shares(edit keys, edit indexes, middle, Ranks { from, to }, direction, share_size: 100)
  (before, after) = (sorted_in(keys[..from], direction), sorted_in(keys[to..], direction))
  expect before + keys[from..to].list() + after == sorted_in(input, direction)
  expect_own_indexes(input, keys, indexes)
}

test "widens the wanted ranks to just the keys that tie with them" (
  shape: Shape,
  direction: Direction,
  seed: u32,
) {
  var rng = random.new(seed)
  size = 1 + rng.below(200)
  (middle, from) = (rng.below(size + 1), rng.below(size))
  to = from + 1 + rng.below(size - from)
  input = two_runs(shaped(shape, size, seed), middle, direction)

  merged = sorted_in(input, direction)
  widened = whole_groups(input, middle, Ranks { from, to }, direction)
  expect merged.find(merged[from]) == widened.from
  expect merged.find_last_where(key => key == merged[to - 1]) == widened.to - 1
}

test "merging just the ends of the listed ranks' groups leaves each group in one piece" (
  shape: Shape,
  direction: Direction,
  seed: u32,
) {
  var rng = random.new(seed)
  size = 1 + rng.below(2000)
  middle = rng.below(size + 1)
  input = two_runs(shaped(shape, size, seed), middle, direction)
  listed = List.filled_by(1 + rng.below(6), _ => rng.below(size)).sorted()

  merged = sorted_in(input, direction)
  var values = listed.map(rank => merged[rank])
  values.dedup()
  places = values.map(value => positions(size).filter(at => merged[at] == value))
  ends = group_ends(input, middle, Ranks { from: 0, to: size, listed }, direction)
  expect ends == places.flat_map(group => [Int(group[0]), Int(group[group.size - 1])].list())

  var keys = copy input, indexes = positions(size)
  wanted = Ranks { from: 0, to: size, listed: ends }
  merge_in_shares(edit keys, edit indexes, middle, wanted, direction, share_size: 16)
  expect values.map(value => positions(size).filter(at => keys[at] == value)) == places
  expect_own_indexes(input, keys, indexes)
}
