import random
import ./checks { Shape, expect_own_indexes, positions, shaped, sorted_in, two_runs }
import ./merge { merge_in_shares }

test "widens the wanted ranks to just the keys that tie with them" (
  shape: Shape,
  direction: Direction,
  seed: u32,
) {
  var rng = random.new(seed)
  size = 1 + rng.below(200)
  (middle, from) = (rng.below(size + 1), rng.below(size))
  to = from + 1 + rng.below(size - from)
  input = two_runs(shaped(shape, size, seed), middle, direction)

  merged = sorted_in(input, direction)
  widened = range_once_merged(input, middle, Ranks.range(from, to), direction)
  expect merged.find(merged[from]) == widened.from
  expect merged.find_last_where(key => key == merged[to - 1]) == widened.to - 1
}

test "merging just the ends of the listed ranks' groups leaves each group in one piece" (
  shape: Shape,
  direction: Direction,
  seed: u32,
) {
  var rng = random.new(seed)
  size = 1 + rng.below(2000)
  middle = rng.below(size + 1)
  input = two_runs(shaped(shape, size, seed), middle, direction)
  listed = List.filled_by(1 + rng.below(6), _ => rng.below(size)).sorted()

  merged = sorted_in(input, direction)
  var values = listed.map(rank => merged[rank])
  values.dedup()
  places = values.map(value => positions(size).filter(at => merged[at] == value))
  ends = group_ends(input, middle, Ranks.exactly(listed, size), direction)
  expect ends == places.flat_map(group => [Int(group[0]), Int(group[group.size - 1])].list())

  var keys = copy input, indexes = positions(size)
  wanted = Ranks.exactly(ends, size)
  merge_in_shares(edit keys, edit indexes, middle, wanted, direction, share_size: 16)
  expect values.map(value => positions(size).filter(at => keys[at] == value)) == places
  expect_own_indexes(input, keys, indexes)
}
