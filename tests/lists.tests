// A list of ranks is right if sorting each band between them finishes the whole sort.

import lanesort { Direction }
import random { Rng }
import ../core/checks {
  Shape, expect_own_indexes, expect_same_order, floats, negative_zeros, positions, ranked, shaped,
  some_size, sorted_between, sorted_in, two_runs,
}
import ../core/items { IndexItem, Item }
import ./calls { Cores, Trial }

test "two ranks leave the other keys in three bands" {
  var keys: List<Int> = [50, 10, 80, 30, 90, 20, 70, 40, 60]
  each(Cores.all).sort_at(edit keys, [2, 6], :ascending)
  expect keys[2] == 30 and keys[6] == 70
  expect keys[..2].sorted() == [10, 20] and keys[3..6].sorted() == [40, 50, 60]
  expect keys[7..].sorted() == [80, 90]
}

test "descending ranks count from the largest key, and a NaN is last" {
  var keys: List<F64> = [2.5, F64.nan(), -1.0, 7.0, F64.infinity(), 0.5], indexes = positions(6)
  each(Cores.all).sort_at_indexed(edit keys, edit indexes, [0, 3, 5], :descending)
  expect keys[0] == F64.infinity() and keys[3..5] == [0.5, -1.0] and keys[5].is_nan()
  expect indexes[0] == 4 and indexes[3..] == [5, 2, 1]
  expect (keys[1..3] == [7.0, 2.5] and indexes[1..3] == [3, 0])
    or (keys[1..3] == [2.5, 7.0] and indexes[1..3] == [0, 3])
}

test "with ties by index, the bands go by key and then by index" {
  var keys: List<Int> = [5, 5, 1, 5, 5, 9, 5], indexes: List<u32> = [40, 10, 60, 30, 20, 50, 0]
  each(Cores.all).sort_at_indexed(edit keys, edit indexes, [2, 4], :ascending, :by_index)
  expect indexes[2..5] == [10, 20, 30]
  expect indexes[..2].sorted() == [0, 60] and indexes[5..].sorted() == [40, 50]
}

test "a rank may be repeated, and an empty list does nothing" {
  cores = each(Cores.all)
  var keys: List<Int> = [3, 1, 2], indexes: List<u32> = [2, 1, 0]
  cores.sort_at(edit keys, [], :ascending)
  cores.sort_at_indexed(edit keys, edit indexes, [], :ascending, :by_index)
  cores.sort_at(edit keys[..0], [], :ascending)
  cores.sort_at_indexed(edit keys[..0], edit indexes[..0], [], :ascending, :by_index)
  expect keys == [3, 1, 2] and indexes == [2, 1, 0]

  cores.sort_at(edit keys, [1, 1, 1], :ascending)
  expect keys == [1, 2, 3]
}

test "the ranks of a slice count from its start" {
  var keys: List<Int> = [99, 40, 10, 30, 20, -5], indexes = positions(6)
  each(Cores.all).sort_at_indexed(edit keys[1..5], edit indexes[1..5], [0, 2], :ascending)
  expect keys == [99, 10, 20, 30, 40, -5] and indexes == [0, 2, 4, 3, 1, 5]
}

test "ranks are found among both zeros and NaNs that follow a sorted run" {
  var keys = List.filled_by(100_000, row => {
    if row < 99_000 { F64(row / 1000) } else if row % 2 == 0 { F64.nan() } else { -0.0 }
  })

  var rows = positions(100_000)
  ranks: List<Int> = [999, 1000, 1500, 99_499, 99_500, 99_999]
  each(Cores.all).sort_at_indexed(edit keys, edit rows, ranks, :ascending, :by_index)
  expected = [0.0, -0.0, 1.0, 98.0, F64.nan(), F64.nan()]
  expect positions(6).all(at => checks.is_same(keys[ranks[at]], expected[at]))
  expect ranks.map(rank => rows[rank]) == [999, 99_001, 1000, 98_999, 99_000, 99_998]
}

// A merge takes the two lists in different ways, since only the first has 1,024 keys for each rank.
test "100 ranks or 200 are found in two sorted columns that are joined" {
  var keys = List.filled_by(102_400, row => row % 51_200 / 8), rows = positions(102_400)
  gap = each(1000, 500)
  ranks = List.filled_by(100_000 / gap, at => at * gap)
  each(Cores.all).sort_at_indexed(edit keys, edit rows, ranks, :ascending, :by_index)
  for rank in ranks {
    expect keys[rank] == rank / 16
    expect rows[rank] == 8 * (rank / 16) + rank % 8 + if rank % 16 >= 8 { 51_200 } else { 0 }
  }

  expect keys[1000] == 62 and rows[1000] == 51_696
}

// Where each band and each listed rank starts and ends.
fn pieces(ranks: [Int], size: Size) -> List<(Int, Int)> {
  edges = (ranks.flat_map(rank => [rank, rank + 1].list()) + [0, size]).sorted()
  List.filled_by(edges.size - 1, at => (edges[at], edges[at + 1]))
}

fn expect_bands<K: Item>(expected: [K], keys: [K], ranks: [Int], direction: Direction) {
  found = pieces(ranks, keys.size).flat_map(((from, to)) => sorted_in(keys[from..to], direction))
  expect_same_order(found, expected)
  expect negative_zeros(keys) == negative_zeros(expected)
}

// Mostly a few ranks. Some are at an end, and some repeat or closely follow another.
fn some_ranks(size: Size, edit rng: Rng) -> List<Int> {
  var ranks = [rng.below(size)].list()
  for _ in 0..rng.below(100) >> rng.below(7) {
    ranks.push(match rng.below(8) {
      0 => [0, size - 1][rng.below(2)]
      1 | 2 => (ranks[ranks.size - 1] + rng.below(3)) % size
      else => rng.below(size)
    })
  }

  ranks.sorted()
}

// Tries some ranks with no indexes, with indexes, and with `tie_indexes` to break the ties.
fn Trial.expect_ranks<K: Item, I: IndexItem>(self, input: [K], tie_indexes: [I]) {
  var rng = random.new(Int(@seed) + 2)
  ranks = some_ranks(input.size, edit rng)
  expected = sorted_in(input, @direction)

  var bare = copy input
  @cores.sort_at(edit bare, ranks, @direction)
  expect_bands(expected, bare, ranks, @direction)

  var keys = copy input, indexes = positions(input.size)
  @cores.sort_at_indexed(edit keys, edit indexes, ranks, @direction)
  expect_bands(expected, keys, ranks, @direction)
  expect_own_indexes(input, keys, indexes)

  @expect_ties(input, tie_indexes, ranks)
}

fn Trial.expect_ties<K: Item, I: IndexItem>(self, input: [K], input_indexes: [I], ranks: [Int]) {
  var keys = copy input, indexes = copy input_indexes
  @cores.sort_at_indexed(edit keys, edit indexes, ranks, @direction, :by_index)
  found = pieces(ranks, keys.size)
    .flat_map(((from, to)) => { ranked(keys[from..to], indexes[from..to], @direction) })

  checks.expect_same_entries(found, ranked(input, input_indexes, @direction))
}

test "any ranks are in place at once" (
  trial: Trial,
  shape: Shape,
  index_shape: Shape,
  odd_share: u8,
) {
  set_time_limit(120s)
  size = some_size(trial.seed) / 2 + 1
  indexes = shaped(index_shape, size, Int(trial.seed) + 3)
  trial.expect_ranks(shaped(shape, size, trial.seed), indexes.map(index => u32.wrap(index)))
  trial.expect_ranks(floats(shape, size, odd_share, trial.seed).map(F32), indexes)
}

test "ranks are in place after a merge" (trial: Trial, shape: Shape, odd_share: u8) {
  set_time_limit(120s)
  input = floats(shape, 5000, odd_share / 64, trial.seed)
  middle = 5000 - (5000 >> (Int(trial.seed) % 13))
  indexes = shaped(:scattered, 5000, Int(trial.seed) + 3)
  trial.expect_ranks(two_runs(input, middle, trial.direction), indexes)
  trial.expect_ranks(sorted_between(input, 0, middle, trial.direction), indexes)
}

test "ranks are in place in lists that are long enough to share among cores" {
  set_time_limit(120s)
  size = 270_000
  input = match each(0..3) {
    0 => floats(:few_values, size, 3, 1)
    1 => shaped(:two_values, size).map(key => [0.0, -0.0][key])
    else => floats(:scattered, size, 3, 1)
  }

  Trial { cores: :every_core, direction: :descending, seed: 1 }.expect_ties(
    input,
    shaped(:scattered, size, 2),
    [0, 900, 900, 135_000, 243_000, size - 1],
  )
}
