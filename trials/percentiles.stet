// Finds several ranks with ties by index, in columns that begin with a sorted run. One call has to
// be right, and cost no more than a call for each rank.

import lanesort { Direction }
import random { Rng }
import ../core/items { Item }
import ./answers { Column, plain_sort }

const size = 30_000_000
const four_ranks: List<Int> = [15_000_000, 27_000_000, 29_700_000, 29_970_000]

// Each way is timed this many times. Only the best counts, since other scripts share the machine.
const rounds = 9

fn main() {
  try_drawn_columns<u8>("u8", 256, number => u8(number))
  try_drawn_columns<u16>("u16", 65_536, number => u16(number))
  try_drawn_columns<i128>("i128", 1 << 24, number => i128(number - 100) * (1 << 60))
  try_drawn_columns<F64>("F64", 1 << 12, to_float)
  race_long_columns()
}

fn race_long_columns() {
  expected = [(500, 14_950_000), (900, 26_910_000), (990, 29_601_000), (999, 29_870_100)]
  race(Column("u32 times", List.filled_by(size, row => u32(response_time(row)))), expected)
  race(Column("Int times", List.filled_by(size, response_time)), expected)

  times = Column("u16 times", List.filled_by(size, row => u16(response_time(row))))
  race(times, expected)
  race(
    Column("falling u16 times", times.input.map(time => 999 - time), is_descending: true),
    expected.map(((time, row)) => (999 - time, row)),
  )

  // These are where the old rows of a key meet its new ones, and where those end.
  expect_entries(
    times,
    [15_029_899, 15_029_900, 27_029_999, 29_999_999],
    [(500, 14_979_899), (500, 29_900_500), (900, 29_999_100), (999, 29_999_321)],
  )

  race(Column("joined u16", List.filled_by(size, row => u16(joined_key(row)))), [
    (15_000, 375_000),
    (27_000, 675_000),
    (29_700, 742_500),
    (29_970, 749_250),
  ])
}

// Yesterday's are sorted, and 100,000 new ones follow.
fn response_time(row: Int) -> Int {
  if row < 29_900_000 { row / 29_900 } else { row * 7919 % 1000 }
}

fn joined_key(row: Int) -> Int {
  if row < 750_000 { row / 25 } else { (row - 750_000) / 975 }
}

fn race<K: Item>(column: Column<K>, expected: [(Int, Int)]) {
  expect_entries(column, four_ranks, expected)

  var one = 1h, four = 1h
  for _ in 0..rounds {
    one = min(one, in_one_call(column, four_ranks).time)
    four = min(four, in_separate_calls(column, four_ranks).time)
  }

  Console.print("{column.name}: {one} for one call, and {four} for four")
  column.insist(one <= four, "one call took longer than four")
}

// A few of the numbers stand for NaNs and both zeros.
fn to_float(number: Int) -> F64 { [F64.nan(), -0.0, 0.0].get(number) else F64(number - 10) }

// This needs no clock. One call may move the entries that each rank would move if it were the only
// one, and those that tie with it.
fn try_drawn_columns<K: Item>(name: Str, max_values: Int, to_key: fn(Int) -> K) {
  for seed in 0..16 {
    var rng = random.new(seed + max_values)
    column = draw_column("{name} column {seed}", max_values >> rng.below(8), to_key, edit rng)
    ranks = List.filled_by(2 + rng.below(4), _ => rng.below(column.input.size)).sorted()
    together = in_one_call(column, ranks)
    check_bands(column, together, ranks)

    // Runs with NaNs between them are partitioned afresh, where one quick pass may move every
    // entry.
    if column.input[..column.input.size * 31 / 32].any(key => key != key) { continue }
    limit = ranks.sum(rank => {
      in_separate_calls(column, [rank]).moved() + column.count_ties(column.sorted[rank])
    })

    column.insist(together.moved() <= limit, "{together.moved()} entries moved, not just {limit}")
  }
}

// A sorted run, and then either a few new keys or another run of any length.
fn draw_column<K: Item>(name: Str, values: Int, to_key: fn(Int) -> K, edit rng: Rng) -> Column<K> {
  keys = List.filled_by(2_000_000 + rng.below(1_000_000), _ => to_key(rng.below(values)))
  (is_descending, is_joined) = (rng.chance(0.5), rng.chance(0.5))
  shorter = keys.size >> if is_joined { 1 + rng.below(12) } else { 6 + rng.below(7) }
  middle = if is_joined and rng.chance(0.5) { shorter } else { keys.size - shorter }
  rest = if is_joined { plain_sort(keys[middle..], is_descending) } else { keys[middle..].list() }
  Column(name, plain_sort(keys[..middle], is_descending) + rest, is_descending)
}

// `expected` has the key and the row for each rank.
fn expect_entries<K: Item>(column: Column<K>, ranks: [Int], expected: [(Int, Int)]) {
  outcome = in_one_call(column, ranks)
  check_bands(column, outcome, ranks)
  for at, (key, row) in expected {
    rank = ranks[at]
    is_right = F64(outcome.keys[rank]) == F64(key) and outcome.rows[rank] == row
    column.insist(is_right, "rank {rank} has the wrong entry")
  }
}

fn check_bands<K: Item>(column: Column<K>, outcome: Outcome<K>, ranks: [Int]) {
  column.check_entries(outcome.keys, outcome.rows, row => row, :listed(ranks), is_by_index: true)
}

// What some calls made of a fresh copy of a column, and how long they took.
data Outcome<K: Item> { keys: List<K>, rows: List<u32>, time: Duration }

// How many entries aren't where they began.
fn Outcome.moved(self) -> Int {
  var count = 0
  for at, row in @rows { count += Int(row != at) }
  count
}

fn in_one_call<K: Item>(column: Column<K>, ranks: [Int]) -> Outcome<K> {
  outcome_of(column, (edit keys, edit rows, direction) => {
    lanesort.sort_at_indexed(edit keys, edit rows, ranks, direction, :by_index)
  })
}

fn in_separate_calls<K: Item>(column: Column<K>, ranks: [Int]) -> Outcome<K> {
  outcome_of(column, (edit keys, edit rows, direction) => {
    for rank in ranks {
      lanesort.sort_ranks_indexed(edit keys, edit rows, rank, rank + 1, direction, :by_index)
    }
  })
}

fn outcome_of<K: Item>(column: Column<K>, sort: fn(edit [K], edit [u32], Direction)) -> Outcome<K> {
  var keys = copy column.input, rows = List.filled_by(keys.size, row => u32(row))
  start = Clock.monotonic()
  sort(edit keys, edit rows, if column.is_descending { :descending } else { :ascending })
  time = Clock.monotonic() - start
  Outcome { keys, rows, time }
}
