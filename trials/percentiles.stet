// Finds several ranks with ties by index, in columns that begin with a sorted run. One call has to
// be right, and cost no more than a call for each rank.

import lanesort { Direction }
import ../core/items { Item }
import ./answers { Column }

const size = 30_000_000
const four_ranks: List<Int> = [15_000_000, 27_000_000, 29_700_000, 29_970_000]

// Each way is timed this many times. Only the best counts, since other scripts share the machine.
const rounds = 9

fn main() {
  expected = [(500, 14_950_000), (900, 26_910_000), (990, 29_601_000), (999, 29_870_100)]
  race(Column("u32 times", List.filled_by(size, row => u32(response_time(row)))), expected)
  race(Column("Int times", List.filled_by(size, response_time)), expected)

  times = Column("u16 times", List.filled_by(size, row => u16(response_time(row))))
  race(times, expected)
  race(
    Column("falling u16 times", times.input.map(time => 999 - time), is_descending: true),
    expected.map(((time, row)) => (999 - time, row)),
  )

  // These are where the old rows of a key meet its new ones, and where those end.
  expect_entries(
    times,
    [15_029_899, 15_029_900, 27_029_999, 29_999_999],
    [(500, 14_979_899), (500, 29_900_500), (900, 29_999_100), (999, 29_999_321)],
  )

  race(Column("joined u16", List.filled_by(size, row => u16(joined_key(row)))), [
    (15_000, 375_000),
    (27_000, 675_000),
    (29_700, 742_500),
    (29_970, 749_250),
  ])
}

// Yesterday's are sorted, and 100,000 new ones follow.
fn response_time(row: Int) -> Int {
  if row < 29_900_000 { row / 29_900 } else { row * 7919 % 1000 }
}

fn joined_key(row: Int) -> Int {
  if row < 750_000 { row / 25 } else { (row - 750_000) / 975 }
}

fn race<K: Item>(column: Column<K>, expected: [(Int, Int)]) {
  expect_entries(column, four_ranks, expected)

  var one = 1h, four = 1h
  for _ in 0..rounds {
    one = min(one, in_one_call(column, four_ranks).time)
    four = min(four, in_separate_calls(column, four_ranks).time)
  }

  Console.print("{column.name}: {one} for one call, and {four} for four")
  column.insist(one <= four, "one call took longer than four")
}

// `expected` has the key and the row for each rank.
fn expect_entries<K: Item>(column: Column<K>, ranks: [Int], expected: [(Int, Int)]) {
  outcome = in_one_call(column, ranks)
  check_bands(column, outcome, ranks)
  for at, (key, row) in expected {
    rank = ranks[at]
    is_right = F64(outcome.keys[rank]) == F64(key) and outcome.rows[rank] == row
    column.insist(is_right, "rank {rank} has the wrong entry")
  }
}

fn check_bands<K: Item>(column: Column<K>, outcome: Outcome<K>, ranks: [Int]) {
  column.check_indexes(outcome.keys, outcome.rows, row => row)
  for rank in ranks {
    column.check_ranks(outcome.keys, rank, rank + 1)
    column.check_ties(outcome.keys, outcome.rows, rank, rank + 1)
  }
}

// What some calls made of a fresh copy of a column, and how long they took.
data Outcome<K: Item> { keys: List<K>, rows: List<u32>, time: Duration }

fn in_one_call<K: Item>(column: Column<K>, ranks: [Int]) -> Outcome<K> {
  outcome_of(column, (edit keys, edit rows, direction) => {
    lanesort.sort_at_indexed(edit keys, edit rows, ranks, direction, :by_index)
  })
}

fn in_separate_calls<K: Item>(column: Column<K>, ranks: [Int]) -> Outcome<K> {
  outcome_of(column, (edit keys, edit rows, direction) => {
    for rank in ranks {
      lanesort.sort_ranks_indexed(edit keys, edit rows, rank, rank + 1, direction, :by_index)
    }
  })
}

fn outcome_of<K: Item>(column: Column<K>, sort: fn(edit [K], edit [u32], Direction)) -> Outcome<K> {
  var keys = copy column.input, rows = List.filled_by(keys.size, row => u32(row))
  start = Clock.monotonic()
  sort(edit keys, edit rows, if column.is_descending { :descending } else { :ascending })
  time = Clock.monotonic() - start
  Outcome { keys, rows, time }
}
