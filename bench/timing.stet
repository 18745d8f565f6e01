// Times the calls on one column, and checks their answers.

import lanesort { Direction, Ties }
import random { Rng }
import ../core/items { IndexItem, Item }
import ./choices
import ./lists

// A call is timed this many times, and the best is reported.
const rounds = 3

// Short columns are timed in a batch that has about this many keys in all.
const batch_size = 1_000_000

// What to time: the plain calls, descending order and ties by index, or lists of ranks.
pub type Subject = calls | choices | lists

pub data Bench { size: Size, words: List<Text>, subject: Subject }

type WrongAnswer { column: Text, from: Size, to: Size }

WrongAnswer is Shown {
  fn text(self) -> LogLine {
    "ranks {@from}..{@to} of {@column} differ from the plain sort's"
  }
}

// One or more columns of `size` keys, end to end, before and after a plain sort of each.
pub data Batch<K: Item> {
  name: Text,
  size: Size,
  direction: Direction = :ascending,
  input: List<K>,
  expected: List<K>,
}

pub fn Bench.print_heading(self) {
  Console.print("Milliseconds for {@columns().with_noun("column", "columns")} of {@size} keys")
  match @subject {
    :calls => {
      print_row("", ["sort", "u32 rows", "Int rows", "smallest", "median", "p90-p99", "plain"])
    }
    :choices => print_row("", choices.headings)
    :lists => print_row("", lists.headings)
  }
}

fn Bench.columns(self) -> Size { max(1, batch_size / @size) }

pub fn Bench.time<K: Item>(self, name: Str, key_at: fn(Int, edit Rng) -> K) {
  if not @words.is_empty() and not @words.any(word => name.contains(word)) { return }
  var rng = random.new(1)
  input = List.filled_by(@columns() * @size, at => key_at(at % @size, edit rng))
  var expected = copy input
  plain = time_columns(@columns(), column => expected.chunk(column, @size).sort())
  batch = Batch { name, size: @size, input, expected }
  match @subject {
    :calls => time_calls(batch, plain)
    :choices => choices.time_choices(batch)
    :lists => lists.time_lists(batch)
  }
}

fn time_calls<K: Item>(batch: Batch<K>, plain: F64) {
  size = batch.size
  middle = size / 2
  (p90, p99) = (size * 90 / 100, size * 99 / 100 + 1)
  print_row(batch.name, [
    batch.time(0, size, (edit keys) => lanesort.sort(edit keys)),
    batch.time_indexed(0, size, :any_order, at => u32(at), row => row, lanesort.sort_indexed),
    if K.bytes == 8 {
      batch.time_indexed(0, size, :any_order, at => at, row => row, lanesort.sort_indexed)
    } else {
      ""
    },
    batch.time(0, min(1000, size), (edit keys) => lanesort.sort_smallest(edit keys, 1000)),
    batch.time(
      middle,
      middle + 1,
      (edit keys) => lanesort.sort_ranks(edit keys, middle, middle + 1),
    ),
    batch.time(p90, p99, (edit keys) => lanesort.sort_ranks(edit keys, p90, p99)),
    plain.to_fixed(1),
  ])
}

// The columns that are to a descending sort what these are to an ascending one.
pub fn Batch.mirrored(self) -> Batch<K> {
  Batch {
    name: "mirrored {@name}",
    size: @size,
    direction: :descending,
    input: @input.map(key => key.mirrored()),
    expected: @expected.map(key => key.mirrored()),
  }
}

// Afterward `from..to` has to be in place, and so does each of the `others`.
pub fn Batch.time(self, from: Size, to: Size, sort: fn(edit [K]), others: [Int] = []) -> Text {
  var keys = copy @input, best = F64.infinity()
  for _ in 0..rounds {
    keys.copy_from(@input)
    best =
      min(best, time_columns(keys.size / @size, column => sort(edit keys.chunk(column, @size))))
  }

  for (start, end) in ranges(from, to, others) {
    if not @has_ranks(keys, start, end) { fail WrongAnswer { column: @name, from: start, to: end } }
  }

  best.to_fixed(1)
}

pub fn Batch.time_indexed<K, I: IndexItem>(
  self,
  from: Size,
  to: Size,
  ties: Ties,
  row_at: fn(Int) -> I,
  origin: fn(I) -> Int,
  sort: fn(edit [K], edit [I]),
  others: [Int] = [],
) -> Text {
  var keys = copy @input, rows = List<I>.filled(keys.size, 0), best = F64.infinity()
  for _ in 0..rounds {
    keys.copy_from(@input)
    for at in 0..rows.size { rows[at] = row_at(at) }
    best = min(best, time_columns(keys.size / @size, column => {
      sort(edit keys.chunk(column, @size), edit rows.chunk(column, @size))
    }))
  }

  var is_seen = List.filled(keys.size, false), is_right = true
  for at, row in rows {
    is_seen[origin(row)] = true
    is_right &= fingerprint(keys[at]) == fingerprint(@input[origin(row)])
  }

  if not is_right or is_seen.has(false) { fail WrongAnswer { column: @name, from, to } }
  for (start, end) in ranges(from, to, others) {
    if not @has_ranks(keys, start, end)
        or (ties is :by_index and not @has_ties_by_row(keys, rows, start, end)) {
      fail WrongAnswer { column: @name, from: start, to: end }
    }
  }

  best.to_fixed(1)
}

fn ranges(from: Size, to: Size, others: [Int]) -> List<(Size, Size)> {
  others.map(rank => (Size(rank), Size(rank + 1))) + [(from, to)]
}

// Whether each key is in the order of its row with the nearest other wanted key, if the two tie.
fn Batch.has_ties_by_row<K, I: IndexItem>(
  self,
  keys: [K],
  rows: [I],
  from: Size,
  to: Size,
) -> Bool {
  for column in 0..keys.size / @size {
    (found, found_rows) = (keys.chunk(column, @size), rows.chunk(column, @size))
    for at in 0..@size {
      (first, second) = if at <= from { (at, from) } else { (min(at, to) - 1, at) }
      if @may_precede(found[second], found[first]) and found_rows[first] > found_rows[second] {
        return false
      }
    }
  }

  true
}

// Whether each column still has its keys, with `from..to` as the plain sort left them and the rest
// on the correct sides.
fn Batch.has_ranks(self, keys: [K], from: Size, to: Size) -> Bool {
  for column in 0..keys.size / @size {
    found = keys.chunk(column, @size)
    expected = @expected.chunk(column, @size)
    for at in from..to {
      if not @may_precede(found[at], expected[at]) or not @may_precede(expected[at], found[at]) {
        return false
      }
    }

    is_right = found[..from].all(key => @may_precede(key, expected[from]))
      and found[to..].all(key => @may_precede(expected[to - 1], key))
      and checksum(found) == checksum(expected)
    if not is_right { return false }
  }

  true
}

fn Batch.may_precede(self, a: K, b: K) -> Bool {
  b != b or if @direction is :ascending { a <= b } else { a >= b }
}

// It's the same for the same keys in any order.
fn checksum<K: Item>(keys: [K]) -> u64 {
  var sum: u64 = 0
  for key in keys { sum = sum +% fingerprint(key) }
  sum
}

// Scrambles a key, so that no two give the same number.
fn fingerprint<K: Item>(key: K) -> u64 {
  mixed = key.ordinal() *% 0xbf58_476d_1ce4_e5b9
  (mixed ^ (mixed >> 31)) *% 0x94d0_49bb_1331_11eb
}

// Returns the milliseconds that it takes to sort every column.
fn time_columns(count: Size, sort: fn(Int)) -> F64 {
  start = Clock.monotonic()
  for column in 0..count { sort(column) }
  (Clock.monotonic() - start).float_seconds() * 1000.0
}

pub fn print_row(name: Str, cells: [Text]) {
  Console.print(name.pad_end(18) + cells.map(cell => cell.pad_start(10)).join(""))
}
