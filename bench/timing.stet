// Times the calls on one column, and checks their answers.

import lanesort
import random { Rng }
import ../core/items { IndexItem, Item }

// A call is timed this many times, and the best is reported.
const rounds = 3

// Short columns are timed in a batch that has about this many keys in all.
const batch_size = 1_000_000

pub data Bench { size: Size, words: List<Text> }

type WrongAnswer { column: Text, from: Size, to: Size }

WrongAnswer is Shown {
  fn text(self) -> LogLine {
    "ranks {@from}..{@to} of {@column} differ from the plain sort's"
  }
}

// One or more columns of `size` keys, end to end, before and after a plain sort of each.
type Batch<K: Item> { name: Text, size: Size, input: List<K>, expected: List<K> }

pub fn Bench.print_heading(self) {
  Console.print("Milliseconds for {@columns().with_noun("column", "columns")} of {@size} keys")
  print_row("", ["sort", "u32 rows", "Int rows", "smallest", "median", "p90-p99", "plain"])
}

fn Bench.columns(self) -> Size { max(1, batch_size / @size) }

pub fn Bench.time<K: Item>(self, name: Str, key_at: fn(Int, edit Rng) -> K) {
  if not @words.is_empty() and not @words.any(word => name.contains(word)) { return }
  var rng = random.new(1)
  time_calls(name, @size, List.filled_by(@columns() * @size, at => key_at(at % @size, edit rng)))
}

fn time_calls<K: Item>(name: Str, size: Size, take input: List<K>) {
  var expected = copy input
  plain = time_columns(input.size / size, column => expected.chunk(column, size).sort())
  batch = Batch { name, size, input, expected }
  middle = size / 2
  (p90, p99) = (size * 90 / 100, size * 99 / 100 + 1)
  print_row(name, [
    batch.time(0, size, (edit keys) => lanesort.sort(edit keys)),
    batch.time_indexed(at => u32(at), row => row),
    if K.bytes == 8 { batch.time_indexed(at => at, row => row) } else { "" },
    batch.time(0, min(1000, size), (edit keys) => lanesort.sort_smallest(edit keys, 1000)),
    batch.time(
      middle,
      middle + 1,
      (edit keys) => lanesort.sort_ranks(edit keys, middle, middle + 1),
    ),
    batch.time(p90, p99, (edit keys) => lanesort.sort_ranks(edit keys, p90, p99)),
    plain.to_fixed(1),
  ])
}

fn Batch.time(self, from: Size, to: Size, sort: fn(edit [K])) -> Text {
  var keys = copy @input, best = F64.infinity()
  for _ in 0..rounds {
    keys.copy_from(@input)
    best =
      min(best, time_columns(keys.size / @size, column => sort(edit keys.chunk(column, @size))))
  }

  if not @has_ranks(keys, from, to) { fail WrongAnswer { column: @name, from, to } }
  best.to_fixed(1)
}

fn Batch.time_indexed<K, I: IndexItem>(self, row_at: fn(Int) -> I, origin: fn(I) -> Int) -> Text {
  var keys = copy @input, rows = List<I>.filled(keys.size, 0), best = F64.infinity()
  for _ in 0..rounds {
    keys.copy_from(@input)
    for at in 0..rows.size { rows[at] = row_at(at) }
    best = min(best, time_columns(keys.size / @size, column => {
      lanesort.sort_indexed(edit keys.chunk(column, @size), edit rows.chunk(column, @size))
    }))
  }

  var is_seen = List.filled(keys.size, false), is_right = @has_ranks(keys, 0, @size)
  for at, row in rows {
    is_seen[origin(row)] = true
    is_right &= fingerprint(keys[at]) == fingerprint(@input[origin(row)])
  }

  if not is_right or is_seen.has(false) { fail WrongAnswer { column: @name, from: 0, to: @size } }
  best.to_fixed(1)
}

// Whether each column still has its keys, with `from..to` as the plain sort left them and the rest
// on the correct sides.
fn Batch.has_ranks(self, keys: [K], from: Size, to: Size) -> Bool {
  for column in 0..keys.size / @size {
    found = keys.chunk(column, @size)
    expected = @expected.chunk(column, @size)
    for at in from..to {
      if not may_precede(found[at], expected[at]) or not may_precede(expected[at], found[at]) {
        return false
      }
    }

    is_right = found[..from].all(key => may_precede(key, expected[from]))
      and found[to..].all(key => may_precede(expected[to - 1], key))
      and checksum(found) == checksum(expected)
    if not is_right { return false }
  }

  true
}

fn may_precede<K: Item>(a: K, b: K) -> Bool { a <= b or b != b }

// It's the same for the same keys in any order.
fn checksum<K: Item>(keys: [K]) -> u64 {
  var sum: u64 = 0
  for key in keys { sum = sum +% fingerprint(key) }
  sum
}

// Scrambles a key, so that no two give the same number.
fn fingerprint<K: Item>(key: K) -> u64 {
  mixed = key.ordinal() *% 0xbf58_476d_1ce4_e5b9
  (mixed ^ (mixed >> 31)) *% 0x94d0_49bb_1331_11eb
}

// Returns the milliseconds that it takes to sort every column.
fn time_columns(count: Size, sort: fn(Int)) -> F64 {
  start = Clock.monotonic()
  for column in 0..count { sort(column) }
  (Clock.monotonic() - start).float_seconds() * 1000.0
}

fn print_row(name: Str, cells: [Text]) {
  Console.print(name.pad_end(18) + cells.map(cell => cell.pad_start(10)).join(""))
}
