// Times the calls on one column, and checks their answers.

import lanesort { Direction, Ties }
import random { Rng }
import ../core/items { IndexItem, Item }
import ../trials/answers { Column, Request }
import ./choices
import ./lists

// A call is timed this many times, and the best is reported.
const rounds = 3

// Short columns are timed in a batch that has about this many keys in all.
const batch_size = 1_000_000

// What to time: the plain calls, descending order and ties by index, or lists of ranks.
pub type Subject = calls | choices | lists

pub data Bench { size: Size, words: List<Text>, subject: Subject }

// Columns of `size` keys, which are timed together.
pub data Batch<K: Item> { name: Text, size: Size, direction: Direction, columns: List<Column<K>> }

pub fn Bench.print_heading(self) {
  Console.print("Milliseconds for {@columns().with_noun("column", "columns")} of {@size} keys")
  match @subject {
    :calls => {
      print_row("", ["sort", "u32 rows", "Int rows", "smallest", "median", "p90-p99", "plain"])
    }
    :choices => print_row("", choices.headings)
    :lists => print_row("", lists.headings)
  }
}

fn Bench.columns(self) -> Size { max(1, batch_size / @size) }

pub fn Bench.time<K: Item>(self, name: Str, key_at: fn(Int, edit Rng) -> K) {
  if not @words.is_empty() and not @words.any(word => name.contains(word)) { return }
  var rng = random.new(1)
  input = List.filled_by(@columns() * @size, at => key_at(at % @size, edit rng))
  (batch, plain) = sort_plainly(name, @size, input)
  match @subject {
    :calls => time_calls(batch, plain)
    :choices => choices.time_choices(batch)
    :lists => lists.time_lists(batch)
  }
}

// Makes a batch of columns that are given end to end, and says how long their plain sort took.
fn sort_plainly<K: Item>(name: Str, size: Size, input: [K]) -> (Batch<K>, F64) {
  var sorted = copy input
  time = time_columns(input.size / size, at => sorted.chunk(at, size).sort())
  columns = List.filled_by(input.size / size, at => Column {
    name,
    is_descending: false,
    input: input.chunk(at, size).list(),
    sorted: sorted.chunk(at, size).list(),
  })

  (Batch { name, size, direction: :ascending, columns }, time)
}

fn time_calls<K: Item>(batch: Batch<K>, plain: F64) {
  size = batch.size
  all = Request.range(0, size)
  middle = size / 2
  (p90, p99) = (size * 90 / 100, size * 99 / 100 + 1)
  print_row(batch.name, [
    batch.time(all, (edit keys) => lanesort.sort(edit keys)),
    batch.time_indexed(all, :any_order, at => u32(at), row => row, lanesort.sort_indexed),
    if K.bytes == 8 {
      batch.time_indexed(all, :any_order, at => at, row => row, lanesort.sort_indexed)
    } else {
      ""
    },
    batch.time(:range(0, min(1000, size)), (edit keys) => lanesort.sort_smallest(edit keys, 1000)),
    batch.time(
      :listed([middle]),
      (edit keys) => lanesort.sort_ranks(edit keys, middle, middle + 1),
    ),
    batch.time(:range(p90, p99), (edit keys) => lanesort.sort_ranks(edit keys, p90, p99)),
    plain.to_fixed(1),
  ])
}

// The columns that are to a descending sort what these are to an ascending one.
pub fn Batch.mirrored(self) -> Batch<K> {
  columns = @columns.map(column => Column {
    name: "mirrored {column.name}",
    is_descending: true,
    input: column.input.map(key => key.mirrored()),
    sorted: column.sorted.map(key => key.mirrored()),
  })

  Batch { name: @name, size: @size, direction: :descending, columns }
}

// How many keys the columns have in all.
pub fn Batch.key_count(self) -> Size { @columns.size * @size }

// Times `sort` on each column, and checks that it met the request.
pub fn Batch.time(self, request: Request, sort: fn(edit [K])) -> Text {
  var keys = List<K>.filled(@key_count(), 0), best = F64.infinity()
  for _ in 0..rounds {
    @copy_input(edit keys)
    best = min(best, time_columns(@columns.size, at => sort(edit keys.chunk(at, @size))))
  }

  for at, column in @columns {
    found = keys.chunk(at, @size)
    for (from, to) in request.ranges() { column.check_ranks(found, from, to) }

    // `check_keys` would take a plain sort for each time in the table.
    column.insist(checksum(found) == checksum(column.input), "a key was lost")
  }

  best.to_fixed(1)
}

// Like `time`, with indexes. `row_at` gives the index for a position in the batch, and `origin`
// gives that position back.
pub fn Batch.time_indexed<K, I: IndexItem>(
  self,
  request: Request,
  ties: Ties,
  row_at: fn(Int) -> I,
  origin: fn(I) -> Int,
  sort: fn(edit [K], edit [I]),
) -> Text {
  var keys = List<K>.filled(@key_count(), 0), rows = List<I>.filled(keys.size, 0)
  var best = F64.infinity()
  for _ in 0..rounds {
    @copy_input(edit keys)
    for at in 0..rows.size { rows[at] = row_at(at) }
    best = min(best, time_columns(@columns.size, at => {
      sort(edit keys.chunk(at, @size), edit rows.chunk(at, @size))
    }))
  }

  for at, column in @columns {
    (found, found_rows) = (keys.chunk(at, @size), rows.chunk(at, @size))
    column.check_entries(
      found,
      found_rows,
      row => origin(row) - at * @size,
      request,
      ties is :by_index,
    )
  }

  best.to_fixed(1)
}

// Lays the columns end to end.
fn Batch.copy_input(self, edit keys: [K]) {
  for at, column in @columns { keys.chunk(at, @size).copy_from(column.input) }
}

// It's the same for the same keys in any order.
fn checksum<K: Item>(keys: [K]) -> u64 {
  var sum: u64 = 0
  for key in keys { sum = sum +% fingerprint(key) }
  sum
}

// Scrambles a key, so that no two give the same number.
fn fingerprint<K: Item>(key: K) -> u64 {
  mixed = key.ordinal() *% 0xbf58_476d_1ce4_e5b9
  (mixed ^ (mixed >> 31)) *% 0x94d0_49bb_1331_11eb
}

// Returns the milliseconds that it takes to sort every column.
fn time_columns(count: Size, sort: fn(Int)) -> F64 {
  start = Clock.monotonic()
  for column in 0..count { sort(column) }
  (Clock.monotonic() - start).float_seconds() * 1000.0
}

pub fn print_row(name: Str, cells: [Text]) {
  Console.print(name.pad_end(18) + cells.map(cell => cell.pad_start(10)).join(""))
}
