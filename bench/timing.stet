// Times a call on a batch of columns, and checks its answers. All times are in milliseconds.

import lanesort { Direction, Ties }
import ../core/items { IndexItem, Item }
import ../trials/answers { Column, Request }

// A call is timed this many times, and the best is reported.
const rounds = 3

// Columns of `size` keys, which are timed together.
pub data Batch<K: Item> {
  size: Size,
  direction: Direction,
  columns: List<Column<K>>,
  // How long Stet's plain sort took to find the answers that are checked against.
  plain_time: F64,
}

// The columns are given end to end.
pub fn Batch.new(name: Str, size: Size, input: [K]) -> Batch<K> {
  var sorted = copy input
  plain_time = time_columns(input.size / size, at => sorted.chunk(at, size).sort())
  columns = List.filled_by(input.size / size, at => Column {
    name,
    is_descending: false,
    input: input.chunk(at, size).list(),
    sorted: sorted.chunk(at, size).list(),
  })

  Batch { size, direction: :ascending, columns, plain_time }
}

// The columns that are to a descending sort what these are to an ascending one.
pub fn Batch.mirrored(self) -> Batch<K> {
  columns = @columns.map(column => Column {
    name: "mirrored {column.name}",
    is_descending: true,
    input: column.input.map(key => key.mirrored()),
    sorted: column.sorted.map(key => key.mirrored()),
  })

  Batch { size: @size, direction: :descending, columns, plain_time: @plain_time }
}

// How many keys the columns have in all.
pub fn Batch.key_count(self) -> Size { @columns.size * @size }

// Times `sort` on each column, and checks that it met the request.
pub fn Batch.time(self, request: Request, sort: fn(edit [K])) -> F64 {
  var keys = List<K>.filled(@key_count(), 0), best = F64.infinity()
  for _ in 0..rounds {
    @copy_input(edit keys)
    best = min(best, time_columns(@columns.size, at => sort(edit keys.chunk(at, @size))))
  }

  for at, column in @columns {
    found = keys.chunk(at, @size)
    for (from, to) in request.ranges() { column.check_ranks(found, from, to) }

    // `check_keys` would take a plain sort for each time in the table.
    column.insist(checksum(found) == checksum(column.input), "a key was lost")
  }

  best
}

// Like `time`, with indexes. `row_at` gives the index for a position in the batch, and `origin`
// gives that position back.
pub fn Batch.time_indexed<K, I: IndexItem>(
  self,
  request: Request,
  ties: Ties,
  row_at: fn(Int) -> I,
  origin: fn(I) -> Int,
  sort: fn(edit [K], edit [I]),
) -> F64 {
  var keys = List<K>.filled(@key_count(), 0), rows = List<I>.filled(keys.size, 0)
  var best = F64.infinity()
  for _ in 0..rounds {
    @copy_input(edit keys)
    for at in 0..rows.size { rows[at] = row_at(at) }
    best = min(best, time_columns(@columns.size, at => {
      sort(edit keys.chunk(at, @size), edit rows.chunk(at, @size))
    }))
  }

  for at, column in @columns {
    (found, found_rows) = (keys.chunk(at, @size), rows.chunk(at, @size))
    column.check_entries(
      found,
      found_rows,
      row => origin(row) - at * @size,
      request,
      ties is :by_index,
    )
  }

  best
}

// Lays the columns end to end.
fn Batch.copy_input(self, edit keys: [K]) {
  for at, column in @columns { keys.chunk(at, @size).copy_from(column.input) }
}

// It's the same for the same keys in any order.
fn checksum<K: Item>(keys: [K]) -> u64 {
  var sum: u64 = 0
  for key in keys { sum = sum +% fingerprint(key) }
  sum
}

// Scrambles a key, so that no two give the same number.
fn fingerprint<K: Item>(key: K) -> u64 {
  mixed = key.ordinal() *% 0xbf58_476d_1ce4_e5b9
  (mixed ^ (mixed >> 31)) *% 0x94d0_49bb_1331_11eb
}

// How long it takes to sort every column.
fn time_columns(count: Size, sort: fn(Int)) -> F64 {
  start = Clock.monotonic()
  for column in 0..count { sort(column) }
  (Clock.monotonic() - start).float_seconds() * 1000.0
}
