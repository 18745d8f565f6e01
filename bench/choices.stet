// Times descending order and ties by index, each beside what it should be no slower than.

import lanesort { Ties }
import random
import ../core/items { Item }
import ../core/order { order }
import ../core/ranks { Ranks }
import ../core/scans { is_tie }
import ./timing { Batch }

const page_size = 100

pub const headings: List<Text> = [
  "sort", "descend", "u32 rows", "descend", "first", "descend", "by index", "descend", "by hand",
  "page", "shuffled", "page",
]

pub fn times<K: Item>(batch: Batch<K>) -> List<F64?> {
  size = batch.size
  mirror = batch.mirrored()
  first = min(1000, size)
  (from, to) = (size / 2, min(size / 2 + page_size, size))
  [
    batch.time(:range(0, size), (edit keys) => lanesort.sort(edit keys)),
    mirror.time(:range(0, size), (edit keys) => lanesort.sort(edit keys, :descending)),
    time_rows(batch, 0, size, :any_order),
    time_rows(mirror, 0, size, :any_order),
    batch.time(:range(0, first), (edit keys) => lanesort.sort_first(edit keys, first)),
    mirror.time(
      :range(0, first),
      (edit keys) => lanesort.sort_first(edit keys, first, :descending),
    ),
    time_rows(batch, 0, size, :by_index),
    time_rows(mirror, 0, size, :by_index),
    batch.time_indexed(:range(0, size), :by_index, at => u32(at), row => row, sort_ties_by_hand),
    time_rows(mirror, from, to, :by_index),
    time_shuffled_rows(mirror, 0, size),
    time_shuffled_rows(mirror, from, to),
  ]
}

fn time_rows<K: Item>(batch: Batch<K>, from: Size, to: Size, ties: Ties) -> F64 {
  batch.time_indexed(
    :range(from, to),
    ties,
    at => u32(at),
    row => row,
    (edit keys, edit rows) => {
      lanesort.sort_ranks_indexed(edit keys, edit rows, from, to, batch.direction, ties)
    },
  )
}

// Rows that are in order would leave nothing to do where all the keys are equal.
fn time_shuffled_rows<K: Item>(batch: Batch<K>, from: Size, to: Size) -> F64 {
  var rows = List.filled_by(batch.key_count(), at => u32(at)), origins = copy rows
  var rng = random.new(2)
  rng.shuffle(edit rows)
  for at, row in rows { origins[row] = u32(at) }
  batch.time_indexed(
    :range(from, to),
    :by_index,
    at => rows[at],
    row => origins[row],
    (edit keys, edit indexes) => {
      lanesort.sort_ranks_indexed(edit keys, edit indexes, from, to, batch.direction, :by_index)
    },
  )
}

// What a caller would write if there were no ties by index. The rows of zeros carry their keys.
fn sort_ties_by_hand<K: Item>(edit keys: [K], edit rows: [u32]) {
  lanesort.sort_indexed(edit keys, edit rows)
  var start = 0
  for end in 1..=keys.size {
    if end < keys.size and is_tie(keys[start], keys[end]) { continue }
    if K.is_float and keys[start] == 0 {
      _ = order(
        edit rows[start..end],
        edit keys[start..end],
        Ranks.range(0, end - start),
        :ascending,
      )
    } else if end - start > 1 {
      lanesort.sort(edit rows[start..end])
    }

    start = end
  }
}
