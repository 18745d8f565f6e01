// Times whole sorts and ranges of ranks with no choices, beside Stet's plain sort.

import lanesort
import ../core/items { Item }
import ../trials/answers { Request }
import ./timing { Batch }

pub const headings: List<Text> = [
  "sort", "u32 rows", "Int rows", "smallest", "median", "p90-p99", "plain",
]

// Int rows are only timed with keys of their own width.
pub fn times<K: Item>(batch: Batch<K>) -> List<F64?> {
  size = batch.size
  all = Request.range(0, size)
  middle = size / 2
  (p90, p99) = (size * 90 / 100, size * 99 / 100 + 1)
  [
    batch.time(all, (edit keys) => lanesort.sort(edit keys)),
    batch.time_indexed(all, :any_order, at => u32(at), row => row, lanesort.sort_indexed),
    if K.bytes == 8 {
      batch.time_indexed(all, :any_order, at => at, row => row, lanesort.sort_indexed)
    } else {
      none
    },
    batch.time(:range(0, min(1000, size)), (edit keys) => lanesort.sort_smallest(edit keys, 1000)),
    batch.time(
      :listed([middle]),
      (edit keys) => lanesort.sort_ranks(edit keys, middle, middle + 1),
    ),
    batch.time(:range(p90, p99), (edit keys) => lanesort.sort_ranks(edit keys, p90, p99)),
    batch.plain_time,
  ]
}
