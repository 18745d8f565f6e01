// Times four percentiles in one call, each time beside the four separate calls. Then it times
// longer lists of ranks, beside the whole sort.

import lanesort { Ties }
import ../core/items { Item }
import ../one_core
import ./timing { Batch }

pub const headings: List<Text> = [
  "four", "separate", "u32 rows", "separate", "by index", "separate", "one core", "separate",
  "deciles", "999 ranks", "sort",
]

pub fn times<K: Item>(batch: Batch<K>) -> List<F64?> {
  size = batch.size
  four = [500, 900, 990, 999].map(share => size * share / 1000)
  last = four[3]
  [
    batch.time(:listed(four), (edit keys) => lanesort.sort_at(edit keys, four)),
    batch.time(:listed([last]), (edit keys) => {
      for rank in four { lanesort.sort_ranks(edit keys, rank, rank + 1) }
    }),
    time_rows(batch, four, :any_order),
    time_rows_separately(batch, four, :any_order),
    time_rows(batch, four, :by_index),
    time_rows_separately(batch, four, :by_index),
    batch.time(:listed(four), (edit keys) => one_core.sort_at(edit keys, four)),
    batch.time(:listed([last]), (edit keys) => {
      for rank in four { one_core.sort_ranks(edit keys, rank, rank + 1) }
    }),
    time_quantiles(batch, 10),
    time_quantiles(batch, 1000),
    batch.time(:range(0, size), (edit keys) => lanesort.sort(edit keys)),
  ]
}

fn time_rows<K: Item>(batch: Batch<K>, ranks: [Int], ties: Ties) -> F64 {
  batch.time_indexed(
    :listed(ranks),
    ties,
    at => u32(at),
    row => row,
    (edit keys, edit rows) => lanesort.sort_at_indexed(edit keys, edit rows, ranks, ties: ties),
  )
}

// Only the last rank is sure to be in place afterward.
fn time_rows_separately<K: Item>(batch: Batch<K>, ranks: [Int], ties: Ties) -> F64 {
  batch.time_indexed(
    :listed(ranks.last_items(1)),
    ties,
    at => u32(at),
    row => row,
    (edit keys, edit rows) => {
      for rank in ranks {
        lanesort.sort_ranks_indexed(edit keys, edit rows, rank, rank + 1, ties: ties)
      }
    },
  )
}

// Cuts the keys into equal `bands`. Each check takes a pass, so only the outer ranks are checked.
fn time_quantiles<K: Item>(batch: Batch<K>, bands: Size) -> F64 {
  ranks = List.filled_by(bands - 1, band => batch.size * (band + 1) / bands)
  outer: List<Int> = [ranks[0], ranks[ranks.size - 1]]
  batch.time(:listed(outer), (edit keys) => lanesort.sort_at(edit keys, ranks))
}
