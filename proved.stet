// A generic function's claims are proved only for the types that it's called with. These calls
// cover 32-bit and 64-bit keys, for integers and floats, with and without indexes.

import ./core/items { Item }
import ./one_core

pub fn sorts_end_without_allocating(
  edit ints: [Int],
  edit words: [u32],
  edit doubles: [F64],
  edit singles: [F32],
  edit indexes: [u32],
  from: Size,
  to: Size,
) {
  claim terminates
  claim never allocates

  sort_each_way(edit ints, edit indexes, from, to)
  sort_each_way(edit words, edit indexes, from, to)
  sort_each_way(edit doubles, edit indexes, from, to)
  sort_each_way(edit singles, edit indexes, from, to)
}

fn sort_each_way<K: Item>(edit keys: [K], edit indexes: [u32], from: Size, to: Size) {
  one_core.sort(edit keys)
  one_core.sort_smallest(edit keys, to)
  one_core.sort_ranks(edit keys, from, to)
  one_core.sort_indexed(edit keys, edit indexes)
  one_core.sort_smallest_indexed(edit keys, edit indexes, to)
  one_core.sort_ranks_indexed(edit keys, edit indexes, from, to)
}
