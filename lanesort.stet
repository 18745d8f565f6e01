// Sorts one long list of numbers in place, with vector instructions, on every core.
//
//     var prices: List<F64> = [9.5, 2.0, 4.25], rows: List<u32> = [0, 1, 2]
//     lanesort.sort_indexed(edit prices, edit rows)   // [2, 4.25, 9.5] and [1, 2, 0]
//
// Keys may be any of Stet's integers or floats, and indexes may be u32, i32, u64 or Int. The order
// is ascending, with NaNs last. Equal keys, such as -0.0 and 0.0, come out in no particular order.

pub module

import ./core/items { IndexItem, Item, no_indexes }
import ./core/order { order }
import ./core/promises { has_ranks_in_place, keeps_entries }
import ./core/ranks { Ranks }

// Sorts all of the keys.
pub fn sort<K: Item>(edit keys: [K]) { sort_ranks(edit keys, 0, keys.size) }

// Puts the `count` smallest keys first, in order, and the rest after them in any order. If there
// are fewer keys than that, it sorts them all.
pub fn sort_smallest<K: Item>(edit keys: [K], count: Size) {
  sort_ranks(edit keys, 0, min(count, keys.size))
}

// Makes `keys[from..to]` what a full sort would. The keys before them are those that a full sort
// would put before them, in any order, and likewise the keys after. An empty range does nothing.
pub fn sort_ranks<K: Item>(edit keys: [K], from: Size, to: Size) {
  require from <= to <= keys.size
  claim terminates
  claim never panics except ["deep recursion"]
  tested claim from == to or has_ranks_in_place(keys, from, to)
  tested claim is_permutation(keys, old keys)

  var indexes = no_indexes()
  order(edit keys, edit indexes, Ranks { from, to })
}

// Like `sort`, and each index moves with the key at its position.
pub fn sort_indexed<K: Item, I: IndexItem>(edit keys: [K], edit indexes: [I]) {
  require indexes.size == keys.size

  sort_ranks_indexed(edit keys, edit indexes, 0, keys.size)
}

// Like `sort_smallest`, and each index moves with the key at its position.
pub fn sort_smallest_indexed<K: Item, I: IndexItem>(
  edit keys: [K],
  edit indexes: [I],
  count: Size,
) {
  require indexes.size == keys.size

  sort_ranks_indexed(edit keys, edit indexes, 0, min(count, keys.size))
}

// Like `sort_ranks`, and each index moves with the key at its position.
pub fn sort_ranks_indexed<K: Item, I: IndexItem>(
  edit keys: [K],
  edit indexes: [I],
  from: Size,
  to: Size,
) {
  require indexes.size == keys.size, from <= to <= keys.size
  claim terminates
  claim never panics except ["deep recursion"]
  tested claim from == to or has_ranks_in_place(keys, from, to)
  tested claim keeps_entries(keys, indexes, old keys, old indexes)

  order(edit keys, edit indexes, Ranks { from, to })
}
