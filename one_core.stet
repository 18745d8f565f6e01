// The calls of lanesort.stet, for a caller that mustn't start threads or allocate memory. They give
// the same keys in the wanted ranks, though the other keys may be arranged differently, and so may
// ties that aren't by index.

pub module

import ./core/directions
import ./core/items { IndexItem, Item, no_indexes }
import ./core/order { order_on_one_core }
import ./core/promises { has_ranks_in_place, has_ties_by_index, keeps_entries }
import ./core/ranks { Ranks, are_ranks, check_ranks }
import ./core/ties { order_entries_on_one_core }

// Either `:ascending` or `:descending`. NaNs go last in both.
pub type Direction = directions.Direction

// Equal keys come out in `:any_order`, or `:by_index`, with the smallest index first in both
// directions. The two zeros are equal keys, and so are all NaNs.
pub type Ties = ties.Ties

// Sorts all of the keys.
pub fn sort<K: Item>(edit keys: [K], direction: Direction = :ascending) {
  sort_ranks(edit keys, 0, keys.size, direction)
}

// Puts the first `count` keys of a full sort in their places, and the rest after them in any order.
// If there are fewer keys than that, it sorts them all.
pub fn sort_first<K: Item>(edit keys: [K], count: Size, direction: Direction = :ascending) {
  sort_ranks(edit keys, 0, min(count, keys.size), direction)
}

// `sort_first`, in ascending order.
pub fn sort_smallest<K: Item>(edit keys: [K], count: Size) { sort_first(edit keys, count) }

// Makes `keys[from..to]` what a full sort would. The keys before them are those that a full sort
// would put before them, in any order, and likewise the keys after. An empty range does nothing.
pub fn sort_ranks<K: Item>(
  edit keys: [K],
  from: Size,
  to: Size,
  direction: Direction = :ascending,
) {
  require from <= to <= keys.size
  claim terminates
  claim never panics except ["deep recursion"]
  claim never allocates
  tested claim from == to or has_ranks_in_place(keys, from, to, direction)
  tested claim is_permutation(keys, old keys)

  var indexes = no_indexes()
  _ = order_on_one_core(edit keys, edit indexes, Ranks.range(from, to), direction)
}

// Makes `keys[rank]` what a full sort would, for all of `ranks` at once. The other keys are left in
// their bands before, between and after those, in any order. The ranks go from least to greatest,
// and may repeat. An empty list does nothing. If they go backward or aren't among the keys, it
// panics before it changes anything.
pub fn sort_at<K: Item>(edit keys: [K], ranks: [Int], direction: Direction = :ascending) {
  claim are_ranks(ranks, keys.size)
  claim terminates
  claim never panics except ["deep recursion", check_ranks]
  claim never allocates
  tested claim every rank in ranks { has_ranks_in_place(keys, rank, rank + 1, direction) }
  tested claim is_permutation(keys, old keys)

  check_ranks(ranks, keys.size)
  var indexes = no_indexes()
  _ = order_on_one_core(edit keys, edit indexes, Ranks.of_list(ranks, keys.size), direction)
}

// Like `sort`, and each index moves with the key at its position.
pub fn sort_indexed<K: Item, I: IndexItem>(
  edit keys: [K],
  edit indexes: [I],
  direction: Direction = :ascending,
  ties: Ties = :any_order,
) {
  require indexes.size == keys.size

  sort_ranks_indexed(edit keys, edit indexes, 0, keys.size, direction, ties)
}

// Like `sort_first`, and each index moves with the key at its position.
pub fn sort_first_indexed<K: Item, I: IndexItem>(
  edit keys: [K],
  edit indexes: [I],
  count: Size,
  direction: Direction = :ascending,
  ties: Ties = :any_order,
) {
  require indexes.size == keys.size

  sort_ranks_indexed(edit keys, edit indexes, 0, min(count, keys.size), direction, ties)
}

// `sort_first_indexed`, in ascending order.
pub fn sort_smallest_indexed<K: Item, I: IndexItem>(
  edit keys: [K],
  edit indexes: [I],
  count: Size,
) {
  require indexes.size == keys.size

  sort_first_indexed(edit keys, edit indexes, count)
}

// Like `sort_ranks`, and each index moves with the key at its position.
pub fn sort_ranks_indexed<K: Item, I: IndexItem>(
  edit keys: [K],
  edit indexes: [I],
  from: Size,
  to: Size,
  direction: Direction = :ascending,
  ties: Ties = :any_order,
) {
  require indexes.size == keys.size, from <= to <= keys.size
  claim terminates
  claim never panics except ["deep recursion"]
  claim never allocates
  tested claim from == to or has_ranks_in_place(keys, from, to, direction)
  tested claim from == to or ties is :any_order or has_ties_by_index(keys, indexes, from, to)
  tested claim keeps_entries(keys, indexes, old keys, old indexes)

  order_entries_on_one_core(edit keys, edit indexes, Ranks.range(from, to), direction, ties)
}

// Like `sort_at`, and each index moves with the key at its position.
pub fn sort_at_indexed<K: Item, I: IndexItem>(
  edit keys: [K],
  edit indexes: [I],
  ranks: [Int],
  direction: Direction = :ascending,
  ties: Ties = :any_order,
) {
  require indexes.size == keys.size
  claim are_ranks(ranks, keys.size)
  claim terminates
  claim never panics except ["deep recursion", check_ranks]
  claim never allocates
  tested claim every rank in ranks { has_ranks_in_place(keys, rank, rank + 1, direction) }
  tested claim ties is :any_order
    or every rank in ranks { has_ties_by_index(keys, indexes, rank, rank + 1) }
  tested claim keeps_entries(keys, indexes, old keys, old indexes)

  check_ranks(ranks, keys.size)
  order_entries_on_one_core(
    edit keys,
    edit indexes,
    Ranks.of_list(ranks, keys.size),
    direction,
    ties,
  )
}
