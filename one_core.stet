// The calls of lanesort.stet, for a caller that mustn't start threads or allocate memory. They give
// the same keys in the wanted ranks, though ties and the other keys may be arranged differently.

pub module

import ./core/items { IndexItem, Item, are_paired, no_indexes }
import ./core/promises { has_ranks_in_place, keeps_entries }
import ./core/ranks { Ranks }
import ./core/quicksort
import ./core/scans { is_run }

// Sorts all of the keys.
pub fn sort<K: Item>(edit keys: [K]) { sort_ranks(edit keys, 0, keys.size) }

// Puts the `count` smallest keys first, in order, and the rest after them in any order. If there
// are fewer keys than that, it sorts them all.
pub fn sort_smallest<K: Item>(edit keys: [K], count: Size) {
  sort_ranks(edit keys, 0, min(count, keys.size))
}

// Makes `keys[from..to]` what a full sort would. The keys before them are those that a full sort
// would put before them, in any order, and likewise the keys after. An empty range does nothing.
pub fn sort_ranks<K: Item>(edit keys: [K], from: Size, to: Size) {
  require from <= to <= keys.size
  claim terminates
  claim never panics except ["deep recursion"]
  claim never allocates
  tested claim from == to or has_ranks_in_place(keys, from, to)
  tested claim is_permutation(keys, old keys)

  var indexes = no_indexes()
  order(edit keys, edit indexes, Ranks { from, to })
}

// Like `sort`, and each index moves with the key at its position.
pub fn sort_indexed<K: Item, I: IndexItem>(edit keys: [K], edit indexes: [I]) {
  require indexes.size == keys.size

  sort_ranks_indexed(edit keys, edit indexes, 0, keys.size)
}

// Like `sort_smallest`, and each index moves with the key at its position.
pub fn sort_smallest_indexed<K: Item, I: IndexItem>(
  edit keys: [K],
  edit indexes: [I],
  count: Size,
) {
  require indexes.size == keys.size

  sort_ranks_indexed(edit keys, edit indexes, 0, min(count, keys.size))
}

// Like `sort_ranks`, and each index moves with the key at its position.
pub fn sort_ranks_indexed<K: Item, I: IndexItem>(
  edit keys: [K],
  edit indexes: [I],
  from: Size,
  to: Size,
) {
  require indexes.size == keys.size, from <= to <= keys.size
  claim terminates
  claim never panics except ["deep recursion"]
  claim never allocates
  tested claim from == to or has_ranks_in_place(keys, from, to)
  tested claim keeps_entries(keys, indexes, old keys, old indexes)

  order(edit keys, edit indexes, Ranks { from, to })
}

fn order<K: Item, I: Item>(edit keys: [K], edit indexes: [I], wanted: Ranks) {
  require wanted.to <= keys.size, are_paired(keys, indexes)

  if wanted.from == wanted.to or is_run(keys, :ascending) { return }
  if is_run(keys, :descending) {
    keys.reverse()
    indexes.reverse()
  } else {
    _ = quicksort.sort_on_one_core(edit keys, edit indexes, wanted, :ascending)
  }
}
