// The fallback, which takes n log n steps whatever its input is.

import ./directions { Direction }
import ./items { Item, are_paired, swap_entries }
import ./promises { entries, has_no_nan, is_ascending, is_descending, keeps_entries }

// Like `sort`, in either direction.
pub fn sort_toward<K: Item, I: Item>(edit keys: [K], edit indexes: [I], direction: Direction) {
  require are_paired(keys, indexes)
  claim keeps_entries(keys, indexes, old keys, old indexes)
  claim if has_no_nan(old keys) {
    if direction is :ascending { is_ascending(keys) } else { is_descending(keys) }
  }

  sort(edit keys, edit indexes)
  if direction is :descending {
    spec before = entries(keys, indexes)
    keys.reverse()
    indexes.reverse()
    prove identical(entries(keys, indexes), before.reversed())
  }
}

// Sorts keys that hold no NaN.
pub fn sort<K: Item, I: Item>(edit keys: [K], edit indexes: [I]) {
  require are_paired(keys, indexes)
  claim keeps_entries(keys, indexes, old keys, old indexes)
  claim if has_no_nan(old keys) { is_ascending(keys) }

  size = keys.size
  for node in reverse 0..size / 2 {
    invariant if has_no_nan(old keys) { has_no_nan(keys) and is_heap(keys, size, node) }

    sift_down(edit keys, edit indexes, size, node)
  }

  for last in reverse 0..size {
    invariant keeps_entries(keys, indexes, old keys, old indexes)
    invariant if has_no_nan(old keys) { has_no_nan(keys) and is_heap(keys, last, 0) }
    invariant if has_no_nan(old keys) { is_finished_from(keys, last) }

    proof root_is_greatest(keys, last + 1)
    swap_nodes(edit keys, edit indexes, 0, last)
    sift_down(edit keys, edit indexes, last, 0)
  }
}

// Moves a node down until neither child is larger. The heap is the first `size` keys.
fn sift_down<K: Item, I: Item>(edit keys: [K], edit indexes: [I], size: Size, node: Size) {
  require size <= keys.size, are_paired(keys, indexes)
  claim keeps_entries(keys, indexes, old keys, old indexes)
  claim if has_no_nan(old keys) { has_no_nan(keys) }
  claim if has_no_nan(old keys) and is_heap(old keys, size, node + 1) { is_heap(keys, size, node) }
  claim if is_finished_from(old keys, size) { is_finished_from(keys, size) }

  spec was_heap = has_no_nan(keys) and is_heap(keys, size, node + 1)
  var parent = node
  while 2 * parent + 1 < size {
    invariant if has_no_nan(old keys) { has_no_nan(keys) }
    invariant if is_finished_from(old keys, size) { is_finished_from(keys, size) }
    invariant parent == node or (parent - 1) / 2 >= node
    invariant if was_heap { is_heap_around(keys, size, node, parent) }

    // A large heap misses the cache at every level, so this asks for the nodes four levels down.
    keys.prefetch(16 * parent + 15)
    keys.prefetch(16 * parent + 23)
    keys.prefetch(16 * parent + 30)

    var child = 2 * parent + 1
    if child + 1 < size { child += Int(keys[child] < keys[child + 1]) }
    if not keys[parent] < keys[child] { return }
    swap_nodes(edit keys, edit indexes, parent, child)
    parent = child
  }
}

inline fn swap_nodes<K: Item, I: Item>(edit keys: [K], edit indexes: [I], a: Size, b: Size) {
  require a < keys.size, b < keys.size, are_paired(keys, indexes)
  claim keeps_entries(keys, indexes, old keys, old indexes)

  spec before = entries(keys, indexes)
  swap_entries(edit keys, edit indexes, a, b)
  prove identical(
    entries(keys, indexes),
    before.with_item_at(a, before[b]).with_item_at(b, before[a]),
  )
}

// Whether no node from `first` on has a larger child.
spec fn is_heap<K: Item>(keys: [K], size: Int, first: Int) -> Bool {
  every child in 1..min(size, keys.size) {
    if (child - 1) / 2 >= first { keys[child] <= keys[(child - 1) / 2] }
  }
}

// The same, except that the children of `sinking` need only be at most its parent.
spec fn is_heap_around<K: Item>(keys: [K], size: Int, first: Int, sinking: Int) -> Bool {
  every child in 1..min(size, keys.size) {
    if (child - 1) / 2 == sinking {
      sinking <= max(0, first) or keys[child] <= keys[(sinking - 1) / 2]
    } else {
      (child - 1) / 2 < first or keys[child] <= keys[(child - 1) / 2]
    }
  }
}

// Whether each key from `start` on is at least every key before it.
spec fn is_finished_from<K: Item>(keys: [K], start: Int) -> Bool {
  every later in max(0, start)..keys.size {
    every at in 0..later { keys[at] <= keys[later] }
  }
}

proof fn root_is_greatest<K: Item>(keys: [K], size: Int) {
  require 0 <= size <= keys.size
  claim if has_no_nan(keys) and is_heap(keys, size, 0) {
    every at in 0..size { keys[at] <= keys[0] }
  }

  decreases size

  if size > 1 { root_is_greatest(keys, size - 1) }
}
