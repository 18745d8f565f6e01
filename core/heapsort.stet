// The fallback, which takes n log n steps whatever its input is.

import ./items { Item, are_paired, swap_entries }

// Sorts `keys[start..end]`, which must hold no NaN.
pub fn sort<K: Item, I: Item>(edit keys: [K], edit indexes: [I], start: Size, end: Size) {
  require start <= end <= keys.size, are_paired(keys, indexes)

  size = end - start
  for node in reverse 0..size / 2 { sift_down(edit keys, edit indexes, start, size, node) }
  for last in reverse 1..size {
    swap_entries(edit keys, edit indexes, start, start + last)
    sift_down(edit keys, edit indexes, start, last, 0)
  }
}

// Moves a node down until neither child is larger. The heap is the `size` keys from `start` on.
fn sift_down<K: Item, I: Item>(
  edit keys: [K],
  edit indexes: [I],
  start: Size,
  size: Size,
  node: Size,
) {
  require start + size <= keys.size, are_paired(keys, indexes)

  var parent = node
  while 2 * parent + 1 < size {
    // A large heap misses the cache at every level, so this asks for the nodes four levels down.
    keys.prefetch(start + 16 * parent + 15)
    keys.prefetch(start + 16 * parent + 23)
    keys.prefetch(start + 16 * parent + 30)

    var child = 2 * parent + 1
    if child + 1 < size { child += Int(keys[start + child] < keys[start + child + 1]) }
    if not keys[start + parent] < keys[start + child] { return }
    swap_entries(edit keys, edit indexes, start + parent, start + child)
    parent = child
  }
}
