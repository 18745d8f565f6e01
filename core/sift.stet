// Partitions a list whose keys nearly all belong on one side. It tests a block of keys at once, and
// swaps only the few that belong on the other, so most of the list is just read.

import ./cache { read_ahead, scan_size }
import ./items { Item, are_paired, swap_entries }

// Moves the few keys that go left to the front, and returns how many there are.
pub simd fn to_front<K: Item, I: Item>(
  edit keys: [K],
  edit indexes: [I],
  goes_left: pure fn(K) -> Bool,
) -> Size {
  require are_paired(keys, indexes)
  claim result <= keys.size

  var boundary: Size = 0
  for block in 0..keys.size.ceil_div(scan_size) {
    invariant boundary <= min(block * scan_size, keys.size)

    start = block * scan_size
    read_ahead(keys, start, 1)
    var found = find(keys, start, goes_left)
    while found != 0 {
      invariant boundary <= start + found.trailing_zeros()
      decreases scan_size - found.trailing_zeros()

      at = start + found.trailing_zeros()
      found = without_first(found)
      swap_entries(edit keys, edit indexes, boundary, at)
      boundary += 1
    }
  }

  boundary
}

// Moves the few keys that don't go left to the back, and returns where they start.
pub simd fn to_back<K: Item, I: Item>(
  edit keys: [K],
  edit indexes: [I],
  goes_left: pure fn(K) -> Bool,
) -> Size {
  require are_paired(keys, indexes)
  claim result <= keys.size

  var boundary = keys.size
  for block in reverse 0..keys.size.ceil_div(scan_size) {
    invariant min(block * scan_size, keys.size) <= boundary <= keys.size

    start = block * scan_size
    read_ahead(keys, start, -1)
    var found = find(keys, start, key => not goes_left(key))
    while found != 0 {
      invariant start + found.bit_width() <= boundary <= keys.size
      decreases found

      at = start + found.bit_width() - 1
      found = without_last(found)
      boundary -= 1
      swap_entries(edit keys, edit indexes, boundary, at)
    }
  }

  boundary
}

fn without_first(mask: u64) -> u64 {
  require mask != 0
  claim mask.trailing_zeros() < result.trailing_zeros()
  claim mask.trailing_zeros() < mask.bit_width()
  claim result.bit_width() <= mask.bit_width()

  mask & (mask - 1)
}

fn without_last(mask: u64) -> u64 {
  require mask != 0
  claim result < mask and result.bit_width() < mask.bit_width()

  mask ^ (u64(1) << (mask.bit_width() - 1))
}

// Has a bit for each key of the block at `start` that passes the test. The last block may be short.
inline fn find<K: Item>(keys: [K], start: Size, passes: pure fn(K) -> Bool) -> u64 {
  require start <= keys.size
  claim result.bit_width() <= keys.size - start

  var found: u64 = 0
  if start + scan_size <= keys.size {
    for lane in 0..scan_size {
      found |= if passes(keys[start + lane]) { u64(1) << lane } else { 0 }
    }
  } else {
    for lane, key in keys[start..] {
      invariant found.bit_width() <= lane

      found |= u64(passes(key)) << lane
    }
  }

  found
}
