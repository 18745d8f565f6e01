// Partitions a list whose keys nearly all belong on one side. It tests a block of keys at once, and
// swaps only the few that belong on the other, so most of the list is just read.

import ./items { Item, are_paired, read_ahead, scan_size, swap_entries }

// Moves the few keys that are at most `limit` to the front, and returns how many there are.
pub simd fn to_front<K: Item, I: Item>(edit keys: [K], edit indexes: [I], limit: K) -> Size {
  require are_paired(keys, indexes)

  var boundary: Size = 0
  for block in 0..keys.size.ceil_div(scan_size) {
    start = block * scan_size
    read_ahead(keys, start, 1)
    var found = find(keys, start, key => key <= limit)
    for _ in 0..found.count_ones() {
      swap_entries(edit keys, edit indexes, boundary, start + found.trailing_zeros())
      boundary += 1
      found &= found - 1
    }
  }

  boundary
}

// Moves the few keys that aren't at most `limit` to the back, and returns where they start.
pub simd fn to_back<K: Item, I: Item>(edit keys: [K], edit indexes: [I], limit: K) -> Size {
  require are_paired(keys, indexes)

  var boundary = keys.size
  for block in reverse 0..keys.size.ceil_div(scan_size) {
    start = block * scan_size
    read_ahead(keys, start, -1)
    var found = find(keys, start, key => not key <= limit)
    for _ in 0..found.count_ones() {
      lane = found.bit_width() - 1
      boundary -= 1
      swap_entries(edit keys, edit indexes, boundary, start + lane)
      found ^= u64(1) << lane
    }
  }

  boundary
}

// Has a bit for each key of the block at `start` that passes the test. The last block may be short.
inline fn find<K: Item>(keys: [K], start: Size, passes: pure fn(K) -> Bool) -> u64 {
  var found: u64 = 0
  if start + scan_size <= keys.size {
    for lane in 0..scan_size {
      found |= if passes(keys[start + lane]) { u64(1) << lane } else { 0 }
    }
  } else {
    for lane, key in keys[start..] { found |= u64(passes(key)) << lane }
  }

  found
}
