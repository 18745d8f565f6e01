// Questions about a list that one pass of reads can answer.

import ./items { Item }

// A search looks at this many positions before it asks whether to stop.
const block_size = 64

pub simd fn has_nan<K: Item>(keys: [K]) -> Bool { any_below(keys.size, at => is_nan(keys[at])) }

// Whether each key is at most the next. A NaN fails that test on both of its sides.
pub simd fn is_rising<K: Item>(keys: [K]) -> Bool {
  not any_below(keys.size - 1, at => not keys[at] <= keys[at + 1])
}

// Whether each key is at least the next.
pub simd fn is_falling<K: Item>(keys: [K]) -> Bool {
  not any_below(keys.size - 1, at => not keys[at] >= keys[at + 1])
}

pub inline fn is_nan<K: Item>(key: K) -> Bool { key != key }

inline fn any_below(count: Int, is_found: pure fn(Int) -> Bool) -> Bool {
  var start = 0
  while start + block_size <= count {
    var found: u64 = 0
    for lane in 0..block_size {
      found |= if is_found(start + lane) { u64(1) << lane } else { 0 }
    }

    if found != 0 { return true }
    start += block_size
  }

  for at in start..count {
    if is_found(at) { return true }
  }

  false
}
