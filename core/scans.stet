// Questions about a list that one pass of reads can answer.

import ./items { Item }

// A search looks at this many positions before it asks whether to stop.
const block_size = 32

// How many keys at the front are in order, each at most the next. A NaN is never in order.
pub simd fn rising_size<K: Item>(keys: [K]) -> Size {
  if keys.is_empty() or is_nan(keys[0]) { return 0 }
  1 + first_below(keys.size - 1, at => not keys[at] <= keys[at + 1])
}

pub fn is_rising<K: Item>(keys: [K]) -> Bool { rising_size(keys) == keys.size }

// Whether each key is at least the next. A NaN fails that test on both of its sides.
pub simd fn is_falling<K: Item>(keys: [K]) -> Bool {
  pairs = max(0, keys.size - 1)
  first_below(pairs, at => not keys[at] >= keys[at + 1]) == pairs
}

pub inline fn is_nan<K: Item>(key: K) -> Bool { key != key }

// The least and the greatest of some keys that hold no NaN.
pub simd fn bounds<K: Item>(keys: [K]) -> (K, K) {
  require keys.size >= 16

  var lows = [keys[0]; 16], highs = [keys[0]; 16]
  for row in 0..keys.size.ceil_div(16) {
    start = min(row * 16, keys.size - 16)
    for lane in 0..16 {
      lows[lane] = lesser(lows[lane], keys[start + lane])
      highs[lane] = greater(highs[lane], keys[start + lane])
    }
  }

  var low = keys[0], high = keys[0]
  for lane in 0..16 {
    low = lesser(low, lows[lane])
    high = greater(high, highs[lane])
  }

  (low, high)
}

// `min` and `max` are slower on floats, since they look for NaNs.
inline fn lesser<K: Item>(a: K, b: K) -> K {
  if a < b { a } else { b }
}

inline fn greater<K: Item>(a: K, b: K) -> K {
  if a > b { a } else { b }
}

// Returns `count` if nothing is found.
inline fn first_below(count: Size, is_found: pure fn(Int) -> Bool) -> Size {
  var start = 0
  while start + block_size <= count {
    var found: u32 = 0
    for lane in 0..block_size {
      found |= if is_found(start + lane) { u32(1) << lane } else { 0 }
    }

    if found != 0 { return start + found.trailing_zeros() }
    start += block_size
  }

  for at in start..count {
    if is_found(at) { return at }
  }

  count
}
