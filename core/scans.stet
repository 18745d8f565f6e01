// Questions about a list that one pass of reads can answer.

import ./cache { prefetch, read_ahead, scan_size }
import ./directions { Direction }
import ./items { Item }
import ./promises { has_no_nan, is_ascending, is_descending }

// How many keys at the front are in order, each at most the next. A NaN is never in order.
pub simd fn rising_size<K: Item>(keys: [K]) -> Size {
  claim result <= keys.size
  claim is_ascending(keys[..result]) and has_no_nan(keys[..result])
  claim result == keys.size or not keys[max(0, result - 1)] <= keys[result]

  if keys.is_empty() or is_nan(keys[0]) { return 0 }
  1 + pairs_before(keys, (key, next) => not key <= next)
}

// Likewise, with each at least the next.
simd fn falling_size<K: Item>(keys: [K]) -> Size {
  claim result <= keys.size
  claim is_descending(keys[..result]) and has_no_nan(keys[..result])
  claim result == keys.size or not keys[max(0, result - 1)] >= keys[result]

  if keys.is_empty() or is_nan(keys[0]) { return 0 }
  1 + pairs_before(keys, (key, next) => not key >= next)
}

// How many keys at the front go in `direction`.
pub fn run_size<K: Item>(keys: [K], direction: Direction) -> Size {
  claim result <= keys.size

  if direction is :ascending { rising_size(keys) } else { falling_size(keys) }
}

pub fn is_run<K: Item>(keys: [K], direction: Direction) -> Bool {
  claim result
    == (has_no_nan(keys)
      and if direction is :ascending { is_ascending(keys) } else { is_descending(keys) })

  run_size(keys, direction) == keys.size
}

pub simd fn has_nan<K: Item>(keys: [K]) -> Bool { K.is_float and keys.any(is_nan) }

pub inline fn is_nan<K: Item>(key: K) -> Bool { key != key }

// The two zeros tie, and so do all NaNs.
pub inline fn is_tie<K: Item>(a: K, b: K) -> Bool { a == b or (is_nan(a) and is_nan(b)) }

// How many keys at the front don't tie with the next.
pub inline fn untied_size<K: Item>(keys: [K]) -> Size {
  require not keys.is_empty()
  claim result <= keys.size

  before = few_pairs_before(keys, (key, next) => is_tie(key, next))
  if before == keys.size - 1 { keys.size } else { before }
}

// How many keys at the front tie with each other.
pub inline fn tied_size<K: Item>(keys: [K]) -> Size {
  require not keys.is_empty()
  claim 0 < result <= keys.size

  1 + few_pairs_before(keys, (key, next) => not is_tie(key, next))
}

// Whether some keys that all tie hold both -0.0 and 0.0.
pub inline fn has_both_zeros<K: Item>(keys: [K]) -> Bool {
  K.is_float and not keys.is_empty() and keys[0] == 0 and has_other_word(keys, keys[0].word())
}

simd fn has_other_word<K: Item>(keys: [K], word: u64) -> Bool {
  keys.any(key => key.word() != word)
}

// The least and the greatest of some keys that hold no NaN.
pub simd fn bounds<K: Item>(keys: [K]) -> (K, K) {
  require keys.size >= 16

  var lows = [keys[0]; 16], highs = [keys[0]; 16]
  for row in 0..keys.size.ceil_div(16) {
    start = min(row * 16, keys.size - 16)
    prefetch<K, 16>(keys, start + 512)
    for lane in 0..16 {
      lows[lane] = lesser(lows[lane], keys[start + lane])
      highs[lane] = greater(highs[lane], keys[start + lane])
    }
  }

  var low = keys[0], high = keys[0]
  for lane in 0..16 {
    low = lesser(low, lows[lane])
    high = greater(high, highs[lane])
  }

  (low, high)
}

// `min` and `max` are slower on floats, since they look for NaNs.
inline fn lesser<K: Item>(a: K, b: K) -> K {
  if a < b { a } else { b }
}

inline fn greater<K: Item>(a: K, b: K) -> K {
  if a > b { a } else { b }
}

// About this many pairs can be tested singly in the time that a vector scan takes to start.
const few_pairs = 16

// Like `pairs_before`, for when the answer is often small.
inline fn few_pairs_before<K: Item>(keys: [K], is_found: pure fn(K, K) -> Bool) -> Size {
  require not keys.is_empty()
  claim result < keys.size

  for at in 0..min(few_pairs, keys.size - 1) {
    if is_found(keys[at], keys[at + 1]) { return at }
  }

  many_pairs_before(keys, is_found)
}

simd fn many_pairs_before<K: Item>(keys: [K], is_found: pure fn(K, K) -> Bool) -> Size {
  require not keys.is_empty()
  claim result < keys.size

  // The prover can't read `is_found` if it's passed on as it is.
  pairs_before(keys, (key, next) => is_found(key, next))
}

// Counts the pairs of neighbors before the first that `is_found`, or all of them.
inline fn pairs_before<K: Item>(keys: [K], is_found: pure fn(K, K) -> Bool) -> Size {
  require not keys.is_empty()
  claim result < keys.size and every at in 0..result { not is_found(keys[at], keys[at + 1]) }
  claim result == keys.size - 1 or is_found(keys[result], keys[result + 1])

  count = keys.size - 1
  var start = 0
  while start + scan_size <= count {
    invariant every at in 0..start { not is_found(keys[at], keys[at + 1]) }

    read_ahead(keys, start, 1)
    var found: u64 = 0
    for lane in 0..scan_size {
      invariant every bit in 0..64 {
        has_bit(found, bit) == (bit < lane and is_found(keys[start + bit], keys[start + bit + 1]))
      }

      found |= if is_found(keys[start + lane], keys[start + lane + 1]) { u64(1) << lane } else { 0 }
    }

    if found != 0 { return start + found.trailing_zeros() }
    start += scan_size
  }

  for at in start..count {
    if is_found(keys[at], keys[at + 1]) { return at }
  }

  count
}
