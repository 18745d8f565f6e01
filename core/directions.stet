// The two directions that keys can be sorted in. NaNs go last in both.

import ./cache { read_ahead, scan_size }
import ./items { Item }

pub type Direction = ascending | descending

pub inline fn Direction.opposite(self) -> Direction {
  if self is :ascending { :descending } else { :ascending }
}

// Whether `a` has to come before `b`. It's false if either is a NaN.
pub inline fn Direction.is_before<K: Item>(self, a: K, b: K) -> Bool {
  if self is :ascending { a < b } else { a > b }
}

// Whether `a` comes before `b` or ties with it. It's false if either is a NaN.
pub inline fn Direction.is_up_to<K: Item>(self, a: K, b: K) -> Bool {
  if self is :ascending { a <= b } else { a >= b }
}

// Keys that go in this direction ascend once they're oriented. Orienting again gives them back.
pub inline fn Direction.oriented<K: Item>(self, key: K) -> K {
  if self is :ascending { key } else { key.mirrored() }
}

// The nearest value that comes before `key`.
pub fn Direction.previous<K: Item>(self, key: K) -> K? { @oriented(try @oriented(key).previous()) }

// The infinity that only NaNs come after, if the type has one.
pub fn Direction.last_infinity<K: Item>(self) -> K? { @oriented(try K.infinite()) }

// Sorts in this direction with a `sort` that only ascends. Descending takes two more passes, so
// it's for keys that fit in the cache.
pub inline fn Direction.sort_oriented<K: Item>(self, edit keys: [K], sort: fn(edit [K])) {
  if self is :descending { mirror(edit keys) }
  sort(edit keys)
  if self is :descending { mirror(edit keys) }
}

simd fn mirror<K: Item>(edit keys: [K]) {
  claim every at in 0..keys.size { identical(keys[at], (old keys)[at].mirrored()) }

  blocks = keys.size / scan_size
  for block in 0..blocks {
    invariant is_mirrored_before(block * scan_size, keys, old keys)

    start = block * scan_size
    read_ahead(keys, start, 1)
    for lane in 0..scan_size { keys[start + lane] = keys[start + lane].mirrored() }
  }

  for at in blocks * scan_size..keys.size { keys[at] = keys[at].mirrored() }
}

spec fn is_mirrored_before<K: Item>(end: Int, keys: [K], original: [K]) -> Bool {
  keys.size == original.size and every at in 0..keys.size {
    identical(keys[at], if at < end { original[at].mirrored() } else { original[at] })
  }
}
