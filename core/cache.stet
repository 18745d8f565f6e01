// Asks the cache for keys and indexes shortly before a pass reaches them.

import ./items { Item }

const cache_line_bytes = 64

// Asks the cache for `count` items from `start` on, which needn't be in the list.
pub inline fn prefetch<T: Item, count>(items: [T], start: Int) {
  require start <= 1 << 60

  for line in 0..count * T.bytes / cache_line_bytes {
    items.prefetch(start + line * cache_line_bytes / T.bytes)
  }
}

// How many keys a pass that only reads looks at in one step.
pub const scan_size = 64

const page_bytes = 4096

// Prefetches for a scan that's at `start`. `sign` is 1 if it goes forward, and -1 if it goes
// backward. The processor's own prefetcher stops at the end of each page.
pub inline fn read_ahead<K: Item>(keys: [K], start: Size, sign: Int) {
  require -1 <= sign <= 1

  prefetch<K, scan_size>(keys, start + sign * (page_bytes / max(1, K.bytes)))
}
