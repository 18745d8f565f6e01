// Partitions a list in place, with no branch that depends on a key.
//
// A row of keys is tested at once, which gives a mask. The mask picks a shuffle that squeezes the
// row toward both of its ends: keys that go left to the first lanes, and the others to the last.
// The whole row is then stored at both ends of the list, and each end advances past only its own
// keys. The rest of each store lands in free room, and is overwritten later.
//
//       0       left      unread_start
//       |  done   |  free room  |  unread  |  free room  |  done   |
//                 |<--------------- gap ---------------->|
//
// The room comes from setting aside a batch of keys from each end before anything is stored.

import ./cache { prefetch }
import ./directions { Direction }
import ./items { Item, are_paired, beside, copy_entries, swap_entries }
import ./rows { Row, lanes, load_rows }

// A block is the rows that are in registers together.
const block_rows = 4
const block_size = block_rows * lanes

// How many keys are read from one end before the end is chosen again. The choice has to wait for
// the counts of the batch before, so a smaller batch leaves the processor idle.
const batch_size = 4 * block_size

// The processor's own prefetcher falls behind when the reads alternate between two ends.
const prefetch_distance = 512

// Moves the keys up to `limit` in front of the others, which include any NaNs, and returns how many
// there are.
pub fn partition<K: Item, I: Item>(
  edit keys: [K],
  edit indexes: [I],
  limit: K,
  direction: Direction,
) -> Size {
  require are_paired(keys, indexes)
  claim result <= keys.size

  // Each direction gets its own copy of the loop.
  match direction {
    :ascending => partition_by(edit keys, edit indexes, key => key <= limit)
    :descending => partition_by(edit keys, edit indexes, key => key >= limit)
  }
}

simd fn partition_by<K: Item, I: Item>(
  edit keys: [K],
  edit indexes: [I],
  goes_left: pure fn(K) -> Bool,
) -> Size {
  require are_paired(keys, indexes)
  claim result <= keys.size

  if K.bytes > 8 {
    return partition_singly(edit keys, edit indexes, 0, 0, goes_left)
  }

  size = keys.size - keys.size % block_size
  batches = max(0, size / batch_size - 2)
  var held = Held<K, I> {}, left = 0, gap = size, unread_start = min(size, batch_size)
  unread_end = unread_start + batches * batch_size
  held.push(keys, indexes, 0, unread_start)
  held.push(keys, indexes, unread_end, size - unread_end)

  for later_batches in reverse 0..batches {
    // The gap has room for exactly the keys that are held or unread.
    invariant gap == held.size + later_batches * batch_size

    // The free room adds up to at least two batches, so the end that isn't read has room for one.
    // This is arithmetic because a branch would be unpredictable.
    from_left = Int(unread_start - left < batch_size)
    sign = 2 * from_left - 1
    var at = unread_start + (1 - from_left) * ((later_batches + 1) * batch_size - block_size)
    unread_start += from_left * batch_size
    for _ in 0..batch_size / block_size {
      block = load_block(keys, indexes, at, sign)
      left += squeeze_into_gap(edit keys, edit indexes, left, gap, block, goes_left)
      gap -= block_size
      at += sign * block_size
    }
  }

  // The gap is a whole number of rows, so a row's two stores are either apart or the same.
  for number in 0..held.size / block_size {
    at = number * block_size
    block = load_rows<K, I, block_rows>(held.keys, held.indexes, at)
    left += squeeze_into_gap(edit keys, edit indexes, left, held.size - at, block, goes_left)
  }

  partition_singly(edit keys, edit indexes, left, size, goes_left)
}

// Partitions each of two lists, and returns how many keys go left in each. On the way it
// moves nearly as many of those as it can to the low list, and of the others to the high one.
pub simd fn partition_pair<K: Item, I: Item>(
  edit low_keys: [K],
  edit low_indexes: [I],
  edit high_keys: [K],
  edit high_indexes: [I],
  goes_left: pure fn(K) -> Bool,
) -> (Size, Size) {
  require are_paired(low_keys, low_indexes), are_paired(high_keys, high_indexes)
  claim result.0 <= low_keys.size and result.1 <= high_keys.size

  // The two are treated as the ends of one list, until either has no batch left to read.
  var left = 0, right: Int = high_keys.size
  if min(low_keys.size, high_keys.size) >= batch_size and K.bytes <= 8 {
    var held = Held<K, I> {}, unread_start = batch_size, unread_end = right - batch_size
    held.push(low_keys, low_indexes, 0, batch_size)
    held.push(high_keys, high_indexes, unread_end, batch_size)
    while unread_start + batch_size <= low_keys.size and unread_end >= batch_size {
      invariant 0 <= left <= unread_start <= low_keys.size
      invariant 0 <= unread_end <= right <= high_keys.size
      invariant (unread_start - left) + (right - unread_end) == 2 * batch_size
      decreases low_keys.size - unread_start + unread_end

      from_low = unread_start - left < batch_size
      for step in 0..batch_size / block_size {
        invariant (unread_start - left) + (right - unread_end) == 2 * batch_size - step * block_size

        block = if from_low {
          load_block(low_keys, low_indexes, unread_start + step * block_size, 1)
        } else {
          load_block(high_keys, high_indexes, unread_end - (step + 1) * block_size, -1)
        }

        went_left = squeeze_apart(
          edit low_keys[left..left + block_size],
          edit beside(edit low_indexes, left, left + block_size),
          edit high_keys[right - block_size..right],
          edit beside(edit high_indexes, right - block_size, right),
          block,
          goes_left,
        )

        left += went_left
        right -= block_size - went_left
      }

      if from_low { unread_start += batch_size } else { unread_end -= batch_size }
    }

    held.pop(edit low_keys, edit low_indexes, left, unread_start - left)
    held.pop(edit high_keys, edit high_indexes, unread_end, right - unread_end)
  }

  size = low_keys.size
  (
    left
      + partition_by(edit low_keys[left..], edit beside(edit low_indexes, left, size), goes_left),
    partition_by(edit high_keys[..right], edit beside(edit high_indexes, 0, right), goes_left),
  )
}

// Entries that are set aside to make room.
type Held<K: Item, I: Item> {
  keys: [K; 3 * batch_size] = [0; 3 * batch_size],
  indexes: [I; 3 * batch_size] = [0; 3 * batch_size],
  size: Size = 0,
}

inline fn Held.push(edit self, keys: [K], indexes: [I], from: Int, count: Int) {
  copy_entries(keys, indexes, from, edit @keys, edit @indexes, @size, count)
  @size += count
}

inline fn Held.pop(edit self, edit keys: [K], edit indexes: [I], to: Int, count: Int) {
  @size -= count
  copy_entries(@keys, @indexes, @size, edit keys, edit indexes, to, count)
}

type Block<K: Item, I: Item> = [Row<K, I>; block_rows]

// Also asks for the block that the reads will soon reach. `sign` is 1 if they go forward, and -1 if
// they go backward.
inline fn load_block<K: Item, I: Item>(keys: [K], indexes: [I], at: Int, sign: Int) -> Block<K, I> {
  require 0 <= at <= keys.size - block_size

  ahead = at + sign * prefetch_distance
  prefetch<K, block_size>(keys, ahead)
  prefetch<I, block_size>(indexes, ahead)
  load_rows<K, I, block_rows>(keys, indexes, at)
}

// Adds a block's keys to the two ends of the gap, and returns how many went left.
inline fn squeeze_into_gap<K: Item, I: Item>(
  edit keys: [K],
  edit indexes: [I],
  left: Int,
  gap: Int,
  block: Block<K, I>,
  goes_left: pure fn(K) -> Bool,
) -> Int {
  require block_size <= gap <= keys.size, 0 <= left <= keys.size - gap

  var went_left = 0
  for row in 0..block_rows {
    // This spares each store its own bounds check.
    invariant 0 <= went_left <= row * lanes

    mask = block[row].mask(goes_left)
    squeezed = block[row].squeezed(mask)
    squeezed.store(edit keys, edit indexes, left + went_left)
    squeezed.store(edit keys, edit indexes, left + gap - (row + 1) * lanes + went_left)
    went_left += mask.count_ones()
  }

  went_left
}

// Squeezes a block's keys to the front of one block of room and the back of another, and returns
// how many went to the first.
inline fn squeeze_apart<K: Item, I: Item>(
  edit low_keys: [K],
  edit low_indexes: [I],
  edit high_keys: [K],
  edit high_indexes: [I],
  block: Block<K, I>,
  goes_left: pure fn(K) -> Bool,
) -> Int {
  var went_left = 0
  for row in 0..block_rows {
    // So each store stays inside its block of room.
    invariant 0 <= went_left <= row * lanes

    mask = block[row].mask(goes_left)
    squeezed = block[row].squeezed(mask)
    squeezed.store(edit low_keys, edit low_indexes, went_left)
    squeezed.store(edit high_keys, edit high_indexes, block_size - (row + 1) * lanes + went_left)
    went_left += mask.count_ones()
  }

  went_left
}

// Lomuto's partition without its branch, for the keys that don't fill a block, or are too wide for
// a vector's lanes. Those before `start` are already partitioned at `boundary`.
pub inline fn partition_singly<K: Item, I: Item>(
  edit keys: [K],
  edit indexes: [I],
  boundary: Size,
  start: Size,
  goes_left: pure fn(K) -> Bool,
) -> Size {
  require boundary <= start <= keys.size, are_paired(keys, indexes)

  var left = boundary
  for at in start..keys.size {
    is_left = goes_left(keys[at])
    swap_entries(edit keys, edit indexes, left, at)
    left += Int(is_left)
  }

  left
}
