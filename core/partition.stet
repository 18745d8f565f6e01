// Partitions a list in place, with no branch that depends on a key.
//
// A row of keys is tested at once, which gives a mask. The mask picks a shuffle that squeezes the
// row toward both of its ends: keys that go left to the first lanes, and the others to the last.
// The whole row is then stored at both ends of the list, and each end advances past only its own
// keys. The rest of each store lands in free room, and is overwritten later.
//
//       0       left      unread_start
//       |  done   |  free room  |  unread  |  free room  |  done   |
//                 |<--------------- gap ---------------->|
//
// The room comes from setting aside a batch of keys from each end before anything is stored.

import ./items { Item, are_paired, copy_entries, is_attached, swap_entries }
import ./rows { Row, lanes, load_rows }

// A block is the rows that are in registers together.
const block_rows = 4
const block_size = block_rows * lanes

// How many keys are read from one end before the end is chosen again. The choice has to wait for
// the counts of the batch before, so a smaller batch leaves the processor idle.
const batch_size = 4 * block_size

// The processor's own prefetcher falls behind when the reads alternate between two ends.
const prefetch_distance = 512

// Moves the keys that are at most `limit` in front of the others, which include any NaNs, and
// returns how many there are.
pub simd fn partition<K: Item, I: Item>(edit keys: [K], edit indexes: [I], limit: K) -> Size {
  require are_paired(keys, indexes)

  if K.bytes > 8 {
    return partition_singly(edit keys, edit indexes, 0, 0, limit)
  }

  size = keys.size - keys.size % block_size
  batches = max(0, size / batch_size - 2)
  held = size - batches * batch_size
  var left = 0, gap = size, unread_start = min(held, batch_size)
  var held_keys: [K; 3 * batch_size] = [0; 3 * batch_size]
  var held_indexes: [I; 3 * batch_size] = [0; 3 * batch_size]
  rest = held - unread_start
  copy_entries(keys, indexes, 0, edit held_keys, edit held_indexes, 0, unread_start)
  copy_entries(keys, indexes, size - rest, edit held_keys, edit held_indexes, unread_start, rest)

  for later_batches in reverse 0..batches {
    // The free room adds up to at least two batches, so the end that isn't read has room for one.
    // This is arithmetic because a branch would be unpredictable.
    from_left = Int(unread_start - left < batch_size)
    direction = 2 * from_left - 1
    var at = unread_start + (1 - from_left) * ((later_batches + 1) * batch_size - block_size)
    unread_start += from_left * batch_size
    for _ in 0..batch_size / block_size {
      block = load_block(keys, indexes, at, direction)
      left += squeeze_into_gap(edit keys, edit indexes, left, gap, block, limit)
      gap -= block_size
      at += direction * block_size
    }
  }

  // The gap is a whole number of rows, so a row's two stores are either apart or the same.
  for at in 0..held by block_size {
    block = load_rows<K, I, block_rows>(held_keys, held_indexes, at)
    left += squeeze_into_gap(edit keys, edit indexes, left, held - at, block, limit)
  }

  partition_singly(edit keys, edit indexes, left, size, limit)
}

type Block<K: Item, I: Item> = [Row<K, I>; block_rows]

// Also asks for the block that reading on in `direction`, which is 1 or -1, will soon reach.
inline fn load_block<K: Item, I: Item>(
  keys: [K],
  indexes: [I],
  at: Int,
  direction: Int,
) -> Block<K, I> {
  require 0 <= at <= keys.size - block_size

  ahead = at + direction * prefetch_distance
  items.prefetch<K, block_size>(keys, ahead)
  items.prefetch<I, block_size>(indexes, ahead)
  load_rows<K, I, block_rows>(keys, indexes, at)
}

// Adds a block's keys to the two ends of the gap, and returns how many went left.
inline fn squeeze_into_gap<K: Item, I: Item>(
  edit keys: [K],
  edit indexes: [I],
  left: Int,
  gap: Int,
  block: Block<K, I>,
  limit: K,
) -> Int {
  require block_size <= gap <= keys.size, 0 <= left <= keys.size - gap

  var went_left = 0
  for row in 0..block_rows {
    // This spares each store its own bounds check.
    invariant 0 <= went_left <= row * lanes

    mask = block[row].mask_up_to(limit)
    squeezed = block[row].squeezed(mask)
    squeezed.store(edit keys, edit indexes, left + went_left)
    squeezed.store(edit keys, edit indexes, left + gap - (row + 1) * lanes + went_left)
    went_left += mask.count_ones()
  }

  went_left
}

// Lomuto's partition without its branch, for the keys that don't fill a block, or are too wide for
// a vector's lanes. Those before `start` are already partitioned at `boundary`.
inline fn partition_singly<K: Item, I: Item>(
  edit keys: [K],
  edit indexes: [I],
  boundary: Size,
  start: Size,
  limit: K,
) -> Size {
  require boundary <= start <= keys.size

  var left = boundary
  for at in start..keys.size {
    goes_left = keys[at] <= limit
    swap_entries(edit keys, edit indexes, left, at)
    left += Int(goes_left)
  }

  left
}
