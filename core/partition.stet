// Partitions a range in place, with no branch that depends on a key.
//
// A row of keys is tested at once, which gives a mask. The mask picks a shuffle that squeezes the
// row toward both of its ends: keys that go left to the first lanes, and the others to the last.
// The whole row is then stored at both ends of the range, and each end advances past only its own
// keys. The rest of each store lands in free room, and is overwritten later.
//
//     start    gap.left    unread_start              gap.right    end
//       |  done   |  free room  |  unread  |  free room  |  done   |
//
// The room comes from setting aside a block of rows from each end before anything is stored.

import ./items { Item, are_paired, is_attached, swap_entries }
import ./rows { Row, load_row, load_rows }

// How many rows are read from one end before the end is chosen again. The choice has to wait for
// the counts of the block before, so a smaller block leaves the processor idle.
const block_rows = 8

// The processor's own prefetcher falls behind when the reads alternate between two ends.
const prefetch_rows = 48

// Moves the keys of `start..end` that pass `goes_left` in front of the others, and returns the
// position where the others begin.
pub simd fn partition<K: Item, I: Item, lanes>(
  edit keys: [K],
  edit indexes: [I],
  start: Size,
  end: Size,
  goes_left: pure fn(K) -> Bool,
) -> Size {
  require start <= end <= keys.size, are_paired(keys, indexes)

  block_size = block_rows * lanes
  if end - start < 2 * block_size or K.bytes > 8 {
    return partition_singly(edit keys, edit indexes, start, end, goes_left)
  }

  first = load_rows<K, I, lanes, block_rows>(keys, indexes, start)
  last = load_rows<K, I, lanes, block_rows>(keys, indexes, end - block_size)
  var gap = Gap { left: start, right: end }, unread_start: Int = start + block_size

  // The keys that don't make a whole block go first, while both ends have room for all of them.
  odd_keys = (end - start) % lanes
  odd_row = load_row<K, I, lanes>(keys, indexes, unread_start)
  gap.squeeze_row(edit keys, edit indexes, odd_row, odd_keys, goes_left)
  unread_start += odd_keys
  for _ in 0..(end - start) / lanes % block_rows {
    row = load_row<K, I, lanes>(keys, indexes, unread_start)
    gap.squeeze_row(edit keys, edit indexes, row, lanes, goes_left)
    unread_start += lanes
  }

  for later_blocks in reverse 0..(end - start) / block_size - 2 {
    // The free room adds up to two blocks, so reading from the end that has less leaves at least
    // a block at each.
    from_left = unread_start - gap.left < block_size
    at = if from_left { unread_start } else { unread_start + later_blocks * block_size }
    ahead = if from_left { at + prefetch_rows * lanes } else { at - prefetch_rows * lanes }
    unread_start += Int(from_left) * block_size
    for row in 0..block_rows {
      keys.prefetch(ahead + row * lanes)
      if is_attached<I>() { indexes.prefetch(ahead + row * lanes) }
    }

    block = load_rows<K, I, lanes, block_rows>(keys, indexes, at)
    gap.squeeze_block(edit keys, edit indexes, block, goes_left)
  }

  // The gap is now a whole number of rows, so a row's two stores are either apart or the same.
  gap.squeeze_block(edit keys, edit indexes, first, goes_left)
  gap.squeeze_block(edit keys, edit indexes, last, goes_left)
  gap.left
}

// The part of a range that lies between its two finished ends.
type Gap { left: Int, right: Int }

inline fn Gap.squeeze_block<K: Item, I: Item, lanes>(
  edit self,
  edit keys: [K],
  edit indexes: [I],
  block: [Row<K, I, lanes>; block_rows],
  goes_left: pure fn(K) -> Bool,
) {
  require 0 <= @left <= @right <= keys.size, @right - @left >= block_rows * lanes

  for row in 0..block_rows {
    // This spares each store its own bounds check.
    invariant 0 <= @left and @right <= keys.size and @right - @left >= (block_rows - row) * lanes

    @squeeze_row(edit keys, edit indexes, block[row], lanes, goes_left)
  }
}

// Adds the first `count` keys of a row to the ends where they belong. Both need a row of free room.
inline fn Gap.squeeze_row<K: Item, I: Item, lanes>(
  edit self,
  edit keys: [K],
  edit indexes: [I],
  row: Row<K, I, lanes>,
  count: Int,
  goes_left: pure fn(K) -> Bool,
) {
  var mask: u64 = 0
  for lane in 0..lanes {
    mask |= if goes_left(row.keys[lane]) { u64(1) << lane } else { 0 }
  }

  if count < lanes { mask &= (u64(1) << count) - 1 }

  squeezed = row.shuffled(squeeze_order<lanes>(mask))
  squeezed.store(edit keys, edit indexes, @left)
  squeezed.store(edit keys, edit indexes, @right - lanes)

  // The conversions tell the prover how large the count can be.
  went_left = if lanes == 8 { u8(mask).count_ones() } else { u16(mask).count_ones() }
  @left += went_left
  @right = @right - count + went_left
}

// Lists the lanes whose bits are set from the front, and the others from the back. So the unused
// lanes of a row that isn't full end up in the middle, where neither end keeps them.
inline fn squeeze_order<lanes>(mask: u64) -> [u8; lanes] {
  require lanes == 8 or lanes == 16

  var order = [u8(0); lanes]
  low = u8(mask & 255)
  if lanes == 8 {
    for lane in 0..lanes { order[lane] = orders_of_8[low][lane] }
  } else {
    // One table for 16 lanes would take a megabyte. Instead the first eight lanes go to the two
    // ends, and the order of the last eight is slid into the hole between them.
    at = Int(mask >> 8) * 16 + 8 - low.count_ones()
    for lane in 0..lanes {
      order[lane] = outer_orders[low][lane] | inner_orders[at + lane]
    }
  }

  order
}

const orders_of_8 = make_orders<8>()
const outer_orders = make_orders<16>()
const inner_orders = make_inner_orders()

// For each mask, puts the first eight lanes at the ends of a row, with zeros between.
fn make_orders<lanes>() -> [[u8; lanes]; 256] {
  var orders = [[u8(0); lanes]; 256]
  for mask in 0..256 {
    var left = 0, right = lanes
    for lane in 0..8 {
      if (mask >> lane) & 1 == 1 {
        orders[mask][left] = u8(lane)
        left += 1
      } else {
        right -= 1
        orders[mask][right] = u8(lane)
      }
    }
  }

  orders
}

// For each mask, has the order of the last eight lanes, with eight zeros before and after it.
fn make_inner_orders() -> [u8; 256 * 16 + 8] {
  var orders = [u8(0); 256 * 16 + 8]
  for mask in 0..256 {
    for lane in 0..8 { orders[mask * 16 + 8 + lane] = 8 + orders_of_8[mask][lane] }
  }

  orders
}

// Lomuto's partition without its branch, for a range that's too short to set two blocks aside, or
// keys that are too wide for a vector's lanes.
fn partition_singly<K: Item, I: Item>(
  edit keys: [K],
  edit indexes: [I],
  start: Size,
  end: Size,
  goes_left: pure fn(K) -> Bool,
) -> Size {
  require start <= end <= keys.size, are_paired(keys, indexes)

  var left = start
  for at in start..end {
    passes = goes_left(keys[at])
    swap_entries(edit keys, edit indexes, left, at)
    left += Int(passes)
  }

  left
}
