// Merges a short run into a much longer one. The short run is set aside, and the long one slides
// into its room, a row at a time, leaving a place for each of its keys.

import ./directions { Direction }
import ./items { Item, are_paired, copy_entries, is_attached }
import ./rows { lanes, load_rows }
import ./small { Scratch }

const prefetch_distance = 512

// Merges the sorted runs that meet at `middle`, of which the shorter has to fit in the scratch.
pub simd fn merge<K: Item, I: Item, capacity>(
  edit keys: [K],
  edit indexes: [I],
  middle: Size,
  direction: Direction,
  edit scratch: Scratch<K, I, capacity>,
) {
  require middle <= keys.size, are_paired(keys, indexes)
  require min(middle, keys.size - middle) <= capacity

  if middle < keys.size - middle {
    copy_entries(keys, indexes, 0, edit scratch.keys, edit scratch.indexes, 0, middle)
    slide_down(edit keys, edit indexes, scratch, middle, direction)
  } else {
    count = keys.size - middle
    copy_entries(keys, indexes, middle, edit scratch.keys, edit scratch.indexes, 0, count)
    slide_up(edit keys, edit indexes, scratch, count, direction)
  }
}

// The first `count` entries have been copied to `held`.
inline fn slide_down<K: Item, I: Item, capacity>(
  edit keys: [K],
  edit indexes: [I],
  held: Scratch<K, I, capacity>,
  count: Size,
  direction: Direction,
) {
  var start = count
  for next in 0..count {
    key = held.keys[next]
    room = count - next
    while start + lanes <= keys.size and direction.is_before(keys[start + lanes - 1], key) {
      move_row(edit keys, edit indexes, start, start - room, start + prefetch_distance)
      start += lanes
    }

    while start < keys.size and direction.is_before(keys[start], key) {
      move_entry(edit keys, edit indexes, start, start - room)
      start += 1
    }

    keys[start - room] = key
    if is_attached<I>() { indexes[start - room] = held.indexes[next] }
  }
}

// The last `count` entries have been copied to `held`.
inline fn slide_up<K: Item, I: Item, capacity>(
  edit keys: [K],
  edit indexes: [I],
  held: Scratch<K, I, capacity>,
  count: Size,
  direction: Direction,
) {
  var end = keys.size - count
  for next in reverse 0..count {
    key = held.keys[next]
    room = next + 1
    while end >= lanes and direction.is_before(key, keys[end - lanes]) {
      end -= lanes
      move_row(edit keys, edit indexes, end, end + room, end - prefetch_distance)
    }

    while end > 0 and direction.is_before(key, keys[end - 1]) {
      end -= 1
      move_entry(edit keys, edit indexes, end, end + room)
    }

    keys[end + next] = key
    if is_attached<I>() { indexes[end + next] = held.indexes[next] }
  }
}

inline fn move_row<K: Item, I: Item>(
  edit keys: [K],
  edit indexes: [I],
  from: Int,
  to: Int,
  ahead: Int,
) {
  keys.prefetch(ahead)
  if is_attached<I>() { indexes.prefetch(ahead) }
  [row] = load_rows<K, I, 1>(keys, indexes, from)
  row.store(edit keys, edit indexes, to)
}

inline fn move_entry<K: Item, I: Item>(edit keys: [K], edit indexes: [I], from: Int, to: Int) {
  keys[to] = keys[from]
  if is_attached<I>() { indexes[to] = indexes[from] }
}
