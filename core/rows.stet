// A row is a small array that the compiler keeps in a vector register, and a lane is one of its
// items. Each loop over lanes becomes about one instruction, once it's inlined into a `simd fn`.

import ./items { Item, is_attached }

pub data Row<K: Item, I: Item, lanes> { keys: [K; lanes], indexes: [I; lanes] }

pub inline fn load_row<K: Item, I: Item, lanes>(
  keys: [K],
  indexes: [I],
  at: Int,
) -> Row<K, I, lanes> {
  require 0 <= at <= keys.size - lanes

  var row = Row<K, I, lanes> { keys: [0; lanes], indexes: [0; lanes] }
  for lane in 0..lanes { row.keys[lane] = keys[at + lane] }
  if is_attached<I>() {
    for lane in 0..lanes { row.indexes[lane] = indexes[at + lane] }
  }

  row
}

pub inline fn load_rows<K: Item, I: Item, lanes, count>(
  keys: [K],
  indexes: [I],
  at: Int,
) -> [Row<K, I, lanes>; count] {
  require 0 <= at <= keys.size - count * lanes

  var rows = [load_row<K, I, lanes>(keys, indexes, at); count]
  for row in 1..count {
    rows[row] = load_row<K, I, lanes>(keys, indexes, at + row * lanes)
  }

  rows
}

pub inline fn Row.store(self, edit keys: [K], edit indexes: [I], at: Int) {
  require 0 <= at <= keys.size - lanes

  for lane in 0..lanes { keys[at + lane] = @keys[lane] }
  if is_attached<I>() {
    for lane in 0..lanes { indexes[at + lane] = @indexes[lane] }
  }
}

// Each lane of the result comes from the lane that `order` names.
pub inline fn Row.shuffled(self, order: [u8; lanes]) -> Row<K, I, lanes> {
  indexes = if is_attached<I>() { shuffle_lanes(@indexes, order) } else { @indexes }
  Row { keys: shuffle_lanes(@keys, order), indexes }
}

// This takes a bare array because the compiler only makes a version for AVX-512 when it sees a loop
// over one. With the loop over a field, partitioning 64-bit keys took three times as long.
inline fn shuffle_lanes<T: Item, lanes>(items: [T; lanes], order: [u8; lanes]) -> [T; lanes] {
  var moved = items
  for lane in 0..lanes { moved[lane] = items[Int(order[lane]) & (lanes - 1)] }
  moved
}
