// A row is a small array that the compiler keeps in vector registers, and a lane is one of its
// items. Each loop over lanes becomes about one instruction, once it's inlined into a `simd fn`.

import ./items { Item, index_count, is_attached }

// A package can't ask which processor it's on, so one width has to suit both AVX2 and AVX-512.
pub const lanes = 8

pub data Row<K: Item, I: Item> { keys: [K; lanes], indexes: [I; lanes] }

pub inline fn load_rows<K: Item, I: Item, count>(
  keys: [K],
  indexes: [I],
  at: Int,
) -> [Row<K, I>; count] {
  require 0 <= at <= keys.size - count * lanes, index_count<I>(keys.size) <= indexes.size

  var rows = [Row<K, I> { keys: [0; lanes], indexes: [0; lanes] }; count]
  for row in 0..count {
    for lane in 0..lanes { rows[row].keys[lane] = keys[at + row * lanes + lane] }
    if is_attached<I>() {
      for lane in 0..lanes { rows[row].indexes[lane] = indexes[at + row * lanes + lane] }
    }
  }

  rows
}

pub inline fn Row.store(self, edit keys: [K], edit indexes: [I], at: Int) {
  require 0 <= at <= keys.size - lanes, index_count<I>(keys.size) <= indexes.size

  for lane in 0..lanes { keys[at + lane] = @keys[lane] }
  if is_attached<I>() {
    for lane in 0..lanes { indexes[at + lane] = @indexes[lane] }
  }
}

// Has a bit for each key that passes the test.
pub inline fn Row.mask(self, passes: pure fn(K) -> Bool) -> u8 {
  var mask: u64 = 0
  for lane in 0..lanes {
    mask |= if passes(@keys[lane]) { u64(1) << lane } else { 0 }
  }

  u8(mask)
}

// Moves the lanes whose bits are set to the front, and the others to the back.
pub inline fn Row.squeezed(self, mask: u8) -> Row<K, I> {
  Row { keys: squeeze(@keys, mask), indexes: squeeze(@indexes, mask) }
}

inline fn squeeze<T: Item>(items: [T; lanes], mask: u8) -> [T; lanes] {
  var moved = items
  if T.bytes == 8 {
    // AVX2 can only shuffle 32-bit lanes. Splitting and joining cost nothing as they're written
    // here, but other spellings take up to four instructions.
    var words = [u64(0); lanes], halves = [u32(0); 2 * lanes]
    for lane in 0..lanes { words[lane] = items[lane].word() }
    for half in 0..2 * lanes {
      halves[half] = u32.wrap(words[half / 2] >> (32 * (half % 2)))
    }

    order = half_orders[mask]
    var shuffled = [u32(0); 2 * lanes], joined = [u64(0); lanes]
    for half in 0..2 * lanes { shuffled[half] = halves[order[half]] }
    for lane in 0..lanes {
      joined[lane] = u64(shuffled[2 * lane]) | (u64(shuffled[2 * lane + 1]) <<% 32)
    }

    for lane in 0..lanes { moved[lane] = T.from_word(joined[lane]) }
  } else if is_attached<T>() {
    order = lane_orders[mask]
    for lane in 0..lanes { moved[lane] = items[order[lane]] }
  }

  moved
}

// Their ranges spare each shuffle a bounds check.
type Lane = u32 where it < lanes
type Half = u8 where it < 2 * lanes

const lane_orders = make_orders<Lane, 1>(place => u32(place))
const half_orders = make_orders<Half, 2>(place => u8(place))

// For each mask, says where each piece of the squeezed row comes from.
fn make_orders<Place: Plain, pieces>(place: fn(Int) -> Place) -> [[Place; pieces * lanes]; 256] {
  var orders = [[place(0); pieces * lanes]; 256]
  for mask in 0..256 {
    var to = 0
    for bit in [1, 0] {
      for from in 0..pieces * lanes {
        if (mask >> (from / pieces)) & 1 == bit {
          orders[mask][to] = place(from)
          to += 1
        }
      }
    }
  }

  orders
}
