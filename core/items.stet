// The types that can be sorted, and how a key moves together with its index.
//
// A function that moves entries takes a list of keys and a list of indexes. A sort of bare keys
// passes an empty list of NoIndex, and the code for indexes is then compiled away.

// Something that fits in one lane of a vector.
pub trait Item: Number {
  const bytes: Int

  // Whether the type has NaNs, infinities and two zeros.
  const is_float: Bool = false

  // Numbers the type's values in rising order, with -0.0 just before 0.0, and a NaN after them all.
  // An i128 gives only the low 64 bits of its number, and so can't be made again from them.
  ordinal(self) -> u64 uses nothing
  from_ordinal(ordinal: u64) -> Self uses nothing

  // The bits of an i128's number that its ordinal leaves out.
  upper_ordinal(self) -> u64 uses nothing { 0 }

  // The largest value that's less than this one.
  previous(self) -> Self? uses nothing {
    // From 0.0, one step only reaches -0.0.
    for steps in 1..=2 {
      before = Self.from_ordinal(try @ordinal().checked_sub(u64(steps)))
      if before < self { return before }
    }

    none
  }

  // Turns the order of the type's values around, and is its own inverse. A NaN stays a NaN. It
  // flips an integer's bits, since the least integer and the unsigned ones can't be negated.
  mirrored(self) -> Self uses nothing { Self.from_ordinal(~@ordinal()) }

  // Positive infinity, if the type has it.
  infinite() -> Self? uses nothing { none }

  // Like the ordinal, but in no order, and so cheaper to get.
  word(self) -> u64 uses nothing { @ordinal() }
  from_word(word: u64) -> Self uses nothing { Self.from_ordinal(word) }
}

const top_bit: u64 = 1 << 63

u8 is Item {
  bytes = 1
  fn ordinal(self) -> u64 { self }
  fn from_ordinal(ordinal: u64) -> u8 { u8.wrap(ordinal) }
}

i8 is Item {
  bytes = 1
  fn ordinal(self) -> u64 { u64(u8.wrap(self) ^ (1 << 7)) }
  fn from_ordinal(ordinal: u64) -> i8 { i8.wrap(u8.wrap(ordinal) ^ (1 << 7)) }
}

u16 is Item {
  bytes = 2
  fn ordinal(self) -> u64 { self }
  fn from_ordinal(ordinal: u64) -> u16 { u16.wrap(ordinal) }
}

i16 is Item {
  bytes = 2
  fn ordinal(self) -> u64 { u64(u16.wrap(self) ^ (1 << 15)) }
  fn from_ordinal(ordinal: u64) -> i16 { i16.wrap(u16.wrap(ordinal) ^ (1 << 15)) }
}

u32 is Item {
  bytes = 4
  fn ordinal(self) -> u64 { self }
  fn from_ordinal(ordinal: u64) -> u32 { u32.wrap(ordinal) }
}

i32 is Item {
  bytes = 4
  fn ordinal(self) -> u64 { u64(u32.wrap(self) ^ (1 << 31)) }
  fn from_ordinal(ordinal: u64) -> i32 { i32.wrap(u32.wrap(ordinal) ^ (1 << 31)) }
}

u64 is Item {
  bytes = 8
  fn ordinal(self) -> u64 { self }
  fn from_ordinal(ordinal: u64) -> u64 { ordinal }
}

Int is Item {
  bytes = 8
  fn ordinal(self) -> u64 { u64.wrap(self) ^ top_bit }
  fn from_ordinal(ordinal: u64) -> Int { Int.wrap(ordinal ^ top_bit) }
  fn word(self) -> u64 { u64.wrap(self) }
  fn from_word(word: u64) -> Int { Int.wrap(word) }
}

i128 is Item {
  bytes = 16
  fn ordinal(self) -> u64 { u64.wrap(self) }
  fn from_ordinal(ordinal: u64) -> i128 { ordinal }
  fn upper_ordinal(self) -> u64 { u64.wrap(self >> 64) ^ top_bit }
  fn previous(self) -> i128? { @checked_sub(1) }
  fn mirrored(self) -> i128 { ~self }
}

F32 is Item {
  bytes = 4
  is_float = true
  fn ordinal(self) -> u64 { @ordered_bits() }
  fn from_ordinal(ordinal: u64) -> F32 { F32.from_ordered_bits(u32.wrap(ordinal)) }
  fn word(self) -> u64 { @bits() }
  fn from_word(word: u64) -> F32 { F32.from_bits(u32.wrap(word)) }
  fn mirrored(self) -> F32 { -self }
  fn infinite() -> F32? { F32.infinity() }
}

F64 is Item {
  bytes = 8
  is_float = true
  fn ordinal(self) -> u64 { @ordered_bits() }
  fn from_ordinal(ordinal: u64) -> F64 { F64.from_ordered_bits(ordinal) }
  fn word(self) -> u64 { @bits() }
  fn from_word(word: u64) -> F64 { F64.from_bits(word) }
  fn mirrored(self) -> F64 { -self }
  fn infinite() -> F64? { F64.infinity() }
}

pub type NoIndex = distinct u8

pub NoIndex is Item {
  bytes = 0
  fn ordinal(self) -> u64 { 0 }
  fn from_ordinal(_ordinal: u64) -> NoIndex { 0 }
}

// Something that can be attached to a key.
pub trait IndexItem: Item {}

u32 is IndexItem
i32 is IndexItem
u64 is IndexItem
Int is IndexItem

pub fn no_indexes() -> [NoIndex; 0] { [] }

pub inline fn is_attached<I: Item>() -> Bool { I.bytes > 0 }

// Whether each key has an index, in a sort that has any, and otherwise none has.
pub inline fn are_paired<K, I: Item>(keys: [K], indexes: [I]) -> Bool {
  indexes.size == index_count<I>(keys.size)
}

pub inline fn swap_entries<K, I: Item>(edit keys: [K], edit indexes: [I], a: Int, b: Int) {
  require 0 <= a < keys.size, 0 <= b < keys.size, are_paired(keys, indexes)

  keys.swap(a, b)
  if is_attached<I>() { indexes.swap(a, b) }
}

// Copies `count` keys and their indexes, from position `from` of one pair of lists to position `to`
// of another.
pub inline fn copy_entries<K: Item, I: Item>(
  keys: [K],
  indexes: [I],
  from: Int,
  edit to_keys: [K],
  edit to_indexes: [I],
  to: Int,
  count: Int,
) {
  require 0 <= count, 0 <= from <= keys.size - count, 0 <= to <= to_keys.size - count
  require not is_attached<I>() or (from + count <= indexes.size and to + count <= to_indexes.size)

  to_keys[to..to + count].copy_from(keys[from..from + count])
  if is_attached<I>() {
    to_indexes[to..to + count].copy_from(indexes[from..from + count])
  }
}

// How many indexes belong to `key_count` keys.
pub inline fn index_count<I: Item>(key_count: Int) -> Int {
  if is_attached<I>() { key_count } else { 0 }
}

// The indexes that belong to `keys[start..end]`.
pub fn beside<I: Item>(indexes: [I], start: Int, end: Int) -> edit [I] {
  require 0 <= start <= end, index_count<I>(end) <= indexes.size

  indexes[index_count<I>(start)..index_count<I>(end)]
}
