// The types that can be sorted, and how a key moves together with its index.
//
// Every function in core/ takes a list of keys and a list of indexes. A sort of bare keys passes an
// empty list of NoIndex, and the code for indexes is then compiled away.

// Something that fits in one lane of a vector.
pub trait Item: Number {
  const bytes: Int

  // Returns whichever of `a` and `b` wasn't chosen as the `smaller`. If they tie, that's `b`.
  larger(a: Self, b: Self, smaller: Self) -> Self uses nothing {
    if b < a { a } else { b }
  }
}

u8 is Item { bytes = 1 }
i8 is Item { bytes = 1 }
u16 is Item { bytes = 2 }
i16 is Item { bytes = 2 }
u32 is Item { bytes = 4 }
i32 is Item { bytes = 4 }
F32 is Item { bytes = 4 }
F64 is Item { bytes = 8 }
i128 is Item { bytes = 16 }

// On x86-64, the maximum of 64-bit integers costs more than two exclusive ors.
u64 is Item {
  bytes = 8
  fn larger(a: u64, b: u64, smaller: u64) -> u64 { a ^ b ^ smaller }
}

Int is Item {
  bytes = 8
  fn larger(a: Int, b: Int, smaller: Int) -> Int { a ^ b ^ smaller }
}

pub type NoIndex = distinct u8

pub NoIndex is Item { bytes = 0 }

// A sorting network carries an index in a lane as wide as its key's, so that one mask fits both.
pub trait IndexItem: Item {
  widened(self) -> Int uses nothing
  narrowed(wide: Int) -> Self uses nothing
}

u32 is IndexItem {
  fn widened(self) -> Int { self }
  fn narrowed(wide: Int) -> u32 { u32.wrap(wide) }
}

i32 is IndexItem {
  fn widened(self) -> Int { self }
  fn narrowed(wide: Int) -> i32 { i32.wrap(wide) }
}

u64 is IndexItem {
  fn widened(self) -> Int { Int.wrap(self) }
  fn narrowed(wide: Int) -> u64 { u64.wrap(wide) }
}

Int is IndexItem {
  fn widened(self) -> Int { self }
  fn narrowed(wide: Int) -> Int { wide }
}

pub NoIndex is IndexItem {
  fn widened(self) -> Int { 0 }
  fn narrowed(_wide: Int) -> NoIndex { 0 }
}

pub fn no_indexes() -> [NoIndex; 0] { [] }

pub inline fn is_attached<I: Item>() -> Bool { I.bytes > 0 }

// Whether each key has an index, in a sort that has any.
pub inline fn are_paired<K, I: Item>(keys: [K], indexes: [I]) -> Bool {
  not is_attached<I>() or indexes.size == keys.size
}

pub inline fn swap_entries<K, I: Item>(edit keys: [K], edit indexes: [I], a: Int, b: Int) {
  keys.swap(a, b)
  if is_attached<I>() { indexes.swap(a, b) }
}
