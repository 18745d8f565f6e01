// The types that can be sorted, and how a key moves together with its index.
//
// Every function in core/ takes a list of keys and a list of indexes. A sort of bare keys passes an
// empty list of NoIndex, and the code for indexes is then compiled away.

// Something that fits in one lane of a vector.
pub trait Item: Number { const bytes: Int }

u8 is Item { bytes = 1 }
i8 is Item { bytes = 1 }
u16 is Item { bytes = 2 }
i16 is Item { bytes = 2 }
u32 is Item { bytes = 4 }
i32 is Item { bytes = 4 }
F32 is Item { bytes = 4 }
u64 is Item { bytes = 8 }
Int is Item { bytes = 8 }
F64 is Item { bytes = 8 }
i128 is Item { bytes = 16 }

pub type NoIndex = distinct u8

pub NoIndex is Item { bytes = 0 }

pub fn no_indexes() -> [NoIndex; 0] { [] }

pub inline fn is_attached<I: Item>() -> Bool { I.bytes > 0 }

// Whether each key has an index, in a sort that has any.
pub inline fn are_paired<K, I: Item>(keys: [K], indexes: [I]) -> Bool {
  not is_attached<I>() or indexes.size == keys.size
}

pub inline fn swap_entries<K, I: Item>(edit keys: [K], edit indexes: [I], a: Int, b: Int) {
  keys.swap(a, b)
  if is_attached<I>() { indexes.swap(a, b) }
}
