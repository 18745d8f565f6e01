// A generic function's claims are proved only for the types that it's called with. So these make
// each call with every type of key, both alone and with every type of index. They also show
// that `check_ranks` never panics for a good list of ranks, which the calls' own claims leave open.

import ./core/items { IndexItem, Item, NoIndex }
import ./core/ranks { are_ranks }
import ./core/small
import ./core/tables
import ./lanesort { Direction, Ties }
import ./one_core

// A list of each type that a key or an index can have.
pub data Columns {
  u8s: List<u8>,
  i8s: List<i8>,
  u16s: List<u16>,
  i16s: List<i16>,
  u32s: List<u32>,
  i32s: List<i32>,
  u64s: List<u64>,
  ints: List<Int>,
  i128s: List<i128>,
  f32s: List<F32>,
  f64s: List<F64>,
}

// The other arguments of a call.
pub data Call { from: Size, to: Size, ranks: List<Int>, direction: Direction, ties: Ties }

pub fn sorts_end(edit keys: Columns, edit indexes: Columns, call: Call) {
  claim terminates
  claim never panics except ["deep recursion"]

  sort_each_way(edit keys.u8s, edit indexes, call)
  sort_each_way(edit keys.i8s, edit indexes, call)
  sort_each_way(edit keys.u16s, edit indexes, call)
  sort_each_way(edit keys.i16s, edit indexes, call)
  sort_each_way(edit keys.u32s, edit indexes, call)
  sort_each_way(edit keys.i32s, edit indexes, call)
  sort_each_way(edit keys.u64s, edit indexes, call)
  sort_each_way(edit keys.ints, edit indexes, call)
  sort_each_way(edit keys.i128s, edit indexes, call)
  sort_each_way(edit keys.f32s, edit indexes, call)
  sort_each_way(edit keys.f64s, edit indexes, call)
}

fn sort_each_way<K: Item>(edit keys: [K], edit indexes: Columns, call: Call) {
  Call { from, to, ranks, direction, .. } = call
  lanesort.sort(edit keys, direction)
  lanesort.sort_first(edit keys, to, direction)
  lanesort.sort_smallest(edit keys, to)
  if from <= to <= keys.size { lanesort.sort_ranks(edit keys, from, to, direction) }
  if are_ranks(ranks, keys.size) { lanesort.sort_at(edit keys, ranks, direction) }
  sort_indexed_each_way(edit keys, edit indexes.u32s, call)
  sort_indexed_each_way(edit keys, edit indexes.i32s, call)
  sort_indexed_each_way(edit keys, edit indexes.u64s, call)
  sort_indexed_each_way(edit keys, edit indexes.ints, call)
}

fn sort_indexed_each_way<K: Item, I: IndexItem>(edit keys: [K], edit indexes: [I], call: Call) {
  if indexes.size != keys.size { return }
  Call { from, to, ranks, direction, ties } = call
  lanesort.sort_indexed(edit keys, edit indexes, direction, ties)
  lanesort.sort_first_indexed(edit keys, edit indexes, to, direction, ties)
  lanesort.sort_smallest_indexed(edit keys, edit indexes, to)
  if from <= to <= keys.size {
    lanesort.sort_ranks_indexed(edit keys, edit indexes, from, to, direction, ties)
  }

  if are_ranks(ranks, keys.size) {
    lanesort.sort_at_indexed(edit keys, edit indexes, ranks, direction, ties)
  }
}

pub fn one_core_sorts_end_without_allocating(
  edit keys: Columns,
  edit indexes: Columns,
  call: Call,
) {
  claim terminates
  claim never panics except ["deep recursion"]
  claim never allocates

  sort_on_one_core(edit keys.u8s, edit indexes, call)
  sort_on_one_core(edit keys.i8s, edit indexes, call)
  sort_on_one_core(edit keys.u16s, edit indexes, call)
  sort_on_one_core(edit keys.i16s, edit indexes, call)
  sort_on_one_core(edit keys.u32s, edit indexes, call)
  sort_on_one_core(edit keys.i32s, edit indexes, call)
  sort_on_one_core(edit keys.u64s, edit indexes, call)
  sort_on_one_core(edit keys.ints, edit indexes, call)
  sort_on_one_core(edit keys.i128s, edit indexes, call)
  sort_on_one_core(edit keys.f32s, edit indexes, call)
  sort_on_one_core(edit keys.f64s, edit indexes, call)
}

fn sort_on_one_core<K: Item>(edit keys: [K], edit indexes: Columns, call: Call) {
  Call { from, to, ranks, direction, .. } = call
  one_core.sort(edit keys, direction)
  one_core.sort_first(edit keys, to, direction)
  one_core.sort_smallest(edit keys, to)
  if from <= to <= keys.size { one_core.sort_ranks(edit keys, from, to, direction) }
  if are_ranks(ranks, keys.size) { one_core.sort_at(edit keys, ranks, direction) }
  sort_indexed_on_one_core(edit keys, edit indexes.u32s, call)
  sort_indexed_on_one_core(edit keys, edit indexes.i32s, call)
  sort_indexed_on_one_core(edit keys, edit indexes.u64s, call)
  sort_indexed_on_one_core(edit keys, edit indexes.ints, call)
}

fn sort_indexed_on_one_core<K: Item, I: IndexItem>(edit keys: [K], edit indexes: [I], call: Call) {
  if indexes.size != keys.size { return }
  Call { from, to, ranks, direction, ties } = call
  one_core.sort_indexed(edit keys, edit indexes, direction, ties)
  one_core.sort_first_indexed(edit keys, edit indexes, to, direction, ties)
  one_core.sort_smallest_indexed(edit keys, edit indexes, to)
  if from <= to <= keys.size {
    one_core.sort_ranks_indexed(edit keys, edit indexes, from, to, direction, ties)
  }

  if are_ranks(ranks, keys.size) {
    one_core.sort_at_indexed(edit keys, edit indexes, ranks, direction, ties)
  }
}

// The network and the tables sort numbers that stand for the keys, and make the keys again from
// those.
pub proof fn numbers_stand_for_keys<K: Item>(key: K, other: K) {
  claim if other < key {
    other.upper_ordinal() < key.upper_ordinal()
      or (other.upper_ordinal() == key.upper_ordinal() and other.ordinal() < key.ordinal())
  }

  // That's all that puts the NaNs last when keys are counted. A table of a range, which is read
  // backward to descend, can't reach from a number to a NaN.
  claim if other == other and key != key { other.ordinal() + tables.range_slots <= key.ordinal() }
  claim if K.bytes <= 8 and key == key { identical(K.from_ordinal(key.ordinal()), key) }
  claim if K.bytes <= 8 { identical(K.from_word(key.word()), key) }

  // To descend, they sort mirrored keys, and then mirror them again.
  claim (key < other) == (other.mirrored() < key.mirrored())
  claim (key == other) == (key.mirrored() == other.mirrored())
  claim identical(key.mirrored().mirrored(), key)
}

pub fn numbers_stand_for_every_type() {
  // Naming a type has the lemma proved for all of its values, so these mustn't be pruned.
  proof {
    numbers_stand_for_keys<u8>(0, 0)
    numbers_stand_for_keys<i8>(0, 0)
    numbers_stand_for_keys<u16>(0, 0)
    numbers_stand_for_keys<i16>(0, 0)
    numbers_stand_for_keys<u32>(0, 0)
    numbers_stand_for_keys<i32>(0, 0)
    numbers_stand_for_keys<u64>(0, 0)
    numbers_stand_for_keys<Int>(0, 0)
    numbers_stand_for_keys<i128>(0, 0)
    numbers_stand_for_keys<F32>(0, 0)
    numbers_stand_for_keys<F64>(0, 0)
  }
}

pub fn steps_follow_every_type() {
  // Likewise these. The codes depend on whether there's an index, but not on its type.
  proof {
    small.steps_follow_keys<u8, NoIndex>(0, 0, 0, 1, 2)
    small.steps_follow_keys<u8, u32>(0, 0, 0, 1, 2)
    small.steps_follow_keys<i8, NoIndex>(0, 0, 0, 1, 2)
    small.steps_follow_keys<i8, u32>(0, 0, 0, 1, 2)
    small.steps_follow_keys<u16, NoIndex>(0, 0, 0, 1, 2)
    small.steps_follow_keys<u16, u32>(0, 0, 0, 1, 2)
    small.steps_follow_keys<i16, NoIndex>(0, 0, 0, 1, 2)
    small.steps_follow_keys<i16, u32>(0, 0, 0, 1, 2)
    small.steps_follow_keys<u32, NoIndex>(0, 0, 0, 1, 2)
    small.steps_follow_keys<u32, u32>(0, 0, 0, 1, 2)
    small.steps_follow_keys<i32, NoIndex>(0, 0, 0, 1, 2)
    small.steps_follow_keys<i32, u32>(0, 0, 0, 1, 2)
    small.steps_follow_keys<u64, NoIndex>(0, 0, 0, 1, 2)
    small.steps_follow_keys<u64, u32>(0, 0, 0, 1, 2)
    small.steps_follow_keys<Int, NoIndex>(0, 0, 0, 1, 2)
    small.steps_follow_keys<Int, u32>(0, 0, 0, 1, 2)
    small.steps_follow_keys<i128, NoIndex>(0, 0, 0, 1, 2)
    small.steps_follow_keys<i128, u32>(0, 0, 0, 1, 2)
    small.steps_follow_keys<F32, NoIndex>(0, 0, 0, 1, 2)
    small.steps_follow_keys<F32, u32>(0, 0, 0, 1, 2)
    small.steps_follow_keys<F64, NoIndex>(0, 0, 0, 1, 2)
    small.steps_follow_keys<F64, u32>(0, 0, 0, 1, 2)
  }
}
