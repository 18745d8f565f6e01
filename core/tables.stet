// Two kinds of table that count how often each key occurs.
//
// Each finds the slots of a whole block of keys before it counts any. Where a load has to wait for
// the addresses of earlier stores, as in many virtual machines, that's a third faster.

import ./items { Item, read_ahead, scan_size }

// If a method returns false, the table has given up, and its counts mean nothing.
pub trait Table<K>: Owned {
  add(edit self, keys: [K]) -> Bool uses nothing
  absorb(edit self, other: Self) -> Bool uses nothing
}

pub const range_slots = 1 << 16

// Has a count for each ordinal from `base` on, and gives up on a key that's out of that range.
pub type RangeTable<K: Item> { base: u64, pub counts: List<u32> }

pub fn RangeTable.new(base: u64) -> RangeTable<K> {
  RangeTable { base, counts: List.filled(range_slots, u32(0)) }
}

pub RangeTable<K> is Table<K> {
  fn add(edit self, keys: [K]) -> Bool { count_in_range(keys, @base, edit @counts) }

  fn absorb(edit self, other: RangeTable<K>) -> Bool {
    for slot, count in other.counts { @counts[slot] += count }
    true
  }
}

simd fn count_in_range<K: Item>(keys: [K], base: u64, edit counts: [u32]) -> Bool {
  require counts.size == range_slots

  var slots = [u16(0); scan_size]
  for block in 0..keys.size / scan_size {
    start = block * scan_size
    read_ahead(keys, start, 1)
    var all_bits: u64 = 0
    for lane in 0..scan_size {
      slots[lane] = u16.wrap(keys[start + lane].ordinal()) -% u16.wrap(base)
      if K.bytes > 2 { all_bits |= keys[start + lane].ordinal() -% base }
    }

    if all_bits >= range_slots { return false }
    for slot in slots { counts[slot] += 1 }
  }

  for key in keys.last_items(keys.size % scan_size) {
    slot = u16.of(key.ordinal() -% base) else return false
    counts[slot] += 1
  }

  true
}

const hash_bits = 14

// In a fuller table, too many keys would miss their home slots.
pub const max_values = (1 << hash_bits) / 4

// Keys that are chosen to collide make the table give up, so they can't make it slow.
const max_probes = 32

const hash_slots = (1 << hash_bits) + max_probes

// A slot is free if its count is zero. It then holds the word 0, which takes it just by being
// counted.
type Slot { word: u64 = 0, count: u32 = 0 }

// An open table, which gives up on more than about `max_values` distinct keys. It tells keys apart
// by their words, so -0.0 isn't 0.0 and a NaN is itself.
pub type HashTable<K: Item> { slots: List<Slot>, values: Size = 0 }

pub fn HashTable.new() -> HashTable<K> { HashTable { slots: List.filled(hash_slots, Slot {}) } }

pub fn HashTable.entries(self) -> List<(K, u32)> {
  @slots.filter_map(slot => if slot.count > 0 {
    (K.from_word(slot.word), slot.count)
  } else {
    none
  })
}

pub HashTable<K> is Table<K> {
  fn add(edit self, keys: [K]) -> Bool { count_hashed(keys, edit @slots, edit @values) }

  fn absorb(edit self, other: HashTable<K>) -> Bool {
    other.entries().all(((key, count)) => probe(edit @slots, edit @values, key, count))
  }
}

type Home = u32 where it < 1 << hash_bits

inline fn home<K: Item>(key: K) -> Home {
  u32((key.word() *% 0x9e37_79b9_7f4a_7c15) >> (64 - hash_bits))
}

simd fn count_hashed<K: Item>(keys: [K], edit slots: [Slot], edit values: Size) -> Bool {
  require slots.size == hash_slots

  var homes: [Home; scan_size] = [0; scan_size]
  for number in 0..keys.size / scan_size {
    read_ahead(keys, number * scan_size, 1)
    block = keys.chunk(number, scan_size)
    for lane in 0..scan_size { homes[lane] = home(block[lane]) }
    for lane, key in block {
      at = homes[lane]
      if slots[at].word == key.word() {
        slots[at].count += 1
      } else if not probe(edit slots, edit values, key, 1) {
        return false
      }
    }
  }

  keys.last_items(keys.size % scan_size).all(key => probe(edit slots, edit values, key, 1))
}

// Adds to a key's count, and gives it a slot if it has none.
inline fn probe<K: Item>(edit slots: [Slot], edit values: Size, key: K, count: u32) -> Bool {
  var at = home(key)
  while slots[at].word != key.word() and slots[at].count > 0 {
    at += 1
    if at >= home(key) + max_probes { return false }
  }

  values += Int(slots[at].count == 0)
  slots[at] = Slot { word: key.word(), count: slots[at].count + count }
  values <= max_values
}
