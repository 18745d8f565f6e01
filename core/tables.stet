// Two kinds of table that count how often each key occurs.
//
// Each finds the slots of a whole block of keys before it counts any. Where a load has to wait for
// the addresses of earlier stores, as in many virtual machines, that's a third faster.

import ./cache { read_ahead, scan_size }
import ./items { Item }

// If a method returns false, the table has given up, and its counts mean nothing.
pub trait Table<K>: Owned {
  // The sum of its counts.
  spec total(self) -> Int

  // A new table for the same keys.
  emptied(self) -> Self uses nothing
    claim result.total() == 0

  add(edit self, keys: [K]) -> Bool uses nothing
    proved require @total() + keys.size <= max_total
    claim if result { @total() == (old self).total() + keys.size }

  absorb(edit self, other: Self) -> Bool uses nothing
    proved require @total() + other.total() <= max_total
    claim if result { @total() == (old self).total() + other.total() }
}

pub const max_total = u32.max_value()

pub const range_slots = 1 << 16

// Has a count for each ordinal from `base` on, and gives up on a key that's out of that range.
pub type RangeTable<K: Item> { base: u64, pub counts: List<u32> } where counts.size == range_slots

pub fn RangeTable.new(base: u64) -> RangeTable<K> {
  RangeTable { base, counts: List.filled(range_slots, u32(0)) }
}

pub RangeTable<K> is Table<K> {
  spec fn total(self) -> Int { @counts.sum() }

  fn emptied(self) -> RangeTable<K> { RangeTable.new(@base) }

  fn add(edit self, keys: [K]) -> Bool { count_in_range(keys, @base, edit @counts) }

  fn absorb(edit self, other: RangeTable<K>) -> Bool {
    for slot, count in other.counts { @counts[slot] += count }
    true
  }
}

simd fn count_in_range<K: Item>(keys: [K], base: u64, edit counts: [u32]) -> Bool {
  require counts.size == range_slots
  proved require counts.sum() + keys.size <= max_total
  claim if result { counts.sum() == (old counts).sum() + keys.size }

  var slots = [u16(0); scan_size]
  for block in 0..keys.size / scan_size {
    start = block * scan_size
    read_ahead(keys, start, 1)
    var all_bits: u64 = 0
    for lane in 0..scan_size {
      slots[lane] = u16.wrap(keys[start + lane].ordinal()) -% u16.wrap(base)
      if K.bytes > 2 { all_bits |= keys[start + lane].ordinal() -% base }
    }

    if all_bits >= range_slots { return false }
    for lane, slot in slots {
      invariant counts.sum() == (old counts).sum() + start + lane

      counts[slot] += 1
    }
  }

  for at in keys.size - keys.size % scan_size..keys.size {
    invariant counts.sum() == (old counts).sum() + at

    slot = u16.of(keys[at].ordinal() -% base) else return false
    counts[slot] += 1
  }

  true
}

const hash_bits = 14

// In a fuller table, too many keys would miss their home slots.
pub const max_values = (1 << hash_bits) / 4

// Keys that are chosen to collide make the table give up, so they can't make it slow.
const max_probes = 32

const hash_slots = (1 << hash_bits) + max_probes

// A slot is free if its count is zero. It then holds the word 0, which takes it just by being
// counted.
type Slot { word: u64 = 0, count: u32 = 0 }

spec fn total_of(slots: [Slot]) -> Int { slots.sum(slot => Int(slot.count)) }

// An open table, which gives up on more than about `max_values` distinct keys. It tells keys apart
// by their words, so -0.0 isn't 0.0 and a NaN is itself.
pub type HashTable<K: Item> { slots: List<Slot>, values: Size = 0 } where slots.size == hash_slots

pub fn HashTable.new() -> HashTable<K> { HashTable { slots: List.filled(hash_slots, Slot {}) } }

pub fn HashTable.entries(self) -> List<(K, u32)> {
  claim result.sum(entry => Int(entry.1)) == total_of(@slots)

  in_use(@slots).map(slot => (K.from_word(slot.word), slot.count))
}

fn in_use(slots: [Slot]) -> List<Slot> {
  claim total_of(result) == total_of(slots)

  slots.filter(slot => slot.count > 0)
}

pub HashTable<K> is Table<K> {
  spec fn total(self) -> Int { total_of(@slots) }

  fn emptied(self) -> HashTable<K> { HashTable.new() }

  fn add(edit self, keys: [K]) -> Bool { count_hashed(keys, edit @slots, edit @values) }

  fn absorb(edit self, other: HashTable<K>) -> Bool {
    for slot in other.slots {
      if slot.count > 0
          and not probe(edit @slots, edit @values, K.from_word(slot.word), slot.count) {
        return false
      }
    }

    true
  }
}

type Home = u32 where it < 1 << hash_bits

inline fn home<K: Item>(key: K) -> Home {
  u32((key.word() *% 0x9e37_79b9_7f4a_7c15) >> (64 - hash_bits))
}

simd fn count_hashed<K: Item>(keys: [K], edit slots: [Slot], edit values: Size) -> Bool {
  require slots.size == hash_slots
  proved require total_of(slots) + keys.size <= max_total
  claim if result { total_of(slots) == total_of(old slots) + keys.size }

  var homes: [Home; scan_size] = [0; scan_size]
  for number in 0..keys.size / scan_size {
    invariant total_of(slots) == total_of(old slots) + number * scan_size

    read_ahead(keys, number * scan_size, 1)
    block = keys.chunk(number, scan_size)
    for lane in 0..scan_size { homes[lane] = home(block[lane]) }
    for lane, key in block {
      invariant total_of(slots) == total_of(old slots) + number * scan_size + lane

      at = homes[lane]
      if slots[at].word == key.word() {
        slots[at].count += 1
      } else if not probe(edit slots, edit values, key, 1) {
        return false
      }
    }
  }

  for at in keys.size - keys.size % scan_size..keys.size {
    invariant total_of(slots) == total_of(old slots) + at

    if not probe(edit slots, edit values, keys[at], 1) { return false }
  }

  true
}

// Adds to a key's count, and gives it a slot if it has none.
inline fn probe<K: Item>(edit slots: [Slot], edit values: Size, key: K, count: u32) -> Bool {
  require slots.size == hash_slots
  proved require total_of(slots) + count <= max_total
  claim if result { total_of(slots) == total_of(old slots) + count }

  var at = home(key)
  while slots[at].word != key.word() and slots[at].count > 0 {
    at += 1
    if at >= home(key) + max_probes { return false }
  }

  is_new = slots[at].count == 0
  if is_new and values >= max_values { return false }
  values += Int(is_new)
  slots[at] = Slot { word: key.word(), count: slots[at].count + count }
  true
}
