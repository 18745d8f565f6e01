// Sorts bare keys that have few distinct values, by counting each value and writing them out again.
//
// A sample only suggests that the values are few. If they aren't, the count gives up, and has
// changed nothing.

import parallel
import ./cache { read_ahead, scan_size }
import ./directions { Direction }
import ./items { Item }
import ./moves { task_size }
import ./pivot { Pivot }
import ./tables { HashTable, RangeTable, Table }

// Each task counts into a table of its own, so more tasks would take more memory.
const max_tasks = 8

// A range table from here on ends at the last ordinal.
const max_base = u64.max_value() - (tables.range_slots - 1)

// Returns whether it sorted the keys.
pub fn try_sort<K: Item>(edit keys: [K], pivot: Pivot<K>) -> Bool {
  if K.bytes > 8 or keys.size > tables.max_total { return false }
  if K.bytes <= 2 { return sort_in_range(edit keys, 0, pivot.direction) }

  span = pivot.greatest.ordinal().saturating_sub(pivot.least.ordinal())
  if span < tables.range_slots / 2 {
    // The sample has probably missed the extremes, so it goes in the middle of the table.
    base = pivot.least.ordinal().saturating_sub((tables.range_slots - span) / 2)
    if sort_in_range(edit keys, min(base, max_base), pivot.direction) { return true }
  }

  pivot.variety <= tables.max_values and sort_by_hashing(edit keys, pivot.direction)
}

fn sort_in_range<K: Item>(edit keys: [K], base: u64, direction: Direction) -> Bool {
  require keys.size <= tables.max_total, base <= max_base

  var table = count(keys, max_tasks, RangeTable<K>.new(base)) else return false
  write_range(edit keys, edit table.counts, base, direction)
  true
}

fn write_range<K: Item>(edit keys: [K], edit counts: [u32], base: u64, direction: Direction) {
  require counts.size == tables.range_slots, base <= max_base
  proved require counts.sum() == keys.size and keys.size <= tables.max_total

  // No range holds a NaN, whose ordinal is far from any number's.
  if direction is :descending { counts.reverse() }
  write_out(edit keys, edit counts, at => {
    slot = if direction is :ascending { at } else { tables.range_slots - 1 - at }
    K.from_ordinal(base + u64(slot))
  })
}

fn sort_by_hashing<K: Item>(edit keys: [K], direction: Direction) -> Bool {
  require keys.size <= tables.max_total

  table = count(keys, max_tasks, HashTable<K>.new()) else return false
  write_hashed(edit keys, table, direction)
  true
}

fn write_hashed<K: Item>(edit keys: [K], table: HashTable<K>, direction: Direction) {
  proved require table.total() == keys.size and keys.size <= tables.max_total

  entries = table.entries().sorted_by(((key, _)) => direction.oriented(key).ordinal())
  var counts = entries.map(((_, total)) => total)
  write_out(edit keys, edit counts, at => entries[at].0)
}

// Writes `counts[n]` copies of `value(n)` for each n in turn, and uses up `counts`.
// Its callers mustn't also call `count`, because a proof of ending doesn't allow a recursion's
// guard beside a parallel loop.
inline fn write_out<K: Item>(edit keys: [K], edit counts: [u32], value: pure fn(Int) -> K) {
  // So every key is written.
  proved require counts.sum() == keys.size and keys.size <= tables.max_total

  edit ends = counts
  add_up(edit ends)
  keys.parallel_chunks(task_size, (start, edit chunk) => {
    var filled = 0
    for at in ends.partition_point(end => end <= start)..ends.size {
      end = min(Int(ends[at]) - start, chunk.size)
      if end <= filled { continue }
      fill(edit chunk[filled..end], value(at))
      filled = end
      if filled == chunk.size { break }
    }
  })
}

// Replaces each count with the sum of the counts so far.
fn add_up(edit counts: [u32]) {
  proved require counts.sum() <= tables.max_total

  var total: u32 = 0
  for at in 0..counts.size {
    invariant total + counts[at..].sum() <= tables.max_total

    total += counts[at]
    counts[at] = total
  }
}

simd fn fill<K: Item>(edit keys: [K], value: K) {
  blocks = keys.size / scan_size
  for block in 0..blocks {
    read_ahead(keys, block * scan_size, 1)
    for lane in 0..scan_size { keys[block * scan_size + lane] = value }
  }

  for at in blocks * scan_size..keys.size { keys[at] = value }
}

// Counts the keys in tables that are like `model`, and adds those together.
fn count<K: Item, T: Table<K>>(keys: [K], tasks: Size, model: T) -> T? {
  require keys.size <= tables.max_total
  claim if result is some(table) { table.total() == keys.size }
  decreases tasks

  if tasks <= 1 or keys.size < 4 * task_size {
    var table = model.emptied()
    return if table.add(keys) { table } else { none }
  }

  // allow(deep-input): it halves a few tasks.
  (first, second) = parallel.both_complete(
    () => count(keys[..keys.size / 2], tasks / 2, model),
    () => count(keys[keys.size / 2..], tasks / 2, model),
  )

  var table = try first
  if table.absorb(try second) { table } else { none }
}
