// Sorts bare keys that have few distinct values, by counting each value and writing them out again.
//
// A sample only suggests that the values are few. If they aren't, the count gives up, and has
// changed nothing.

import parallel
import ./items { Item, read_ahead, scan_size }
import ./moves { task_size }
import ./pivot { Pivot }
import ./tables { HashTable, RangeTable, Table }

// Each task counts into a table of its own, so more tasks would take more memory.
const max_tasks = 8

// Returns whether it sorted the keys.
pub fn try_sort<K: Item>(edit keys: [K], pivot: Pivot<K>) -> Bool {
  if K.bytes > 8 or keys.size > u32.max_value() { return false }
  if K.bytes <= 2 { return sort_in_range(edit keys, 0) }

  span = pivot.greatest.ordinal().saturating_sub(pivot.least.ordinal())
  if span < tables.range_slots / 2 {
    // The sample has probably missed the extremes, so it goes in the middle of the table.
    base = pivot.least.ordinal().saturating_sub((tables.range_slots - span) / 2)
    if sort_in_range(edit keys, min(base, u64.max_value() - (tables.range_slots - 1))) {
      return true
    }
  }

  pivot.variety <= tables.max_values and sort_by_hashing(edit keys)
}

fn sort_in_range<K: Item>(edit keys: [K], base: u64) -> Bool {
  var table = count(keys, max_tasks, () => RangeTable<K>.new(base)) else return false
  write_out(edit keys, edit table.counts, slot => K.from_ordinal(base + u64(slot)))
  true
}

fn sort_by_hashing<K: Item>(edit keys: [K]) -> Bool {
  table = count(keys, max_tasks, () => HashTable<K>.new()) else return false
  entries = table.entries().sorted_by(((key, _)) => key.ordinal())
  var counts = entries.map(((_, total)) => total)
  write_out(edit keys, edit counts, at => entries[at].0)
  true
}

// Writes `counts[n]` copies of `value(n)` for each n in turn, and uses up `counts`.
fn write_out<K: Item>(edit keys: [K], edit counts: [u32], value: pure fn(Int) -> K) {
  edit ends = counts
  for at in 1..ends.size { ends[at] += ends[at - 1] }
  keys.parallel_chunks(task_size, (start, edit chunk) => {
    var filled = 0
    for at in ends.partition_point(end => end <= start)..ends.size {
      end = min(Int(ends[at]) - start, chunk.size)
      if filled < end { fill(edit chunk[filled..end], value(at)) }
      filled = end
      if filled == chunk.size { break }
    }
  })
}

simd fn fill<K: Item>(edit keys: [K], value: K) {
  blocks = keys.size / scan_size
  for block in 0..blocks {
    read_ahead(keys, block * scan_size, 1)
    for lane in 0..scan_size { keys[block * scan_size + lane] = value }
  }

  for at in blocks * scan_size..keys.size { keys[at] = value }
}

fn count<K: Item, T: Table<K>>(keys: [K], tasks: Size, new_table: pure fn() -> T) -> T? {
  decreases tasks

  if tasks <= 1 or keys.size < 4 * task_size {
    var table = new_table()
    return if table.add(keys) { table } else { none }
  }

  // allow(deep-input): it halves a few tasks.
  (first, second) = parallel.both_complete(
    () => count(keys[..keys.size / 2], tasks / 2, new_table),
    () => count(keys[keys.size / 2..], tasks / 2, new_table),
  )

  var table = try first
  if table.absorb(try second) { table } else { none }
}
