// Merges two neighboring sorted runs in place, on one core, in a few passes.
//
// The runs are cut into blocks, which are put in the order of their first keys. That leaves each
// key within a block of its place, and the network then merges each block with the one before.

import ./insert
import ./items { Item, beside, copy_entries, is_attached, prefetch, scan_size }
import ./small { FullScratch }

const block_size = small.max_size / 2

// Two runs, which are `start..middle` and `middle..end`.
pub data Runs { start: Size, middle: Size, end: Size } where start <= middle <= end

pub fn Runs.size(self) -> Size { @end - @start }

fn Runs.shorter_size(self) -> Size { min(@middle - @start, @end - @middle) }

pub fn Runs.is_uneven(self) -> Bool { @shorter_size() < @size() / 16 }

// Leaves out the keys at each end that are already in place.
pub fn Runs.trimmed<K: Item>(self, keys: [K]) -> Runs {
  claim result.middle == @middle and result.end <= @end

  if @shorter_size() == 0 or keys[@middle - 1] <= keys[@middle] {
    return Runs { start: @middle, middle: @middle, end: @middle }
  }

  Runs {
    start: @start + keys[@start..@middle].partition_point(key => key <= keys[@middle]),
    middle: @middle,
    end: @middle + keys[@middle..@end].partition_point(key => key < keys[@middle - 1]),
  }
}

fn Runs.suits_insertion(self) -> Bool { @is_uneven() and @shorter_size() <= small.max_size }

// The runs must hold no NaN.
pub fn Runs.merge<K: Item, I: Item>(
  self,
  edit keys: [K],
  edit indexes: [I],
  edit scratch: FullScratch<K, I>,
) {
  runs = @trimmed(keys)
  if runs.size() <= small.max_size or runs.suits_insertion() {
    return runs.merge_short(edit keys, edit indexes, edit scratch)
  }

  // The keys that don't fill a block stay at the two ends for now.
  start = runs.start + (runs.middle - runs.start) % block_size
  end = runs.end - (runs.end - runs.middle) % block_size
  order_blocks(
    edit keys[start..end],
    edit beside(edit indexes, start, end),
    runs.middle - start,
    edit scratch,
  )
  for middle in start..end by block_size {
    pair = Runs { start: max(runs.start, middle - block_size), middle, end: middle + block_size }
    pair.trimmed(keys).merge_short(edit keys, edit indexes, edit scratch)
  }

  Runs { ..runs, middle: end }.trimmed(keys).merge_short(edit keys, edit indexes, edit scratch)
}

// Merges runs of which the shorter fits in the scratch space.
fn Runs.merge_short<K: Item, I: Item>(
  self,
  edit keys: [K],
  edit indexes: [I],
  edit scratch: FullScratch<K, I>,
) {
  edit run_keys = keys[@start..@end]
  edit run_indexes = beside(edit indexes, @start, @end)
  if @is_uneven() or @size() > small.max_size {
    insert.merge(edit run_keys, edit run_indexes, @middle - @start, edit scratch)
  } else {
    small.sort(edit run_keys, edit run_indexes, edit scratch, @middle - @start)
  }
}

// Puts the blocks of two runs in the order of their first keys, moving each just once.
fn order_blocks<K: Item, I: Item>(
  edit keys: [K],
  edit indexes: [I],
  middle: Size,
  edit scratch: FullScratch<K, I>,
) {
  var sources = block_starts_in_order(keys, middle)
  for block in 0..sources.size {
    first = block * block_size
    if sources[block] == first { continue }

    // Setting one block aside leaves a hole, which moves around a cycle until that block fits it.
    copy_entries(keys, indexes, first, edit scratch.keys, edit scratch.indexes, 0, block_size)
    var hole = first
    for _ in 0..sources.size {
      source = replace(edit sources[hole / block_size], hole)
      if source == first { break }
      next = sources[source / block_size]
      move_block(edit keys, source, hole, next)
      if is_attached<I>() { move_block(edit indexes, source, hole, next) }
      hole = source
    }

    copy_entries(scratch.keys, scratch.indexes, 0, edit keys, edit indexes, hole, block_size)
  }
}

// The blocks are far apart, so this prefetches the `next` one as it goes.
simd fn move_block<T: Item>(edit entries: [T], from: Size, to: Size, next: Size) {
  require max(from, to) + block_size <= entries.size

  var held: [T; scan_size] = [0; scan_size]
  for step in 0..block_size / scan_size {
    at = step * scan_size
    prefetch<T, scan_size>(entries, next + at)
    for lane in 0..scan_size { held[lane] = entries[from + at + lane] }
    for lane in 0..scan_size { entries[to + at + lane] = held[lane] }
  }
}

fn block_starts_in_order<K: Item>(keys: [K], middle: Size) -> List<Int> {
  var first = 0, second: Int = middle
  List.filled_by(keys.size / block_size, _ => {
    if first == middle or (second < keys.size and keys[second] < keys[first]) {
      second += block_size
      second - block_size
    } else {
      first += block_size
      first - block_size
    }
  })
}
