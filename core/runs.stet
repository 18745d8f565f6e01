// Merges two neighboring sorted runs in place, on one core, in a few passes.
//
// The runs are cut into blocks, which are put in the order of their first keys. That leaves each
// key within a block of its place, and the network then merges each block with the one before.

import ./cache { prefetch, scan_size }
import ./directions { Direction }
import ./insert
import ./items { Item, are_paired, beside, copy_entries, is_attached }
import ./small { FullScratch }

const block_size = small.max_size / 2

// Two runs, which are `start..middle` and `middle..end`.
pub data Runs { start: Size, middle: Size, end: Size } where start <= middle <= end

pub fn Runs.size(self) -> Size { @end - @start }

fn Runs.shorter_size(self) -> Size { min(@middle - @start, @end - @middle) }

pub fn Runs.is_uneven(self) -> Bool { @shorter_size() < @size() / 16 }

// Leaves out the keys at each end that are already in place.
pub fn Runs.trimmed<K: Item>(self, keys: [K], direction: Direction) -> Runs {
  require @end <= keys.size
  claim @start <= result.start and result.middle == @middle and result.end <= @end

  if @shorter_size() == 0 or direction.is_up_to(keys[@middle - 1], keys[@middle]) {
    return Runs { start: @middle, middle: @middle, end: @middle }
  }

  (first, second) = (keys[@start..@middle], keys[@middle..@end])
  Runs {
    start: @start + first.partition_point(key => direction.is_up_to(key, keys[@middle])),
    middle: @middle,
    end: @middle + second.partition_point(key => direction.is_before(key, keys[@middle - 1])),
  }
}

fn Runs.suits_insertion(self) -> Bool { @is_uneven() and @shorter_size() <= small.max_size }

// The runs must hold no NaN.
pub fn Runs.merge<K: Item, I: Item>(
  self,
  edit keys: [K],
  edit indexes: [I],
  direction: Direction,
  edit scratch: FullScratch<K, I>,
) {
  require @end <= keys.size, are_paired(keys, indexes)

  runs = @trimmed(keys, direction)
  if runs.size() <= small.max_size or runs.suits_insertion() {
    return runs.merge_short(edit keys, edit indexes, direction, edit scratch)
  }

  // The keys that don't fill a block stay at the two ends for now.
  start = runs.start + (runs.middle - runs.start) % block_size
  end = runs.end - (runs.end - runs.middle) % block_size
  order_blocks(
    edit keys[start..end],
    edit beside(edit indexes, start, end),
    runs.middle - start,
    direction,
    edit scratch,
  )
  for block in 0..(end - start) / block_size {
    middle = start + block * block_size
    pair = Runs { start: max(runs.start, middle - block_size), middle, end: middle + block_size }
    pair.trimmed(keys, direction).merge_short(edit keys, edit indexes, direction, edit scratch)
  }

  Runs { ..runs, middle: end }.trimmed(keys, direction)
    .merge_short(edit keys, edit indexes, direction, edit scratch)
}

// Merges runs of which the shorter fits in the scratch space.
fn Runs.merge_short<K: Item, I: Item>(
  self,
  edit keys: [K],
  edit indexes: [I],
  direction: Direction,
  edit scratch: FullScratch<K, I>,
) {
  require @end <= keys.size, are_paired(keys, indexes), @shorter_size() <= small.max_size

  edit run_keys = keys[@start..@end]
  edit run_indexes = beside(edit indexes, @start, @end)
  if @is_uneven() or @size() > small.max_size {
    insert.merge(edit run_keys, edit run_indexes, @middle - @start, direction, edit scratch)
  } else {
    direction.sort_oriented(edit run_keys, (edit oriented) => {
      small.sort(edit oriented, edit run_indexes, edit scratch, @middle - @start)
    })
  }
}

// Puts the blocks of two runs in the order of their first keys, moving each just once.
fn order_blocks<K: Item, I: Item>(
  edit keys: [K],
  edit indexes: [I],
  middle: Size,
  direction: Direction,
  edit scratch: FullScratch<K, I>,
) {
  require middle <= keys.size, middle % block_size == 0, are_paired(keys, indexes)

  blocks = keys.size / block_size
  var sources = blocks_in_order(keys, middle / block_size, direction)
  for first in 0..blocks {
    invariant sources.size == blocks and sources.all(source => source < blocks)

    if sources[first] == first { continue }

    // Setting one block aside leaves a hole, which moves around a cycle until that block fits it.
    start = first * block_size
    copy_entries(keys, indexes, start, edit scratch.keys, edit scratch.indexes, 0, block_size)
    var hole: Size = first
    for _ in 0..blocks {
      source = sources[hole]
      sources[hole] = hole
      if source == first { break }
      next = sources[source]
      move_block(edit keys, source, hole, next)
      if is_attached<I>() { move_block(edit indexes, source, hole, next) }
      hole = source
    }

    to = hole * block_size
    copy_entries(scratch.keys, scratch.indexes, 0, edit keys, edit indexes, to, block_size)
  }
}

// The blocks are far apart, so this prefetches the `next` one as it goes.
simd fn move_block<T: Item>(edit entries: [T], from: Size, to: Size, next: Size) {
  require max(max(from, to), next) < entries.size / block_size

  var held: [T; scan_size] = [0; scan_size]
  for step in 0..block_size / scan_size {
    at = step * scan_size
    prefetch<T, scan_size>(entries, next * block_size + at)
    for lane in 0..scan_size { held[lane] = entries[from * block_size + at + lane] }
    for lane in 0..scan_size { entries[to * block_size + at + lane] = held[lane] }
  }
}

// Lists the blocks' numbers in the order of their first keys. The second run begins at block
// `middle`.
fn blocks_in_order<K: Item>(keys: [K], middle: Size, direction: Direction) -> List<Size> {
  require middle <= keys.size / block_size
  claim result.size == keys.size / block_size and result.all(block => block < result.size)

  blocks = keys.size / block_size
  var ordered = List<Size>.filled(blocks, 0), first: Size = 0
  for at in 0..blocks {
    second = middle + at - first
    if first == middle
        or (second < blocks
          and direction.is_before(keys[second * block_size], keys[first * block_size])) {
      ordered[at] = second
    } else {
      ordered[at] = first
      first += 1
    }
  }

  ordered
}
