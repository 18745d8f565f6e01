// Splits a list around pivots until each part fits the sorting network, or holds no rank that's
// wanted.
//
// A NaN goes right at every split. So only the last part can hold any, and they needn't be looked
// for until that part is small.

import ./directions { Direction }
import ./heapsort
import ./items { Item, are_paired, beside, is_attached }
import ./moves { task_size }
import ./nearly
import ./partition { partition }
import ./parts { Nans, Part, Work, whole }
import ./pivot { Pivot }
import ./ranks { Ranks }
import ./scans { has_nan, is_run }
import ./small { Scratch }
import ./spread
import ./tally

// Puts the wanted ranks in order, with any NaNs last.
pub fn sort<K: Item, I: Item>(
  edit keys: [K],
  edit indexes: [I],
  wanted: Ranks,
  direction: Direction,
) -> Work {
  require are_paired(keys, indexes), wanted.to <= keys.size
  claim result.is_n_log_n(keys.size)

  sort_shared(edit keys, edit indexes, whole(keys, wanted, direction))
}

// Like `sort`, but it starts no thread and allocates nothing.
pub fn sort_on_one_core<K: Item, I: Item>(
  edit keys: [K],
  edit indexes: [I],
  wanted: Ranks,
  direction: Direction,
) -> Work {
  require are_paired(keys, indexes), wanted.to <= keys.size
  claim result.is_n_log_n(keys.size)

  sort_part_on_one_core(edit keys, edit indexes, whole(keys, wanted, direction))
}

// Sorts the two sides of each split at the same time, until they're too short to share.
fn sort_shared<K: Item, I: Item>(edit keys: [K], edit indexes: [I], part: Part) -> Work {
  require part.size == keys.size, are_paired(keys, indexes)
  claim result.is_within(part)
  decreases (part.patience, part.size)

  if part.wanted.is_empty() { return Work {} }
  if part.size < 2 * task_size or part.patience == 0 {
    return sort_part_on_one_core(edit keys, edit indexes, part)
  }

  chosen = pivot.choose(keys, part.wanted, part.direction)
  (is_done, tried) = try_shortcut(edit keys, edit indexes, part, chosen)
  if is_done { return tried }

  (left_end, right_start) = split_shared(edit keys, edit indexes, chosen)
  nans = if tried.merge_sorted > 0 { Nans.found } else { part.nans }
  sides = Part { ..part, nans }.sides(left_end, right_start)
  (left, right) = moves.on_both_sides(
    edit keys,
    edit indexes,
    left_end,
    right_start,
    (side, edit side_keys, edit side_indexes) => {
      // allow(deep-input): the claims on `Part.sides` keep the depth logarithmic.
      sort_shared(edit side_keys, edit side_indexes, sides[side])
    },
  )

  left.plus(right).plus(Work { ..tried, split: part.size })
}

// Sorts all the keys in a faster way, if their sample suggests one. Returns whether that worked,
// and what it took.
fn try_shortcut<K: Item, I: Item>(
  edit keys: [K],
  edit indexes: [I],
  part: Part,
  chosen: Pivot<K>,
) -> (Bool, Work) {
  require keys.size >= task_size, are_paired(keys, indexes)

  var work = Work {}
  if chosen.seems_all_equal() or 2 * part.wanted.count() < part.size { return (false, work) }
  if not is_attached<I>() {
    work.tallied = keys.size
    if tally.try_sort(edit keys, chosen) { return (true, work) }
  }

  // The merge sort may take n log n steps before it meets a NaN, so it mustn't meet one twice.
  if part.nans is :found
      or not chosen.moves_few
      or not nearly.seems_in_order(keys, chosen.direction) {
    return (false, work)
  }

  work.merge_sorted = keys.size
  (nearly.try_sort(edit keys, edit indexes, chosen.direction, part.may_hold_nan()), work)
}

// A shorter part is partitioned by one core.
const spread_size = 1 << 21

// Like `split`, on every core if the list is long.
pub fn split_shared<K: Item, I: Item>(
  edit keys: [K],
  edit indexes: [I],
  chosen: Pivot<K>,
) -> (Size, Size) {
  require are_paired(keys, indexes), chosen.left_size <= keys.size
  claim result.0 <= result.1 <= keys.size

  if chosen.seems_all_equal() or keys.size < spread_size {
    return split(edit keys, edit indexes, chosen)
  }

  middle = spread.partition(edit keys, edit indexes, chosen)
  (middle, middle)
}

// Scratch space is cleared as it's made, so a small job gets less of it.
fn sort_part_on_one_core<K: Item, I: Item>(edit keys: [K], edit indexes: [I], part: Part) -> Work {
  require part.size == keys.size, are_paired(keys, indexes)
  claim result.is_within(part)

  needed = part.scratch_size()
  if needed <= 128 {
    sort_with_scratch<K, I, 128>(edit keys, edit indexes, part)
  } else if needed <= 1024 {
    sort_with_scratch<K, I, 1024>(edit keys, edit indexes, part)
  } else {
    sort_with_scratch<K, I, small.max_size>(edit keys, edit indexes, part)
  }
}

fn sort_with_scratch<K: Item, I: Item, capacity>(
  edit keys: [K],
  edit indexes: [I],
  part: Part,
) -> Work {
  require part.size == keys.size, are_paired(keys, indexes), part.scratch_size() <= capacity
  claim result.is_within(part)

  var scratch = Scratch<K, I, capacity> {}
  sort_part(edit keys, edit indexes, part, edit scratch)
}

fn sort_part<K: Item, I: Item, capacity>(
  edit keys: [K],
  edit indexes: [I],
  part: Part,
  edit scratch: Scratch<K, I, capacity>,
) -> Work {
  require part.size == keys.size, are_paired(keys, indexes), part.scratch_size() <= capacity
  claim result.is_within(part)
  decreases (part.patience, part.size)

  if part.size <= 1 or part.wanted.is_empty() { return Work {} }
  if part.suits_network() or part.patience == 0 {
    numbers = if part.may_hold_nan() {
      move_nans_last(edit keys, edit indexes, part.direction)
    } else {
      part.size
    }

    if part.suits_network() {
      part.direction.sort_oriented(edit keys[..numbers], (edit oriented) => {
        small.sort(edit oriented, edit beside(edit indexes, 0, numbers), edit scratch)
      })

      return Work {}
    }

    heapsort.sort_toward(
      edit keys[..numbers],
      edit beside(edit indexes, 0, numbers),
      part.direction,
    )
    return Work { heapsorted: numbers }
  }

  (end, start) = split(edit keys, edit indexes, pivot.choose(keys, part.wanted, part.direction))
  sides = part.sides(end, start)

  // allow(deep-input): the claims on `Part.sides` keep the depth logarithmic.
  left = sort_part(edit keys[..end], edit beside(edit indexes, 0, end), sides[0], edit scratch)
  right = sort_part(
    edit keys[start..],
    edit beside(edit indexes, start, part.size),
    sides[1],
    edit scratch,
  )
  left.plus(right).plus(Work { split: part.size })
}

// Returns how many keys aren't NaNs.
fn move_nans_last<K: Item, I: Item>(
  edit keys: [K],
  edit indexes: [I],
  direction: Direction,
) -> Size {
  require are_paired(keys, indexes)
  claim result <= keys.size

  if direction.last_infinity<K>() is some(infinity) and has_nan(keys) {
    partition(edit keys, edit indexes, infinity, direction)
  } else {
    keys.size
  }
}

// Partitions a list, and returns where its left side ends and its right side starts. Any keys
// between the two are already where they belong.
fn split<K: Item, I: Item>(edit keys: [K], edit indexes: [I], chosen: Pivot<K>) -> (Size, Size) {
  require are_paired(keys, indexes)
  claim result.0 <= result.1 <= keys.size

  Pivot { limit, direction, .. } = chosen

  // Most likely all the keys are then equal, and reading them is cheaper than moving them twice.
  if chosen.seems_all_equal() and is_run(keys, direction) { return (0, keys.size) }
  middle = partition(edit keys, edit indexes, limit, direction)
  if not chosen.seems_all_equal() { return (middle, middle) }

  // The keys that equal the pivot are set apart. Only NaNs come after the last infinity.
  right_start = if limit == direction.last_infinity<K>() { keys.size } else { middle }
  before = direction.previous(limit) else return (0, right_start)
  (
    partition(edit keys[..middle], edit beside(edit indexes, 0, middle), before, direction),
    right_start,
  )
}
