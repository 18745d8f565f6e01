// Splits a list around pivots until each part fits the sorting network, or holds no rank that's
// wanted.
//
// A NaN goes right at every split. So only the last part can hold any, and they needn't be looked
// for until that part is small.

import ./heapsort
import ./items { Item, are_paired, beside, is_attached }
import ./moves { task_size }
import ./nearly
import ./partition { partition }
import ./pivot { Pivot }
import ./ranks { Ranks }
import ./scans { has_nan, is_rising }
import ./small { Scratch }
import ./spread
import ./tally

// Counts the keys that went through each slow step, so that tests can limit the work without a
// clock.
pub data Work { split: Int = 0, heapsorted: Int = 0 }

fn Work.plus(self, other: Work) -> Work {
  Work { split: @split + other.split, heapsorted: @heapsorted + other.heapsorted }
}

// Puts the wanted ranks in order, with any NaNs last.
pub fn sort<K: Item, I: Item>(edit keys: [K], edit indexes: [I], wanted: Ranks) -> Work {
  require are_paired(keys, indexes), wanted.to <= keys.size

  sort_shared(edit keys, edit indexes, whole(keys, wanted))
}

// Like `sort`, but it starts no thread and allocates nothing.
pub fn sort_on_one_core<K: Item, I: Item>(
  edit keys: [K],
  edit indexes: [I],
  wanted: Ranks,
) -> Work {
  require are_paired(keys, indexes), wanted.to <= keys.size

  sort_alone(edit keys, edit indexes, whole(keys, wanted))
}

// Describes keys that are still to be sorted. After `patience` more lopsided splits, heapsort takes
// over.
type Part { size: Size, wanted: Ranks, patience: Size, may_hold_nan: Bool } where wanted.to <= size

fn whole<K: Item>(keys: [K], wanted: Ranks) -> Part {
  require wanted.to <= keys.size
  claim result.size == keys.size

  Part {
    size: keys.size,
    wanted,
    patience: keys.size.bit_width(),
    may_hold_nan: K.infinite() is not none,
  }
}

// One side of a split. The split was lopsided if that side kept over seven eighths of the keys.
fn Part.side(self, start: Size, end: Size) -> Part {
  require @patience > 0, start <= end <= @size
  claim result.size == end - start and result.wanted.size() <= @wanted.size()

  // So a key goes through at most about 6 log2(n) splits.
  claim result.patience < @patience
    or (result.patience == @patience and result.size <= @size - @size / 8)

  is_lopsided = (end - start) * 8 > @size * 7
  Part {
    size: end - start,
    wanted: @wanted.between(start, end),
    patience: @patience - Int(is_lopsided),
    may_hold_nan: @may_hold_nan and end == @size,
  }
}

// The network sorts every key, so it's left until they're few, or most of them are wanted.
fn Part.network_limit(self) -> Size { min(small.max_size, 256 + 2 * @wanted.size()) }

fn Part.scratch_size(self) -> Size { min(@size, @network_limit()) }

fn Part.suits_network(self) -> Bool { @size <= @network_limit() }

// Sorts the two sides of each split at the same time, until they're too short to share.
fn sort_shared<K: Item, I: Item>(edit keys: [K], edit indexes: [I], part: Part) -> Work {
  require part.size == keys.size, are_paired(keys, indexes)
  decreases (part.patience, part.size)

  if part.wanted.size() == 0 { return Work {} }
  if part.size < 2 * task_size or part.patience == 0 {
    return sort_alone(edit keys, edit indexes, part)
  }

  chosen = pivot.choose(keys, part.wanted)
  if 2 * part.wanted.size() >= part.size and try_shortcut(edit keys, edit indexes, chosen) {
    return Work {}
  }

  (left_end, right_start) = if chosen.is_alone() or part.size < spread_size {
    split(edit keys, edit indexes, chosen)
  } else {
    middle = spread.partition(edit keys, edit indexes, chosen)
    (middle, middle)
  }

  sides = [part.side(0, left_end), part.side(right_start, part.size)]
  (left, right) = moves.on_both_sides(
    edit keys,
    edit indexes,
    left_end,
    right_start,
    (side, edit side_keys, edit side_indexes) => {
      // allow(deep-input): the claim on `Part.side` keeps the depth logarithmic.
      sort_shared(edit side_keys, edit side_indexes, sides[side])
    },
  )

  left.plus(right).plus(Work { split: part.size })
}

// Sorts all the keys in a faster way, if their sample suggests one. Returns whether that worked.
fn try_shortcut<K: Item, I: Item>(edit keys: [K], edit indexes: [I], chosen: Pivot<K>) -> Bool {
  require keys.size >= task_size, are_paired(keys, indexes)

  if chosen.is_alone() { return false }
  if not is_attached<I>() and tally.try_sort(edit keys, chosen) { return true }
  chosen.moves_few and nearly.seems_in_order(keys) and nearly.try_sort(edit keys, edit indexes)
}

// A shorter part is partitioned by one core.
const spread_size = 1 << 21

// Scratch space is cleared as it's made, so a small job gets less of it.
fn sort_alone<K: Item, I: Item>(edit keys: [K], edit indexes: [I], part: Part) -> Work {
  require part.size == keys.size, are_paired(keys, indexes)

  needed = part.scratch_size()
  if needed <= 128 {
    sort_with_scratch<K, I, 128>(edit keys, edit indexes, part)
  } else if needed <= 1024 {
    sort_with_scratch<K, I, 1024>(edit keys, edit indexes, part)
  } else {
    sort_with_scratch<K, I, small.max_size>(edit keys, edit indexes, part)
  }
}

fn sort_with_scratch<K: Item, I: Item, capacity>(
  edit keys: [K],
  edit indexes: [I],
  part: Part,
) -> Work {
  require part.size == keys.size, are_paired(keys, indexes), part.scratch_size() <= capacity

  var scratch = Scratch<K, I, capacity> {}, work = Work {}
  sort_part(edit keys, edit indexes, part, edit scratch, edit work)
  work
}

fn sort_part<K: Item, I: Item, capacity>(
  edit keys: [K],
  edit indexes: [I],
  part: Part,
  edit scratch: Scratch<K, I, capacity>,
  edit work: Work,
) {
  require part.size == keys.size, are_paired(keys, indexes), part.scratch_size() <= capacity
  decreases (part.patience, part.size)

  if part.size <= 1 or part.wanted.size() == 0 { return }
  if part.suits_network() or part.patience == 0 {
    numbers = if part.may_hold_nan { move_nans_last(edit keys, edit indexes) } else { part.size }
    if part.suits_network() {
      small.sort(edit keys[..numbers], edit beside(edit indexes, 0, numbers), edit scratch)
    } else {
      work.heapsorted += numbers
      heapsort.sort(edit keys, edit indexes, 0, numbers)
    }

    return
  }

  work.split += part.size
  (left_end, right_start) = split(edit keys, edit indexes, pivot.choose(keys, part.wanted))
  for (start, end) in [(0, left_end), (right_start, part.size)] {
    side = part.side(start, end)

    // allow(deep-input): the claim on `Part.side` keeps the depth logarithmic.
    sort_part(
      edit keys[start..end],
      edit beside(edit indexes, start, end),
      side,
      edit scratch,
      edit work,
    )
  }
}

// Returns how many keys aren't NaNs.
fn move_nans_last<K: Item, I: Item>(edit keys: [K], edit indexes: [I]) -> Size {
  require are_paired(keys, indexes)
  claim result <= keys.size

  if K.infinite() is some(infinity) and has_nan(keys) {
    partition(edit keys, edit indexes, infinity)
  } else {
    keys.size
  }
}

// Partitions a list, and returns where its left side ends and its right side starts. Any keys
// between the two are already where they belong.
fn split<K: Item, I: Item>(edit keys: [K], edit indexes: [I], chosen: Pivot<K>) -> (Size, Size) {
  require are_paired(keys, indexes)
  claim result.0 <= result.1 <= keys.size

  // Most likely all the keys are then equal, and reading them is cheaper than moving them twice.
  if chosen.is_alone() and is_rising(keys) { return (0, keys.size) }
  middle = partition(edit keys, edit indexes, chosen.limit)
  if not chosen.is_alone() { return (middle, middle) }

  // The keys that equal the pivot are set apart. Only NaNs come after infinity.
  right_start = if chosen.limit == K.infinite() { keys.size } else { middle }
  below = chosen.limit.previous() else return (0, right_start)
  (partition(edit keys[..middle], edit beside(edit indexes, 0, middle), below), right_start)
}
