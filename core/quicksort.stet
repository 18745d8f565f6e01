// Splits a list around pivots until each part fits a sorting network, or holds no rank that's
// wanted.
//
// Throughout, no key before a part is greater than any key in it, and no key after it is less.

import ./heapsort
import ./items { IndexItem, Item, are_paired, beside }
import ./network { sort_window }
import ./partition { partition }
import ./pivot { Ranks }
import ./scans { is_rising }

// Counts the keys that went through each slow step, so that tests can limit the work without a
// clock.
pub data Work { split: Int = 0, heapsorted: Int = 0 }

// Puts the wanted ranks in order, among keys that hold no NaN.
pub fn sort<K: Item, I: IndexItem, lanes>(
  edit keys: [K],
  edit indexes: [I],
  wanted: Ranks,
) -> Work {
  require are_paired(keys, indexes)

  var work = Work {}
  if keys.size < 2 * lanes {
    // Even the smallest network's window wouldn't fit.
    heapsort.sort(edit keys, edit indexes, 0, keys.size)
  } else {
    whole = Part { start: 0, end: keys.size, patience: keys.size.bit_width() }
    sort_part<K, I, lanes>(edit keys, edit indexes, whole, wanted, edit work)
  }

  work
}

// A range that's still to be sorted. After `patience` more lopsided splits, heapsort takes over.
type Part { start: Size, end: Size, patience: Size } where start <= end

fn Part.size(self) -> Size { @end - @start }

fn Part.overlaps(self, ranks: Ranks) -> Bool { max(@start, ranks.from) < min(@end, ranks.to) }

// One side of a split. The split was lopsided if that side kept over seven eighths of the keys.
fn Part.side(self, start: Size, end: Size) -> Part {
  require @patience > 0, start <= end

  // So a key goes through at most about 6 log2(n) splits.
  claim result.patience < @patience
    or (result.patience == @patience and result.size() <= @size() - @size() / 8)

  is_lopsided = (end - start) * 8 > @size() * 7
  Part { start, end, patience: @patience - Int(is_lopsided) }
}

fn sort_part<K: Item, I: IndexItem, lanes>(
  edit keys: [K],
  edit indexes: [I],
  part: Part,
  wanted: Ranks,
  edit work: Work,
) {
  require part.end <= keys.size, are_paired(keys, indexes)
  decreases (part.patience, part.size())

  if part.size() <= 1 or not part.overlaps(wanted) { return }
  if sort_by_network<K, I, lanes>(edit keys, edit indexes, part) { return }
  if part.patience == 0 {
    work.heapsorted += part.size()
    heapsort.sort(edit keys, edit indexes, part.start, part.end)
    return
  }

  work.split += part.size()
  (left_end, right_start) =
    split<K, I, lanes>(edit keys, edit indexes, part.start, part.end, wanted)
  left = part.side(part.start, left_end)
  right = part.side(right_start, part.end)

  // allow(deep-input): the claim on `Part.side` keeps the depth logarithmic.
  sort_part<K, I, lanes>(edit keys, edit indexes, left, wanted, edit work)
  sort_part<K, I, lanes>(edit keys, edit indexes, right, wanted, edit work)
}

// Sorts a part with the smallest network that covers it, or returns false if there's none.
fn sort_by_network<K: Item, I: IndexItem, lanes>(
  edit keys: [K],
  edit indexes: [I],
  part: Part,
) -> Bool {
  sort_if_covered<K, I, lanes, 2>(edit keys, edit indexes, part)
    or sort_if_covered<K, I, lanes, 4>(edit keys, edit indexes, part)
    or sort_if_covered<K, I, lanes, 8>(edit keys, edit indexes, part)
    or sort_if_covered<K, I, lanes, 16>(edit keys, edit indexes, part)
}

// The window is filled up with the part's neighbors, so it needs no padding. They're already on
// the correct sides of the part and of each other, so sorting keeps them there.
inline fn sort_if_covered<K: Item, I: IndexItem, lanes, height>(
  edit keys: [K],
  edit indexes: [I],
  part: Part,
) -> Bool {
  window_size = height * lanes
  if part.size() > window_size or window_size > keys.size { return false }
  sort_window<K, I, lanes, height>(
    edit keys,
    edit indexes,
    min(part.start, keys.size - window_size),
  )
  true
}

// Partitions a range, and returns where its left side ends and its right side starts. Any keys
// between the two are already where they belong.
fn split<K: Item, I: IndexItem, lanes>(
  edit keys: [K],
  edit indexes: [I],
  start: Size,
  end: Size,
  wanted: Ranks,
) -> (Size, Size) {
  require start + 2 * lanes <= end <= keys.size, are_paired(keys, indexes)

  chosen = pivot.choose<K, lanes>(keys, start, end, wanted)
  match chosen.ties {
    :go_left => {
      middle = partition_up_to<K, I, lanes>(edit keys, edit indexes, start, end, chosen.key)
      (middle, middle)
    }
    :go_right => {
      middle = partition_below<K, I, lanes>(edit keys, edit indexes, start, end, chosen.key)
      (middle, middle)
    }
    :set_apart => {
      // Most likely all the keys are equal, and reading them is cheaper than moving them twice.
      if is_rising(keys[start..end]) { return (start, end) }
      left_end = partition_below<K, I, lanes>(edit keys, edit indexes, start, end, chosen.key)
      (left_end, partition_up_to<K, I, lanes>(edit keys, edit indexes, left_end, end, chosen.key))
    }
  }
}

fn partition_below<K: Item, I: Item, lanes>(
  edit keys: [K],
  edit indexes: [I],
  start: Size,
  end: Size,
  limit: K,
) -> Size {
  if not keys[start..end].any(key => key < limit) { return start }
  partition_up_to<K, I, lanes>(edit keys, edit indexes, start, end, limit.previous())
}

fn partition_up_to<K: Item, I: Item, lanes>(
  edit keys: [K],
  edit indexes: [I],
  start: Size,
  end: Size,
  limit: K,
) -> Size {
  start + partition(edit keys[start..end], edit beside(edit indexes, start, end), limit)
}
