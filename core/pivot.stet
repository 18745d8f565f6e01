// Chooses a pivot from a sorted sample of a list.

import ./directions { Direction }
import ./items { Item, NoIndex, no_indexes }
import ./ranks { Ranks }
import ./scans { is_nan }
import ./small { Scratch }

// The fewest keys that a pivot can be chosen from.
pub const min_size = 32

// 2^64 divided by the golden ratio. Its multiples spread evenly, and have no short period.
const golden_step: u64 = 0x9e37_79b9_7f4a_7c15

pub data Pivot<K: Item> {
  // Keys up to this go left. The sample has keys on both sides of it, unless they're all equal.
  limit: K,
  direction: Direction,
  // About how many keys will go left.
  left_size: Size,
  // Whether nearly every key seems to be on its side already. It asks more of narrow keys, since a
  // full partition of those is cheaper.
  moves_few: Bool,
  // The ends of the sample.
  least: K,
  greatest: K,
  // A rough number of distinct values in the list, going by how many the sample repeats.
  variety: Size,
}

// Whether every key in the sample equals the limit.
pub fn Pivot.seems_all_equal(self) -> Bool { @least == @greatest }

// A NaN in the sample counts as the infinity that comes last.
pub fn choose<K: Item>(keys: [K], wanted: Ranks, direction: Direction) -> Pivot<K> {
  require min_size <= keys.size, wanted.to <= keys.size
  claim result.left_size <= keys.size

  if keys.size < 1 << 16 {
    choose_among<K, min_size>(keys, wanted, direction)
  } else if keys.size < 1 << 22 {
    choose_among<K, 256>(keys, wanted, direction)
  } else {
    choose_among<K, 2048>(keys, wanted, direction)
  }
}

fn choose_among<K: Item, count>(keys: [K], wanted: Ranks, direction: Direction) -> Pivot<K> {
  require count <= keys.size, wanted.to <= keys.size
  claim result.left_size <= keys.size

  taken = sample<K, count>(keys, direction)
  var sorted = copy taken, indexes = no_indexes()
  var scratch = Scratch<K, NoIndex, count> {}
  small.sort(edit sorted, edit indexes, edit scratch)
  limit = limit_at(sorted, aim(count, keys.size, wanted))
  going_left = sorted.count(key => key <= limit)
  var repeats = 0
  for at in 1..count { repeats += Int(sorted[at - 1] == sorted[at]) }
  ends = (direction.oriented(sorted[0]), direction.oriented(sorted[count - 1]))
  (least, greatest) = if direction is :ascending { ends } else { (ends.1, ends.0) }
  Pivot {
    limit: direction.oriented(limit),
    direction,
    left_size: keys.size / count * going_left,
    moves_few: taken[going_left..].count(key => key <= limit) <= count * K.bytes / 256,
    least,
    greatest,
    variety: count * (count - repeats) / (2 * repeats + 1),
  }
}

// Returns the pivot's rank in the sample. That's the median, unless all the wanted ranks are in one
// half of the list. Then it's just past them, so that one split rules out most of the keys.
inline fn aim(sample_size: Size, size: Size, wanted: Ranks) -> Int {
  stretch = size / sample_size
  median = sample_size / 2
  if wanted.to < size / 2 {
    min(median, with_margin(wanted.to / stretch))
  } else if wanted.from > size / 2 {
    max(median, sample_size - 1 - with_margin((size - wanted.from) / stretch))
  } else {
    median
  }
}

// A pivot that falls short wastes a whole pass, so this adds about two standard deviations.
inline fn with_margin(sample_rank: Size) -> Int { sample_rank + 2 * (sample_rank + 1).isqrt() }

// The keys that tie with the one at `rank` go to the side that leaves the split more even.
fn limit_at<K: Item>(sorted: [K], rank: Int) -> K {
  require 0 <= rank < sorted.size

  key = sorted[rank]
  below = sorted.count(other => other < key)
  above = sorted.count(other => other > key)
  if below > above and key.previous() is some(limit) { limit } else { key }
}

// Takes one key from each of equal stretches of the list, and orients it. The place within a
// stretch varies, so that a repeating pattern can't line up with the sample.
fn sample<K: Item, count>(keys: [K], direction: Direction) -> [K; count] {
  require count <= keys.size

  stretch = keys.size / count
  var taken: [K; count] = [0; count], phase = u64(keys.size) *% golden_step
  for at in 0..count {
    phase = phase +% golden_step
    key = direction.oriented(keys[at * stretch + place_in(stretch, phase)])
    taken[at] = if K.infinite() is some(infinity) and is_nan(key) { infinity } else { key }
  }

  taken
}

// Scales a fraction of 2^64 to a place in a stretch.
fn place_in(stretch: Size, fraction: u64) -> Size {
  require stretch > 0
  claim result < stretch

  Int(fraction.mul_high(u64(stretch)))
}
