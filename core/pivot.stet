// Chooses a pivot from a sorted sample of a range.

import ./items { Item, NoIndex, no_indexes }
import ./network

// A range of at least this many rows is worth a sample of 16 rows, in place of 2.
const large_range_rows = 1024

// 2^64 divided by the golden ratio. Its multiples spread evenly, and have no short period.
const golden_step: u64 = 0x9e37_79b9_7f4a_7c15

// Where the keys that equal the pivot go. They join a side if the sample shows that neither side
// will then be empty, and otherwise they're set apart in the middle.
pub type Ties = go_left | go_right | set_apart

pub data Pivot<K: Item> { key: K, ties: Ties }

// The ranks that the caller wants in order, which are `from..to`.
pub data Ranks { from: Size, to: Size }

// Chooses a pivot from `keys[start..end]`, which must hold no NaN.
pub fn choose<K: Item, lanes>(keys: [K], start: Size, end: Size, wanted: Ranks) -> Pivot<K> {
  require start + 2 * lanes <= end <= keys.size, start < wanted.to, wanted.from < end

  if end - start >= large_range_rows * lanes {
    from_sample(sorted_sample<K, lanes, 16>(keys, start, end), aim(16 * lanes, start, end, wanted))
  } else {
    from_sample(sorted_sample<K, lanes, 2>(keys, start, end), aim(2 * lanes, start, end, wanted))
  }
}

// Returns the pivot's rank in the sample. That's the median, unless all the wanted ranks are in one
// half of the range. Then it's just past them, so that one split rules out most of the keys.
inline fn aim(sample_size: Size, start: Size, end: Size, wanted: Ranks) -> Int {
  stretch = (end - start) / sample_size
  middle = (start + end) / 2
  median = sample_size / 2
  if wanted.to < middle {
    min(median, with_margin((wanted.to - start) / stretch))
  } else if wanted.from > middle {
    max(median, sample_size - 1 - with_margin((end - wanted.from) / stretch))
  } else {
    median
  }
}

// A pivot that falls short wastes a whole pass, so this adds about two standard deviations.
fn with_margin(sample_rank: Size) -> Int { sample_rank + 2 * (sample_rank + 1).isqrt() }

fn from_sample<K: Item>(sample: [K], rank: Int) -> Pivot<K> {
  require 0 <= rank < sample.size

  key = sample[rank]
  if sample[0] < key { return Pivot { key, ties: :go_right } }
  Pivot { key, ties: if key < sample[sample.size - 1] { :go_left } else { :set_apart } }
}

// Takes one key from each of equal stretches of the range. The place within a stretch varies, so
// that a repeating pattern can't line up with the sample.
fn sorted_sample<K: Item, lanes, height>(keys: [K], start: Size, end: Size) -> [K; lanes * height] {
  require start + lanes * height <= end <= keys.size

  stretch = (end - start) / (lanes * height)
  var sample: [K; lanes * height] = [0; lanes * height], indexes = no_indexes()
  var phase = u64(start + end) *% golden_step
  for at in 0..lanes * height {
    phase = phase +% golden_step
    sample[at] = keys[start + at * stretch + Int(phase.mul_high(u64(stretch)))]
  }

  network.sort_window<K, NoIndex, lanes, height>(edit sample, edit indexes, 0)
  sample
}
