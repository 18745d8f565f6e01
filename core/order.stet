// Looks for order that a list already has, and chooses how to sort it.

import parallel
import ./items { Item, are_paired, beside }
import ./merge { merge }
import ./moves { task_size }
import ./quicksort
import ./ranks { Ranks }
import ./scans { is_nan, is_run }
import ./small

// Puts the wanted ranks in order, with any NaNs last.
pub fn order<K: Item, I: Item>(edit keys: [K], edit indexes: [I], wanted: Ranks) {
  require wanted.to <= keys.size, are_paired(keys, indexes)

  if wanted.size() == 0 { return }

  // Finding a few ranks takes little more than one pass, so it can't afford a long search in vain.
  is_cheap = keys.size <= max(small.max_size, 2 * wanted.size())
  run = if is_cheap or seems_rising(keys) { rising_size(keys) } else { 0 }
  if run == keys.size { return }
  if is_run(keys, :descending) {
    keys.reverse()
    indexes.reverse()
    return
  }

  is_done =
    run > 0 and keys.size > small.max_size and try_merging(edit keys, edit indexes, run, wanted)
  if not is_done {
    _ = quicksort.sort(edit keys, edit indexes, wanted, :ascending)
  }
}

// Sorts the keys that follow a sorted `run` and merges the two, if that's faster than starting
// over.
fn try_merging<K: Item, I: Item>(
  edit keys: [K],
  edit indexes: [I],
  run: Size,
  wanted: Ranks,
) -> Bool {
  require run <= keys.size, are_paired(keys, indexes)

  size = keys.size
  rest = size - run
  if rising_size(keys[run..]) < rest {
    if rest > max(size / 32, wanted.size() / 2) { return false }
    all = Ranks { from: 0, to: rest }
    _ = quicksort.sort(edit keys[run..], edit beside(edit indexes, run, size), all, :ascending)
  }

  numbers = run + keys[run..].partition_point(key => not is_nan(key))
  merge(edit keys[..numbers], edit beside(edit indexes, 0, numbers), run, wanted, :ascending)
  true
}

fn seems_rising<K: Item>(keys: [K]) -> Bool {
  require not keys.is_empty()

  step = keys.size / 32
  for at in 1..32 {
    if not keys[(at - 1) * step] <= keys[at * step] { return false }
  }

  true
}

// Like `scans.rising_size`, on every core.
fn rising_size<K: Item>(keys: [K]) -> Size {
  claim result <= keys.size

  first = scans.rising_size(stretch(keys, 0))
  if first <= task_size { return first }

  starts = List.filled_by(keys.size.ceil_div(task_size), task => task * task_size)
  task = parallel.find_where(starts, start => not is_run(stretch(keys, start), :ascending))
    else return keys.size
  starts[task] + scans.rising_size(stretch(keys, starts[task]))
}

// One task's keys, and the first of the next task's.
inline fn stretch<K: Item>(keys: [K], start: Size) -> [K] {
  keys[start..].first_items(task_size + 1)
}
