// Looks for order that a list already has, and chooses how to sort it.

import parallel
import ./directions { Direction }
import ./group_merge { merge_groups }
import ./items { Item, are_paired, beside }
import ./merge { merge }
import ./moves { task_size }
import ./parts { Work, pieces_take_less }
import ./quicksort
import ./ranks { Ranks }
import ./scans { is_nan, is_run }
import ./small

// What `order` does about the order that it finds. The wanted ranks get the same keys with any of
// these, but the other keys end up arranged differently.
pub data Options {
  // Reversing sorts all of a list that runs backward, but takes longer than finding a few ranks. If
  // this is false, it's only done when the list is short or at least half of its ranks are wanted.
  always_reverses: Bool = true,
  // Whether each group of equal keys that has a wanted rank has to end up in one piece. Only a
  // merge could part one, since a split sends equal keys to the same side.
  keeps_groups: Bool = false,
}

// Puts the wanted ranks in order, with any NaNs last.
pub fn order<K: Item, I: Item>(
  edit keys: [K],
  edit indexes: [I],
  wanted: Ranks,
  direction: Direction,
  options: Options = Options {},
) -> Work {
  require wanted.to <= keys.size, are_paired(keys, indexes)
  claim result.is_n_log_n(keys.size)

  if wanted.is_empty() { return Work {} }

  // Finding a few ranks takes little more than one pass, so it can't afford a long search in vain.
  is_cheap = keys.size <= max(small.max_size, 2 * wanted.count())
  run = if is_cheap or seems_like_run(keys, direction) { run_size(keys, direction) } else { 0 }
  if run == keys.size { return Work {} }

  if (is_cheap or options.always_reverses) and is_run(keys, direction.opposite()) {
    keys.reverse()
    indexes.reverse()
    return Work {}
  }

  if run > 0
      and keys.size > small.max_size
      and try_merging(edit keys, edit indexes, run, wanted, direction, options) is some(work) {
    return work
  }

  quicksort.sort(edit keys, edit indexes, wanted, direction)
}

// Like `order`, but it starts no thread and allocates nothing.
pub fn order_on_one_core<K: Item, I: Item>(
  edit keys: [K],
  edit indexes: [I],
  wanted: Ranks,
  direction: Direction,
) -> Work {
  require wanted.to <= keys.size, are_paired(keys, indexes)
  claim result.is_n_log_n(keys.size)

  if wanted.is_empty() or is_run(keys, direction) { return Work {} }
  if not is_run(keys, direction.opposite()) {
    return quicksort.sort_on_one_core(edit keys, edit indexes, wanted, direction)
  }

  keys.reverse()
  indexes.reverse()
  Work {}
}

// Sorts the keys that follow a sorted `run` and merges the two, if that's faster than starting
// over.
fn try_merging<K: Item, I: Item>(
  edit keys: [K],
  edit indexes: [I],
  run: Size,
  wanted: Ranks,
  direction: Direction,
  options: Options,
) -> Work? {
  require run <= keys.size, are_paired(keys, indexes)
  claim if result is some(work) { work.is_n_log_n(keys.size) }

  size = keys.size
  rest = size - run
  var work = Work {}
  if run_size(keys[run..], direction) < rest {
    if rest > max(size / 32, wanted.count() / 2) { return none }
    all = Ranks.range(0, rest)
    work = quicksort.sort(edit keys[run..], edit beside(edit indexes, run, size), all, direction)

    // The limit for the rest is within the whole list's.
    proof pieces_take_less(run, rest, size)
  }

  numbers = run + keys[run..].partition_point(key => not is_nan(key))
  edit run_keys = keys[..numbers]
  edit run_indexes = beside(edit indexes, 0, numbers)
  if options.keeps_groups {
    merge_groups(edit run_keys, edit run_indexes, run, wanted, direction)
  } else {
    merge(edit run_keys, edit run_indexes, run, wanted, direction)
  }

  work
}

fn seems_like_run<K: Item>(keys: [K], direction: Direction) -> Bool {
  require not keys.is_empty()

  step = keys.size / 32
  for at in 1..32 {
    if not direction.is_up_to(keys[(at - 1) * step], keys[at * step]) { return false }
  }

  true
}

// Like `scans.run_size`, on every core.
fn run_size<K: Item>(keys: [K], direction: Direction) -> Size {
  claim result <= keys.size

  first = scans.run_size(stretch(keys, 0), direction)
  if first <= task_size { return first }

  starts = List.filled_by(keys.size.ceil_div(task_size), task => task * task_size)
  task = parallel.find_where(starts, start => not is_run(stretch(keys, start), direction))
    else return keys.size
  starts[task] + scans.run_size(stretch(keys, starts[task]), direction)
}

// One task's keys, and the first of the next task's.
inline fn stretch<K: Item>(keys: [K], start: Size) -> [K] {
  keys[start..].first_items(task_size + 1)
}
