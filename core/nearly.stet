// Sorts keys that are each near their place already, such as timestamps that arrived a little late.
//
// It's a merge sort. Such runs only overlap at their ends, so the merges have little to do, and
// nearly all the time goes on one pass through the network. Any other input takes n log n steps.

import ./directions { Direction }
import ./items { Item, are_paired, beside }
import ./merge { merge }
import ./moves { on_both_sides, task_size }
import ./ranks { Ranks }
import ./runs { Runs }
import ./scans { has_nan }
import ./small { FullScratch }

const block_size = 2048

// Whether a sample finds few keys more than a block out of place, and none very far.
pub fn seems_in_order<K: Item>(keys: [K], direction: Direction) -> Bool {
  require keys.size >= 2 * block_size

  probes = min(1024, keys.size / (2 * block_size))
  step = keys.size / probes
  far = probes.ceil_div(64)
  var misplaced = 0
  for probe in 0..probes {
    at = probe * step
    if probe >= far and not direction.is_up_to(keys[at - far * step], keys[at]) { return false }
    misplaced += Int(not direction.is_up_to(keys[at], keys[at + block_size]))
  }

  misplaced <= probes / 16
}

// Returns whether it sorted the keys. If it meets a NaN, it leaves them in some other order.
pub fn try_sort<K: Item, I: Item>(
  edit keys: [K],
  edit indexes: [I],
  direction: Direction,
  may_hold_nan: Bool,
) -> Bool {
  require are_paired(keys, indexes)
  claim result or may_hold_nan
  decreases keys.size

  if keys.size < 2 * task_size {
    return try_sort_on_one_core(edit keys, edit indexes, direction, may_hold_nan)
  }

  middle = keys.size / 2
  halves = on_both_sides(
    edit keys,
    edit indexes,
    middle,
    middle,
    (_, edit half, edit half_indexes) => {
      // allow(deep-input): it halves the keys.
      try_sort(edit half, edit half_indexes, direction, may_hold_nan)
    },
  )

  if halves != (true, true) { return false }
  merge(edit keys, edit indexes, middle, Ranks.range(0, keys.size), direction)
  true
}

fn try_sort_on_one_core<K: Item, I: Item>(
  edit keys: [K],
  edit indexes: [I],
  direction: Direction,
  may_hold_nan: Bool,
) -> Bool {
  require are_paired(keys, indexes), keys.size < 2 * task_size
  claim result or may_hold_nan

  var scratch = FullScratch<K, I> {}
  blocks = keys.size.ceil_div(block_size)
  for block in 0..blocks {
    start = block * block_size
    end = min(start + block_size, keys.size)
    if may_hold_nan and has_nan(keys[start..end]) { return false }
    direction.sort_oriented(edit keys[start..end], (edit oriented) => {
      small.sort(edit oriented, edit beside(edit indexes, start, end), edit scratch)
    })
  }

  for round in 0..blocks.bit_width() {
    width = block_size << round
    for pair in 0..(keys.size + width - 1) / (2 * width) {
      start = 2 * pair * width
      runs = Runs { start, middle: start + width, end: min(start + 2 * width, keys.size) }
      runs.merge(edit keys, edit indexes, direction, edit scratch)
    }
  }

  true
}
