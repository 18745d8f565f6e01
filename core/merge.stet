// Merges two neighboring sorted runs in place, on every core.
//
// The top of the first run trades places with as many keys from the bottom of the second, after
// which neither side needs a key from the other. Each side is then two runs again:
//
//     1 3 5 7 | 2 4 6 8   becomes   1 3 | 2 4   and   5 7 | 6 8

import ./directions { Direction }
import ./items { Item, are_paired }
import ./moves { on_both_sides, swap_ranges, task_size }
import ./ranks { Ranks }
import ./runs { Runs }
import ./small { FullScratch }

// Merges the runs that meet at `middle`, as far as the wanted ranks need. They must hold no NaN.
pub fn merge<K: Item, I: Item>(
  edit keys: [K],
  edit indexes: [I],
  middle: Size,
  wanted: Ranks,
  direction: Direction,
) {
  require middle <= keys.size, are_paired(keys, indexes)

  // Each round of trades can move half the keys, so this stops at about eight shares.
  merge_in_shares(
    edit keys,
    edit indexes,
    middle,
    wanted,
    direction,
    max(task_size, wanted.count() / 6),
  )
}

// Like `merge`, where runs of up to `share_size` keys in all are merged whole, by one core.
pub fn merge_in_shares<K: Item, I: Item>(
  edit keys: [K],
  edit indexes: [I],
  middle: Size,
  wanted: Ranks,
  direction: Direction,
  share_size: Size,
) {
  require middle <= keys.size, are_paired(keys, indexes), share_size >= 16
  decreases keys.size

  runs = Runs { start: 0, middle, end: keys.size }.trimmed(keys, direction)
  if wanted.between(runs.start, runs.end).is_empty() { return }
  if runs.size() <= share_size {
    return merge_on_one_core(edit keys, edit indexes, runs, direction)
  }

  cut = if runs.is_uneven() { runs.start + runs.size() / 2 } else { middle }
  (front, back) = trade(edit keys, edit indexes, runs, cut, direction)

  // A cut inside the longer run leaves three runs on one side, until the short ones are merged.
  var middles: [Size; 2] = [front.middle, back.middle - cut]
  if cut > middle {
    merge_on_one_core(edit keys, edit indexes, front, direction)
    middles[0] = middle
  } else if cut < middle {
    merge_on_one_core(edit keys, edit indexes, back, direction)
    middles[1] = middle - cut
  }

  ranks = [wanted.between(0, cut), wanted.between(cut, keys.size)]
  _ = on_both_sides(
    edit keys,
    edit indexes,
    cut,
    cut,
    (side, edit side_keys, edit side_indexes) => {
      // allow(deep-input): each side is at least a sixteenth smaller.
      merge_in_shares(
        edit side_keys,
        edit side_indexes,
        middles[side],
        ranks[side],
        direction,
        share_size,
      )
    },
  )
}

fn merge_on_one_core<K: Item, I: Item>(
  edit keys: [K],
  edit indexes: [I],
  runs: Runs,
  direction: Direction,
) {
  require runs.end <= keys.size, are_paired(keys, indexes)

  var scratch = FullScratch<K, I> {}
  runs.merge(edit keys, edit indexes, direction, edit scratch)
}

// Swaps keys between the runs so that none before `cut` belongs after any from there on. Returns
// the two runs that the keys then begin with, and the two that they end with.
fn trade<K: Item, I: Item>(
  edit keys: [K],
  edit indexes: [I],
  runs: Runs,
  cut: Size,
  direction: Direction,
) -> (Runs, Runs) {
  require runs.start <= cut <= runs.end <= keys.size, are_paired(keys, indexes)
  claim result.0.end <= cut <= result.1.start and result.1.end == runs.end

  Runs { start, middle, end } = runs
  taken = taken_before(keys, runs, cut, direction)
  count = taken - max(0, cut - middle)
  swap_ranges(edit keys, edit indexes, cut - taken, middle + taken - count, count)
  (
    Runs { start, middle: cut - taken, end: min(cut, middle) },
    Runs { start: max(cut, middle), middle: middle + taken, end },
  )
}

// How many keys of the second run belong before `cut`.
fn taken_before<K: Item>(keys: [K], runs: Runs, cut: Size, direction: Direction) -> Size {
  require runs.start <= cut <= runs.end <= keys.size
  claim cut - runs.middle <= result <= min(cut - runs.start, runs.end - runs.middle)

  Runs { start, middle, end } = runs
  var taken = max(0, cut - middle), most = min(cut - start, end - middle)
  while taken < most {
    guess = (taken + most) / 2
    if direction.is_before(keys[middle + guess], keys[cut - guess - 1]) {
      taken = guess + 1
    } else {
      most = guess
    }
  }

  taken
}

// The key that merging would put at `rank`.
pub fn key_at<K: Item>(keys: [K], middle: Size, rank: Size, direction: Direction) -> K {
  require middle <= keys.size, rank < keys.size

  taken = taken_before(keys, Runs { start: 0, middle, end: keys.size }, rank, direction)
  (first, second) = (rank - taken, middle + taken)
  is_second =
    first == middle or (second < keys.size and direction.is_before(keys[second], keys[first]))
  keys[if is_second { second } else { first }]
}
