// Merges two neighboring sorted runs in place, on every core.
//
// The top of the first run trades places with as many keys from the bottom of the second, after
// which neither side needs a key from the other. Each side is then two runs again:
//
//     1 3 5 7 | 2 4 6 8   becomes   1 3 | 2 4   and   5 7 | 6 8

import ./directions { Direction }
import ./items { Item, are_paired }
import ./moves { on_both_sides, swap_ranges, task_size }
import ./ranks { Ranks }
import ./runs { Runs }
import ./small { FullScratch }

// Merges the runs that meet at `middle`, as far as the wanted ranks need. They must hold no NaN.
pub fn merge<K: Item, I: Item>(
  edit keys: [K],
  edit indexes: [I],
  middle: Size,
  wanted: Ranks,
  direction: Direction,
) {
  require middle <= keys.size, are_paired(keys, indexes)

  // Each round of trades can move half the keys, so this stops at about eight shares.
  merge_in_shares(
    edit keys,
    edit indexes,
    middle,
    wanted,
    direction,
    max(task_size, wanted.count() / 6),
  )
}

// The ends of the groups are only listed if there are this many keys for each rank. So the list
// takes next to no memory.
const keys_per_rank = 1024

// Like `merge`, and the other keys that tie with a wanted one are left right beside it.
pub fn merge_groups<K: Item, I: Item>(
  edit keys: [K],
  edit indexes: [I],
  middle: Size,
  wanted: Ranks,
  direction: Direction,
) {
  require middle <= keys.size, are_paired(keys, indexes)

  Ranks { from, to, .. } = whole_groups(keys, middle, wanted, direction)
  is_sparse = wanted.is_listed() and wanted.count() <= keys.size / keys_per_rank
  ends: List<Int> = if is_sparse { group_ends(keys, middle, wanted, direction) } else { [] }
  merge(edit keys, edit indexes, middle, Ranks { from, to, listed: ends }, direction)
}

fn merge_in_shares<K: Item, I: Item>(
  edit keys: [K],
  edit indexes: [I],
  middle: Size,
  wanted: Ranks,
  direction: Direction,
  share_size: Size,
) {
  require middle <= keys.size, are_paired(keys, indexes), share_size >= 16
  decreases keys.size

  runs = Runs { start: 0, middle, end: keys.size }.trimmed(keys, direction)
  if wanted.between(runs.start, runs.end).size() == 0 { return }
  if runs.size() <= share_size { return merge_alone(edit keys, edit indexes, runs, direction) }

  cut = if runs.is_uneven() { runs.start + runs.size() / 2 } else { middle }
  (front, back) = trade(edit keys, edit indexes, runs, cut, direction)

  // A cut inside the longer run leaves three runs on one side, until the short ones are merged.
  var middles: [Size; 2] = [front.middle, back.middle - cut]
  if cut > middle {
    merge_alone(edit keys, edit indexes, front, direction)
    middles[0] = middle
  } else if cut < middle {
    merge_alone(edit keys, edit indexes, back, direction)
    middles[1] = middle - cut
  }

  ranks = [wanted.between(0, cut), wanted.between(cut, keys.size)]
  _ = on_both_sides(
    edit keys,
    edit indexes,
    cut,
    cut,
    (side, edit side_keys, edit side_indexes) => {
      // allow(deep-input): each side is at least a sixteenth smaller.
      merge_in_shares(
        edit side_keys,
        edit side_indexes,
        middles[side],
        ranks[side],
        direction,
        share_size,
      )
    },
  )
}

fn merge_alone<K: Item, I: Item>(
  edit keys: [K],
  edit indexes: [I],
  runs: Runs,
  direction: Direction,
) {
  require runs.end <= keys.size, are_paired(keys, indexes)

  var scratch = FullScratch<K, I> {}
  runs.merge(edit keys, edit indexes, direction, edit scratch)
}

// Swaps keys between the runs so that none before `cut` belongs after any from there on. Returns
// the two runs that the keys then begin with, and the two that they end with.
fn trade<K: Item, I: Item>(
  edit keys: [K],
  edit indexes: [I],
  runs: Runs,
  cut: Size,
  direction: Direction,
) -> (Runs, Runs) {
  require runs.start <= cut <= runs.end <= keys.size, are_paired(keys, indexes)
  claim result.0.end <= cut <= result.1.start and result.1.end == runs.end

  Runs { start, middle, end } = runs
  taken = taken_before(keys, runs, cut, direction)
  count = taken - max(0, cut - middle)
  swap_ranges(edit keys, edit indexes, cut - taken, middle + taken - count, count)
  (
    Runs { start, middle: cut - taken, end: min(cut, middle) },
    Runs { start: max(cut, middle), middle: middle + taken, end },
  )
}

// How many keys of the second run belong before `cut`.
fn taken_before<K: Item>(keys: [K], runs: Runs, cut: Size, direction: Direction) -> Size {
  require runs.start <= cut <= runs.end <= keys.size
  claim cut - runs.middle <= result <= min(cut - runs.start, runs.end - runs.middle)

  Runs { start, middle, end } = runs
  var taken = max(0, cut - middle), most = min(cut - start, end - middle)
  while taken < most {
    guess = (taken + most) / 2
    if direction.is_before(keys[middle + guess], keys[cut - guess - 1]) {
      taken = guess + 1
    } else {
      most = guess
    }
  }

  taken
}

// Widens the wanted ranks of a merge, to take in the keys that tie with the first or the last, and
// all that lies between those.
fn whole_groups<K: Item>(keys: [K], middle: Size, wanted: Ranks, direction: Direction) -> Ranks {
  from wanted
  require middle <= keys.size

  Ranks { from, to, .. } = wanted.between(0, keys.size)
  if from == to { return wanted }
  Ranks {
    from: group_at(keys, middle, from, direction).0,
    to: group_at(keys, middle, to - 1, direction).1,
  }
}

// Lists the first and the last rank of each group of ties that has a wanted rank. Once those are in
// place, so is the group.
fn group_ends<K: Item>(keys: [K], middle: Size, wanted: Ranks, direction: Direction) -> List<Int> {
  require middle <= keys.size

  var ends = List<Int>(), done: Size = 0
  while done < keys.size {
    decreases keys.size - done

    left = wanted.between(done, keys.size)
    if left.size() == 0 { break }
    (start, end) = group_at(keys, middle, done + left.from, direction)
    ends.extend([start, end - 1])
    done = end
  }

  ends
}

// Where the keys that tie with the one at `rank` would start and end, once they're merged.
fn group_at<K: Item>(keys: [K], middle: Size, rank: Size, direction: Direction) -> (Size, Size) {
  require middle <= keys.size, rank < keys.size
  claim result.0 <= rank < result.1

  tied = key_at(keys, middle, rank, direction)
  (
    min(rank, count_leading(keys, middle, key => direction.is_before(key, tied))),
    max(rank + 1, count_leading(keys, middle, key => direction.is_up_to(key, tied))),
  )
}

// The key that merging would put at `rank`.
fn key_at<K: Item>(keys: [K], middle: Size, rank: Size, direction: Direction) -> K {
  require middle <= keys.size, rank < keys.size

  taken = taken_before(keys, Runs { start: 0, middle, end: keys.size }, rank, direction)
  (first, second) = (rank - taken, middle + taken)
  is_second =
    first == middle or (second < keys.size and direction.is_before(keys[second], keys[first]))
  keys[if is_second { second } else { first }]
}

// How many keys pass a test, if those are at the front of each run.
inline fn count_leading<K: Item>(keys: [K], middle: Size, passes: fn(K) -> Bool) -> Size {
  keys[..middle].partition_point(passes) + keys[middle..].partition_point(passes)
}
