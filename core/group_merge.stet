// Merges two sorted runs so that each group of equal keys that has a wanted rank is in one piece.
//
// A plain merge stops once the wanted ranks are in place, which can leave such a group parted. But
// searching the runs shows where each group will start and end, so this asks for those ranks too.

import ./directions { Direction }
import ./items { Item, are_paired }
import ./merge { key_at, merge }
import ./ranks { Ranks }

// The ends of the groups are only listed if there are this many keys for each rank. So the list
// takes next to no memory.
const keys_per_rank = 1024

// Merges the runs that meet at `middle`, as far as the wanted ranks' groups need. They must hold no
// NaN.
pub fn merge_groups<K: Item, I: Item>(
  edit keys: [K],
  edit indexes: [I],
  middle: Size,
  wanted: Ranks,
  direction: Direction,
) {
  require middle <= keys.size, are_paired(keys, indexes)

  if wanted.is_listed() and wanted.count() <= keys.size / keys_per_rank {
    ends = group_ends(keys, middle, wanted, direction)
    merge(edit keys, edit indexes, middle, Ranks.exactly(ends, keys.size), direction)
  } else {
    range = range_once_merged(keys, middle, wanted, direction)
    merge(edit keys, edit indexes, middle, range, direction)
  }
}

// The range that will reach from the start of the first wanted rank's group to the end of the last
// one's.
fn range_once_merged<K: Item>(
  keys: [K],
  middle: Size,
  wanted: Ranks,
  direction: Direction,
) -> Ranks {
  from constants
  require middle <= keys.size

  Ranks { from, to, .. } = wanted.between(0, keys.size)
  if from == to { return Ranks.range(0, 0) }
  Ranks.range(
    group_at(keys, middle, from, direction).0,
    group_at(keys, middle, to - 1, direction).1,
  )
}

// Lists the first and the last rank of each group that has a wanted rank. Once those are in
// place, so is the group.
fn group_ends<K: Item>(keys: [K], middle: Size, wanted: Ranks, direction: Direction) -> List<Int> {
  require middle <= keys.size

  var ends = List<Int>(), done: Size = 0
  while done < keys.size {
    decreases keys.size - done

    left = wanted.between(done, keys.size)
    if left.is_empty() { break }
    (start, end) = group_at(keys, middle, done + left.from, direction)
    ends.extend([start, end - 1])
    done = end
  }

  ends
}

// Where the keys that tie with the one at `rank` would start and end, once they're merged.
fn group_at<K: Item>(keys: [K], middle: Size, rank: Size, direction: Direction) -> (Size, Size) {
  require middle <= keys.size, rank < keys.size
  claim result.0 <= rank < result.1

  tied = key_at(keys, middle, rank, direction)
  (
    min(rank, count_leading(keys, middle, key => direction.is_before(key, tied))),
    max(rank + 1, count_leading(keys, middle, key => direction.is_up_to(key, tied))),
  )
}

// How many keys pass a test, if those are at the front of each run.
inline fn count_leading<K: Item>(keys: [K], middle: Size, passes: fn(K) -> Bool) -> Size {
  keys[..middle].partition_point(passes) + keys[middle..].partition_point(passes)
}
