// Partitions a long list on every core.
//
// The sample says about where the two sides will meet. Each side is cut into slices, and each core
// takes a slice from both and trades keys between them. So nearly every key reaches its side in one
// pass, and the few that are left over are swapped afterward.
//
// The number of slices is fixed, so that the result doesn't depend on the number of cores.

import parallel
import ./items { Item, are_paired, index_count }
import ./moves { swap_ranges }
import ./partition { partition_pair, partition_singly }
import ./pivot { Pivot }
import ./sift

const pairs = 32

// How many of each slice's keys belong on the left. The slices of the left side come first.
type Counts = [Size; 2 * pairs]

// Moves the keys up to the pivot's limit in front of the others, and returns how many there are.
// It's fastest if the pivot's estimates are good.
pub fn partition<K: Item, I: Item>(edit keys: [K], edit indexes: [I], pivot: Pivot<K>) -> Size {
  require pivot.left_size <= keys.size, are_paired(keys, indexes)
  claim result <= keys.size

  low_size = pivot.left_size / pairs
  slices = Slices { low_size, high_size: keys.size / pairs - low_size }
  (middle, end) = (slices.start(pairs), slices.end())
  index_middle = index_count<I>(middle)
  counts = partition_pairs(
    edit keys[..middle],
    edit indexes[..index_middle],
    edit keys[middle..],
    edit indexes[index_middle..],
    slices,
    pivot,
  )

  // allow(slow-guard): it looks at 64 counts, once for millions of keys.
  boundary = swap_leftovers(edit keys, edit indexes, slices, counts)
  partition_singly(
    edit keys,
    edit indexes,
    boundary,
    end,
    key => pivot.direction.is_up_to(key, pivot.limit),
  )
}

type Slices { low_size: Size, high_size: Size }

inline fn Slices.start(self, slice: Size) -> Int {
  if slice < pairs { slice * @low_size } else { pairs * @low_size + (slice - pairs) * @high_size }
}

inline fn Slices.size(self, slice: Size) -> Size {
  if slice < pairs { @low_size } else { @high_size }
}

inline fn Slices.end(self) -> Int { pairs * (@low_size + @high_size) }

fn partition_pairs<K: Item, I: Item>(
  edit low_keys: [K],
  edit low_indexes: [I],
  edit high_keys: [K],
  edit high_indexes: [I],
  slices: Slices,
  pivot: Pivot<K>,
) -> Counts {
  require low_keys.size == pairs * slices.low_size, are_paired(low_keys, low_indexes)
  require high_keys.size >= pairs * slices.high_size, are_paired(high_keys, high_indexes)
  claim every slice in 0..2 * pairs { result[slice] <= slices.size(slice) }

  Slices { low_size, high_size } = slices
  (low_index_size, high_index_size) = (index_count<I>(low_size), index_count<I>(high_size))
  var found: [(Size, Size); pairs] = [(0, 0); pairs]
  parallel.each_index(pairs, pair => {
    found[pair] = split_pair(
      edit low_keys.chunk(pair, low_size),
      edit low_indexes.chunk(pair, low_index_size),
      edit high_keys.chunk(pair, high_size),
      edit high_indexes.chunk(pair, high_index_size),
      pivot,
    )
  })

  var counts: Counts = [0; 2 * pairs]
  for pair in 0..pairs { (counts[pair], counts[pairs + pair]) = found[pair] }
  counts
}

fn split_pair<K: Item, I: Item>(
  edit low_keys: [K],
  edit low_indexes: [I],
  edit high_keys: [K],
  edit high_indexes: [I],
  pivot: Pivot<K>,
) -> (Size, Size) {
  require are_paired(low_keys, low_indexes), are_paired(high_keys, high_indexes)
  claim result.0 <= low_keys.size and result.1 <= high_keys.size

  // Each direction gets its own copy of the loops.
  Pivot { limit, moves_few, .. } = pivot
  match pivot.direction {
    :ascending => split_pair_by(
      edit low_keys,
      edit low_indexes,
      edit high_keys,
      edit high_indexes,
      moves_few,
      key => key <= limit,
    )
    :descending => split_pair_by(
      edit low_keys,
      edit low_indexes,
      edit high_keys,
      edit high_indexes,
      moves_few,
      key => key >= limit,
    )
  }
}

inline fn split_pair_by<K: Item, I: Item>(
  edit low_keys: [K],
  edit low_indexes: [I],
  edit high_keys: [K],
  edit high_indexes: [I],
  moves_few: Bool,
  goes_left: pure fn(K) -> Bool,
) -> (Size, Size) {
  if moves_few {
    (
      sift.to_back(edit low_keys, edit low_indexes, goes_left),
      sift.to_front(edit high_keys, edit high_indexes, goes_left),
    )
  } else {
    partition_pair(edit low_keys, edit low_indexes, edit high_keys, edit high_indexes, goes_left)
  }
}

// Joins slices that are each partitioned, and returns where the two sides meet. The first slice
// that has keys for the right trades them with the last that has keys for the left.
fn swap_leftovers<K: Item, I: Item>(
  edit keys: [K],
  edit indexes: [I],
  slices: Slices,
  take counts: Counts,
) -> Size {
  require slices.end() <= keys.size, are_paired(keys, indexes)
  require every slice in 0..2 * pairs { counts[slice] <= slices.size(slice) }
  claim result <= slices.end()

  var front = 0, back = 2 * pairs - 1
  while front < back {
    invariant every slice in 0..2 * pairs { counts[slice] <= slices.size(slice) }
    decreases back - front

    count = min(slices.size(front) - counts[front], counts[back])
    counts[back] -= count
    first = slices.start(front) + counts[front]
    swap_ranges(edit keys, edit indexes, first, slices.start(back) + counts[back], count)
    counts[front] += count
    if counts[back] == 0 { back -= 1 } else { front += 1 }
  }

  slices.start(front) + counts[front]
}
