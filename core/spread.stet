// Partitions a long list on every core.
//
// The sample says about where the two sides will meet. Each side is cut into slices, and each core
// takes a slice from both and trades keys between them. So nearly every key reaches its side in one
// pass, and the few that are left over are swapped afterward.
//
// The number of slices is fixed, so that the result doesn't depend on the number of cores.

import parallel
import ./items { Item, are_paired, index_count }
import ./moves { swap_ranges }
import ./partition { partition_pair, partition_singly }
import ./pivot { Pivot }
import ./sift

const pairs = 32

// How many of each slice's keys belong on the left. The slices of the left side come first.
type Counts = [Size; 2 * pairs]

// Moves the keys that are at most the pivot's limit in front of the others, and returns how many
// there are. It's fastest if the pivot's estimates are good.
pub fn partition<K: Item, I: Item>(edit keys: [K], edit indexes: [I], pivot: Pivot<K>) -> Size {
  require pivot.left_size <= keys.size, are_paired(keys, indexes)

  low_size = pivot.left_size / pairs
  slices = Slices { low_size, high_size: keys.size / pairs - low_size }
  (middle, end) = (slices.start(pairs), slices.start(2 * pairs))
  index_middle = index_count<I>(middle)
  counts = partition_pairs(
    edit keys[..middle],
    edit indexes[..index_middle],
    edit keys[middle..],
    edit indexes[index_middle..],
    slices,
    pivot,
  )

  boundary = swap_leftovers(edit keys, edit indexes, slices, counts)
  partition_singly(edit keys, edit indexes, boundary, end, pivot.limit)
}

type Slices { low_size: Size, high_size: Size }

fn Slices.start(self, slice: Size) -> Size {
  min(slice, pairs) * @low_size + max(0, slice - pairs) * @high_size
}

fn partition_pairs<K: Item, I: Item>(
  edit low_keys: [K],
  edit low_indexes: [I],
  edit high_keys: [K],
  edit high_indexes: [I],
  slices: Slices,
  pivot: Pivot<K>,
) -> Counts {
  Slices { low_size, high_size } = slices
  (low_index_size, high_index_size) = (index_count<I>(low_size), index_count<I>(high_size))
  var found: [(Size, Size); pairs] = [(0, 0); pairs]
  parallel.each_index(pairs, pair => {
    found[pair] = split_pair(
      edit low_keys.chunk(pair, low_size),
      edit low_indexes.chunk(pair, low_index_size),
      edit high_keys.chunk(pair, high_size),
      edit high_indexes.chunk(pair, high_index_size),
      pivot,
    )
  })

  var counts: Counts = [0; 2 * pairs]
  for pair in 0..pairs { (counts[pair], counts[pairs + pair]) = found[pair] }
  counts
}

fn split_pair<K: Item, I: Item>(
  edit low_keys: [K],
  edit low_indexes: [I],
  edit high_keys: [K],
  edit high_indexes: [I],
  pivot: Pivot<K>,
) -> (Size, Size) {
  if pivot.moves_few {
    (
      sift.to_back(edit low_keys, edit low_indexes, pivot.limit),
      sift.to_front(edit high_keys, edit high_indexes, pivot.limit),
    )
  } else {
    partition_pair(edit low_keys, edit low_indexes, edit high_keys, edit high_indexes, pivot.limit)
  }
}

// Joins slices that are each partitioned, and returns where the two sides meet.
fn swap_leftovers<K: Item, I: Item>(
  edit keys: [K],
  edit indexes: [I],
  slices: Slices,
  counts: Counts,
) -> Size {
  boundary = counts.sum(count => Int(count))

  // The keys that belong on the left are taken from `donor`, and none is before `taken`.
  var donor = 0, taken = boundary
  for slice in 0..2 * pairs {
    var at = slices.start(slice) + counts[slice]
    end = min(slices.start(slice + 1), boundary)
    while at < end {
      decreases (2 * pairs - donor, end - at)

      taken = max(taken, slices.start(donor))
      count = min(end - at, slices.start(donor) + counts[donor] - taken)
      if count > 0 {
        swap_ranges(edit keys, edit indexes, at, taken, count)
        at += count
        taken += count
      } else {
        donor += 1
      }
    }
  }

  boundary
}
