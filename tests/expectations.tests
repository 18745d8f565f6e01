// Compares a sort with Stet's own plain sort, which also puts NaNs last.

import lanesort { Direction }
import ../core/checks {
  expect_own_indexes, expect_same_order, negative_zeros, positions, sorted_in,
}
import ../core/items { Item }
import ./calls { Cores }

// Expects a call and its indexed form to put `from..to` in place. Sorting each side by itself then
// has to finish the job.
pub fn expect_in_place<K: Item>(
  input: [K],
  from: Size,
  to: Size,
  direction: Direction,
  sort: fn(edit [K]),
  sort_indexed: fn(edit [K], edit [u32]),
) {
  var bare = copy input, keys = copy input, indexes = positions(input.size)
  sort(edit bare)
  sort_indexed(edit keys, edit indexes)

  expected = sorted_in(input, direction)
  for found in [bare, keys] {
    (before, after) = (sorted_in(found[..from], direction), sorted_in(found[to..], direction))
    expect_same_order(before + found[from..to].list() + after, expected)
  }

  expect negative_zeros(bare) == negative_zeros(input)
  expect_own_indexes(input, keys, indexes)
}

// Tries the whole sort in both modules.
pub fn expect_sorts<K: Item>(input: [K], direction: Direction) {
  for cores in Cores.all {
    expect_in_place(
      input,
      0,
      input.size,
      direction,
      (edit keys) => cores.sort(edit keys, direction),
      (edit keys, edit indexes) => cores.sort_indexed(edit keys, edit indexes, direction),
    )
  }
}

// Tries a range of ranks in both modules.
pub fn expect_sorts_ranks<K: Item>(input: [K], from: Size, to: Size, direction: Direction) {
  for cores in Cores.all {
    expect_in_place(
      input,
      from,
      to,
      direction,
      (edit keys) => cores.sort_ranks(edit keys, from, to, direction),
      (edit keys, edit indexes) => cores.sort_ranks_indexed(
        edit keys,
        edit indexes,
        from,
        to,
        direction,
      ),
    )
  }
}
