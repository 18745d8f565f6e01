// Calls that leave out their choices, which calls.tests never does.

import lanesort
import ../core/checks { Shape, shaped, size_below }
import ../core/items { Item }
import ../one_core
import ./expectations { expect_in_place }

// Tries all the keys, the smallest `count` of them, and the last of those from `from` on, in each
// module.
fn expect_ascends<K: Item>(input: [K], from: Size, count: Size) {
  to = min(count, input.size)
  expect_in_place(input, 0, input.size, :ascending, lanesort.sort, lanesort.sort_indexed)
  expect_in_place(input, 0, input.size, :ascending, one_core.sort, one_core.sort_indexed)
  expect_in_place(
    input,
    0,
    to,
    :ascending,
    (edit keys) => lanesort.sort_smallest(edit keys, count),
    (edit keys, edit indexes) => lanesort.sort_smallest_indexed(edit keys, edit indexes, count),
  )
  expect_in_place(
    input,
    0,
    to,
    :ascending,
    (edit keys) => one_core.sort_smallest(edit keys, count),
    (edit keys, edit indexes) => one_core.sort_smallest_indexed(edit keys, edit indexes, count),
  )
  expect_in_place(
    input,
    from,
    to,
    :ascending,
    (edit keys) => lanesort.sort_ranks(edit keys, from, to),
    (edit keys, edit indexes) => lanesort.sort_ranks_indexed(edit keys, edit indexes, from, to),
  )
  expect_in_place(
    input,
    from,
    to,
    :ascending,
    (edit keys) => one_core.sort_ranks(edit keys, from, to),
    (edit keys, edit indexes) => one_core.sort_ranks_indexed(edit keys, edit indexes, from, to),
  )
}

test "a call with no choices ascends" (shape: Shape, seed: u32) {
  input = shaped(shape, size_below(10_000, seed), seed)
  expect_ascends(input, input.size / 3, input.size / 2 + 1)
}

test "a call with no choices puts NaNs last" {
  input = shaped(each(Shape.all), 9000).map(F64) + List.filled(each(0, 50), F64.nan())
  expect_ascends(input, 8000, each(9000, 9001))
}
