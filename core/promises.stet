// The terms of the claims about a sort's result. None of them uses the code that sorts.

import ./directions { Direction }
import ./items { Item }

// Whether `from..to` is in order, and every other key is on its correct side of those.
pub spec fn has_ranks_in_place<K: Item>(
  keys: [K],
  from: Int,
  to: Int,
  direction: Direction,
) -> Bool {
  (every at in 0..from { may_precede(keys[at], keys[from], direction) })
    and (every at in from + 1..to { may_precede(keys[at - 1], keys[at], direction) })
    and (every at in to..keys.size { may_precede(keys[to - 1], keys[at], direction) })
}

// Anything may come before a NaN, and a NaN before nothing else.
spec fn may_precede<K: Item>(a: K, b: K, direction: Direction) -> Bool {
  b != b or if direction is :ascending { a <= b } else { a >= b }
}

// Where `has_ranks_in_place` compares two keys that are equal, their indexes are in order.
pub spec fn has_ties_by_index<K: Item, I: Item>(
  keys: [K],
  indexes: [I],
  from: Int,
  to: Int,
) -> Bool {
  (every at in 0..from { has_tie_in_order(keys, indexes, at, from) })
    and (every at in from + 1..to { has_tie_in_order(keys, indexes, at - 1, at) })
    and (every at in to..keys.size { has_tie_in_order(keys, indexes, to - 1, at) })
}

spec fn has_tie_in_order<K: Item, I: Item>(
  keys: [K],
  indexes: [I],
  first: Int,
  second: Int,
) -> Bool {
  are_equal =
    keys[first] == keys[second] or (keys[first] != keys[first] and keys[second] != keys[second])
  not are_equal or indexes[first] <= indexes[second]
}

// Each key together with its index.
pub spec fn entries<K: Item, I: Item>(keys: [K], indexes: [I]) -> [(K, I?)] {
  range_list(0, keys.size).map(at => (keys[at], indexes.get(at)))
}

// Whether no key was lost, repeated or changed, and each still has its own index.
pub spec fn keeps_entries<K: Item, I: Item>(
  keys: [K],
  indexes: [I],
  old_keys: [K],
  old_indexes: [I],
) -> Bool {
  is_permutation(entries(keys, indexes), entries(old_keys, old_indexes))
}

pub spec fn has_no_nan<K: Item>(keys: [K]) -> Bool {
  every at in 0..keys.size { keys[at] == keys[at] }
}

pub spec fn is_ascending<K: Item>(keys: [K]) -> Bool {
  every at in 1..keys.size { keys[at - 1] <= keys[at] }
}

pub spec fn is_descending<K: Item>(keys: [K]) -> Bool {
  every at in 1..keys.size { keys[at - 1] >= keys[at] }
}
