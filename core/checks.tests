// Inputs and checks that the tests share. Nothing here calls the package's sorts.

import random
import ./directions { Direction }
import ./items { Item }

pub type Shape =
  | scattered
  | few_values
  | two_values
  | mostly_one
  | equal
  | rising
  | falling
  | organ_pipe
  | sawtooth
  | nearly_sorted
  | jittered

pub fn shaped(shape: Shape, size: Size, seed: Int = 1) -> List<Int> {
  var rng = random.new(seed)
  List.filled_by(size, at => match shape {
    :scattered => Int.wrap(rng.next())
    :few_values => rng.below(12) - 6
    :two_values => rng.below(2)
    :mostly_one => if rng.chance(0.95) { 0 } else { rng.below(2000) - 1000 }
    :equal => 7
    :rising => at
    :falling => -at
    :organ_pipe => min(at, size - at)
    :sawtooth => at % 64
    :nearly_sorted => if rng.chance(0.02) { rng.below(size) } else { at }
    :jittered => at + rng.below(50)
  })
}

pub fn positions(size: Size) -> List<u32> { List.filled_by(size, at => u32(at)) }

// Whether two keys are the very same value. It tells -0.0 from 0.0, and takes a NaN for a NaN.
pub fn is_same<K: Number>(a: K, b: K) -> Bool {
  (a == b or a != a) and F64(a).bits() == F64(b).bits()
}

// Expects each of the input's keys exactly once, beside the position that it came from.
pub fn expect_own_indexes<K: Number>(input: [K], keys: [K], indexes: [u32]) {
  expect indexes.sorted() == positions(input.size)
  expect positions(input.size).find_where(at => not is_same(keys[at], input[indexes[at]])) == none
}

// What the plain sort gives, with the numbers reversed if they're to descend. NaNs stay last.
pub fn sorted_in<K: Number>(input: [K], direction: Direction) -> List<K> {
  var keys = input.sorted()
  if direction is :descending { keys[..input.count(key => key == key)].reverse() }
  keys
}

// The input, with just `start..end` sorted by the plain sort.
pub fn sorted_between<K: Number>(
  input: [K],
  start: Size,
  end: Size,
  direction: Direction = :ascending,
) -> List<K> {
  var keys = copy input
  keys[start..end].copy_from(sorted_in(input[start..end], direction))
  keys
}

// The input, with the keys before `middle` and those from it on each sorted by the plain sort.
pub fn two_runs<K: Number>(input: [K], middle: Size, direction: Direction = :ascending) -> List<K> {
  sorted_in(input[..middle], direction) + sorted_in(input[middle..], direction)
}

fn is_tie<K: Item>(a: K, b: K) -> Bool { a == b or (a != a and b != b) }

pub fn expect_same_order<K: Item>(keys: [K], expected: [K]) {
  expect keys.size == expected.size
  expect positions(keys.size).find_where(at => not is_tie(keys[at], expected[at])) == none
}

pub fn negative_zeros<K: Item>(keys: [K]) -> Int { keys.count(key => is_same(F64(key), -0.0)) }

const odd_floats: List<F64> = [
  F64.nan(),
  F64.infinity(),
  -F64.infinity(),
  0.0,
  -0.0,
  F64.max_value(),
  F64.min_value(),
  F64.from_bits(1),
]

// Floats of a shape, of which about `odd_share` in 255 are replaced with odd ones.
pub fn floats(shape: Shape, size: Size, odd_share: u8, seed: Int) -> List<F64> {
  var rng = random.new(seed + 1)
  shaped(shape, size, seed).map(key => {
    if rng.below(255) < odd_share { odd_floats[rng.below(odd_floats.size)] } else { F64(key) / 4.0 }
  })
}

// Generated numbers lean toward small ones. Multiplying by a prime spreads those over all the sizes
// below `limit`, and a seed that shrinks to 0 still gives the least.
pub fn size_below(limit: Size, seed: Int) -> Size { seed * 997 % limit }

// A size below 20,000. Unlike `size_below`, it makes short lists as likely as long ones.
pub fn some_size(seed: Int) -> Size {
  var rng = random.new(seed)
  rng.below(20_000) >> rng.below(10)
}

// A range of ranks of `size` keys. It's never empty, and often narrow.
pub fn some_range(size: Size, seed: Int) -> (Size, Size) {
  // The keys come from `seed`, and their odd floats from the next.
  var rng = random.new(seed + 2)
  from = rng.below(size)
  (from, from + 1 + (rng.below(size - from) >> rng.below(12)))
}

// Draws keys from the values next to zero, and from three that are near landmarks. So they have
// many ties, and neighbors on both sides of wherever the sort draws a line.
pub fn huddled<K: Item>(landmarks: [K], size: Size, edit rng: random.Rng) -> List<K> {
  zero: K = 0
  values = List.filled_by(5, at => nudged(zero, at - 2))
    + List.filled_by(3, _ => nudged(landmarks[rng.below(landmarks.size)], rng.below(5) - 2))
  List.filled_by(size, _ => values[rng.below(values.size)])
}

fn nudged<K: Item>(key: K, places: Int) -> K { K.from_ordinal(key.ordinal() +% u64.wrap(places)) }

// The slow model of ties by index: a stable sort by index, and then by key.
pub fn ranked<K: Item, I: Item>(keys: [K], indexes: [I], direction: Direction) -> List<(K, I)> {
  var entries = List.filled_by(keys.size, at => (keys[at], indexes[at]))
  entries.sort_by(((_, index)) => index)
  entries.sort_with(((a, _), (b, _)) => {
    if b != b { a == a } else if direction is :ascending { a < b } else { a > b }
  })

  entries
}

// Expects just the model's entries in `from..to`, and on each side of those.
pub fn expect_ranked<K: Item, I: Item>(
  expected: [(K, I)],
  keys: [K],
  indexes: [I],
  from: Size,
  to: Size,
  direction: Direction,
) {
  found = ranked(keys[..from], indexes[..from], direction)
    + List.filled_by(to - from, at => (keys[from + at], indexes[from + at]))
    + ranked(keys[to..], indexes[to..], direction)
  expect_same_entries(found, expected)
}

pub fn expect_same_entries<K: Item, I: Item>(found: [(K, I)], expected: [(K, I)]) {
  expect_same_order(found.map(((key, _)) => key), expected.map(((key, _)) => key))
  expect_same_order(found.map(((_, index)) => index), expected.map(((_, index)) => index))
  expect negative_zero_indexes(found) == negative_zero_indexes(expected)
}

fn negative_zero_indexes<K: Item, I: Item>(entries: [(K, I)]) -> List<I> {
  entries.filter(((key, _)) => is_same(F64(key), -0.0)).map(((_, index)) => index)
}
