// Inputs and checks that the tests share. Nothing here calls the package.

import random
import ./directions { Direction }

pub type Shape =
  | scattered
  | few_values
  | two_values
  | mostly_one
  | equal
  | rising
  | falling
  | organ_pipe
  | sawtooth
  | nearly_sorted
  | jittered

pub fn shaped(shape: Shape, size: Size, seed: Int = 1) -> List<Int> {
  var rng = random.new(seed)
  List.filled_by(size, at => match shape {
    :scattered => Int.wrap(rng.next())
    :few_values => rng.below(12) - 6
    :two_values => rng.below(2)
    :mostly_one => if rng.chance(0.95) { 0 } else { rng.below(2000) - 1000 }
    :equal => 7
    :rising => at
    :falling => -at
    :organ_pipe => min(at, size - at)
    :sawtooth => at % 64
    :nearly_sorted => if rng.chance(0.02) { rng.below(size) } else { at }
    :jittered => at + rng.below(50)
  })
}

pub fn positions(size: Size) -> List<u32> { List.filled_by(size, at => u32(at)) }

// Whether two keys are the very same value. It tells -0.0 from 0.0, and takes a NaN for a NaN.
pub fn is_same<K: Number>(a: K, b: K) -> Bool {
  (a == b or a != a) and F64(a).bits() == F64(b).bits()
}

// Expects each of the input's keys exactly once, beside the position that it came from.
pub fn expect_own_indexes<K: Number>(input: [K], keys: [K], indexes: [u32]) {
  expect indexes.sorted() == positions(input.size)
  expect positions(input.size).find_where(at => not is_same(keys[at], input[indexes[at]])) == none
}

// What the plain sort gives, with the numbers reversed if they're to descend. NaNs stay last.
pub fn sorted_in<K: Number>(input: [K], direction: Direction) -> List<K> {
  var keys = input.sorted()
  if direction is :descending { keys[..input.count(key => key == key)].reverse() }
  keys
}

// The input, with just `start..end` sorted by the plain sort.
pub fn sorted_between<K: Number>(
  input: [K],
  start: Size,
  end: Size,
  direction: Direction = :ascending,
) -> List<K> {
  var keys = copy input
  keys[start..end].copy_from(sorted_in(input[start..end], direction))
  keys
}

// The input, with the keys before `middle` and those from it on each sorted by the plain sort.
pub fn two_runs<K: Number>(input: [K], middle: Size, direction: Direction = :ascending) -> List<K> {
  sorted_in(input[..middle], direction) + sorted_in(input[middle..], direction)
}
