// Whole sorts and ranges of keys that begin with a sorted run, which `lanesort` may merge.

import lanesort { Direction }
import random
import ../core/checks { Shape, floats, huddled, sorted_between, two_runs }
import ../core/items { Item }
import ./expectations { expect_sorts, expect_sorts_ranks }

test "sorts a sorted run that any keys follow" (shape: Shape, odd_share: u8, seed: u32) {
  set_time_limit(120s)
  input = floats(shape, 9000, odd_share / 64, seed)
  middle = 9000 - (9000 >> (Int(seed) % 14))
  appended = sorted_between(input, 0, middle)
  expect_sorts(two_runs(input, middle), :ascending)
  expect_sorts(appended, :ascending)
  expect_sorts_ranks(appended, Int(seed) % 8000, Int(seed) % 8000 + 1000, :ascending)
}

test "merges runs that have both zeros, and the floats next to them" {
  values = [-0.9999999999999998, -5e-324, 0.0, -0.0, 5e-324, 1.0]
  direction = each(Direction.all)
  expect_sorts(two_runs(List.filled_by(4200, at => values[at % 6]), 1000, direction), direction)
}

// Tries keys that are huddled around the landmarks, both scattered and in runs.
fn expect_sorts_huddles<K: Item>(landmarks: [K], direction: Direction, seed: Int) {
  var rng = random.new(seed)
  size = 4097 + rng.below(2000)
  input = huddled(landmarks, size, edit rng)
  (middle, from) = (rng.below(size), rng.below(size))
  for laid_out in [
    input,
    two_runs(input, middle, direction),
    sorted_between(input, 0, middle, direction),
  ] {
    expect_sorts(laid_out, direction)
    expect_sorts_ranks(laid_out, from, size - (size - from) / 2, direction)
  }
}

test "tells neighboring values apart" (seed: u32) {
  set_time_limit(120s)
  landmarks = [0.0, 1.0, -1.0, -0.5, -1e30, -1e-30, F64.infinity(), -F64.infinity()]
  expect_sorts_huddles(landmarks, :ascending, seed)
  expect_sorts_huddles(landmarks.map(F32), :ascending, seed)
  expect_sorts_huddles([0, 1 << 31, -(1 << 31), 1 << 52, Int.max_value()], :ascending, seed)
}

test "tells neighboring floats apart when they descend" (seed: u32) {
  set_time_limit(120s)
  expect_sorts_huddles([0.0, 1.0, -1.0, 1e-30, F64.infinity(), -F64.infinity()], :descending, seed)
}
