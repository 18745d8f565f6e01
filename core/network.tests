// A network that sorts, or merges, every input of zeros and ones does so for every input. The first
// two tests try all such inputs on each stage of each network.

import ./checks { Shape, expect_own_indexes, positions, shaped, sorted_between }
import ./items { NoIndex }

// Makes a window of zeros and ones, from a function of each key's column and row.
fn window_of<lanes, height>(is_one: fn(Int, Int) -> Bool) -> Window<u8, NoIndex, lanes, height> {
  var window = Window<u8, NoIndex, lanes, height> {
    keys: [[0; lanes]; height],
    indexes: [[0; lanes]; height],
  }

  for row in 0..height {
    for column in 0..lanes { window.keys[row][column] = u8(is_one(column, row)) }
  }

  window
}

fn expect_columns_sorted<height>() {
  for first in 0..1 << height by 8 {
    var window = window_of<8, height>((column, row) => ((first + column) >> row) & 1 == 1)
    window.sort_columns()
    expected = window_of<8, height>(
      (column, row) => row >= height - ((first + column) % (1 << height)).count_ones()
    )
    expect window.keys == expected.keys
  }
}

test "each column network sorts every column of zeros and ones" {
  expect_columns_sorted<2>()
  expect_columns_sorted<4>()
  expect_columns_sorted<8>()
  expect_columns_sorted<16>()
}

fn expect_runs_merged<lanes, height, width>() {
  run = width / 2 * height
  for first_zeros in 0..=run {
    for second_zeros in 0..=run {
      var window = window_of<lanes, height>((column, row) => {
        at = column % width * height + row
        if at < run { at >= first_zeros } else { at - run >= second_zeros }
      })

      window.merge_columns<width>()
      zeros = first_zeros + second_zeros
      expected = window_of<lanes, height>((column, row) => column % width * height + row >= zeros)
      expect window.keys == expected.keys
    }
  }
}

fn expect_every_merge<height>() {
  expect_runs_merged<8, height, 2>()
  expect_runs_merged<8, height, 4>()
  expect_runs_merged<8, height, 8>()
  expect_runs_merged<16, height, 2>()
  expect_runs_merged<16, height, 4>()
  expect_runs_merged<16, height, 8>()
  expect_runs_merged<16, height, 16>()
}

test "each merge joins every two sorted runs of zeros and ones" {
  set_time_limit(120s)
  expect_every_merge<2>()
  expect_every_merge<4>()
  expect_every_merge<8>()
  expect_every_merge<16>()
}

fn expect_window_sorted<K: Item, lanes, height>(input: [K], start: Size) {
  var keys = copy input, indexes = positions(input.size)
  sort_window<K, u32, lanes, height>(edit keys, edit indexes, start)
  expect keys == sorted_between(input, start, start + lanes * height)
  expect_own_indexes(input, keys, indexes)
}

fn expect_windows_sorted<K: Item, lanes>(input: [K], start: Size) {
  expect_window_sorted<K, lanes, 2>(input, start)
  expect_window_sorted<K, lanes, 4>(input, start)
  expect_window_sorted<K, lanes, 8>(input, start)
  expect_window_sorted<K, lanes, 16>(input, start)
}

test "sorts its window, and touches nothing else" (shape: Shape, start: u8, seed: u32) {
  input = shaped(shape, 520, seed)
  expect_windows_sorted<Int, 8>(input, start)
  expect_windows_sorted<F32, 16>(input.map(key => F32(key)), start)
}

test "a zero keeps its sign and its index" (seed: u32) {
  input = shaped(:two_values, 256, seed).map(key => if key == 0 { 0.0 } else { -0.0 })
  expect_windows_sorted<F64, 8>(input, 0)
  expect_windows_sorted<F32, 16>(input.map(key => F32(key)), 0)
}
