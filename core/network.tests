// A network that sorts, or merges, every input of zeros and ones does so for every input. The first
// three tests try all such inputs on its stages.

import ./checks { Shape, shaped, size_below, two_runs }

// Makes a grid of zeros and ones, from a function of each code's column and row.
fn grid_of(height: Size, is_one: fn(Int, Int) -> Bool) -> List<F32> {
  List.filled_by(height * lanes, at => F32(Int(is_one(at % lanes, at / lanes))))
}

fn expect_columns_sorted<height>() {
  for first in 0..1 << height by lanes {
    var grid = grid_of(height, (column, row) => ((first + column) >> row) & 1 == 1)
    sort_blocks<height>(edit grid)
    expect grid == grid_of(
      height,
      (column, row) => row >= height - ((first + column) % (1 << height)).count_ones(),
    )
  }
}

test "each column network sorts every column of zeros and ones" {
  expect_columns_sorted<2>()
  expect_columns_sorted<4>()
  expect_columns_sorted<8>()
  expect_columns_sorted<16>()
}

fn expect_runs_merged<height, width>() {
  run = width / 2 * height
  for first_zeros in 0..=run {
    for second_zeros in 0..=run {
      var grid = grid_of(height, (column, row) => {
        at = column % width * height + row
        if at < run { at >= first_zeros } else { at - run >= second_zeros }
      })

      merge_runs<height, width>(edit grid)
      zeros = first_zeros + second_zeros
      expect grid == grid_of(height, (column, row) => column % width * height + row >= zeros)
    }
  }
}

fn expect_every_merge<height>() {
  expect_runs_merged<height, 2>()
  expect_runs_merged<height, 4>()
  expect_runs_merged<height, 8>()
  expect_runs_merged<height, 16>()
}

test "each merge in a block joins every two sorted runs of zeros and ones" {
  set_time_limit(120s)
  expect_every_merge<2>()
  expect_every_merge<4>()
  expect_every_merge<8>()
  expect_every_merge<16>()
}

test "a tall grid sorts every bitonic column of zeros and ones, and joins every two halves" {
  set_time_limit(120s)
  blocks = each(2, 3, 4, 5, 6, 7, 8, 10, 12, 14, 16)
  height = blocks * block_rows
  middle = blocks / 2 * block_rows
  for first in 0..height {
    for second in 0..=height by lanes {
      var bitonic = grid_of(height, (column, row) => (first + row) % height >= second + column)
      separate_blocks(edit bitonic, is_joining: false)
      finish_blocks<block_rows>(edit bitonic)
      expect bitonic == grid_of(height, (column, row) => row >= second + column)

      if first > middle or second > height - middle { continue }
      var halves = grid_of(height, (column, row) => {
        if row < middle { row >= first } else { row - middle >= second + column }
      })

      separate_blocks(edit halves, is_joining: true)
      finish_blocks<block_rows>(edit halves)
      expect halves
        == grid_of(height, (column, row) => row >= first + min(second + column, height - middle))
    }
  }
}

fn expect_sorted(shape: Shape, size: Size, seed: Int) {
  codes = shaped(shape, size, seed).map(key => u32(key.floor_mod(code_limit)))
  var cells = codes.map(cell), sorted = List.filled(max_size, u32(0))
  cells.grow_to(max_size, 0)
  sort(edit cells, size, edit sorted)
  expect sorted[..size] == codes.sorted()

  middle = seed * 61 % (size + 1)
  cells[..size].copy_from(two_runs(codes, middle).map(cell))
  merge(edit cells, middle, size, edit sorted)
  expect sorted[..size] == codes.sorted()
}

test "sorts and merges grids of every height, both full and barely begun" {
  for rows in 1..=max_size / lanes {
    expect_sorted(:scattered, rows * lanes, rows)
    expect_sorted(:scattered, rows * lanes - 15, rows)
  }
}

test "sorts and merges any shape, with the least and the greatest codes" (shape: Shape, seed: u32) {
  expect_sorted(shape, size_below(max_size + 1, seed), seed)
}
