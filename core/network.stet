// A sorting network, which sorts up to 4,096 codes with no branch that depends on them.
//
// The codes form a grid, in rows of 16 lanes. Each lane's column is sorted first, and then
// neighboring runs of columns are merged by bitonic merges until one run is left. Every comparison
// is between two whole rows, so none of its lanes is wasted. A tall grid is made of blocks of 16
// rows, which is about what the registers hold.

const lanes = 16
const block_rows = 16
const block_size = block_rows * lanes

pub const max_size = 16 * block_size

// A code is a number below this. The grid holds it as the normal float of that rank, because
// AVX-512 finds minimums of floats twice as fast as those of integers.
pub const code_limit: u32 = 0x7f00_0000
const smallest_normal_bits: u32 = 0x0080_0000

pub inline fn cell(code: u32) -> F32 { F32.from_bits(code +% smallest_normal_bits) }

// Whether a list of this size holds the grid for any number of cells that fit in it.
inline fn is_room(size: Size) -> Bool { size is 32 | 64 | 128 or is_whole_blocks(size) }

// A grid of more than eight blocks has an even number of them.
inline fn is_whole_blocks(size: Int) -> Bool {
  block_size <= size <= max_size
    and size % block_size == 0
    and (size <= 8 * block_size or size % (2 * block_size) == 0)
}

// Sorts the first `size` cells, and puts their codes in `sorted`. Both lists are overwritten up to
// the size of a grid.
pub fn sort(edit cells: [F32], size: Size, edit sorted: [u32]) {
  require size <= cells.size, is_room(cells.size), sorted.size == cells.size

  height = height_for(size)
  edit grid = cells[..height * lanes]
  grid[size..].fill(F32.infinity())
  match height {
    2 => sort_grid<2>(edit grid, edit sorted)
    4 => sort_grid<4>(edit grid, edit sorted)
    8 => sort_grid<8>(edit grid, edit sorted)
    else => sort_grid<block_rows>(edit grid, edit sorted)
  }
}

// Like `sort`, and much faster, for cells that are in order both before and from `middle`.
pub fn merge(edit cells: [F32], middle: Size, size: Size, edit sorted: [u32]) {
  require middle <= size <= cells.size, is_room(cells.size), sorted.size == cells.size

  height = height_for(size)
  if height < block_rows { return sort(edit cells, size, edit sorted) }
  edit grid = cells[..height * lanes]
  grid[size..].fill(F32.infinity())

  // Read along its rows, the grid then falls and rises. So each column is bitonic, and once those
  // are sorted, each row has its own codes, in bitonic order.
  reverse(edit grid[..middle])
  sort_tall_columns<block_rows>(edit grid)
  finish_rows(grid, edit sorted)
}

simd fn reverse(edit cells: [F32]) {
  steps = cells.size / (2 * lanes)
  for step in 0..steps {
    starts = [step * lanes, cells.size - (step + 1) * lanes]
    ends = load<2>(cells, end => starts[end])
    var swapped: Rows<2> = [[0; lanes]; 2]
    for end in 0..2 {
      for lane in 0..lanes { swapped[end][lane] = ends[1 - end][lanes - 1 - lane] }
    }

    store(swapped, edit cells, end => starts[end])
  }

  cells[steps * lanes..cells.size - steps * lanes].reverse()
}

// Sorts each bitonic row, and lists the codes.
simd fn finish_rows(grid: [F32], edit sorted: [u32]) {
  require grid.size <= sorted.size

  for group in 0..grid.size / (8 * lanes) {
    var rows = load<8>(grid, row => (8 * group + row) * lanes)
    for pair in 0..4 { sort_bitonic_lanes(edit rows, 2 * pair, 2 * pair + 1, lanes) }
    store_codes(rows, edit sorted, row => 8 * group + row)
  }
}

fn height_for(size: Size) -> Size {
  require size <= max_size

  if size > 8 * block_size { return size.round_up(2 * block_size) / lanes }
  if size > 8 * lanes { return size.round_up(block_size) / lanes }
  if size > 4 * lanes { 8 } else if size > 2 * lanes { 4 } else { 2 }
}

// Sorts a grid of one or more blocks, which have `height` rows each.
fn sort_grid<height>(edit grid: [F32], edit sorted: [u32]) {
  require grid.size <= sorted.size
  require if height == block_rows {
    is_whole_blocks(grid.size)
  } else {
    grid.size == height * lanes
  }

  sort_blocks<height>(edit grid)
  if height == block_rows { join_blocks(edit grid) }
  merge_runs<height, 2>(edit grid)
  merge_runs<height, 4>(edit grid)
  merge_runs<height, 8>(edit grid)
  merge_runs<height, 16>(edit grid)
  transpose<height>(grid, edit sorted)
}

simd fn sort_blocks<height>(edit grid: [F32]) {
  for block in 0..grid.size / (height * lanes) {
    var rows = load<height>(grid, row => (block * height + row) * lanes)
    sort_columns(edit rows)
    store(rows, edit grid, row => (block * height + row) * lanes)
  }
}

// Sorts columns that are already in order within each block.
fn join_blocks(edit grid: [F32]) {
  require is_whole_blocks(grid.size)
  decreases grid.size

  blocks = grid.size / block_size
  if blocks < 2 { return }
  first = blocks / 2

  // allow(deep-input): it halves 16 blocks at most.
  join_blocks(edit grid[..first * block_size])
  join_blocks(edit grid[first * block_size..])
  separate_blocks(edit grid, is_joining: true)
  finish_blocks<block_rows>(edit grid)
}

// Merges pairs of sorted runs into runs of `width` columns. A run reads down each column in turn.
fn merge_runs<height, width>(edit grid: [F32]) {
  require grid.size <= block_size or is_whole_blocks(grid.size)

  separate_columns<width, min(4, height / 2)>(edit grid)
  sort_tall_columns<height>(edit grid)
}

// Sorts bitonic columns that run through every block.
fn sort_tall_columns<height>(edit grid: [F32]) {
  require grid.size <= block_size or is_whole_blocks(grid.size)

  if grid.size > block_size { separate_blocks(edit grid, is_joining: false) }
  finish_blocks<height>(edit grid)
}

// Takes pairs of sorted runs, and leaves each column with its own codes, in bitonic order.
simd fn separate_columns<width, pairs>(edit grid: [F32]) {
  for group in 0..grid.size / (2 * pairs * lanes) {
    starts = [group * pairs * lanes, grid.size - (group + 1) * pairs * lanes]
    var rows = load<2 * pairs>(grid, row => starts[row / pairs] + row % pairs * lanes)
    for top in 0..pairs {
      bottom = 2 * pairs - 1 - top

      // Reversing the second run of each two makes them bitonic.
      mirror(edit rows, top, bottom, width)
      sort_bitonic_lanes(edit rows, top, bottom, width)
    }

    store(rows, edit grid, row => starts[row / pairs] + row % pairs * lanes)
  }
}

// Takes bitonic columns, and leaves each block with its own codes, in bitonic order. To join two
// sorted halves, it reads the first half upward, which makes them bitonic.
simd fn separate_blocks(edit grid: [F32], is_joining: Bool) {
  require grid.size > block_size, is_whole_blocks(grid.size)

  match grid.size / block_size {
    2 => separate<2>(edit grid, is_joining)
    3 => separate<3>(edit grid, is_joining)
    4 => separate<4>(edit grid, is_joining)
    5 => separate<5>(edit grid, is_joining)
    6 => separate<6>(edit grid, is_joining)
    7 => separate<7>(edit grid, is_joining)
    8 => separate<8>(edit grid, is_joining)
    10 => separate<10>(edit grid, is_joining)
    12 => separate<12>(edit grid, is_joining)
    14 => separate<14>(edit grid, is_joining)
    else => separate<16>(edit grid, is_joining)
  }
}

inline fn separate<blocks>(edit grid: [F32], is_joining: Bool) {
  require grid.size == blocks * block_size

  for row in 0..block_rows {
    first_row = if is_joining { block_rows - 1 - row } else { row }
    var rows = load<blocks>(grid, block => {
      first_block = if is_joining { blocks / 2 - 1 - block } else { block }
      if block < blocks / 2 { start_of(first_block, first_row) } else { start_of(block, row) }
    })

    sort_bitonic_columns(edit rows)

    // A bitonic block is still bitonic upside down, so the rows needn't be turned back.
    store(
      rows,
      edit grid,
      block => start_of(block, if block < blocks / 2 { first_row } else { row }),
    )
  }
}

inline fn start_of(block: Int, row: Int) -> Int { block * block_size + row * lanes }

// Sorts each block's bitonic columns.
simd fn finish_blocks<height>(edit grid: [F32]) {
  for block in 0..grid.size / (height * lanes) {
    var rows = load<height>(grid, row => (block * height + row) * lanes)
    sort_bitonic_columns(edit rows)
    store(rows, edit grid, row => (block * height + row) * lanes)
  }
}

// Lists the codes of a grid, reading down each column in turn.
simd fn transpose<height>(grid: [F32], edit sorted: [u32]) {
  require grid.size <= sorted.size

  blocks = grid.size / (height * lanes)
  for block in 0..blocks {
    var rows = load<height>(grid, row => (block * height + row) * lanes)
    for step in 1..=log2(height) {
      distance = height >> step
      for row in 0..height {
        if row & distance == 0 { zip(edit rows, row, row | distance, lanes) }
      }
    }

    store_codes(rows, edit sorted, row => row * blocks + block)
  }
}

type Rows<count> = [[F32; lanes]; count]

inline fn load<count>(grid: [F32], row_start: fn(Int) -> Int) -> Rows<count> {
  var rows: Rows<count> = [[0; lanes]; count]
  for row in 0..count {
    start = row_start(row)
    cells = grid[start..start + lanes]
    for lane in 0..lanes { rows[row][lane] = cells[lane] }
  }

  rows
}

inline fn store<count>(rows: Rows<count>, edit grid: [F32], row_start: fn(Int) -> Int) {
  for row in 0..count {
    start = row_start(row)
    edit cells = grid[start..start + lanes]
    for lane in 0..lanes { cells[lane] = rows[row][lane] }
  }
}

inline fn store_codes<count>(rows: Rows<count>, edit sorted: [u32], place: fn(Int) -> Int) {
  for row in 0..count {
    edit codes = sorted.chunk(place(row), lanes)
    for lane in 0..lanes { codes[lane] = rows[row][lane].bits() -% smallest_normal_bits }
  }
}

// Leaves the smaller code of each lane in row `low`, and the larger in row `high`.
inline fn exchange<count>(edit rows: Rows<count>, low: Int, high: Int) {
  a = rows[low]
  b = rows[high]

  // Each of these is one instruction. `min` and `max` would also look for NaNs.
  for lane in 0..lanes {
    rows[low][lane] = if a[lane] < b[lane] { a[lane] } else { b[lane] }
    rows[high][lane] = if a[lane] > b[lane] { a[lane] } else { b[lane] }
  }
}

// The shortest known networks for a column. In each byte, the two hex digits are
// the rows to compare.
const network_of_2: [u8; 1] = [0x01]
const network_of_4: [u8; 5] = [0x01, 0x23, 0x02, 0x13, 0x12]

const network_of_8: [u8; 19] = [
  0x02, 0x13, 0x46, 0x57,
  0x04, 0x15, 0x26, 0x37,
  0x01, 0x23, 0x45, 0x67,
  0x24, 0x35,
  0x14, 0x36,
  0x12, 0x34, 0x56,
]

const network_of_16: [u8; 60] = [
  0x0d, 0x1c, 0x2f, 0x3e, 0x48, 0x56, 0x7b, 0x9a,
  0x05, 0x17, 0x29, 0x34, 0x6d, 0x8e, 0xaf, 0xbc,
  0x01, 0x23, 0x45, 0x68, 0x79, 0xab, 0xcd, 0xef,
  0x02, 0x13, 0x4a, 0x5b, 0x67, 0x89, 0xce, 0xdf,
  0x12, 0x3c, 0x46, 0x57, 0x8a, 0x9b, 0xde,
  0x14, 0x26, 0x58, 0x7a, 0x9d, 0xbe,
  0x24, 0x36, 0x9c, 0xbd,
  0x35, 0x68, 0x79, 0xac,
  0x34, 0x56, 0x78, 0x9a, 0xbc,
  0x67, 0x89,
]

inline fn sort_columns<count>(edit rows: Rows<count>) {
  if count == 2 { apply(network_of_2, edit rows, 0, count) }
  if count == 4 { apply(network_of_4, edit rows, 0, count) }
  if count == 8 { apply(network_of_8, edit rows, 0, count) }
  if count == 16 { apply(network_of_16, edit rows, 0, count) }
}

// Halves the columns for as long as their height is even, and then sorts what's left of them.
inline fn sort_bitonic_columns<count>(edit rows: Rows<count>) {
  halvings = count.trailing_zeros()
  for step in 1..=halvings {
    distance = count >> step
    for row in 0..count {
      if row / distance % 2 == 0 { exchange(edit rows, row, row + distance) }
    }
  }

  odd = count >> halvings
  if odd > 1 {
    for group in 0..count / odd { apply(network_of_8, edit rows, group * odd, odd) }
  }
}

// Sorts `height` rows from `first` on. A network sorts fewer rows if it skips the missing ones.
inline fn apply<steps, count>(
  network: [u8; steps],
  edit rows: Rows<count>,
  first: Int,
  height: Int,
) {
  for step in 0..steps {
    (low, high) = (Int(network[step] >> 4), Int(network[step] & 15))
    if high < height { exchange(edit rows, first + low, first + high) }
  }
}

// Sorts each bitonic group of `width` lanes, in two rows at once. The first trade lines up the
// codes that were half a group apart, the next those a quarter apart, and so on. A zip then puts
// every code back in its own row.
inline fn sort_bitonic_lanes<count>(edit rows: Rows<count>, top: Int, bottom: Int, width: Int) {
  for step in 1..=log2(width) {
    trade(edit rows, top, bottom, width >> step)
    exchange(edit rows, top, bottom)
  }

  zip(edit rows, top, bottom, width)
}

// Interleaves each group of `width` lanes of two rows: abcd and wxyz become awbx and cydz.
inline fn zip<count>(edit rows: Rows<count>, top: Int, bottom: Int, width: Int) {
  a = rows[top]
  b = rows[bottom]
  for lane in 0..lanes {
    from = lane / width * width + lane % width / 2
    rows[top][lane] = if lane % 2 == 0 { a[from] } else { b[from] }
    rows[bottom][lane] = if lane % 2 == 0 { a[from + width / 2] } else { b[from + width / 2] }
  }
}

// Swaps every other group of `width` lanes: with a width of 2, abcd and wxyz become abwx and cdyz.
inline fn trade<count>(edit rows: Rows<count>, top: Int, bottom: Int, width: Int) {
  a = rows[top]
  b = rows[bottom]
  for lane in 0..lanes {
    rows[top][lane] = if lane & width == 0 { a[lane] } else { b[lane ^ width] }
    rows[bottom][lane] = if lane & width == 0 { a[lane ^ width] } else { b[lane] }
  }
}

// Swaps and reverses the second half of each group of `width` lanes: abcd and wxyz become abzy and
// wxdc.
inline fn mirror<count>(edit rows: Rows<count>, top: Int, bottom: Int, width: Int) {
  a = rows[top]
  b = rows[bottom]
  for lane in 0..lanes {
    opposite = lane ^ (width / 2 - 1)
    rows[top][lane] = if lane % width < width / 2 { a[lane] } else { b[opposite] }
    rows[bottom][lane] = if lane % width < width / 2 { b[lane] } else { a[opposite] }
  }
}

inline fn log2(power_of_two: Int) -> Int { power_of_two.trailing_zeros() }
