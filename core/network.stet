// Sorting networks, which sort a fixed number of keys in registers with no branches.
//
// The keys are loaded as a grid of rows. Each lane's column is sorted first, and then neighboring
// runs of columns are merged by bitonic merges until one run is left. Every comparison is between
// two whole rows, so none of its lanes is wasted.

import ./items { IndexItem, Item, are_paired, is_attached }

// Sorts the `height * lanes` keys from `start` on, which must hold no NaN.
pub simd fn sort_window<K: Item, I: IndexItem, lanes, height>(
  edit keys: [K],
  edit indexes: [I],
  start: Size,
) {
  require lanes is 8 | 16, height is 2 | 4 | 8 | 16
  require start + height * lanes <= keys.size, are_paired(keys, indexes)

  if is_attached<I>() and K.bytes >= 8 {
    sort_carrying<K, I, Int, lanes, height>(
      edit keys,
      edit indexes,
      start,
      index => index.widened(),
      wide => I.narrowed(wide),
    )
  } else {
    sort_carrying<K, I, I, lanes, height>(
      edit keys,
      edit indexes,
      start,
      index => index,
      index => index,
    )
  }
}

// While the window is in registers, each index is held as a Carried.
inline fn sort_carrying<K: Item, I: Item, Carried: Item, lanes, height>(
  edit keys: [K],
  edit indexes: [I],
  start: Size,
  pack: fn(I) -> Carried,
  unpack: fn(Carried) -> I,
) {
  var window = Window {
    keys: load<K, K, lanes, height>(keys, start, key => key),
    indexes: load<I, Carried, lanes, height>(indexes, start, pack),
  }

  window.sort_columns()
  window.merge_columns<2>()
  window.merge_columns<4>()
  window.merge_columns<8>()
  if lanes == 16 { window.merge_columns<16>() }

  store_transposed(edit window.keys, edit keys, start, key => key)
  if is_attached<I>() {
    store_transposed(edit window.indexes, edit indexes, start, unpack)
  }
}

type Grid<T, lanes, height> = [[T; lanes]; height]

// The indexes have a grid of their own, and not a place in each row. Rows that carried unused
// indexes made the compiler leave out the version for AVX-512.
type Window<K: Item, I: Item, lanes, height> {
  keys: Grid<K, lanes, height>,
  indexes: Grid<I, lanes, height>,
}

// Leaves the smaller key of each lane in row `low`, and the larger in row `high`.
inline fn Window.exchange(edit self, low: Int, high: Int) {
  a = @keys[low]
  b = @keys[high]
  if is_attached<I>() {
    a_indexes = @indexes[low]
    b_indexes = @indexes[high]
    for lane in 0..lanes {
      @indexes[low][lane] = if b[lane] < a[lane] { b_indexes[lane] } else { a_indexes[lane] }
      @indexes[high][lane] = if b[lane] < a[lane] { a_indexes[lane] } else { b_indexes[lane] }
    }
  }

  // `min` and `max` would reorder -0.0 and 0.0, and so part them from their indexes.
  for lane in 0..lanes {
    smaller = if b[lane] < a[lane] { b[lane] } else { a[lane] }
    @keys[low][lane] = smaller
    @keys[high][lane] = K.larger(a[lane], b[lane], smaller)
  }
}

// The shortest known networks for a column. In each byte, the two hex digits are
// the rows to compare.
const network_of_2: [u8; 1] = [0x01]
const network_of_4: [u8; 5] = [0x01, 0x23, 0x02, 0x13, 0x12]

const network_of_8: [u8; 19] = [
  0x02, 0x13, 0x46, 0x57,
  0x04, 0x15, 0x26, 0x37,
  0x01, 0x23, 0x45, 0x67,
  0x24, 0x35,
  0x14, 0x36,
  0x12, 0x34, 0x56,
]

const network_of_16: [u8; 60] = [
  0x0d, 0x1c, 0x2f, 0x3e, 0x48, 0x56, 0x7b, 0x9a,
  0x05, 0x17, 0x29, 0x34, 0x6d, 0x8e, 0xaf, 0xbc,
  0x01, 0x23, 0x45, 0x68, 0x79, 0xab, 0xcd, 0xef,
  0x02, 0x13, 0x4a, 0x5b, 0x67, 0x89, 0xce, 0xdf,
  0x12, 0x3c, 0x46, 0x57, 0x8a, 0x9b, 0xde,
  0x14, 0x26, 0x58, 0x7a, 0x9d, 0xbe,
  0x24, 0x36, 0x9c, 0xbd,
  0x35, 0x68, 0x79, 0xac,
  0x34, 0x56, 0x78, 0x9a, 0xbc,
  0x67, 0x89,
]

inline fn Window.sort_columns(edit self) {
  if height == 2 { @apply(network_of_2) }
  if height == 4 { @apply(network_of_4) }
  if height == 8 { @apply(network_of_8) }
  if height == 16 { @apply(network_of_16) }
}

inline fn Window.apply<K, I, lanes, height, count>(edit self, network: [u8; count]) {
  for step in 0..count { @exchange(network[step] >> 4, network[step] & 15) }
}

// Merges pairs of sorted runs into runs of `width` columns. A run reads down each column in turn.
inline fn Window.merge_columns<K, I, lanes, height, width>(edit self) {
  for top in 0..height / 2 {
    bottom = height - 1 - top

    // Reversing the second run of each pair makes the pair bitonic.
    mirror(edit @keys, top, bottom, width)
    if is_attached<I>() { mirror(edit @indexes, top, bottom, width) }

    // The first zip lines up the keys that were half a run apart, the next those a quarter apart,
    // and so on. One more zip puts every key back in its own row.
    for _ in 0..log2(width) {
      @zip(top, bottom, width)
      @exchange(top, bottom)
    }

    @zip(top, bottom, width)
  }

  // The remaining steps of the merge are within each column.
  for step in 0..log2(height) {
    distance = height >> (step + 1)
    for row in 0..height {
      if row & distance == 0 { @exchange(row, row | distance) }
    }
  }
}

inline fn Window.zip(edit self, top: Int, bottom: Int, width: Int) {
  zip(edit @keys, top, bottom, width)
  if is_attached<I>() { zip(edit @indexes, top, bottom, width) }
}

// Interleaves each group of `width` lanes of two rows: abcd and wxyz become awbx and cydz.
inline fn zip<T: Item, lanes, height>(
  edit grid: Grid<T, lanes, height>,
  top: Int,
  bottom: Int,
  width: Int,
) {
  a = grid[top]
  b = grid[bottom]
  for lane in 0..lanes {
    from = lane / width * width + lane % width / 2
    grid[top][lane] = if lane % 2 == 0 { a[from] } else { b[from] }
    grid[bottom][lane] = if lane % 2 == 0 { a[from + width / 2] } else { b[from + width / 2] }
  }
}

// Swaps and reverses the second half of each group of `width` lanes: abcd and wxyz become abzy and
// wxdc.
inline fn mirror<T: Item, lanes, height>(
  edit grid: Grid<T, lanes, height>,
  top: Int,
  bottom: Int,
  width: Int,
) {
  a = grid[top]
  b = grid[bottom]
  for lane in 0..lanes {
    opposite = lane ^ (width / 2 - 1)
    grid[top][lane] = if lane % width < width / 2 { a[lane] } else { b[opposite] }
    grid[bottom][lane] = if lane % width < width / 2 { b[lane] } else { a[opposite] }
  }
}

inline fn load<S: Item, T: Item, lanes, height>(
  items: [S],
  start: Size,
  pack: fn(S) -> T,
) -> Grid<T, lanes, height> {
  var grid: Grid<T, lanes, height> = [[0; lanes]; height]
  if is_attached<T>() {
    for row in 0..height {
      for lane in 0..lanes { grid[row][lane] = pack(items[start + row * lanes + lane]) }
    }
  }

  grid
}

// Stores a run that reads down the columns, after making it read along the rows.
inline fn store_transposed<S: Item, T: Item, lanes, height>(
  edit grid: Grid<T, lanes, height>,
  edit items: [S],
  start: Size,
  unpack: fn(T) -> S,
) {
  for step in 0..log2(height) {
    distance = height >> (step + 1)
    for row in 0..height {
      if row & distance == 0 { zip(edit grid, row, row | distance, lanes) }
    }
  }

  for row in 0..height {
    for lane in 0..lanes { items[start + row * lanes + lane] = unpack(grid[row][lane]) }
  }
}

inline fn log2(power_of_two: Int) -> Int { power_of_two.trailing_zeros() }
