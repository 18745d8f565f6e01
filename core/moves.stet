// Moves whole ranges of keys and indexes, on every core if they're long.

import parallel
import ./cache { read_ahead, scan_size }
import ./items { Item, are_paired, index_count, is_attached }

// Fewer keys than this aren't worth handing to another core.
pub const task_size = 1 << 17

// Calls `work` with 0 and the entries before `left_end`, and at the same time with 1 and those from
// `right_start` on.
pub inline fn on_both_sides<K: Item, I: Item, R: Plain>(
  edit keys: [K],
  edit indexes: [I],
  left_end: Size,
  right_start: Size,
  work: pure fn(Int, edit [K], edit [I]) -> R,
) -> (R, R) {
  keys.edit_split(right_start, (edit left_keys, edit right_keys) => {
    indexes.edit_split(index_count<I>(right_start), (edit left_indexes, edit right_indexes) => {
      parallel.both_complete(
        () => work(0, edit left_keys[..left_end], edit left_indexes[..index_count<I>(left_end)]),
        () => work(1, edit right_keys, edit right_indexes),
      )
    })
  })
}

// Swaps the `count` entries from `first` on with those from `second` on, which come after them.
pub fn swap_ranges<K: Item, I: Item>(
  edit keys: [K],
  edit indexes: [I],
  first: Size,
  second: Size,
  count: Size,
) {
  require first + count <= second, second + count <= keys.size, are_paired(keys, indexes)

  swap_within(edit keys, first, second, count)
  if is_attached<I>() { swap_within(edit indexes, first, second, count) }
}

fn swap_within<T: Item>(edit items: [T], first: Size, second: Size, count: Size) {
  require first + count <= second, second + count <= items.size

  items.edit_split(second, (edit front, edit back) => {
    swap_lists(edit front[first..first + count], edit back[..count])
  })
}

fn swap_lists<T: Item>(edit a: [T], edit b: [T]) {
  require a.size == b.size

  if a.size <= task_size { return swap_items(edit a, edit b) }
  parallel.each_index(a.size.ceil_div(task_size), task => {
    swap_items(edit a.chunk_up_to(task, task_size), edit b.chunk_up_to(task, task_size))
  })
}

simd fn swap_items<T: Item>(edit a: [T], edit b: [T]) {
  require a.size == b.size

  blocks = a.size / scan_size
  for block in 0..blocks {
    start = block * scan_size
    read_ahead(a, start, 1)
    read_ahead(b, start, 1)
    for lane in 0..scan_size { swap(edit a[start + lane], edit b[start + lane]) }
  }

  for at in blocks * scan_size..a.size { swap(edit a[at], edit b[at]) }
}
