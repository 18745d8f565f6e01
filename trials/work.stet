// Limits the work that input built to be slow can cause, in lists that several cores partition.

import random
import ../core/items { Item, no_indexes }
import ../core/parts { Work }
import ../core/quicksort
import ../core/ranks { Ranks }
import ../core/ties
import ./answers { Column }
import ./hostile

const size = 4_500_003
const log_size = 23

fn main() {
  try_hostile(Ranks.range(0, size))
  try_hostile(Ranks.range(size / 2, size / 2 + 1))
  try_hostile_to_deciles()
  try_hostile_ties()
  try_late_keys_with_a_nan()
  try_rare_values()
}

fn try_hostile(wanted: Ranks) {
  column = Column("hostile to {wanted.from}..{wanted.to}", hostile.make(size, 30, wanted))
  work = sort_indexed(column, wanted)
  column.insist(work.split <= log_size * size, "it was split more than log n times")
  column.insist(work.heapsorted > size * 99 / 100, "it didn't reach the fallback")
}

// The nine ranks share one limit on lopsided splits.
fn try_hostile_to_deciles() {
  deciles = List.filled_by(9, tenth => size * (tenth + 1) / 10)
  wanted = Ranks.of_list(deciles, size)
  column = Column("hostile to the deciles", hostile.make(size, 30, wanted))
  var keys = copy column.input, indexes = no_indexes()
  work = quicksort.sort(edit keys, edit indexes, wanted, :ascending)
  Console.print("{column.name}: {work}")
  for rank in deciles { column.check_ranks(keys, rank, rank + 1) }
  column.check_keys(keys)
  column.insist(work.split <= log_size * size, "it was split more than log n times")
  column.insist(work.heapsorted > size * 99 / 100, "it didn't reach the fallback")
}

// All the keys tie, so it's their indexes that meet the pivots.
fn try_hostile_ties() {
  all = Ranks.range(0, size)
  column = Column("hostile indexes", hostile.make(size, 30, all))
  var keys = List.filled(size, u8(4)), indexes = copy column.input
  work = ties.break_ties(edit keys, edit indexes, all)
  Console.print("{column.name}: {work}")
  column.check_ranks(indexes, 0, size)
  column.insist(work.split <= log_size * size, "they were split more than log n times")
  column.insist(work.heapsorted > size * 99 / 100, "they didn't reach the fallback")
}

// The merge sort gives up on the whole list. Each side that's split off can use it, but the side
// with the NaN mustn't try it again.
fn try_late_keys_with_a_nan() {
  // With no keys left over by the slices, a split leaves both sides near their order.
  even_size = size - size % 32
  var rng = random.new(1)
  var input = List.filled_by(even_size, at => F64(at + rng.below(50)))
  input[even_size - 7] = F64.nan()
  column = Column("late keys with a NaN", input)
  work = sort_indexed(column, Ranks.range(0, even_size))
  column.insist(even_size < work.merge_sorted < 2 * even_size, "the merge sort took the wrong keys")
}

// At every level a sample finds few values, and a tally then meets too many.
fn try_rare_values() {
  var rng = random.new(1)
  input = List.filled_by(size, _ => if rng.chance(0.03) {
    rng.below(64 << 40)
  } else {
    rng.below(64) << 40
  })

  column = Column("rare values", input)
  var keys = copy column.input, indexes = no_indexes()
  work = quicksort.sort(edit keys, edit indexes, Ranks.range(0, size), :ascending)
  Console.print("{column.name}: {work}")
  column.check_ranks(keys, 0, size)
  column.check_keys(keys)
  column.insist(3 * size < work.tallied <= 6 * size, "the tally wasn't tried once at each level")
}

fn sort_indexed<K: Item>(column: Column<K>, wanted: Ranks) -> Work {
  var keys = copy column.input, indexes = List.filled_by(keys.size, at => u32(at))
  work = quicksort.sort(edit keys, edit indexes, wanted, :ascending)
  Console.print("{column.name}: {work}")
  column.check_ranks(keys, wanted.from, wanted.to)
  column.check_indexes(keys, indexes, index => index)
  work
}
