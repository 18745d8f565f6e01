// A library for stack.c, which calls it on a thread that has little stack.

import lanesort { Direction, Ties }
import random
import ../core/items { IndexItem, Item }
import ../core/order { order }
import ../core/ranks { Ranks }
import ../one_core
import ./answers { Column, Request }
import ./hostile

const long_size = 4_500_000

// Enough keys to share among cores, and to take each shortcut.
const short_size = 300_000

// Returns whether every answer was right. Running out of stack ends the process.
export fn try_sorts() -> Bool {
  {
    try_long_columns()
    for request in requests { try_every_type(request) }
  } catch fault {
    Log.line("{fault}")
    return false
  }

  true
}

fn try_long_columns() {
  var rng = random.new(1)
  try_long(Column("random", List.filled_by(long_size, _ => Int.wrap(rng.next()))))

  all = Ranks.range(0, long_size)
  deep = Column("deep", hostile.make_deep<u64>(long_size, all))
  expect_depth(deep, all)
  try_long(deep)

  wide = Column("deep i128", hostile.make_deep<i128>(long_size, all).map(number => i128(number)))
  expect_depth(wide, all)
  try_long(wide)
}

fn try_long<K: Item>(column: Column<K>) {
  var keys = copy column.input, rows = List.filled_by(long_size, row => u32(row))
  lanesort.sort_indexed(edit keys, edit rows)
  column.check_ranks(keys, 0, long_size)
  column.check_indexes(keys, rows, row => row)
}

// Each lopsided split takes about one pass over the keys, and the others take eight in all.
fn expect_depth<K: Item>(column: Column<K>, wanted: Ranks) {
  var keys = copy column.input, rows = List.filled(keys.size, u32(0))
  work = order(edit keys, edit rows, wanted, :ascending)
  column.insist(work.split > (keys.size.bit_width() + 6) * keys.size, "it didn't recurse deeply")
}

// The other calls all go through `sort_ranks` or `sort_ranks_indexed`.
const requests: List<Request> = [:range(0, short_size), :range(0, 2000), :listed([0, 500, 1000])]

fn ranks_of(request: Request) -> Ranks {
  match request {
    :range(from, to) => Ranks.range(from, to)
    :listed(ranks) => Ranks.exactly(ranks, short_size)
  }
}

// Each column takes a different way through the sort, at least if all of it is wanted.
type Shape = deep | deep_ties | few_values | late | joined

fn try_every_type(request: Request) {
  deep = hostile.make_deep<u64>(short_size, ranks_of(request))
  deep_i128 = hostile.make_deep<i128>(short_size, ranks_of(request))
  for shape in Shape.all {
    var rng = random.new(1)
    numbers = List.filled_by(short_size, at => match shape {
      :deep => deep[at]
      :deep_ties => 0
      :few_values => rng.below(1000) * 1_000_003
      :late => at + rng.below(50)
      :joined => at % (short_size / 2 + 1)
    })

    trial = Trial { request, shape, numbers, indexes: deep }
    trial.try_type<u8, u32>("u8", number => u8.wrap(number), index => u32(index))
    trial.try_type<i8, Int>("i8", number => i8.wrap(number), index => index)
    trial.try_type<u16, i32>("u16", number => u16.wrap(number), index => i32(index))
    trial.try_type<i16, u64>("i16", number => i16.wrap(number), index => u64(index))
    trial.try_type<u32, Int>("u32", number => u32(number), index => index)
    trial.try_type<i32, i32>("i32", number => i32(number), index => i32(index))
    trial.try_type<u64, u64>("u64", number => u64(number), index => u64(index))
    trial.try_type<Int, u32>("Int", number => number, index => u32(index))
    trial.try_type<F32, u32>("F32", number => F32(number), index => u32(index))
    trial.try_type<F64, Int>("F64", number => F64(number), index => index)

    wide = Trial { ..trial, numbers: if shape is :deep { deep_i128 } else { numbers } }
    wide.try_type<i128, Int>("i128", number => i128(number) * (1 << 60), index => index)
  }
}

data Trial { request: read Request, shape: Shape, numbers: [Int], indexes: [Int] }

fn Trial.try_type<K: Item, I: IndexItem>(
  self,
  name: Str,
  to_key: fn(Int) -> K,
  to_index: fn(Int) -> I,
) {
  (wanted, indexes) = (ranks_of(@request), @indexes.map(to_index))
  for direction in Direction.all {
    input = @numbers.map(number => direction.oriented(to_key(number)))
    column = Column("{@request} {@shape} {name}", input, direction is :descending)

    // Narrower keys have too few values to recurse deeply, except in the indexes of their ties.
    if @shape is :deep and K.bytes >= 4 and direction is :ascending { expect_depth(column, wanted) }
    for is_shared in [true, false] {
      try_bare(column, @request, direction, is_shared)
      for ties in Ties.all {
        try_indexed(column, indexes, @request, direction, ties, is_shared)
      }
    }
  }
}

fn try_bare<K: Item>(column: Column<K>, request: Request, direction: Direction, is_shared: Bool) {
  var keys = copy column.input
  match (is_shared, request) {
    (true, :listed(ranks)) => lanesort.sort_at(edit keys, ranks, direction)
    (true, :range(from, to)) => lanesort.sort_ranks(edit keys, from, to, direction)
    (false, :listed(ranks)) => one_core.sort_at(edit keys, ranks, direction)
    (false, :range(from, to)) => one_core.sort_ranks(edit keys, from, to, direction)
  }

  check_last_rank(column, keys, request)
}

fn try_indexed<K: Item, I: IndexItem>(
  column: Column<K>,
  indexes: [I],
  request: Request,
  direction: Direction,
  ties: Ties,
  is_shared: Bool,
) {
  var keys = copy column.input, rows = copy indexes
  match (is_shared, request) {
    (true, :listed(ranks)) => lanesort.sort_at_indexed(edit keys, edit rows, ranks, direction, ties)
    (true, :range(from, to)) =>
      lanesort.sort_ranks_indexed(edit keys, edit rows, from, to, direction, ties)
    (false, :listed(ranks)) =>
      one_core.sort_at_indexed(edit keys, edit rows, ranks, direction, ties)
    (false, :range(from, to)) =>
      one_core.sort_ranks_indexed(edit keys, edit rows, from, to, direction, ties)
  }

  check_last_rank(column, keys, request)
}

fn check_last_rank<K: Item>(column: Column<K>, keys: [K], request: Request) {
  to = ranks_of(request).to
  column.check_ranks(keys, to - 1, to)
}
