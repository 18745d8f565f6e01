// Sorts every type of key, in lists that several cores partition, and checks each answer. It prints
// a digest of each exact result, ties included, for comparing runs on different numbers of cores.
// Given `unchecked`, it only does that. Given `choices`, it sorts the mirrored keys in descending
// order, with ties by index.

import lanesort { Direction, Ties }
import random { Rng }
import ../core/items { IndexItem, Item }
import ./answers { Column, Request }

// Several cores partition a list of 2^21 keys or more.
const size = 2_200_003

const requests: List<Request> = [
  :range(0, size),
  :range(0, 1000),
  :range(size / 2, size / 2 + 1),
  :range(size / 3, size - 1000),
  :listed([7, size / 2, size / 2 + 2, size * 9 / 10, size - 1]),
]

fn main() {
  try_type<u8, u32>("u8", number => u8.wrap(number), at => u32(at), row => row)
  try_type<i8, Int>("i8", number => i8.wrap(number), at => -at, row => -row)
  try_type<u16, i32>("u16", number => u16.wrap(number), at => i32(-at), row => -Int(row))
  try_type<i16, u64>("i16", number => i16.wrap(number), at => ~u64(at), row => Int(~row))
  try_type<u32, Int>("u32", number => u32.wrap(number), at => -at, row => -row)
  try_type<i32, i32>("i32", number => i32.wrap(number), at => i32(-at), row => -Int(row))
  try_type<u64, u64>("u64", number => u64.wrap(number), at => ~u64(at), row => Int(~row))
  try_type<Int, u32>("Int", number => number, at => u32(at), row => row)
  try_type<i128, u32>("i128", number => i128(number) * (1 << 50), at => u32(at), row => row)
  try_type<F32, u32>("F32", number => F32(to_float(number)), at => u32(at), row => row)
  try_type<F64, Int>("F64", to_float, at => -at, row => -row)
}

// Each takes a different way through the sort. All but the first have many ties.
type Shape = scattered | few_values | late | joined

fn Shape.number(self, at: Int, edit rng: Rng) -> Int {
  match self {
    :scattered => Int.wrap(rng.next()) >> rng.below(3)
    :few_values => (rng.below(1000) - 500) * 1_000_003
    :late => (at + rng.below(50)) / 8 + 1000
    :joined => at % (size / 2 + 1) / 3 + 1000
  }
}

// A few of the numbers stand for NaNs, infinities and zeros.
fn to_float(number: Int) -> F64 {
  odd = [F64.nan(), F64.infinity(), -F64.infinity(), 0.0, -0.0]
  if number < 0 and number % 16 == 0 { odd[(number / 16).floor_mod(5)] } else { F64(number) }
}

fn try_type<K: Item, I: IndexItem>(
  name: Str,
  to_key: fn(Int) -> K,
  to_index: fn(Int) -> I,
  origin: fn(I) -> Int,
) {
  words = Env.args().map(word => word.utf8_lossy())
  is_checked = not words.has("unchecked")
  (direction, ties) = if words.has("choices") {
    (Direction.descending, Ties.by_index)
  } else {
    (Direction.ascending, Ties.any_order)
  }

  for shape in Shape.all {
    var rng = random.new(1)
    input = List.filled_by(size, at => direction.oriented(to_key(shape.number(at, edit rng))))
    column = if is_checked {
      some(Column("{shape} {name}", input, direction is :descending))
    } else {
      none
    }

    for request in requests {
      var bare = copy input, keys = copy input, indexes = List.filled_by(size, to_index)
      match request {
        :range(from, to) => {
          lanesort.sort_ranks(edit bare, from, to, direction)
          lanesort.sort_ranks_indexed(edit keys, edit indexes, from, to, direction, ties)
        }
        :listed(ranks) => {
          lanesort.sort_at(edit bare, ranks, direction)
          lanesort.sort_at_indexed(edit keys, edit indexes, ranks, direction, ties)
        }
      }

      Console.print("{shape} {name} {request}: {digest(bare)} {digest(keys)} {digest(indexes)}")
      if column is some(expected) {
        expected.check_keys(bare)
        for (from, to) in request.ranges() { expected.check_ranks(bare, from, to) }
        expected.check_entries(keys, indexes, origin, request, ties is :by_index)
      }
    }
  }
}

// It depends on the order of the items, and on the signs of zeros.
fn digest<T: Item>(items: [T]) -> u64 {
  var hash: u64 = 0
  for item in items {
    hash = (hash ^ (hash >> 29) ^ item.ordinal() ^ item.upper_ordinal()) *% 0xbf58_476d_1ce4_e5b9
  }

  hash
}
