// Makes input that defeats quicksort's pivots.

import ../core/items { Item }
import ../core/pivot
import ../core/quicksort
import ../core/ranks { Ranks }
import ../core/small

// Makes an input whose first splits are all as lopsided as can be. It follows a sort whose keys are
// still undecided, and makes each key that gets sampled the smallest of those that remain.
pub fn make(size: Size, splits: Int, wanted: Ranks) -> List<Int> {
  // The keys are even, so that a limit shows which of them is the pivot.
  var keys = List.filled_by(size, at => 2 * (size + at))
  var origins = List.filled_by(size, at => u32(at)), places = List.filled(size, 0)
  var start: Size = 0, next_value = 0
  for _ in 0..splits {
    for at, origin in origins { places[origin] = at }
    still_wanted = wanted.between(start, size)
    loop {
      chosen = pivot.choose(keys[start..], still_wanted, :ascending).limit.round_up(2)
      if chosen < 2 * size { break }
      keys[places[chosen / 2 - size]] = next_value
      next_value += 2
    }

    chosen = pivot.choose(keys[start..], still_wanted, :ascending)
    (_, right_start) = quicksort.split_shared(edit keys[start..], edit origins[start..], chosen)
    start += right_start
  }

  as_they_began(keys, origins)
}

// Makes an input that recurses about as deeply as any can. It has one lopsided split too few for
// the fallback, and then each split keeps seven eighths of the keys. It works like `make`, but
// decides the largest keys first, so that the deep side is the left, which the calling thread
// sorts. K is i128 for keys of that type, which are partitioned differently, and otherwise u64.
pub fn make_deep<K: Item>(size: Size, wanted: Ranks) -> List<Int> {
  var keys = List.filled_by(size, at => K.from_ordinal(u64(2 * at)))
  var origins = List.filled_by(size, at => u32(at)), places = List.filled(size, 0)
  var end = size, next_value = 4 * size, splits = 0
  while end > small.max_size {
    splits += 1
    shed = if splits < size.bit_width() { 0 } else { end.ceil_div(8) }
    for at in end - shed..end {
      if keys[at].ordinal() >= 2 * size { continue }
      keys[at] = K.from_ordinal(u64(next_value))
      next_value -= 2
    }

    for at, origin in origins[..end] { places[origin] = at }
    still_wanted = wanted.between(0, end)
    loop {
      chosen = Int(pivot.choose(keys[..end], still_wanted, :ascending).limit.ordinal()).round_up(2)
      if chosen >= 2 * size { break }
      keys[places[chosen / 2]] = K.from_ordinal(u64(next_value))
      next_value -= 2
    }

    chosen = pivot.choose(keys[..end], still_wanted, :ascending)
    end = quicksort.split_shared(edit keys[..end], edit origins[..end], chosen).0
  }

  as_they_began(keys.map(key => Int(key.ordinal())), origins)
}

fn as_they_began(keys: [Int], origins: [u32]) -> List<Int> {
  var input = List.filled(keys.size, 0)
  for at, origin in origins { input[origin] = keys[at] }
  input
}
