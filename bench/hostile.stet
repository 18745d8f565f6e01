// Makes input that defeats quicksort's pivots.

import ../core/pivot
import ../core/quicksort
import ../core/ranks { Ranks }

// Makes an input whose first splits are all as lopsided as can be. It follows a sort whose keys are
// still undecided, and makes each key that gets sampled the smallest of those that remain.
pub fn make(size: Size, splits: Int, wanted: Ranks) -> List<Int> {
  // The keys are even, so that a limit shows which of them is the pivot.
  var keys = List.filled_by(size, at => 2 * (size + at))
  var origins = List.filled_by(size, at => u32(at)), places = List.filled(size, 0)
  var start: Size = 0, next_value = 0
  for _ in 0..splits {
    for at, origin in origins { places[origin] = at }
    still_wanted = wanted.between(start, size)
    loop {
      chosen = pivot.choose(keys[start..], still_wanted, :ascending).limit.round_up(2)
      if chosen < 2 * size { break }
      keys[places[chosen / 2 - size]] = next_value
      next_value += 2
    }

    chosen = pivot.choose(keys[start..], still_wanted, :ascending)
    (_, right_start) = quicksort.split_shared(edit keys[start..], edit origins[start..], chosen)
    start += right_start
  }

  var input = List.filled(size, 0)
  for at, origin in origins { input[origin] = keys[at] }
  input
}
