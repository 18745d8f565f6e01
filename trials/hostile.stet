// Makes input that defeats quicksort's pivots, for the trials and core/quicksort.tests.
//
// It follows the real sort, split by split, on keys whose values are still undecided. Whenever one
// of those would be the pivot, it's given a value beyond all that are undecided, and the pivot is
// chosen again. Soon the pivot is a decided key, and the undecided ones all go to one side of it.
// The keys are then put back where they began, and a sort of them repeats those very splits.

import ../core/items { Item }
import ../core/pivot
import ../core/quicksort
import ../core/ranks { Ranks }
import ../core/small

// Makes an input whose first splits are all as lopsided as can be. The smallest keys are decided
// first, so the long side is the right.
pub fn make(size: Size, splits: Int, wanted: Ranks) -> List<Int> {
  var rehearsal = Rehearsal<u64>.new(size, first_undecided: 2 * size, next_value: 0, step: 2)
  var start: Size = 0
  for _ in 0..splits { start = rehearsal.split(start, size, wanted).1 }
  rehearsal.input()
}

// Makes an input that recurses about as deeply as any can. It has one lopsided split too few for
// the fallback, and then each split keeps seven eighths of the keys. The largest keys are decided
// first, so the deep side is the left, which the calling thread sorts. K is i128 for keys of that
// type, which are partitioned differently, and otherwise u64.
pub fn make_deep<K: Item>(size: Size, wanted: Ranks) -> List<Int> {
  var rehearsal = Rehearsal<K>.new(size, first_undecided: 0, next_value: 4 * size, step: -2)
  var end = size, splits = 0
  while end > small.max_size {
    splits += 1

    // With an eighth of the keys on its short side, a split doesn't count as lopsided.
    shed = if splits < size.bit_width() { 0 } else { end.ceil_div(8) }
    for at in end - shed..end { rehearsal.decide(at) }
    end = rehearsal.split(0, end, wanted).0
  }

  rehearsal.input()
}

// A sort that's under way. The key that began at position p is `first_undecided + 2 * p` until it's
// decided. All the values are even, since a pivot's limit is either its key or one less.
type Rehearsal<K: Item> {
  keys: List<K>,
  // Where each key began.
  origins: List<u32>,
  first_undecided: Int,
  // What the next key to be decided gets. It moves by `step`, toward the undecided values.
  next_value: Int,
  step: Int,
}

fn Rehearsal.new(size: Size, first_undecided: Int, next_value: Int, step: Int) -> Rehearsal<K> {
  keys = List.filled_by(size, at => K.from_ordinal(u64(first_undecided + 2 * at)))
  Rehearsal {
    keys,
    origins: List.filled_by(size, at => u32(at)),
    first_undecided,
    next_value,
    step,
  }
}

// Where the undecided key with this value began, or none if it's the value of a decided one.
fn Rehearsal.undecided_origin(self, value: Int) -> Int? {
  offset = value - @first_undecided
  if 0 <= offset < 2 * @keys.size { offset / 2 } else { none }
}

fn Rehearsal.decide(edit self, at: Int) {
  if @undecided_origin(value_of(@keys[at])) is none { return }
  @keys[at] = K.from_ordinal(u64(@next_value))
  @next_value += @step
}

// Splits `start..end` around a decided key. Returns where the left side ends and the right starts.
fn Rehearsal.split(edit self, start: Size, end: Size, wanted: Ranks) -> (Size, Size) {
  // Where each of the part's keys is now, by where it began.
  var places = List.filled(@keys.size, 0)
  for at in start..end { places[@origins[at]] = at }

  still_wanted = wanted.between(start, end)
  var chosen = pivot.choose(@keys[start..end], still_wanted, :ascending)
  while @undecided_origin(value_of(chosen.limit).round_up(2)) is some(origin) {
    @decide(places[origin])
    chosen = pivot.choose(@keys[start..end], still_wanted, :ascending)
  }

  (left_end, right_start) =
    quicksort.split_shared(edit @keys[start..end], edit @origins[start..end], chosen)
  (start + left_end, start + right_start)
}

// The keys' values, each back where it began.
fn Rehearsal.input(self) -> List<Int> {
  var input = List.filled(@keys.size, 0)
  for at, origin in @origins { input[origin] = value_of(@keys[at]) }
  input
}

fn value_of<K: Item>(key: K) -> Int { Int(key.ordinal()) }
