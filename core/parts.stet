// The parts that quicksort splits a list into, and how much work each of them may take.

import ./depth
import ./directions { Direction }
import ./items { Item }
import ./ranks { Ranks }
import ./small

// What's known of a part's NaNs.
pub type Nans = absent | possible | found

// Describes keys that are still to be sorted. After `patience` more lopsided splits, heapsort takes
// over.
pub data Part { size: Size, wanted: Ranks, direction: Direction, patience: Int, nans: Nans }
  where wanted.to <= size <= 1 << 48 and 0 <= patience <= 49

pub fn whole<K: Item>(keys: [K], wanted: Ranks, direction: Direction) -> Part {
  from wanted
  require wanted.to <= keys.size
  claim result.size == keys.size
  claim result.split_limit() <= n_log_n(keys.size)

  patience = keys.size.bit_width()
  nans: Nans = if K.is_float { :possible } else { :absent }
  part = Part { size: keys.size, wanted, direction, patience, nans }
  proof split_limit_is_n_log_n(part, patience)
  part
}

// The two sides of a split. Any keys between them are finished.
pub fn Part.sides(self, left_end: Size, right_start: Size) -> [Part; 2] {
  require @patience > 0, @size > 0, left_end <= right_start <= @size
  claim result[0].size == left_end and result[1].size == @size - right_start
  claim result[0].follows(self) and result[1].follows(self)
  claim @size + result[0].split_limit() + result[1].split_limit() <= @split_limit()

  (left, right) = (@side(0, left_end), @side(right_start, @size))
  proof sides_take_less(self, left, right)
  [left, right]
}

// A split was lopsided if one side kept over seven eighths of the keys.
fn Part.side(self, start: Size, end: Size) -> Part {
  require @patience > 0, start <= end <= @size
  claim result.size == end - start and result.follows(self)

  // So a key goes through at most about 6 log2(n) splits.
  claim result.patience < @patience
    or (result.patience == @patience and result.size <= @size - @size / 8)

  is_lopsided = (end - start) * 8 > @size * 7
  Part {
    size: end - start,
    wanted: @wanted.between(start, end),
    direction: @direction,
    patience: @patience - Int(is_lopsided),
    nans: if end == @size { @nans } else { :absent },
  }
}

// Whether it's an eighth smaller than its parent, or one step nearer the fallback.
inline fn Part.follows(self, parent: Part) -> Bool {
  @size <= parent.size
    and @wanted.span() <= parent.wanted.span()
    and (@nans is :absent or @nans == parent.nans)
    and @patience <= parent.patience
    and (@patience < parent.patience or 8 * @size <= 7 * parent.size)
}

pub fn Part.may_hold_nan(self) -> Bool { @nans is not :absent }

// The network sorts every key, so it's left until they're few, or most of them are wanted.
fn Part.network_limit(self) -> Size { min(small.max_size, 256 + 2 * @wanted.span()) }

pub fn Part.scratch_size(self) -> Size { min(@size, @network_limit()) }

pub fn Part.suits_network(self) -> Bool { @size <= @network_limit() }

// Counts the keys that went through each slow step, so that claims and tests can limit the work
// without a clock. The two shortcuts count their keys even if they give up.
pub data Work { split: Int = 0, heapsorted: Int = 0, tallied: Int = 0, merge_sorted: Int = 0 }

pub inline fn Work.plus(self, other: Work) -> Work {
  Work {
    split: @split + other.split,
    heapsorted: @heapsorted + other.heapsorted,
    tallied: @tallied + other.tallied,
    merge_sorted: @merge_sorted + other.merge_sorted,
  }
}

// A split or a tally takes a few passes over its keys, and heapsort or the merge sort takes n log n
// steps.
pub spec fn Work.is_n_log_n(self, size: Size) -> Bool {
  0 <= @split <= n_log_n(size)
    and 0 <= @tallied <= n_log_n(size)
    and 0 <= @heapsorted <= size
    and 0 <= @merge_sorted <= 2 * size
}

pub spec fn n_log_n(size: Size) -> Int {
  opaque

  claim 0 <= result <= 399 * size

  7 * size * size.bit_width()
}

// Sorting pieces of a list one by one stays within the limit for the whole list.
pub proof fn pieces_take_less(a: Size, b: Size, size: Size) {
  require a + b <= size
  claim n_log_n(a) + n_log_n(b) <= n_log_n(size)
}

pub spec fn Work.is_within(self, part: Part) -> Bool {
  0 <= @split <= part.split_limit()
    and 0 <= @heapsorted <= part.size
    and 0 <= @tallied <= part.split_limit()
    and 0 <= @merge_sorted <= if part.nans is :possible { 2 * part.size } else { part.size }
}

// Each key goes through at most this many more splits.
spec fn Part.max_splits(self) -> Int { @patience + depth.levels(@size) }

pub spec fn Part.split_limit(self) -> Int { split_limit(@size, @patience) }

spec fn split_limit(size: Int, patience: Int) -> Int {
  opaque

  require 0 <= size <= 1 << 48, 0 <= patience <= 49
  claim size <= result <= 343 * size by { depth.is_logarithmic(size, 49) }

  size * (patience + depth.levels(size))
}

proof fn split_limit_is_n_log_n(part: Part, bits: Int) {
  require part.patience == bits, bits == part.size.bit_width(), part.size < 1 << bits
  claim part.split_limit() <= n_log_n(part.size)

  depth.is_logarithmic(part.size, bits)
}

proof fn sides_take_less(part: Part, left: Part, right: Part) {
  require part.size > 0, left.size + right.size <= part.size
  require left.follows(part), right.follows(part)
  claim part.size + left.split_limit() + right.split_limit() <= part.split_limit()

  side_takes_less(part, left)
  side_takes_less(part, right)
}

proof fn side_takes_less(part: Part, side: Part) {
  require part.size > 0, side.follows(part)
  claim part.max_splits() > 0 and side.split_limit() <= side.size * (part.max_splits() - 1)

  if side.patience < part.patience {
    depth.fewer_keys_take_no_more(side.size, part.size)
  } else {
    depth.fewer_keys_take_no_more(side.size, part.size * 7 / 8)
  }
}
