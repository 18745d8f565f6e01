// Sorts a few thousand keys at most, by way of the sorting network.
//
// The network only sorts codes of about 31 bits. A key's code has the leading bits of its distance
// from the least key, and then its position. So the sorted codes say where to fetch each key and
// index from, and neither has to go through the network. Keys that were too close for their codes
// to tell apart are sorted again afterward, among themselves.

import ./heapsort
import ./items { Item, are_paired, beside, is_attached }
import ./network
import ./scans { bounds, rising_size }

pub const max_size = network.max_size

// Up to this many keys are sorted sooner by insertion than their codes could be made.
pub const insertion_size = 16

// Room for sorting up to `capacity` keys, which is a power of two from 32 to `max_size`.
pub data Scratch<K: Item, I: Item, capacity> {
  cells: [F32; capacity] = [0; capacity],
  codes: [u32; capacity] = [0; capacity],
  keys: [K; capacity] = [0; capacity],
  indexes: [I; capacity] = [0; capacity],
}

pub type FullScratch<K: Item, I: Item> = Scratch<K, I, max_size>

// Each round tells 18 more bits apart, so each 64 bits of a key take at most four. That isn't
// proved, so heapsort would take over after these, and the proof of ending doesn't rest on it.
const max_rounds = 8

type Rounds = Int where 0 <= it <= max_rounds

// Sorts keys that hold no NaN. If they're two sorted runs, it's faster to say where those meet.
pub fn sort<K: Item, I: Item, capacity>(
  edit keys: [K],
  edit indexes: [I],
  edit scratch: Scratch<K, I, capacity>,
  runs_meet: Size? = none,
  rounds: Rounds = max_rounds,
) {
  require (runs_meet else 0) <= keys.size <= capacity, are_paired(keys, indexes)
  decreases rounds

  size = keys.size
  if size <= insertion_size { return sort_by_insertion(edit keys, edit indexes) }
  if rounds == 0 { return heapsort.sort(edit keys, edit indexes) }
  coding = sort_by_codes(edit keys, edit indexes, edit scratch, runs_meet) else return

  var at = rising_size(keys), done: Size = 0
  while at < size {
    decreases size - at

    (start, end) = coding.same_step(keys, done, at)
    sort(
      edit keys[start..end],
      edit beside(edit indexes, start, end),
      edit scratch,
      rounds: rounds - 1,
    )
    done = end
    at = end + rising_size(keys[end..])
  }
}

// Puts the keys in the order of their steps. Returns the coding, unless that has sorted them.
fn sort_by_codes<K: Item, I: Item, capacity>(
  edit keys: [K],
  edit indexes: [I],
  edit scratch: Scratch<K, I, capacity>,
  runs_meet: Size?,
) -> Coding? {
  require (runs_meet else 0) <= keys.size <= capacity, are_paired(keys, indexes)
  require keys.size > insertion_size

  size = keys.size
  (least, greatest) = bounds(keys)
  if not least < greatest { return none }

  coding = choose_coding<K, I>(least, greatest, size)
  coding.encode(keys, edit scratch.cells)
  match runs_meet {
    some(middle) => network.merge(edit scratch.cells, middle, size, edit scratch.codes)
    none => network.sort(edit scratch.cells, size, edit scratch.codes)
  }

  if coding.position_bits == 0 {
    coding.decode(scratch.codes, edit keys)
    return none
  }

  mask = coding.position_mask()
  fetch(edit keys, edit scratch.keys, scratch.codes, mask)
  fetch(edit indexes, edit scratch.indexes, scratch.codes, mask)
  if coding.shift == 0 and not coding.is_upper { none } else { coding }
}

const code_bits = network.code_limit.bit_width()

// How keys become codes. A key's step is its ordinal's distance from `base`, less `shift` low bits.
type Coding {
  base: u64,
  shift: Int where 0 <= it < 64,
  position_bits: Int where 0 <= it <= 12,
  // Whether it goes by the upper halves of i128s.
  is_upper: Bool,
}

fn choose_coding<K: Item, I: Item>(least: K, greatest: K, size: Size) -> Coding {
  require 1 < size <= max_size, least < greatest
  claim result.position_bits <= (size - 1).bit_width()

  is_upper = least.upper_ordinal() != greatest.upper_ordinal()
  base = ordinal(least, is_upper)
  span = ordinal(greatest, is_upper) - base

  // Bare keys that are close together can be made again from their codes, except for a zero's sign.
  may_lose_sign = K.is_float and least <= 0 <= greatest
  if not is_attached<I>() and K.bytes <= 8 and span < network.code_limit and not may_lose_sign {
    return Coding { base, shift: 0, position_bits: 0, is_upper }
  }

  position_bits = (size - 1).bit_width()
  steps = network.code_limit >> position_bits
  shift = max(0, span.bit_width() - (code_bits - position_bits))
  Coding { base, shift: shift + Int(span >> shift >= steps), position_bits, is_upper }
}

// A key that's at most another never gets a later step, so keys that tie share one. Merging takes
// runs that are in order by their keys, and relies on their codes being in order too.
pub proof fn steps_follow_keys<K: Item, I: Item>(least: K, a: K, b: K, greatest: K, size: Size) {
  require 1 < size <= max_size, least < greatest, least <= a <= b <= greatest

  spec coding = choose_coding<K, I>(least, greatest, size)

  claim coding.step(a) <= coding.step(b)
  claim coding.step(b) < network.code_limit >> coding.position_bits

  // A code that has no position has to give back the very same key.
  claim if coding.position_bits == 0 { identical(K.from_ordinal(coding.base + coding.step(a)), a) }

  ordinals_follow_keys(least, a)
  ordinals_follow_keys(a, b)
  ordinals_follow_keys(b, greatest)
  spec top = ordinal(greatest, coding.is_upper)
  prove (top - coding.base) >> coding.shift < network.code_limit >> coding.position_bits
}

proof fn ordinals_follow_keys<K: Item>(a: K, b: K) {
  require a <= b
  claim a.upper_ordinal() <= b.upper_ordinal()
  claim if a.upper_ordinal() == b.upper_ordinal() { ordinal(a, false) <= ordinal(b, false) }
}

// Keys that tie have to share a step, so this takes -0.0 for 0.0.
inline fn ordinal<K: Item>(key: K, is_upper: Bool) -> u64 {
  plain: K = if key == 0 { 0 } else { key }
  if K.bytes > 8 and is_upper { plain.upper_ordinal() } else { plain.ordinal() }
}

inline fn Coding.position_mask(self) -> u32 { (u32(1) << @position_bits) - 1 }

inline fn Coding.step<K: Item>(self, key: K) -> u32 {
  if K.bytes <= 4 {
    // This keeps narrow keys in narrow lanes.
    (u32.wrap(ordinal(key, @is_upper)) -% u32.wrap(@base)) >> (@shift % 32)
  } else {
    u32.wrap((ordinal(key, @is_upper) -% @base) >> @shift)
  }
}

// The range of the keys around `at` that are on its step. It begins no sooner than `first`.
fn Coding.same_step<K: Item>(self, keys: [K], first: Size, at: Size) -> (Size, Size) {
  require first <= at < keys.size
  claim first <= result.0 <= at < result.1 <= keys.size

  step = @step(keys[at])
  var start = at, end = at + 1
  while start > first and @step(keys[start - 1]) == step { start -= 1 }
  while end < keys.size and @step(keys[end]) == step { end += 1 }
  (start, end)
}

const lanes = 16

simd fn Coding.encode<K: Item>(self, keys: [K], edit cells: [F32]) {
  require lanes <= keys.size <= cells.size <= max_size

  mask = @position_mask()
  for row in 0..keys.size.ceil_div(lanes) {
    start = min(row * lanes, keys.size - lanes)
    var codes = [u32(0); lanes]
    for lane in 0..lanes { codes[lane] = @step(keys[start + lane]) <<% @position_bits }
    for lane in 0..lanes { codes[lane] |= (u32(start) + u32(lane)) & mask }
    for lane in 0..lanes { cells[start + lane] = network.cell(codes[lane]) }
  }
}

simd fn Coding.decode<K: Item>(self, codes: [u32], edit keys: [K]) {
  require keys.size <= codes.size

  for at in 0..keys.size {
    keys[at] = K.from_ordinal(
      if K.bytes <= 4 { u64(u32.wrap(@base) +% codes[at]) } else { @base +% u64(codes[at]) }
    )
  }
}

// Replaces each item with the one at its sorted code's position.
fn fetch<T: Item, capacity>(edit items: [T], edit spare: [T; capacity], codes: [u32], mask: u32) {
  require items.size <= min(capacity, codes.size), mask < capacity

  spare[..items.size].copy_from(items)
  for at in 0..items.size { items[at] = spare[codes[at] & mask] }
}

pub fn sort_by_insertion<K: Item, I: Item>(edit keys: [K], edit indexes: [I]) {
  require are_paired(keys, indexes)

  for next in 1..keys.size {
    key = keys[next]
    index: I = if is_attached<I>() { indexes[next] } else { 0 }
    var at = next
    while at > 0 and key < keys[at - 1] {
      keys[at] = keys[at - 1]
      if is_attached<I>() { indexes[at] = indexes[at - 1] }
      at -= 1
    }

    keys[at] = key
    if is_attached<I>() { indexes[at] = index }
  }
}
