// Times the package against Stet's plain sort, and checks each answer against it. The argument is
// the number of keys, which is 30 million if it's left out.

import lanesort
import random

type Usage {}
type WrongAnswer { case: Text }

Usage is Shown {
  fn text(self) -> LogLine { "usage: bench [NUMBER_OF_KEYS], which is at least 1000" }
}

WrongAnswer is Shown {
  fn text(self) -> LogLine { "the answer differs from the plain sort's for {@case}" }
}

fn main() {
  size = match Env.args() {
    [] => 30_000_000
    [argument] => argument.to_int() else fail Usage {}
    else => fail Usage {}
  }

  if size < 1000 { fail Usage {} }

  var rng = random.new(1)
  ints = List.filled_by(size, _ => Int.wrap(rng.next()))
  floats = List.filled_by(size, _ => rng.normal())
  singles = floats.map(key => F32(key))
  with_nans = floats.map(key => if key > 2.0 { F64.nan() } else { key })

  print_row("{size.with_commas()} keys", "lanesort", "plain", "gain")
  time("Int", ints, (edit keys) => lanesort.sort(edit keys))
  time("u32", ints.map(key => u32.wrap(key)), (edit keys) => lanesort.sort(edit keys))
  time("F64", floats, (edit keys) => lanesort.sort(edit keys))
  time("F32", singles, (edit keys) => lanesort.sort(edit keys))
  time("F64, 2% NaN", with_nans, (edit keys) => lanesort.sort(edit keys))
  time_indexed(
    "F64, u32 index",
    floats,
    (edit keys, edit indexes) => lanesort.sort_indexed(edit keys, edit indexes),
  )
  time_indexed(
    "F32, u32 index",
    singles,
    (edit keys, edit indexes) => lanesort.sort_indexed(edit keys, edit indexes),
  )
  time_ranks("F64, smallest 1000", floats, 0, 1000)
  time_ranks("F64, median", floats, size / 2, size / 2 + 1)
  time_pattern("Int, 16 values", size, at => ints[at] & 15)
  time_pattern("Int, all equal", size, _ => 7)
  time_pattern("Int, rising", size, at => at)
  time_pattern("Int, falling", size, at => -at)
  time_pattern("Int, organ pipe", size, at => min(at, size - at))
  time_pattern("Int, 1% out of place", size, at => if ints[at] % 100 == 0 { ints[at] } else { at })
}

fn time<K: Number>(case: Str, input: [K], sort: fn(edit [K])) {
  var keys = copy input, expected = copy input
  ours = seconds(() => sort(edit keys))
  plain = seconds(() => expected.sort())
  if not agree(keys, expected) { fail WrongAnswer { case } }
  report(case, ours, plain)
}

fn time_pattern(case: Str, size: Size, key_at: fn(Int) -> Int) {
  time(case, List.filled_by(size, at => key_at(at)), (edit keys) => lanesort.sort(edit keys))
}

fn time_indexed<K: Number>(case: Str, input: [K], sort: fn(edit [K], edit [u32])) {
  var keys = copy input, indexes = List.filled_by(input.size, at => u32(at))
  var pairs = List.filled_by(input.size, at => (input[at], u32(at)))
  ours = seconds(() => sort(edit keys, edit indexes))
  plain = seconds(() => pairs.sort_by(pair => pair.0))

  var is_seen = List.filled(input.size, false)
  for index in indexes { is_seen[index] = true }
  has_own_indexes = not is_seen.has(false) and agree(keys, indexes.map(index => input[index]))
  if not has_own_indexes or not agree(keys, pairs.map(pair => pair.0)) { fail WrongAnswer { case } }
  report(case, ours, plain)
}

fn time_ranks(case: Str, input: [F64], from: Size, to: Size) {
  var keys = copy input, expected = copy input
  ours = seconds(() => lanesort.sort_ranks(edit keys, from, to))
  plain = seconds(() => expected.sort())
  keys[..from].sort()
  keys[to..].sort()
  if not agree(keys, expected) { fail WrongAnswer { case } }
  report(case, ours, plain)
}

fn agree<K: Number>(keys: [K], expected: [K]) -> Bool {
  for at, key in keys {
    both_nan = key != key and expected[at] != expected[at]
    if key != expected[at] and not both_nan { return false }
  }

  true
}

fn seconds(work: fn()) -> F64 {
  start = Clock.monotonic()
  work()
  (Clock.monotonic() - start).float_seconds()
}

fn report(case: Str, ours: F64, plain: F64) {
  print_row(case, "{ours.to_fixed(3)} s", "{plain.to_fixed(3)} s", "{(plain / ours).to_fixed(1)}x")
}

fn print_row(case: Str, ours: Str, plain: Str, gain: Str) {
  Console.print("{case.pad_end(22)}{ours.pad_start(10)}{plain.pad_start(10)}{gain.pad_start(8)}")
}
