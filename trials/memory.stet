// Measures how much memory the sorts take beyond the lists. The process's peak only ever rises, so
// the lists are made once, and filled again in place.

import lanesort
import random { Rng }
import unix { Process }
import ../core/items { Item }

const size = 24_000_003

// A copy of even the shortest of the lists would take 48 MB.
const limit = 16_000_000

type TooMuch { name: Text, bytes: Int }

TooMuch is Shown {
  fn text(self) -> LogLine { "sorting {@name} took {@bytes} bytes beyond the lists" }
}

fn main() {
  var ints = List.filled(size, 1), floats = List.filled(size, 1.0)
  var shorts = List.filled(size, i16(1)), rows = List.filled(size, u32(1))
  close_ranks = List.filled_by(size / 20, at => at * 20)
  start = peak()

  // An earlier peak would hide a copy, and so would lists that weren't in memory yet.
  lists = size * (8 + 8 + 2 + 4) + close_ranks.size * 8
  if (start - lists).abs() > limit { panic("the first peak is that of the lists") }

  // Each of these takes a different way through the sort.
  measure("random", start, edit ints, edit rows, (_, edit rng) => Int.wrap(rng.next()))
  measure("close values", start, edit ints, edit rows, (_, edit rng) => rng.below(20_000))
  measure("few values", start, edit ints, edit rows, (_, edit rng) => rng.below(1000) << 30)
  measure("rare values", start, edit ints, edit rows, (_, edit rng) => {
    if rng.chance(0.03) { rng.below(64 << 40) } else { rng.below(64) << 40 }
  })

  measure("late", start, edit ints, edit rows, (at, edit rng) => at + rng.below(50))
  measure("joined", start, edit ints, edit rows, (at, edit _rng) => at % (size / 2 + 1))
  measure("appended", start, edit ints, edit rows, (at, edit rng) => {
    if at < size - size / 4 { at } else { rng.below(size) }
  })

  measure("falling", start, edit ints, edit rows, (at, edit _rng) => -at)
  measure("zeros", start, edit floats, edit rows, (_, edit rng) => [0.0, -0.0][rng.below(2)])
  measure("narrow", start, edit shorts, edit rows, (_, edit rng) => i16.wrap(rng.next()))
  measure("floats", start, edit floats, edit rows, (_, edit rng) => {
    if rng.chance(0.01) { F64.nan() } else { rng.normal() }
  })

  // In this merge, each of a million ranks has its own group of ties.
  for at in 0..size { ints[at] = at % (size / 2 + 1) }
  lanesort.sort_at_indexed(edit ints, edit rows, close_ranks, ties: :by_index)
  check_peak("close ranks", start)
}

fn measure<K: Item>(
  name: Str,
  start: Int,
  edit keys: [K],
  edit rows: [u32],
  key_at: fn(Int, edit Rng) -> K,
) {
  for (from, to) in [(0, size), (size / 2, size / 2 + 1000)] {
    for is_indexed in [false, true] {
      var rng = random.new(1)
      for at in 0..size { keys[at] = key_at(at, edit rng) }
      if is_indexed {
        lanesort.sort_ranks_indexed(edit keys, edit rows, from, to)
      } else {
        lanesort.sort_ranks(edit keys, from, to)
      }
    }

    // The mirrored keys take the same way through a descending sort.
    var rng = random.new(1)
    for at in 0..size { keys[at] = key_at(at, edit rng).mirrored() }
    for at in 0..size { rows[at] = u32.wrap(at * 2_654_435_761) }
    lanesort.sort_ranks_indexed(edit keys, edit rows, from, to, :descending, :by_index)
  }

  var rng = random.new(1)
  for at in 0..size { keys[at] = key_at(at, edit rng) }
  percentiles = List.filled_by(100, percent => size * percent / 100)
  lanesort.sort_at_indexed(edit keys, edit rows, percentiles, ties: :by_index)
  check_peak(name, start)
}

fn check_peak(name: Str, start: Int) {
  bytes = peak() - start
  Console.print("{name}: {bytes / 1000} KB")
  if bytes > limit { fail TooMuch { name, bytes } }
}

fn peak() -> Int {
  :ok(_, _, bytes) = Process.resource_usage() else panic("the system reports a peak")
  bytes
}
