// Times each call of the package on many kinds of column, and checks each answer against Stet's
// plain sort. The arguments are the number of keys, which is 50 million if it's left out, and any
// words that pick columns by name. With --choices first, it times descending order and ties by
// index, and with --lists it times lists of ranks.

import ./timing { Bench, Subject }

type Usage {}

Usage is Shown {
  fn text(self) -> LogLine {
    "usage: bench [--choices | --lists] [NUMBER_OF_KEYS [WORD...]], with at least one key"
  }
}

// The start of 2027, in microseconds.
const epoch = 1_798_761_600_000_000

fn main() {
  all = Env.args().map(word => word.utf8_lossy())
  subject: Subject = match all {
    ["--choices", ..] => :choices
    ["--lists", ..] => :lists
    else => :calls
  }

  arguments = all[Int(subject is not :calls)..]
  size = if arguments.first() is some(first) {
    first.to_int() else fail Usage {}
  } else {
    50_000_000
  }

  if size < 1 { fail Usage {} }

  bench = Bench { size, words: arguments[min(1, arguments.size)..].list(), subject }
  bench.print_heading()
  time_usual_columns(bench)
  time_unusual_columns(bench)
}

fn time_usual_columns(bench: Bench) {
  size = bench.size
  bench.time<Int>("random Int", (_, edit rng) => Int.wrap(rng.next()))
  bench.time<u32>("random u32", (_, edit rng) => u32.wrap(rng.next()))
  bench.time<F64>("random F64", (_, edit rng) => rng.normal())
  bench.time<F32>("random F32", (_, edit rng) => F32(rng.normal()))
  bench.time<F64>("measurements F64", (_, edit rng) => {
    if rng.chance(0.01) { F64.nan() } else { (4000.0 * rng.normal().exp()).round() / 100.0 }
  })

  bench.time<i16>(
    "readings i16",
    (_, edit rng) => i16((6000.0 * rng.normal()).to_int_clamped(-32_768, 32_767)),
  )
  bench.time<u32>("codes u32", (_, edit rng) => u32.wrap(rng.below(1000).pow(3) * 2_654_435_761))
  bench.time<Int>("timestamps Int", (at, edit rng) => epoch + at * 1000 + rng.below(50_000))
  bench.time<Int>("appended Int", (at, edit rng) => {
    epoch + (if at < size - 1000 { at * 1000 + rng.below(1000) } else { rng.below(size * 1000) })
  })

  bench.time<Int>(
    "joined Int",
    (at, edit rng) => ((at % size.ceil_div(2)) << 32) + rng.below(1 << 32),
  )
}

fn time_unusual_columns(bench: Bench) {
  size = bench.size
  bench.time("16 values", (_, edit rng) => rng.below(16))
  bench.time("a few of each", (_, edit rng) => rng.below(size.ceil_div(3)))
  bench.time("all equal", (_, edit _rng) => 7)
  bench.time("rising", (at, edit _rng) => at)
  bench.time("falling", (at, edit _rng) => -at)
  bench.time("organ pipe", (at, edit _rng) => min(at, size - at))
  bench.time("sawtooth", (at, edit _rng) => at % 100_003 * 1_000_003)
  bench.time("1% out of place", (at, edit rng) => if rng.chance(0.01) {
    rng.below(size)
  } else {
    at
  })

  bench.time<F64>("odd floats", (_, edit rng) => {
    [F64.nan(), F64.infinity(), -F64.infinity(), 0.0, -0.0, rng.normal()][rng.below(6)]
  })

  bench.time("every magnitude", (_, edit rng) => Int.wrap(rng.next()) >> rng.below(64))
}
