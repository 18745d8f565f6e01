// Times each call of the package on many kinds of column, and checks each answer against Stet's
// plain sort. The arguments are the number of keys, which is 50 million if it's left out, and any
// words that pick columns by name. With --choices first, it times descending order and ties by
// index, and with --lists it times lists of ranks.

import ./report { Report, Subject }

type Usage {}

Usage is Shown {
  fn text(self) -> LogLine {
    "usage: bench [--choices | --lists] [NUMBER_OF_KEYS [WORD...]], with at least one key"
  }
}

// The start of 2027, in microseconds.
const epoch = 1_798_761_600_000_000

fn main() {
  all = Env.args().map(word => word.utf8_lossy())
  subject: Subject = match all {
    ["--choices", ..] => :choices
    ["--lists", ..] => :lists
    else => :calls
  }

  arguments = all[Int(subject is not :calls)..]
  size = if arguments.first() is some(first) {
    first.to_int() else fail Usage {}
  } else {
    50_000_000
  }

  if size < 1 { fail Usage {} }

  report = Report { size, words: arguments[min(1, arguments.size)..].list(), subject }
  report.print_heading()
  time_usual_columns(report)
  time_unusual_columns(report)
}

fn time_usual_columns(report: Report) {
  size = report.size
  report.time<Int>("random Int", (_, edit rng) => Int.wrap(rng.next()))
  report.time<u32>("random u32", (_, edit rng) => u32.wrap(rng.next()))
  report.time<F64>("random F64", (_, edit rng) => rng.normal())
  report.time<F32>("random F32", (_, edit rng) => F32(rng.normal()))
  report.time<F64>("measurements F64", (_, edit rng) => {
    if rng.chance(0.01) { F64.nan() } else { (4000.0 * rng.normal().exp()).round() / 100.0 }
  })

  report.time<i16>(
    "readings i16",
    (_, edit rng) => i16((6000.0 * rng.normal()).to_int_clamped(-32_768, 32_767)),
  )
  report.time<u32>("codes u32", (_, edit rng) => u32.wrap(rng.below(1000).pow(3) * 2_654_435_761))
  report.time<Int>("timestamps Int", (at, edit rng) => epoch + at * 1000 + rng.below(50_000))
  report.time<Int>("appended Int", (at, edit rng) => {
    epoch + (if at < size - 1000 { at * 1000 + rng.below(1000) } else { rng.below(size * 1000) })
  })

  report.time<Int>(
    "joined Int",
    (at, edit rng) => ((at % size.ceil_div(2)) << 32) + rng.below(1 << 32),
  )
}

fn time_unusual_columns(report: Report) {
  size = report.size
  report.time("16 values", (_, edit rng) => rng.below(16))
  report.time("a few of each", (_, edit rng) => rng.below(size.ceil_div(3)))
  report.time("all equal", (_, edit _rng) => 7)
  report.time("rising", (at, edit _rng) => at)
  report.time("falling", (at, edit _rng) => -at)
  report.time("organ pipe", (at, edit _rng) => min(at, size - at))
  report.time("sawtooth", (at, edit _rng) => at % 100_003 * 1_000_003)
  report.time("1% out of place", (at, edit rng) => if rng.chance(0.01) {
    rng.below(size)
  } else {
    at
  })

  report.time<F64>("odd floats", (_, edit rng) => {
    [F64.nan(), F64.infinity(), -F64.infinity(), 0.0, -0.0, rng.normal()][rng.below(6)]
  })

  report.time("every magnitude", (_, edit rng) => Int.wrap(rng.next()) >> rng.below(64))
}
