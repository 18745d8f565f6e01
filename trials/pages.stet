// Ranks 3 million rows with ties by index, on every core and on one.

import lanesort { Direction }
import ../one_core

const size = 3_000_000

type WrongPage { name: Text }

WrongPage is Shown {
  fn text(self) -> LogLine { "{@name} has the wrong rows" }
}

type Sort = fn(edit [Int], edit [u32], Size, Size, Direction)

fn main() {
  try_module("lanesort", (edit keys, edit rows, from, to, direction) => {
    lanesort.sort_ranks_indexed(edit keys, edit rows, from, to, direction, :by_index)
  })

  try_module("one_core", (edit keys, edit rows, from, to, direction) => {
    one_core.sort_ranks_indexed(edit keys, edit rows, from, to, direction, :by_index)
  })

  try_percentiles("lanesort", (edit keys, edit rows, ranks) => {
    lanesort.sort_at_indexed(edit keys, edit rows, ranks, ties: :by_index)
  })

  try_percentiles("one_core", (edit keys, edit rows, ranks) => {
    one_core.sort_at_indexed(edit keys, edit rows, ranks, ties: :by_index)
  })
}

fn try_module(name: Str, sort: Sort) {
  try_page_across_two_scores(name, sort)
  try_equal_keys(name, sort)
  try_separate_pages(name, sort)
}

fn try_page_across_two_scores(name: Str, sort: Sort) {
  expected_keys = List.filled(50, 999) + List.filled(50, 998)
  expected_rows = List.filled_by(50, at => u32(2_950_999 + 1000 * at))
    + List.filled_by(50, at => u32(998 + 1000 * at))
  for (from, to) in [(2950, 3050), (0, size)] {
    var keys = List.filled_by(size, at => at % 1000), rows = List.filled_by(size, at => u32(at))
    sort(edit keys, edit rows, from, to, :descending)
    if keys[2950..3050] != expected_keys or rows[2950..3050] != expected_rows {
      fail WrongPage { name: "{name}, sorting {from}..{to} of 1,000 scores," }
    }
  }
}

fn try_equal_keys(name: Str, sort: Sort) {
  for direction in Direction.all {
    for count in [3, size] {
      var keys = List.filled(size, 4), rows = List.filled_by(size, at => u32(size - 1 - at))
      sort(edit keys, edit rows, 0, count, direction)
      if rows[..count] != List.filled_by(count, at => u32(at)) {
        fail WrongPage { name: "{name}, sorting the first {count} equal keys {direction}," }
      }
    }
  }
}

// Each page comes from a fresh copy. Together they cross from one score to the next.
fn try_separate_pages(name: Str, sort: Sort) {
  scores = List.filled_by(size, at => (at * at / 7 + at) % 1009)
  expected = List.filled_by(size, at => u32(at)).sorted_by(row => -scores[row])
  first = scores.count(score => score == 1008) - 1050
  for from in first..first + 2000 by 100 {
    var keys = copy scores, rows = List.filled_by(size, at => u32(at))
    sort(edit keys, edit rows, from, from + 100, :descending)
    if rows[from..from + 100] != expected[from..from + 100] {
      fail WrongPage { name: "{name}'s page at {from}" }
    }
  }
}

fn try_percentiles(name: Str, sort: fn(edit [Int], edit [u32], [Int])) {
  var keys = List.filled_by(size, at => at % 1000), rows = List.filled_by(size, at => u32(at))
  ranks = [1_501_234, 2_700_000, 2_970_001, 2_999_999]
  sort(edit keys, edit rows, ranks)
  expected: List<(Int, u32)> = [(500, 1_234_500), (900, 900), (990, 1990), (999, 2_999_999)]
  if ranks.map(rank => (keys[rank], rows[rank])) != expected {
    fail WrongPage { name: "{name}'s list of four percentiles" }
  }

  // Each key has 3,000 rows, so a row's number says where the whole sort would put it.
  for at, row in rows {
    place = Int(row) % 1000 * 3000 + Int(row) / 1000
    if keys[at] != row % 1000 or ranks.any(rank => (at < rank) != (place < rank)) {
      fail WrongPage { name: "{name}'s band around {at}" }
    }
  }
}
