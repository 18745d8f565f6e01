// Prints a table of times, with a row for each kind of column.

import random { Rng }
import ../core/items { Item }
import ./calls
import ./choices
import ./lists
import ./timing { Batch }

// Short columns are timed in a batch that has about this many keys in all.
const batch_size = 1_000_000

// What to time: the plain calls, descending order and ties by index, or lists of ranks.
pub type Subject = calls | choices | lists

// Each column has `size` keys. If there are any `words`, a row's name has to hold one of them.
pub data Report { size: Size, words: List<Text>, subject: Subject }

pub fn Report.print_heading(self) {
  Console.print("Milliseconds for {@columns().with_noun("column", "columns")} of {@size} keys")
  print_row("", match @subject {
    :calls => calls.headings
    :choices => choices.headings
    :lists => lists.headings
  })
}

// Prints the row for one kind of column.
pub fn Report.time<K: Item>(self, name: Str, key_at: fn(Int, edit Rng) -> K) {
  if not @words.is_empty() and not @words.any(word => name.contains(word)) { return }
  var rng = random.new(1)
  batch =
    Batch.new(name, @size, List.filled_by(@columns() * @size, at => key_at(at % @size, edit rng)))
  times = match @subject {
    :calls => calls.times(batch)
    :choices => choices.times(batch)
    :lists => lists.times(batch)
  }

  print_row(name, times.map(cell => if cell is some(time) { time.to_fixed(1) } else { "" }))
}

fn Report.columns(self) -> Size { max(1, batch_size / @size) }

fn print_row(name: Str, cells: [Text]) {
  Console.print(name.pad_end(18) + cells.map(cell => cell.pad_start(10)).join(""))
}
