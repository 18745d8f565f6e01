// A library for stack.c, which calls it on a thread that has little stack.

import lanesort
import random
import ./answers { Column }

const size = 4_500_000

// Returns whether every answer was right. Running out of stack ends the process.
export fn try_sorts() -> Bool {
  try_long_columns() catch fault {
    Log.line("{fault}")
    return false
  }

  true
}

fn try_long_columns() {
  var rng = random.new(1)
  column = Column("random", List.filled_by(size, _ => Int.wrap(rng.next())))
  var keys = copy column.input, rows = List.filled_by(size, row => u32(row))
  lanesort.sort_indexed(edit keys, edit rows)
  column.check_ranks(keys, 0, size)
  column.check_indexes(keys, rows, row => row)
}
