// Bad arguments make a call panic. test/refusal.sh shows how that stops a real program.

import sim
import tasks
import ../core/checks { positions }
import ./calls { Cores }

test "a bad range is refused, and so are lists of different sizes" {
  cores = each(Cores.all)
  (from, to, size) = each((4, 7, 6), (4, 3, 6), (0, 2, 5))
  sim.allow_panics(1)
  expect tasks.isolated(() => {
    var keys: List<Int> = [5, 5, 1, 5, 5, 9], indexes: List<u32> = [40, 10, 60, 30, 20, 50]
    cores.sort_ranks_indexed(edit keys, edit indexes[..size], from, to, :ascending, :by_index)
  }) fails tasks.StopReport { .. }
}

test "ranks that go backward or aren't among the keys are refused" {
  (cores, is_indexed) = (each(Cores.all), each(true, false))
  refused: List<(Size, List<Int>)> = [(3, [2, 0]), (3, [0, 3]), (3, [-1, 1]), (0, [0])]
  (size, ranks) = refused[each(0..4)]
  sim.allow_panics(1)
  expect tasks.isolated(() => {
    var keys: List<Int> = [3, 1, 2], indexes = positions(size)
    if is_indexed {
      cores.sort_at_indexed(edit keys[..size], edit indexes, ranks, :ascending)
    } else {
      cores.sort_at(edit keys[..size], ranks, :ascending)
    }
  }) fails tasks.StopReport { .. }
}

test "lists of different sizes are refused, even with no ranks" {
  (cores, count) = (each(Cores.all), each(0, 1))
  sim.allow_panics(1)
  expect tasks.isolated(() => {
    var keys: List<Int> = [3, 1, 2], indexes = positions(2)
    cores.sort_at_indexed(edit keys, edit indexes, List.filled(count, 1), :ascending)
  }) fails tasks.StopReport { .. }
}
