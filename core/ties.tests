import ./checks { shaped }

test "a page of equal keys takes a few passes over their indexes, and not a whole sort" {
  size = 2 * task_size
  from = each(0, size / 2)
  var keys = List.filled(size, F32(0.0)), indexes = shaped(:scattered, size)
  keys[7] = each(F32(0.0), F32(-0.0))
  expected = indexes.sorted()

  wanted = Ranks.range(from, from + 100)
  work = if each(true, false) {
    break_ties(edit keys, edit indexes, wanted)
  } else {
    break_ties_on_one_core(edit keys, edit indexes, wanted)
  }

  expect indexes[from..from + 100] == expected[from..from + 100]
  expect size <= work.split < 3 * size and work.heapsorted == 0
}
