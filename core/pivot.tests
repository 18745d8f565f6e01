import ./checks { Shape, shaped }

test "ties go where they leave neither side empty" {
  expect from_sample([1, 2, 2, 2], 2) == Pivot { key: 2, ties: :go_right }
  expect from_sample([1, 1, 1, 2], 2) == Pivot { key: 1, ties: :go_left }
  expect from_sample([1, 1, 1, 1], 2) == Pivot { key: 1, ties: :set_apart }
}

test "the pivot is in the middle half of any ordinary shape" {
  keys = shaped(each(Shape.all), each(1024, 16_384))
  pivot = choose<Int, 8>(keys, 0, keys.size, Ranks { from: 0, to: keys.size }).key
  expect keys.count(key => key < pivot) <= keys.size * 3 / 4
  expect keys.count(key => key > pivot) <= keys.size * 3 / 4
}

test "the sample comes from its own range" (start: u8, extra: u8) {
  end = Int(start) + 16 + extra
  sample = sorted_sample<Int, 8, 2>(shaped(:rising, 600), start, end)
  expect sample.is_sorted() and start <= sample[0] and sample[15] < end
}

test "the pivot is just past ranks that are near an end" {
  keys = shaped(:rising, 10_000)
  expect 100 < choose<Int, 8>(keys, 0, 10_000, Ranks { from: 0, to: 100 }).key < 500
  expect 9500 < choose<Int, 8>(keys, 0, 10_000, Ranks { from: 9900, to: 9901 }).key < 9900
}
