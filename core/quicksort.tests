import ./checks { Shape, expect_own_indexes, positions, shaped }

fn expect_sorted<lanes>(input: [Int]) -> Work {
  var keys = copy input, indexes = positions(input.size)
  work = sort<Int, u32, lanes>(edit keys, edit indexes, Ranks { from: 0, to: input.size })
  expect keys == input.sorted()
  expect_own_indexes(input, keys, indexes)
  work
}

test "sorts a list of every size up to 600" {
  shape = each(Shape.scattered, :few_values, :mostly_one)
  for size in 0..=600 {
    _ = expect_sorted<8>(shaped(shape, size, size))
    _ = expect_sorted<16>(shaped(shape, size, size))
  }
}

test "ordinary shapes split evenly, and never need the fallback" {
  input = shaped(each(Shape.all), 1 << 16)
  work = expect_sorted<8>(input)

  // Exact halves would reach a window of 128 keys in nine splits.
  expect work.split <= 11 * input.size
  expect work.heapsorted == 0
}

// Makes an input whose first splits are all as lopsided as can be. It follows a sort whose keys are
// still undecided, and makes each key that gets sampled the smallest of those that remain.
fn hostile<lanes>(size: Size, splits: Int, wanted: Ranks) -> List<Int> {
  var keys = List.filled_by(size, at => size + at), origins = positions(size)
  var start: Size = 0, next_value = 0
  for _ in 0..splits {
    loop {
      chosen = pivot.choose<Int, lanes>(keys, start, size, wanted).key
      if chosen < size { break }
      expect chosen < 2 * size
      keys[keys.find(chosen) else panic("the pivot is one of the keys")] = next_value
      next_value += 1
    }

    (left_end, right_start) = split<Int, u32, lanes>(edit keys, edit origins, start, size, wanted)

    // The left side's window sorts the first keys of the right side too, so they're decided now.
    // They become the largest of all, so that they stay on the right.
    expect left_end - start <= 2 * lanes
    for edit key in keys[start..start + 2 * lanes] {
      if size <= key < 2 * size { key += size }
    }

    _ = sort_by_network<Int, u32, lanes>(edit keys, edit origins, Part {
      start,
      end: left_end,
      patience: 0,
    })

    start = right_start
  }

  var input = List.filled(size, 0)
  for at, origin in origins { input[origin] = keys[at] }
  input
}

test "hostile input is handed to the fallback after log n splits" {
  size = 4000
  all = Ranks { from: 0, to: size }
  work = if each(8, 16) == 8 {
    expect_sorted<8>(hostile<8>(size, 40, all))
  } else {
    expect_sorted<16>(hostile<16>(size, 40, all))
  }

  expect work.split <= 12 * size
  expect size * 9 / 10 < work.heapsorted < size
}

test "input that's hostile to a partial sort is handed to the fallback too" {
  wanted = Ranks { from: 2000, to: 2300 }
  input = hostile<8>(4000, 40, wanted)
  var keys = copy input, indexes = positions(4000)
  work = sort<Int, u32, 8>(edit keys, edit indexes, wanted)
  expect work.split <= 12 * 4000 and work.heapsorted > 3600
  expect keys[..2000].sorted() + keys[2000..2300].list() + keys[2300..].sorted() == input.sorted()
  expect_own_indexes(input, keys, indexes)
}

// How many times over the list is split to find some ranks.
fn passes(shape: Shape, from: Size, to: Size) -> F64 {
  var keys = shaped(shape, 100_000), indexes = positions(100_000)
  work = sort<Int, u32, 8>(edit keys, edit indexes, Ranks { from, to })
  expect work.heapsorted == 0
  F64(work.split) / 100_000.0
}

test "a few ranks take a few passes, where a full sort takes ten" {
  expect passes(:scattered, 0, 100) < 1.2
  expect passes(:scattered, 99_900, 100_000) < 1.2
  expect passes(:scattered, 500, 500) == 0.0
  expect passes(each(Shape.all), 50_000, 50_001) < 3.0
}
