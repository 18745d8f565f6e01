import ../trials/hostile
import ./checks { Shape, expect_own_indexes, positions, shaped }

fn expect_sorted<K: Item>(input: [K]) -> Work {
  var keys = copy input, indexes = positions(input.size)
  work = sort(edit keys, edit indexes, Ranks.range(0, input.size), :ascending)
  expect keys == input.sorted()
  expect_own_indexes(input, keys, indexes)
  work
}

test "sorts a list of every size up to 600, and those around each size of scratch space" {
  shape = each(Shape.scattered, :few_values, :mostly_one)
  for size in positions(601) + [1024, 1025, 4096, 4097] {
    input = shaped(shape, size, size)
    _ = expect_sorted(input)
    _ = expect_sorted(input.map(key => i32.wrap(key)))
  }
}

test "ordinary shapes split evenly, and never need the fallback" {
  input = shaped(each(Shape.all), 1 << 16)
  work = expect_sorted(input)

  // Exact halves would reach the network in four splits.
  expect work.split <= 5 * input.size
  expect work.heapsorted == 0
}

test "hostile input is handed to the fallback after log n splits" {
  size = 8000
  input = hostile.make(size, 40, Ranks.range(0, size))
  work = if each(true, false) { expect_sorted(input) } else { expect_sorted(input.map(F32)) }
  expect work.split <= 13 * size
  expect size * 9 / 10 < work.heapsorted < size
}

test "input that's hostile to a partial sort is handed to the fallback too" {
  wanted = Ranks.range(4000, 4600)
  input = hostile.make(8000, 40, wanted)
  var keys = copy input, indexes = positions(8000)
  work = sort(edit keys, edit indexes, wanted, :ascending)
  expect work.split <= 13 * 8000 and work.heapsorted > 7200
  expect keys[..4000].sorted() + keys[4000..4600].list() + keys[4600..].sorted() == input.sorted()
  expect_own_indexes(input, keys, indexes)
}

test "hostile input reaches the fallback while it's still long enough to share among cores" {
  set_time_limit(120s)
  size = 2 * task_size + 4000
  work = expect_sorted(hostile.make(size, 20, Ranks.range(0, size)))
  expect work.split <= 19 * size and work.heapsorted >= 2 * task_size
}

// How many times over the list is split to find some ranks.
fn passes(shape: Shape, from: Size, to: Size) -> F64 {
  var keys = shaped(shape, 100_000), indexes = positions(100_000)
  work = sort(edit keys, edit indexes, Ranks.range(from, to), :ascending)
  expect work.heapsorted == 0
  F64(work.split) / 100_000.0
}

test "a few ranks take a few passes, where a full sort takes five" {
  expect passes(:scattered, 0, 100) < 1.2
  expect passes(:scattered, 99_900, 100_000) < 1.2
  expect passes(:scattered, 500, 500) == 0.0
  expect passes(each(Shape.all), 50_000, 50_001) < 3.0
}

test "four percentiles take under three passes, where each alone takes more than one" {
  var keys = shaped(:scattered, 100_000), indexes = positions(100_000)
  wanted = Ranks.of_list([50_000, 90_000, 99_000, 99_900], 100_000)
  work = sort(edit keys, edit indexes, wanted, :ascending)
  expect work.split < 3 * 100_000 and work.heapsorted == 0
}

test "a merge sort that a NaN stops is counted" {
  var keys = shaped(:jittered, 2 * task_size).map(F32), indexes = positions(keys.size)
  keys[keys.size - 7] = F32.nan()
  work = sort(edit keys, edit indexes, Ranks.range(0, keys.size), :ascending)
  expect keys[..keys.size - 1].is_sorted() and keys[keys.size - 1].is_nan()
  expect work.merge_sorted == keys.size and work.split > 0
}

test "a tally that gives up is counted, and so is the next one" {
  // A sample finds few values, but there are many rare ones.
  input = List.filled_by(5 * task_size, at => if at % 40 == 0 { at << 20 } else { (at % 2) << 38 })
  var keys = copy input, indexes = items.no_indexes()
  work = sort(edit keys, edit indexes, Ranks.range(0, input.size), :ascending)
  expect keys == input.sorted()
  expect input.size < work.tallied <= work.split
}

// Descending has to make the very same moves as ascending does on the mirrored keys.
fn expect_mirror_image<K: Item>(input: [K], wanted: Ranks) {
  var up = copy input, up_indexes = positions(input.size)
  var down = input.map(key => key.mirrored()), down_indexes = positions(input.size)
  work = sort(edit up, edit up_indexes, wanted, :ascending)
  expect sort(edit down, edit down_indexes, wanted, :descending) == work
  expect down_indexes == up_indexes
  expect_own_indexes(input.map(key => key.mirrored()), down, down_indexes)
}

test "descending takes the same steps as ascending does on the mirrored keys" {
  input = shaped(each(Shape.all), 20_000)
  wanted = each(Ranks.range(0, 20_000), Ranks.range(300, 400))
  expect_mirror_image(input, wanted)
  expect_mirror_image(input.map(key => if key % 5 == 2 { F32.nan() } else { F32(key) }), wanted)
}

test "descending reaches the fallback and the merge sort as ascending does" {
  all = Ranks.range(0, 8000)
  expect_mirror_image(hostile.make(8000, 40, all), all)
  expect_mirror_image(shaped(:jittered, 2 * task_size), Ranks.range(0, 2 * task_size))
}
