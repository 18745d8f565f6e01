import ./checks { is_same, positions, shaped }

fn expect_mirrors<K: Item>(a: K, b: K) {
  down = Direction.descending
  expect down.is_before(a, b) == (down.oriented(a) < down.oriented(b))
  expect down.is_up_to(a, b) == (down.oriented(a) <= down.oriented(b))
  expect is_same(down.oriented(down.oriented(a)), a)
}

test "orienting turns a descending order into an ascending one, and can be undone" (
  a: Int,
  b: Int,
) {
  expect_mirrors(a, b)
  expect_mirrors(u64.wrap(a), u64.wrap(b))
  expect_mirrors(i8.wrap(a), i8.wrap(b))
  expect_mirrors(u16.wrap(a), u16.wrap(b))
  expect_mirrors(i128(a) << 64, i128(b))
  expect_mirrors(F64.from_bits(u64.wrap(a)), F64.from_bits(u64.wrap(b)))
  expect_mirrors(F32(a), F32(b))
}

test "in descending order the previous value is the next larger one" {
  down = Direction.descending
  expect down.previous(5) == 6 and down.previous(Int.max_value()) == none
  expect down.previous(u8(254)) == 255 and down.previous(u8(255)) == none
  expect down.previous(i128(-1)) == 0 and down.previous(i128.max_value()) == none
  expect down.previous(each(0.0, -0.0)) == F64.from_bits(1)
  expect down.previous(F32.infinity()) == none
}

test "an ascending sort of oriented keys descends, and gives back each zero's sign" {
  var keys = shaped(:few_values, each(0, 5, 64, 200)).map(F64) + [-0.0, F64.infinity(), 0.0]
  expected = keys.reversed().sorted().reversed()
  Direction.descending.sort_oriented(edit keys, (edit oriented) => oriented.sort())
  expect positions(keys.size).all(at => is_same(keys[at], expected[at]))
}
