fn expect_numbered_in_order<K: Item>(a: K, b: K) {
  if a < b { expect a.ordinal() < b.ordinal() }
  expect a != a or K.from_ordinal(a.ordinal()) == a
}

test "ordinals are in the order of their integers" (a: Int, b: Int) {
  expect_numbered_in_order(a, b)
  expect_numbered_in_order(u64.wrap(a), u64.wrap(b))
  expect_numbered_in_order(i32.wrap(a), i32.wrap(b))
  expect_numbered_in_order(u32.wrap(a), u32.wrap(b))
  expect_numbered_in_order(i16.wrap(a), i16.wrap(b))
  expect_numbered_in_order(u16.wrap(a), u16.wrap(b))
  expect_numbered_in_order(i8.wrap(a), i8.wrap(b))
  expect_numbered_in_order(u8.wrap(a), u8.wrap(b))
}

test "ordinals are in the order of their floats" (a: F64, b: F64) {
  expect_numbered_in_order(a, b)
  expect_numbered_in_order(F32(a), F32(b))
}

test "each value but the least has a previous one" {
  expect Item.previous(5) == 4 and Item.previous(Int.min_value()) == none
  expect Item.previous(u8(1)) == 0 and Item.previous(u8(0)) == none
  expect Item.previous(i128(0)) == -1 and Item.previous(i128.min_value()) == none
  expect Item.previous(each(0.0, -0.0)) == -F64.from_bits(1)
  expect Item.previous(F64.infinity()) == F64.max_value()
  expect Item.previous(-F64.infinity()) == none and Item.previous(-F32.infinity()) == none
}
