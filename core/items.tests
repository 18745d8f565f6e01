fn expect_numbered_in_order<K: Item>(a: K, b: K) {
  if a < b { expect a.ordinal() < b.ordinal() }
  expect a != a or K.from_ordinal(a.ordinal()) == a
}

test "ordinals are in the order of their integers" (a: Int, b: Int) {
  expect_numbered_in_order(a, b)
  expect_numbered_in_order(u64.wrap(a), u64.wrap(b))
  expect_numbered_in_order(i32.wrap(a), i32.wrap(b))
  expect_numbered_in_order(u32.wrap(a), u32.wrap(b))
  expect_numbered_in_order(i16.wrap(a), i16.wrap(b))
  expect_numbered_in_order(u16.wrap(a), u16.wrap(b))
  expect_numbered_in_order(i8.wrap(a), i8.wrap(b))
  expect_numbered_in_order(u8.wrap(a), u8.wrap(b))
}

test "ordinals are in the order of their floats" (a: F64, b: F64) {
  expect_numbered_in_order(a, b)
  expect_numbered_in_order(F32(a), F32(b))
}
