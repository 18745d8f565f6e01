fn expect_squeezed<T: Item>(items: [T; lanes], mask: u8) {
  var set = List<T>(), clear = List<T>()
  for lane, item in items {
    if (mask >> lane) & 1 == 1 { set.push(item) } else { clear.push(item) }
  }

  expect squeeze(items, mask).list() == set + clear
}

test "every mask gets the shuffle that squeezes its row" {
  for mask in 0..256 {
    expect_squeezed<Int>([0, -1, 2 << 32, -3 << 32, 4, -5, 6 << 40, -7 << 40], u8(mask))
    expect_squeezed<u32>([0, 1, 2, 3, 4, 5, 6, 7], u8(mask))
    expect_squeezed<i16>([0, -1, 2 << 8, -3 << 8, 4, -5, 6 << 9, -7 << 9], u8(mask))
  }
}
