// How deep a recursion can go, if each level keeps at most seven eighths of the keys.

// The number of such levels that it takes to leave none of `size` keys.
pub spec fn levels(size: Int) -> Int {
  claim result >= 0
  decreases size

  if size <= 0 { 0 } else { 1 + levels(size * 7 / 8) }
}

pub proof fn fewer_keys_take_no_more(fewer: Int, more: Int) {
  require fewer <= more
  claim levels(fewer) <= levels(more)
  decreases more

  if fewer > 0 { fewer_keys_take_no_more(fewer * 7 / 8, more * 7 / 8) }
}

// Six levels are enough to halve the keys.
pub proof fn is_logarithmic(size: Int, bits: Int) {
  require bits >= 0, size < 1 << bits
  claim levels(size) <= 6 * bits
  decreases bits

  if size > 0 {
    spec left = size * 7 / 8 * 7 / 8 * 7 / 8 * 7 / 8 * 7 / 8 * 7 / 8

    // That's what six levels leave, which is under half.
    prove levels(size) <= 6 + levels(left) by { unfold levels(size) 6 }
    is_logarithmic(left, bits - 1)
  }
}
