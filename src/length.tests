test "a length is exact in two F64s, and so is a sum or a difference" (a: i128, b: i128) {
  (x, y) = (a >> (127 - length_bits), b % (1 << length_bits))
  expect Length.of(x).add(Length.of(y)).whole() == x + y
  expect Length.of(x).sub(Length.of(y)).whole() == x - y
  rounded = Length.of(x).sub(Length.of(y)).rounded()
  expect whole_of(rounded.high) + whole_of(rounded.low) == x - y
}

fn whole_of(x: F64) -> i128 {
  high = (x / F64(1 << low_bits)).floor()
  Length { high: high * F64(1 << low_bits), low: x - high * F64(1 << low_bits) }.whole()
}
