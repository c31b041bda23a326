test "a length fits with 100 bits, and not with 101" {
  unit = Grid { scale: Natural.from_u64(3), exponent: 0 }
  third = Fraction.from_int(1).div(Fraction.from_int(-3))
  expect unit.measure(third.mul(Fraction.from_float(Float.from_int(1).shift(99)))) == -(1 << 99)
  expect unit.measure(third.mul(Fraction.from_float(Float.from_int(1).shift(100)))) is none
  expect unit.measure(Fraction.parse("{(i128(1) << 98) + 1}")) == 3 * ((1 << 98) + 1)
  expect unit.measure(Fraction.parse("{(i128(1) << 99) + 1}")) is none
}
