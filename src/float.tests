import ./exact { Sample, power, value_of, whole }

test "rounding agrees with the exact fraction's" (sample: Sample, bits: u8) {
  (x, precision) = (sample.float(), Int(bits) + 1)
  for rounding in Round.all {
    expect value_of(x.round(precision, rounding)).equals(value_of(x).round(2, precision, rounding))
  }
}

test "every small number rounds as its fraction does" {
  for n in -70..=70 {
    for precision in 1..=5 {
      for rounding in Round.all {
        rounded = Float.from_int(n).round(precision, rounding)
        expect value_of(rounded).equals(whole(n).round(2, precision, rounding))
      }
    }
  }
}

test "order and signs agree with exact fractions" (first: Sample, second: Sample) {
  (a, b) = (first.float(), second.float())
  expect a.compare(b) == value_of(a).compare(value_of(b))
  expect (a == b) == value_of(a).equals(value_of(b))
  expect a.compare(a.round(3)) == value_of(a).compare(value_of(a.round(3)))
  expect value_of(a.neg()).equals(whole(0).sub(value_of(a)))
  expect value_of(a.abs()).equals(value_of(a).abs())
}

test "machine numbers convert exactly" {
  expect value_of(Float.from_int(Int.min_value())).equals(power(-2, 63))
  expect Float.from_f64(-0.0) == Float.zero()
  expect Float.from_f64(-0.1) == Float.from_int(-3602879701896397).shift(-55)
  expect Float.from_f64(F64.from_bits(3)) == Float.from_int(3).shift(-1074)
  expect Float.from_f64(F64.max_value()) == Float.from_int((1 << 53) - 1).shift(971)
  expect Float.from_f64(F64.infinity()) is none and Float.from_f64(0.0 / 0.0) is none
}

test "an exponent that's out of range is refused" {
  largest = Float.from_int(3).shift(max_scale - 2)
  expect largest.shift(1) fails :exponent_out_of_range
  expect largest.round(1) fails :exponent_out_of_range
  expect largest.shift(Int.max_value()) fails :exponent_out_of_range
  expect Float.from_int(1).shift(Int.min_value()) fails :exponent_out_of_range
  expect Float.zero().shift(Int.max_value()) == Float.zero()
}
