import ./exact { Exact, Sample, power, value_of, whole }

fn exact_size(radius: Radius) -> Exact { value_of(radius.to_float() else panic("it's finite")) }

// Whether the bound is no less than the exact value, and within a part in 2^27 of it.
fn is_just_above(bound: Exact, exact: Exact) -> Bool {
  bound.compare(exact) >= 0 and bound.compare(exact.add(exact.mul(power(2, -27)))) <= 0
}

test "a radius is just above the exact answer" (a: Mantissa, b: Mantissa, e: i8, f: i8) {
  (first, second) = (Radius.finite(a, e), Radius.finite(b, f))
  (x, y) = (exact_size(first), exact_size(second))
  expect is_just_above(exact_size(first.add(second)), x.add(y))
  expect is_just_above(exact_size(first.mul(second)), x.mul(y))
  expect is_just_above(exact_size(first.sqrt()).mul(exact_size(first.sqrt())), x)
  expect exact_size(first.shift(f)).equals(x.mul(power(2, f)))
}

test "a radius covers a float" (sample: Sample) {
  expect is_just_above(exact_size(Radius.covering(sample.float())), value_of(sample.float()).abs())
}

test "the largest reciprocal is at least that of the nearer end" (
  sample: Sample,
  mantissa: Mantissa,
  below: u8,
) {
  center = sample.float()
  radius = Radius.finite(mantissa, center.scale() - bits + 1 - Int(below % 40))
  nearest = value_of(center).abs().sub(exact_size(radius))
  reciprocal = radius.largest_reciprocal(center)
  if reciprocal is :infinite {
    expect nearest.compare(exact_size(radius).mul(power(2, -28))) < 0
  } else {
    expect exact_size(reciprocal).mul(nearest).compare(whole(1)) >= 0
    expect below % 40 < 3 or is_just_above(exact_size(reciprocal).mul(nearest), whole(1))
  }
}

test "a radius stays an upper bound at the ends of its range" {
  (tiny, huge) = (Radius.power_of_two(-max_scale), Radius.power_of_two(max_scale - 1))
  expect tiny.mul(tiny) == tiny and tiny.shift(Int.min_value()) == tiny
  expect huge.to_float() is not none and huge.add(huge).to_float() is none
  expect huge.mul(huge) is :infinite and huge.shift(Int.max_value()) is :infinite
  expect Radius.infinite.mul(:zero) is :infinite
}
