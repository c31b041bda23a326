import ./exact { Sample, fraction_value, holds, power, value_of, whole }

fn fraction_of(over: Sample, under: i16) -> Fraction {
  Fraction.from_float(over.float()).div(Fraction.from_int(if under == 0 { 45 } else { under }))
}

test "arithmetic is exact, and equal values are ==" (p: Sample, q: i16, r: Sample, s: i16) {
  (a, b) = (fraction_of(p, q), fraction_of(r, s))
  (x, y) = (fraction_value(a), fraction_value(b))
  expect q == 0 or x.equals(value_of(p.float()).div(whole(q)))
  expect fraction_value(a.add(b)).equals(x.add(y))
  expect fraction_value(a.mul(b)).equals(x.mul(y))
  expect b.sign() == 0 or a.div(b).mul(b) == a
  expect a.add(b).sub(b) == a
  expect holds(a.bound(40), x)

  var scale = copy a.denominator
  scale.make_multiple_of(b.denominator)
  expect value_of(a.scaled_by(scale)).equals(x.mul(value_of(Float.from_natural(scale))))
}

test "a decimal is read exactly" (n: Int, exponent: i8) {
  expect fraction_value(Fraction.parse("{n}e{exponent}")).equals(whole(n).mul(power(10, exponent)))
}

expect Fraction.parse("0.1").add(Fraction.parse("0.20")) == Fraction.parse("3e-1")
expect Fraction.from_int(1).div(Fraction.parse("0.0")) fails MathError.division_by_zero

// A test that fails then doesn't print a million digits.
fn sign_of(text: Str) -> Int { Fraction.parse(text).sign() }

test "a decimal whose exponent is beyond a million is refused" {
  text = each("1e1000001", "10e1000000", "0.1e-1000000", "1e999999999999", "-1e-999999999999")
  expect sign_of(text) fails MathError.exponent_out_of_range
}

test "the limit is on the first nonzero digit's place, however the number is written" {
  set_time_limit(120s)
  (digits, place) = each(("1", 0), ("-0099.9", 1), ("10000000000000000000000", 22), (".00100", -3))
  side = each(1, -1)
  expect sign_of("{digits}e{side * 1_000_001 - place}") fails MathError.exponent_out_of_range
  expect sign_of("{digits}e{side * 1_000_000 - place}") != 0
}

test "any number beyond the limit is refused, and is still a Float" (
  before: i32,
  after: u64,
  excess: u32,
) {
  digits = "{before}.{after}1"
  place = if before == 0 { -1 - Int(after == 0) } else { "{Int(before).abs()}".size - 1 }
  text = "{digits}e{each(1, -1) * (1_000_001 + Int(excess)) - place}"
  expect sign_of(text) fails MathError.exponent_out_of_range
  expect Float.parse(text, 53) succeeds
}

test "numbers at the limit, and zeros beyond it, are read exactly" {
  set_time_limit(120s)
  (large, small) = (Fraction.parse("1e1000000"), Fraction.parse("1e-1000000"))
  fives = Natural.from_u64(5).pow(1_000_000)
  expect large == Fraction.from_float(Float.from_parts(false, fives, 1_000_000))
  expect small.numerator == Float.from_int(1).shift(-1_000_000) and small.denominator == fives
  expect Fraction.parse("0e999999999") == Fraction.from_int(0)
}

// Its numerator and denominator may be long or short, and often share factors with another's.
fn of_powers(n: i8, powers: [i8; 3]) -> Fraction {
  var x = Fraction.from_int(n)
  for i, exponent in powers {
    factor = Natural.from_u64(u64(2 * i + 3)).pow(Int(exponent).abs())
    y = Fraction.from_float(Float.from_natural(factor))
    x = if exponent < 0 { x.div(y) } else { x.mul(y) }
  }

  x
}

test "long sums and products are exact and in lowest terms" (a: (i8, [i8; 3]), b: (i8, [i8; 3])) {
  (x, y) = (of_powers(a.0, a.1), of_powers(b.0, b.1))
  (sum, product) = (x.add(y), x.mul(y))
  expect fraction_value(sum).equals(fraction_value(x).add(fraction_value(y)))
  expect fraction_value(product).equals(fraction_value(x).mul(fraction_value(y)))
  for z in [sum, product] { expect z == reduced(z.numerator, z.denominator) }
  expect sum.sub(y) == x and x.sub(x) == Fraction.from_int(0)
}
