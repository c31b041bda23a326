import ./exact { Exact, Sample, value_of }
import ./float { max_scale }

fn check_arithmetic(a: Float, b: Float, precision: Precision, rounding: Round) {
  (x, y) = (value_of(a), value_of(b))
  expect value_of(a.add(b, precision, rounding)).equals(x.add(y).round(2, precision, rounding))
  expect value_of(a.sub(b, precision, rounding)).equals(x.sub(y).round(2, precision, rounding))
  expect value_of(a.mul(b, precision, rounding)).equals(x.mul(y).round(2, precision, rounding))
  if not b.is_zero() {
    expect value_of(a.div(b, precision, rounding)).equals(x.div(y).round(2, precision, rounding))
  }
}

// Returns a fraction that rounds as x's root does. It's the root itself, or else halfway between
// two numbers around the root that are too close for rounding to tell them apart.
fn stand_in_for_root(x: Exact, precision: Precision) -> Exact {
  square = x.over.magnitude.mul(x.under.magnitude).shl(2 * precision + 4)
  root = square.sqrt()
  over = root.shl(1).to_integer().add_int(Int(root.mul(root) != square))
  Exact { over, under: x.under.shl(precision + 3) }
}

fn check_root(x: Float, precision: Precision, rounding: Round) {
  expected = stand_in_for_root(value_of(x), precision).round(2, precision, rounding)
  expect value_of(x.sqrt(precision, rounding)).equals(expected)
}

test "arithmetic is the exact fraction rounded once" (first: Sample, second: Sample, bits: u8) {
  for rounding in Round.all {
    check_arithmetic(first.float(), second.float(), Int(bits) + 1, rounding)
  }
}

test "nearly equal terms cancel exactly" (sample: Sample, agreeing: u8, bits: u8, rounding: Round) {
  x = sample.float()
  check_arithmetic(x, x.round(Int(agreeing) + 1), Int(bits) + 1, rounding)
}

test "every small case is rounded once, at every distance between the terms" {
  rounding = each(Round.all)
  for a in [-15, -1, 0, 1, 5, 9] {
    for b in [-7, -1, 0, 1, 3] {
      for distance in -8..=8 {
        for precision in 1..=4 {
          check_arithmetic(
            Float.from_int(a),
            Float.from_int(b).shift(distance),
            precision,
            rounding,
          )
        }
      }
    }
  }
}

test "a root is the exact root rounded once" (sample: Sample, bits: u8, rounding: Round) {
  x = sample.float().abs()
  check_root(x, Int(bits) + 1, rounding)

  // The root of a square is exact at the root's own precision, and a tie at one bit less.
  length = x.mantissa.bit_length()
  for precision in max(1, length - 1)..=length + 1 {
    check_root(x.mul(x, 2 * length + 1), precision, rounding)
  }
}

test "every small root is rounded once" {
  rounding = each(Round.all)
  for n in 0..=130 {
    for precision in 1..=4 { check_root(Float.from_int(n), precision, rounding) }
  }
}

// An F64 has fewer than 53 bits near zero.
fn is_normal(x: F64) -> Bool { x.is_finite() and x.abs() > 1e-307 }

test "53 bits give the processor's answers" (x: F64, y: F64) {
  a = Float.from_f64(x) else return
  b = Float.from_f64(y) else return
  if is_normal(x + y) { expect a.add(b, 53) == Float.from_f64(x + y) }
  if is_normal(x * y) { expect a.mul(b, 53) == Float.from_f64(x * y) }
  if is_normal(x / y) { expect a.div(b, 53) == Float.from_f64(x / y) }
  expect a.abs().sqrt(53) == Float.from_f64(x.abs().sqrt())
}

test "a term far below the other takes no time, and still decides the direction" {
  one = Float.from_int(1)
  speck = one.shift(-max_scale)
  expect one.add(speck, 4) == one
  expect one.add(speck, 4, :ceiling) == Float.from_int(9).shift(-3)
  expect speck.sub(one, 4, :down) == Float.from_int(-15).shift(-4)
}

test "what has no answer is refused" {
  huge = Float.from_int(1).shift(max_scale - 1)
  expect huge.div(Float.zero(), 10) fails :division_by_zero
  expect Float.zero().div(Float.zero(), 10) fails :division_by_zero
  expect huge.neg().sqrt(10) fails :outside_domain
  expect huge.mul(huge, 10) fails :exponent_out_of_range
  expect huge.add(huge, 10) fails :exponent_out_of_range
  expect Float.from_int(1).shift(-9).div(huge, 10) fails :exponent_out_of_range
}
