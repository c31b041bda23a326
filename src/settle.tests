import random
import ./exact { Exact, Sample, decimal_value, holds, power, value_of, whole }
import ./natural { Natural }

// Works out (1 + tiny / 3) - 1 for tiny = 2^-depth, so that `depth` bits cancel.
fn buried_third(depth: Int, width: Precision) -> Ball {
  one = Ball.from_int(1)
  one.add(one.shift(-depth).div(Ball.from_int(3), width), width).sub(one, width)
}

// This is exactly 1, but its bound never shrinks to a point.
fn blurred_one(width: Precision) -> Ball {
  three = Ball.from_int(3)
  Ball.from_int(1).div(three, width).mul(three, width)
}

test "an answer is rounded once, however much cancels" (depth: u8, size: u8, rounding: Round) {
  precision = Int(size) + 1
  truth = power(2, -8 * Int(depth)).div(whole(3))
  binary = to_bits(precision, rounding, none, width => buried_third(8 * Int(depth), width))
  decimal = to_digits(precision, rounding, none, width => buried_third(8 * Int(depth), width))
  expect value_of(binary).equals(truth.round(2, precision, rounding))
  expect decimal_value(decimal).equals(truth.round(10, precision, rounding))
}

test "under any limit, the caller gets the right answer or a true bound" (limit: u8, depth: u8) {
  truth = power(2, -Int(depth)).div(whole(3))
  answer = to_bits(
    20,
    :half_even,
    Int(limit) + 1,
    width => buried_third(depth, width),
  ) catch Unsettled(unsettled) {
    expect unsettled.width == Int(limit) + 1 and holds(unsettled.bound, truth)
    expect limit < Int(depth) + 30
    return
  }

  expect value_of(answer).equals(truth.round(2, 20, :half_even))
}

test "the width doubles up to the limit, and no further" {
  var widths = List<Int>()
  expect to_bits(36, :floor, 500, width => {
    widths.push(width)
    blurred_one(width)
  }) fails Unsettled { width: 500, .. }

  expect widths == [100, 200, 400, 500]
}

test "a value on a boundary is unsettled unless its bound is exact" {
  expect to_digits(5, :floor, none, blurred_one) fails Unsettled { width: 16_452, .. }
  expect "{to_digits(5, :half_even, none, blurred_one)}" == "1.0000e0"
  expect "{to_digits(5, :floor, none, _ => Ball.from_int(1))}" == "1.0000e0"
}

test "an unbounded ball is tried again, and a failure is passed on" {
  one = Ball.from_int(1)
  expect to_bits(9, :half_even, none, width => one.div(buried_third(300, width), width))
    == Float.from_int(3).shift(300)
  expect to_bits(9, :half_even, 99, _ => Ball.unbounded()) fails Unsettled { .. }
  expect to_bits(9, :half_even, none, width => one.neg().sqrt(width)) fails MathError.outside_domain
}

// This is how it was done before the two ends shared their product.
fn plain_digits(bound: Ball, digits: Precision, rounding: Round) -> Scientific? {
  ends = try bound.ends(100_000)
  answer = ends.low.to_decimal(digits, rounding)
  if answer == ends.high.to_decimal(digits, rounding) { answer } else { none }
}

fn check_digits(bound: Ball, digits: Precision, rounding: Round) {
  answer = to_digits(digits, rounding, 3000, _ => bound) catch Unsettled(_) {
    expect plain_digits(bound, digits, rounding) is none
    return
  }

  expect plain_digits(bound, digits, rounding) == answer
}

test "digits are given just when both ends round to them" (x: Sample, depth: u8, digits: u8) {
  center = x.float().shift(-x.float().scale() + Int(x.exponent))
  bound = Ball.around(center, center.shift(-Int(depth)))
  check_digits(bound, Int(digits % 80) + 1, each(Round.all))
}

test "that holds for an end that's on a boundary, or next to a power of ten" {
  digits = each(1, 2, 3, 30)
  for n in [4, 5, 6, 38, 39, 40, 41, 399, 400, -400] {
    for error in [Float.zero(), Float.from_int(1).shift(-2), Float.from_int(1).shift(-90)] {
      bound = Ball.around(Float.from_int(n).shift(-2), error)
      for rounding in Round.all { check_digits(bound, digits, rounding) }
    }
  }
}

test "an exact bound settles, though it's longer than the width limit" {
  above_one = Ball.exact(Float.from_int(1).add(Float.from_int(1).shift(-20_000), 20_001))
  expect to_bits(2, :ceiling, none, _ => above_one) == Float.from_int(3).shift(-1)
}

test "so does an exact power of ten, in digits" {
  power_of_ten = Ball.exact(Float.parse("1e8000", 20_000))
  expect "{to_digits(5, :floor, none, _ => power_of_ten)}" == "1.0000e8000"
}

// The center is a rounding boundary, or as near to one as its length allows. The error is zero, or
// anywhere from well above the center's last bit to far below it.
fn near_boundary(edit rng: random.Rng, base: Int, precision: Precision) -> Ball {
  halves = whole([-2, 2, 1 + rng.below(2 * base.pow(precision))][rng.below(3)])
  boundary = halves.div(whole(2)).mul(power(base, rng.below(401) - 200))
  length = 1 + rng.below(600)
  over =
    Float.from_parts(boundary.over.sign() < 0, Natural.from_limbs(boundary.over.magnitude.limbs), 0)
  under = Float.from_natural(Natural.from_limbs(boundary.under.magnitude.limbs))
  last_bit = Float.from_int(1).shift(over.scale() - under.scale() - length)
  center =
    over.div(under, length).add(last_bit.mul(Float.from_int(rng.below(3) - 1), 1), length + 2)
  error = if rng.below(4) == 0 {
    Float.zero()
  } else {
    last_bit.shift([9, 1, 0, -1, -90, -900][rng.below(6)])
  }

  Ball.around(center, error)
}

fn settled(
  bound: Ball,
  base: Int,
  precision: Precision,
  rounding: Round,
  limit: Precision,
) -> Exact? {
  if base == 2 {
    value_of(to_bits(precision, rounding, limit, _ => bound) catch Unsettled(_) { return none })
  } else {
    decimal_value(to_digits(precision, rounding, limit, _ => bound) catch Unsettled(_) {
      return none
    })
  }
}

test "whatever the limit, an answer is given just when the exact ends round alike" (seed: u32) {
  var rng = random.new(seed)
  (precision, limit) = (1 + rng.below(15), 1 + rng.below(200))
  for base in [2, 10] {
    bound = near_boundary(edit rng, base, precision)
    (center, error) = (value_of(bound.center), value_of(bound.error() else panic("it's bounded")))
    for rounding in Round.all {
      low = center.sub(error).round(base, precision, rounding)
      high = center.add(error).round(base, precision, rounding)
      if settled(bound, base, precision, rounding, limit) is some(answer) {
        expect answer.equals(low) and answer.equals(high)
      } else {
        expect not low.equals(high)
      }
    }
  }
}
