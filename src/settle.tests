import ./exact { decimal_value, holds, power, value_of, whole }

// Works out (1 + tiny / 3) - 1 for tiny = 2^-depth, so that `depth` bits cancel.
fn buried_third(depth: Int, width: Precision) -> Ball {
  one = Ball.from_int(1)
  one.add(one.shift(-depth).div(Ball.from_int(3), width), width).sub(one, width)
}

// This is exactly 1, but its bound never shrinks to a point.
fn blurred_one(width: Precision) -> Ball {
  three = Ball.from_int(3)
  Ball.from_int(1).div(three, width).mul(three, width)
}

test "an answer is rounded once, however much cancels" (depth: u8, size: u8, rounding: Round) {
  precision = Int(size) + 1
  truth = power(2, -8 * Int(depth)).div(whole(3))
  binary = to_bits(precision, rounding, none, width => buried_third(8 * Int(depth), width))
  decimal = to_digits(precision, rounding, none, width => buried_third(8 * Int(depth), width))
  expect value_of(binary).equals(truth.round(2, precision, rounding))
  expect decimal_value(decimal).equals(truth.round(10, precision, rounding))
}

test "under any limit, the caller gets the right answer or a true bound" (limit: u8, depth: u8) {
  truth = power(2, -Int(depth)).div(whole(3))
  answer = to_bits(
    20,
    :half_even,
    Int(limit) + 1,
    width => buried_third(depth, width),
  ) catch Unsettled(unsettled) {
    expect unsettled.width == Int(limit) + 1 and holds(unsettled.bound, truth)
    expect limit < Int(depth) + 30
    return
  }

  expect value_of(answer).equals(truth.round(2, 20, :half_even))
}

test "the width doubles up to the limit, and no further" {
  var widths = List<Int>()
  expect to_bits(36, :floor, 500, width => {
    widths.push(width)
    blurred_one(width)
  }) fails Unsettled { width: 500, .. }

  expect widths == [100, 200, 400, 500]
}

test "a value on a boundary is unsettled unless its bound is exact" {
  expect to_digits(5, :floor, none, blurred_one) fails Unsettled { width: 16_452, .. }
  expect "{to_digits(5, :half_even, none, blurred_one)}" == "1.0000e0"
  expect "{to_digits(5, :floor, none, _ => Ball.from_int(1))}" == "1.0000e0"
}

test "an unbounded ball is tried again, and a failure is passed on" {
  one = Ball.from_int(1)
  expect to_bits(9, :half_even, none, width => one.div(buried_third(300, width), width))
    == Float.from_int(3).shift(300)
  expect to_bits(9, :half_even, 99, _ => Ball.unbounded()) fails Unsettled { .. }
  expect to_bits(9, :half_even, none, width => one.neg().sqrt(width)) fails MathError.outside_domain
}
