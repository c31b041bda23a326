// The functions as a user sees them, against values from mpmath.

import coilfloat { Ball, Float, MathError, Precision, Scientific, Unsettled }

const reference: Str = embed "reference/functions.txt"
const third_kind: Str = embed "reference/third_kind.txt"

data Case { name: Str, x: Float, digits: Str }

fn number(text: Str) -> Int { text.to_int() else panic("the reference has whole numbers") }

fn argument(a: Str, b: Str, c: Str) -> Float {
  Float.from_int(number(a)).add(Float.from_int(number(b)).shift(number(c)), 6000)
}

fn case_of(line: Str) -> Case {
  [name, a, b, c, digits] = line.words().list() else panic("a reference line has five words")
  Case { name, x: argument(a, b, c), digits }
}

fn Case.bound(self, width: Int) -> Ball {
  match @name {
    "pi" => Ball.pi(width)
    "ln" => Ball.exact(@x).ln(width)
    "elliptic_k" => Ball.exact(@x).elliptic_k(width)
    else => Ball.exact(@x).elliptic_e(width)
  }
}

fn Case.rounded(self, precision: Int, rounding: Round, limit: Precision? = none) -> Float {
  match @name {
    "pi" => coilfloat.pi(precision, rounding, limit)
    "ln" => coilfloat.ln(@x, precision, rounding, limit)
    "elliptic_k" => coilfloat.elliptic_k(@x, precision, rounding, limit)
    else => coilfloat.elliptic_e(@x, precision, rounding, limit)
  }
}

test "a thousand digits agree with mpmath" {
  case = case_of(each(reference.lines()))
  expect "{coilfloat.to_digits(1000, width => case.bound(width))}" == case.digits
}

test "each function rounds to bits as mpmath's value does" {
  case = case_of(each(reference.lines()))
  for precision in [1, 2, 53, 64, 300] {
    expect case.rounded(precision, :half_even) == Float.parse(case.digits, precision)
  }
}

test "directed rounding lands on the right side" {
  expect coilfloat.pi(4, :floor) == Float.from_int(3)
  expect coilfloat.pi(4, :ceiling) == Float.from_int(13).shift(-2)

  // ln(1 + d) is just below d, and the first widths can't tell that.
  d = Float.from_int(1).shift(-2000)
  x = Float.from_int(1).add(d, 2001)
  expect coilfloat.ln(x, 4, :floor) == Float.from_int(15).shift(-2004)
  expect coilfloat.ln(x, 4, :ceiling) == d
  expect coilfloat.ln(x, 4, :floor, width_limit: 1000) fails Unsettled { width: 1000, .. }
  expect coilfloat.ln(x, 900, :half_even, width_limit: 7) == d
}

test "a value that's nearer to a tie than a thousand digits can show still rounds correctly" {
  // ln(1 - d) is -d - d² / 2 - …, and -d is a tie at one bit.
  d = Float.from_int(3).shift(-4000)
  x = Float.from_int(1).sub(d, 4000)
  expect coilfloat.ln(x, 1, each(Round.half_even, :half_down)) == Float.from_int(-4).shift(-4000)
}

test "the exact values settle in every mode" {
  (one, rounding) = (Float.from_int(1), each(Round.all))
  expect coilfloat.ln(one, 53, rounding) == Float.zero()
  expect coilfloat.elliptic_e(one, 53, rounding) == one
  expect coilfloat.elliptic_k(one, 53, rounding) fails MathError.outside_domain
}

test "each function uses the rounding mode and the width limit that it's given" {
  (case, rounding) = (case_of(each(reference.lines())), each(Round.all))

  // A thousand digits can't show the direction of a value that's within them of a boundary.
  truth = Float.parse(case.digits, 3300)
  if truth.round(3000) != truth.round(20) {
    expect case.rounded(20, rounding) == truth.round(20, rounding)
    expect coilfloat.to_bits(20, rounding, width => case.bound(width)) == truth.round(20, rounding)
    expect coilfloat.to_digits(9, rounding, width => case.bound(width))
      == truth.to_decimal(9, rounding)
  }

  // Even at this width, the logarithm that's nearest to 0 has a bound that's good to 4000 bits.
  expect case.rounded(5000, rounding, 7) fails Unsettled { width: 7, .. }
  expect coilfloat.to_bits(5000, rounding, 7, width => case.bound(width)) fails Unsettled {
    width: 7,
    ..,
  }

  expect coilfloat.to_digits(1500, rounding, 7, width => case.bound(width)) fails Unsettled {
    width: 7,
    ..,
  }
}

test "Π agrees with mpmath, and uses the rounding mode and the width limit that it's given" {
  [a, b, c, d, e, f, digits] = each(third_kind.lines()).words().list() else panic("seven words")
  (n, m) = (argument(a, b, c), argument(d, e, f))
  found = coilfloat.to_digits(1000, width => Ball.exact(n).elliptic_pi(Ball.exact(m), width))
  expect "{found}" == digits
  for rounding in Round.all {
    expect coilfloat.elliptic_pi(n, m, 53, rounding) == Float.parse(digits, 53, rounding)
  }

  expect coilfloat.elliptic_pi(n, m, 53, width_limit: 7) fails Unsettled { width: 7, .. }
}

fn elliptic_pi(n: Str, m: Str) -> Text {
  "{coilfloat.elliptic_pi(Float.parse(n, 53), Float.parse(m, 53), 200).to_decimal(20)}"
}

expect elliptic_pi("0.5", "0.25") == "2.4136715042011946407e0"
expect elliptic_pi("-3", "0.75") == "9.6600735601439463619e-1"
expect elliptic_pi("1", "0.5") fails MathError.outside_domain
expect elliptic_pi("0.5", "1") fails MathError.outside_domain

test "Π(0, m) has the same bits as K(m)" (size: u16, power: i8, bits: u8, rounding: Round) {
  m = Float.from_int(1).sub(Float.from_int(Int(size) + 1).shift(power), 200)
  expect coilfloat.elliptic_pi(Float.zero(), m, Int(bits) + 1, rounding)
    == coilfloat.elliptic_k(m, Int(bits) + 1, rounding)
}
