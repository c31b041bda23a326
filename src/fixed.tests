import random
import ./exact { Exact, power, value_of, whole }
import ./samples { long_natural }

fn Fixed.exact(self) -> Exact { value_of(@to_unrounded(0).round(float.all_bits, :down)) }

fn is_within_unit(error: Exact, size: Size) -> Bool {
  error.abs().compare(power(2, -precision_of(size))) <= 0
}

// Returns a number from 2^-(zeros + 1) to 2^-zeros, with runs of zeros and ones.
fn any_float(edit rng: random.Rng, size: Size, zeros: Int) -> Float {
  mantissa = long_natural(edit rng, 1 + rng.below(size))
  Float.from_parts(false, mantissa, -mantissa.bit_length() - zeros)
}

fn any_fixed(edit rng: random.Rng, size: Size, zeros: Int) -> Fixed {
  x = Fixed.from_float(any_float(edit rng, size, zeros), 0, size)

  // The same value, in digits as loose as a long calculation leaves them.
  var loose = x.digits
  for i in 1..size {
    carry = rng.below(513) - 256
    (loose[i - 1], loose[i]) = (loose[i - 1] - carry, loose[i] + carry * radix)
  }

  if rng.below(2) == 0 { x } else { Fixed { digits: loose } }
}

fn any_size(edit rng: random.Rng) -> Size { block * (1 + rng.below(11)) + 1 }

test "a Float converts, and comes back, to within the last digit" (seed: u32, zeros: u8) {
  var rng = random.new(seed)
  size = any_size(edit rng)
  magnitude = any_float(edit rng, size, Int(zeros) * rng.below(20))
  x = each(magnitude, magnitude.neg())
  error = Fixed.from_float(x.shift(70), -70, size).exact().sub(value_of(x))
  expect error.abs().compare(power(2, -digit_bits * size)) < 0
}

test "sums, shifts and products are within a unit" (seed: u32) {
  var rng = random.new(seed)
  size = any_size(edit rng)
  a = any_fixed(edit rng, size, 1 + rng.below(2) * rng.below(30 * size))
  b = Fixed.zero(size).sub(any_fixed(edit rng, size, 5 + rng.below(2) * rng.below(30 * size)))
  expect a.sub(b, 4).exact().equals(a.exact().sub(b.exact().mul(whole(16))))
  expect is_within_unit(b.shift_right(3).exact().mul(whole(8)).sub(b.exact()), size)
  expect is_within_unit(a.mul(b).exact().sub(a.exact().mul(b.exact())), size)
  expect is_within_unit(a.square().exact().sub(a.exact().mul(a.exact())), size)
  for x in [a, b, a.square()] {
    expect x.exact().abs().compare(power(2, -x.leading_zeros())) < 0
  }
}

test "the largest digits don't take a product past a unit" {
  size = each(9, 57, 121)
  x = Fixed { digits: List.filled(size, radix / 2 - 1) }
  for product in [x.square(), x.mul(x)] {
    expect is_within_unit(product.exact().sub(x.exact().mul(x.exact())), size)
  }
}

test "a root leaves less than a unit over" (seed: u32) {
  var rng = random.new(seed)
  size = any_size(edit rng)
  for zeros in [2, 65, 2 + rng.below(64)] {
    x = any_fixed(edit rng, size, zeros)
    root = x.sqrt().exact()
    expect root.over.sign() > 0 and is_within_unit(root.mul(root).sub(x.exact()), size)
  }
}

test "a quotient leaves less than a unit over" (seed: u32) {
  var rng = random.new(seed)
  size = any_size(edit rng)
  for zeros in [1, 30, 1 + rng.below(30)] {
    divisor = any_fixed(edit rng, size, zeros)
    x = any_fixed(edit rng, size, zeros + 2 + rng.below(2) * rng.below(50 * size))
    expect is_within_unit(x.div(divisor).exact().mul(divisor.exact()).sub(x.exact()), size)
  }
}

test "a size is the least that's precise enough" (bits: u16) {
  size = size_for(bits) else panic("it isn't too large")
  expect size % block == 1 and precision_of(size) >= bits
  expect size == block + 1 or precision_of(size - block) < bits
}

expect size_for(1 << 60) is none

// Random digits cancel, and leave every sum far inside its limits. These don't.
fn strained(edit rng: random.Rng, size: Size, first: Int, kind: Int) -> Fixed {
  Fixed {
    digits: List.filled_by(size, i => match (i, kind) {
      (0, _) => first
      (_, 0) => radix / 2 - 1
      (_, 1) => -radix / 2
      (_, 2) => if i % 2 == 0 { radix / 2 - 1 } else { -radix / 2 }
      else => radix / 2 - 1 - rng.below(1 << 26)
    }),
  }
}

// The answers have the largest digits, and start with the least and the most that they may.
test "roots and quotients are within a unit at the greatest size, with the largest digits" {
  var rng = random.new(3)
  (size, kind) = (each(block + 1, 73, max_size - block + 1), each(0..4))
  for first in [(1 << 17) + 1, 1 << 18, 1 << 33, radix / 2 - 1] {
    x = strained(edit rng, size, first, kind)
    squared = x.square()
    root = squared.sqrt().exact()
    expect is_within_unit(squared.exact().sub(x.exact().mul(x.exact())), size)
    expect is_within_unit(root.mul(root).sub(squared.exact()), size)

    factor = strained(edit rng, size, radix / 2 - 2, 3 - kind)
    product = x.mul(factor)
    expect is_within_unit(product.exact().sub(x.exact().mul(factor.exact())), size)
    expect is_within_unit(product.div(x).exact().mul(x.exact()).sub(product.exact()), size)
  }
}
