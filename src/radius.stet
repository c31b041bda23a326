// Error bounds. A Radius is a short float that lives in registers, and all of its arithmetic rounds
// up, so it can overstate an error but never understate one.

import ./bits as binary { length_of, shift_is_exact }
import ./float { Float, max_scale }
import ./natural { Natural }
import ./units { amount, is_at_least_scaled, lowest_exponent, multiplied, rescale, unity }

// Two mantissas of this many bits have a product that fits an Int.
pub const bits = 31

pub type Mantissa = Int where 1 << (bits - 1) <= it < 1 << bits

// This reaches a little higher than a Float does, so that every Float has a finite reciprocal.
pub type Exponent = Int where -max_scale <= it <= max_scale

// :finite(m, e) is m × 2^e. :infinite says nothing about the value, not even that there is one.
pub type Radius = zero | finite(Mantissa, Exponent) | infinite

// Returns a Radius of at least n × 2^exponent.
fn at_least(n: Int, exponent: Int) -> Radius {
  require n > 0, lowest_exponent + bits <= exponent <= -lowest_exponent
  claim reaches(result, amount(n, exponent))

  excess = u64(n).bit_width() - bits
  if excess <= 0 {
    proof rescale(n, exponent + excess, -excess)
    return in_range(n << -excess, exponent + excess)
  }

  mantissa = shift_right_up(n, excess)
  proof rounded_up(n, exponent, mantissa, excess)
  if mantissa == 1 << bits { return in_range(mantissa / 2, exponent + excess + 1) }
  in_range(mantissa, exponent + excess)
}

// An exponent that's out of range moves up, which keeps the bound true.
fn in_range(mantissa: Mantissa, exponent: i128) -> Radius {
  claim reaches(result, amount(mantissa, exponent))
  claim (result is :infinite) == (exponent > max_scale)

  proof pow2_grows(exponent - lowest_exponent, max(exponent, -max_scale) - lowest_exponent)
  if exponent > max_scale { return :infinite }
  :finite(mantissa, Int(max(exponent, -max_scale)))
}

// Returns n / 2^count, rounded up.
fn shift_right_up(n: Int, count: Int) -> Int {
  require n > 0, count >= 0
  claim (result - 1) * pow2(count) < n <= result * pow2(count)

  proof pow2_is_shift(count)
  if count >= 63 { 1 } else { ((n - 1) >> count) + 1 }
}

pub fn Radius.power_of_two(power: Int) -> Radius {
  claim if power >= lowest_exponent + bits { reaches(result, amount(1, power)) }

  proof if power >= lowest_exponent + bits { rescale(1, power - (bits - 1), bits - 1) }
  in_range(1 << (bits - 1), i128(power) - (bits - 1))
}

// Returns a Radius of at least |x|.
pub fn Radius.covering(x: Float) -> Radius {
  claim reaches(result, x.magnitude())

  if x.is_zero() { return :zero }
  at_least(leading_bits(x) + Int(x.mantissa.bit_length() > bits), x.scale() - bits)
}

// Returns |x| / 2^(x.scale() - bits), rounded down.
fn leading_bits(x: Float) -> Int {
  spec length = length_of(x.mantissa.value())
  spec unit = x.exponent + length - bits
  claim 0 <= result < 1 << bits
  claim amount(result, unit) <= x.magnitude() <= amount(result + Int(length > bits), unit)

  top = x.mantissa.top_bits()
  leading = Int(top >> (64 - bits))
  proof {
    mul_monotonic(leading << (64 - bits), top, pow2(length))
    mul_monotonic(top + 1, (leading + 1) << (64 - bits), pow2(length))
    if length <= bits { shift_is_exact(x.mantissa.value(), bits, length, leading) }
    rescale(x.mantissa.value(), x.exponent - bits, bits)
    rescale(leading, x.exponent - bits, length)
    rescale(leading + 1, x.exponent - bits, length)
    scaling_keeps_order(
      leading * pow2(length),
      x.mantissa.value() * pow2(bits),
      amount(1, x.exponent - bits),
    )
  }

  leading
}

// Returns none if the radius is larger than any Float.
pub fn Radius.to_float(self) -> Float? {
  claim if result is some(x) { self is not :infinite and x.value() == size_of(self) }
  claim (result is none) == (self is :infinite or self is :finite(_, e) and e + bits > max_scale)

  match self {
    :zero => Float.zero()
    :finite(mantissa, exponent) if exponent + bits <= max_scale => {
      Float.in_range(false, Natural.from_u64(u64(mantissa)), exponent)
    }
    :finite(_, _) | :infinite => none
  }
}

pub fn Radius.add(self, other: Radius) -> Radius {
  claim if self is :infinite or other is :infinite { result is :infinite }
  claim reaches(result, size_of(self) + size_of(other))

  match (self, other) {
    (:infinite, _) | (_, :infinite) => :infinite
    (:zero, _) => other
    (_, :zero) => self
    (:finite(a, a_exponent), :finite(b, b_exponent)) => {
      exponent = max(a_exponent, b_exponent)
      x = shift_right_up(a, exponent - a_exponent)
      y = shift_right_up(b, exponent - b_exponent)
      proof rounded_up(a, a_exponent, x, exponent - a_exponent)
      proof rounded_up(b, b_exponent, y, exponent - b_exponent)
      at_least(x + y, exponent)
    }
  }
}

pub fn Radius.mul(self, other: Radius) -> Radius {
  claim if self is :infinite or other is :infinite { result is :infinite }
  claim result is :infinite or size_of(result) * unity() >= size_of(self) * size_of(other)

  match (self, other) {
    (:infinite, _) | (_, :infinite) => :infinite
    (:zero, _) | (_, :zero) => :zero
    (:finite(a, a_exponent), :finite(b, b_exponent)) => {
      proof multiplied(a, a_exponent, b, b_exponent)
      at_least(a * b, a_exponent + b_exponent)
    }
  }
}

// Multiplies by 2^power.
pub fn Radius.shift(self, power: Int) -> Radius {
  claim if self is :infinite { result is :infinite }
  claim result is :infinite or is_at_least_scaled(size_of(result), size_of(self), power)

  :finite(mantissa, exponent) = self else return self
  proof shifted_amount(mantissa, exponent, power)
  in_range(mantissa, i128(exponent) + power)
}

pub fn Radius.sqrt(self) -> Radius {
  claim (result is :infinite) == (self is :infinite)
  claim result is :infinite or size_of(result) * size_of(result) >= size_of(self) * unity()

  :finite(mantissa, exponent) = self else return self
  half = exponent.floor_div(2) - 15
  square = mantissa << (exponent - 2 * half)
  root = square.isqrt() + 1
  proof rescale(mantissa, 2 * half, exponent - 2 * half)
  proof multiplied(root, half, root, half)
  prove amount(root * root, 2 * half) >= amount(square, 2 * half)
  at_least(root, half)
}

// Returns at least 1 / |x| for every x that's within this radius of the center. It's infinite if x
// may be zero, or too near zero for a Radius to tell.
pub fn Radius.largest_reciprocal(self, center: Float) -> Radius {
  claim if self is :infinite { result is :infinite }
  claim result is :infinite
    or size_of(result) * (center.magnitude() - size_of(self)) >= unity() * unity()

  (leading, unit) = (leading_bits(center), center.scale() - bits)
  bound = @reciprocal_of_gap(leading, unit)
  bound
}

// Returns at least 1 / (n × 2^unit - self), or :infinite unless that gap is positive.
fn Radius.reciprocal_of_gap(self, n: Int, unit: Int) -> Radius {
  require 0 <= n < 1 << bits, -2 * max_scale <= unit <= max_scale
  claim if self is :infinite { result is :infinite }
  claim result is :infinite
    or size_of(result) * (amount(n, unit) - size_of(self)) >= unity() * unity()

  reach = match self {
    :zero => 0
    :finite(mantissa, exponent) if exponent <= unit => {
      proof rounded_up(
        mantissa,
        exponent,
        shift_right_up(mantissa, unit - exponent),
        unit - exponent,
      )
      shift_right_up(mantissa, unit - exponent)
    }
    :finite(_, _) | :infinite => return :infinite
  }

  gap = n - reach
  if gap <= 0 { return :infinite }
  reciprocal = (1 << 62).ceil_div(gap)
  proof multiplied(reciprocal, -62 - unit, gap, unit)
  proof rescale(1, -62, 62)
  prove amount(reciprocal, -62 - unit) * amount(gap, unit) >= unity() * unity()
  bound = at_least(reciprocal, -62 - unit)
  proof product_grows(
    amount(reciprocal, -62 - unit),
    amount(gap, unit),
    size_of(bound),
    amount(n, unit) - size_of(self),
  )
  bound
}

// What a Radius that isn't infinite is worth, in the units of units.stet.
pub spec fn size_of(radius: Radius) -> Int {
  claim result >= 0

  if radius is :finite(m, e) { amount(m, e) } else { 0 }
}

pub spec fn reaches(radius: Radius, size: Int) -> Bool {
  radius is :infinite or size_of(radius) >= size
}

proof fn rounded_up(n: Int, exponent: Int, shifted: Int, count: Int) {
  require exponent >= lowest_exponent, count >= 0, n <= shifted * pow2(count)
  claim amount(shifted, exponent + count) >= amount(n, exponent)

  rescale(shifted, exponent, count)
}

// An exponent that's below the lowest counts as the lowest, which only overstates it.
proof fn shifted_amount(n: Int, exponent: Int, power: Int) {
  require n >= 0, exponent >= lowest_exponent
  claim is_at_least_scaled(amount(n, exponent + power), amount(n, exponent), power)

  if exponent + power >= lowest_exponent {
    rescale(n, min(exponent, exponent + power), power.abs())
  } else {
    pow2_grows(exponent - lowest_exponent, -power)
  }
}
