// Error bounds. A Radius is a short float that lives in registers, and all of its arithmetic rounds
// up, so it can overstate an error but never understate one.

import ./float { Float, max_scale }
import ./natural { Natural }

// Two mantissas of this many bits have a product that fits an Int.
pub const bits = 31

pub type Mantissa = Int where 1 << (bits - 1) <= it < 1 << bits

// This reaches a little higher than a Float does, so that every Float has a finite reciprocal.
pub type Exponent = Int where -max_scale <= it <= max_scale

// :finite(m, e) is m × 2^e. :infinite says nothing about the value, not even that there is one.
pub type Radius = zero | finite(Mantissa, Exponent) | infinite

// Returns a Radius of at least n × 2^exponent.
fn at_least(n: Int, exponent: i128) -> Radius {
  require n > 0

  excess = u64(n).bit_width() - bits
  mantissa = if excess > 0 { shift_right_up(n, excess) } else { n << -excess }
  if mantissa == 1 << bits { return in_range(mantissa / 2, exponent + excess + 1) }
  in_range(mantissa, exponent + excess)
}

// An exponent that's out of range moves up, which keeps the bound true.
fn in_range(mantissa: Mantissa, exponent: i128) -> Radius {
  if exponent > max_scale { return :infinite }
  :finite(mantissa, Int(max(exponent, -max_scale)))
}

// Returns n / 2^count, rounded up.
fn shift_right_up(n: Int, count: Int) -> Int {
  require n > 0, count >= 0

  if count >= 63 { 1 } else { ((n - 1) >> count) + 1 }
}

pub fn Radius.power_of_two(power: Int) -> Radius { at_least(1, power) }

// Returns a Radius of at least |x|.
pub fn Radius.covering(x: Float) -> Radius {
  if x.is_zero() { return :zero }
  at_least(leading_bits(x) + Int(x.mantissa.bit_length() > bits), x.scale() - bits)
}

// Returns |x| / 2^(x.scale() - bits), rounded down.
fn leading_bits(x: Float) -> Int { Int(x.mantissa.top_bits() >> (64 - bits)) }

// Returns none if the radius is larger than any Float.
pub fn Radius.to_float(self) -> Float? {
  match self {
    :zero => Float.zero()
    :finite(mantissa, exponent) if exponent + bits <= max_scale => {
      Float.in_range(false, Natural.from_u64(u64(mantissa)), exponent)
    }
    :finite(_, _) | :infinite => none
  }
}

pub fn Radius.add(self, other: Radius) -> Radius {
  match (self, other) {
    (:infinite, _) | (_, :infinite) => :infinite
    (:zero, _) => other
    (_, :zero) => self
    (:finite(a, a_exponent), :finite(b, b_exponent)) => {
      exponent = max(a_exponent, b_exponent)
      sum = shift_right_up(a, exponent - a_exponent) + shift_right_up(b, exponent - b_exponent)
      at_least(sum, exponent)
    }
  }
}

pub fn Radius.mul(self, other: Radius) -> Radius {
  match (self, other) {
    (:infinite, _) | (_, :infinite) => :infinite
    (:zero, _) | (_, :zero) => :zero
    (:finite(a, a_exponent), :finite(b, b_exponent)) => at_least(a * b, a_exponent + b_exponent)
  }
}

// Multiplies by 2^power.
pub fn Radius.shift(self, power: Int) -> Radius {
  :finite(mantissa, exponent) = self else return self
  in_range(mantissa, i128(exponent) + power)
}

pub fn Radius.sqrt(self) -> Radius {
  :finite(mantissa, exponent) = self else return self
  half = exponent.floor_div(2) - 15
  at_least((mantissa << (exponent - 2 * half)).isqrt() + 1, half)
}

// Returns at least 1 / |x| for every x that's within this radius of the center. It's infinite if x
// may be zero, or too near zero for a Radius to tell.
pub fn Radius.largest_reciprocal(self, center: Float) -> Radius {
  unit = center.scale() - bits
  reach = match self {
    :zero => 0
    :finite(mantissa, exponent) if exponent <= unit => shift_right_up(mantissa, unit - exponent)
    :finite(_, _) | :infinite => return :infinite
  }

  gap = leading_bits(center) - reach
  if gap <= 0 { :infinite } else { at_least((1 << 62).ceil_div(gap), -62 - unit) }
}
