// The answers of arithmetic before they're rounded, and the one place that rounds them.

import ./float { Float, Precision }
import ./natural { Natural }
import ./rounding { rounds_away }

// The number ±(mantissa + tail) × 2^exponent, where the tail is 0 unless has_tail, and then is
// between 0 and 1. That's enough to round it anywhere above the mantissa's lowest bit.
pub data Unrounded { is_negative: Bool, mantissa: Natural, exponent: Int, has_tail: Bool = false }

pub fn Unrounded.from_float(take x: Float) -> Unrounded {
  Unrounded { is_negative: x.is_negative, exponent: x.exponent, mantissa: x.mantissa }
}

// Whether rounding to this precision would change nothing.
pub fn Unrounded.fits(self, precision: Precision) -> Bool {
  not @has_tail and not @has_bits_below(@mantissa.bit_length() - precision)
}

pub fn Unrounded.round(take self, precision: Precision, rounding: Round) -> Float {
  require not @has_tail or @mantissa.bit_length() > precision

  cut = @mantissa.bit_length() - precision
  if cut <= 0 { return Float.from_parts(@is_negative, @mantissa, @exponent) }
  Float.from_parts(@is_negative, @round_off(cut, rounding), @exponent + cut)
}

// Returns the magnitude that's left when the mantissa's lowest bits are rounded away.
fn Unrounded.round_off(self, cut: Int, rounding: Round) -> Natural {
  require cut >= 1

  kept = @mantissa.shift_right(cut)
  half_bit = @mantissa.has_bit(cut - 1)
  has_more = @has_tail or @has_bits_below(cut - 1)
  goes_up = rounds_away(rounding, @is_negative, kept.has_bit(0), half_bit, has_more)
  if goes_up { kept.increment() } else { kept }
}

fn Unrounded.has_bits_below(self, position: Int) -> Bool {
  @mantissa.lowest_bit() is some(lowest) and lowest < position
}
