// A length that's added to the distance of many terms. It's in the grid's units, but it needn't be
// a whole number of them, so two windings can share a grid wherever each starts.

import ./float { Float, all_bits }
import ./fraction { Fraction }
import ./grid { length_bits }
import ./length { Length }

// The offset is whole + rest.
pub data Offset { whole: Length, rest: Fraction }

// Takes the nearest whole number of units. A gap with too many for a grid is left all in the rest.
pub fn Offset.of(gap: Float, unit: Float) -> Offset {
  whole = units_in(gap.add(unit.shift(-1), all_bits), unit, length_bits) else 0
  rest = gap.sub(unit.exact_mul(Float.from_i128(whole)), all_bits)
  Offset { whole: Length.of(whole), rest: Fraction.from_float(rest).div(Fraction.from_float(unit)) }
}

// Returns how many whole units a length has, and what's left.
pub fn divided(length: Float, unit: Float) -> (Float, Float) {
  require length.sign() >= 0

  if length.compare(unit) < 0 { return (Float.zero(), length) }
  lowest = min(length.exponent, unit.exponent)
  (quotient, remainder) = length.in_units_of(lowest).div_rem(unit.in_units_of(lowest))
  (Float.from_natural(quotient), Float.from_parts(false, remainder, lowest))
}

// Returns how many whole units a length has, or none if that takes more than this many bits.
pub fn units_in(length: Float, unit: Float, bits: Int) -> i128? {
  (whole, _) = divided(length, unit)
  if whole.scale() > bits { none } else { whole.in_units_of(0).to_i128() }
}

// Whether the rest is at most half a unit, and so can't cancel a whole number.
pub fn Offset.has_small_rest(self) -> Bool {
  @rest.numerator.abs().compare(Float.from_natural(@rest.denominator).shift(-1)) <= 0
}

// Whether the rest is over 2^99 units. It's then only ever added to distances under 2^98, so it
// can't cancel those either.
pub fn Offset.has_vast_rest(self) -> Bool {
  @rest.numerator.abs().compare(Float.from_natural(@rest.denominator).shift(length_bits - 1)) > 0
}

// Returns the rest's first digits after the point, each of this many bits and with the rest's sign.
pub fn Offset.rest_digits(self, bits: Int, count: Size) -> List<F64> {
  rest = @rest.numerator.div(Float.from_natural(@rest.denominator), bits * count, :down)
  List.filled_by(count, i => {
    digit = rest.mantissa.bits_from(-rest.exponent - bits * (i + 1)) & ((1 << bits) - 1)
    F64(rest.sign() * Int(digit))
  })
}
