// A length that's added to the distance of many terms. It's in the grid's units, but it needn't be
// a whole number of them, so two windings can share a grid wherever each starts.

import ./float { Float }
import ./fraction { Fraction }
import ./pairs { Length }
import ./twofold { Twofold }

// The offset is whole + rest.
pub data Offset { whole: Length, rest: Fraction }

// Vectors take an offset only if its rest is at most half a unit, and so can't cancel a whole
// number.
pub fn Offset.suits_vectors(self) -> Bool {
  @rest.numerator.abs().compare(Float.from_natural(@rest.denominator).shift(-1)) <= 0
}

// A rest below 2^-200 is nothing beside a unit, and its square could underflow.
const least_scale = -200

// Returns the rest, 1-tidy and to 2u² of itself, or 0 if it's tiny.
pub fn Offset.rounded_rest(self) -> Twofold {
  rest = @rest.bound(120).center
  if rest.scale() <= least_scale { return Twofold { high: 0.0, low: 0.0 } }
  high = rest.round(53)
  Twofold { high: f64_of(high), low: f64_of(rest.sub(high, 53)) }
}

fn f64_of(x: Float) -> F64 {
  F64(x.sign()) * F64(x.mantissa.to_u64() else panic("it has 53 bits")).ldexp(x.exponent)
}

// Returns the rest's first digits after the point, each of this many bits and with the rest's sign.
pub fn Offset.rest_digits(self, bits: Int, count: Size) -> List<F64> {
  rest = @rest.numerator.div(Float.from_natural(@rest.denominator), bits * count, :down)
  List.filled_by(count, i => {
    digit = rest.mantissa.bits_from(-rest.exponent - bits * (i + 1)) & ((1 << bits) - 1)
    F64(rest.sign() * Int(digit))
  })
}
