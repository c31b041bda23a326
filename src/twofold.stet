// Numbers of about 100 bits, as the sum of two F64s.
//
// Let u = 2^-53. A number is c-tidy if its low part is at most cu of its high one. Results aren't
// tidied, so each function says how that grows, and what its relative error is.

import ./float { Float }

pub data Twofold { high: F64, low: F64 }

pub const u_squared = 1.0 / F64(1 << 53) / F64(1 << 53)

// A number that's rounded to this many bits is as good as exact for a Twofold.
pub const ample_bits = 120

// A number below 2^-200 is nothing beside a grid's unit, and its square could underflow.
const least_scale = -200

// Returns the number, 1-tidy and to 2u² of itself, or 0 if it's tiny.
pub fn Twofold.from_float(x: Float) -> Twofold {
  if x.scale() <= least_scale { return Twofold { high: 0.0, low: 0.0 } }
  high = x.round(53)
  Twofold { high: f64_of(high), low: f64_of(x.sub(high, 53)) }
}

fn f64_of(x: Float) -> F64 {
  F64(x.sign()) * F64(x.mantissa.to_u64() else panic("it has 53 bits")).ldexp(x.exponent)
}

// Returns exactly a + b, 1-tidy, by Knuth's two-sum.
pub inline fn Twofold.sum(a: F64, b: F64) -> Twofold {
  high = a + b
  from_b = high - a
  Twofold { high, low: (a - (high - from_b)) + (b - from_b) }
}

pub inline fn Twofold.tidied(self) -> Twofold { Twofold.sum(@high, @low) }

// The factor has to be a power of two.
pub inline fn Twofold.scale(self, factor: F64) -> Twofold {
  Twofold { high: @high * factor, low: @low * factor }
}

// As parts of |self| + |other|, the low part is at most (c + 1) u, and the error (2c + 1) u².
pub inline fn Twofold.add(self, other: Twofold) -> Twofold {
  sum = Twofold.sum(@high, other.high)
  Twofold { high: sum.high, low: sum.low + (@low + other.low) }
}

pub inline fn Twofold.sub(self, other: Twofold) -> Twofold {
  high = @high - other.high
  from_other = @high - high
  low = (@high - (high + from_other)) + (from_other - other.high)
  Twofold { high, low: low + (@low - other.low) }
}

// This is (2c + 1)-tidy, with an error of (c² + 3c + 2) u².
pub inline fn Twofold.mul(self, other: Twofold) -> Twofold {
  high = @high * other.high
  rest = @high.mul_add(other.low, @high.mul_add(other.high, -high))
  Twofold { high, low: @low.mul_add(other.high, rest) }
}

// The same goes for this.
pub inline fn Twofold.square(self) -> Twofold {
  high = @high * @high
  Twofold { high, low: (@high + @high).mul_add(@low, @high.mul_add(@high, -high)) }
}

// This is (c / 2 + 1)-tidy, with an error of (c² / 8 + 2c + 3) u².
pub inline fn Twofold.sqrt(self) -> Twofold {
  high = @high.sqrt()
  Twofold { high, low: ((-high).mul_add(high, @high) + @low) / (high + high) }
}

// Given the F64 nearest to the reciprocal of the divisor's high part, this is (2c + 2)-tidy, with
// an error of 2 (c + 3)² u².
pub inline fn Twofold.div(self, divisor: Twofold, reciprocal: F64) -> Twofold {
  high = @high * reciprocal
  rest = (-high).mul_add(divisor.low, (-high).mul_add(divisor.high, @high) + @low)
  Twofold { high, low: rest * reciprocal }
}
