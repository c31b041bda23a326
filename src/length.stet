// A length on a grid, in a form that vectors can add and subtract without rounding.

import ./grid { length_bits }
import ./twofold { Twofold }

// A whole number, as the exact sum of two F64s. The high one is a multiple of 2^50.
pub data Length { high: F64, low: F64 }

const low_bits = length_bits / 2

pub fn Length.of(n: i128) -> Length {
  high = F64(Int(n >> low_bits)) * F64(1 << low_bits)
  Length { high, low: F64(Int(n & ((1 << low_bits) - 1))) }
}

pub inline fn Length.add(self, other: Length) -> Length {
  Length { high: @high + other.high, low: @low + other.low }
}

pub inline fn Length.sub(self, other: Length) -> Length {
  Length { high: @high - other.high, low: @low - other.low }
}

// Returns the same number, as the nearest F64 and what that leaves out.
pub inline fn Length.rounded(self) -> Twofold { Twofold.sum(@high, @low) }

pub fn Length.whole(self) -> i128 {
  (i128((@high / F64(1 << low_bits)).to_int_clamped()) << low_bits) + @low.to_int_clamped()
}
