// A coil's self-inductance while a second coil is shorted.
//
// With no resistance, the second coil carries whatever current keeps its own flux at zero. That's
// -M / L₂ of the first coil's current, which leaves the first with L₁ - M² / L₂.

import ./ball { Ball }
import ./coil { Coil, Wire }
import ./errors { MathError }
import ./float { Float, Precision }
import ./inductance { Inductance, between_coils, spare_bits, within_coil }
import ./scientific { Scientific }
import ./settle { Unsettled }

// An inductance in henries, which can be worked out to any precision. It isn't an Inductance,
// because it can be refused as it's worked out. Only then is its sign known.
pub type ShortedInductance { first: Inductance, second: Inductance, mutual: Inductance }

// Why a ShortedInductance has no value. A loop couples as a filament, so one whose wire reaches the
// other coil can link more flux than a real one could, and make M² more than L₁ L₂.
pub data NegativeInductance {}

NegativeInductance is Shown {
  fn text(self) -> Text {
    "the coils are too near for their wires, so the self-inductance would be negative"
  }
}

pub fn of(first: Coil, second: Coil, first_wire: Wire?, second_wire: Wire?) -> ShortedInductance {
  // The stored terms of all three could pass the memory limit that each one keeps by itself.
  ShortedInductance {
    first: within_coil(first, first_wire, may_store: false),
    second: within_coil(second, second_wire, may_store: false),
    mutual: between_coils(first, second, may_store: false),
  }
}

// Returns a ball that holds the inductance, or fails if all of that ball is below zero.
pub fn ShortedInductance.bound(self, width: Precision) -> Ball
    fails MathError | NegativeInductance {
  ball = @unchecked_bound(width)
  if ball.error() is some(error) and ball.center.compare(error.neg()) < 0 {
    fail NegativeInductance {}
  }

  ball
}

fn ShortedInductance.unchecked_bound(self, width: Precision) -> Ball {
  // No width could show that this difference is exactly zero.
  if @mutual.is_perfect_coupling() { return Ball.from_int(0) }
  (first, second) = (@first.bound(width), @second.bound(width))

  // L₂ is zero only if the coil has no net current anywhere, and then its bound is exact.
  if second.sign() == 0 { return first }
  first.sub(@mutual.bound(width).square(width).div(second, width), width)
}

// Returns the inductance, correctly rounded to a number of significant decimal digits.
pub fn ShortedInductance.to_digits(
  self,
  digits: Precision,
  rounding: Round = :half_even,
  width_limit: Precision? = none,
) -> Scientific fails MathError | NegativeInductance | Unsettled {
  settle.to_digits(digits, rounding, width_limit, spare_bits, width => @bound(width))
}

// Returns the inductance, correctly rounded to a number of bits.
pub fn ShortedInductance.to_bits(
  self,
  precision: Precision,
  rounding: Round = :half_even,
  width_limit: Precision? = none,
) -> Float fails MathError | NegativeInductance | Unsettled {
  settle.to_bits(precision, rounding, width_limit, spare_bits, width => @bound(width))
}
