// A coil's self-inductance while a second coil is shorted.
//
// With no resistance, the second coil carries whatever current keeps its own flux at zero. That's
// -M / L₂ of the first coil's current, which leaves the first with L₁ - M² / L₂.

import ./ball { Ball, product_is_held, quotient_is_held, sum_is_held }
import ./coil { Coil, Wire }
import ./errors { MathError }
import ./float { Float, Precision }
import ./inductance { Inductance, between_coils, spare_bits, within_coil }
import ./monotonic { as_ratio }
import ./nearness
import ./products { vectors_are_exact }
import ./radius { size_of }
import ./scientific { Scientific }
import ./settle { Unsettled }
import ./units { signed, unity }

// An inductance in henries, which can be worked out to any precision. It isn't an Inductance,
// because it can be refused as it's worked out. Only then is its sign known.
pub type ShortedInductance { first: Inductance, second: Inductance, mutual: Inductance }

// Why a ShortedInductance has no value. A loop couples as a filament, and its own inductance is a
// thin ring's. Those are only near the truth, so M² can be more than L₁ L₂ where one coil closely
// surrounds the other's thick wire, even though nothing overlaps.
pub data NegativeInductance {}

NegativeInductance is Shown {
  fn text(self) -> Text {
    "the coils are too near for their wires, so the self-inductance would be negative"
  }
}

pub fn of(first: Coil, second: Coil, first_wire: Wire?, second_wire: Wire?) -> ShortedInductance {
  // Nothing that L₁, L₂ or M would refuse is accepted.
  claim if succeeds {
    within_coil(first, first_wire) returned _
      and within_coil(second, second_wire) returned _
      and between_coils(first, second) returned _
  }

  // Nor are coils that overlap, and that's the last refusal.
  claim if succeeds {
    nearness.check_two_coils(first, second, first_wire, second_wire) returned _
  }

  claim before nearness.check_two_coils(_, _, _, _) {
    within_coil(first, first_wire) returned _
      and within_coil(second, second_wire) returned _
      and between_coils(first, second) returned _
  }

  // These aren't stored, since all three could pass the memory limit that each keeps by itself.
  shorted = ShortedInductance {
    first: within_coil(first, first_wire),
    second: within_coil(second, second_wire),
    mutual: between_coils(first, second),
  }

  nearness.check_two_coils(first, second, first_wire, second_wire)
  shorted
}

// Returns a ball that holds the inductance, or fails if all of that ball is below zero.
pub fn ShortedInductance.bound(self, width: Precision) -> Ball
    fails MathError | NegativeInductance {
  claim if succeeds { not is_below_zero(result) }
  claim if fails NegativeInductance {} { last lowered returned ball and is_below_zero(ball) }

  // No width could show that this difference is exactly zero.
  if @mutual.is_perfect_coupling() { return Ball.from_int(0) }
  ball = lowered(@first.bound(width), @second.bound(width), @mutual.bound(width), width)
  if ball.error() is some(error) and ball.center.compare(error.neg()) < 0 {
    fail NegativeInductance {}
  }

  ball
}

spec fn is_below_zero(ball: Ball) -> Bool {
  ball.error() is some(error) and ball.center.value() + error.value() < 0
}

fn lowered(take first: Ball, second: Ball, mutual: Ball, width: Precision) -> Ball {
  // L₂ is zero only if the coil has no net current anywhere, and then its bound is exact.
  if second.sign() == 0 { return first }
  first.sub(mutual.square(width).div(second, width), width)
}

// Whatever values the three bounds hold, the answer's bound holds L₁ - M² / L₂, or L₁ if L₂ is
// zero. Here l1, l2 and m have the denominator `under`.
pub proof fn answer_is_held(
  first: Ball,
  second: Ball,
  mutual: Ball,
  width: Precision,
  l1: Int,
  l2: Int,
  m: Int,
  under: Int,
) {
  require vectors_are_exact(), under > 0, l2 >= 0
  require first.holds(l1, under), second.holds(l2, under), mutual.holds(m, under)
  claim if lowered(first, second, mutual, width) returns answer {
    if l2 == 0 { answer.holds(l1, under) } else { answer.holds(l1 * l2 - m * m, l2 * under) }
  }

  if mutual.mul(mutual, width) returns squared
      and squared.div(second, width) returns lost
      and first.sub(lost, width) returns left
      and left.radius is not :infinite {
    spec factor = under * unity()
    product_is_held(mutual, mutual, width, m, m, under)
    quotient_is_held(squared, second, width, m * m, l2 * factor, under * factor)
    holds_scaled(lost, m * m, l2 * under, unity())
    holds_scaled(first, l1, under, l2)
    sum_is_held(first, lost, width, l1 * l2, m * m, l2 * under)
  }
}

proof fn holds_scaled(ball: Ball, over: Int, under: Int, factor: Int) {
  require factor > 0
  claim ball.holds(over * factor, under * factor) == ball.holds(over, under)
}

// Returns the inductance, correctly rounded to a number of significant decimal digits.
pub fn ShortedInductance.to_digits(
  self,
  digits: Precision,
  rounding: Round = :half_even,
  width_limit: Precision? = none,
) -> Scientific fails MathError | NegativeInductance | Unsettled {
  claim if succeeds and vectors_are_exact() {
    signed(result.is_negative, result.coefficient.value()) >= 0
  }

  answer = settle.to_digits(digits, rounding, width_limit, spare_bits, width => @bound(width))
  proof if vectors_are_exact() and last ShortedInductance.bound returned ball {
    keeps_sign(answer, ball.center.value() + size_of(ball.radius), rounding)
  }

  answer
}

proof fn keeps_sign(answer: Scientific, end: Int, rounding: Round) {
  require end >= 0, answer.is_rounding_of(as_ratio(end), rounding)
  claim signed(answer.is_negative, answer.coefficient.value()) >= 0
}

// Returns the inductance, correctly rounded to a number of bits.
pub fn ShortedInductance.to_bits(
  self,
  precision: Precision,
  rounding: Round = :half_even,
  width_limit: Precision? = none,
) -> Float fails MathError | NegativeInductance | Unsettled {
  claim if succeeds { result.value() >= 0 }

  settle.to_bits(precision, rounding, width_limit, spare_bits, width => @bound(width))
}
