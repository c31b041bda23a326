// The answers of arithmetic before they're rounded, and the one place that rounds them.

part proofs/unrounded

import ./bits { ends_in_zeros, length_of, length_of_shifted, shifts_to }
import ./errors { MathError }
import ./float { Float, Precision, is_extreme, max_scale }
import ./natural { Natural }
import ./products { vectors_are_exact }
import ./rounding {
  doubled_root, is_rounding, rounds_away, rounds_to, rounds_to_multiple, spacing_at,
}
import ./units { amount, length_of_amount, lowest_exponent, multiplied, rescale, signed, unity }

// The number ±(mantissa + tail) × 2^exponent, where the tail is 0 unless has_tail, and then is
// between 0 and 1. That's enough to round it anywhere above the mantissa's lowest bit.
pub data Unrounded { is_negative: Bool, mantissa: Natural, exponent: Int, has_tail: Bool = false }

// Its magnitude without the tail, and with the whole of one if it has any.
pub spec fn Unrounded.least(self) -> Int { amount(@mantissa.value(), @exponent) }

pub spec fn Unrounded.most(self) -> Int { amount(@mantissa.value() + Int(@has_tail), @exponent) }

// Whether the fraction over / under is a number that this describes.
pub spec fn Unrounded.stands_for(self, over: Int, under: Int) -> Bool {
  size = signed(@is_negative, over)
  under > 0
    and @exponent >= lowest_exponent
    and if @has_tail { @least() * under < size < @most() * under } else { size == @least() * under }
}

// Multiplies by 2^power.
pub fn Unrounded.shift(take self, power: Int) -> Unrounded {
  claim result == Unrounded { ..old self, exponent: (old self).exponent + power }

  Unrounded { ..self, exponent: @exponent + power }
}

pub fn Unrounded.from_float(take x: Float) -> Unrounded {
  claim result.stands_for((old x).value(), 1), not result.has_tail

  Unrounded { is_negative: x.is_negative, exponent: x.exponent, mantissa: x.mantissa }
}

// The next two return a value that rounds, to this precision or less, as the exact answer does.

pub fn Unrounded.sum(a: Float, b: Float, precision: Precision) -> Unrounded {
  claim result.stands_for(a.value() + b.value(), 1), result.is_long_enough(precision)

  signed_sum(Term.of(a), Term.of(b), precision)
}

pub fn Unrounded.difference(a: Float, b: Float, precision: Precision) -> Unrounded {
  claim result.stands_for(a.value() - b.value(), 1), result.is_long_enough(precision)

  signed_sum(Term.of(a), Term { size: b, is_negative: not b.is_negative }, precision)
}

pub fn Unrounded.whole_sum(a: Float, b: Float) -> Unrounded {
  claim result.stands_for(a.value() + b.value(), 1), not result.has_tail

  exact_sum(Term.of(a), Term.of(b))
}

// A Float's magnitude with a sign of its own, so that subtracting it needs no copy.
data Term { size: read Float, is_negative: Bool }

spec fn Term.value(self) -> Int { signed(@is_negative, @size.magnitude()) }

fn Term.of(x: Float) -> Term { Term { size: x, is_negative: x.is_negative } }

fn signed_sum(a: Term, b: Term, precision: Precision) -> Unrounded {
  claim result.stands_for(a.value() + b.value(), 1), result.is_long_enough(precision)

  is_a_larger = b.size.is_zero() or (not a.size.is_zero() and a.size.scale() >= b.size.scale())
  (large, small) = if is_a_larger { (a, b) } else { (b, a) }
  if small.size.is_zero() {
    return Unrounded { ..Unrounded.from_float(large.size), is_negative: large.is_negative }
  }

  // A term that's wholly below both the other and the bits to keep is only a tail, however small.
  is_subtraction = a.is_negative != b.is_negative
  exponent = min(large.size.exponent, large.size.scale() - precision - 2)
  if small.size.scale() > exponent { return exact_sum(a, b) }
  units = large.size.in_units_of(exponent)
  proof only_a_tail(large.size, small.size, units.value(), exponent, precision)
  mantissa = if is_subtraction { units.distance(Natural.from_u64(1)) } else { units }
  Unrounded { is_negative: large.is_negative, mantissa, exponent, has_tail: true }
}

fn exact_sum(a: Term, b: Term) -> Unrounded {
  claim result.stands_for(a.value() + b.value(), 1), not result.has_tail

  (coarse, fine) = if a.size.exponent >= b.size.exponent { (a, b) } else { (b, a) }
  exponent = fine.size.exponent
  units = coarse.size.in_units_of(exponent)
  if a.is_negative == b.is_negative {
    return Unrounded {
      is_negative: a.is_negative,
      mantissa: units.add(fine.size.mantissa),
      exponent,
    }
  }

  is_negative = if units.compare(fine.size.mantissa) > 0 {
    coarse.is_negative
  } else {
    fine.is_negative
  }

  Unrounded { is_negative, mantissa: units.distance(fine.size.mantissa), exponent }
}

pub fn Unrounded.product(a: Float, b: Float) -> Unrounded {
  claim if vectors_are_exact() { result.stands_for(a.value() * b.value(), unity()) }
  claim not result.has_tail, result.exponent >= -3 * max_scale

  proof multiplied(a.mantissa.value(), a.exponent, b.mantissa.value(), b.exponent)

  mantissa = if a.mantissa == b.mantissa { a.mantissa.square() } else { a.mantissa.mul(b.mantissa) }
  Unrounded {
    is_negative: a.is_negative != b.is_negative,
    mantissa,
    exponent: a.exponent + b.exponent,
  }
}

// Returns a / b to more bits than the precision.
pub fn Unrounded.quotient(a: Float, b: Float, precision: Precision) -> Unrounded {
  claim fails == (b.value() == 0), if fails { fails :division_by_zero }
  claim if succeeds { result.exponent >= -3 * max_scale }
  claim if succeeds and vectors_are_exact() {
    result.stands_for(signed(b.is_negative, a.value()) * unity(), b.magnitude())
      and result.is_long_enough(precision)
  }

  if b.is_zero() { fail MathError.division_by_zero }
  if a.is_zero() { return Unrounded.from_float(copy a) }

  lift = precision + 1 + b.mantissa.bit_length() - a.mantissa.bit_length()
  dividend = lifted(a, lift)
  (mantissa, remainder) = dividend.div_rem(b.mantissa)
  proof if vectors_are_exact() {
    quotient_of_lifted(a, b, lift, dividend.value(), mantissa.value(), remainder.value())
  }

  proof if vectors_are_exact() {
    quotient_is_long(dividend.value(), b.mantissa.value(), mantissa.value(), precision)
  }

  Unrounded {
    is_negative: a.is_negative != b.is_negative,
    mantissa,
    exponent: a.exponent - lift - b.exponent,
    has_tail: lift < 0 or not remainder.is_zero(),
  }
}

// Returns the square root of x to more bits than the precision.
pub fn Unrounded.root(x: Float, precision: Precision) -> Unrounded {
  spec square = x.value() * unity()
  claim fails == (x.value() < 0), if fails { fails :outside_domain }
  claim if succeeds and vectors_are_exact() {
    result.stands_for(doubled_root(square), 2) and result.is_long_enough(precision)
  }

  claim if succeeds and vectors_are_exact() {
    not result.is_negative
      and result.least() * result.least() <= square <= result.most() * result.most()
  }

  if x.is_negative { fail MathError.outside_domain }
  if x.is_zero() { return Unrounded.from_float(x) }

  exponent = x.scale().ceil_div(2) - precision - 1
  lift = x.exponent - 2 * exponent
  radicand = lifted(x, lift)
  (mantissa, is_exact) = radicand.sqrt()
  proof if vectors_are_exact() {
    root_of_lifted(x, exponent, radicand.value(), mantissa.value())
    root_is_long(radicand.value(), mantissa.value(), precision)
  }

  Unrounded { is_negative: false, mantissa, exponent, has_tail: lift < 0 or not is_exact }
}

// Returns x's mantissa times 2^lift, rounded down. It's odd, so any negative lift loses something.
fn lifted(x: Float, lift: Int) -> Natural {
  require not x.is_zero()
  claim is_lifted(x.mantissa.value(), lift, result.value())
  claim length_of(result.value()) == max(length_of(x.mantissa.value()) + lift, 0)

  moved = if lift < 0 { x.mantissa.shift_right(-lift) } else { x.mantissa.shift_left(lift) }
  proof lifts_odd_number(x.mantissa.value(), lift, moved.value())
  moved
}

// Whether rounding to this precision would change nothing.
pub fn Unrounded.fits(self, precision: Precision) -> Bool {
  claim result == (not @has_tail and @mantissa.value() % pow2(@cut_for(precision)) == 0)

  not @has_tail and not @has_bits_below(@mantissa.bit_length() - precision)
}

pub fn Unrounded.round(take self, precision: Precision, rounding: Round) -> Float {
  require not @has_tail or @mantissa.bit_length() > precision
  claim if succeeds { result.value() == (old self).rounded(precision, rounding) }
  claim if fails { fails :exponent_out_of_range and (old self).is_at_limit() }

  cut = @mantissa.bit_length() - precision
  proof @rounding_keeps_length(precision, rounding)
  if cut <= 0 { return Float.from_parts(@is_negative, @mantissa, @exponent) }
  (is_negative, exponent) = (@is_negative, @exponent + cut)
  Float.from_parts(is_negative, @round_off(cut, rounding), exponent)
}

// Rounds to a whole number, and returns its magnitude.
pub fn Unrounded.round_to_whole(take self, rounding: Round) -> Natural {
  require not @has_tail or @exponent < 0
  claim result.value() == (old self).rounded_to_whole(rounding)

  if @exponent < 0 { @round_off(-@exponent, rounding) } else { @mantissa.shift_left(@exponent) }
}

// Returns the magnitude that's left when the mantissa's lowest bits are rounded away.
fn Unrounded.round_off(take self, cut: Int, rounding: Round) -> Natural {
  require cut >= 1
  claim result.value() == (old self).rounded_off(cut, rounding)

  proof bits_that_are_cut(@mantissa.value(), cut)
  half_bit = @mantissa.has_bit(cut - 1)
  has_more = @has_tail or @has_bits_below(cut - 1)
  goes_up = rounds_away(rounding, @is_negative, @mantissa.has_bit(cut), half_bit, has_more)
  kept = @mantissa.into_shifted_right(cut)
  if goes_up { kept.increment() } else { kept }
}

fn Unrounded.has_bits_below(self, position: Int) -> Bool {
  claim result == (@mantissa.value() % pow2(position) != 0)

  lowest = @mantissa.lowest_bit() else return false
  proof divides_by_zeros(@mantissa.value(), lowest, position)
  lowest < position
}
