// Ziv's strategy: a calculation is repeated at greater width until both ends of its bound round
// alike. Rounding never reverses order, so the true value between them rounds that way too.

import ./ball { Ball, Interval }
import ./errors { MathError }
import ./float { Float, Precision }
import ./monotonic { Ratio, as_ratio, bits_between }
import ./numerals
import ./products { vectors_are_exact }
import ./radius { size_of }
import ./rounding { rounds_one_way, rounds_to, stays_close }
import ./scientific { Scientific }
import ./units { rescale, unity }

// By default the first try has this many spare bits, so a second is rare unless terms cancel.
const guard_bits = 64

// The width limit was reached, and the ends of the bound still round differently. The true value is
// in the bound, which was worked out at this width.
pub data Unsettled { bound: Ball, width: Precision }

Unsettled is Shown {
  fn text(self) -> Text {
    "rounding is still unsettled at the width limit of {@width} bits"
  }
}

// Returns the value that `enclose` bounds, correctly rounded to a number of bits. `enclose` is
// given a width, and returns a ball that holds the true value.
pub fn to_bits<E>(
  precision: Precision,
  rounding: Round,
  width_limit: Precision?,
  spare_bits: Size = guard_bits,
  enclose: fn(Precision) -> Ball fails E | MathError,
) -> Float {
  claim if succeeds {
    last bound_at returned bound and has_bits(bound, precision, rounding, result)
  }

  settle(precision, width_limit, spare_bits, enclose, bound => bits_of(bound, precision, rounding))
}

// Whether both of the bound's own ends round to this answer.
spec fn has_bits(bound: Ball, precision: Int, rounding: Round, answer: Float) -> Bool {
  (center, error) = (bound.center.value(), size_of(bound.radius))
  bound.radius is not :infinite
    and rounds_to(center - error, 1, precision, rounding, answer.value())
    and rounds_to(center + error, 1, precision, rounding, answer.value())
}

// Wherever the true value is in such a bound, the answer is that value correctly rounded.
pub proof fn bits_are_right(
  bound: Ball,
  over: Int,
  under: Int,
  precision: Int,
  rounding: Round,
  answer: Float,
) {
  require under > 0,
    precision >= 1,
    bound.holds(over, under),
    has_bits(bound, precision, rounding, answer)
  claim rounds_to(over, under, precision, rounding, answer.value())

  spec (center, error) = (bound.center.value(), size_of(bound.radius))
  bits_between(
    as_ratio(center - error),
    Ratio { over, under },
    as_ratio(center + error),
    precision,
    rounding,
    answer.value(),
  )
}

fn bits_of(bound: Ball, precision: Precision, rounding: Round) -> Float? fails MathError {
  claim if succeeds and result is some(answer) { has_bits(bound, precision, rounding, answer) }
  claim if succeeds and result is none and bound.error() is not none {
    every other: Float { not has_bits(bound, precision, rounding, other) }
  }

  error = try bound.error()
  low = bound.center.sub(error, precision, rounding)
  high = bound.center.add(error, precision, rounding)
  prove every other: Float {
    if has_bits(bound, precision, rounding, other) { low.value() == high.value() }
  } by {
    spec center = bound.center.value()
    rounds_one_way(center - error.value(), precision, rounding, low.value(), other.value())
    rounds_one_way(center + error.value(), precision, rounding, high.value(), other.value())
  }

  if low.compare(high) == 0 { low } else { none }
}

// The same, for a number of significant decimal digits.
pub fn to_digits<E>(
  digits: Precision,
  rounding: Round,
  width_limit: Precision?,
  spare_bits: Size = guard_bits,
  enclose: fn(Precision) -> Ball fails E | MathError,
) -> Scientific {
  claim if succeeds and vectors_are_exact() {
    last bound_at returned bound and has_digits(bound, rounding, result)
  }

  claim if succeeds { last bound_at returned bound and bound.error() is not none }

  settle(scientific.bits_for(digits), width_limit, spare_bits, enclose, bound => {
    digits_of(bound, digits, rounding)
  })
}

spec fn has_digits(bound: Ball, rounding: Round, answer: Scientific) -> Bool {
  (center, error) = (bound.center.value(), size_of(bound.radius))
  bound.radius is not :infinite
    and answer.is_rounding_of(as_ratio(center - error), rounding)
    and answer.is_rounding_of(as_ratio(center + error), rounding)
}

pub proof fn digits_are_right(
  bound: Ball,
  over: Int,
  under: Int,
  rounding: Round,
  answer: Scientific,
) {
  require under > 0, bound.holds(over, under), has_digits(bound, rounding, answer)
  claim answer.is_rounding_of(Ratio { over, under }, rounding)

  spec (center, error) = (bound.center.value(), size_of(bound.radius))
  answer.rounds_between(
    as_ratio(center - error),
    Ratio { over, under },
    as_ratio(center + error),
    rounding,
  )
}

fn digits_of(bound: Ball, digits: Precision, rounding: Round) -> Scientific? fails MathError {
  claim if succeeds and vectors_are_exact() and result is some(answer) {
    has_digits(bound, rounding, answer)
  }

  claim if succeeds and result is not none { bound.error() is not none }

  ends = try decimal_ends(bound, digits)
  answer = unscaled_digits(ends.low, ends.tens, digits, rounding)
  if answer != unscaled_digits(ends.high, ends.tens, digits, rounding) { return none }
  proof if vectors_are_exact() {
    spec (center, error) = (bound.center.value(), size_of(bound.radius))
    spec low = Ratio { over: ends.low.value(), under: 10.power(ends.tens) }
    spec high = Ratio { over: ends.high.value(), under: 10.power(ends.tens) }
    answer.rounds_between(low, as_ratio(center - error), high, rounding)
    answer.rounds_between(low, as_ratio(center + error), high, rounding)
  }

  answer
}

// Rounds end / 10^tens.
fn unscaled_digits(end: Float, tens: Int, digits: Precision, rounding: Round) -> Scientific
    fails MathError {
  claim if succeeds and vectors_are_exact() and tens >= 0 {
    result.is_rounding_of(Ratio { over: end.value(), under: 10.power(tens) }, rounding)
  }

  scaled = end.to_decimal(digits, rounding)
  spec before = scaled
  unscaled = scaled.shift(-tens)
  proof if vectors_are_exact() and tens >= 0 {
    before.rounds_shifted(end.value(), tens, unscaled, rounding)
  }

  unscaled
}

// A bound's ends, multiplied by 10^tens and then rounded outward.
data Ends { low: Float, high: Float, tens: Int }

// Rounding an end outward could move it onto a boundary, and so hide that the bound has settled.
// With this many bits, it's exact unless the error is too far below the center to write out.
fn end_precision(center: Float, digits: Precision) -> Precision {
  center.mantissa.bit_length() + default_width_limit(scientific.bits_for(digits))
}

fn unscaled_ends(bound: Ball, digits: Precision) -> Ends? fails MathError {
  claim if succeeds and result is some(ends) {
    ends.tens == 0 and bound.is_between(ends.low.value(), ends.high.value(), 1)
  }

  Interval { low, high } = try bound.ends(end_precision(bound.center, digits))
  Ends { low, high, tens: 0 }
}

// Moves the digits that are wanted to before the point, so that the two ends share one long
// product. Where that wouldn't be exact, or would be far longer than the digits, each end is left
// to itself.
fn decimal_ends(bound: Ball, digits: Precision) -> Ends? fails MathError {
  claim if succeeds and result is some(ends) and vectors_are_exact() {
    ends.tens >= 0 and bound.is_between(ends.low.value(), ends.high.value(), 10.power(ends.tens))
  }

  error = try bound.error()
  if bound.center.is_zero() or error.scale() > 64 { return unscaled_ends(bound, digits) }
  tens = digits - scientific.decimal_scale_at_most(bound.center)
  if tens <= 0 or tens > 2 * digits + 64 { return unscaled_ends(bound, digits) }

  factor = Float.from_parts(false, numerals.power_of_five(tens), tens)
  (center, spread) = (bound.center.exact_mul(factor), error.exact_mul(factor))
  proof if vectors_are_exact() {
    numerals.tens_are_fives_and_twos(tens)
    rescale(5.power(tens), 0, tens)
    prove factor.value() == 10.power(tens) * unity()
    scaling_keeps_order(center.value(), bound.center.value() * 10.power(tens), unity())
    scaling_keeps_order(spread.value(), error.value() * 10.power(tens), unity())
  }

  precision = end_precision(center, digits)
  (low, high) = (center.sub(spread, precision, :floor), center.add(spread, precision, :ceiling))
  proof {
    stays_close(center.value() - spread.value(), 1, precision, :floor, low.value())
    stays_close(center.value() + spread.value(), 1, precision, :ceiling, high.value())
  }

  Ends { low, high, tens }
}

fn settle<T: Owned + Equal + Copy, E>(
  precision: Precision,
  width_limit: Precision?,
  spare_bits: Size,
  enclose: fn(Precision) -> Ball fails E | MathError,
  answer_of: fn(Ball) -> T? fails MathError,
) -> T {
  // The answer, or the bound in a failure, is from the last try and no other.
  claim if succeeds {
    last bound_at returned bound and answer_of(bound) returns some(answer) and answer == result
  }

  claim if fails Unsettled { bound: given, width: reached } {
    last bound_at(width, _) returned bound
      and bound == given
      and width == reached
      and answer_of(bound) returns none
  }

  claim before bound_at(width, _) { width <= (width_limit else default_width_limit(precision)) }
  claim if fails Unsettled { width: reached, .. } {
    reached == (width_limit else default_width_limit(precision))
  }

  limit = width_limit else default_width_limit(precision)
  var width: Precision = min(precision + spare_bits, limit)
  loop {
    decreases limit - width

    bound = bound_at(width, enclose)
    if answer_of(bound) is some(answer) { return answer }
    if width == limit { fail Unsettled { bound, width } }

    // Doubling keeps the work of all the earlier tries below that of the last.
    width = min(2 * width, limit)
  }
}

// Claims can't name the calls of a parameter, so every call of `enclose` goes through this.
fn bound_at<E>(width: Precision, enclose: fn(Precision) -> Ball fails E | MathError) -> Ball {
  enclose(width)
}

// Only a value that's exactly on a rounding boundary, or a vast cancellation, gets this far.
fn default_width_limit(precision: Precision) -> Precision { 4 * precision + 16_384 }
