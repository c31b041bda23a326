// Ziv's strategy: a calculation is repeated at greater width until both ends of its bound round
// alike. Rounding never reverses order, so the true value between them rounds that way too.

import ./ball { Ball, Interval }
import ./errors { MathError }
import ./float { Float, Precision }
import ./scientific { Scientific }

// The first try has this many spare bits, so a second is rare unless terms cancel.
const guard_bits = 64

// The width limit was reached, and the ends of the bound still round differently. The true value is
// in the bound, which was worked out at this width.
pub data Unsettled { bound: Ball, width: Precision }

Unsettled is Shown {
  fn text(self) -> Text {
    "rounding is still unsettled at the width limit of {@width} bits"
  }
}

// Returns the value that `enclose` bounds, correctly rounded to a number of bits. `enclose` is
// given a width, and returns a ball that holds the true value.
pub fn to_bits<E>(
  precision: Precision,
  rounding: Round,
  width_limit: Precision?,
  enclose: fn(Precision) -> Ball fails E | MathError,
) -> Float {
  settle(precision, width_limit, enclose, end => end.round(precision, rounding))
}

// The same, for a number of significant decimal digits.
pub fn to_digits<E>(
  digits: Precision,
  rounding: Round,
  width_limit: Precision?,
  enclose: fn(Precision) -> Ball fails E | MathError,
) -> Scientific {
  settle(scientific.bits_for(digits), width_limit, enclose, end => end.to_decimal(digits, rounding))
}

fn settle<T: Owned + Equal + Copy, E>(
  precision: Precision,
  width_limit: Precision?,
  enclose: fn(Precision) -> Ball fails E | MathError,
  round: fn(Float) -> T fails MathError,
) -> T {
  claim if succeeds { last agreed<T> returned some(answer) and answer == result }
  claim if fails Unsettled { width: reached, .. } and width_limit is some(given) {
    reached == given
  }

  limit = width_limit else default_width_limit(precision)
  var width: Precision = min(precision + guard_bits, limit)
  loop {
    // This is the proof that `enclose` is never given a width beyond the limit.
    invariant width <= limit
    decreases limit - width

    bound = enclose(width)
    if bound.ends(width + guard_bits) is some(ends) and agreed(ends, round) is some(answer) {
      return answer
    }

    if width == limit { fail Unsettled { bound, width } }

    // Doubling keeps the work of all the earlier tries below that of the last.
    width = min(2 * width, limit)
  }
}

// Only a value that's exactly on a rounding boundary, or a vast cancellation, gets this far.
fn default_width_limit(precision: Precision) -> Precision { 4 * precision + 16_384 }

fn agreed<T: Owned + Equal + Copy>(ends: Interval, round: fn(Float) -> T fails MathError) -> T? {
  claim if succeeds {
    (result is not none) == (round(ends.low) == round(ends.high))
  }

  claim if succeeds and result is some(answer) { answer == round(ends.low) }

  answer = round(ends.low)
  if answer == round(ends.high) { answer } else { none }
}
