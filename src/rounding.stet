// Which way each rounding mode goes.

// Whether to add 1 to a magnitude that was cut down to a whole number. half_bit is the first bit
// that was cut off, and has_more says whether anything after it wasn't zero.
pub fn rounds_away(
  rounding: Round,
  is_negative: Bool,
  is_odd: Bool,
  half_bit: Bool,
  has_more: Bool,
) -> Bool {
  is_inexact = half_bit or has_more
  match rounding {
    :down => false
    :up => is_inexact
    :floor => is_inexact and is_negative
    :ceiling => is_inexact and not is_negative
    :half_up => half_bit
    :half_down => half_bit and has_more
    :half_even => half_bit and (has_more or is_odd)
  }
}

// Whether the whole number `rounded` is what this mode makes of the fraction exact / unit.
spec fn is_rounding(rounded: Int, exact: Int, unit: Int, rounding: Round) -> Bool {
  error = rounded * unit - exact
  outward = if exact < 0 { -error } else { error }
  is_nearest = -unit < 2 * error < unit
  is_tie = 2 * error == unit or 2 * error == -unit
  match rounding {
    :floor => -unit < error <= 0
    :ceiling => 0 <= error < unit
    :down => -unit < outward <= 0
    :up => 0 <= outward < unit
    :half_up => is_nearest or (is_tie and outward > 0)
    :half_down => is_nearest or (is_tie and outward < 0)
    :half_even => is_nearest or (is_tie and rounded % 2 == 0)
  }
}

// For a magnitude of kept + cut / unit, rounds_away picks the neighbor that the mode defines.
pub proof fn picks_the_right_neighbor(kept: Int, cut: Int, unit: Int, sign: Int, rounding: Round) {
  require kept >= 0, 0 <= cut < unit, sign == 1 or sign == -1

  spec half_bit = 2 * cut >= unit
  spec has_more = cut != 0 and 2 * cut != unit
  spec step = if rounds_away(rounding, sign < 0, kept % 2 == 1, half_bit, has_more) { 1 } else { 0 }

  claim is_rounding(sign * (kept + step), sign * (kept * unit + cut), unit, rounding)
}
