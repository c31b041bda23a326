// Which way each rounding mode goes, and what it means for an answer to be rounded once.

import ./bits { length_of }

// Whether to add 1 to a magnitude that was cut down to a whole number. half_bit is the first bit
// that was cut off, and has_more says whether anything after it wasn't zero.
pub fn rounds_away(
  rounding: Round,
  is_negative: Bool,
  is_odd: Bool,
  half_bit: Bool,
  has_more: Bool,
) -> Bool {
  is_inexact = half_bit or has_more
  match rounding {
    :down => false
    :up => is_inexact
    :floor => is_inexact and is_negative
    :ceiling => is_inexact and not is_negative
    :half_up => half_bit
    :half_down => half_bit and has_more
    :half_even => half_bit and (has_more or is_odd)
  }
}

// Whether the whole number `rounded` is what this mode makes of the fraction exact / unit.
pub spec fn is_rounding(rounded: Int, exact: Int, unit: Int, rounding: Round) -> Bool {
  error = rounded * unit - exact
  outward = if exact < 0 { -error } else { error }
  is_nearest = -unit < 2 * error < unit
  is_tie = 2 * error == unit or 2 * error == -unit
  match rounding {
    :floor => -unit < error <= 0
    :ceiling => 0 <= error < unit
    :down => -unit < outward <= 0
    :up => 0 <= outward < unit
    :half_up => is_nearest or (is_tie and outward > 0)
    :half_down => is_nearest or (is_tie and outward < 0)
    :half_even => is_nearest or (is_tie and rounded % 2 == 0)
  }
}

// For a magnitude of kept + cut / unit, rounds_away picks the neighbor that the mode defines.
pub proof fn picks_the_right_neighbor(kept: Int, cut: Int, unit: Int, sign: Int, rounding: Round) {
  require kept >= 0, 0 <= cut < unit, sign == 1 or sign == -1

  spec half_bit = 2 * cut >= unit
  spec has_more = cut != 0 and 2 * cut != unit
  spec step = if rounds_away(rounding, sign < 0, kept % 2 == 1, half_bit, has_more) { 1 } else { 0 }

  claim is_rounding(sign * (kept + step), sign * (kept * unit + cut), unit, rounding)
}

// The gap between numbers of this precision that have the same highest bit as over / under.
pub spec fn spacing_at(over: Int, under: Int, precision: Int) -> Int {
  require under > 0

  pow2(length_of(over.abs() / under) - precision)
}

// Whether `rounded` is the fraction over / under, rounded once to a number of significant bits.
pub spec fn rounds_to(
  over: Int,
  under: Int,
  precision: Int,
  rounding: Round,
  rounded: Int,
) -> Bool {
  opaque

  require under > 0

  spacing = spacing_at(over, under, precision)
  rounded % spacing == 0 and is_rounding(rounded / spacing, over, under * spacing, rounding)
}

pub proof fn rounds_to_multiple(
  over: Int,
  under: Int,
  precision: Int,
  rounding: Round,
  count: Int,
) {
  require under > 0

  spec spacing = spacing_at(over, under, precision)

  require is_rounding(count, over, under * spacing, rounding)

  claim rounds_to(over, under, precision, rounding, count * spacing)
}

// What that definition rules out, whatever the mode: the answer is less than one spacing away, on
// the side that was asked for, and within half of one if it's the nearest.
pub proof fn stays_close(over: Int, under: Int, precision: Int, rounding: Round, rounded: Int) {
  require under > 0, rounds_to(over, under, precision, rounding, rounded)

  spec error = rounded * under - over
  spec spacing = spacing_at(over, under, precision)
  claim error.abs() < under * spacing, if over >= 0 { rounded >= 0 }
  claim if rounding is :floor { error <= 0 }, if rounding is :ceiling { error >= 0 }
  claim if rounding is :half_even | :half_up | :half_down { 2 * error.abs() <= under * spacing }
}

// No number has two roundings.
pub proof fn rounds_one_way(n: Int, precision: Int, rounding: Round, a: Int, b: Int) {
  claim if rounds_to(n, 1, precision, rounding, a) and rounds_to(n, 1, precision, rounding, b) {
    a == b
  }
}

// The square root of n, rounded down.
pub spec fn whole_root(n: Int) -> Int {
  decreases max(n, 0)
  claim result >= 0, if n >= 0 { result * result <= n < (result + 1) * (result + 1) }

  if n <= 0 { return 0 }
  root = whole_root(n - 1)
  if (root + 1) * (root + 1) <= n { root + 1 } else { root }
}

// Twice the square root of n, if that's whole. Otherwise the root is no fraction, and this is twice
// the midpoint of the whole numbers around it. Those round alike, if they have bits to spare.
pub spec fn doubled_root(n: Int) -> Int {
  2 * whole_root(n) + Int(whole_root(n) * whole_root(n) != n)
}
