// Rounding never reverses order. So if two numbers round alike, so does every number between them,
// which is why an answer can be taken from the ends of its bound. None of this is compiled.

import ./bits { length_of }
import ./rounding { is_rounding, rounds_to, spacing_at }

pub spec data Ratio { over: Int, under: Int } where under > 0

pub spec fn as_ratio(n: Int) -> Ratio { Ratio { over: n, under: 1 } }

// Whether x is from a to b, whichever of those is the smaller.
pub spec fn is_between(a: Ratio, x: Ratio, b: Ratio) -> Bool {
  (from_a, to_b) = (x.over * a.under - a.over * x.under, b.over * x.under - x.over * b.under)
  (from_a >= 0 and to_b >= 0) or (from_a <= 0 and to_b <= 0)
}

pub proof fn whole_between(a: Ratio, x: Ratio, b: Ratio, rounding: Round, rounded: Int) {
  require is_between(a, x, b)
  require is_rounding(rounded, a.over, a.under, rounding),
    is_rounding(rounded, b.over, b.under, rounding)
  claim is_rounding(rounded, x.over, x.under, rounding)

  in_common(a, x, b)
  same_whole(rounded, a.over, a.under, x.under * b.under, rounding)
  same_whole(rounded, b.over, b.under, a.under * x.under, rounding)
  same_whole(rounded, x.over, x.under, a.under * b.under, rounding)
}

pub proof fn bits_between(
  a: Ratio,
  x: Ratio,
  b: Ratio,
  precision: Int,
  rounding: Round,
  rounded: Int,
) {
  require is_between(a, x, b), precision >= 1
  require rounds_to(a.over, a.under, precision, rounding, rounded),
    rounds_to(b.over, b.under, precision, rounding, rounded)
  claim rounds_to(x.over, x.under, precision, rounding, rounded)

  spec under = a.under * x.under * b.under
  spec (first, middle, last) =
    (a.over * (x.under * b.under), x.over * (a.under * b.under), b.over * (a.under * x.under))
  same_bits(a.over, a.under, x.under * b.under, under, precision, rounding, rounded)
  same_bits(b.over, b.under, a.under * x.under, under, precision, rounding, rounded)
  same_bits(x.over, x.under, a.under * b.under, under, precision, rounding, rounded)
  if is_from(first, middle, rounded * under) {
    nearer(first, middle, under, precision, rounding, rounded)
  } else {
    nearer(last, middle, under, precision, rounding, rounded)
  }
}

spec fn is_from(a: Int, x: Int, b: Int) -> Bool { a <= x <= b or b <= x <= a }

proof fn in_common(a: Ratio, x: Ratio, b: Ratio) {
  require is_between(a, x, b)
  claim is_from(
    a.over * (x.under * b.under),
    x.over * (a.under * b.under),
    b.over * (a.under * x.under),
  )
}

// How a fraction rounds doesn't depend on how it's written.
pub proof fn same_whole(rounded: Int, over: Int, under: Int, factor: Int, rounding: Round) {
  require under > 0, factor > 0
  claim is_rounding(rounded, over * factor, under * factor, rounding)
    == is_rounding(rounded, over, under, rounding)
}

proof fn same_bits(
  over: Int,
  under: Int,
  factor: Int,
  larger: Int,
  precision: Int,
  rounding: Round,
  rounded: Int,
) {
  require under > 0, factor > 0, larger == under * factor
  claim rounds_to(over * factor, larger, precision, rounding, rounded)
    == rounds_to(over, under, precision, rounding, rounded)

  division_is_unique(over.abs() * factor, larger, over.abs() / under, over.abs() % under * factor)
  spec spacing = spacing_at(over, under, precision)
  same_whole(rounded / spacing, over, under * spacing, factor, rounding)
}

// Whether the numbers that are this many bits long, or shorter if it's the precision, include size
// / under.
spec fn has_top(size: Int, under: Int, top: Int, precision: Int) -> Bool {
  top >= precision
    and size < pow2(top) * under
    and (top == precision or pow2(top - 1) * under <= size)
}

proof fn spacing_by_top(over: Int, under: Int, top: Int, precision: Int) {
  require under > 0, precision >= 1
  claim has_top(over.abs(), under, top, precision)
    == (top == max(length_of(over.abs() / under), precision))

  spec whole = over.abs() / under
  if length_of(whole) <= top {
    pow2_grows(length_of(whole), top)
  } else {
    pow2_grows(top, length_of(whole) - 1)
  }
}

// A number that's between another and its rounding has that rounding too. It has the same highest
// bit as the other, unless it's the power of two that the other was rounded up to.
proof fn nearer(a: Int, x: Int, under: Int, precision: Int, rounding: Round, rounded: Int) {
  require under > 0,
    precision >= 1,
    rounds_to(a, under, precision, rounding, rounded),
    is_from(a, x, rounded * under)
  claim rounds_to(x, under, precision, rounding, rounded)

  spec top = max(length_of(a.abs() / under), precision)
  spec spacing = spacing_at(a, under, precision)
  spec (count, unit, half) = (rounded / spacing, under * spacing, pow2(precision - 1))
  prove rounded == count * spacing and is_rounding(count, a, unit, rounding)

  prove spacing == pow2(top - precision) and rounded * under == count * unit and unit > 0
  pow2_of_sum(precision - 1, top - precision)
  prove pow2(top - 1) * under == half * unit and pow2(top) * under == 2 * half * unit
  spacing_by_top(a, under, top, precision)
  stays_in_binade(a, x, count, unit, half, rounding)
  if x.abs() < 2 * half * unit {
    spacing_by_top(x, under, top, precision)
    prove spacing_at(x, under, precision) == spacing
  } else {
    spacing_by_top(x, under, top + 1, precision)
    prove spacing_at(x, under, precision) == 2 * spacing
  }
}

proof fn stays_in_binade(a: Int, x: Int, count: Int, unit: Int, half: Int, rounding: Round) {
  require unit > 0,
    half > 0,
    is_rounding(count, a, unit, rounding),
    is_from(a, x, count * unit),
    a.abs() < 2 * half * unit
  claim x.abs() < 2 * half * unit or (count.abs() == 2 * half and x == count * unit)
  claim if a.abs() >= half * unit { x.abs() >= half * unit }

  scaling_keeps_order(count, 2 * half, unit)
}
