// Why rounding an Unrounded is the same as rounding the exact answer.

part of unrounded

// How many of the mantissa's bits a precision has no room for.
pub spec fn Unrounded.cut_for(self, precision: Int) -> Int {
  max(length_of(@mantissa.value()) - precision, 0)
}

// A tail can only be rounded along with some of the mantissa.
pub spec fn Unrounded.is_long_enough(self, precision: Int) -> Bool {
  not @has_tail or length_of(@mantissa.value()) > precision
}

pub spec fn Unrounded.is_at_limit(self) -> Bool {
  @mantissa.value() != 0 and not -max_scale <= @exponent + length_of(@mantissa.value()) < max_scale
}

// What `round_off` and `round` return.
pub spec fn Unrounded.rounded_off(self, cut: Int, rounding: Round) -> Int {
  (kept, lost) = (@mantissa.value() / pow2(cut), @mantissa.value() % pow2(cut))
  has_more = @has_tail or (lost != 0 and 2 * lost != pow2(cut))
  kept + Int(rounds_away(rounding, @is_negative, kept % 2 == 1, 2 * lost >= pow2(cut), has_more))
}

pub spec fn Unrounded.rounded(self, precision: Int, rounding: Round) -> Int {
  cut = @cut_for(precision)
  signed(@is_negative, amount(@rounded_off(cut, rounding), @exponent + cut))
}

proof fn divides_by_zeros(n: Int, zeros: Int, count: Int) {
  require n >= 0, ends_in_zeros(n, zeros)
  claim (n % pow2(count) == 0) == (count <= zeros)

  if 0 <= count <= zeros { pow2_of_sum(count, zeros - count) }

  if count > zeros and n % pow2(count) == 0 {
    pow2_of_sum(zeros, count - zeros)
    prove pow2(count - zeros) == 2 * pow2(count - zeros - 1)
  }
}

// The first bit that's cut says whether half is lost, and the others whether it's more.
proof fn bits_that_are_cut(n: Int, cut: Int) {
  require n >= 0, cut >= 1

  spec lost = n % pow2(cut)
  spec half = pow2(cut - 1)
  claim (n / half % 2 == 1) == (2 * lost >= pow2(cut))
  claim (n % half != 0) == (lost != 0 and 2 * lost != pow2(cut))
}

// Rounding leaves the highest bit where it was, unless it carries into the next.
pub proof fn Unrounded.rounding_keeps_length(self, precision: Int, rounding: Round) {
  require precision >= 1, @is_long_enough(precision)

  spec cut = @cut_for(precision)
  spec length = length_of(@mantissa.value())
  spec kept = @rounded_off(cut, rounding)
  claim length <= length_of(kept) + cut <= length + 1, kept >= 0
  claim if cut == 0 { kept == @mantissa.value() }

  spec whole = @mantissa.value() / pow2(cut)
  if cut > 0 {
    length_of_shifted(whole, cut, @mantissa.value())
    one_longer_at_most(whole)
  }
}

proof fn one_longer_at_most(n: Int) {
  require n > 0
  claim length_of(n) <= length_of(n + 1) <= length_of(n) + 1
}

// The fraction has its highest bit where the mantissa does.
proof fn Unrounded.has_length_of(self, over: Int, under: Int) {
  require @stands_for(over, under), @mantissa.value() > 0
  claim length_of(over.abs() / under) == length_of(@mantissa.value()) + @exponent - lowest_exponent
  claim over != 0, over.abs() == signed(@is_negative, over)

  spec (m, unit) = (@mantissa.value(), pow2(@exponent - lowest_exponent))
  length_of_shifted(m, @exponent - lowest_exponent, over.abs() / under)
}

// A tail is less than the mantissa's last bit, so it can't carry what's lost past a half.
proof fn Unrounded.picks_neighbor(self, size: Int, unit: Int, cut: Int, rounding: Round) {
  spec m = @mantissa.value()

  require unit > 0, cut >= Int(@has_tail)
  require if @has_tail { m * unit < size < (m + 1) * unit } else { size == m * unit }

  claim is_rounding(
    signed(@is_negative, @rounded_off(cut, rounding)),
    signed(@is_negative, size),
    unit * pow2(cut),
    rounding,
  )

  spec (kept, lost, whole) = (m / pow2(cut), m % pow2(cut), unit * pow2(cut))
  scaling_keeps_order(0, lost, unit)
  if cut > 0 { scaling_keeps_order(lost, pow2(cut - 1), unit) }
}

// Rounding this gives what rounding any fraction that it stands for would.
pub proof fn Unrounded.rounds_as(self, over: Int, under: Int, precision: Int, rounding: Round) {
  require @stands_for(over, under), precision >= 1
  claim if @is_long_enough(precision) {
    rounds_to(over, under, precision, rounding, @rounded(precision, rounding))
  }

  claim if @is_at_limit() { is_extreme(over, under) }

  spec (m, cut, zeros) = (@mantissa.value(), @cut_for(precision), @exponent - lowest_exponent)
  if m > 0 { @has_length_of(over, under) }
  if @is_long_enough(precision) and cut == 0 {
    spec bits = if m == 0 { 0 } else { max(length_of(m) + zeros - precision, 0) }
    prove spacing_at(over, under, precision) == pow2(bits)
    pow2_of_sum(bits, zeros - bits)
    spec count = signed(@is_negative, m * pow2(zeros - bits))
    rounds_to_multiple(over, under, precision, rounding, count)
  }

  if cut > 0 {
    pow2_of_sum(zeros, cut)
    @picks_neighbor(signed(@is_negative, over), pow2(zeros) * under, cut, rounding)
    spec count = signed(@is_negative, @rounded_off(cut, rounding))
    rounds_to_multiple(over, under, precision, rounding, count)
  }
}

// A term that's below the other's last unit moves it by less than one of those.
proof fn only_a_tail(large: Float, small: Float, units: Int, exponent: Int, precision: Int) {
  require large.value() != 0, exponent >= lowest_exponent, precision >= 1
  require small.exponent + length_of(small.mantissa.value()) <= exponent
  require exponent <= large.exponent + length_of(large.mantissa.value()) - precision - 2
  require amount(units, exponent) == large.magnitude()
  claim small.magnitude() < amount(1, exponent)
  claim units > 1, length_of(units) > precision, length_of(units - 1) > precision

  if small.value() != 0 { length_of_amount(small.mantissa.value(), small.exponent) }
  pow2_grows(length_of(small.magnitude()), exponent - lowest_exponent)
  length_of_amount(large.mantissa.value(), large.exponent)
  length_of_amount(units, exponent)
  one_longer_at_most(units - 1)
}

// Whether `moved` is n × 2^lift, or for a negative lift, the whole number that's just below that.
spec fn is_lifted(n: Int, lift: Int, moved: Int) -> Bool {
  if lift >= 0 {
    moved == n * pow2(lift)
  } else {
    moved * pow2(-lift) < n < (moved + 1) * pow2(-lift)
  }
}

proof fn lifts_odd_number(n: Int, lift: Int, moved: Int) {
  require n > 0, n % 2 == 1, moved >= 0
  require if lift < 0 { shifts_to(n, -lift, moved) } else { moved == n * pow2(lift) }
  claim is_lifted(n, lift, moved), length_of(moved) == max(length_of(n) + lift, 0)

  if lift >= 0 {
    length_of_shifted(n, lift, moved)
  } else {
    if moved > 0 { length_of_shifted(moved, -lift, n) }
    if length_of(n) > -lift { pow2_grows(-lift, length_of(n) - 1) }
  }
}

// The lifted mantissa, at an exponent that's lower by as much, is the number or just below it.
proof fn lifted_amount(n: Int, exponent: Int, lift: Int, moved: Int) {
  require is_lifted(n, lift, moved), exponent >= lowest_exponent, exponent - lift >= lowest_exponent
  claim if lift >= 0 {
    amount(n, exponent) == amount(moved, exponent - lift)
  } else {
    amount(moved, exponent - lift) < amount(n, exponent) < amount(moved + 1, exponent - lift)
  }

  if lift >= 0 {
    rescale(n, exponent - lift, lift)
  } else {
    rescale(moved, exponent, -lift)
    rescale(moved + 1, exponent, -lift)
  }
}

// The same, for comparing with a product of two numbers.
proof fn lifted_against(x: Float, lift: Int, moved: Int, n: Int) {
  require is_lifted(x.mantissa.value(), lift, moved), x.exponent - lift >= lowest_exponent

  spec product = amount(n, x.exponent - lift) * unity()
  spec number = x.magnitude() * unity()
  claim if n > moved {
    number < product
  } else if n == moved and lift >= 0 {
    number == product
  } else {
    number > product
  }

  lifted_amount(x.mantissa.value(), x.exponent, lift, moved)
}

proof fn quotient_of_lifted(
  a: Float,
  b: Float,
  lift: Int,
  dividend: Int,
  quotient: Int,
  remainder: Int,
) {
  spec exponent = a.exponent - lift - b.exponent
  spec divisor = b.mantissa.value()

  require is_lifted(a.mantissa.value(), lift, dividend), lift.abs() <= max_scale
  require dividend == quotient * divisor + remainder, 0 <= remainder < divisor

  spec over = a.magnitude() * unity()
  claim if lift < 0 or remainder != 0 {
    amount(quotient, exponent) * b.magnitude()
      < over
      < amount(quotient + 1, exponent) * b.magnitude()
  } else {
    over == amount(quotient, exponent) * b.magnitude()
  }

  multiplied(quotient, exponent, divisor, b.exponent)
  multiplied(quotient + 1, exponent, divisor, b.exponent)
  lifted_against(a, lift, dividend, quotient * divisor)
  lifted_against(a, lift, dividend, (quotient + 1) * divisor)
}

proof fn quotient_is_long(dividend: Int, divisor: Int, quotient: Int, precision: Int) {
  require precision >= 0, divisor > 0, quotient >= 0, dividend < (quotient + 1) * divisor
  require length_of(dividend) == precision + 1 + length_of(divisor)
  claim length_of(quotient) > precision

  pow2_of_sum(precision, length_of(divisor))
  if length_of(quotient) <= precision { pow2_grows(length_of(quotient), precision) }
}

proof fn root_of_lifted(x: Float, exponent: Int, radicand: Int, root: Int) {
  spec lift = x.exponent - 2 * exponent

  require is_lifted(x.mantissa.value(), lift, radicand), exponent >= -max_scale
  require root >= 0, root * root <= radicand < (root + 1) * (root + 1)

  spec square = x.magnitude() * unity()
  spec low = amount(root, exponent)
  spec high = amount(root + 1, exponent)
  claim if lift < 0 or root * root != radicand {
    low * low < square < high * high and 2 * low < doubled_root(square) < 2 * high
  } else {
    low * low == square and doubled_root(square) == 2 * low
  }

  multiplied(root, exponent, root, exponent)
  multiplied(root + 1, exponent, root + 1, exponent)
  lifted_against(x, lift, radicand, root * root)
  lifted_against(x, lift, radicand, (root + 1) * (root + 1))
  against_root(square, low)
}

// The stand-in for a root is on the same side of every whole number as the root is.
proof fn against_root(square: Int, n: Int) {
  require square >= 0, n >= 0
  claim (2 * n < doubled_root(square)) == (n * n < square)
  claim (2 * n > doubled_root(square)) == (n * n > square)
}

proof fn root_is_long(radicand: Int, root: Int, precision: Int) {
  require precision >= 0,
    root >= 0,
    radicand < (root + 1) * (root + 1),
    length_of(radicand) > 2 * precision
  claim length_of(root) > precision

  pow2_of_sum(precision, precision)
  pow2_grows(2 * precision, length_of(radicand) - 1)
  if length_of(root) <= precision { pow2_grows(length_of(root), precision) }
}

// The nearest Float is within half of its own last bit of the answer, whatever the tail is.
pub proof fn Unrounded.nearest_is_close(self, precision: Int) {
  require precision >= 1, @exponent >= lowest_exponent

  spec cut = @cut_for(precision)
  spec size = signed(@is_negative, @rounded(precision, :half_even))
  spec half = pow2(length_of(size) - precision - 1)
  claim if not @has_tail and @mantissa.value() % pow2(cut) == 0 { size == @least() }
  claim if cut > 0 {
    size > 0 and (size - @least()).abs() <= half and (size - @most()).abs() <= half
  }

  spec (m, kept, unit) = (@mantissa.value(), @rounded_off(cut, :half_even), amount(1, @exponent))
  rescale(kept, @exponent, cut)
  if cut > 0 {
    spec error = kept * pow2(cut) - m
    prove -pow2(cut - 1) + Int(@has_tail) <= error <= pow2(cut - 1)
    mul_monotonic(-pow2(cut - 1) + Int(@has_tail), error, unit)
    @rounding_keeps_length(precision, :half_even)
    length_of_amount(kept, @exponent + cut)
    pow2_of_sum(cut - 1, @exponent - lowest_exponent)
  }
}

// What `round_to_whole` returns.
pub spec fn Unrounded.rounded_to_whole(self, rounding: Round) -> Int {
  if @exponent < 0 {
    @rounded_off(-@exponent, rounding)
  } else {
    @mantissa.value() * pow2(@exponent)
  }
}

pub proof fn Unrounded.rounds_to_whole_as(self, over: Int, under: Int, rounding: Round) {
  require @stands_for(over, under)
  claim if not @has_tail or @exponent < 0 {
    is_rounding(signed(@is_negative, @rounded_to_whole(rounding)), over, under * unity(), rounding)
  }

  if @exponent < 0 {
    rescale(1, @exponent, -@exponent)
    @picks_neighbor(signed(@is_negative, over), amount(1, @exponent) * under, -@exponent, rounding)
  } else if not @has_tail {
    rescale(@mantissa.value(), 0, @exponent)
  }
}

pub proof fn Unrounded.shifts_as(self, over: Int, under: Int, power: Int, shifted: Unrounded) {
  require @stands_for(over, under),
    shifted.exponent == @exponent + power,
    shifted.exponent >= lowest_exponent
  require shifted.is_negative == @is_negative,
    shifted.mantissa == @mantissa,
    shifted.has_tail == @has_tail
  claim if power >= 0 {
    shifted.stands_for(over * pow2(power), under)
  } else {
    shifted.stands_for(over, under * pow2(-power))
  }

  rescale(@mantissa.value(), min(@exponent, shifted.exponent), power.abs())
  rescale(@mantissa.value() + Int(@has_tail), min(@exponent, shifted.exponent), power.abs())
  scaling_keeps_order(@least() * under, signed(@is_negative, over), pow2(power))
  scaling_keeps_order(signed(@is_negative, over), @most() * under, pow2(power))
}
