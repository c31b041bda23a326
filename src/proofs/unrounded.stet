// Why rounding an Unrounded is the same as rounding the exact answer.

part of unrounded

// How many of the mantissa's bits a precision has no room for.
pub spec fn Unrounded.cut_for(self, precision: Int) -> Int {
  max(length_of(@mantissa.value()) - precision, 0)
}

// A tail can only be rounded along with some of the mantissa.
pub spec fn Unrounded.is_long_enough(self, precision: Int) -> Bool {
  not @has_tail or length_of(@mantissa.value()) > precision
}

pub spec fn Unrounded.is_at_limit(self) -> Bool {
  @mantissa.value() != 0 and not -max_scale <= @exponent + length_of(@mantissa.value()) < max_scale
}

// What `round_off` and `round` return.
pub spec fn Unrounded.rounded_off(self, cut: Int, rounding: Round) -> Int {
  (kept, lost) = (@mantissa.value() / pow2(cut), @mantissa.value() % pow2(cut))
  has_more = @has_tail or (lost != 0 and 2 * lost != pow2(cut))
  kept + Int(rounds_away(rounding, @is_negative, kept % 2 == 1, 2 * lost >= pow2(cut), has_more))
}

pub spec fn Unrounded.rounded(self, precision: Int, rounding: Round) -> Int {
  cut = @cut_for(precision)
  signed(@is_negative, amount(@rounded_off(cut, rounding), @exponent + cut))
}

proof fn divides_by_zeros(n: Int, zeros: Int, count: Int) {
  require n >= 0, ends_in_zeros(n, zeros)
  claim (n % pow2(count) == 0) == (count <= zeros)

  spec odd = n / pow2(zeros)
  if 0 <= count <= zeros {
    pow2_of_sum(count, zeros - count)
    division_is_unique(n, pow2(count), odd * pow2(zeros - count), 0)
  }

  if count > zeros and n % pow2(count) == 0 {
    spec half = n / pow2(count) * pow2(count - zeros - 1)
    pow2_of_sum(zeros, count - zeros)
    prove pow2(count - zeros) == 2 * pow2(count - zeros - 1)
    division_is_unique(n, pow2(zeros), 2 * half, 0)
  }
}

// The first bit that's cut says whether half is lost, and the others whether it's more.
proof fn bits_that_are_cut(n: Int, cut: Int) {
  require n >= 0, cut >= 1

  spec lost = n % pow2(cut)
  spec half = pow2(cut - 1)
  claim (n / half % 2 == 1) == (2 * lost >= pow2(cut))
  claim (n % half != 0) == (lost != 0 and 2 * lost != pow2(cut))

  prove pow2(cut) == 2 * half
  if lost < half {
    division_is_unique(n, half, 2 * (n / pow2(cut)), lost)
  } else {
    division_is_unique(n, half, 2 * (n / pow2(cut)) + 1, lost - half)
  }
}

// Rounding leaves the highest bit where it was, unless it carries into the next.
pub proof fn Unrounded.rounding_keeps_length(self, precision: Int, rounding: Round) {
  require precision >= 1, @is_long_enough(precision)

  spec cut = @cut_for(precision)
  spec length = length_of(@mantissa.value())
  spec kept = @rounded_off(cut, rounding)
  claim length <= length_of(kept) + cut <= length + 1, kept >= 0
  claim if cut == 0 { kept == @mantissa.value() }

  spec whole = @mantissa.value() / pow2(cut)
  if cut > 0 {
    pow2_grows(cut, length - 1)
    prove whole > 0
    length_of_shifted(whole, cut, @mantissa.value())
    one_longer_at_most(whole)
  }
}

proof fn one_longer_at_most(n: Int) {
  require n > 0
  claim length_of(n) <= length_of(n + 1) <= length_of(n) + 1

  if length_of(n + 1) < length_of(n) { pow2_grows(length_of(n + 1), length_of(n) - 1) }
  pow2_grows(length_of(n) + 1, max(length_of(n + 1) - 1, length_of(n) + 1))
}

// The fraction has its highest bit where the mantissa does.
proof fn Unrounded.has_length_of(self, over: Int, under: Int) {
  require @stands_for(over, under), @mantissa.value() > 0
  claim length_of(over.abs() / under) == length_of(@mantissa.value()) + @exponent - lowest_exponent
  claim over != 0, over.abs() == signed(@is_negative, over)

  spec (m, unit) = (@mantissa.value(), pow2(@exponent - lowest_exponent))
  prove m * unit * under > 0
  prove m * unit * under <= over.abs() < (m + 1) * unit * under
  quotient_bound(over.abs(), under, m * unit)
  quotient_bound(over.abs(), under, (m + 1) * unit)
  length_of_shifted(m, @exponent - lowest_exponent, over.abs() / under)
}

// A tail is less than the mantissa's last bit, so it can't carry what's lost past a half.
proof fn Unrounded.picks_neighbor(self, size: Int, unit: Int, cut: Int, rounding: Round) {
  spec m = @mantissa.value()

  require unit > 0, cut >= Int(@has_tail)
  require if @has_tail { m * unit < size < (m + 1) * unit } else { size == m * unit }

  claim is_rounding(
    signed(@is_negative, @rounded_off(cut, rounding)),
    signed(@is_negative, size),
    unit * pow2(cut),
    rounding,
  )

  spec (kept, lost, whole) = (m / pow2(cut), m % pow2(cut), unit * pow2(cut))
  spec left = size - kept * whole
  prove left == lost * unit + (size - m * unit)
  scaling_keeps_order(lost, pow2(cut), unit)
  scaling_keeps_order(0, lost, unit)
  scaling_keeps_order(2 * lost, pow2(cut), unit)
  if cut > 0 {
    prove pow2(cut) == 2 * pow2(cut - 1)
    scaling_keeps_order(lost, pow2(cut - 1), unit)
  }

  prove 0 <= left < whole
  prove (2 * left >= whole) == (2 * lost >= pow2(cut))
  prove (left != 0 and 2 * left != whole) == (@has_tail or (lost != 0 and 2 * lost != pow2(cut)))
  if @is_negative {
    picks_the_right_neighbor(kept, left, whole, -1, rounding)
  } else {
    picks_the_right_neighbor(kept, left, whole, 1, rounding)
  }
}

// Rounding this gives what rounding any fraction that it stands for would.
pub proof fn Unrounded.rounds_as(self, over: Int, under: Int, precision: Int, rounding: Round) {
  require @stands_for(over, under), precision >= 1
  claim if @is_long_enough(precision) {
    rounds_to(over, under, precision, rounding, @rounded(precision, rounding))
  }

  claim if @is_at_limit() { is_extreme(over, under) }

  spec (m, cut, zeros) = (@mantissa.value(), @cut_for(precision), @exponent - lowest_exponent)
  if m > 0 { @has_length_of(over, under) }
  if @is_long_enough(precision) and cut == 0 {
    @rounding_keeps_length(precision, rounding)
    spec bits = if m == 0 { 0 } else { max(length_of(m) + zeros - precision, 0) }
    prove spacing_at(over, under, precision) == pow2(bits)
    pow2_of_sum(bits, zeros - bits)
    spec count = signed(@is_negative, m * pow2(zeros - bits))
    prove count * (under * pow2(bits)) == over and under * pow2(bits) > 0
    rounds_to_multiple(over, under, precision, rounding, count)
    prove @rounded(precision, rounding) == count * pow2(bits)
  }

  if cut > 0 {
    pow2_of_sum(zeros, cut)
    prove spacing_at(over, under, precision) == pow2(zeros + cut)
    @picks_neighbor(signed(@is_negative, over), pow2(zeros) * under, cut, rounding)
    prove pow2(zeros) * under * pow2(cut) == under * pow2(zeros + cut)
    spec count = signed(@is_negative, @rounded_off(cut, rounding))
    rounds_to_multiple(over, under, precision, rounding, count)
    prove @rounded(precision, rounding) == count * pow2(zeros + cut)
  }
}
