// Sums of linkages, with a pair of loops in each lane. The steps and their error bound are those of
// fixed_agm.stet, where the squares are the greatest and least distances between the loops.

import ./ball { Ball }
import ./fixed_agm
import ./float { Precision }
import ./lanes { Base, Row, block, count, zero }
import ./length { Length }
import ./limbs
import ./natural { Natural }
import ./offset { Offset }
import ./pairs { Term }
import ./radius { Radius }
import ./twofold { Twofold }
import ./unrounded { Unrounded }

// P₀ has to be at least 2^-26, which is in the range of a root. The mean is then over 2^-5.
const max_zeros = 26
const mean_zeros = 5

// This many digits hold any length, and a product of two has twice as many.
const length_size = 5
const short_size = 2 * block

// This many hold a weight times a length.
const factor_size = 7

// A term, and its lengths divided by 2^power so that the greater square is from 1/16 to 1/4.
pub data Start {
  term: Term,
  // The nearer this is to 1, the more steps the mean takes.
  parameter: F64,
  lengths: [Twofold; 3],
  // This is 2^-power.
  unit: F64,
  factor: F64,
  // P₀ and D₀ are at least 2 to the minus these.
  product_zeros: Int,
  gap_zeros: Int,
}

// Returns none if the loops are too near each other for lanes. `rest` is what an offset adds to
// their distance.
pub fn Start.of(term: Term, rest: F64 = 0.0) -> Start? {
  (a, b, z) = (term.radius.rounded(), term.other_radius.rounded(), term.distance.rounded())
  across = term.radius.sub(term.other_radius).rounded().high
  along = z.high + rest
  (nearest, gap) = (across * across + along * along, a.high * b.high)
  farthest = nearest + 4.0 * gap
  power = (scale_of(farthest) + 2).ceil_div(2)
  down = 1.0.ldexp(-power)
  product_zeros = zeros_of(nearest * farthest) + 4 * power
  if product_zeros > max_zeros { return none }
  Start {
    term,
    parameter: 4.0 * gap / farthest,
    lengths: [a.scale(down), b.scale(down), z.scale(down)],
    unit: down,
    factor: term.weight.ldexp(power),
    product_zeros,
    gap_zeros: zeros_of(gap) + 2 * power,
  }
}

// Returns the n for which 2^(n - 1) <= x < 2^n.
fn scale_of(x: F64) -> Int { Int(x.bits() >> 52) - 1022 }

// Returns an n for which x is at least 2^-n, even if it was rounded up a little.
fn zeros_of(x: F64) -> Int { 1 - scale_of(0.999 * x) }

// Returns the accuracy that leaves a linkage right to this width. The sum is at least 4D₀², and its
// error is multiplied by up to 2^(steps + 8).
fn accuracy_for(width: Precision, gap_zeros: Int) -> Int {
  max(width, 32) + 2 * gap_zeros + fixed_agm.most_steps(width) + 8
}

// A sum so far, and the memory to work out more terms in.
pub type Adder {
  width: Precision,
  base: Base,
  // The digits of an offset's rest, which is added to every distance.
  rest: List<Row>?,
  // U, D and the sum, in digits.
  arithmetic: List<Row>,
  gap: List<Row>,
  sum: List<Row>,
  // W, which is P + D² for the step before, in columns.
  partial: List<Row>,
  // D², until a root takes its place.
  work: List<Row>,
  // The first digit is worth R^factor_size.
  total: List<Row>,
  error: Radius = :zero,
}

// Makes room for any of these terms. Returns none if the width is too great for lanes.
// An offset has to have a small rest, and its whole part to be in the terms already.
pub fn Adder.new(starts: [Start], width: Precision, offset: Offset? = none) -> Adder? {
  (base, size) = try lanes.layout(precision_for(starts, width))
  rows = List.filled(max(size, 2 * short_size) + 2 * block, zero)
  Adder {
    width,
    base,
    rest: offset.map(given => given.rest_digits(base.bits, rows.size).map(digit => [digit; count])),
    arithmetic: rows,
    gap: rows,
    sum: rows,
    partial: rows,
    work: rows,
    total: rows,
  }
}

fn precision_for(starts: [Start], width: Precision) -> Int {
  var product_zeros = 0, gap_zeros = 0
  for start in starts {
    (product_zeros, gap_zeros) =
      (max(product_zeros, start.product_zeros), max(gap_zeros, start.gap_zeros))
  }

  accuracy_for(width, gap_zeros) + product_zeros + 4
}

// Adds up to one term for each lane. Returns false, and adds none, if their digits happen to be too
// large to multiply exactly.
pub fn Adder.add(edit self, starts: [Start]) -> Bool {
  require 0 < starts.size <= count

  precision = precision_for(starts, @width)
  size = max(@base.size_for(precision), short_size)
  steps = @converge(starts, size, precision) else return false

  // The quotient is half of a linkage.
  var factor = zero, magnitude = 0.0, product_zeros = 0
  for lane, start in starts {
    factor[lane] = 2.0 * start.factor
    magnitude += start.factor.abs()
    product_zeros = max(product_zeros, start.product_zeros)
  }

  accumulate(edit @total, @gap[..=size], factor, @base)

  // The linkage is below 2. So (2^(steps + 2) δ + 2ε) / mean + 32δ × linkage is under 2^(steps + 8)
  // δ.
  delta = product_zeros + 4 - precision
  @error = @error.add(Radius.power_of_two(scale_of(1.001 * magnitude) + steps + 8 + delta))
  true
}

// Leaves sum / (2 × mean) in `gap`, and returns the number of steps.
fn Adder.converge(edit self, starts: [Start], size: Size, precision: Int) -> Int? {
  if not @begin(starts, size) { return none }
  var steps = 1, first: Size = 0, zeros = 0
  loop {
    decreases fixed_agm.max_steps - steps

    if steps >= fixed_agm.max_steps { panic("every mean converges") }
    (first, zeros) = leading(@gap[..size], @base)
    @square_gap(first, if steps == 1 { min(size, 2 * short_size) } else { size }, size)
    if 4 * zeros >= precision + 6 * mean_zeros { break }
    if @step(steps, size) > lanes.max_norm { return none }
    steps += 1
  }

  // D' is a quarter of D² / U, and U' = U - 6D' is as good as the squared mean.
  lanes.carry(edit @arithmetic[..size], @base)
  skipped = min(max(2 * first - 1, 0) / block * block, size - block)
  @gap[..skipped].fill(zero)
  lanes.divide(edit @gap[skipped..=size], @work[skipped..size], @arithmetic, @base)
  if max(lanes.norm(@gap[skipped..=size]), lanes.norm(@arithmetic[..size])) > lanes.max_norm {
    return none
  }

  @gap[size + 1] = zero
  last_step(edit @work[..size], edit @partial[..size], @arithmetic, @sum, @gap, steps, @base)

  lanes.root(edit @work[..size], @base)
  @work[size] = zero
  lanes.divide(edit @gap[..=size], @partial[..size], @work, @base)
  if max(lanes.norm(@work[..size]), lanes.norm(@gap[..=size])) > lanes.max_norm {
    none
  } else {
    steps
  }
}

// Given D², this takes the root B of P = W - 16D², and moves W on. It sets D = (U - B) / 8 and then
// U = B + 2D, and adds 2^(number + 1) D to the sum. It returns the greater norm of B and D.
simd fn Adder.step(edit self, number: Int, size: Size) -> F64 {
  edit partial = @partial[..size]
  edit arithmetic = @arithmetic[..size]
  edit gap = @gap[..size]
  edit sum = @sum[..size]
  (base, weight) = (@base, 2.0.ldexp(number))

  // At first W is only U², and then P = U² - 4D².
  factor = if number == 1 { -4.0 } else { -16.0 }
  var eighths = zero, root_norm = zero, gap_norm = zero
  lanes.root_with(
    edit @work[..size],
    base,
    (i, squared) => {
      product = lanes.scale_add(squared, factor, partial[i])
      partial[i] = lanes.add(product, squared)
      product
    },
    (i, root) => {
      // This digit is under R even without a carry.
      difference = lanes.sub(arithmetic[i], root)
      whole = lanes.nearest(difference, [0.125; count])
      digit = lanes.scale_add(eighths, base.radix / 8.0, whole)
      eighths = lanes.scale_add(whole, -8.0, difference)
      gap[i] = digit
      arithmetic[i] = lanes.scale_add(digit, 2.0, root)
      sum[i] = lanes.scale_add(digit, weight, sum[i])
      root_norm = lanes.mul_add(root, root, root_norm)
      gap_norm = lanes.mul_add(digit, digit, gap_norm)
    },
  )

  max(lanes.largest(root_norm), lanes.largest(gap_norm))
}

// Sets U = a² + b² + z² and D = ab, which are exact for whole lengths, and W = U². Returns false if
// digits are too large to multiply exactly.
fn Adder.begin(edit self, starts: [Start], size: Size) -> Bool {
  var lengths = [[zero; length_size]; 3]
  for i in 0..3 {
    var high = zero, low = zero
    for lane in 0..count {
      length = (starts.get(lane) else starts[0]).lengths[i]
      (high[lane], low[lane]) = (length.high, length.low)
    }

    add_digits(edit lengths[i], high, @base)
    add_digits(edit lengths[i], low, @base)
    lanes.carry(edit lengths[i], @base)
  }

  @arithmetic.fill(zero)
  @gap.fill(zero)
  @sum.fill(zero)
  @partial.fill(zero)
  has_rest = @rest is not none
  if has_rest and not @square_distance(starts, lengths[2], size) { return false }
  for length in lengths[..if has_rest { 2 } else { 3 }] {
    add_product(edit @arithmetic[1..], length, length)
  }

  add_product(edit @gap[1..], lengths[0], lengths[1])
  (used, squared) = if has_rest { (size, size) } else { (short_size, 2 * short_size) }
  for _ in 0..3 {
    lanes.carry(edit @arithmetic[..used], @base)
    lanes.carry(edit @gap[..short_size], @base)
  }

  lanes.square(edit @partial[..squared], @arithmetic, @base)
  not has_rest or lanes.norm(@arithmetic[..size]) <= lanes.max_norm
}

// Sets U = z², where z is a whole length and the rest. That's out by less than 2ε, which moves A
// and B by less than δ of their values, and so counts as one more of the derivation's moves.
fn Adder.square_distance(edit self, starts: [Start], whole: [Row], size: Size) -> Bool {
  rest = @rest else panic("there's an offset")
  var units = zero, digits = [zero; length_size]
  for lane in 0..count { units[lane] = (starts.get(lane) else starts[0]).unit }
  add_digits(edit digits, units, @base)
  @work.fill(zero)
  @work[..length_size].copy_from(whole)
  add_product(edit @work[1..], digits, rest[..size])
  for _ in 0..3 { lanes.carry(edit @work[..size + length_size], @base) }
  lanes.square(edit @arithmetic[1..=size], @work, @base)
  lanes.carry(edit @arithmetic[size - 1..=size], @base)
  @arithmetic[size] = zero
  lanes.norm(@work[..size]) <= lanes.max_norm
}

// Adds the digits of x, which is between -1 and 1 and has no more digits than out.
simd fn add_digits(edit out: [Row], x: Row, base: Base) {
  var rest = x
  for edit digit in out {
    scaled = lanes.scale(rest, base.radix)
    whole = lanes.nearest(scaled, [1.0; count])
    digit = lanes.add(digit, whole)
    rest = lanes.sub(scaled, whole)
  }
}

// Adds the columns of x × y to out.
simd fn add_product(edit out: [Row], x: [Row], y: [Row]) {
  for i, factor in x {
    edit columns = out[i..i + y.size]
    for j in 0..y.size { columns[j] = lanes.mul_add(factor, y[j], columns[j]) }
  }
}

// Returns the first digit that isn't zero in every lane, and an n for which they're all below 2^-n.
simd fn leading(xs: [Row], base: Base) -> (Size, Int) {
  for i, row in xs {
    if lanes.is_zero(row) { continue }
    return (i, base.bits * (i + 1) - scale_of(lanes.largest(row) + 1.0))
  }

  (xs.size, base.bits * xs.size)
}

// Sets `work` to D², whose columns from `end` on are zero.
fn Adder.square_gap(edit self, first: Size, end: Size, size: Size) {
  start = min(2 * first, end)
  @work[..start].fill(zero)
  @work[end..size].fill(zero)
  if start == end { return }
  lanes.square(edit @work[start..start + (end - start).round_up(block)], @gap[first..], @base)
  if start > 0 { lanes.carry(edit @work[start - 1..=start], @base) }
}

// Given 4D', after a digit for its whole part, this sets `squared` to 4U' and `dividend` to the
// whole sum. Both are in columns, so their first takes two digits.
simd fn last_step(
  edit squared: [Row],
  edit dividend: [Row],
  arithmetic: [Row],
  sum: [Row],
  gaps: [Row],
  step: Int,
  base: Base,
) {
  require dividend.size == squared.size, arithmetic.size > squared.size, sum.size > squared.size
  require gaps.size > squared.size + 1, squared.size > 0

  weight = 0.5.ldexp(step)
  for i in 0..squared.size {
    squared[i] = lanes.scale_add(gaps[i + 2], -6.0, lanes.scale(arithmetic[i + 1], 4.0))
    dividend[i] = lanes.scale_add(gaps[i + 2], weight, sum[i + 1])
  }

  first = lanes.scale_add(gaps[1], -6.0, lanes.scale(arithmetic[0], 4.0))
  squared[0] = lanes.scale_add(first, base.radix, squared[0])
  dividend[0] = lanes.scale_add(lanes.scale_add(gaps[1], weight, sum[0]), base.radix, dividend[0])
}

// Adds factor × quotient to the total. The factor is a whole number with at most 53 bits set apart.
fn accumulate(edit total: [Row], quotient: [Row], factor: Row, base: Base) {
  var digits = [zero; factor_size]
  add_digits(edit digits, lanes.scale(factor, 1.0.ldexp(-base.bits * factor_size)), base)
  for i in 0..factor_size {
    if not lanes.is_zero(digits[i]) { add_product(edit total[i + 1..], digits[i..=i], quotient) }
  }

  lanes.carry(edit total, base)
}

// Returns the sum of the terms that were added.
pub fn Adder.total(self) -> Ball {
  digits = @total.map(row => row.sum().to_int_clamped())
  (is_negative, mantissa) = magnitude_of(digits, @base.bits)
  exponent = @base.bits * (factor_size + 1 - digits.size)
  Ball.rounded(Unrounded { is_negative, mantissa, exponent }, @error, @width)
}

// Returns the sign and size of the whole number that has these digits, with the highest first.
fn magnitude_of(digits: [Int], bits: Int) -> (Bool, Natural) {
  var whole = List<u64>(), pending: i128 = 0, filled = 0
  for digit in reverse digits {
    pending += i128(digit) << filled
    filled += bits
    if filled >= 64 {
      whole.push(u64.wrap(pending))
      (pending, filled) = (pending >> 64, filled - 64)
    }
  }

  whole.extend([u64.wrap(pending), u64.wrap(pending >> 64)])
  if pending < 0 { limbs.negate(edit whole) }
  (pending < 0, Natural.from_limbs(whole))
}
