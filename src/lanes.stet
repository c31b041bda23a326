// Several fixed-point numbers side by side, one in each lane of a vector.
//
// A digit is a whole number in an F64, of about 24 bits and either sign. A fused multiply-add of
// two is exact for as long as the sum stays below 2^52, so a product needs no other instruction.
//
// With a radix of R, digit i is worth R^-(i + 1). A product comes as columns, and column c, which
// is the sum of x[i] × y[c - i], is worth R^-(c + 2).

// Two of the widest vectors, so that each can work while the other waits for a root's next digit.
pub const count = 16

// One digit of each number.
pub type Row = [F64; count]

pub const zero: Row = [0.0; count]

// Columns are worked out this many at a time, in registers. A number is a whole number of blocks.
pub const block = 6

// Every product that's added up here is of numbers whose digits' squares add up to at most this.
// By Cauchy's inequality, no part of a column is then any larger. Random digits are far within it,
// but it's the caller's job to check, with `norm`.
pub const max_norm = 1.5 * F64(1 << 52)

pub data Base { bits: Int, radix: F64, inverse: F64 }

pub fn Base.new(bits: Int) -> Base {
  require 0 < bits <= 24

  Base { bits, radix: F64(1 << bits), inverse: 1.0 / F64(1 << bits) }
}

// Returns the least number of digits for which no operation is out by more than 2^-precision. Each
// leaves out the columns past its size, which add up to under 2^53 of the first.
pub fn Base.size_for(self, precision: Int) -> Size {
  claim @bits * (result + 2) - 53 >= precision, result % block == 0, result > 0

  max((precision + 53).ceil_div(@bits) - 2, 1).round_up(block)
}

// Returns the best base for this precision, and the size in it, or none if that's too long.
pub fn layout(precision: Int) -> (Base, Size)? {
  // Random digits have a norm of about size × R² / 11.
  for (bits, max_size) in [(24, 192), (23, 864)] {
    base = Base.new(bits)
    if base.size_for(precision) <= max_size { return (base, base.size_for(precision)) }
  }

  none
}

pub inline fn mul_add(a: Row, b: Row, plus: Row) -> Row {
  var out = zero
  for k in 0..count { out[k] = a[k].mul_add(b[k], plus[k]) }
  out
}

// Returns a × factor + plus.
pub inline fn scale_add(a: Row, factor: F64, plus: Row) -> Row { mul_add(a, [factor; count], plus) }

// Returns a × factor - minus.
inline fn scale_sub(a: Row, factor: F64, minus: Row) -> Row {
  var out = zero
  for k in 0..count { out[k] = a[k].mul_add(factor, -minus[k]) }
  out
}

pub inline fn mul(a: Row, b: Row) -> Row {
  var out = zero
  for k in 0..count { out[k] = a[k] * b[k] }
  out
}

pub inline fn scale(a: Row, factor: F64) -> Row { mul(a, [factor; count]) }

pub inline fn add(a: Row, b: Row) -> Row {
  var out = zero
  for k in 0..count { out[k] = a[k] + b[k] }
  out
}

pub inline fn sub(a: Row, b: Row) -> Row {
  var out = zero
  for k in 0..count { out[k] = a[k] - b[k] }
  out
}

// Returns plus - a × b.
pub inline fn mul_sub(a: Row, b: Row, plus: Row) -> Row {
  var out = zero
  for k in 0..count { out[k] = (-a[k]).mul_add(b[k], plus[k]) }
  out
}

pub inline fn reciprocal(a: Row) -> Row {
  var out = zero
  for k in 0..count { out[k] = 1.0 / a[k] }
  out
}

pub inline fn sqrt(a: Row) -> Row {
  var out = zero
  for k in 0..count { out[k] = a[k].sqrt() }
  out
}

// Returns the whole number nearest to a × b, which is within 2^51 of zero. Adding this bias rounds
// away everything after the point.
pub inline fn nearest(a: Row, b: Row) -> Row {
  bias = [1.5 * F64(1 << 52); count]
  sub(mul_add(a, b, bias), bias)
}

// Returns what a digit carries to the one before it, and what's left, which is within R / 2.
pub inline fn Base.split(self, digit: Row) -> (Row, Row) {
  carry = nearest(digit, [@inverse; count])
  (carry, scale_add(carry, -@radix, digit))
}

// Has each digit carry to the one before it, all at once. The first keeps what it has.
pub simd fn carry(edit xs: [Row], base: Base) {
  require xs.size > 0

  var rest = xs[0]
  for i in 1..xs.size {
    (up, left) = base.split(xs[i])
    xs[i - 1] = add(rest, up)
    rest = left
  }

  xs[xs.size - 1] = rest
}

// Returns the largest sum of the digits' squares in any lane.
pub simd fn norm(xs: [Row]) -> F64 {
  var sums = [zero; 6]
  for at in 0..xs.size - 5 by 6 {
    for i in 0..6 { sums[i] = mul_add(xs[at + i], xs[at + i], sums[i]) }
  }

  var total = add(add(add(sums[0], sums[1]), add(sums[2], sums[3])), add(sums[4], sums[5]))
  for x in xs[xs.size / 6 * 6..] { total = mul_add(x, x, total) }
  largest(total)
}

pub inline fn is_zero(row: Row) -> Bool {
  var others: u32 = 0
  for k in 0..count {
    others |= if row[k] == 0.0 { 0 } else { u32(1) << k }
  }

  others == 0
}

// Returns the largest magnitude in any lane, or infinity if one isn't a number.
pub inline fn largest(row: Row) -> F64 {
  var most = 0.0
  for x in row {
    most = if x.is_nan() { F64.infinity() } else { max(most, x.abs()) }
  }

  most
}

// Adds the sum of xs[i] × ys[k + xs.size - 1 - i] to each sums[k].
inline fn add_products(edit sums: [Row; block], xs: [Row], ys: [Row]) {
  require xs.size % 3 == 0, ys.size == xs.size + block - 1

  for done in 0..xs.size - 2 by 3 {
    three = xs[xs.size - 3 - done..xs.size - done]
    window = ys[done..done + block + 2]
    for i in 0..3 {
      for k in 0..block { sums[k] = mul_add(three[2 - i], window[k + i], sums[k]) }
    }
  }
}

// Adds half of the columns from 2 × middle on of x², without the products that have a digit before
// `first`. Each product of two different digits is worked out once.
inline fn add_half_square(edit sums: [Row; block], x: [Row], first: Size, middle: Size) {
  require first <= middle, (middle - first) % 3 == 0, 2 * middle - first + block <= x.size

  near = x[middle..middle + block]
  for i in 0..block / 2 {
    sums[2 * i] = mul_add(near[i], scale(near[i], 0.5), sums[2 * i])
    for k in 2 * i + 1..block { sums[k] = mul_add(near[i], near[k - i], sums[k]) }
  }

  add_products(edit sums, x[first..middle], x[middle + 1..2 * middle - first + block])
}

// Sets out to the first columns of x², after one carry, which leaves each below 2^31. The carry out
// of the first is left in it.
pub simd fn square(edit out: [Row], x: [Row], base: Base) {
  require out.size % block == 0, out.size > 0, x.size >= out.size

  var rest = zero
  for at in 0..out.size by block {
    var sums = [zero; block]
    add_half_square(edit sums, x, 0, at / 2)
    for k in 0..block {
      column = add(sums[k], sums[k])
      if k == 0 and at == 0 {
        rest = column
      } else {
        (up, left) = base.split(column)
        out[at + k - 1] = add(rest, up)
        rest = left
      }
    }
  }

  out[out.size - 1] = rest
}

// Long division's running state. Digits are signed, so one that's a little off is made up for by
// the next, and none is ever corrected.
data Divider { remainder: Row, reciprocal: Row }

// Returns the next digit, and moves on to the next column. That has `taken` to lose, besides the
// digit's multiple of the divisor.
inline fn Divider.step(edit self, taken: Row, first: Row, second: Row, base: Base) -> Row {
  digit = nearest(scale_add(taken, -base.inverse, @remainder), @reciprocal)
  left = mul_sub(digit, first, @remainder)
  @remainder = scale_sub(left, base.radix, mul_add(digit, second, taken))
  digit
}

// Finds a digit for each column of a block. `sums` has what the earlier digits take from them.
inline fn Divider.next_block(edit self, edit sums: [Row; block], divisor: [Row], base: Base) {
  require divisor.size == block + 1

  for k in 0..block {
    digit = @step(sums[k], divisor[0], divisor[1], base)
    for i in k + 1..block { sums[i] = mul_add(digit, divisor[i - k + 1], sums[i]) }
    sums[k] = digit
  }
}

// Sets out to the digits of dividend / divisor, after one for its whole part. The dividend is in
// columns of under 2^48. The divisor has a digit more than that, and its first is at least 2^9.
pub simd fn divide(edit out: [Row], dividend: [Row], divisor: [Row], base: Base) {
  require dividend.size % block == 0, out.size == dividend.size + 1, divisor.size >= out.size
  require dividend.size > 0

  lead = scale_add(scale_add(divisor[2], base.inverse, divisor[1]), base.inverse, divisor[0])
  var divider = Divider { remainder: zero, reciprocal: reciprocal(lead) }
  for at in 0..dividend.size by block {
    var sums = [zero; block]
    for k in 0..block { sums[k] = sub(zero, dividend[at + k]) }
    add_products(edit sums, out[..at], divisor[2..at + block + 1])
    divider.next_block(edit sums, divisor[..block + 1], base)
    for k in 0..block { out[at + k] = sums[k] }
  }

  out[dividend.size] = nearest(divider.remainder, divider.reciprocal)
}

// Replaces columns with the digits of their square root. The columns have to be under 2^48, and
// their value from 2^-26 to 1.
pub simd fn root(edit xs: [Row], base: Base) {
  root_with(edit xs, base, (_, x) => x, (_, _) => {})
}

// The same, for the columns that `column` makes of those in xs, and with a call for each digit as
// it's found. Each digit has to wait for the one before, so work that's done in these is nearly
// free.
//
// A root is a quotient whose divisor is twice that root, so the remainder is kept halved.
pub inline fn root_with(
  edit xs: [Row],
  base: Base,
  column: fn(Size, Row) -> Row,
  found: fn(Size, Row),
) {
  require xs.size % block == 0, xs.size > 0

  var top = [zero; block]
  for k in 0..block { top[k] = column(k, xs[k]) }
  var divider = first_digits(edit xs[..block], top, base)
  for k in 0..block - 1 { found(k, xs[k]) }

  for at in block..xs.size by block {
    // The digits from at - 1 on aren't known yet, and so count as zeros.
    var sums = [zero; block]
    for k in 0..block {
      sums[k] = scale(column(at + k, xs[at + k]), -0.5)
      xs[at + k] = zero
    }

    add_half_square(edit sums, xs, 3, at / 2)
    sums[0] = mul_add(xs[2], xs[at - 2], sums[0])
    for k in 0..block {
      digit = divider.step(sums[k], xs[0], xs[1], base)
      for i in k + 1..block { sums[i] = mul_add(digit, xs[i - k + 1], sums[i]) }
      if k == 0 and at == block {
        // Only here does a new digit's own square fall in its block.
        sums[block - 2] = mul_add(digit, scale(digit, 0.5), sums[block - 2])
      }

      xs[at + k - 1] = digit
      found(at + k - 1, digit)
    }
  }

  last = nearest(divider.remainder, divider.reciprocal)
  xs[xs.size - 1] = last
  found(xs.size - 1, last)
}

// Finds all but the last digit of the first block. An F64's own root gives two of them.
inline fn first_digits(edit out: [Row], x: [Row], base: Base) -> Divider {
  require out.size == block, x.size == block

  estimate = sqrt(scale_add(scale_add(x[2], base.inverse, x[1]), base.inverse, x[0]))
  first = nearest(estimate, [1.0; count])
  second = nearest(sub(estimate, first), [base.radix; count])
  above =
    mul_sub(add(first, first), second, scale_add(mul_sub(first, first, x[0]), base.radix, x[1]))
  remainder = scale(mul_sub(second, second, scale_add(above, base.radix, x[2])), 0.5)
  var divider = Divider { remainder, reciprocal: reciprocal(estimate) }
  (out[0], out[1], out[block - 1]) = (first, second, zero)
  for column in 3..block {
    var sum = scale(x[column], -0.5)
    if column % 2 == 0 {
      sum = mul_add(out[column / 2], scale(out[column / 2], 0.5), sum)
    }

    for i in reverse 2..(column + 1) / 2 { sum = mul_add(out[i], out[column - i], sum) }
    out[column - 1] = divider.step(sum, first, second, base)
  }

  divider
}
