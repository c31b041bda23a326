import big { Integer }
import random
import ./exact { Exact, power, whole }

// Item i is worth R^-(i + offset).
fn value_of(xs: [Row], lane: Int, offset: Int, base: Base) -> Exact {
  var sum = Integer.from_int(0)
  for x in xs {
    expect x[lane] == x[lane].round()
    sum = sum.mul_int(1 << base.bits).add(Integer.from_int(x[lane].to_int_clamped()))
  }

  Exact { ..whole(1), over: sum }.mul(power(2, -base.bits * (xs.size - 1 + offset)))
}

// The first item of each lane is from 2^low to 2^high, and the others are within 2^bits of zero.
fn any_rows(edit rng: random.Rng, size: Size, low: Int, high: Int, bits: Int) -> List<Row> {
  var rows = List.filled(size, zero)
  for lane in 0..count {
    top = 1 << (low + rng.below(high - low))
    rows[0][lane] = F64(top + rng.below(top))
    for i in 1..size { rows[i][lane] = F64(rng.below(2 << bits) - (1 << bits)) }
  }

  rows
}

data Case { rng: random.Rng, base: Base, size: Size }

fn Case.new(seed: u32) -> Case {
  var rng = random.new(seed)
  (base, size) = (Base.new(23 + rng.below(2)), block * (1 + rng.below(6)))
  Case { rng, base, size }
}

fn Case.is_within_unit(self, error: Exact) -> Bool {
  error.abs().compare(power(2, 53 - @base.bits * (@size + 2))) <= 0
}

test "a square is within a unit, and carrying changes no value" (seed: u32) {
  var case = Case.new(seed)
  (base, size) = (case.base, case.size)
  var out = List.filled(size, zero)
  x = any_rows(edit case.rng, size, 0, base.bits - 1, base.bits - 1)
  square(edit out, x, base)
  var carried = copy out
  carry(edit carried, base)
  for lane in 0..count {
    (value, squared) = (value_of(x, lane, 1, base), value_of(out, lane, 2, base))
    expect case.is_within_unit(squared.sub(value.mul(value)))
    expect value_of(carried, lane, 2, base).equals(squared)
  }
}

test "a root leaves less than a unit over" (seed: u32) {
  var case = Case.new(seed)
  (base, size) = (case.base, case.size)
  x = any_rows(edit case.rng, size, 2 * base.bits - 25, 2 * base.bits, 40)
  var out = copy x
  root(edit out, base)
  expect norm(out) <= max_norm
  for lane in 0..count {
    value = value_of(out, lane, 1, base)
    expect case.is_within_unit(value.mul(value).sub(value_of(x, lane, 2, base)))
  }
}

test "a quotient leaves less than a unit over" (seed: u32) {
  var case = Case.new(seed)
  (base, size) = (case.base, case.size)
  x = any_rows(edit case.rng, size, 0, 2 * base.bits - 2, 40)
  divisor = any_rows(edit case.rng, size + 1, 10, base.bits, base.bits - 1)
  var out = List.filled(size + 1, [7.0; count])
  divide(edit out, x, divisor, base)
  expect norm(out) <= max_norm
  for lane in 0..count {
    product = value_of(out, lane, 0, base).mul(value_of(divisor, lane, 1, base))
    expect case.is_within_unit(product.sub(value_of(x, lane, 2, base)))
  }
}

test "the norm is the largest lane's, and infinite for what isn't a number" {
  var rows = List.filled(7, [2.0; count])
  rows[6][3] = 5.0
  expect norm(rows) == 49.0
  rows[2][0] = F64.nan()
  expect norm(rows) == F64.infinity()
}

test "a layout is precise enough" (precision: u16) {
  (base, size) = layout(precision) else return
  expect base.bits * (size + 2) - 53 >= precision and size % block == 0
}

// Every lane's digits are of one size, and all but as large as the norm allows.
fn strained(edit rng: random.Rng, size: Size, first: Int, base: Base) -> List<Row> {
  largest = min(
    1 << (base.bits - 1),
    (0.99 * (max_norm - F64(first * first)) / F64(size)).sqrt().to_int_clamped(),
  )
  var rows = List.filled(size, [F64(first); count])
  for i in 1..size {
    for lane in 0..count {
      sign = [1, -1, 1 - 2 * (i % 2), 2 * rng.below(2) - 1][lane % 4]
      rows[i][lane] = F64(sign * (largest - 1 - rng.below(largest / 256)))
    }
  }

  rows
}

test "at the greatest sizes and norm, a square, its root and a quotient are within a unit" {
  (bits, size) = each((24, 192), (23, 864))
  var case = Case { rng: random.new(4), base: Base.new(bits), size }
  x = strained(edit case.rng, size + 1, each((1 << (bits - 13)) + 1, 1 << (bits - 1)), case.base)
  var squared = List.filled(size, zero), quotient = List.filled(size + 1, zero)
  square(edit squared, x, case.base)
  var rooted = copy squared
  root(edit rooted, case.base)
  divide(edit quotient, squared, x, case.base)
  expect max(norm(x), max(norm(rooted), norm(quotient))) <= max_norm
  for lane in 0..4 {
    (value, product) = (value_of(x, lane, 1, case.base), value_of(squared, lane, 2, case.base))
    found = value_of(rooted, lane, 1, case.base)
    expect case.is_within_unit(product.sub(value.mul(value)))
    expect case.is_within_unit(found.mul(found).sub(product))
    expect case.is_within_unit(value_of(quotient, lane, 0, case.base).mul(value).sub(product))
  }
}
