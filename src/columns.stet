// Exact sums of products of 48-bit digits, eight columns at a time, in F64 vectors.
//
// An F64 near 1.5 × 2^100 is a whole multiple of 2^48. So a fused multiply-add onto one keeps just
// a product's high part, and a second finds the low part that was rounded away. Nothing is lost.

pub const digit_bits = 48
pub const radix = 1 << digit_bits

// No factor may be larger than this, or 16 products could take a sum out of its binade.
pub const max_factor = radix / 10 * 7

// No column may have more products than this, which keeps its two parts below 2^59.
pub const max_size = 2048

// The number of columns in a block.
pub const block = 8

// Column k adds up to high[k] × radix + low[k].
pub data Sums { high: [Int; block], low: [Int; block] }

// The sum of up to 16 products in each column. Both parts are kept on top of a bias that fixes
// their exponents, so that their bits can be read as whole numbers.
data Partial { high: [F64; block], low: [F64; block] }

const max_products = 16
const low_bias = 1.5 * F64(1 << 52)
const high_bias = low_bias * F64(radix)

inline fn Partial.new() -> Partial { Partial { high: [high_bias; block], low: [low_bias; block] } }

inline fn Partial.add(edit self, x: F64, ys: [F64]) {
  require ys.size == block

  for k in 0..block {
    high = x.mul_add(ys[k], @high[k])
    @low[k] += x.mul_add(ys[k], @high[k] - high)
    @high[k] = high
  }
}

// A biased number's bits are at most 2^51 from its bias's, on either side. So with `max_size`, none
// of the sums in this module can wrap.
inline fn Sums.add(edit self, partial: Partial) {
  for k in 0..block {
    @high[k] = @high[k] +% Int.wrap(partial.high[k].bits() -% high_bias.bits())
    @low[k] = @low[k] +% Int.wrap(partial.low[k].bits() -% low_bias.bits())
  }
}

// Column k is the sum of xs[i] × ys[k + xs.size - 1 - i].
pub inline fn of_product(xs: [F64], ys: [F64]) -> Sums {
  require ys.size == xs.size + block - 1, xs.size <= max_size

  var sums = Sums.zero()
  for start in 0..xs.size by 2 * max_products {
    // Two sums take turns, since each product has to wait for the one before it.
    var even = Partial.new(), odd = Partial.new()
    end = min(start + 2 * max_products, xs.size)
    for done in start..end - 3 by 4 {
      (four, window) = (xs[xs.size - done - 4..xs.size - done], ys[done..done + block + 3])
      even.add(four[3], window[..block])
      odd.add(four[2], window[1..block + 1])
      even.add(four[1], window[2..block + 2])
      odd.add(four[0], window[3..])
    }

    for done in end - end % 4..end {
      (x, window) = (xs[xs.size - done - 1], ys[done..done + block])
      if done % 2 == 0 { even.add(x, window) } else { odd.add(x, window) }
    }

    sums.add(even)
    sums.add(odd)
  }

  sums
}

// Column k is the sum of xs[i] × rows[i][k]. No product may be larger than max_factor².
pub inline fn of_rows(xs: [F64], rows: [[F64; block]]) -> Sums {
  require rows.size == xs.size, xs.size <= max_size

  var sums = Sums.zero()
  for start in 0..xs.size by 2 * max_products {
    var even = Partial.new(), odd = Partial.new()
    end = min(start + 2 * max_products, xs.size)
    for i in start..end - 1 by 2 {
      even.add(xs[i], rows[i])
      odd.add(xs[i + 1], rows[i + 1])
    }

    if end % 2 == 1 { even.add(xs[end - 1], rows[end - 1]) }
    sums.add(even)
    sums.add(odd)
  }

  sums
}

// How many times each product near the diagonal of a square is counted.
const diagonal_counts: [[F64; block]; block / 2] = [
  [1.0, 2.0, 2.0, 2.0, 2.0, 2.0, 2.0, 2.0],
  [0.0, 0.0, 1.0, 2.0, 2.0, 2.0, 2.0, 2.0],
  [0.0, 0.0, 0.0, 0.0, 1.0, 2.0, 2.0, 2.0],
  [0.0, 0.0, 0.0, 0.0, 0.0, 0.0, 1.0, 2.0],
]

// Column k is the sum of xs[i] × xs[j] over every i + j = 2 × middle + k where neither is below
// `first`. Each product of two different digits is worked out once.
pub inline fn of_square(xs: [F64], first: Size, middle: Size) -> Sums {
  require first <= middle, middle >= block / 2 - 1, 2 * middle - first + block <= xs.size

  var diagonal = Partial.new()
  near = xs[middle - 3..middle + block]
  for i in 0..block / 2 {
    var counted = [0.0; block]
    for k in 0..block { counted[k] = diagonal_counts[i][k] * near[k + 3 - i] }
    diagonal.add(near[3 + i], counted)
  }

  var sums = of_product(xs[first..middle], xs[middle + 1..2 * middle - first + block])
  for k in 0..block {
    sums.high[k] = sums.high[k] *% 2
    sums.low[k] = sums.low[k] *% 2
  }

  sums.add(diagonal)
  sums
}

// Returns what each column's place gets, which is its own high part and the low part of the column
// before it.
pub inline fn Sums.places(self, before: Sums) -> [Int; block] {
  var places = [0; block]
  for k in 0..block {
    places[k] = @high[k] +% (if k == 0 { before.low[block - 1] } else { @low[k - 1] })
  }

  places
}

pub inline fn Sums.zero() -> Sums { Sums { high: [0; block], low: [0; block] } }
