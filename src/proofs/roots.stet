// The algebra behind Zimmermann's square root.

part of roots

proof fn two_limbs(xs: [u64]) {
  claim if xs.size == 1 { worth(xs) == xs[0] }
  claim if xs.size == 2 {
    worth(xs) == xs[0] + (1 << 64) * xs[1] and place(2) == 1 << 128
  }
}

// The root of a number that fills its top two bits fills its own top bit.
proof fn root_is_large(n: Int, root: Int, remainder: Int, size: Int) {
  require size > 0, has_root(n, root, remainder), 4 * n >= place(2 * size)
  claim 2 * root >= place(size)

  place_of_sum(size, size)
  product_grows(2 * root + 2, 2 * root + 2, place(size), place(size))
}

// The upper half's remainder, and the limbs just below it, make the Newton step's dividend.
proof fn dividend_of_step(start: [u64], rest: [u64], low: Int, upper: [u64]) {
  spec end = 2 * low + upper.size + 1

  require 0 < low <= upper.size, rest.size == 2 * (low + upper.size), start.size == rest.size
  require rest[..2 * low] == start[..2 * low], start[start.size - 1] >= 1 << 62
  require has_root(worth(start[2 * low..]), worth(upper), worth(rest[2 * low..]))

  spec high = place(low) * worth(upper)
  claim 2 * worth(upper) >= place(low)
  claim worth(rest[end..]) == 0, worth(rest[low..end]) < place(low + 1) * worth(upper)
  claim worth(start) == high * high + worth(rest[..low]) + place(low) * worth(rest[low..end])
  claim worth(start) < (high + place(low)) * (high + place(low))

  top_bit(start[2 * low..])
  root_is_large(worth(start[2 * low..]), worth(upper), worth(rest[2 * low..]), upper.size)
  place_grows(low, upper.size)
  prove place(upper.size + 1) == (1 << 64) * place(upper.size)
  fits_in(rest[2 * low..], upper.size + 1)
  split_at(rest, end)
  split_at(rest[..end], low)
  changed_from(start, rest, 2 * low)
  place_of_sum(low, low)
  below_multiple(rest[low..end], low, (1 << 64) * worth(upper))
  below_multiple(start, 2 * low, (worth(upper) + 1) * (worth(upper) + 1))
}

// The step's root is the true one, or 1 more. `unit` is the place of its upper half.
proof fn after_step(n: Int, unit: Int, upper: Int, lower: Int, left: Int, below: Int) {
  spec root = unit * upper + lower
  spec remainder = below + unit * left - lower * lower

  require 0 <= lower < unit, unit <= 2 * upper, 0 <= below < unit, left >= 0
  require n == (unit * upper) * (unit * upper) + below + unit * (2 * lower * upper + left)
  require n < (unit * upper + unit) * (unit * upper + unit), left < 2 * upper or lower == unit - 1

  claim n == root * root + remainder, remainder <= 2 * root, lower * lower < 2 * root
}
