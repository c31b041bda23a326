// What a whole number's bits are, for claims. None of this is compiled.

// The number of bits that it takes to write n.
pub spec fn length_of(n: Int) -> Int {
  decreases max(n, 0)
  claim result >= 0, n < pow2(result), (result == 0) == (n <= 0)
  claim if n > 0 { pow2(result - 1) <= n }

  if n <= 0 { 0 } else { 1 + length_of(n / 2) }
}

pub proof fn length_is(n: Int, length: Int) {
  require length >= 1, pow2(length - 1) <= n < pow2(length)
  claim length_of(n) == length
}

// Putting `count` bits after a number makes it that much longer, whatever they are.
pub proof fn length_of_shifted(n: Int, count: Int, shifted: Int) {
  require n > 0, count >= 0, n * pow2(count) <= shifted < (n + 1) * pow2(count)
  claim length_of(shifted) == length_of(n) + count

  pow2_of_sum(length_of(n), count)
  length_is(shifted, length_of(n) + count)
}

pub proof fn length_of_limb(limb: u64) {
  require limb > 0
  claim length_of(limb) == 64 - limb.leading_zeros()
}

// Whether n / 2^count, rounded down, is `kept`.
pub spec fn shifts_to(n: Int, count: Int, kept: Int) -> Bool {
  kept * pow2(count) <= n < (kept + 1) * pow2(count)
}

pub proof fn shifted_is_quotient(n: Int, count: Int, kept: Int) {
  require n >= 0, shifts_to(n, count, kept)
  claim n / pow2(count) == kept, n % pow2(count) == n - kept * pow2(count)
}

pub proof fn shifted_twice(n: Int, first: Int, between: Int, second: Int, kept: Int) {
  require first >= 0, second >= 0, shifts_to(n, first, between), shifts_to(between, second, kept)
  claim shifts_to(n, first + second, kept)

  pow2_of_sum(first, second)
}

// Whether n is an odd number times 2^count.
pub spec fn ends_in_zeros(n: Int, count: Int) -> Bool {
  count >= 0 and n % pow2(count) == 0 and n / pow2(count) % 2 == 1
}

// A shorter number is a smaller one.
pub proof fn ordered_by_length(a: Int, b: Int) {
  claim if length_of(a) < length_of(b) { a < b }
}

// Rounding n × 2^count down, after dividing by 2^length, loses nothing unless the length is more.
pub proof fn shift_is_exact(n: Int, count: Int, length: Int, kept: Int) {
  require 0 <= length <= count, shifts_to(n * pow2(count), length, kept)
  claim kept * pow2(length) == n * pow2(count)
}
