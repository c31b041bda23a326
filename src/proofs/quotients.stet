// Why long division's guesses are never too small, and what each step leaves.

part of quotients

// What these limbs are worth once their bits are flipped back.
spec fn unflipped(xs: [u64]) -> Int { place(xs.size) - 1 - worth(xs) }

proof fn split_flipped(xs: [u64], at: Int) {
  require 0 <= at <= xs.size
  claim unflipped(xs) == unflipped(xs[..at]) + place(at) * unflipped(xs[at..])

  split_at(xs, at)
  place_of_sum(at, xs.size - at)
}

// A guess that's too large for the top limbs is too large for the whole numbers.
proof fn exceeds_by_top(flipped: [u64], divisor: [u64], at: Int, guess: Int) {
  require 0 <= at <= divisor.size, at <= flipped.size, guess >= 0
  claim if unflipped(flipped[at..]) < guess * worth(divisor[at..]) {
    unflipped(flipped) < guess * worth(divisor)
  }

  split_flipped(flipped, at)
  split_at(divisor, at)
  scaling_keeps_order(unflipped(flipped[at..]), guess * worth(divisor[at..]), place(at))
}

proof fn top_limbs(xs: [u64]) {
  claim if xs.size == 1 { worth(xs) == xs[0] }
  claim if xs.size == 2 {
    worth(xs) == xs[0] + (1 << 64) * xs[1] and place(2) == 1 << 128
  }

  claim if xs.size == 3 {
    worth(xs) == xs[0] + (1 << 64) * xs[1] + (1 << 128) * xs[2] and place(3) == 1 << 192
  }
}

// What's left to divide lies within the window for digit `at`, and the limbs below it.
proof fn in_window(rest: [u64], at: Int, divisor: [u64]) {
  spec end = at + divisor.size + 1

  require 0 <= at, end <= rest.size, unflipped(rest) < place(at + 1) * worth(divisor)

  claim unflipped(rest[end..]) == 0, unflipped(rest[at..end]) < (1 << 64) * worth(divisor)

  split_flipped(rest, at)
  scaling_keeps_order(unflipped(rest[at..]), (1 << 64) * worth(divisor), place(at))
  split_flipped(rest[at..], divisor.size + 1)
}

proof fn after_window(before: [u64], after: [u64], at: Int, divisor: [u64], digit: Int) {
  spec end = at + divisor.size + 1

  require 0 <= at, end <= before.size, after.size == before.size
  require after[..at] == before[..at], after[end..] == before[end..], unflipped(before[end..]) == 0
  require unflipped(before[at..end]) == digit * worth(divisor) + unflipped(after[at..end])
  require unflipped(after[at..end]) < worth(divisor)

  claim unflipped(before) == place(at) * digit * worth(divisor) + unflipped(after)
  claim unflipped(after) < place(at) * worth(divisor)

  split_flipped(before, at)
  split_flipped(after, at)
  split_flipped(before[at..], divisor.size + 1)
  split_flipped(after[at..], divisor.size + 1)
}

// After the quotient's upper limbs are found, what's left is in the lower ones of rest.
proof fn upper_half(start: [u64], rest: [u64], half: Int, divisor: [u64], upper: Int) {
  require 0 <= half,
    half + divisor.size <= rest.size,
    start.size == rest.size,
    rest[..half] == start[..half]
  require divides(worth(start[half..]), worth(divisor), upper, worth(rest[half..]))
  claim worth(start) == place(half) * upper * worth(divisor) + worth(rest[..half + divisor.size])
  claim worth(rest[..half + divisor.size]) < place(half) * worth(divisor)
  claim worth(rest[half + divisor.size..]) == 0

  changed_from(start, rest, half)
  below_multiple(rest, half, worth(divisor))
  fits_in(rest[half..], divisor.size)
  fits_in(rest, half + divisor.size)
}

// If the quotient fits, then the top of rest is no more than the top of the divisor.
proof fn top_is_not_above(rest: [u64], divisor: [u64], skipped: Int) {
  require 0 <= skipped <= divisor.size, rest.size == 2 * divisor.size - skipped

  spec size = divisor.size - skipped
  claim if worth(rest) < place(size) * worth(divisor) {
    worth(rest[divisor.size..]) <= worth(divisor[skipped..])
  }

  split_at(divisor, skipped)
  place_of_sum(size, skipped)
  below_multiple(rest, divisor.size, worth(divisor[skipped..]) + 1)
}

proof fn all_ones(xs: [u64]) {
  require every x in xs { x == u64.max_value() }
  decreases xs.size
  claim worth(xs) == place(xs.size) - 1

  if xs.size > 0 { all_ones(xs[1..]) }
}

// A guess from the top limbs leaves less than the divisor, though maybe less than nothing.
proof fn guess_is_enough(start: [u64], rest: [u64], divisor: [u64], skipped: Int, guess: Int) {
  require 0 <= skipped <= divisor.size,
    skipped <= rest.size,
    start.size == rest.size,
    rest[..skipped] == start[..skipped]
  require guess >= 0,
    worth(start[skipped..]) == guess * worth(divisor[skipped..]) + worth(rest[skipped..])
  require worth(rest[skipped..]) < worth(divisor[skipped..])
    or worth(start) < (guess + 1) * worth(divisor)

  spec left = worth(rest) - guess * worth(divisor[..skipped])
  claim worth(start) == guess * worth(divisor) + left, left < worth(divisor)

  changed_from(start, rest, skipped)
  split_at(divisor, skipped)
  below_multiple(rest, skipped, worth(divisor[skipped..]))
}
