// How four digits make three limbs.

part of digits

spec fn of_four(four: [Int]) -> Int {
  require four.size == 4

  four[3] + radix * (four[2] + radix * (four[1] + radix * four[0]))
}

// What the digits before the last few groups of four are worth.
spec fn above(digits: [Int], groups: Int) -> Int {
  require groups >= 0

  total(digits[..max(digits.size - 4 * groups, 0)])
}

proof fn few_limbs(xs: [u64]) {
  require xs.size <= 3
  claim worth(xs)
    == (xs.get(0) else 0) + (1 << 64) * (xs.get(1) else 0) + (1 << 128) * (xs.get(2) else 0)
}

proof fn group_of(digits: [Int], group: Int, four: [Int]) {
  require group >= 0, four.size == 4

  spec start = digits.size - 4 * group - 4

  require every i in 0..4 {
    four[i] == if start + i < 0 { 0 } else { digits[start + i] }
  }

  claim above(digits, group) == of_four(four) + (1 << 192) * above(digits, group + 1)
}

// Filling in a group of four that were zeros, as were all before them.
proof fn with_group(before: [Int], after: [Int], group: Int) {
  spec end = before.size - 4 * group

  require group >= 0, end >= 4, after.size == before.size
  require after[..end - 4] == before[..end - 4], after[end..] == before[end..]
  require every i in 0..end { before[i] == 0 }
  decreases group

  claim total(after) == total(before) + place(3 * group) * of_four(after[end - 4..end])

  group_of(after, 0, after[after.size - 4..])
  group_of(before, 0, before[before.size - 4..])
  if group == 0 {} else {
    with_group(before[..before.size - 4], after[..after.size - 4], group - 1)
    place_of_sum(3 * (group - 1), 3)
    prove place(3) == 1 << 192
  }
}

// Taking some of the three limbs that came off the bottom of `rest`, and left `next`.
proof fn with_limbs(low: [u64], three: [u64], count: Int, rest: Int, next: Int) {
  require three.size == 3, 0 <= count <= 3
  require three[0] + (1 << 64) * three[1] + (1 << 128) * three[2] + (1 << 192) * next == rest
  claim worth(low + three[..count])
      + place(low.size + count) * (worth(three[count..]) + place(3 - count) * next)
    == worth(low) + place(low.size) * rest

  few_limbs(three)
  split_at(three, count)
  joined(low, three[..count])
  place_of_sum(low.size, count)
  place_of_sum(count, 3 - count)
  prove place(3) == 1 << 192
}
