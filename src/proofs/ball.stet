// The algebra behind a ball's error formulas.

part of ball

// Whether the ball holds every number within spread / under of over / under.
internal spec fn Ball.covers(self, over: Int, spread: Int, under: Int) -> Bool {
  @radius is :infinite
    or (over - @center.value() * under).abs() + spread <= size_of(@radius) * under
}

internal spec fn Ball.covers_answer(self, answer: Unrounded, spread: Int) -> Bool {
  @covers(signed(answer.is_negative, answer.least()), spread, 1)
    and @covers(signed(answer.is_negative, answer.most()), spread, 1)
}

proof fn Ball.covers_fraction(self, answer: Unrounded, spread: Int, over: Int, under: Int) {
  require @covers_answer(answer, spread), answer.stands_for(over, under)
  claim @covers(over, spread * under, under)

  if @radius is not :infinite {
    spec (center, room) = (signed(answer.is_negative, @center.value()), size_of(@radius) - spread)
    mul_monotonic(center - room, answer.least(), under)
    mul_monotonic(answer.most(), center + room, under)
    cases answer.is_negative
  }
}

proof fn Ball.holds_near(self, over: Int, spread: Int, under: Int, x: Int, factor: Int) {
  require @covers(over, spread, under), factor > 0, (x - over * factor).abs() <= spread * factor
  claim @holds(x, factor * under)

  if @radius is not :infinite {
    spec error = over - @center.value() * under
    size_of_product(error, factor, size_of(@radius) * under - spread, factor)
  }
}

// For centers a and b, xy - ab = (x - a) y + a (y - b).
proof fn product_spread(a: Int, b: Int, x: Int, y: Int, r: Int, s: Int) {
  require (x - a).abs() <= r, (y - b).abs() <= s
  claim (x * y - a * b).abs() <= r * (b.abs() + s) + a.abs() * s

  size_of_product(x - a, y, r, b.abs() + s)
  size_of_product(a, y - b, a.abs(), s)
}

proof fn size_of_product(x: Int, y: Int, most_x: Int, most_y: Int) {
  require x.abs() <= most_x, y.abs() <= most_y
  claim (x * y).abs() <= most_x * most_y

  product_grows(x.abs(), y.abs(), most_x, most_y)
  cases x < 0, y < 0
}

proof fn size_of_multiple(x: Int, factor: Int) {
  require factor >= 0
  claim (x * factor).abs() == x.abs() * factor

  scaling_keeps_order(x, 0, factor)
}
