// The algebra behind a ball's error formulas.

part of ball

// Whether the ball holds every number within spread / under of over / under.
internal spec fn Ball.covers(self, over: Int, spread: Int, under: Int) -> Bool {
  @radius is :infinite
    or (over - @center.value() * under).abs() + spread <= size_of(@radius) * under
}

internal spec fn Ball.covers_answer(self, answer: Unrounded, spread: Int) -> Bool {
  @covers(signed(answer.is_negative, answer.least()), spread, 1)
    and @covers(signed(answer.is_negative, answer.most()), spread, 1)
}

proof fn Ball.covers_fraction(self, answer: Unrounded, spread: Int, over: Int, under: Int) {
  require @covers_answer(answer, spread), answer.stands_for(over, under)
  claim @covers(over, spread * under, under)

  if @radius is not :infinite {
    spec (center, room) = (signed(answer.is_negative, @center.value()), size_of(@radius) - spread)
    mul_monotonic(center - room, answer.least(), under)
    mul_monotonic(answer.most(), center + room, under)
  }
}

proof fn Ball.holds_near(self, over: Int, spread: Int, under: Int, x: Int, factor: Int) {
  require @covers(over, spread, under), factor > 0, (x - over * factor).abs() <= spread * factor
  claim @holds(x, factor * under)
}

// For centers a and b, xy - ab = (x - a) y + a (y - b).
proof fn product_spread(a: Int, b: Int, x: Int, y: Int, r: Int, s: Int) {
  require (x - a).abs() <= r, (y - b).abs() <= s
  claim (x * y - a * b).abs() <= r * (b.abs() + s) + a.abs() * s

  size_of_product(x - a, y, r, b.abs() + s)
}

proof fn size_of_product(x: Int, y: Int, most_x: Int, most_y: Int) {
  require x.abs() <= most_x, y.abs() <= most_y
  claim (x * y).abs() <= most_x * most_y
}

proof fn quotient_is_at_most(over: Int, under: Int, center: Int, error: Int, largest: Int) {
  require under > 0, (over - center * under).abs() <= error * under, center.abs() + error <= largest
  claim over.abs() <= largest * under
}

// Multiplying by at least 1 / gap gives at least the quotient.
proof fn divided_by_gap(n: Int, gap: Int, reciprocal: Int, product: Int) {
  require n >= 0,
    gap > 0,
    reciprocal * gap >= unity() * unity(),
    product * unity() >= n * reciprocal
  claim product * gap >= n * unity()

  mul_monotonic(n * reciprocal, product * unity(), gap)
}

// The centers are a and b, and the radii r and s.
proof fn Ball.covers_quotient(
  self,
  a: Int,
  b: Int,
  r: Int,
  s: Int,
  error: Int,
  largest: Int,
  spread: Int,
) {
  require 0 <= s < b, size_of(@radius) >= error + spread
  require (a * unity() - @center.value() * b).abs() <= error * b, a.abs() * unity() <= largest * b
  require spread * (b - s) >= r * unity() + largest * s
  claim @covers(a * unity() * (b - s), (r * b + a.abs() * s) * unity(), b * (b - s))

  size_of_product(a * unity() - @center.value() * b, b - s, error * b, b - s)
  mul_monotonic(r * unity() + largest * s, spread * (b - s), b)
}

// For centers a and b, x/y - a/b = ((x - a) b - a (y - b)) / by.
proof fn Ball.holds_quotient(self, a: Int, b: Int, r: Int, s: Int, x: Int, y: Int, under: Int) {
  spec needed = r * b + a.abs() * s

  require 0 <= s < b, r >= 0, under > 0, @radius is not :infinite
  require @covers(a * unity() * (b - s), needed * unity(), b * (b - s))
  require (x - a * under).abs() <= r * under, (y - b * under).abs() <= s * under

  claim y > 0, @holds(x * unity(), y)

  spec (gap, radius) = (b - s, size_of(@radius))
  spec (cross, off, error) =
    (x * b - a * y, a * unity() - @center.value() * b, x * unity() - @center.value() * y)
  prove y >= gap * under and gap * under > 0
  size_of_product(x - a * under, b, r * under, b)
  size_of_product(a, y - b * under, a.abs(), s * under)
  mul_monotonic(gap * under, y, needed * unity())
  size_of_product(cross, unity() * gap, needed * under, unity() * gap)
  size_of_product(off * gap, y, radius * (b * gap) - needed * unity(), y)
  scaling_keeps_order(error, radius * y, b * gap)
  scaling_keeps_order(-error, radius * y, b * gap)
}

// The spread is at least radius / (2 sqrt(low)), with both sides squared.
proof fn steep_enough(radius: Int, low: Int, reciprocal: Int, root: Int, spread: Int) {
  require radius >= 0, low > 0, root >= 0, reciprocal * low >= unity() * unity()
  require root * root >= reciprocal * unity(), 2 * spread * unity() >= radius * root
  claim 4 * spread * spread * (low * unity()) >= (radius * unity()) * (radius * unity())

  product_grows(radius * root, radius * root, 2 * spread * unity(), 2 * spread * unity())
  scaling_keeps_order(4 * spread * spread * unity(), radius * radius * reciprocal, unity())
}

// From any root that's at least that of `low`, a step of `spread` adds at least `radius` to its
// square.
proof fn step_covers(low: Int, radius: Int, root: Int, spread: Int) {
  require root >= 0, spread >= 0, root * root >= low, 4 * spread * spread * low >= radius * radius
  claim 2 * root * spread >= radius

  mul_monotonic(low, root * root, 4 * spread * spread)
}

proof fn Ball.holds_roots_near(self, low: Int, radius: Int, least: Int, most: Int, spread: Int) {
  require radius >= 0,
    spread >= 0,
    0 <= least,
    0 <= most,
    least * least <= low + radius <= most * most
  require 4 * spread * spread * low >= radius * radius,
    @covers(least, spread, 1),
    @covers(most, spread, 1)
  claim @holds_roots(low, low + 2 * radius)

  spec (bottom, top) = (@center.value() - size_of(@radius), @center.value() + size_of(@radius))
  step_covers(low, radius, most, spread)
  product_grows(most + spread, most + spread, top, top)
  if @radius is not :infinite and bottom > 0 and bottom * bottom > low {
    step_covers(low, radius, bottom, spread)
    product_grows(bottom + spread, bottom + spread, least, least)
  }
}
