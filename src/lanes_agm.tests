import random
import ./exact { Exact, exact_f64, holds, is_good_to, power, value_of, whole }
import ./float { Float }
import ./samples { any_length }
import ./spacing { Spacing }

// Loops of any size on a grid, from nearly touching to very far apart.
fn any_term(edit rng: random.Rng, largest_weight: Int) -> Term {
  bits = 1 + rng.below(99)
  radius = any_length(edit rng, bits)
  near = any_length(edit rng, max(bits - rng.below(12), 0))
  other = if rng.below(2) == 0 { radius + near } else { any_length(edit rng, 1 + rng.below(99)) }
  distance = [0, near, any_length(edit rng, 1 + rng.below(99))][rng.below(3)]
  Term {
    radius: Length.of(radius),
    other_radius: Length.of(other),
    distance: Length.of(1 << 99).sub(Length.of((1 << 99) - distance)),
    weight: F64(1 + rng.below(largest_weight)),
  }
}

fn plain_sum(terms: [Term], width: Precision) -> Ball {
  var total = Ball.from_int(0)
  for term in terms {
    [a, b, z] = [term.radius, term.other_radius, term.distance].map(x => Float.from_i128(x.whole()))
      else panic("three")
    weight = Ball.from_int(term.weight.to_int_clamped())
    total = total.add(Spacing.of(a, b, z).linkage(width).mul(weight, width), width)
  }

  total
}

// The total isn't rounded to anything near the width, so that can't hide a wrong bound.
fn check(terms: [Term], width: Precision) {
  kept = terms.filter(term => Start.of(term) is not none)
  starts = kept.filter_map(term => Start.of(term))
  if starts.is_empty() { return }
  var adder = Adder.new(starts, width) else panic("the width is in range")
  for batch in starts.chunks(count) { expect adder.add(batch) }
  adder.width = 2 * width + 600
  expect holds(adder.total(), value_of(plain_sum(kept, width + 600).center))
  if kept.all(term => term.weight > 0.0) { expect is_good_to(adder.total(), width - 2) }
}

test "a sum is within its bound, and the bound is tight" (seed: u32, bits: u8) {
  var rng = random.new(seed)
  (size, largest) = ([1, 1, 3, 17][rng.below(4)], [1, 1000, (1 << 53) - 1][rng.below(3)])
  check(List.filled_by(size, _ => any_term(edit rng, largest)), 1 + Int(bits) + 200 * rng.below(2))
}

test "it is at every width, whatever bits its size has to spare" {
  (a, z) = each((1000, 1), (1000, 700), (3, 1000))
  term = Term {
    radius: Length.of(a),
    other_radius: Length.of(a + 1),
    distance: Length.of(z),
    weight: -3.0,
  }

  for width in 170..340 { check([term], width) }
}

test "it is in the smaller base too" {
  var rng = random.new(5)
  check(List.filled_by(4, _ => any_term(edit rng, 9)), 5200)
}

test "loops that are too near, and widths that are too great, are left to others" {
  term = Term {
    radius: Length.of(1 << 20),
    other_radius: Length.of(1 << 20),
    distance: Length.of(1),
    weight: 1.0,
  }

  expect Start.of(term) is none
  start = Start.of(Term { ..term, distance: term.radius }) else panic("these aren't too near")
  expect Adder.new([start], 30_000) is none
}

test "digits that are too large to multiply exactly are noticed, and add nothing" {
  (a, z) = (Length.of(1000), Length.of(700))
  term = Term { radius: a, other_radius: a, distance: z, weight: 1.0 }
  start = Start.of(term) else panic("these aren't too near")
  var adder = Adder.new([start], 8000) else panic("the width is in range")

  // That's far too many digits for this base.
  adder.base = Base.new(24)
  expect not adder.add([start]) and adder.total() == Ball.from_int(0)
}

// Real errors are far below this, so only the formula itself can show that none is left out.
test "the bound covers what the derivation allows, for every term of every batch" (
  seed: u32,
  bits: u8,
) {
  var rng = random.new(seed)
  terms = List.filled_by(40, _ => any_term(edit rng, 1000))
  starts = terms.filter_map(term => Start.of(Term {
    ..term,
    weight: term.weight * F64(2 * rng.below(2) - 1),
  }))

  var adder = Adder.new(starts, Int(bits) + 1) else panic("the width is in range")
  var allowed = whole(0)
  for batch in starts.chunks(1 + rng.below(count)) {
    precision = precision_for(batch, adder.width)
    steps = adder.converge(batch, max(adder.base.size_for(precision), short_size), precision)
      else panic("the digits are ordinary")
    expect adder.add(batch)
    for start in batch {
      (a, b, z) = (scaled(start, 0), scaled(start, 1), scaled(start, 2))
      (nearest, farthest) =
        (a.sub(b).mul(a.sub(b)).add(z.mul(z)), a.add(b).mul(a.add(b)).add(z.mul(z)))
      expect farthest.compare(power(2, -4).mul(whole(999)).div(whole(1000))) >= 0
        and farthest.compare(whole(1001).div(whole(4000))) <= 0
      expect nearest.mul(farthest).compare(power(2, -start.product_zeros)) >= 0

      // (2^(steps + 2) δ + 2ε) / mean + 32δ × linkage, where δ = 16ε / P₀.
      delta = whole(16).div(nearest.mul(farthest)).round(2, 30, :down)
      units = power(2, steps + 2)
        .mul(delta)
        .add(whole(2))
        .mul(power(2, mean_zeros))
        .add(whole(64).mul(delta))
      allowed = allowed.add(units.mul(power(2, -precision)).mul(exact_f64(start.factor.abs())))
        .round(2, 60, :down)
    }
  }

  expect value_of(adder.error.to_float() else panic("it's finite")).compare(allowed) >= 0
}

fn scaled(start: Start, i: Int) -> Exact {
  exact_f64(start.lengths[i].high).add(exact_f64(start.lengths[i].low))
}

test "a sum is within its bound for the nearest and longest loops, with the largest weights" {
  radius = each(i128(1) << 20, (1 << 100) - 1, i128(23) << 95)
  var term = Term {
    radius: Length.of(radius),
    other_radius: Length.of(radius),
    distance: Length.of(2 * radius),
    weight: F64((1 << 52) - 1),
  }

  farthest = term
  while Start.of(Term { ..term, distance: Length.of(term.distance.whole() * 9 / 10) }) is not none {
    term.distance = Length.of(term.distance.whole() * 9 / 10)
  }

  for width in [1, 100, 3400] {
    check([term], width)
    check([term, farthest, Term { ..term, weight: -term.weight }], width)
  }
}
