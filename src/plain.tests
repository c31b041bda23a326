// The plain versions that inductances and their terms are tested against. They visit every pair of
// loops, in exact numbers, and run the mean on balls.

import ./agm
import ./ball { Ball }
import ./coil { CoilError, Loop, Wire }
import ./fraction { Fraction }
import ./grid { Point }

// The inductance, and what it would be if none of its terms cancelled.
pub data Total { value: Ball, magnitude: Ball }

fn Total.add(edit self, term: Ball, turns: Int, other_turns: Int, width: Int) {
  weighted = term.mul(Ball.from_int(turns), width).mul(Ball.from_int(other_turns), width)
  @value = @value.add(weighted, width)
  @magnitude = @magnitude.add(Ball.exact(weighted.center.abs()), width)
}

fn square(x: Fraction) -> Fraction { x.mul(x) }

fn nearest_squared(a: Loop, b: Loop) -> Fraction {
  square(a.radius.sub(b.radius)).add(square(a.position.sub(b.position)))
}

fn mu_0(width: Int) -> Ball { Ball.pi(width).div(Ball.from_int(2_500_000), width) }

fn maxwell(a: Loop, b: Loop, width: Int) -> Ball {
  nearest = nearest_squared(a, b).bound(width)
  gap = a.radius.mul(b.radius).bound(width).shift(2)
  limits = agm.converge(nearest.add(gap, width).sqrt(width), nearest, gap, width)
  limits.sum.div(limits.mean, width).mul(mu_0(width), width).mul(Ball.pi(width), width).shift(-1)
}

pub fn between(first: [Loop], second: [Loop], width: Int) -> Total {
  if first.any(a => a.radius.sign() <= 0) or second.any(b => b.radius.sign() <= 0) {
    fail CoilError.radius_not_positive
  }

  var total = Total { value: Ball.from_int(0), magnitude: Ball.from_int(0) }
  for i, a in first {
    for j, b in second {
      if nearest_squared(a, b).sign() == 0 { fail CoilError.loops_coincide(i, j) }
      total.add(maxwell(a, b, width), a.turns, b.turns, width)
    }
  }

  total
}

pub fn of_coil(loops: [Loop], wire: Wire, width: Int) -> Total {
  if wire.radius.sign() <= 0 or loops.any(a => a.radius.sign() <= 0) {
    fail CoilError.radius_not_positive
  }

  if loops.find_where(a => wire.radius.sub(a.radius.div(Fraction.from_int(2))).sign() > 0)
      is some(i) {
    fail CoilError.wire_too_thick(i)
  }

  touching = square(wire.radius.add(wire.radius))
  offset = Ball.from_int(wire.current.ring_quarters).shift(-2)
  var total = Total { value: Ball.from_int(0), magnitude: Ball.from_int(0) }
  for j, b in loops {
    for i, a in loops[..j] {
      if nearest_squared(a, b).sub(touching).sign() < 0 { fail CoilError.wires_overlap(i, j) }
      total.add(maxwell(a, b, width).shift(1), a.turns, b.turns, width)
    }

    ring = b.radius.div(wire.radius).bound(width).shift(3).ln(width).sub(offset, width)
    total.add(
      ring.mul(b.radius.bound(width), width).mul(mu_0(width), width),
      b.turns,
      b.turns,
      width,
    )
  }

  total
}

// The smaller radius, the larger one, and the distance.
pub type Counts = Map<(i128, i128, i128), Int>

pub fn count(edit counts: Counts, a: i128, b: i128, distance: i128, weight: Int) {
  counts.get_or_insert((min(a, b), max(a, b), distance.abs()), 0) += weight
}

// Returns the weight of each spacing, where that isn't zero.
pub fn plain_counts(first: [Point], second: [Point], is_one_coil: Bool) -> Counts {
  var counts = Counts()
  for i, a in first {
    for j, b in second {
      if not (is_one_coil and i == j) {
        count(edit counts, a.radius, b.radius, a.position - b.position, a.turns * b.turns)
      }
    }
  }

  counts.retain((_, weight) => weight != 0)
  counts
}
