// Plain versions of the functions that come from the mean. They add up power series in lib/big's
// integers, and are right to far more bits than any test's width.

import big { Integer }
import ./exact { Exact, power, whole }

// Unless they're told otherwise, they keep this many bits after the point.
const usual_places = 600

// Adds up weight(n) × the nth term, where term 0 is 1 and ratio(n) leads from term n - 1 to term n.
fn series(places: Int, ratio: fn(Int) -> Exact, weight: fn(Int) -> Exact) -> Exact {
  unit = power(2, places).over
  var term = copy unit, total = Integer.from_int(0), n = 0
  while not term.is_zero() {
    total = total.add(times(term, weight(n)))
    n += 1
    term = times(term, ratio(n))
  }

  Exact { over: total, under: unit }
}

fn times(n: Integer, factor: Exact) -> Integer {
  n.mul(factor.over).div_rounded(factor.under, :down) else panic("a denominator isn't 0")
}

fn fraction(over: Int, under: Int) -> Exact { whole(over).div(whole(under)) }

// Euler's series, 2 (1 + 1/3 + 1·2 / 3·5 + …).
pub fn pi(places: Int = usual_places) -> Exact {
  series(places, n => fraction(n, 2 * n + 1), _ => whole(2))
}

// This and the next converge well for |m| <= 1/2.
pub fn elliptic_k(m: Exact, places: Int = usual_places) -> Exact {
  pi(places).mul(series(places, n => elliptic_ratio(m, n), _ => fraction(1, 2)))
}

pub fn elliptic_e(m: Exact, places: Int = usual_places) -> Exact {
  pi(places).mul(series(places, n => elliptic_ratio(m, n), n => fraction(1, 2 - 4 * n)))
}

// Term j is the average of sin^2j θ, times the coefficient of s^j in 1 / ((1 - ns) sqrt(1 - ms)).
// For |n| and |m| up to 1/2, it's below (j + 1) / 2^j.
pub fn elliptic_pi(n: Exact, m: Exact) -> Exact {
  unit = power(2, usual_places).over
  var of_k = copy unit, term = copy unit, total = copy unit
  for j in 1..usual_places {
    of_k = times(of_k, elliptic_ratio(m, j))
    term = times(term, n.mul(fraction(2 * j - 1, 2 * j))).add(of_k)
    total = total.add(term)
  }

  pi().mul(Exact { over: total, under: unit.mul_int(2) })
}

fn elliptic_ratio(m: Exact, n: Int) -> Exact { m.mul(fraction((2 * n - 1).pow(2), 4 * n * n)) }

// Takes out a power of 2, and then uses ln y = 2 atanh((y - 1) / (y + 1)).
pub fn ln(x: Exact, places: Int = usual_places) -> Exact {
  twos = x.over.magnitude.bit_length() - x.under.magnitude.bit_length()
  if whole(1).sub(x).abs().compare(fraction(1, 2)) < 0 { return ln_near_one(x, places) }
  ln_near_one(x.div(power(2, twos)), places).add(ln_near_one(whole(2), places).mul(whole(twos)))
}

fn ln_near_one(y: Exact, places: Int) -> Exact {
  z = y.sub(whole(1)).div(y.add(whole(1)))
  z.mul(series(places, _ => z.mul(z), n => fraction(2, 2 * n + 1)))
}

// Two loops' mutual inductance, divided by μ0 π / 2. It's a²b² / ρ³ × F(3/2, 3/2; 3; 4ab / ρ²),
// where ρ is the greatest distance between them and F is the hypergeometric series.
pub fn linkage(a: Int, b: Int, distance: Int, places: Int) -> Exact {
  squared = (a + b).pow(2) + distance.pow(2)
  scaled = whole(squared).mul(power(4, places)).over.magnitude.sqrt().to_integer()
  farthest = Exact { over: scaled, under: power(2, places).over }
  sum = series(
    places,
    n => fraction(a * b * (2 * n + 1).pow(2), squared * n * (n + 2)),
    _ => whole(1),
  )
  sum.mul(fraction((a * b).pow(2), squared)).div(farthest)
}
