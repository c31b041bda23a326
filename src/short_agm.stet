// Sums of linkages, and of rings' logarithms, to about 80 bits, in vectors of Twofolds.
//
// A step takes the squares A and B to B' = sqrt(AB) and A' = (U + B') / 2, where U = (A + B) / 2.
// They start 4-tidy, and each step adds at most 3 to that. So after n steps, each has moved them by
// at most δ = (3n + 9)² u² of their values. As in fixed_agm.stet, the mean is then right to 32δ of
// its value, and the sum to 2^(n + 3) δ of the first A. The first squares are right to 50u², even
// with an offset, which is less than a step moves them.
//
// The sum for loops that are far apart is a tiny part of their A, so they get a series instead.

import parallel
import ./ball { Ball }
import ./batches { Batched }
import ./couplings { Batch, Couplings, Measured }
import ./errors { MathError }
import ./float { Float, Precision }
import ./grid { length_bits }
import ./length { Length }
import ./offset { Offset, ample_bits, rounded }
import ./pairs { Pairs, Row, Spots }
import ./radius { Radius }
import ./rings { Ring }
import ./twofold { Twofold }

// Beyond this width, a bound would never be tight enough.
const max_width = 84

// This many terms go side by side, which keeps the processor busy while each waits for its root.
const lanes = 32

// Threads take this many terms at a time.
const part_size = 4096

// Steps go on until A - B is below 2^-20 of B.
const closeness = 1.0 / F64(1 << 20)

// What's then left out, and the steps' own errors, come to less than this much of a quotient.
const relative_error = 1.0 / F64(1 << 43) / F64(1 << 43)

// No lengths on a grid need this many steps.
const max_steps = 14

const u_squared = 1.0 / F64(1 << 53) / F64(1 << 53)

// The magnitude is what the value would be if no terms cancelled. All three are in units of
// 2^power.
data Total { value: Twofold, error: F64, magnitude: F64, power: Int = 0 }

fn Total.zero() -> Total {
  Total { value: Twofold { high: 0.0, low: 0.0 }, error: 0.0, magnitude: 0.0 }
}

fn Total.add(edit self, given: Total) {
  // No term is below 2^-610, so what underflows here is nothing beside the sum's own error.
  if @magnitude == 0.0 or (given.magnitude > 0.0 and given.power > @power) {
    self = @in_units_of(given.power)
  }

  other = given.in_units_of(@power)
  @value = @value.add(other.value.tidied()).tidied()
  @magnitude += other.magnitude
  @error += other.error + @magnitude * 4.0 * u_squared
}

inline fn Total.in_units_of(self, power: Int) -> Total {
  if power == @power { return self }
  n = @power - power
  value = Twofold { high: @value.high.ldexp(n), low: @value.low.ldexp(n) }
  Total { value, error: @error.ldexp(n), magnitude: @magnitude.ldexp(n), power }
}

// Adds up this many parts, on every core.
fn Total.of_parts(count: Size, part: pure fn(Int) -> Total fails MathError) -> Total {
  if count == 1 { return part(0) }
  var total = Total.zero()
  for each in parallel.filled_by(count, part) { total.add(each) }
  total
}

// Returns none if the bound wouldn't be as tight as the width asks, as can happen at the widest.
fn Total.tight_ball(self, width: Precision) -> Ball? {
  if @error > @magnitude.ldexp(-width) { none } else { @ball(width) }
}

pub fn sum(terms: any Batched, width: Precision) -> Ball? {
  if width > max_width { return none }
  all = Total.of_parts(terms.shares(), share => {
    var total = Total.zero()
    terms.each(share, :cheap, (pairs, offset) => total.add(total_of(pairs, offset)))
    total
  })

  all.tight_ball(width)
}

// A distance in the grid's units, which stands for one that's greater by a power of two. The
// linkages that it gives have to be multiplied by 2^power.
data Distance { value: Twofold, power: Int }

// Beyond this scale, an F64 couldn't hold a linkage. But no other length is then 2^-100 of the
// distance, so the linkage is in proportion to 1 / distance³, to 2^-98 of itself.
const greatest_scale = 200

fn Distance.of(length: Float) -> Distance {
  halvings = max(length.scale() - greatest_scale, 0)
  Distance { value: rounded(length.shift(-halvings)), power: -3 * halvings }
}

// An Offset, with its rest rounded.
data Shift { whole: Length, rest: Twofold }

// The error is infinite if the offset needs more than F64s can hold.
fn total_of(pairs: Pairs, offset: Offset? = none) -> Total {
  var shift: Shift? = none, power = 0
  if offset is some(given) {
    if not (given.has_small_rest() or given.has_vast_rest()) {
      return Total { ..Total.zero(), error: F64.infinity() }
    }

    rest = Distance.of(given.rest.bound(ample_bits).center)
    (shift, power) = (Shift { whole: given.whole, rest: rest.value }, rest.power)
  }

  total = Total.of_parts(pairs.size.ceil_div(part_size), part => {
    of_part(pairs, shift, part * part_size, min((part + 1) * part_size, pairs.size))
  })

  Total { ..total, power }
}

// The same as `sum`, for loops of which only the radii fit a grid.
pub fn sum_of_couplings(all: Couplings, width: Precision) -> Ball? {
  if width > max_width { return none }
  measured = try all.measured
  var total = Total.zero()
  all.each_batch(batch => total.add(Total.of_parts(batch.size.ceil_div(part_size), part => {
    of_couplings(all, measured, batch, part * part_size, min((part + 1) * part_size, batch.size))
  })))

  (try total.tight_ball(width)).mul(Ball.exact(measured.unit), width)
}

fn of_couplings(all: Couplings, measured: Measured, batch: Batch, start: Size, end: Size) -> Total {
  var total = Total.zero(), queue = Queue {}, power = 0
  batch.each_coupling(start, end, (coupling, from, to) => {
    distance = Distance.of(coupling.distance.div(measured.unit, ample_bits))
    if distance.power != power {
      total.add(Total { ..queue.finish(), power })
      (queue, power) = (Queue {}, distance.power)
    }

    weight = rounded(coupling.weight).high
    all.each_term(coupling, from, to, (i, j, times) => {
      queue.push(measured.radii[i], measured.radii[j], distance.value, F64(times) * weight)
    })
  })

  total.add(Total { ..queue.finish(), power })
  total
}

// The error was itself rounded many times, which a hundredth more covers.
fn Total.ball(self, width: Precision) -> Ball {
  value = Ball.exact(exactly(@value.high)).add(Ball.exact(exactly(@value.low)), width)
  value.widen(Radius.covering(exactly(1.01 * @error))).shift(@power)
}

fn exactly(x: F64) -> Float {
  Float.from_f64(x) else panic("lengths on a grid can't overflow")
}

// A Twofold for each lane.
data Twofolds { highs: [F64; lanes] = [0.0; lanes], lows: [F64; lanes] = [0.0; lanes] }

inline fn Twofolds.get(self, k: Int) -> Twofold { Twofold { high: @highs[k], low: @lows[k] } }

inline fn Twofolds.set(edit self, k: Int, x: Twofold) { (@highs[k], @lows[k]) = (x.high, x.low) }

// A Length for each lane.
data Lengths { highs: [F64; lanes] = [0.0; lanes], lows: [F64; lanes] = [0.0; lanes] }

inline fn Lengths.get(self, k: Int) -> Length { Length { high: @highs[k], low: @lows[k] } }

inline fn Lengths.set(edit self, k: Int, x: Length) { (@highs[k], @lows[k]) = (x.high, x.low) }

// A sum for each lane, with the errors of its terms, and how many times it has been added to.
data Totals {
  values: Twofolds = Twofolds {},
  errors: [F64; lanes] = [0.0; lanes],
  magnitudes: [F64; lanes] = [0.0; lanes],
  count: Int = 0,
}

// Adds up the lanes that have been used.
fn Totals.total(self, used: Int) -> Total {
  // Each addition left its lane less tidy, and so the next less exact.
  from_adding = F64(@count + 16) * F64(@count + 16) * u_squared
  var total = Total.zero()
  for k in 0..used {
    error = @errors[k] + (relative_error + from_adding) * @magnitudes[k]
    total.add(Total { value: @values.get(k), error, magnitude: @magnitudes[k] })
  }

  total
}

fn of_part(pairs: Pairs, shift: Shift?, start: Size, end: Size) -> Total {
  var totals = Totals {}, used = 0
  pairs.each_row(start, end, (row, from, to) => {
    for at in from..to by lanes { totals.add(row, pairs.spots, shift, at, min(to - at, lanes)) }
    used = max(used, min(to - from, lanes))
  })

  totals.total(used)
}

// Terms that wait until they fill a vector, and the sum of those before them.
data Queue {
  radii: Lengths = Lengths {},
  others: Lengths = Lengths {},
  distances: Twofolds = Twofolds {},
  weights: [F64; lanes] = [0.0; lanes],
  size: Size = 0,
  totals: Totals = Totals {},
}

inline fn Queue.push(edit self, radius: Length, other: Length, distance: Twofold, weight: F64) {
  k = @size % lanes
  @radii.set(k, radius)
  @others.set(k, other)
  @distances.set(k, distance)
  @weights[k] = weight
  @size += 1
  if k == lanes - 1 { @add_up() }
}

simd fn Queue.add_up(edit self) {
  @totals.add_terms(@weights, k => (@radii.get(k), @others.get(k), @distances.get(k)))
}

fn Queue.finish(edit self) -> Total {
  used = min(@size, lanes)

  // The spare lanes repeat a term, with no weight.
  for _ in @size..@size.round_up(lanes) {
    @push(@radii.get(0), @others.get(0), @distances.get(0), 0.0)
  }

  @totals.total(used)
}

// Returns a value for each lane. The lanes that are left over get the spare one.
inline fn loaded(values: [F64], spare: F64) -> [F64; lanes] {
  require values.size <= lanes

  var out = [spare; lanes]
  if values.size == lanes {
    for k in 0..lanes { out[k] = values[k] }
  } else {
    out[..values.size].copy_from(values)
  }

  out
}

simd fn Totals.add(edit self, row: Row, spots: Spots, shift: Shift?, at: Size, count: Size) {
  require 0 < count <= lanes

  // The spare lanes repeat a spot, with no weight.
  radius_highs = loaded(spots.radius_highs[at..at + count], spots.radius_highs[at])
  radius_lows = loaded(spots.radius_lows[at..at + count], spots.radius_lows[at])
  position_highs = loaded(spots.position_highs[at..at + count], spots.position_highs[at])
  position_lows = loaded(spots.position_lows[at..at + count], spots.position_lows[at])
  var weights = loaded(spots.weights[at..at + count], 0.0)

  // Inside a Twofolds, these would keep the loops from being vectorized.
  var z_highs = [0.0; lanes], z_lows = [0.0; lanes]
  if shift is some(Shift { whole, rest }) {
    from = row.position.sub(whole)
    for k in 0..lanes {
      position = Length { high: position_highs[k], low: position_lows[k] }
      z = position.sub(from).rounded().add(rest).tidied()
      (z_highs[k], z_lows[k]) = (z.high, z.low)
    }
  } else {
    for k in 0..lanes {
      z = Length { high: position_highs[k], low: position_lows[k] }.sub(row.position).rounded()
      (z_highs[k], z_lows[k]) = (z.high, z.low)
    }
  }

  for k in 0..lanes { weights[k] *= row.weight }
  @add_terms(weights, k => {
    other = row.base.add(Length { high: radius_highs[k], low: radius_lows[k] })
    (row.radius, other, Twofold { high: z_highs[k], low: z_lows[k] })
  })
}

// `lengths` gives each lane's two radii and distance.
inline fn Totals.add_terms(
  edit self,
  take weights: [F64; lanes],
  lengths: fn(Int) -> (Length, Length, Twofold),
) {
  var a_highs = [0.0; lanes], a_lows = a_highs, b_highs = a_highs, b_lows = a_highs
  var unusual = 0
  for k in 0..lanes {
    (radius, other, distance) = lengths(k)
    along = distance.square()
    farthest = radius.add(other).rounded().square().add(along)
    nearest = radius.sub(other).rounded().square().add(along)
    (a_highs[k], a_lows[k], b_highs[k], b_lows[k]) =
      (farthest.high, farthest.low, nearest.high, nearest.low)
    unusual |= Int(nearest.high == 0.0) | Int(are_far(farthest.high, nearest.high))
  }

  var means = Means {
    a: Twofolds { highs: a_highs, lows: a_lows },
    b: Twofolds { highs: b_highs, lows: b_lows },
  }

  if unusual != 0 {
    // Only a distance that was rounded to 0 can seem to put two loops in one place.
    var coincide = 0, near = 0
    for k in 0..lanes {
      coincide |= Int(b_highs[k] == 0.0)

      // Each lane has its weight in one way's sum, and none in the other's.
      is_far = are_far(a_highs[k], b_highs[k])
      weight = if is_far { weights[k] } else { 0.0 }
      weights[k] -= weight
      near |= Int(not is_far)
      (radius, other, _) = lengths(k)
      product = radius.rounded().mul(other.rounded())
      arithmetic = means.a.get(k).add(means.b.get(k)).scale(0.5)
      @add_term(k, far_linkage(product, arithmetic), weight)
    }

    @count += 1
    if coincide != 0 { @errors[0] = F64.infinity() }
    if coincide != 0 or near == 0 { return }
  }

  means.converge()
  step_error = 8.0 * means.times * F64((3 * means.steps + 9) * (3 * means.steps + 9)) * u_squared
  for k in 0..lanes {
    limits = means.limits(k)
    @add_term(k, limits.sum.div(limits.mean, limits.reciprocal), weights[k])
    sum_error = step_error.mul_add(a_highs[k], limits.tail_error)
    @errors[k] = (weights[k].abs() * limits.reciprocal).mul_add(sum_error, @errors[k])
  }

  @count += 1
}

inline fn Totals.add_term(edit self, k: Int, linkage: Twofold, weight: F64) {
  weighted = linkage.mul(Twofold { high: weight, low: 0.0 })
  @values.set(k, @values.get(k).add(weighted))
  @magnitudes[k] += weighted.high.abs()
}

// Loops are far apart if (A - B) / (A + B) is at most this.
const farness = 1.0 / 64.0

inline fn are_far(a: F64, b: F64) -> Bool { a - b <= farness * (a + b) }

// Returns the linkage of far loops, given the product of their radii and U. With s = (ab / U)²,
// it's s sqrt(U) F(3/4, 5/4; 2; 4s), in which nothing cancels.
//
// Here 4s is at most about 2^-12, and F's coefficients shrink. So its terms from s⁸ on are below
// 2^-96, and those from s³ on are below 2^-38, which an F64 has to 2^-88. The Twofolds' own errors
// are under 2^-93. That's all within `relative_error`.
inline fn far_linkage(product: Twofold, arithmetic: Twofold) -> Twofold {
  s = product.div(arithmetic, 1.0 / arithmetic.high).square().tidied()
  var tail = far_series[7]
  for n in reverse 3..7 { tail = tail.mul_add(s.high, far_series[n]) }
  second = Twofold.sum(far_series[2], tail * s.high)
  first = Twofold { high: far_series[1], low: 0.0 }.add(second.mul(s))
  s.add(s.square().mul(first)).mul(arithmetic.sqrt()).tidied()
}

// The coefficients of s⁰ to s⁷ in F, which are exact.
const far_series: [F64; 8] = far_coefficients()

fn far_coefficients() -> [F64; 8] {
  var series = [1.0; 8]
  for n in 1..8 {
    series[n] = series[n - 1] * F64((4 * n - 1) * (4 * n + 1)) / F64(4 * n * (n + 1))
  }

  series
}

// Salamin's estimate of ln s is too large by less than 4 / s² of itself, and so by under 2^-92 once
// a ratio of more than 8 has been doubled this many times.
const lift = 44

// Returns the sum of weight × radius × (ln(8 radius / wire_radius) - quarters / 4), or none if the
// numbers aren't a grid's or the bound wouldn't be as tight as the width asks.
pub fn sum_of_rings(rings: [Ring], wire_radius: Float, quarters: Int, width: Precision) -> Ball? {
  if width > max_width { return none }
  total = try bound_of_rings(rings, wire_radius, quarters, width + 16)
  if total.error() is some(error) and error.shift(width).compare(total.center) <= 0 {
    total
  } else {
    none
  }
}

fn bound_of_rings(rings: [Ring], wire_radius: Float, quarters: Int, width: Precision) -> Ball? {
  // The mean from a and this is a × AGM(1, 4 / s), where s is 2^lift × 8a / wire_radius.
  thin = (try twofold_of(wire_radius)).scale(0.5.ldexp(-lift))
  var lengths = Total.zero(), totals = Totals {}
  for batch in rings.chunks(lanes) {
    var radii = Twofolds { highs: [thin.high; lanes] }, factors = Twofolds {}
    for k, ring in batch {
      radius = try twofold_of(ring.radius)
      factor = radius.mul(try twofold_of(ring.weight)).tidied()
      radii.set(k, radius)
      factors.set(k, factor)
      lengths.add(Total {
        value: factor,
        error: 8.0 * u_squared * factor.high,
        magnitude: factor.high,
      })
    }

    totals.add_rings(radii, factors, thin.square())
  }

  logarithms = totals.total(min(rings.size, lanes)).ball(width).mul(Ball.pi(width), width).shift(-1)
  lifted = Ball.ln_2(width).mul(Ball.from_int(lift), width)
  offset = lifted.add(Ball.from_int(quarters).shift(-2), width)
  logarithms.sub(offset.mul(lengths.ball(width), width), width)
}

// Returns none unless x is a whole number that would fit a grid.
fn twofold_of(x: Float) -> Twofold? {
  if x.exponent < 0 or x.scale() > length_bits { return none }
  Length.of((try x.mantissa.to_i128()) << x.exponent).rounded()
}

// Adds factor × radius / mean.
simd fn Totals.add_rings(edit self, radii: Twofolds, factors: Twofolds, thin_squared: Twofold) {
  b = Twofolds { highs: [thin_squared.high; lanes], lows: [thin_squared.low; lanes] }
  var means = Means { a: radii, b }
  for k in 0..lanes { means.a.set(k, means.a.get(k).square()) }
  means.converge()
  for k in 0..lanes {
    limits = means.limits(k)
    term = radii.get(k).mul(factors.get(k)).div(limits.mean, limits.reciprocal).tidied()
    @values.set(k, @values.get(k).add(term))
    @magnitudes[k] += term.high
  }

  @count += 1
}

// A mean for each lane.
data Means {
  a: Twofolds,
  b: Twofolds,
  // The last A - B, and the sum of those so far, each times 2^(n - 1).
  gaps: [F64; lanes] = [0.0; lanes],
  sums: Twofolds = Twofolds {},
  steps: Int = 0,
  // This is 2^steps.
  times: F64 = 1.0,
}

inline fn Means.converge(edit self) {
  for _ in 0..max_steps {
    var far = 0
    for k in 0..lanes {
      root = @a.get(k).mul(@b.get(k)).sqrt()
      (half_mean, half_root) = (@a.get(k).add(@b.get(k)).scale(0.25), root.scale(0.5))
      gap = half_mean.sub(half_root)
      @a.set(k, half_mean.add(half_root))
      @b.set(k, root)
      @sums.set(k, @sums.get(k).add(gap.scale(@times)))
      @gaps[k] = gap.high + gap.low
      far |= Int(@gaps[k] > closeness * root.high)
    }

    (@steps, @times) = (@steps + 1, 2.0 * @times)
    if far == 0 { return }
  }

  panic("every mean converges")
}

data Limits { mean: Twofold, reciprocal: F64, sum: Twofold, tail_error: F64 }

// With g = (A - B)² / 16U, which is below 2^-44 of U, the squared mean is U - 3g / 2, to within
// 2g² / U. The rest of the sum is 2^steps × g (1 + 9g / 8U), which an F64 has to 2^-46 of itself.
inline fn Means.limits(self, k: Int) -> Limits {
  arithmetic = @a.get(k).add(@b.get(k)).scale(0.5)
  root = arithmetic.high.sqrt()
  reciprocal = 1.0 / root
  quarter = 0.25 * @gaps[k] * reciprocal
  g = quarter * quarter
  rest = @times * g.mul_add(1.125 * g * reciprocal * reciprocal, g)
  left = (-root).mul_add(root, arithmetic.high) + (-1.5).mul_add(g, arithmetic.low)
  Limits {
    mean: Twofold { high: root, low: 0.5 * left * reciprocal },
    reciprocal,
    sum: Twofold.sum(@sums.highs[k], @sums.lows[k] + rest),
    tail_error: rest / F64(1 << 46),
  }
}
