// Sums of linkages to about 80 bits, in vectors of Twofolds. Near loops get a mean, from
// short_means.stet, and far ones get the series in far_series.stet.

import ./ball { Ball }
import ./batches { Batched }
import ./couplings { Batch, Couplings, Measured }
import ./far_series { are_far, far_linkage }
import ./float { Float, Precision }
import ./length { Length }
import ./offset { Offset }
import ./pairs { Pairs, Row, Spots }
import ./short_means { Means, Twofolds, lanes }
import ./short_totals { Total, LaneTotals, max_width }
import ./twofold { Twofold, ample_bits }

// Threads take this many terms at a time.
const part_size = 4096

// A job's lengths need more than Twofolds can hold, so it has to be summed another way.
data BeyondTwofolds {}

// Returns none if the sum can't be as accurate as the width asks.
pub fn sum(terms: any Batched, width: Precision) -> Ball? {
  if width > max_width { return none }
  all = Total.of_parts(terms.shares(), share => {
    var total = Total.zero()
    terms.each(share, :cheap, (pairs, offset) => total.add(total_of(pairs, offset)))
    total
  }) catch BeyondTwofolds(_) {
    return none
  }

  all.tight_ball(width)
}

// A distance in the grid's units, which stands for one that's greater by a power of two. The
// linkages that it gives have to be multiplied by 2^power.
data Distance { value: Twofold, power: Int }

// Beyond this scale, an F64 couldn't hold a linkage. But no other length is then 2^-100 of the
// distance, so the linkage is in proportion to 1 / distance³, to 2^-98 of itself.
const greatest_scale = 200

fn Distance.of(length: Float) -> Distance {
  halvings = max(length.scale() - greatest_scale, 0)
  Distance { value: Twofold.from_float(length.shift(-halvings)), power: -3 * halvings }
}

// An Offset, with its rest rounded.
data Shift { whole: Length, rest: Twofold }

fn total_of(pairs: Pairs, offset: Offset? = none) -> Total {
  var shift: Shift? = none, power = 0
  if offset is some(given) {
    if not (given.has_small_rest() or given.has_vast_rest()) { fail BeyondTwofolds {} }
    rest = Distance.of(given.rest.bound(ample_bits).center)
    (shift, power) = (Shift { whole: given.whole, rest: rest.value }, rest.power)
  }

  total = Total.of_parts(pairs.size.ceil_div(part_size), part => {
    of_part(pairs, shift, part * part_size, min((part + 1) * part_size, pairs.size))
  })

  Total { ..total, power }
}

// The same as `sum`, for loops of which only the radii fit a grid.
pub fn sum_of_couplings(all: Couplings, width: Precision) -> Ball? {
  if width > max_width { return none }
  measured = try all.measured
  var total = Total.zero()
  all.each_batch(batch => total.add(Total.of_parts(batch.size.ceil_div(part_size), part => {
    of_couplings(all, measured, batch, part * part_size, min((part + 1) * part_size, batch.size))
  }))) catch BeyondTwofolds(_) {
    return none
  }

  (try total.tight_ball(width)).mul(Ball.exact(measured.unit), width)
}

fn of_couplings(all: Couplings, measured: Measured, batch: Batch, start: Size, end: Size) -> Total {
  var total = Total.zero(), queue = Queue {}, power = 0
  batch.each_coupling(start, end, (coupling, from, to) => {
    distance = Distance.of(coupling.distance.div(measured.unit, ample_bits))
    if distance.power != power {
      total.add(Total { ..queue.finish(), power })
      (queue, power) = (Queue {}, distance.power)
    }

    weight = Twofold.from_float(coupling.weight).high
    all.each_term(coupling, from, to, (i, j, times) => {
      queue.push(measured.radii[i], measured.radii[j], distance.value, F64(times) * weight)
    })
  })

  total.add(Total { ..queue.finish(), power })
  total
}

fn of_part(pairs: Pairs, shift: Shift?, start: Size, end: Size) -> Total {
  var totals = LaneTotals {}, used = 0
  pairs.each_row(start, end, (row, from, to) => {
    for at in from..to by lanes {
      add_row(edit totals, row, pairs.spots, shift, at, min(to - at, lanes))
    }

    used = max(used, min(to - from, lanes))
  })

  totals.total(used)
}

// Terms that wait until they fill a vector, and the sum of those before them.
data Queue {
  radii: [Length; lanes] = [Length { high: 0.0, low: 0.0 }; lanes],
  others: [Length; lanes] = [Length { high: 0.0, low: 0.0 }; lanes],
  distances: Twofolds = Twofolds {},
  weights: [F64; lanes] = [0.0; lanes],
  size: Size = 0,
  totals: LaneTotals = LaneTotals {},
}

inline fn Queue.push(edit self, radius: Length, other: Length, distance: Twofold, weight: F64) {
  k = @size % lanes
  @radii[k] = radius
  @others[k] = other
  @distances.set(k, distance)
  @weights[k] = weight
  @size += 1
  if k == lanes - 1 { @add_up() }
}

simd fn Queue.add_up(edit self) {
  add_linkages(edit @totals, @weights, k => (@radii[k], @others[k], @distances.get(k)))
}

fn Queue.finish(edit self) -> Total {
  used = min(@size, lanes)

  // The spare lanes repeat a term, with no weight.
  for _ in @size..@size.round_up(lanes) { @push(@radii[0], @others[0], @distances.get(0), 0.0) }

  @totals.total(used)
}

// Returns a value for each lane. The lanes that are left over get the spare one.
inline fn loaded(values: [F64], spare: F64) -> [F64; lanes] {
  require values.size <= lanes

  var out = [spare; lanes]
  if values.size == lanes {
    for k in 0..lanes { out[k] = values[k] }
  } else {
    out[..values.size].copy_from(values)
  }

  out
}

simd fn add_row(
  edit totals: LaneTotals,
  row: Row,
  spots: Spots,
  shift: Shift?,
  at: Size,
  count: Size,
) {
  require 0 < count <= lanes

  // The spare lanes repeat a spot, with no weight.
  radius_highs = loaded(spots.radius_highs[at..at + count], spots.radius_highs[at])
  radius_lows = loaded(spots.radius_lows[at..at + count], spots.radius_lows[at])
  position_highs = loaded(spots.position_highs[at..at + count], spots.position_highs[at])
  position_lows = loaded(spots.position_lows[at..at + count], spots.position_lows[at])
  var weights = loaded(spots.weights[at..at + count], 0.0)

  // Inside a Twofolds, these would keep the loops from being vectorized.
  var z_highs = [0.0; lanes], z_lows = [0.0; lanes]
  if shift is some(Shift { whole, rest }) {
    from = row.position.sub(whole)
    for k in 0..lanes {
      position = Length { high: position_highs[k], low: position_lows[k] }
      z = position.sub(from).rounded().add(rest).tidied()
      (z_highs[k], z_lows[k]) = (z.high, z.low)
    }
  } else {
    for k in 0..lanes {
      z = Length { high: position_highs[k], low: position_lows[k] }.sub(row.position).rounded()
      (z_highs[k], z_lows[k]) = (z.high, z.low)
    }
  }

  for k in 0..lanes { weights[k] *= row.weight }
  add_linkages(edit totals, weights, k => {
    other = row.base.add(Length { high: radius_highs[k], low: radius_lows[k] })
    (row.radius, other, Twofold { high: z_highs[k], low: z_lows[k] })
  })
}

// Adds a linkage to each lane. `lengths` gives a lane's two radii and distance.
inline fn add_linkages(
  edit totals: LaneTotals,
  take weights: [F64; lanes],
  lengths: fn(Int) -> (Length, Length, Twofold),
) {
  (a, b) = squares_of(lengths)

  // Only a distance that was rounded to 0 can seem to put two loops in one place.
  if count_lanes(k => b.highs[k] == 0.0) > 0 { fail BeyondTwofolds {} }
  far = count_lanes(k => are_far(a.highs[k], b.highs[k]))
  if far > 0 { add_by_series(edit totals, edit weights, a, b, lengths) }
  if far < lanes { add_by_means(edit totals, weights, a, b) }
}

inline fn count_lanes(is_counted: fn(Int) -> Bool) -> Int {
  var count = 0
  for k in 0..lanes { count += Int(is_counted(k)) }
  count
}

// Returns A and B, which are the greatest and least distances between each lane's loops, squared.
// They're right to 50u², even with an offset, which is less than a step of the mean moves them.
inline fn squares_of(lengths: fn(Int) -> (Length, Length, Twofold)) -> (Twofolds, Twofolds) {
  var a_highs = [0.0; lanes], a_lows = a_highs, b_highs = a_highs, b_lows = a_highs
  for k in 0..lanes {
    (radius, other, distance) = lengths(k)
    along = distance.square()
    farthest = radius.add(other).rounded().square().add(along)
    nearest = radius.sub(other).rounded().square().add(along)
    (a_highs[k], a_lows[k], b_highs[k], b_lows[k]) =
      (farthest.high, farthest.low, nearest.high, nearest.low)
  }

  (Twofolds { highs: a_highs, lows: a_lows }, Twofolds { highs: b_highs, lows: b_lows })
}

// Adds the lanes whose loops are far apart, and leaves those with no weight.
inline fn add_by_series(
  edit totals: LaneTotals,
  edit weights: [F64; lanes],
  a: Twofolds,
  b: Twofolds,
  lengths: fn(Int) -> (Length, Length, Twofold),
) {
  for k in 0..lanes {
    weight = if are_far(a.highs[k], b.highs[k]) { weights[k] } else { 0.0 }
    weights[k] -= weight
    (radius, other, _) = lengths(k)
    product = radius.rounded().mul(other.rounded())
    arithmetic = a.get(k).add(b.get(k)).scale(0.5)
    add_term(edit totals, k, far_linkage(product, arithmetic), weight)
  }

  totals.count += 1
}

inline fn add_by_means(edit totals: LaneTotals, weights: [F64; lanes], a: Twofolds, b: Twofolds) {
  var means = Means { a, b }
  means.converge()
  step_error = means.step_error()
  for k in 0..lanes {
    limits = means.limits(k)
    add_term(edit totals, k, limits.sum.div(limits.mean, limits.reciprocal), weights[k])
    sum_error = step_error.mul_add(a.highs[k], limits.tail_error)
    totals.errors[k] = (weights[k].abs() * limits.reciprocal).mul_add(sum_error, totals.errors[k])
  }

  totals.count += 1
}

inline fn add_term(edit totals: LaneTotals, k: Int, linkage: Twofold, weight: F64) {
  weighted = linkage.mul(Twofold { high: weight, low: 0.0 })
  totals.values.set(k, totals.values.get(k).add(weighted))
  totals.magnitudes[k] += weighted.high.abs()
}
