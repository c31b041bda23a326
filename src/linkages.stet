// Sums of many pairs' linkages, on every core, by the quickest way that's accurate enough.
// A linkage is a mutual inductance divided by μ0 π / 2.
//
// A sum tries short_agm.stet first, where terms are cheap but have only about 80 bits. Otherwise
// its terms go to lanes_agm.stet, many at a time, and any that don't suit lanes go one by one to
// spacing.stet.

import ./ball { Ball }
import ./batches { Batched }
import ./couplings { Coupling, Couplings }
import ./float { Float, Precision, all_bits }
import ./lanes
import ./lanes_agm { Adder, Start }
import ./length { Length }
import ./loop_terms { LoopTerms }
import ./offset { Offset }
import ./pairs { Term }
import ./short_agm
import ./spacing { Spacing }
import ./sums { part_size, sum_of_parts }
import ./twofold { Twofold, ample_bits }

// Returns the sum for all of a job's pairs of loops, in the units of its arrangement.
pub fn of_loops(terms: LoopTerms, width: Precision) -> Ball {
  if terms.shortcut is some(found) and short_agm.sum(found, width) is some(total) {
    return total.mul(Ball.exact(found.unit), width)
  }

  match terms.arrangement {
    :on_grid(_, pairs) => of_pairs(pairs, width)
    :in_sections(found) => of_pairs(found, width).mul(Ball.exact(found.unit), width)
    :in_couplings(all) => of_couplings(all, width)
  }
}

fn of_couplings(all: Couplings, width: Precision) -> Ball {
  if short_agm.sum_of_couplings(all, width) is some(total) { return total }
  var total = Ball.from_int(0)
  all.each_batch(batch => {
    size = min(part_size(batch.size, 4), max_lanes_part)
    sum = sum_of_parts(batch.size, size, width, (start, end) => {
      var part = Ball.from_int(0)
      batch.each_coupling(start, end, (coupling, from, to) => {
        part = part.add(of_coupling(all, coupling, from, to, width), width)
      })

      part
    })

    total = total.add(sum, width + 32)
  })

  total
}

// Adds up a range of a coupling's terms. For lanes, its distance is an offset that they all share.
fn of_coupling(all: Couplings, coupling: Coupling, start: Int, end: Int, width: Precision) -> Ball {
  if end - start >= fewest_in_lanes and all.measured is some(measured) {
    offset = Offset.of(coupling.distance, measured.unit)
    if offset.has_small_rest() {
      (distance, weight) = (Length.of(0), Twofold.from_float(coupling.weight).high)
      var terms = List<Term>()
      all.each_term(coupling, start, end, (i, j, times) => {
        (radius, other_radius) = (measured.radii[i], measured.radii[j])
        terms.push(Term { radius, other_radius, distance, weight: F64(times) * weight })
      })

      return of_terms(terms, offset, width).mul(Ball.exact(measured.unit), width)
    }
  }

  var total = Ball.from_int(0)
  all.each_term(coupling, start, end, (i, j, times) => {
    spacing = Spacing.of(all.radii[i], all.radii[j], coupling.distance)
    add_linkage(edit total, spacing, coupling.weight.exact_mul(Float.from_int(times)), width)
  })

  total
}

fn of_pairs(terms: any Batched, width: Precision) -> Ball {
  if short_agm.sum(terms, width) is some(total) { return total }
  var total = Ball.from_int(0)
  for share in 0..terms.shares() {
    terms.each(share, :dear, (pairs, offset) => {
      size = min(part_size(pairs.size, lanes.count), max_lanes_part)
      sum = sum_of_parts(
        pairs.size,
        size,
        width,
        (start, end) => of_terms(pairs.terms(start, end), offset, width),
      )
      total = total.add(sum, width + 32)
    })
  }

  total
}

// Each part lists its terms, so this limits the memory.
const max_lanes_part = 16 * lanes.count

// Lanes take as long as about this many terms do one by one, however few are in use.
const fewest_in_lanes = 6

fn of_terms(take terms: List<Term>, offset: Offset?, width: Precision) -> Ball {
  var suits_lanes = terms.size >= fewest_in_lanes, rest = 0.0
  if offset is some(given) {
    for edit term in terms { term.distance = term.distance.add(given.whole) }
    if given.has_small_rest() {
      rest = Twofold.from_float(given.rest.bound(ample_bits).center).high
    } else {
      suits_lanes = false
    }
  }

  var total = Ball.from_int(0), starts = List<Start>()
  for term in terms {
    if suits_lanes and Start.of(term, rest) is some(start) {
      starts.push(start)
    } else {
      add_term(edit total, term, offset, width)
    }
  }

  with_starts(total, starts, width, offset)
}

// Adds these terms to the total, in lanes where it can.
fn with_starts(
  take total: Ball,
  take starts: List<Start>,
  width: Precision,
  offset: Offset? = none,
) -> Ball {
  // Every lane takes as many steps as the slowest beside it.
  starts.sort_by(start => start.parameter)
  var adder = if starts.size >= fewest_in_lanes { Adder.new(starts, width, offset) } else { none }
  for batch in starts.chunks(lanes.count) {
    if batch.size >= fewest_in_lanes and edit adder is some(room) and room.add(batch) { continue }
    for start in batch { add_term(edit total, start.term, offset, width) }
  }

  if adder is some(used) { total.add(used.total(), width) } else { total }
}

fn add_term(edit total: Ball, term: Term, offset: Offset?, width: Precision) {
  (a, b) = (Float.from_i128(term.radius.whole()), Float.from_i128(term.other_radius.whole()))
  (z, weight) =
    (Float.from_i128(term.distance.whole()), Float.from_int(term.weight.to_int_clamped()))
  given = offset else return add_linkage(edit total, Spacing.of(a, b, z), weight, width)

  // A linkage is in proportion to its lengths, and these are Floats once they're scaled.
  scale = Float.from_natural(given.rest.denominator)
  distance = z.exact_mul(scale).add(given.rest.numerator, all_bits)
  scaled = Spacing.of(a.exact_mul(scale), b.exact_mul(scale), distance).linkage(width)
  total = total.add(scaled.mul(Ball.exact(weight), width).div(Ball.exact(scale), width), width)
}

fn add_linkage(edit total: Ball, spacing: Spacing, take weight: Float, width: Precision) {
  total = total.add(spacing.linkage(width).mul(Ball.exact(weight), width), width)
}
