// The couplings that involve a sheet, within a coil or between two.
//
// Averaging a linkage over a sheet leaves only its integral's values at the two rims. So a sheet is
// kept as its rims, each weighted by the rise there in turns per length. Rims in one place are
// added up exactly, which leaves nothing of a cut, or of a sheet and its opposite.

import ./ball { Ball }
import ./coil { Coil, common_denominator }
import ./errors { MathError }
import ./float { Float, Precision, all_bits }
import ./fraction { Fraction }
import ./natural { Natural }
import ./rim_distances { each_from_rims }
import ./spacing { Spacing }
import ./sums { part_size, sum_of_parts }
import ./sweep { Mark, Pairing }

// Every length is multiplied by the scale, to make it a Float. The terms aren't stored, but are
// made again for each sum.
pub type SheetTerms { pub readonly scale: Natural, cylinders: List<Cylinder> }

// What each coil has at one radius.
data Cylinder { radius: Float, first: Layer, second: Layer }

data Layer { rims: List<Mark<Fraction>> = [], loops: List<Mark<Fraction>> = [] }

// Returns none if neither coil has a sheet.
pub fn SheetTerms.between(first: Coil, second: Coil) -> SheetTerms? {
  if first.sheets.is_empty() and second.sheets.is_empty() { return none }
  var scale = common_denominator(first.sheets, first.loops)
  scale.make_multiple_of(common_denominator(second.sheets, second.loops))
  cylinders = cylinders_of(layers_of(first, scale), layers_of(second, scale))
  SheetTerms { scale, cylinders }
}

// Each sheet couples once with every sheet, and twice with every loop.
pub fn SheetTerms.within(coil: Coil) -> SheetTerms? {
  if coil.sheets.is_empty() { return none }
  scale = common_denominator(coil.sheets, coil.loops)
  var all = layers_of(coil, scale)
  for _, edit layer in all {
    for edit each in layer.loops { each.weight = each.weight.add(each.weight) }
  }

  cylinders = cylinders_of(layers_of(Coil { sheets: coil.sheets }, scale), all)
  SheetTerms { scale, cylinders }
}

fn cylinders_of(these: Map<Float, Layer>, take those: Map<Float, Layer>) -> List<Cylinder> {
  var cylinders = these.map((radius, layer) => {
    Cylinder { radius, first: layer, second: those.swap_remove(radius) else Layer {} }
  })

  for radius, layer in those {
    cylinders.push(Cylinder { radius, first: Layer {}, second: layer })
  }

  cylinders
}

// Returns the layer at each radius.
fn layers_of(coil: Coil, scale: Natural) -> Map<Float, Layer> {
  var layers = Map<Float, Layer>()
  for sheet in coil.sheets {
    (start, end) = (sheet.start.scaled_by(scale), sheet.end.scaled_by(scale))
    rise = sheet.turns.div(Fraction.from_float(end.sub(start, all_bits)))
    edit layer = layers.get_or_insert(sheet.radius.scaled_by(scale), Layer {})
    layer.rims.push(Mark { position: end, weight: rise.neg() })
    layer.rims.push(Mark { position: start, weight: rise })
  }

  for each in coil.loops {
    mark = Mark { position: each.position.scaled_by(scale), weight: Fraction.from_int(each.turns) }
    layers.get_or_insert(each.radius.scaled_by(scale), Layer {}).loops.push(mark)
  }

  for _, edit layer in layers {
    merge(edit layer.rims)
    merge(edit layer.loops)
  }

  layers
}

// Puts the marks in order, adds up those in one place, and drops any with no weight.
fn merge(edit marks: List<Mark<Fraction>>) {
  marks.sort_with((a, b) => a.position.compare(b.position) < 0)
  for i in 1..marks.size {
    if marks[i].position == marks[i - 1].position {
      earlier = replace(edit marks[i - 1].weight, Fraction.from_int(0))
      marks[i].weight = marks[i].weight.add(earlier)
    }
  }

  marks.retain(mark => mark.weight.sign() != 0)
}

// Whether all of both coils' current is in sheets, and one's is everywhere the same multiple of the
// other's.
pub fn SheetTerms.are_in_proportion(self) -> Bool {
  var known: Fraction? = none
  for Cylinder { first, second, .. } in @cylinders {
    if not (first.loops.is_empty() and second.loops.is_empty()) { return false }
    if first.rims.size != second.rims.size { return false }
    for i, rim in first.rims {
      ratio = rim.weight.div(second.rims[i].weight)
      if rim.position != second.rims[i].position or ratio != (known else ratio) { return false }
      known = ratio
    }
  }

  true
}

// The pairs of one kind that have the same spacing. Those that cancel by symmetry make no term.
data Term { kind: Kind, spacing: Spacing, weight: Fraction }

type Kind = two_rims | rim_and_loop

fn SheetTerms.each_term(self, visit: fn(take Term) fails MathError) {
  for i, a in @cylinders {
    if not a.has_rims() { continue }
    for j, b in @cylinders {
      // Two cylinders that both have rims come up twice.
      if j >= i or not b.has_rims() { a.each_term(b, visit) }
    }
  }
}

fn Cylinder.has_rims(self) -> Bool { not (@first.rims.is_empty() and @second.rims.is_empty()) }

// A linkage is the same whichever coil has which radius, and whichever radius has the rim, so all
// of those are counted together.
fn Cylinder.each_term(self, other: Cylinder, visit: fn(take Term) fails MathError) {
  var of_rims = List<Pairing<Fraction>>(), with_loops = List<Pairing<Fraction>>()
  add_pairings(edit of_rims, edit with_loops, @first, other.second)
  if @radius != other.radius {
    add_pairings(edit of_rims, edit with_loops, other.first, @second)
  }

  each_from_rims(of_rims, :even, (distance, weight) => {
    visit(Term { kind: :two_rims, spacing: Spacing.of(@radius, other.radius, distance), weight })
  })

  each_from_rims(with_loops, :odd, (distance, weight) => {
    visit(Term {
      kind: :rim_and_loop,
      spacing: Spacing.of(@radius, other.radius, distance),
      weight,
    })
  })
}

fn add_pairings(
  edit of_rims: List<Pairing<Fraction>>,
  edit with_loops: List<Pairing<Fraction>>,
  a: Layer,
  b: Layer,
) {
  from a, b

  of_rims.push(Pairing { first: a.rims, second: b.rims })
  with_loops.push(Pairing { first: a.rims, second: b.loops })
  with_loops.push(Pairing { first: b.rims, second: a.loops })
}

fn Term.linkage(self, width: Precision) -> Ball {
  integral = match @kind {
    :two_rims => @spacing.linkage_double_integral(width).neg()
    :rim_and_loop => @spacing.linkage_integral(width)
  }

  integral.mul(@weight.bound(width), width)
}

fn sum_of(terms: [Term], width: Precision) -> Ball {
  sum_of_parts(terms.size, part_size(terms.size, 4), width, (start, end) => {
    var total = Ball.from_int(0)
    for term in terms[start..end] { total = total.add(term.linkage(width), width) }
    total
  })
}

// No more terms than this are stored at once.
const batch_size = 4096

fn SheetTerms.sum(self, width: Precision) -> Ball {
  var total = Ball.from_int(0), batch = List<Term>()
  @each_term(term => {
    batch.push(term)
    if batch.size == batch_size {
      total = total.add(sum_of(batch, width), width)
      batch.clear()
    }
  })

  total.add(sum_of(batch, width), width)
}

// The terms of ordinary sheets cancel fewer bits than this.
const usual_extra_bits = 48

// Returns the sum of the linkages, times the scale.
//
// The terms of a sheet's two rims nearly cancel if it's short or distant. That's made up for here,
// since a greater width from the caller would count against the limit, and slow the loops too.
pub fn SheetTerms.linkage(self, width: Precision) -> Ball {
  var extra = usual_extra_bits, total = @sum(width + extra)
  most = if is_tight(total, width) { extra } else { usual_extra_bits + @most_bits_lost() }
  while extra < most and not is_tight(total, width) {
    decreases most - extra

    extra = min(4 * extra, most)
    total = @sum(width + extra)
  }

  total
}

fn is_tight(ball: Ball, width: Precision) -> Bool {
  error = ball.error() else return false
  error.shift(width).compare(ball.center.abs()) <= 0
}

// For radii a and b and lengths from d to D, a term is at most about a²b² D / d⁴, and a coupling at
// least about a²b² / D³. A sum that cancels by more may be zero, so it's left to the width limit.
// This only decides how tight a bound is.
fn SheetTerms.most_bits_lost(self) -> Int {
  var radii: List<Float> = [Float.zero()], positions = List<Float>()
  for cylinder in @cylinders {
    radii.push(cylinder.radius)
    for layer in [cylinder.first, cylinder.second] {
      for mark in layer.rims + layer.loops { positions.push(mark.position) }
    }
  }

  scales = (scales_of_gaps(radii) + scales_of_gaps(positions)).sorted()
  4 * (scales[scales.size - 1] - scales[0])
}

// Returns the scale of each gap between neighbors, and of each length's gap from the least.
fn scales_of_gaps(take lengths: List<Float>) -> List<Int> {
  lengths.sort_with((a, b) => a.compare(b) < 0)
  lengths.dedup()
  var scales = List<Int>()
  for i in 1..lengths.size {
    for earlier in [0, i - 1] { scales.push(lengths[i].sub(lengths[earlier], 1).scale()) }
  }

  scales
}
