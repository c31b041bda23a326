// The pairs of a coil's loops, where they don't fit a grid. Pairs with the same spacing are one
// term. Layers of a winding have the same positions, so each of their distances is worked out once,
// exactly, and serves all their radii.

import ./errors { MathError }
import ./float { Float, all_bits }
import ./layer_distances { Site, each_between_layers }
import ./length { Length }
import ./natural { Natural }
import ./ranks { Ranked, RankedLoop }
import ./rings { Ring }
import ./room { NoRoom }
import ./sweep { Pairing }

// The terms at one distance, between each radius of one sleeve and each of another. The weight is
// the sum of the products of turns.
pub data Coupling { sleeve: Size, other: Size, distance: Float, weight: Float, terms_before: Size }

// Its size is the number of terms.
pub data Batch { couplings: List<Coupling> = [], size: Size = 0 }

// No more couplings than this are stored at once.
pub const batch_size = 1 << 16

// The ranks of radii at which the first coil has one and the same layer, and so does the second.
data Sleeve { radii: List<Size>, first: List<Site>, second: List<Site> }

// The radii as whole numbers of a unit, which vectors need.
pub data Measured { unit: Float, radii: List<Length> }

// Every length has been multiplied by the scale.
pub type Couplings {
  pub readonly scale: Natural,
  pub readonly radii: List<Float>,
  pub readonly measured: Measured?,
  sleeves: List<Sleeve>,
  pub readonly is_one_coil: Bool,
  // Unless they're all here, they're counted again for each sum.
  stored: Batch? = none,
}

pub fn Couplings.of(coils: Ranked, is_one_coil: Bool) -> Couplings {
  measured = coils.unit().map(unit => Measured { unit, radii: coils.radii_in(unit).map(Length.of) })
  Couplings {
    scale: coils.scale,
    radii: coils.radii,
    measured,
    sleeves: sleeves_of(coils),
    is_one_coil,
  }
}

// The ranks of a layer's positions, in order, with their turns.
type RankedLayer = List<(Size, Int)>

fn sleeves_of(coils: Ranked) -> List<Sleeve> {
  (these, those) =
    (layers_of(coils.first, coils.radii.size), layers_of(coils.second, coils.radii.size))
  var alike = Map<(RankedLayer, RankedLayer), List<Size>>()
  for rank in 0..coils.radii.size {
    alike.get_or_insert((these[rank], those[rank]), []).push(rank)
  }

  alike.map(((first, second), radii) => Sleeve {
    radii,
    first: sites_of(first, coils.positions),
    second: sites_of(second, coils.positions),
  })
}

fn layers_of(loops: [RankedLoop], radii: Size) -> List<RankedLayer> {
  var layers = List.filled(radii, RankedLayer())
  for each in loops {
    if each.turns != 0 { layers[each.radius].push((each.position, each.turns)) }
  }

  for edit layer in layers { layer.sort() }
  layers
}

fn sites_of(layer: RankedLayer, positions: [Float]) -> List<Site> {
  layer.map(((rank, turns)) => Site { position: positions[rank], weight: Float.from_int(turns) })
}

// Returns the first coil's rings.
pub fn Couplings.rings(self) -> List<Ring> {
  @sleeves.flat_map(sleeve => {
    var weight = Float.zero()
    for site in sleeve.first {
      weight = weight.add(site.weight.exact_mul(site.weight), all_bits)
    }

    sleeve.radii.map(rank => Ring { radius: @radii[rank], weight })
  })
}

// Returns how many loops there would be if each sleeve had only one radius.
pub fn Couplings.sites(self) -> Int {
  @sleeves.sum(sleeve => sleeve.first.size + sleeve.second.size)
}

// Stores all the couplings, or returns false if there are more than this many.
pub fn Couplings.store(edit self, most: Size) -> Bool {
  @stored = @batches(most, refuse_batch) catch NoRoom(_) { return false }
  true
}

fn refuse_batch(_batch: Batch) { fail NoRoom {} }

pub fn Couplings.each_batch<E>(self, visit: fn(Batch) fails E | MathError) fails E | MathError {
  if @stored is some(all) { return visit(all) }
  visit(@batches(batch_size, visit))
}

// Gives the couplings to `spill` in batches of this many, except that it returns the last batch.
fn Couplings.batches<E>(self, count: Size, spill: fn(Batch) fails E | MathError) -> Batch {
  var batch = Batch {}
  @each_two_sleeves((sleeve, other) => @each_distance(sleeve, other, (distance, weight) => {
    (radii, others) = (@sleeves[sleeve].radii.size, @sleeves[other].radii.size)
    size = if sleeve != other {
      radii * others
    } else {
      radii * (radii - 1) / 2 + if distance.is_zero() { 0 } else { radii }
    }

    if size == 0 { return }
    if batch.couplings.size >= count {
      spill(batch)
      batch = Batch {}
    }

    batch.couplings.push(Coupling { sleeve, other, distance, weight, terms_before: batch.size })
    batch.size += size
  }))

  batch
}

// Visits every two sleeves that have pairs, once. That may be a sleeve and itself.
fn Couplings.each_two_sleeves<E>(self, visit: fn(Size, Size) fails E | MathError) {
  var with_second = List<Size>()
  for j, b in @sleeves {
    if @is_one_coil or not b.second.is_empty() { with_second.push(j) }
  }

  for i, a in @sleeves {
    if a.first.is_empty() { continue }
    for j in with_second {
      comes_twice = @is_one_coil or not (a.second.is_empty() or @sleeves[j].first.is_empty())
      if j <= i or not comes_twice { visit(i, j) }
    }
  }
}

// Visits the distances between a radius of one sleeve and a radius of another, either way around.
// Within one sleeve, it's only one way around.
fn Couplings.each_distance<E>(
  self,
  sleeve: Size,
  other: Size,
  visit: fn(Float, Float) fails E | MathError,
) {
  (a, b) = (@sleeves[sleeve], @sleeves[other])
  if sleeve == other {
    own = Pairing { first: a.first, second: if @is_one_coil { a.first } else { a.second } }
    each_between_layers([own], visit)
  } else if @is_one_coil {
    each_between_layers(
      [Pairing { first: a.first, second: b.first }],
      (distance, weight) => visit(distance, weight.shift(1)),
    )
  } else {
    each_between_layers(
      [Pairing { first: a.first, second: b.second }, Pairing { first: b.first, second: a.second }],
      visit,
    )
  }
}

// Visits the couplings that have the terms from start to end, each with that range of its own
// terms.
pub fn Batch.each_coupling<E>(self, start: Size, end: Size, visit: fn(Coupling, Int, Int) fails E) {
  first = @couplings.partition_point(coupling => coupling.terms_before <= start) - 1
  for i in max(first, 0)..@couplings.size {
    (before, after) = (@couplings[i].terms_before, @couplings.get(i + 1)?.terms_before else @size)
    if before >= end { break }
    visit(@couplings[i], max(start, before) - before, min(end, after) - before)
  }
}

// Visits a range of a coupling's terms, each as the ranks of two radii and a multiple of the
// weight.
pub inline fn Couplings.each_term<E>(
  self,
  coupling: Coupling,
  start: Int,
  end: Int,
  visit: fn(Size, Size, Int) fails E,
) {
  (radii, others) = (@sleeves[coupling.sleeve].radii[..], @sleeves[coupling.other].radii[..])

  // Two radii of one sleeve can be either way around. One radius at a distance of 0 is a loop and
  // itself.
  (is_own, is_apart) = (coupling.sleeve == coupling.other, not coupling.distance.is_zero())
  var before = 0
  for k, radius in radii {
    if before >= end { break }
    size = if is_own { k + Int(is_apart) } else { others.size }
    for j in max(start - before, 0)..min(end - before, size) {
      visit(radius, others[j], if is_own and j != k { 2 } else { 1 })
    }

    before += size
  }
}
