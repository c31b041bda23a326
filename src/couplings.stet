// The pairs of a coil's loops, where they don't fit a grid. Pairs with the same spacing are one
// term, and the terms are made as they're needed.

import ./errors { MathError }
import ./facings { Facing, Site }
import ./float { Float, all_bits }
import ./pairs { NoRoom }
import ./ranks { Ranked, RankedLoop }
import ./spacing { Spacing }

// The sum of the products of turns, over the pairs with one spacing.
pub data Coupling { spacing: Spacing, weight: Float }

// What the loops of one radius contribute by themselves. The weight is the sum of their turns².
pub data Ring { radius: Float, weight: Float }

// No more couplings than this are stored at once.
pub const batch_size = 1 << 16

// Radii at which the first coil has one and the same layer, and so does the second.
data Sleeve { radii: List<Float>, first: List<Site>, second: List<Site> }

pub type Couplings { sleeves: List<Sleeve>, pub readonly is_one_coil: Bool }

pub fn Couplings.between(coils: Ranked) -> Couplings {
  Couplings { sleeves: sleeves_of(coils), is_one_coil: false }
}

pub fn Couplings.within(coil: Ranked) -> Couplings {
  Couplings { sleeves: sleeves_of(coil), is_one_coil: true }
}

// The ranks of a layer's positions, in order, with their turns.
type Profile = List<(Size, Int)>

fn sleeves_of(coils: Ranked) -> List<Sleeve> {
  (these, those) =
    (profiles_of(coils.first, coils.radii.size), profiles_of(coils.second, coils.radii.size))
  var alike = Map<(Profile, Profile), List<Float>>()
  for rank, radius in coils.radii {
    alike.get_or_insert((these[rank], those[rank]), []).push(radius)
  }

  alike.map(((first, second), radii) => Sleeve {
    radii,
    first: sites_of(first, coils.positions),
    second: sites_of(second, coils.positions),
  })
}

fn profiles_of(loops: [RankedLoop], radii: Size) -> List<Profile> {
  var profiles = List.filled(radii, Profile())
  for each in loops {
    if each.turns != 0 { profiles[each.radius].push((each.position, each.turns)) }
  }

  for edit profile in profiles { profile.sort() }
  profiles
}

fn sites_of(profile: Profile, positions: [Float]) -> List<Site> {
  profile.map(((rank, turns)) => Site { position: positions[rank], turns: Float.from_int(turns) })
}

// Returns the first coil's rings.
pub fn Couplings.rings(self) -> List<Ring> {
  @sleeves.flat_map(sleeve => {
    var weight = Float.zero()
    for site in sleeve.first {
      weight = weight.add(site.turns.exact_mul(site.turns), all_bits)
    }

    sleeve.radii.map(radius => Ring { radius, weight })
  })
}

// Returns all the terms, unless there are more than this many.
pub fn Couplings.list(self, most: Size) -> List<Coupling>? {
  @batches(most, refuse_batch) catch NoRoom(_) { return none }
}

fn refuse_batch(_batch: [Coupling]) { fail NoRoom {} }

// Gives the terms to `spill` in batches of this size, except that it returns the last batch.
pub fn Couplings.batches<E>(
  self,
  size: Size,
  spill: fn([Coupling]) fails E | MathError,
) -> List<Coupling> {
  var batch = List<Coupling>()
  @each_term((radius, other, distance, weight) => {
    if batch.size >= size {
      spill(batch)
      batch.clear()
    }

    batch.push(Coupling { spacing: Spacing.of(radius, other, distance), weight })
  })

  batch
}

// Visits each term's two radii, distance and weight.
fn Couplings.each_term<E>(self, visit: fn(Float, Float, Float, Float) fails E | MathError) {
  for i, a in @sleeves {
    own = Facing { first: a.first, second: if @is_one_coil { a.first } else { a.second } }
    facings.each_distance([own], (distance, weight) => {
      // Two radii can be either way around. One radius at a distance of 0 is a loop and itself.
      doubled = weight.shift(1)
      for k, radius in a.radii {
        if not distance.is_zero() { visit(radius, radius, distance, weight) }
        for other in a.radii[..k] { visit(other, radius, distance, doubled) }
      }
    })

    for b in @sleeves[..i] {
      @each_distance(a, b, (distance, weight) => {
        for radius in a.radii {
          for other in b.radii { visit(other, radius, distance, weight) }
        }
      })
    }
  }
}

// Visits the distances between a radius of one sleeve and a radius of another, either way around.
fn Couplings.each_distance<E>(
  self,
  a: Sleeve,
  b: Sleeve,
  visit: fn(Float, Float) fails E | MathError,
) {
  if @is_one_coil {
    facings.each_distance(
      [Facing { first: a.first, second: b.first }],
      (distance, weight) => visit(distance, weight.shift(1)),
    )
  } else {
    facings.each_distance(
      [Facing { first: a.first, second: b.second }, Facing { first: b.first, second: a.second }],
      visit,
    )
  }
}
