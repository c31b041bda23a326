// Each loop's own inductance, which is that of a thin ring of wire.

import ./ball { Ball }
import ./coil { Current }
import ./float { Float, Precision, all_bits }
import ./grid { Point }
import ./short_rings
import ./sums { part_size, sum_of_parts }

// What the loops of one radius contribute by themselves. The weight is the sum of their turns².
pub data Ring { radius: Float, weight: Float }

// What the loops of one coil contribute by themselves.
pub data Rings { each: List<Ring>, wire_radius: Float, current: Current }

// The points are sorted.
pub fn rings_of(points: [Point]) -> List<Ring> {
  points.chunks_by(point => point.radius).map(layer => Ring {
    radius: Float.from_i128(layer[0].radius),
    weight: Float.from_int(layer.sum(point => point.turns * point.turns)),
  })
}

// Returns the rings' own inductance, divided by μ0.
pub fn Rings.length(self, width: Precision) -> Ball {
  if short_rings.sum_of_rings(@each, @wire_radius, @current.ring_quarters, width) is some(total) {
    return total
  }

  wire_radius = Ball.exact(@wire_radius)
  offset = Ball.from_int(@current.ring_quarters).shift(-2)
  sum_of_parts(@each.size, part_size(@each.size, 1), width, (start, end) => {
    var total = Ball.from_int(0)
    for ring in @each[start..end] {
      logarithm = Ball.exact(ring.radius).shift(3).div(wire_radius, width).ln(width)
      factor = Ball.exact(ring.radius.mul(ring.weight, all_bits))
      total = total.add(logarithm.sub(offset, width).mul(factor, width), width)
    }

    total
  })
}
