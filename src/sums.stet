// Sums of balls, shared among the cores.

import parallel
import ./ball { Ball }
import ./errors { MathError }
import ./float { Precision }

// Adds up `count` terms, in parts of this size. The parts don't depend on the number of cores, so
// the bound doesn't either.
pub fn sum_of_parts(
  count: Size,
  part_size: Size,
  width: Precision,
  sum: pure fn(Size, Size) -> Ball fails MathError,
) -> Ball {
  require part_size > 0

  if count <= part_size { return sum(0, count) }
  parts = parallel.filled_by(count.ceil_div(part_size), part => {
    sum(part * part_size, min((part + 1) * part_size, count))
  })

  var total = Ball.from_int(0)
  for part in parts { total = total.add(part, width + 32) }
  total
}

// Returns a size that makes enough parts to share out, unless they'd be smaller than this.
pub fn part_size(count: Size, smallest: Size) -> Size {
  require smallest > 0

  max(count / 64, 1).round_up(smallest)
}
