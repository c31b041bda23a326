// Sums of Twofolds, with bounds on their errors.

import parallel
import ./ball { Ball }
import ./float { Float, Precision }
import ./radius { Radius }
import ./short_means { Twofolds, lanes, relative_error }
import ./twofold { Twofold, u_squared }

// Beyond this width, a bound would never be tight enough.
pub const max_width = 84

// The magnitude is what the value would be if no terms cancelled. All three are in units of
// 2^power.
pub data Total { value: Twofold, error: F64, magnitude: F64, power: Int = 0 }

pub fn Total.zero() -> Total {
  Total { value: Twofold { high: 0.0, low: 0.0 }, error: 0.0, magnitude: 0.0 }
}

pub fn Total.add(edit self, given: Total) {
  // No term is below 2^-610, so what underflows here is nothing beside the sum's own error.
  if @magnitude == 0.0 or (given.magnitude > 0.0 and given.power > @power) {
    self = @in_units_of(given.power)
  }

  other = given.in_units_of(@power)
  @value = @value.add(other.value.tidied()).tidied()
  @magnitude += other.magnitude
  @error += other.error + @magnitude * 4.0 * u_squared
}

inline fn Total.in_units_of(self, power: Int) -> Total {
  if power == @power { return self }
  n = @power - power
  value = Twofold { high: @value.high.ldexp(n), low: @value.low.ldexp(n) }
  Total { value, error: @error.ldexp(n), magnitude: @magnitude.ldexp(n), power }
}

// Adds up this many parts, on every core.
pub fn Total.of_parts<E>(count: Size, part: pure fn(Int) -> Total fails E) -> Total {
  if count == 1 { return part(0) }
  var total = Total.zero()
  for each in parallel.filled_by(count, part) { total.add(each) }
  total
}

// Returns none if the bound wouldn't be as tight as the width asks, as can happen at the widest.
pub fn Total.tight_ball(self, width: Precision) -> Ball? {
  if @error > @magnitude.ldexp(-width) { none } else { @ball(width) }
}

// The error was itself rounded many times, which a hundredth more covers.
pub fn Total.ball(self, width: Precision) -> Ball {
  value = Ball.exact(exactly(@value.high)).add(Ball.exact(exactly(@value.low)), width)
  value.widen(Radius.covering(exactly(1.01 * @error))).shift(@power)
}

pub fn exactly(x: F64) -> Float {
  Float.from_f64(x) else panic("lengths on a grid can't overflow")
}

// A sum for each lane, with the errors of its terms, and how many times it has been added to.
pub data LaneTotals {
  values: Twofolds = Twofolds {},
  errors: [F64; lanes] = [0.0; lanes],
  magnitudes: [F64; lanes] = [0.0; lanes],
  count: Int = 0,
}

// Adds up the lanes that have been used.
pub fn LaneTotals.total(self, used: Int) -> Total {
  // Each addition left its lane less tidy, and so the next less exact.
  from_adding = F64(@count + 16) * F64(@count + 16) * u_squared
  var total = Total.zero()
  for k in 0..used {
    error = @errors[k] + (relative_error + from_adding) * @magnitudes[k]
    total.add(Total { value: @values.get(k), error, magnitude: @magnitudes[k] })
  }

  total
}
