import random
import ./ball { Ball }
import ./exact { ball_of }
import ./float { Float }
import ./length { Length }
import ./samples { any_length }
import ./short_means { relative_error }
import ./short_totals { exactly }
import ./spacing { Spacing }

test "the series is within its share of the bound, up to the nearest loops that it takes" (
  seed: u32,
) {
  var rng = random.new(seed)
  for _ in 0..20 {
    (a, b) = (any_length(edit rng, 45), any_length(edit rng, 45))
    nearest = (2.0 * F64(Int(a)) * F64(Int(b)) / farness).sqrt().to_int_clamped()
    z = nearest + any_length(edit rng, 1 + rng.below(50))
    (product, arithmetic) = (Length.of(a * b).rounded(), Length.of(a * a + b * b + z * z).rounded())
    found = far_linkage(product, arithmetic)
    truth = Spacing.of(Float.from_i128(a), Float.from_i128(b), Float.from_i128(z)).linkage(200)
    expect Ball.around(truth.center, exactly(0.3 * relative_error * found.high))
      .contains(ball_of(found).center)
  }
}
