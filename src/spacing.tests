import ./exact { is_good_to }

const reference: Str = embed "../tests/reference/integrals.txt"

fn spacing_of(a: Str, b: Str, distance: Str) -> Spacing {
  Spacing.of(Float.parse(a, 64), Float.parse(b, 64), Float.parse(distance, 64))
}

test "both integrals hold what quadrature makes of Maxwell's formula, at every width" {
  [a, b, z, once, twice] = each(reference.lines()).words().list() else panic("five words")
  (spacing, level) = (spacing_of(a, b, z), spacing_of(a, b, "0"))
  for width in 1..=120 {
    single = spacing.linkage_integral(width)
    double = spacing.linkage_double_integral(width).sub(level.linkage_double_integral(width), width)
    for (bound, truth) in [(single, once), (double, twice)] {
      expect bound.contains(Float.parse(truth, 200))
      expect width < 40 or is_good_to(bound, width - 32)
    }

    expect level.linkage_integral(width) == Ball.from_int(0)
  }
}
