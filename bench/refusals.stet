// Refusing a large coil has to be quick, as working out its inductance is.

import coilfloat { CoilError, Fraction, Winding, Wire, self_inductance }

const time_limit = 5s

fn main() -> u8 {
  (radius, pitch) = (Fraction.parse("0.05"), Fraction.parse("0.001"))
  loops = Winding { radius, pitch, turns_per_layer: 1000, layers: 100 }.loops()
  start = Clock.monotonic()
  _ = self_inductance(loops + [loops[99_999]], Wire {
    radius: Fraction.parse("0.0004"),
  }) catch CoilError(given) {
    Console.print("{given}, after {Clock.monotonic() - start}")
    return u8(given != :wires_overlap(99_999, 100_000) or Clock.monotonic() - start > time_limit)
  }

  1
}
