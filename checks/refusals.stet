// Spoils a large winding in each way that gets it refused, near its start, middle and end, with its
// loops in order and shuffled. Each refusal has to name the right loops, and to come within
// seconds.

import coilfloat {
  CoilError, Fraction, Inductance, Loop, MathError, mutual_inductance, self_inductance,
}
import random
import ../bench/coils
import ./verdicts { Fault }

// The slowest refusal takes under a second, and trying every pair of loops would take a minute.
const time_limit = 10s

fn check(expected: CoilError, build: fn() -> Inductance fails CoilError | MathError) {
  start = Clock.monotonic()
  _ = build() catch CoilError(given) {
    if given != expected { fail Fault.wrong("{given}, and not: {expected}") }
    if Clock.monotonic() - start > time_limit { fail Fault.slow("{given}") }
    return
  }

  fail Fault.wrong("it was accepted, though {expected}")
}

fn replaced(take loops: List<Loop>, at: Size, take other: Loop) -> List<Loop> {
  loops[at] = other
  loops
}

fn check_refusals(loops: List<Loop>) {
  wire = coils.wire()
  beside = loops.map(each => Loop { ..each, position: each.position.add(wire.radius) })
  for at in [1, loops.size / 2, loops.size - 1] {
    (flat, thin) = (
      Loop { ..loops[at], radius: Fraction.from_int(0) },
      Loop { ..loops[at], radius: copy wire.radius },
    )
    check(:radius_not_positive, () => self_inductance(replaced(loops, at, flat), wire))
    check(:wire_too_thick(at), () => self_inductance(replaced(loops, at, thin), wire))
    check(
      :loops_coincide(at, at - 1),
      () => mutual_inductance(replaced(loops, at, beside[at - 1]), beside),
    )
    check(
      :wires_overlap(at - 1, at),
      () => self_inductance(replaced(loops, at, loops[at - 1]), wire),
    )
  }
}

fn main() {
  var loops = coils.winding("0.05", 200, 1000)
  check_refusals(loops)
  var rng = random.new(1)
  rng.shuffle(edit loops)
  check_refusals(loops)
}
