// Checks that windings take about as long wherever along the axis they start.

import coilfloat { Fraction, Inductance, Loop, Winding, Wire, mutual_inductance, self_inductance }
import random
import ./timing { processor_micros }

type Fault = wrong(Text) | slow(Text)

fn winding(
  radius: Str,
  layers: Size,
  turns_per_layer: Size,
  start: Fraction,
  pitch: Str = "0.001",
) -> List<Loop> {
  Winding {
    radius: Fraction.parse(radius),
    pitch: Fraction.parse(pitch),
    turns_per_layer,
    layers,
    start,
  }.loops()
}

fn wire() -> Wire { Wire { radius: Fraction.parse("0.0004") } }

// A solver exports this for zero.
const solver_zero = "6.123233995736766e-18"

table Job        | digits: Int {
  alone          | 17
  coupled        | 30
  shuffled       | 17
  in_series      | 17
  same_radii     | 40
  unlike_pitches | 17
  spirals        | 17
  bifilar        | 17
  balanced       | 17
}

fn Job.inductance(self, start: Fraction) -> Inductance {
  (zero, beyond) = (Fraction.from_int(0), start.add(Fraction.parse("0.3")))
  match self {
    :alone => self_inductance(winding("0.05", 40, 500, start), wire())
    :coupled => mutual_inductance(winding("0.05", 40, 500, zero), winding("0.02", 10, 200, start))
    :shuffled => {
      var loops = winding("0.05", 10, 500, start) + winding("0.07", 10, 500, zero)
      var rng = random.new(1)
      rng.shuffle(edit loops)
      self_inductance(loops, wire())
    }
    :in_series =>
      self_inductance(winding("0.05", 20, 250, zero) + winding("0.05", 20, 250, beyond), wire())
    :same_radii =>
      mutual_inductance(winding("0.05", 10, 250, beyond), winding("0.05", 10, 250, zero))
    :unlike_pitches =>
      mutual_inductance(winding("0.5", 1, 1000, zero), winding("0.6", 1, 1000, start, "-0.001737"))
    :spirals => mutual_inductance(winding("0.5", 1000, 1, zero), winding("0.5005", 1000, 1, beyond))
    :bifilar => {
      between = start.add(Fraction.parse("0.001"))
      self_inductance(
        winding("0.5", 1, 3000, zero, "0.002") + winding("0.5", 1, 3000, between, "0.002"),
        wire(),
      )
    }
    :balanced => {
      half = winding("0.02", 2, 2000, beyond)
      opposed = half.map(each => Loop { ..each, position: each.position.neg(), turns: -1 })
      mutual_inductance(half + opposed, winding("0.05", 2, 4001, Fraction.from_int(-2)))
    }
  }
}

fn Job.answer(self, start: Str) -> Text {
  "{@inductance(Fraction.parse(start)).to_digits(@digits)}"
}

// Returns the least processor time of a few runs, which depends little on what else is running.
fn Job.micros(self, start: Str) -> Int {
  var least = Int.max_value()
  for _ in 0..3 {
    before = processor_micros()
    _ = @answer(start)
    least = min(least, processor_micros() - before)
  }

  least
}

fn Job.check_time(self, start: Str) {
  (usual, taken) = (@micros("0"), @micros(start))
  report = "{@name} took {taken / 1000} ms from {start}, and {usual / 1000} ms from 0"
  if taken > 5 * usual + 50_000 { fail Fault.slow(report) }
  Console.print(report)
}

fn Job.check_answer(self, expected: Str) {
  answer = @answer(solver_zero)
  if answer != expected { fail Fault.wrong(answer) }
}

fn main() {
  Job.alone.check_answer("1.1130420666111257e1")
  Job.coupled.check_answer("1.63584924228778224968343664952e-1")
  for job in Job.all {
    for start in [solver_zero, "1e-12", "-4.9e-324"] { job.check_time(start) }
  }

  Job.alone.check_time("1e300")
}
