// The sample coils. Their names give lengths in millimetres.

import coilfloat {
  Fraction, Inductance, Loop, Precision, Winding, Wire, mutual_inductance, self_inductance,
}

pub data Sample { name: Text, inductance: Inductance }

pub fn all() -> List<Sample> { loop_pairs() + solenoids() + pickups() }

// Returns the sample's line in the table.
pub fn Sample.row(self, digits: Precision) -> Text { "{@name}\t{@inductance.to_digits(digits)}" }

fn mm(length: Int) -> Fraction { Fraction.from_int(length).div(Fraction.from_int(1000)) }

// A loop of radius 100, and another at 1 to 2^19 from it. Solvers lose digits at both extremes.
fn loop_pairs() -> List<Sample> {
  var samples = List<Sample>()
  first = [Loop { radius: mm(100), position: mm(0) }]
  for radius in 20..=200 by 20 {
    for doublings in 0..20 {
      distance = 1 << doublings
      second = Loop { radius: mm(radius), position: mm(distance) }
      name = "loops radius={radius} distance={distance}"
      samples.push(Sample { name, inductance: mutual_inductance(first, [second]) })
    }
  }

  samples
}

// The self-inductance of coils of up to 800 turns, wound at a pitch of 1 with wire 0.8 thick.
fn solenoids() -> List<Sample> {
  var samples = List<Sample>()
  wire = Wire { radius: Fraction.parse("0.0004") }
  for radius in [10, 25, 50, 100] {
    for layers in 1..=4 {
      for turns in [10, 25, 50, 100, 200] {
        winding = Winding { radius: mm(radius), pitch: mm(1), turns_per_layer: turns, layers }
        name = "solenoid radius={radius} layers={layers} turns={turns}"
        samples.push(Sample { name, inductance: self_inductance(winding.loops(), wire) })
      }
    }
  }

  samples
}

// A pickup coil that moves out along the axis of two opposed loops, whose fields nearly cancel.
fn pickups() -> List<Sample> {
  var samples = List<Sample>()
  gradient_coil = [
    Loop { radius: mm(150), position: mm(130), turns: 100 },
    Loop { radius: mm(150), position: mm(-130), turns: -100 },
  ]

  for start in 0..200 by 10 {
    pickup = Winding { radius: mm(5), pitch: mm(1), turns_per_layer: 10, start: mm(start) }
    name = "pickup start={start}"
    samples.push(Sample { name, inductance: mutual_inductance(gradient_coil, pickup.loops()) })
  }

  samples
}
