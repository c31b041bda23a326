// Checks that large jobs with sheets take only seconds.

import coilfloat { Coil, Fraction, Loop, Sheet, coil_mutual_inductance, coil_self_inductance }
import random
import ../bench/coils { metres, winding, wire }
import ./verdicts { Fault, check_answer, time_of }

// This is of processor time.
const time_limit = 10s

type Job = pairs | stack | pickup | short_sheet_and_uneven_loops | unlike_lengths

// Lengths are in micrometres.
fn sheet_at(radius: Int, start: Int, end: Int, turns: Int) -> Sheet {
  Sheet {
    radius: metres(radius, -6),
    start: metres(start, -6),
    end: metres(end, -6),
    turns: Fraction.from_int(turns),
  }
}

fn drawn_coil(edit rng: random.Rng) -> Coil {
  (radius, start) = (10_000 + rng.below(990_000), rng.below(1_000_000))
  Coil { sheets: [sheet_at(radius, start, start + 1 + rng.below(1_000_000), 100)] }
}

fn Job.run(self) {
  var rng = random.new(1)
  match self {
    :pairs => for _ in 0..300 {
      _ = coil_mutual_inductance(drawn_coil(edit rng), drawn_coil(edit rng)).to_digits(1000)
    }
    :stack => {
      sheets = List.filled_by(200, i => sheet_at(50_050 + 100 * i, 0, 50_000, 5))
      check_answer("{coil_self_inductance(Coil { sheets }).to_digits(17)}", "1.1180842773712850e-1")
    }
    :pickup => {
      coil = Coil { loops: winding("0.05", 40, 500) }
      pickup = Coil { sheets: [sheet_at(20_000, 100_000, 300_000, 200)] }
      check_answer("{coil_mutual_inductance(coil, pickup).to_digits(17)}", "1.2012155897597638e-2")
    }
    :short_sheet_and_uneven_loops => {
      loops = List.filled_by(10_000, i => Loop {
        radius: metres(50, -3),
        position: metres(15_000 * i + rng.below(2000), -7),
      })

      // Loops are far slower beyond this width, so the sheet mustn't need a greater one.
      sheet = Sheet { ..sheet_at(20_000, 0, 0, 200), end: metres(1, -30) }
      _ = coil_self_inductance(Coil { loops, sheets: [sheet] }, wire())
        .to_digits(17, width_limit: 80)
    }
    :unlike_lengths => {
      ends = List.filled_by(401, i => (i << 50) + rng.below(1 << 49))
      sheets = List.filled_by(400, i => sheet_at(1 << 56, ends[i], ends[i + 1], 3))
      _ = coil_self_inductance(Coil { sheets }).to_digits(17)
    }
  }
}

fn main() {
  for job in Job.all {
    start = Clock.monotonic()
    taken = time_of(() => job.run())
    report = "{job.name} took {Clock.monotonic() - start}, and {taken} of processor time"
    if taken > time_limit { fail Fault.slow(report) }
    Console.print(report)
  }
}
