// Checks that windings take about as long wherever along the axis they start.

import coilfloat {
  Coil, Float, Fraction, Inductance, Loop, Scientific, mutual_inductance, self_inductance,
  shorted_inductance,
}
import random
import ../bench/coils { winding, wire }
import ./verdicts { Allowance, Times, best_times, check_answer, time_of }

// This is how much longer a job may take from odd starts than from plain ones.
const allowance = Allowance { factor: 5, extra: 50ms }

// A solver exports this for zero.
const solver_zero = "6.123233995736766e-18"

table Job        | digits: Int {
  alone          | 17
  coupled        | 30
  shuffled       | 17
  in_series      | 17
  same_radii     | 40
  unlike_pitches | 17
  spirals        | 17
  bifilar        | 17
  balanced       | 17
}

fn Job.inductance(self, start: Fraction) -> Inductance {
  (zero, beyond) = (Fraction.from_int(0), start.add(Fraction.parse("0.3")))
  match self {
    :alone => self_inductance(winding("0.05", 40, 500, start), wire())
    :coupled => mutual_inductance(winding("0.05", 40, 500, zero), winding("0.02", 10, 200, start))
    :shuffled => {
      var loops = winding("0.05", 10, 500, start) + winding("0.07", 10, 500, zero)
      var rng = random.new(1)
      rng.shuffle(edit loops)
      self_inductance(loops, wire())
    }
    :in_series =>
      self_inductance(winding("0.05", 20, 250, zero) + winding("0.05", 20, 250, beyond), wire())
    :same_radii =>
      mutual_inductance(winding("0.05", 10, 250, beyond), winding("0.05", 10, 250, zero))
    :unlike_pitches =>
      mutual_inductance(winding("0.5", 1, 1000, zero), winding("0.6", 1, 1000, start, "-0.001737"))
    :spirals => mutual_inductance(winding("0.5", 1000, 1, zero), winding("0.5005", 1000, 1, beyond))
    :bifilar => {
      between = start.add(Fraction.parse("0.001"))
      self_inductance(
        winding("0.5", 1, 3000, zero, "0.002") + winding("0.5", 1, 3000, between, "0.002"),
        wire(),
      )
    }
    :balanced => {
      half = winding("0.02", 2, 2000, beyond)
      opposed = half.map(each => Loop { ..each, position: each.position.neg(), turns: -1 })
      mutual_inductance(half + opposed, winding("0.05", 2, 4001, Fraction.from_int(-2)))
    }
  }
}

fn Job.answer(self, start: Str) -> Text {
  "{@inductance(Fraction.parse(start)).to_digits(@digits)}"
}

fn Job.check_time(self, start: Str) {
  times = best_times(() => { _ = @answer(start) }, () => { _ = @answer("0") })
  allowance.check("{@name} from {start}", times)
}

// Two sets of windings are in series, coupled, or have the second shorted.
type Question = in_series | mutual | shorted

fn Question.answer(self, first: [Loop], second: [Loop]) -> Scientific {
  match self {
    :in_series => self_inductance(first + second, wire()).to_digits(17)
    :mutual => mutual_inductance(first, second).to_digits(17)
    :shorted => shorted_inductance(Coil { loops: first }, Coil { loops: second }, wire(), wire())
      .to_digits(17)
  }
}

// Returns five nested pancakes, which start at multiples of the step.
fn pancakes(first: Int, layers: Size, step: Str) -> List<Loop> {
  var loops = List<Loop>()
  for k in first..first + 5 {
    loops += winding("{k}.1", layers, 1, Fraction.parse(step).mul(Fraction.from_int(k + 1)))
  }

  loops
}

fn Question.of_pancakes(self, layers: Size, step: Str) -> Text {
  "{@answer(pancakes(0, layers, step), pancakes(5, layers, step))}"
}

fn Question.check_pancakes(self, layers: Size, expected: Str) {
  times = best_times(
    () => check_answer(@of_pancakes(layers, solver_zero), expected),
    () => { _ = @of_pancakes(layers, "0") },
  )

  allowance.check("pancakes, {self},", times)
}

// These are cos((k + ½)π / 20) / 2, for k from 0 to 9. The other ten are their negatives.
const cosines: List<Text> = [
  "0.4984586668665639880988867043710222100795",
  "0.4861849601988383009168229170593988220013",
  "0.4619397662556433780640915946983941434112",
  "0.4263200821770461107596917290652060679086",
  "0.3802029828000154690872971824224509999444",
  "0.3247240241650918278631603854468814396388",
  "0.2612492823579744324939489400891469117077",
  "0.1913417161825448858642299920151994333807",
  "0.1167226819279527058838722151014354243929",
  "0.03922954786392247251648012299672984934098",
]

fn at_cosines(digits: Int) -> Text {
  var loops = List<Loop>()
  for cosine in cosines {
    start = Fraction.parse("{Float.parse(cosine, 200).to_decimal(digits)}")
    loops += winding("0.1", 250, 2, start) + winding("0.1", 250, 2, start.neg())
  }

  "{Question.in_series.answer(loops, [])}"
}

fn check_cosines() {
  times = best_times(
    () => check_answer(at_cosines(40), "1.0689752791515792e1"),
    () => { _ = at_cosines(17) },
  )

  allowance.check("twenty windings", times)
}

// Where the kth of many windings starts, apart from any whole pitches.
type Starts = plain | solver_zeros | short_decimals | long_decimals | vast

fn Starts.of(self, k: Int) -> Fraction {
  digits = (k + 1).pow(5) * 7_654_321 % 999_999_999_989
  match self {
    :plain => Fraction.from_int(0)
    :solver_zeros => Fraction.parse(solver_zero).mul(Fraction.from_int(k + 1))
    :short_decimals => Fraction.parse("{digits}e-17")
    :long_decimals => Fraction.parse("{digits}{digits}{digits}e-41")
    :vast => Fraction.parse("{k}e300")
  }
}

// Each winding is around the last, beyond it on the same radii, or beyond it and one layer wider.
type Layout = nested | stacked | staggered

// Windings with about 4000 loops in all.
data Many { windings: Int, turns: Int, layout: Layout }

fn Many.time(self, question: Question, starts: Starts) -> Duration {
  layers = 4000.ceil_div(@windings * @turns)
  var coils = [List<Loop>(), List<Loop>()]
  for k in 0..@windings {
    (across, along) = match @layout {
      :nested => (k * layers, 0)
      :stacked => (0, k * (@turns + 1))
      :staggered => (k, k * (@turns + 1))
    }

    start = starts.of(k).add(Fraction.parse("{along}e-3"))
    coils[k % 2] += winding("{100 + across}e-3", layers, @turns, start)
  }

  time_of(() => { _ = question.answer(coils[0], coils[1]) })
}

// Every two windings may take this much longer, for the gap between their starts.
const time_for_each_gap = 80us

fn Many.check_time(self, question: Question, starts: Starts) {
  // Evenly spaced windings on the same radii repeat their spacings, so they have far fewer terms.
  like: Starts = if @layout is :nested { :plain } else { :short_decimals }
  extra = allowance.extra + time_for_each_gap * (@windings * (@windings - 1) / 2)
  Allowance { ..allowance, extra }.check_with_retries("{self}, {question}, from {starts},", _ => {
    Times { taken: @time(question, starts), usual: @time(question, like) }
  })
}

fn check_many_windings() {
  for windings in [3, 9, 100] {
    for j, turns in [1, 2, 7, 8, 40] {
      for layout in Layout.all {
        for i, question in Question.all {
          // Each question gets each kind of start, for some number of turns.
          starts = [Starts.solver_zeros, :long_decimals, :vast][(i + j) % 3]
          Many { windings, turns, layout }.check_time(question, starts)
        }
      }
    }
  }
}

fn main() {
  check_answer(Job.alone.answer(solver_zero), "1.1130420666111257e1")
  check_answer(Job.coupled.answer(solver_zero), "1.63584924228778224968343664952e-1")
  for job in Job.all {
    for start in [solver_zero, "1e-12", "-4.9e-324"] { job.check_time(start) }
  }

  Job.alone.check_time("1e300")
  Question.mutual.check_pancakes(500, "1.5415648407700062e1")
  Question.shorted.check_pancakes(500, "1.9650256853582082e1")
  Question.in_series.check_pancakes(1000, "7.1791898848101824e2")
  check_cosines()
  check_many_windings()
}
