# coilfloat
Binary floats of any precision, and coil inductances whose every digit can be trusted. It has its own long integers, arithmetic, square roots, pi, logarithms, complete elliptic integrals and decimal conversion. A calculation carries an error bound, and is repeated at greater width until both ends of the bound round alike.

Add it to a Stet program with `stet add PATH/TO/THIS/FOLDER lab/coilfloat`.

## Inductances
```stet
import lab/coilfloat { Fraction, Loop, Winding, Wire }

fn main() {
  // Lengths are exact fractions of a metre, and inductances are in henries.
  near = Loop { radius: Fraction.parse("0.25"), position: Fraction.parse("0") }
  far = Loop { radius: Fraction.parse("0.2"), position: Fraction.parse("0.1") }
  mutual = coilfloat.mutual_inductance([near], [far])
  Console.print("{mutual.to_digits(30)}")  // 2.48787359042189326227398867540e-7

  (radius, pitch) = (Fraction.parse("0.02"), Fraction.parse("0.001"))
  loops = Winding { radius, pitch, turns_per_layer: 4, layers: 2 }.loops()
  coil = coilfloat.self_inductance(loops, Wire { radius: Fraction.parse("0.0005") })
  Console.print("{coil.to_digits(20)}")  // 4.6656416116632885690e-6
}
```
The digits are those of a model. Loops act on each other as filaments, by Maxwell's formula. A loop's own inductance is that of a thin ring of wire, μ0 a (ln(8a/r) − 7/4), or with 2 for 7/4 if the wire has `current: :surface`. A real ring differs from that by terms of order (r/a)². Every radius has to be positive, and the wire's may be at most half of any loop's. Wires may touch but not overlap, and loops mustn't coincide. μ0 is exactly 4π × 10⁻⁷ H/m. A loop may have several `turns`, and negative ones are wound the other way.

A mutual inductance is given as exactly 0 only if its pairs cancel radius for radius and distance for distance, as a gradiometer's do against a coil that's centred on it. NOTES.md lists all the exact zeros. **Any other zero fails with `Unsettled`,** whose `bound` is a tiny ball around zero, since no width can show that it's exact. One is a loop of radius 0.1 against a bucking pair in its plane, with 2 turns of radius 0.05 and −1 of radius 0.2.

## Current sheets
A sheet is a cylinder of no thickness, with its turns spread evenly along it. A `Coil` is any mix of loops and sheets in series.
```stet
import lab/coilfloat { Coil, Fraction, Loop, Sheet, Wire }

fn main() {
  sheet = Sheet {
    radius: Fraction.parse("0.05"),
    start: Fraction.parse("0"),
    end: Fraction.parse("0.1"),
    turns: Fraction.parse("100"),
  }

  solenoid = Coil { sheets: [sheet] }
  own = coilfloat.coil_self_inductance(solenoid)
  Console.print("{own.to_digits(20)}")  // 6.7944587950186010537e-4

  pickup = Loop { radius: Fraction.parse("0.02"), position: Fraction.parse("0.03") }
  mutual = coilfloat.coil_mutual_inductance(solenoid, Coil { loops: [pickup] })
  Console.print("{mutual.to_digits(20)}")  // 1.0665818177987344749e-6

  // Only loops need a wire.
  trim = Loop { radius: Fraction.parse("0.0506"), position: Fraction.parse("0.1008"), turns: -3 }
  wire = Wire { radius: Fraction.parse("0.0005") }
  trimmed = coilfloat.coil_self_inductance(Coil { loops: [trim], sheets: [sheet] }, wire)
  Console.print("{trimmed.to_digits(20)}")  // 6.5676626602039179496e-4
}
```
A sheet couples by Maxwell's formula, averaged over its length, and its own inductance is Lorenz's. Its turns may be fractional, zero or negative, and its ends may come in either order. A `Winding`'s `sheets()` gives one for each layer. A solid block of current isn't modelled, though a stack of sheets comes near one.

Sheets may abut, overlap or be identical. In a mutual inductance, a loop may lie on a sheet or its rim. In a self-inductance, each has to be at least a wire's diameter from every loop's filament. One that's nearer, one with equal ends, or loops with no wire, fail with a `SheetError`. Other refusals are a `CoilError`, as they are for loops alone.

## A second coil shorted
A transformer's leakage is its primary's self-inductance while the secondary is shorted. A shorted shield or turn lowers a magnet's in the same way.
```stet
import lab/coilfloat { Coil, Fraction, Loop, Sheet, Wire }

fn main() {
  (start, end) = (Fraction.parse("0"), Fraction.parse("0.1"))
  inner = Sheet { radius: Fraction.parse("0.05"), start, end, turns: Fraction.parse("100") }
  outer = Sheet { radius: Fraction.parse("0.06"), start, end, turns: Fraction.parse("50") }
  primary = Coil { sheets: [inner] }
  leakage = coilfloat.shorted_inductance(primary, Coil { sheets: [outer] })
  Console.print("{leakage.to_digits(20)}")  // 2.7572687675312804748e-4

  // A coil with loops needs its own wire, as `first_wire` or `second_wire`.
  turn = Coil { loops: [Loop { radius: Fraction.parse("0.06"), position: Fraction.parse("0.05") }] }
  wire = Wire { radius: Fraction.parse("0.001") }
  lowered = coilfloat.shorted_inductance(primary, turn, second_wire: wire)
  Console.print("{lowered.to_digits(20)}")  // 5.3745258973044376145e-4
}
```
The answer is L₁ − M² / L₂, or L₁ if L₂ is zero. The second coil has no resistance, and one current flows through all of it. A refusal of L₁, L₂ or M is passed on, in that order.

After those, coils that overlap fail with an `OverlapError`, which names a part of each. Two loops overlap if their filaments are nearer than the sum of their wires' radii. A loop overlaps a sheet if any of the sheet is nearer its filament than its wire's radius. Parts may touch, and sheets may overlap sheets.

The call gives a `ShortedInductance`, which has an `Inductance`'s `to_digits`, `to_bits` and `bound`. Loops are modelled as filaments and thin rings, so the formula can be negative even though nothing overlaps, as when one coil closely surrounds the other's very thick wire. Those three then fail with `NegativeInductance`.

## Floats, and calculations of your own
```stet
import lab/coilfloat { Ball, Float, Unsettled }

fn main() {
  // A Float is exact. Each operation is told how many bits to keep, and rounds once.
  third = Float.from_int(1).div(Float.parse("3", 53), 100, :floor)
  Console.print("{third.to_decimal(35)}")  // 3.3333333333333333333333333333307038e-1
  Console.print("{coilfloat.ln(Float.from_int(2), 100).to_decimal(20)}")  // 6.9314718055994530942e-1

  // A Ball has an error bound. Write a formula for any width, and the width is found for you.
  ln_pi = coilfloat.to_digits(25, width => Ball.pi(width).ln(width))
  Console.print("{ln_pi}")  // 1.144729885849400174143427e0

  // No width can show that π - π is exactly 0, so this fails, and gives the bound.
  _ = coilfloat.to_digits(10, width_limit: 256, width => {
    Ball.pi(width).sub(Ball.pi(width), width)
  }) catch Unsettled(unsettled) {
    if unsettled.bound.ends(10) is some(ends) {
      Console.print("{ends.low.to_decimal(2, :floor)} to {ends.high.to_decimal(2, :ceiling)}")
    }
  }
}
```
| For | Use |
|-|-|
| Making a Float | `Float.from_int`, `from_f64`, `from_parts`, `parse` |
| Arithmetic that's rounded once | A Float's `add`, `sub`, `mul`, `div`, `sqrt`, `round`, `to_decimal` |
| Correctly rounded functions | `pi`, `ln`, `elliptic_k`, `elliptic_e`, `elliptic_pi`. K and E take m, which is k², and Π takes n and then m |
| The same with error bounds | A Ball's methods of those names, and then `to_digits` or `to_bits` |
| A solver's own inputs, exactly | `Float.from_f64`, and then `Fraction.from_float` |
| An inductance | Its `to_digits`, its `to_bits`, or its `bound(width)` for use in a formula |

Rounding is `:half_even` unless you pass another `Round`. The `width_limit` is in bits, and by default is 16,384 more than four times the bits that you asked for.

A precision is your own choice, and one that's too large for memory can panic. `Fraction.parse` is exact, so its time and memory grow with the exponent's value. It refuses a number other than zero, with `:exponent_out_of_range`, if its exponent is beyond ±1,000,000 when it's written with one nonzero digit before the point. `Float.parse` takes any exponent in range at once.

## The demo
    stet build demo/main.stet -o tmp/table
    tmp/table       # 300 inductances, each to 1000 digits
    tmp/table 17    # the same, to 17

The table has pairs of loops, solenoids of up to 800 turns, and pickup coils.

## Speed
    stet build bench/main.stet -o tmp/bench
    tmp/bench            # every part
    tmp/bench winding    # just one

These times are for a Xeon at 1.9 GHz, with AVX-512. Each includes building the coil and writing its digits. No part needs more than 11 MB.

| Job | Digits | Four cores | One core |
|-|-|-|-|
| The demo's table | 1000 | 70 ms | 190 ms |
| Two loops | 1000 | 26 µs | the same |
| ln, K and E | 1000 | 38, 23 and 24 µs | the same |
| 50 layers of 100 turns | 1000 | 180 ms | 670 ms |
| 200 loops that all differ | 1000 | 29 ms | 110 ms |
| 40 layers of 500 turns | 17 | 4.5 ms | 10 ms |
| 1,500 loops that all differ | 17 | 5 ms | 15 ms |
| Pi | 1,000,000 | 5.6 s | the same |

With only AVX2, long sums take twice as long. The arithmetic relies on fused multiply-adds, so it's far slower in JavaScript and Wasm, which emulate them. A coil's terms are shared among the cores, and its bound doesn't depend on how many there are.

Pairs of loops with the same spacing share one elliptic integral, and layers with the same positions share one count of their distances. That's quickest on a grid, which needs lengths of up to 100 bits over their common denominator, as a solver's F64s usually are, and fewer than 2^26 turns. A winding's start needn't fit. From 6.123233995736766e-18 m, 40 layers of 500 turns take about 20 ms, and the start counts exactly.

At 17 digits, an integral takes only nanoseconds. So where counting distances would take longer than it saves, as in one long layer of a solver's F64s, each pair simply gets its own. For more than about 20 digits, such a job's distances are counted again for each call.

Any coil of up to 10,000 loops whose lengths fit the grid needs under 200 MB for 17 digits, alone or against another such coil. Terms that are too many to store are counted again for each sum, a batch at a time.

Sheets are worked out on balls, apart from the loops, which keep their grid, speed and memory limit. Each different spacing of a sheet's rim from a loop or another rim takes about 25 µs of one core at 17 digits, and 250 µs at 1000. So a sheet adds up to 0.3 s to a coil of 20,000 loops, on four cores. `sh test/sheets.sh` gives these times.

| Job | Digits | Four cores | One core |
|-|-|-|-|
| 300 pairs of sheets | 1000 | 0.3 s | the same |
| A stack of 200 sheets | 17 | 0.3 s | 0.9 s |
| A sheet against 40 layers of 500 turns | 17 | 0.1 s | 0.3 s |

With a second coil shorted, an answer takes about as long as L₁, L₂ and M together, and keeps the same memory limit. `sh test/shorted.sh` compares the times. If more than a few digits cancel, all three are worked out again at a greater width, and those digits count against the width limit. To save memory, their pairs of loops on a grid are counted again for each width and each call.

These are the limits.
- Time grows with the number of sheets times the number of loops and sheets. 100 uneven sheets against 10,000 loops take 10 s, and a stack of 2,000 sheets takes 30 s.
- Very short or distant sheets need more bits inside, and so do the other sheets in their job. One that's 1e-100000 of its radius long takes 2 s, and one of 1e-1000000 takes minutes.
- One layer of 100,000 turns takes up to 20 s at 17 digits, whether it's an exact winding, a solver's F64s or their decimal text. The last two take at most four times as long as the first, or a second if that's more. For more than about 20 digits, the last two take minutes.
- Coils that don't fit the grid for any reason but their starts may be slow and large. Two uneven layers of 10,000 loops, with over 2^26 turns, take three minutes.
- Each pair gets its own integral in a large irregular coil, and between layers with over a million different distances. For 10,000 loops that takes under a second at 17 digits, alone or against another 10,000, regular or not and near or far. It takes a minute or more at 1000.
- Up to a hundred windings take about as long from any starts, however few turns a layer has. But the gap between every two odd starts is worked out exactly. For a hundred windings that adds up to 0.2 s at 17 digits and 0.5 s at 40. Beyond that it grows with the square of their number, so a thousand add up to 7 s.
- Windings on the same radii have fewer different spacings if their starts are evenly spaced. A hundred, of 50 layers of two turns, then take 3 to 20 ms, and otherwise 0.1 s.
- For more than about 20 digits, odd starts can take ten times as long or more in two cases. One is many flat windings whose radii only partly overlap, and the other is a gap of more than 100 bits of the grid's units, as 1e30 m is. At any precision, long layers are slow if their gap has more than 2000 bits, as 1e700 m does.

The arithmetic-geometric mean is run in the first of these ways that's accurate enough.

| Way | For | In src/ |
|-|-|-|
| Pairs of F64s, 32 at a time | Inductances to about 20 digits, with a series for distant loops | short_agm.stet |
| 24-bit digits, 16 numbers at a time | Sums of many terms, to about 5,900 digits | lanes_agm.stet |
| 48-bit digits, in vectors | One value, to about 29,000 digits | fixed_agm.stet |
| Balls | Sheets, Π, the rest, and extremes such as loops that all but touch | agm.stet |

Long integers are multiplied in vectors and then by Karatsuba's method, and division and roots are recursions on that.

## What's proved, and what's tested
The arithmetic, its error bounds and the rounding of a bound are proved. **The values of pi, logarithms, elliptic integrals and inductances are only tested.**

The proofs share these gaps.
- They don't show that a call never panics. And unless a row says when a call fails, it's only tested that the call gives an answer.
- Most are about the inner functions that do the work. It's only tested that the public ones pass on your coils, precision, mode and limit, and return what comes back.
- Long numbers are multiplied in vectors of F64s, which the prover can't follow, so **that those products are right is only tested.** Each statement with a † supposes it, by the name `vectors_are_exact`. src/products.tests tries it at every size, with the digits that strain it most.

| | Proved | Only tested |
|-|-|-|
| Long integers | Sums, differences, order, shifts and bits are exact. So are products, squares, quotients with their remainders, and square roots †. | `pow`, `gcd`, and reading and writing decimal text. |
| Floats | `round`, `add` and `sub` give the exact answer rounded once, in every mode. So do `mul`, `div` and `sqrt` †. They fail only for a zero divisor, the root of a negative number, or an answer at the ends of the exponent's range. | `from_f64`. |
| Decimal conversion † | A decimal number becomes its exact value, rounded once. A Float becomes its exact value, rounded once at the last digit that's given. | That you get as many digits as you asked for. Parsing and printing. |
| Balls | Whatever fractions the inputs hold, the ball from `add`, `sub`, `neg`, `shift` or `round` holds the exact answer. So does that from `mul`, `div` or `sqrt` †. A divisor that may be zero never gives a bounded ball. `ends` encloses the whole ball. | That a ball isn't needlessly wide, or unbounded. That its center is cut to the width. `contains`. |
| Widening | Every fraction in the last bound rounds to the answer, in bits or in digits †. No calculation is given a width beyond the limit, though it may use more bits inside. `Unsettled` comes only at the limit, and holds the last bound. In bits, it comes only if that bound is unbounded or its ends round differently. | That digits settle when they can. |
| Loops on a grid †, which takes lengths of up to 100 bits and fewer than 2^26 turns | Each loop's lengths are measured exactly. If every radius is positive, `mutual_inductance` refuses just when loops coincide, and `self_inductance` just when wires overlap or are too thick. Each pair of loops is counted once, with the product of its turns, or once each way within a coil. | Storing those counts and adding up their terms. Each loop's own inductance, and that no loop is paired with itself. Which loops a refusal names. That loops within those limits get a grid, and all that's done with loops that don't, even if only by their starts. That a `Coil`'s loops are refused and counted in the same way, shorted or not. |
| Sheets | A `Coil` is accepted only if every radius is positive and no sheet has equal ends. A self-inductance with loops needs a wire, and is accepted only if a search finds no sheet too near a loop. That search finds the first sheet and loop that are nearer than the distance it's given, if there are any †. | That the search is given your coil's lengths and the wire's diameter. Which refusal you get, and what it names. That ends of equal value count as equal. That a good coil is accepted. |
| Coils that overlap | A shorted inductance is given only after searches have found each coil's wire clear of the other's loops and sheets. On a grid, the search among loops finds two that are nearer than the sum of their wires' radii just when there are any †. The search among sheets is the one above, and is given the wire's radius. | The search among loops that don't fit a grid, and that the lengths are scaled rightly for the one among sheets. Which parts a refusal names, and that coils which are clear are accepted. |
| A second coil shorted | Two coils are accepted only if L₁, L₂ and M all are. Combining bounds on those three gives a bound on L₁ − M² / L₂, or on L₁ if L₂ is zero, provided that L₂ isn't negative †. The sign is checked on every call, so bits are never negative, and nor are digits †. `NegativeInductance` comes only if all of the combined bound is below zero. | That the right three bounds are combined, and that your answer comes from the combined one. That it's narrow enough to settle. The order of the refusals of L₁, L₂ and M. The exact zero of sheets whose copy is shorted. |

**That pi, a logarithm, an elliptic integral or an inductance lies within its bound is only tested.** The comments derive or cite the error formulas of the four ways to run the mean. On balls, each step's arithmetic is proved, but not what the steps converge to. In fixed point, only that sums lose nothing is proved. The tests are these.
- Values are compared with power series and mpmath, at widths from 1 bit up, where terms cancel, and on each side of the greatest width that lanes and fixed point take.
- Each operation on pairs of F64s, on lanes and in fixed point is within its stated error. That includes the roots and quotients that work modulo 2^64, at their greatest sizes and with the largest digits.
- Real errors are usually far below their bounds, and so would hide a mistake in one. So src/derivation.tests takes the fixed-point steps with every rounding at its worst, and other tests give a formula the largest errors that it allows for.
- Sheets and Π agree with mpmath to 1000 digits, at extremes too. The sheets' formulas agree with a numerical integration of Maxwell's.
- All 300,000 digits of the demo's table agree with mpmath, which uses the textbook formulas. tests/reference/make.py writes those values.

Also only tested:
- A `Fraction` is read exactly, or refused if its exponent is beyond the limit, and its arithmetic and a `Winding`'s loops and sheets are exact. Its `bound` holds it.
- Inductances, and the reasons for refusing a coil, agree with a plain sum over every pair of loops. So do inductances with sheets, over every pair of parts. The terms on a grid agree with a plain count, up to its limits.
- A logarithm or an elliptic integral with no finite value is refused.
- Each part of the benchmark has the digits that it had before the package was tuned, and takes less than ten seconds. A coil of 200,000 turns is refused within that time too.
- Inductances that cancel by mirror symmetry are exactly zero. So is a coil's with its copy ahead and its opposite as far behind, and a sheet in series with its opposite. A zero by a symmetry of scale is unsettled, with a bound that holds it.
- Cutting a sheet in two, with its turns shared by length, changes no digit.
- With a second coil shorted, the answer agrees with mpmath to 1000 digits, and is never more than L₁. Multiplying the shorted coil's turns, cutting sheets or moving both coils changes no digit. Six jobs each take at most twice as long as their three inductances.
- Very short, long, close and distant sheets settle within the default width limit, and the jobs with sheets above take seconds at most.
- A self-inductance is never negative, even in the thickest wire, tightly packed and opposed, or screened by sheets.
- Moving a coil along the axis, or negating a winding's pitch, changes no digit.
- At 17 digits, a solver's long layer from seven starts, every two of seven kinds of coil, and distant coils each take at most twice the processor time of as many irregular pairs.
- Eleven kinds of awkward coil, one with a sheet and one with a second coil shorted, each need under 200 MB, and nine arrangements of windings take about as long from odd starts as from 0. So do 3 to 100 windings of 1 to 40 turns a layer, in series, coupled or shorted, apart from the time for their gaps.

Checked at run time:
- Indexes and integer overflow that the compiler can't prove safe.
- The size of the digits that vectors multiply, which is what keeps their sums exact.
- That a layer's positions are in order, where that's used to show that its terms cancel.
- That a coil's common denominator is a multiple of each length's.

The claims count in the terms of src/places.stet and src/units.stet, and src/rounding.stet defines "rounded once". Most lemmas are in src/proofs/.
