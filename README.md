# coilfloat
Binary floats of any precision, and coil inductances whose every digit can be trusted. It has its own long integers, arithmetic, square roots, pi, logarithms, complete elliptic integrals and decimal conversion. A calculation carries an error bound, and is repeated at greater width until both ends of the bound round alike.

Add it to a Stet program with `stet add PATH/TO/THIS/FOLDER lab/coilfloat`.

## Inductances
```stet
import lab/coilfloat { Fraction, Loop, Winding, Wire }

fn main() {
  // Lengths are exact fractions of a metre, and inductances are in henries.
  near = Loop { radius: Fraction.parse("0.25"), position: Fraction.parse("0") }
  far = Loop { radius: Fraction.parse("0.2"), position: Fraction.parse("0.1") }
  mutual = coilfloat.mutual_inductance([near], [far])
  Console.print("{mutual.to_digits(30)}")  // 2.48787359042189326227398867540e-7

  (radius, pitch) = (Fraction.parse("0.02"), Fraction.parse("0.001"))
  loops = Winding { radius, pitch, turns_per_layer: 4, layers: 2 }.loops()
  coil = coilfloat.self_inductance(loops, Wire { radius: Fraction.parse("0.0005") })
  Console.print("{coil.to_digits(20)}")  // 4.6656416116632885690e-6
}
```
The digits are those of a model. Loops act on each other as filaments, by Maxwell's formula. A loop's own inductance is that of a thin ring of wire, μ0 a (ln(8a/r) − 7/4), or with 2 for 7/4 if the wire has `current: :surface`. μ0 is exactly 4π × 10⁻⁷ H/m. A loop may have several `turns`, and negative ones are wound the other way.

## Floats, and calculations of your own
```stet
import lab/coilfloat { Ball, Float, Unsettled }

fn main() {
  // A Float is exact. Each operation is told how many bits to keep, and rounds once.
  third = Float.from_int(1).div(Float.parse("3", 53), 100, :floor)
  Console.print("{third.to_decimal(35)}")  // 3.3333333333333333333333333333307038e-1
  Console.print("{coilfloat.ln(Float.from_int(2), 100).to_decimal(20)}")  // 6.9314718055994530942e-1

  // A Ball has an error bound. Write a formula for any width, and the width is found for you.
  ln_pi = coilfloat.to_digits(25, width => Ball.pi(width).ln(width))
  Console.print("{ln_pi}")  // 1.144729885849400174143427e0

  // No width can show that π - π is exactly 0, so this fails, and gives the bound.
  _ = coilfloat.to_digits(10, width_limit: 256, width => {
    Ball.pi(width).sub(Ball.pi(width), width)
  }) catch Unsettled(unsettled) {
    if unsettled.bound.ends(10) is some(ends) {
      Console.print("{ends.low.to_decimal(2, :floor)} to {ends.high.to_decimal(2, :ceiling)}")
    }
  }
}
```
| For | Use |
|-|-|
| Making a Float | `Float.from_int`, `from_f64`, `from_parts`, `parse` |
| Arithmetic that's rounded once | A Float's `add`, `sub`, `mul`, `div`, `sqrt`, `round`, `to_decimal` |
| Correctly rounded functions | `pi`, `ln`, `elliptic_k`, `elliptic_e`. The last two take m, which is k² |
| The same with error bounds | A Ball's methods of those names, and then `to_digits` or `to_bits` |
| A solver's own inputs, exactly | `Float.from_f64`, and then `Fraction.from_float` |
| An inductance | Its `to_digits`, its `to_bits`, or its `bound(width)` for use in a formula |

Rounding is `:half_even` unless you pass another `Round`. The `width_limit` is in bits, and by default is 16,384 more than four times the bits that you asked for.

## The demo
    stet build demo/main.stet -o tmp/table
    tmp/table       # 300 inductances, each to 1000 digits
    tmp/table 17    # the same, to 17

The table has pairs of loops, solenoids of up to 800 turns, and pickup coils.

## Speed
    stet build bench/main.stet -o tmp/bench
    tmp/bench            # every part
    tmp/bench winding    # just one

These times are for a Xeon at 1.9 GHz, with AVX-512. Each includes building the coil and writing its digits. No part needs more than 11 MB.

| Job | Digits | Four cores | One core |
|-|-|-|-|
| The demo's table | 1000 | 70 ms | 190 ms |
| Two loops | 1000 | 26 µs | the same |
| ln, K and E | 1000 | 38, 23 and 24 µs | the same |
| 50 layers of 100 turns | 1000 | 180 ms | 670 ms |
| 200 loops that all differ | 1000 | 29 ms | 110 ms |
| 40 layers of 500 turns | 17 | 4.5 ms | 10 ms |
| 1,500 loops that all differ | 17 | 5 ms | 15 ms |
| Pi | 1,000,000 | 5.6 s | the same |

With only AVX2, long sums take twice as long. The arithmetic relies on fused multiply-adds, so it's far slower in JavaScript and Wasm, which emulate them. A coil's terms are shared among the cores, and its bound doesn't depend on how many there are.

Pairs of loops with the same spacing share one elliptic integral, and layers with the same positions share one count of their distances. That needs lengths of up to 100 bits over their common denominator, which a solver's F64s usually are, and fewer than 2^26 turns. Otherwise every pair is visited, which is much slower for a large winding.

The arithmetic-geometric mean is run in the first of these ways that's accurate enough.

| Way | For | In src/ |
|-|-|-|
| Pairs of F64s, 32 at a time | Inductances to about 20 digits | short_agm.stet |
| 24-bit digits, 16 numbers at a time | Sums of many terms, to about 5,900 digits | lanes_agm.stet |
| 48-bit digits, in vectors | One value, to about 29,000 digits | fixed_agm.stet |
| Balls | The rest, and extremes such as loops that all but touch | agm.stet |

Long integers are multiplied in vectors and then by Karatsuba's method, and division and roots are recursions on that.

## What's proved, and what's tested
Proved, for every input:
- Each rounding mode picks the neighbor that it should, given the sign and the bits that were cut off. Finding those bits is only tested.
- The sum, product and square root of error radii are never rounded down. That they aren't much too large is only tested.
- The loop that widens returns an answer only if both ends of a bound rounded to it. If it gives up, it has reached the limit that you gave, and it never asks for a width beyond that. Finding the ends, scaling them by a power of ten and rounding them are only tested.

Only tested:
- Long integers agree with Stet's `big`, which the package itself doesn't use.
- Arithmetic, roots and decimal conversion agree with exact fractions rounded once, in all seven modes.
- The true value lies within the bound. That's tried against exact fractions, power series and mpmath, at widths from 1 bit up, and where terms cancel. Each of the faster ways to run the mean is tried against a slower one, before its answer is rounded. The comments derive or cite each error formula, and the prover hasn't checked them.
- All 300,000 digits of the demo's table agree with mpmath, which uses the textbook formulas. tests/reference/make.py writes those values.
- Inductances, and the reasons for refusing a coil, agree with a plain sum over every pair of loops. The benchmark's digits are the same as before the package was tuned.
- What has no finite answer is refused.

Indexes and integer overflow that the compiler can't prove safe are checked at run time. So is the size of the digits that vectors multiply, which is what keeps their sums exact. The inner loops of those products, roots and quotients work modulo 2^64, and their comments say why nothing is lost.
