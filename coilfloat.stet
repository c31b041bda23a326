// Binary floats of any precision, and coil inductances whose every digit can be trusted.
//
// A Float is an exact number, and its arithmetic rounds once. A Ball is a number with an error
// bound. `to_bits` and `to_digits` repeat a calculation on balls at greater width until both ends
// of its bound round alike, and the other functions here are built on those.
//
// Each of them takes a `width_limit` in bits, and fails with `Unsettled`, which holds the bound, if
// it gets there. By default that's 16,384 more than four times the bits that were asked for.

pub module

import ./src/ball
import ./src/coil
import ./src/errors
import ./src/float
import ./src/fraction
import ./src/inductance
import ./src/natural
import ./src/scientific
import ./src/settle
import ./src/shorted

pub type Natural = natural.Natural
pub type Float = float.Float
pub type Precision = float.Precision
pub type Scientific = scientific.Scientific
pub type Fraction = fraction.Fraction
pub type Ball = ball.Ball
pub type Interval = ball.Interval

pub type Loop = coil.Loop
pub type Sheet = coil.Sheet
pub type Coil = coil.Coil
pub type Winding = coil.Winding
pub type Wire = coil.Wire
pub type Current = coil.Current
pub type Inductance = inductance.Inductance
pub type ShortedInductance = shorted.ShortedInductance

pub type CoilError = coil.CoilError
pub type SheetError = coil.SheetError
pub type OverlapError = coil.OverlapError
pub type NegativeInductance = shorted.NegativeInductance
pub type MathError = errors.MathError
pub type NotANumber = errors.NotANumber
pub type Unsettled = settle.Unsettled

// Returns the value that `enclose` bounds, correctly rounded to a number of bits. `enclose` is
// given a width, and returns a ball that holds the true value.
pub fn to_bits<E>(
  precision: Precision,
  rounding: Round = :half_even,
  width_limit: Precision? = none,
  enclose: fn(Precision) -> Ball fails E | MathError,
) -> Float fails E | MathError | Unsettled {
  settle.to_bits(precision, rounding, width_limit, enclose)
}

// The same, for a number of significant decimal digits.
pub fn to_digits<E>(
  digits: Precision,
  rounding: Round = :half_even,
  width_limit: Precision? = none,
  enclose: fn(Precision) -> Ball fails E | MathError,
) -> Scientific fails E | MathError | Unsettled {
  settle.to_digits(digits, rounding, width_limit, enclose)
}

pub fn pi(
  precision: Precision,
  rounding: Round = :half_even,
  width_limit: Precision? = none,
) -> Float fails MathError | Unsettled {
  settle.to_bits(precision, rounding, width_limit, Ball.pi)
}

// The natural logarithm. It fails with :outside_domain unless x > 0.
pub fn ln(
  x: Float,
  precision: Precision,
  rounding: Round = :half_even,
  width_limit: Precision? = none,
) -> Float fails MathError | Unsettled {
  settle.to_bits(precision, rounding, width_limit, width => Ball.exact(x).ln(width))
}

// The complete elliptic integral of the first kind, of the parameter m = k². It fails with
// :outside_domain unless m < 1.
pub fn elliptic_k(
  m: Float,
  precision: Precision,
  rounding: Round = :half_even,
  width_limit: Precision? = none,
) -> Float fails MathError | Unsettled {
  settle.to_bits(precision, rounding, width_limit, width => Ball.exact(m).elliptic_k(width))
}

// The complete elliptic integral of the second kind, of the parameter m = k². It fails with
// :outside_domain unless m <= 1.
pub fn elliptic_e(
  m: Float,
  precision: Precision,
  rounding: Round = :half_even,
  width_limit: Precision? = none,
) -> Float fails MathError | Unsettled {
  settle.to_bits(precision, rounding, width_limit, width => Ball.exact(m).elliptic_e(width))
}

// The complete elliptic integral of the third kind, Π(n, m), whose integrand is that of the first
// divided by 1 - n sin² θ. It fails with :outside_domain unless n < 1 and m < 1.
pub fn elliptic_pi(
  n: Float,
  m: Float,
  precision: Precision,
  rounding: Round = :half_even,
  width_limit: Precision? = none,
) -> Float fails MathError | Unsettled {
  settle.to_bits(precision, rounding, width_limit, width => {
    Ball.exact(n).elliptic_pi(Ball.exact(m), width)
  })
}

// The mutual inductance of two coils on one axis, whose loops are filaments.
pub fn mutual_inductance(first: [Loop], second: [Loop]) -> Inductance fails CoilError | MathError {
  inductance.stored(inductance.between(first, second))
}

// The self-inductance of loops in series. Each is a thin ring of the wire, and acts on the others
// as a filament.
pub fn self_inductance(loops: [Loop], wire: Wire) -> Inductance fails CoilError | MathError {
  inductance.stored(inductance.of_coil(loops, wire))
}

// The mutual inductance of two coils that may have sheets as well as loops.
pub fn coil_mutual_inductance(first: Coil, second: Coil) -> Inductance
    fails CoilError | MathError | SheetError {
  inductance.stored(inductance.between_coils(first, second))
}

// The self-inductance of loops and sheets in series. The wire is that of the loops, so a coil of
// sheets alone needs none.
pub fn coil_self_inductance(coil: Coil, wire: Wire? = none) -> Inductance
    fails CoilError | MathError | SheetError {
  inductance.stored(inductance.within_coil(coil, wire))
}

// The first coil's self-inductance while the second is shorted, which is L₁ - M² / L₂, or L₁ if L₂
// is zero. A refusal of L₁, L₂ or M is passed on, in that order. After those, it fails with an
// `OverlapError` if a wire of one coil overlaps a wire or a sheet of the other. Asking for the
// answer's digits, bits or bound fails with `NegativeInductance` if it turns out to be below zero.
pub fn shorted_inductance(
  first: Coil,
  second: Coil,
  first_wire: Wire? = none,
  second_wire: Wire? = none,
) -> ShortedInductance fails CoilError | MathError | OverlapError | SheetError {
  shorted.of(first, second, first_wire, second_wire)
}
