// What a user reads when a call fails.

import coilfloat {
  Ball, CoilError, MathError, NegativeInductance, NotANumber, OverlapError, SheetError, Unsettled,
}

expect "{MathError.division_by_zero}" == "division by zero"

expect "{MathError.exponent_out_of_range}"
  == "the exponent is out of range: ±2^60 in binary, or ±1,000,000 in a fraction's text"

expect "{NotANumber { text: "1,5" }}" == "not a decimal number: 1,5"
expect "{CoilError.wires_overlap(2, 7)}" == "the wires of loops 2 and 7 overlap"
expect "{CoilError.wire_too_thick(3)}" == "the radius of loop 3 is less than twice its wire's"
expect "{SheetError.equal_ends(1)}" == "sheet 1 has equal ends"
expect "{SheetError.equal_ends_in_second_coil(1)}" == "sheet 1 of the second coil has equal ends"
expect "{SheetError.wire_missing}" == "the self-inductance of a coil with loops needs a wire"

expect "{SheetError.too_near(2, 7)}"
  == "sheet 2 is too near loop 7, at less than the wire's diameter"

expect "{OverlapError.two_loops(2, 7)}" == "loop 2 of the first coil overlaps loop 7 of the second"

expect "{OverlapError.loop_and_sheet(2, 7)}"
  == "loop 2 of the first coil overlaps sheet 7 of the second"

expect "{OverlapError.sheet_and_loop(2, 7)}"
  == "sheet 2 of the first coil overlaps loop 7 of the second"

expect "{NegativeInductance {}}"
  == "the coils are too near for their wires, so the self-inductance would be negative"

expect "{Unsettled { bound: Ball.unbounded(), width: 99 }}"
  == "rounding is still unsettled at the width limit of 99 bits"
