# Notes

## Open questions
- **Which magnetic constant?** Since 2019 the SI's μ0 is measured, and known to about ten digits. A thousand digits need an exact one, so inductances use the classical μ0 = 4π × 10⁻⁷ H/m. The two differ by less than one part in 10⁹.
- **What is a loop's own inductance?** A filament's is infinite, so the spec's model needs a wire. Each loop counts as a thin ring of round wire, μ0 a (ln(8a/r) − 7/4), and acts on the others as a filament. The digits are those of that model. A real ring differs from it by terms of order (r/a)².

## Rules that must always hold
1. The true value always lies within the bound, even when nearly equal terms cancel.
2. A sum, difference, product, quotient, square root or decimal conversion is the exact answer, rounded once.
3. I'm given digits only when both ends of the bound round to them.
4. If rounding is still unsettled at the width limit, I'm told so and I get the bound. The width never passes that limit.
5. An inductance is that of the coil I described: 0.1 m means exactly a tenth of a metre.
6. A question with no finite answer, such as 1/0 or the coupling of a loop with itself, is refused and never given a number.
7. A table of a few hundred inductances, each to a thousand digits, takes seconds.
