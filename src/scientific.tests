import ./exact { Sample, decimal_value, power, value_of }
import ./float { max_scale }
import ./samples { Limb, natural_of, to_big }

fn shown(text: Str) -> Text { "{Scientific.parse(text)}" }

test shown {
  "12"                       => "1.2e1"
  "-0.00150"                 => "-1.50e-3"
  "+.5"                      => "5e-1"
  "5."                       => "5e0"
  "6.02E+23"                 => "6.02e23"
  "-0e999999999999999999999" => "0"
}

expect Scientific.parse(
  each(
    "",
    ".",
    "-",
    "e5",
    "1e",
    "1e+",
    "1.2.3",
    "--1",
    "-+1",
    " 1",
    "1e1e1",
    "1e1E1",
    "1e.5",
    "nan",
  )
) fails NotANumber { .. }

expect "{Float.parse("-0.8125", 53)}" == "-13*2^-4"

test "reading is the exact fraction rounded once" (
  is_negative: Bool,
  pattern: List<Limb>,
  exponent: i8,
  bits: u8,
) {
  coefficient = natural_of(pattern)
  text = "{if is_negative { "-" } else { "" }}{to_big(coefficient)}e{3 * Int(exponent)}"
  expected = exact.signed(is_negative, coefficient).mul(power(10, 3 * Int(exponent)))
  for rounding in Round.all {
    read = Float.parse(text, Int(bits) + 1, rounding)
    expect value_of(read).equals(expected.round(2, Int(bits) + 1, rounding))
  }
}

fn check_writing(x: Float, digits: Precision, rounding: Round) {
  written = x.to_decimal(digits, rounding)
  expect decimal_value(written).equals(value_of(x).round(10, digits, rounding))
  expect x.is_zero() or to_big(written.coefficient).decimal().size == digits
  expect Scientific.parse("{written}") == written
}

test "writing is the exact fraction rounded once" (sample: Sample, digits: u8) {
  for rounding in Round.all { check_writing(sample.float(), Int(digits) + 1, rounding) }
}

test "ties and carries into a new digit are written correctly" {
  rounding = each(Round.all)
  for n in [1, 5, 19, 25, 38, 39, 40, 41, 199, 398, 399, 400, -3998, 3999, -4000] {
    for digits in 1..=4 { check_writing(Float.from_int(n).shift(-2), digits, rounding) }
  }
}

test "a number on or beside a boundary makes the bracket narrow" {
  rounding = each(Round.all)

  // Exactly 2^-1000 × 9, which is a tie at 3 bits, and then with one more digit far down.
  tie = to_big(Natural.from_u64(5).pow(1000).mul(Natural.from_u64(9))).decimal()
  for text in ["{tie}e-1000", "{tie}1e-1001"] {
    exact = decimal_value(Scientific.parse(text))
    expect value_of(Float.parse(text, 3, rounding)).equals(exact.round(2, 3, rounding))
  }

  for side in [Round.down, :up] {
    check_writing(Float.parse(each("2.5e-400", "1e400", "9.5e900"), 1500, side), 1, rounding)
  }
}

test "53 bits read and write as an F64 does" (x: F64) {
  exact = Float.from_f64(x) else return
  expect "{exact.to_decimal(17)}".to_float() == x
  if x.abs() > 1e-307 { expect Float.parse("{x}", 53) == exact }
}

test "the largest exponents convert at once, and larger ones are refused" {
  // These are mpmath's values.
  expect "{Float.from_int(1).shift(max_scale - 1).to_decimal(20)}"
    == "2.9274639300856308835e347063955532709820"
  expect "{Float.from_int(1).shift(-max_scale - 1).to_decimal(20)}"
    == "8.5398148694760273639e-347063955532709822"
  text = each("1.2345e300000000000000000", "-1.2345e-300000000000000000")
  expect "{Float.parse(text, 64).to_decimal(5)}" == text
}

expect Float.parse(
  each(
    "1e400000000000000000",
    "1e-550000000000000000",
    "1e9223372036854775807",
    "1e-99999999999999999999",
  ),
  53,
) fails MathError.exponent_out_of_range

test "the decimal scale is never overestimated" (exponent: i8, rounding: Round, bits: u8) {
  x = Float.parse("1e{5 * Int(exponent)}", Int(bits) + 1, rounding)
  scale = x.to_decimal(1, :down).exponent + 1
  expect value_of(x).compare(power(10, decimal_scale_at_most(x) - 1)) >= 0
  expect decimal_scale_at_most(x) >= scale - 1
}
