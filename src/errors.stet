// Why a calculation has no answer.

pub type MathError = division_by_zero | outside_domain | exponent_out_of_range

MathError is Shown {
  fn text(self) -> Text {
    match self {
      :division_by_zero => "division by zero"
      :outside_domain => "the function has no finite real value there"
      :exponent_out_of_range =>
        "the exponent is out of range: ±2^60 in binary, or ±1,000,000 in a fraction's text"
    }
  }
}

pub data NotANumber { text: Text }

NotANumber is Shown {
  fn text(self) -> Text { "not a decimal number: {@text}" }
}
