// Prints a table of 300 reference inductances in henries. Each has a thousand digits, or as many as
// the one argument asks for.

import coilfloat { Precision }
import ./samples

fn digits_wanted() -> Precision? {
  match Env.args() {
    [] => 1000
    [count] => Precision.of(try count.to_int())
    else => none
  }
}

fn main() -> u8 {
  digits = digits_wanted() else {
    Log.line("give the number of digits, or no argument for 1000")
    return 2
  }

  for sample in samples.all() { Console.print(sample.row(digits)) }
  0
}
