// Works out the demo's whole table to a thousand digits, and compares it with mpmath's by its hash.

import codec
import sha256 { Sha256 }
import ../demo/samples

const expected: Str = embed "../tests/reference/table.sha256"

fn main() -> u8 {
  start = Clock.monotonic()
  var hash = Sha256.new()
  for sample in samples.all() { hash.add("{sample.row(1000)}\n") }
  Console.print("the table took {Clock.monotonic() - start}")

  if codec.hex(hash.digest()) == expected.trim() { return 0 }
  Log.line("the table differs from mpmath's")
  1
}
