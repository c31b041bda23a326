// Times a magnet designer's reference table, a part at a time. Each part is built from its
// dimensions and written out in decimal, and is repeated until it has taken two seconds. Name the
// parts to run, or give none to run them all. The hashes show whether two builds agree.

import codec
import sha256 { Sha256 }
import ./parts { Part }

fn time(part: Part) {
  var hash = Sha256.new(), runs = 1
  start = Clock.monotonic()
  part.write(line => hash.add(line))
  var best = Clock.monotonic() - start
  while Clock.monotonic() - start < 2s {
    run_start = Clock.monotonic()
    var size = 0
    part.write(line => { size += line.size })
    if size == 0 { panic("every part writes something") }
    best = min(best, Clock.monotonic() - run_start)
    runs += 1
  }

  mean = (Clock.monotonic() - start) / runs
  digest = codec.hex(hash.digest())[..12]
  Console.print("{part.name.pad_end(16)} {digest}  mean {mean}, best {best}, of {runs}")
}

fn main() -> u8 {
  names = Env.args().map(arg => "{arg}")
  if names.any(name => Part.from_name(name) is none) {
    Log.line("the parts are {Part.all}")
    return 2
  }

  for part in Part.all {
    if names.is_empty() or names.has(part.name) { time(part) }
  }

  0
}
