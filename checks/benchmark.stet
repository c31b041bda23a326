// Works out every part of the benchmark, and compares it by its hash with what the package wrote
// before it was tuned, when every pair of loops was visited and every mean was run on balls.
// It also fails if a part takes more than seconds.

import codec
import sha256 { Sha256 }
import ../bench/parts { Part }

table expected(part: Part) -> Str {
  :demo          => "536ace976ed2"
  :pairs         => "b953b15054f0"
  :winding       => "d7fc97235f89"
  :unlike        => "b84c5a797b22"
  :measured      => "da8cd580d951"
  :ln            => "70ad63d3c4a8"
  :elliptic_k    => "6fb1f106ae47"
  :elliptic_e    => "e967ad88a171"
  :measured_17   => "e5ffea4d3df9"
  :pairs_17      => "5354a58fe1bc"
  :functions_17  => "f108e3fa0a05"
  :solver_17     => "eb6ff412d21c"
  :odd_fractions => "91e5a660c5bd"
  :near_one      => "0bfbf21ecb41"
  :long_pi       => "606f9627778b"
  :winding_17    => "b951464f61d3"
}

// The slowest part takes under a second on one core, so only a real slowdown gets here.
const time_limit = 10s

fn main() -> u8 {
  var status: u8 = 0
  for part in Part.all {
    var hash = Sha256.new()
    start = Clock.monotonic()
    part.write(line => hash.add(line))
    if Clock.monotonic() - start > time_limit {
      Log.line("{part.name} took over {time_limit}")
      status = 1
    }

    if not codec.hex(hash.digest()).starts_with(expected(part)) {
      Log.line("{part.name} has changed")
      status = 1
    }
  }

  status
}
