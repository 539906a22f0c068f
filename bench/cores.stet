// Prints the size and the checksum of an array with two grids, for test/cores.sh to compare.

import bins
import ../support/draws

fn main() {
  encoded = bins.encode(draws.two_grids())
  Console.print("{encoded.size} {encoded.load_le32(encoded.size - 4)}")
}
