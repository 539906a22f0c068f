// Prints the size and the checksum of an array with two grids, for test/cores.sh to compare.

import bins
import ../support/arrays { fingerprint }
import ../support/draws

fn main() {
  Console.print("{fingerprint(bins.encode(draws.two_grids()))}")
}
