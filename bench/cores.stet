// Prints the size and the checksum of an array with two grids, for test/cores.sh to compare.

import bins

fn main() {
  var draw = 1
  encoded = bins.encode(List.filled_by((1 << 22) + 100_000, i => {
    draw = draw * 48_271 % 2_147_483_647
    if i < 1 << 22 { F64(14_000 + draw % 8000) / 1e3 } else { F64(draw % 2_000_000) / 1e6 }
  }))

  Console.print("{encoded.size} {encoded.load_le32(encoded.size - 4)}")
}
