// Checks that a join takes little memory beyond its result, and none for all the plain numbers.

import bins
import ../support/arrays { repeated }
import ../support/memory { peak_memory }

const most_growth = 96 << 20

fn main() {
  before = peak_memory()

  // Keeping what was found in each of these would take hundreds of megabytes.
  seven = bins.encode([u8(7)])
  if bins.decode<u8>(bins.join(List.filled(500_000, seven[..]))) != List.filled(500_000, u8(7)) {
    panic("many short parts came back wrong")
  }

  // Each chunk has 2^22 sevens, so these stand for 32 GB.
  full = repeated(
    "BINS\x02\x03",
    [0x80, 0x80, 0x80, 2, 0x80, 0x80, 0x80, 2, 7, 0, 0, 0, 0, 0, 0, 0],
    500,
  )
  if bins.describe(bins.join([full, full])).count != 1000 << 22 { panic("the count is wrong") }

  // These are in version 1, and stand for 256 MB. One chunk's numbers take 32.
  saved = repeated("BINS\x01\x03", concat([[0, 0, 0x40, 0, 1, 0, 7], [0; 8], [1], [0; 9]]), 8)
  if bins.describe(bins.join([saved])).count != 8 << 22 { panic("the count is wrong") }

  growth = peak_memory() - before
  if growth > most_growth { panic("joining took {growth} bytes") }
}
