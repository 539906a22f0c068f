// Checks that an array of millions of tiny chunks takes little memory beyond its result.

import bins
import ../support/arrays { repeated }
import ../support/memory { peak_memory }

const chunks = 3_000_000

// The input is 9 MB in version 2. Keeping each chunk that was found would take over 400 MB.
const most_growth = 64 << 20

fn check_sevens(encoded: [u8]) {
  before = peak_memory()
  if bins.describe(encoded).count != chunks { panic("the array has a value for each chunk") }

  wrong_type = bins.decode<F64>(encoded) catch :wrong_kind(_) { [] }
  too_large = bins.decode<u8>(encoded, max_bytes: chunks - 1) catch :too_large(_) { [] }
  if not wrong_type.is_empty() or not too_large.is_empty() { panic("the array wasn't refused") }
  if bins.decode<u8>(encoded) != List.filled(chunks, u8(7)) { panic("the array came back wrong") }

  growth = peak_memory() - before
  if growth > most_growth { panic("reading the array took {growth} bytes") }
}

fn main() {
  // Each chunk has one value, which is its common key, a tick or the start of its only bin.
  check_sevens(repeated("BINS\x02\x00", [1, 1, 7], chunks))
  check_sevens(repeated("BINS\x03\x00", [0, 0, 2, 2, 1, 0, 1, 1, 3], chunks))
  check_sevens(
    repeated("BINS\x01\x00", [1, 0, 0, 0, 1, 0, 7, 0, 1, 0, 0, 0, 0, 0, 0, 0, 0, 0], chunks)
  )
}
