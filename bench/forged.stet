// Checks that a forged array can't keep the decoder busy for long, whatever its chunks say. The
// limit is many times the usual time, and the best try counts, so a busy machine passes.

import bins
import crc

// For each byte that's read or returned.
const most_seconds = 400e-9

// Repeats a chunk of `count` u8s, and times the array.
fn check_time(name: Str, version: u8, chunk: [u8], count: Size) {
  var encoded = concat(["BINS", [version, 0]])
  for _ in 0..20_000.ceil_div(chunk.size + count) { encoded.extend(chunk) }
  encoded.put_le32(crc.crc32c(0, encoded))

  for _ in 0..20 {
    start = Clock.monotonic()
    decoded = bins.decode<u8>(encoded) catch :malformed_chunk(_) { [] }
    seconds = (Clock.monotonic() - start).float_seconds()
    if seconds <= most_seconds * F64(encoded.size + decoded.size) { return }
  }

  Console.print("{name}, in chunks of {count}, is too slow to decode")
  panic("decoding takes time in proportion to its input and its result")
}

// A chunk of sevens in version 1, whose only bin has all the states.
fn with_states(count: Size, state_bits: Int) -> List<u8> {
  var chunk = List<u8>()
  chunk.put_le32(u32(count))
  chunk.extend([1, 0, 7, 0])
  chunk.put_le16(u16(1 << state_bits))
  label_bytes = (4 * state_bits).ceil_div(8)
  chunk.put_le32(u32(label_bytes))
  chunk.grow_by(label_bytes + 4, 0)
  chunk
}

fn main() {
  check_time("a table of 2^14 states", 1, with_states(1, 14), 1)
}
