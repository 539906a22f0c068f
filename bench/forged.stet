// Checks that a forged array can't keep the decoder busy for long, whatever its chunks say. The
// limit is many times the usual time, and the best try counts, so a busy machine passes.

import bins
import leb128
import random
import ../support/arrays { chunks_in, repeated }

// For each byte that's read or returned.
const most_seconds = 400e-9

// Repeats a chunk of `count` u8s, and times the array. A table that has more entries than the chunk
// has values may be refused, but any other has to be decoded.
fn check_time(name: Str, version: u8, chunk: [u8], count: Size, entries: Size) {
  encoded = repeated(concat(["BINS", [version, 0]]), chunk, 20_000.ceil_div(chunk.size + count))
  for _ in 0..20 {
    start = Clock.monotonic()
    decoded = bins.decode<u8>(encoded) catch e {
      if entries <= count { fail e }
      []
    }

    seconds = (Clock.monotonic() - start).float_seconds()
    if seconds <= most_seconds * F64(encoded.size + decoded.size) { return }
  }

  Console.print("{name}, in chunks of {count}, is too slow to decode")
  panic("decoding takes time in proportion to its input and its result")
}

// A chunk of sevens in version 1, whose only bin has all the states.
fn with_states(count: Size, state_bits: Int) -> List<u8> {
  var chunk = List<u8>()
  chunk.put_le32(u32(count))
  chunk.extend([1, 0, 7, 0])
  chunk.put_le16(u16(1 << state_bits))
  label_bytes = (4 * state_bits).ceil_div(8)
  chunk.put_le32(u32(label_bytes))
  chunk.grow_by(label_bytes + 4, 0)
  chunk
}

// A chunk of sevens in version 2, whose only class has 2^index_bits bins. Its stream is all words,
// so `count` has to be a multiple of 512.
fn with_bins(count: Size, index_bits: Int) -> List<u8> {
  var chunk = List<u8>()
  leb128.put(edit chunk, u64(count))
  chunk.extend([0, 22, 1, 255, u8(index_bits)])
  for _ in 0..1 << index_bits { chunk.extend([7, 0]) }
  stream_size = 6 + count * index_bits / 8
  leb128.put(edit chunk, u64(stream_size))
  chunk.grow_by(stream_size, 0)
  chunk
}

// A chunk of sevens in version 3, half of which are strays. Each of its three parts has its own
// table.
fn with_grid(count: Size) -> List<u8> {
  parts = [
    List.filled(count, u8(3)),
    List.filled_by(2 * count, i => u8(i % 2)),
    List.filled(count, u8(7)),
  ]
  var chunk: List<u8> = [0, 0, 2, 2, 1, 1]
  for part in parts { chunk.extend(chunks_in(bins.encode(part, use_grids: false))) }
  chunk
}

fn main() {
  check_time("version 3 with one tick", 3, [0, 0, 2, 2, 1, 0, 1, 1, 3], 1, 0)

  var rng = random.new(1)
  for count_bits in 0..=14 {
    count = 1 << count_bits
    for bits in 0..=14 {
      check_time("version 1 with 2^{bits} states", 1, with_states(count, bits), count, 1 << bits)
    }

    check_time("version 3 with strays", 3, with_grid(count), 2 * count, 0)

    if count >= 512 {
      for bits in 0..=12 {
        check_time("version 2 with 2^{bits} bins", 2, with_bins(count, bits), count, 1 << bits)
      }
    }

    // The encoder's own chunks have runs and several classes too.
    for bits in 0..=7 {
      values = List.filled_by(count, _ => {
        if bits < 4 and rng.chance(0.9) { 0 } else { u8(2 * rng.below(1 + rng.below(1 << bits))) }
      })

      for use_grids in [false, true] {
        alone = bins.encode(values, use_grids)
        check_time("2^{bits} values", alone[4], chunks_in(alone), count, 0)
      }
    }
  }
}
