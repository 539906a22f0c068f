// What the plain decoders of both versions share.

import bins { Kind }
import crc
import random

pub data Bits { bytes: [u8], position: Int = 0 }

pub fn Bits.read(edit self, size: Int) -> i128 {
  var number = i128(0)
  for place in 0..size {
    number += i128((@bytes[@position / 8] >> (@position % 8)) & 1) << place
    @position += 1
  }

  number
}

pub fn Bits.read_bytes(edit self, count: Int) -> List<u8> {
  List.filled_by(count, _ => u8(@read(8)))
}

// Checks an array's frame, and returns its numbers as little-endian bytes. `read_chunk` is told how
// many bits a value has, and returns a chunk's keys.
pub fn read_array(
  encoded: [u8],
  version: u8,
  read_chunk: fn(edit Bits, Int) -> List<i128>,
) -> List<u8> {
  body = encoded[..encoded.size - 4]
  expect body.starts_with("BINS") and body[4] == version
  expect encoded.le32(body.size) == crc.crc32c(0, body)
  kind = body[5]
  bits = [8, 16, 32, 64, 8, 16, 32, 64, 32, 64][kind]
  half = i128(1) << (bits - 1)

  var input = Bits { bytes: body[6..] }, out = List<u8>()
  while input.position < 8 * input.bytes.size {
    for key in read_chunk(edit input, bits) {
      pattern = if kind < 4 {
        key
      } else if kind < 8 or key >= half {
        key ^ half
      } else {
        2 * half - 1 - key
      }

      for shift in 0..bits by 8 { out.push(u8((pattern >> shift) & 0xff)) }
    }
  }

  out
}

// Generated arrays seldom have many bins with uneven weights, as this one does.
pub fn lumpy_array(
  seed: u32,
  kind: Kind,
  most_lumps: Size = 20,
  most_values: Size = 700,
) -> List<u8> {
  var rng = random.new(seed), bytes = List<u8>()
  lumps =
    List.filled_by(1 + rng.below(most_lumps), _ => (rng.next(), 64 - rng.below(8 * kind.size)))
  for _ in 0..rng.below(most_values) {
    (center, shift) = lumps[rng.below(1 + rng.below(lumps.size))]
    bytes.extend((center +% (rng.next() >> 1 >> (shift - 1))).le_bytes()[..kind.size])
  }

  bytes
}
