// A slow decoder that follows FORMAT.md a bit at a time, and shares no code with the package. A
// round trip alone would pass if the encoder and the decoder shared a mistake.

import bins { Kind }
import crc
import random

type Bits { bytes: [u8], position: Int = 0 }

fn Bits.read(edit self, size: Int) -> i128 {
  var number = i128(0)
  for place in 0..size {
    number += i128((@bytes[@position / 8] >> (@position % 8)) & 1) << place
    @position += 1
  }

  number
}

fn Bits.read_stream(edit self) -> List<u8> { List.filled_by(Int(@read(32)), _ => u8(@read(8))) }

fn Bits.expect_only_padding(edit self) {
  left = 8 * @bytes.size - @position
  expect left < 8 and @read(left) == 0
}

data Entry { low: i128, width: Int, weight: Int }

fn plain_labels(stream: [u8], entries: [Entry], count: Int) -> List<Int> {
  size = entries.sum(entry => entry.weight)
  expect size.is_power_of_two() and size <= 1 << 14

  var owners = List.filled(size, 0), dealt = 0
  for bin, entry in entries {
    for _ in 0..entry.weight {
      owners[dealt * ((633 * size / 1024) | 1) % size] = bin
      dealt += 1
    }
  }

  var input = Bits { bytes: stream }, labels = List<Int>()
  var states = List.filled_by(4, _ => Int(input.read(size.trailing_zeros())))
  for i in 0..count.round_up(4) {
    state = states[i % 4]
    bin = owners[state]
    rank = entries[bin].weight + owners[..state].count(owner => owner == bin)
    var n = 0
    while rank << n < size { n += 1 }
    states[i % 4] = (rank << n) - size + Int(input.read(n))
    labels.push(bin)
  }

  expect states == [0, 0, 0, 0] and labels[count..].all(bin => bin == 0)
  input.expect_only_padding()
  labels[..count]
}

// Returns the numbers as little-endian bytes.
fn plain_decode(encoded: [u8]) -> List<u8> {
  body = encoded[..encoded.size - 4]
  expect body.starts_with("BINS\x01") and encoded.le32(body.size) == crc.crc32c(0, body)
  kind = body[5]
  bits = [8, 16, 32, 64, 8, 16, 32, 64, 32, 64][kind]
  half = i128(1) << (bits - 1)

  var input = Bits { bytes: body[6..] }, out = List<u8>()
  while input.position < 8 * input.bytes.size {
    count = Int(input.read(32))
    entries = List.filled_by(Int(input.read(16)), _ => {
      Entry { low: input.read(bits), width: Int(input.read(8)), weight: Int(input.read(16)) }
    })

    labels = plain_labels(input.read_stream(), entries, count)
    offset_stream = input.read_stream()
    var offsets = Bits { bytes: offset_stream }
    for bin in labels {
      key = entries[bin].low + offsets.read(entries[bin].width)
      expect bin == entries.size - 1 or key < entries[bin + 1].low
      pattern = if kind < 4 {
        key
      } else if kind < 8 or key >= half {
        key ^ half
      } else {
        2 * half - 1 - key
      }

      for shift in 0..bits by 8 { out.push(u8((pattern >> shift) & 0xff)) }
    }

    offsets.expect_only_padding()
  }

  out
}

test "the plain decoder reads any array" (bytes: List<u8>, kind: Kind) {
  whole = bytes[..bytes.size - bytes.size % kind.size]
  expect plain_decode(bins.encode_raw(whole, kind, :little)) == whole
}

// Generated arrays seldom have many bins with uneven weights.
test "the plain decoder reads lumpy arrays" (seed: u32, kind: Kind) {
  var rng = random.new(seed), bytes = List<u8>()
  lumps = List.filled_by(1 + rng.below(20), _ => (rng.next(), 64 - rng.below(8 * kind.size)))
  for _ in 0..rng.below(700) {
    (center, shift) = lumps[rng.below(1 + rng.below(lumps.size))]
    bytes.extend((center +% (rng.next() >> 1 >> (shift - 1))).le_bytes()[..kind.size])
  }

  encoded = bins.encode_raw(bytes, kind, :little)
  expect plain_decode(encoded) == bytes and bins.decode_raw(encoded, :little) == bytes
}
