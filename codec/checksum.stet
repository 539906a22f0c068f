// Computes a CRC-32C on all cores.

import crc
import parallel

type PartBits = Int where 0 <= it <= 30
const usual_part_bits = 20

// The parts have 2^part_bits bytes, apart from the first, which has what's left over.
pub fn crc32c(bytes: [u8], part_bits: PartBits = usual_part_bits) -> u32 {
  claim never panics

  part_size = 1 << part_bits
  if bytes.size < 2 * part_size { return crc.crc32c(0, bytes) }

  first_size = bytes.size % part_size
  sums = parallel.filled_by(bytes.size / part_size, i => {
    crc.crc32c(0, bytes[first_size..].chunk(i, part_size))
  })

  // Putting n bits after some bytes multiplies their share of the sum by x^n.
  var shift = x_to_the_8, sum = crc.crc32c(0, bytes[..first_size])
  for _ in 0..part_bits { shift = multiply(shift, shift) }
  for later in sums { sum = multiply(sum, shift) ^ later }
  sum
}

// A polynomial's constant term is its highest bit.
const x_to_the_8: u32 = 1 << (31 - 8)
const modulus: u32 = 0x82f6_3b78

fn multiply(a: u32, b: u32) -> u32 {
  var product = u32(0), shifted = b
  for bit in reverse 0..32 {
    product ^= ((a >> bit) & 1) * shifted
    shifted = (shifted >> 1) ^ ((shifted & 1) * modulus)
  }

  product
}
