// Reads and writes numbers that are packed in bytes, without ever making a float of one.

import cursor { ByteOrder }
import ./keys { Kind }

// Returns the bit pattern of the number at this index.
pub inline fn pattern_at(raw: [u8], index: Int, kind: Kind, order: ByteOrder) -> u64 {
  bits: u64 = match kind.size {
    1 => raw[index]
    2 => raw.load_le16(2 * index)
    4 => raw.load_le32(4 * index)
    else => raw.load_le64(8 * index)
  }

  reordered(bits, kind, order)
}

// Appends the numbers that have these keys.
pub simd fn put_numbers(batch: [u64], kind: Kind, order: ByteOrder, edit raw: List<u8>) {
  match kind.size {
    1 => for key in batch { raw.push(u8.wrap(keys.from_key(kind, key))) }
    2 => raw.put_le16s(batch, key => u16.wrap(reordered(keys.from_key(kind, key), kind, order)))
    4 => raw.put_le32s(batch, key => u32.wrap(reordered(keys.from_key(kind, key), kind, order)))
    else => raw.put_le64s(batch, key => reordered(keys.from_key(kind, key), kind, order))
  }
}

// Converts a pattern between this byte order and little-endian.
inline fn reordered(bits: u64, kind: Kind, order: ByteOrder) -> u64 {
  match order {
    :little => bits
    :big => bits.swap_bytes() >> (64 - 8 * kind.size)
  }
}
