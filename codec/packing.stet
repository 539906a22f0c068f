// Joins the fields in each 8 bytes of a vector into one word, and splits them again.
//
// Both go in steps, between lanes of some size and lanes of twice that.

import ./keys { KeySize }
import ./vectors { Vector, left16, left32, left64, lowest, of16, of32, of64, of8, vector_size }

// Whether no width is more than a lane's, and that many low bits of each lane are its field.
pub spec fn agree(bits: Vector, fields: Vector, widths: Vector, size: KeySize) -> Bool {
  every k in 0..vector_size / size {
    widths.lane(k, size) <= 8 * size
      and lowest(bits.lane(k, size), widths.lane(k, size)) == fields.lane(k, size)
  }
}

pub spec fn fit(fields: Vector, widths: Vector, size: KeySize) -> Bool {
  agree(fields, fields, widths, size)
}

// The widths of a vector's fields, added up over each 2, 4 and 8 bytes. None is over 64.
pub data Sums { of2: Vector, of4: Vector, of8: Vector }

pub inline fn add_up(widths: Vector, size: KeySize) -> Sums {
  of2 = if size <= 1 { add_pairs(widths, 1) } else { widths }
  of4 = if size <= 2 { add_pairs(of2, 2) } else { widths }
  Sums { of2, of4, of8: if size <= 4 { add_pairs(of4, 4) } else { widths } }
}

pub inline fn join(fields: Vector, widths: Vector, sums: Sums, size: KeySize) -> Vector {
  of2 = if size <= 1 { join_pairs(fields, widths, 1) } else { fields }
  of4 = if size <= 2 { join_pairs(of2, sums.of2, 2) } else { of2 }
  if size <= 4 { join_pairs(of4, sums.of4, 4) } else { of4 }
}

// What's above a field is masked last.
pub inline fn split(words: Vector, widths: Vector, sums: Sums, size: KeySize) -> Vector {
  of4 = if size <= 4 { split_pairs(words, sums.of4, 4) } else { words }
  of2 = if size <= 2 { split_pairs(of4, sums.of2, 2) } else { of4 }
  of1 = if size <= 1 { split_pairs(of2, widths, 1) } else { of2 }
  of1.low_bits(widths, size)
}

// Splitting undoes joining, whatever is in each word above its fields.
pub proof fn fields_come_back(fields: Vector, widths: Vector, size: KeySize, words: Vector) {
  require fit(fields, widths, size)

  spec sums = add_up(widths, size)
  spec joined = join(fields, widths, sums, size)
  claim fit(joined, sums.of8, 8)
  claim if agree(words, joined, sums.of8, 8) { split(words, widths, sums, size) == fields }

  spec fields2 = if size <= 1 { join_pairs(fields, widths, 1) } else { fields }
  spec fields4 = if size <= 2 { join_pairs(fields2, sums.of2, 2) } else { fields2 }
  spec bits4 = if size <= 4 { split_pairs(words, sums.of4, 4) } else { words }
  spec bits2 = if size <= 2 { split_pairs(bits4, sums.of2, 2) } else { bits4 }
  spec bits1 = if size <= 1 { split_pairs(bits2, widths, 1) } else { bits2 }
  if size <= 1 { pairs_come_back(fields, widths, 1, bits2) }
  if size <= 2 { pairs_come_back(fields2, sums.of2, 2, bits4) }
  if size <= 4 { pairs_come_back(fields4, sums.of4, 4, words) }
  if agree(words, joined, sums.of8, 8) {
    vectors.same_lanes(bits1.low_bits(widths, size), fields, size)
  }
}

// The size of the smaller lanes in a step.
type Half = Int where it == 1 or it == 2 or it == 4

inline fn add_pairs(widths: Vector, size: Half) -> Vector {
  claim every k in 0..vector_size / 2 / size {
    result.lane(k, 2 * size) == widths.lane(2 * k, size) + widths.lane(2 * k + 1, size)
  }

  if size == 1 {
    return of16(k => (widths.at16(k) & 0xff) +% (widths.at16(k) >> 8))
  }

  if size == 2 {
    return of32(k => (widths.at32(k) & 0xffff) +% (widths.at32(k) >> 16))
  }

  of64(k => (widths.at64(k) & 0xffff_ffff) +% (widths.at64(k) >> 32))
}

// Puts the second field of each pair just above the first.
inline fn join_pairs(fields: Vector, widths: Vector, size: Half) -> Vector {
  claim every k in 0..vector_size / 2 / size {
    widths.lane(2 * k, size) > 8 * size
      or result.lane(k, 2 * size)
        == fields.lane(2 * k, size) | left64(fields.lane(2 * k + 1, size), widths.lane(2 * k, size))
  }

  if size == 1 {
    of16(k => (fields.at16(k) & 0xff) | left16(fields.at16(k) >> 8, widths.at16(k) & 0xff))
  } else if size == 2 {
    of32(k => (fields.at32(k) & 0xffff) | left32(fields.at32(k) >> 16, widths.at32(k) & 0xffff))
  } else {
    of64(
      k => (fields.at64(k) & 0xffff_ffff)
        | left64(fields.at64(k) >> 32, widths.at64(k) & 0xffff_ffff)
    )
  }
}

// Moves what's above the first field of each pair to the pair's upper half.
inline fn split_pairs(bits: Vector, widths: Vector, size: Half) -> Vector {
  claim every k in 0..vector_size / 2 / size {
    widths.lane(2 * k, size) > 8 * size
      or result.lane(2 * k, size) == bits.lane(k, 2 * size) & keys.largest(size)
        and result.lane(2 * k + 1, size)
          == (bits.lane(k, 2 * size) >> widths.lane(2 * k, size)) & keys.largest(size)
  }

  if size == 1 {
    raised = of16(k => left16(bits.at16(k), u16(8) -% (widths.at16(k) & 0xff)))
    of8(k => if k % 2 == 0 { bits.at8(k) } else { raised.at8(k) })
  } else if size == 2 {
    raised = of32(k => left32(bits.at32(k), u32(16) -% (widths.at32(k) & 0xffff)))
    of16(k => if k % 2 == 0 { bits.at16(k) } else { raised.at16(k) })
  } else {
    raised = of64(k => left64(bits.at64(k), u64(32) -% (widths.at64(k) & 0xffff_ffff)))
    of32(k => if k % 2 == 0 { bits.at32(k) } else { raised.at32(k) })
  }
}

proof fn pairs_come_back(fields: Vector, widths: Vector, size: Half, bits: Vector) {
  require fit(fields, widths, size)

  spec joined = join_pairs(fields, widths, size)
  spec sums = add_pairs(widths, size)
  spec parted = split_pairs(bits, widths, size)
  claim fit(joined, sums, 2 * size)
  claim if agree(bits, joined, sums, 2 * size) { agree(parted, fields, widths, size) }

  prove every k in 0..vector_size / 2 / size {
    sums.lane(k, 2 * size) <= 16 * size
      and lowest(joined.lane(k, 2 * size), sums.lane(k, 2 * size)) == joined.lane(k, 2 * size)
      and if lowest(bits.lane(k, 2 * size), sums.lane(k, 2 * size)) == joined.lane(k, 2 * size) {
        lowest(parted.lane(2 * k, size), widths.lane(2 * k, size)) == fields.lane(2 * k, size)
          and lowest(parted.lane(2 * k + 1, size), widths.lane(2 * k + 1, size))
            == fields.lane(2 * k + 1, size)
      } else {
        true
      }
  } by {
    pair_comes_back(
      fields.lane(2 * k, size),
      widths.lane(2 * k, size),
      fields.lane(2 * k + 1, size),
      widths.lane(2 * k + 1, size),
      size,
      bits.lane(k, 2 * size),
    )
  }

  if agree(bits, joined, sums, 2 * size) {
    prove every i in 0..vector_size / size {
      lowest(parted.lane(i, size), widths.lane(i, size)) == fields.lane(i, size)
    } by {
      prove lowest(bits.lane(i / 2, 2 * size), sums.lane(i / 2, 2 * size))
        == joined.lane(i / 2, 2 * size)
    }
  }
}

proof fn pair_comes_back(a: u64, a_width: u64, b: u64, b_width: u64, size: Half, bits: u64) {
  require a_width <= 8 * size, b_width <= 8 * size, lowest(a, a_width) == a, lowest(b, b_width) == b

  spec joined = a | left64(b, a_width)
  claim lowest(joined, a_width + b_width) == joined
  claim if lowest(bits, a_width + b_width) == joined {
    lowest(bits & keys.largest(size), a_width) == a
      and lowest((bits >> a_width) & keys.largest(size), b_width) == b
  }

  spec both = lowest(bits, a_width + b_width)
  prove lowest(joined, a_width) == a by { cases a_width }
  prove joined >> a_width == b
  prove lowest(bits & keys.largest(size), a_width) == lowest(both, a_width) by bits
  prove lowest((bits >> a_width) & keys.largest(size), b_width) == both >> a_width
}
