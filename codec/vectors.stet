// Vectors of 64 bytes, which can be read as lanes of 1, 2, 4 or 8 bytes, in little-endian order.
//
// In a `simd fn` a vector stays in registers, and changing its lanes' size is free. A lane's
// arithmetic has to be written in the lane's own type, or the compiler widens it.

import ./keys { KeySize }

pub const vector_size = 64

// One of the little-endian numbers of this size, or 0 if the bytes don't reach that far.
pub spec fn number_at(packed: [u8], index: Int, size: Int) -> u64 {
  if size == 1 and 0 <= index < packed.size { return packed[index] }
  if size == 2 and 0 <= index < packed.size / 2 { return packed.load_le16(2 * index) }
  if size == 4 and 0 <= index < packed.size / 4 { return packed.load_le32(4 * index) }
  if size == 8 and 0 <= index < packed.size / 8 { return packed.load_le64(8 * index) }
  0
}

pub data Vector { bytes: [u8; vector_size] = [0; vector_size] }

// The number of this size that has these bytes, lowest first.
pub spec fn from_bytes(size: Int, byte: fn(Int) -> u8) -> u64 {
  if size <= 1 { return byte(0) }
  two = Int(byte(0)) + (Int(byte(1)) << 8)
  if size < 4 { return u64(two) }
  four = two + (Int(byte(2)) << 16) + (Int(byte(3)) << 24)
  if size < 8 { return u64(four) }
  u64(
    four + (Int(byte(4)) << 32) + (Int(byte(5)) << 40) + (Int(byte(6)) << 48) + (Int(byte(7)) << 56)
  )
}

// Numbers that have the same bytes are the same.
pub proof fn same_numbers(a: [u8], a_first: Int, b: [u8], b_first: Int, count: Int, size: Int) {
  require size is 1 | 2 | 4 | 8, a_first >= 0, b_first >= 0
  require (a_first + count) * size <= a.size, (b_first + count) * size <= b.size
  require every i in a_first * size..(a_first + count) * size {
    a[i] == b[i + (b_first - a_first) * size]
  }

  claim every i in a_first..a_first + count {
    number_at(a, i, size) == number_at(b, i - a_first + b_first, size)
  }
}

pub inline fn Vector.load(from: [u8], at: Int) -> Vector {
  window = from[at..at + vector_size]
  of8(k => window[k])
}

pub inline fn Vector.store(self, edit to: [u8], at: Int) {
  edit window = to[at..at + vector_size]
  for k in 0..vector_size { window[k] = @bytes[k] }
}

pub inline fn Vector.at8(self, k: Int) -> u8 { @bytes[k] }
pub inline fn Vector.at16(self, k: Int) -> u16 { @bytes.load_le16(2 * k) }
pub inline fn Vector.at32(self, k: Int) -> u32 { @bytes.load_le32(4 * k) }
pub inline fn Vector.at64(self, k: Int) -> u64 { @bytes.load_le64(8 * k) }

pub spec fn Vector.lane(self, k: Int, size: Int) -> u64 { number_at(@bytes, k, size) }

pub proof fn same_lanes(a: Vector, b: Vector, size: KeySize) {
  require every k in 0..vector_size / size { a.lane(k, size) == b.lane(k, size) }
  claim a == b

  prove every i in 0..vector_size { a.at8(i) == b.at8(i) } by {
    prove a.lane(i / size, size) == b.lane(i / size, size)
  }
}

pub inline fn of8(lane: fn(Int) -> u8) -> Vector {
  var bytes = [u8(0); vector_size]
  for k in 0..64 { bytes[k] = lane(k) }
  Vector { bytes }
}

pub inline fn of16(lane: fn(Int) -> u16) -> Vector {
  var bytes = [u8(0); vector_size]
  for k in 0..32 { bytes.store_le16(2 * k, lane(k)) }
  Vector { bytes }
}

pub inline fn of32(lane: fn(Int) -> u32) -> Vector {
  var bytes = [u8(0); vector_size]
  for k in 0..16 { bytes.store_le32(4 * k, lane(k)) }
  Vector { bytes }
}

pub inline fn of64(lane: fn(Int) -> u64) -> Vector {
  var bytes = [u8(0); vector_size]
  for k in 0..8 { bytes.store_le64(8 * k, lane(k)) }
  Vector { bytes }
}

// A shift by a lane's whole width or more gives 0. Each of these is one vector instruction.
pub inline fn left16(x: u16, n: u16) -> u16 {
  if n < 16 { x <<% n } else { 0 }
}

pub inline fn left32(x: u32, n: u32) -> u32 {
  if n < 32 { x <<% n } else { 0 }
}

pub inline fn left64(x: u64, n: u64) -> u64 {
  if n < 64 { x <<% n } else { 0 }
}

pub inline fn right64(x: u64, n: u64) -> u64 {
  if n < 64 { x >> n } else { 0 }
}

pub inline fn right8(x: u8, n: u8) -> u8 {
  if n < 8 { x >> n } else { 0 }
}

// A sum that wraps to fit in `size` bytes.
pub spec fn sum_in(a: u64, b: u64, size: KeySize) -> u64 { (a +% b) & keys.largest(size) }

// These work on lanes of `size` bytes, and wrap.
pub inline fn Vector.plus<size>(self, other: Vector) -> Vector {
  claim every k in 0..vector_size / size {
    result.lane(k, size) == sum_in(@lane(k, size), other.lane(k, size), size)
  }

  if size == 1 { return of8(k => @at8(k) +% other.at8(k)) }
  if size == 2 { return of16(k => @at16(k) +% other.at16(k)) }
  if size == 4 { return of32(k => @at32(k) +% other.at32(k)) }
  of64(k => @at64(k) +% other.at64(k))
}

pub inline fn Vector.minus<size>(self, other: Vector) -> Vector {
  claim every k in 0..vector_size / size {
    @lane(k, size) == sum_in(other.lane(k, size), result.lane(k, size), size)
  }

  claim every k in 0..vector_size / size {
    @lane(k, size) != other.lane(k, size) or result.lane(k, size) == 0
  }

  if size == 1 { return of8(k => @at8(k) -% other.at8(k)) }
  if size == 2 { return of16(k => @at16(k) -% other.at16(k)) }
  if size == 4 { return of32(k => @at32(k) -% other.at32(k)) }
  of64(k => @at64(k) -% other.at64(k))
}

// The number whose `size` bytes are this one's in the opposite order.
pub spec fn swapped(number: u64, size: Int) -> u64 {
  match size {
    1 => number
    2 => u16.wrap(number).swap_bytes()
    4 => u32.wrap(number).swap_bytes()
    else => number.swap_bytes()
  }
}

// Reverses the bytes of each lane, which has 1, 2, 4 or 8.
pub inline fn Vector.reversed<size>(self) -> Vector {
  claim every k in 0..vector_size / size { result.lane(k, size) == swapped(@lane(k, size), size) }

  if size == 1 { return self }
  if size == 2 { return of16(k => @at16(k).swap_bytes()) }
  if size == 4 { return of32(k => @at32(k).swap_bytes()) }
  of64(k => @at64(k).swap_bytes())
}

// This many of a number's low bits.
pub spec fn lowest(number: u64, count: u64) -> u64 { number & ~left64(u64.max_value(), count) }

const byte_masks: [u8; 16] = [0, 1, 3, 7, 15, 31, 63, 127, 255, 0, 0, 0, 0, 0, 0, 0]

// Keeps as many of each lane's low bits as its count says, which is at most all of them.
pub inline fn Vector.low_bits(self, counts: Vector, size: KeySize) -> Vector {
  claim every k in 0..vector_size / size {
    counts.lane(k, size) > 8 * size
      or result.lane(k, size) == lowest(@lane(k, size), counts.lane(k, size))
  }

  if size == 1 { return of8(k => @at8(k) & byte_masks[counts.at8(k) & 15]) }
  if size == 2 {
    return of16(k => @at16(k) & ~left16(u16.max_value(), counts.at16(k)))
  }

  if size == 4 {
    return of32(k => @at32(k) & ~left32(u32.max_value(), counts.at32(k)))
  }

  of64(k => @at64(k) & ~left64(u64.max_value(), counts.at64(k)))
}
