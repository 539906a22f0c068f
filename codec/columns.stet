// Converts between the caller's numbers and keys, a vector at a time.
//
// The rest of the codec handles keys packed: each in as many bytes as its number, lowest first.

import cursor { ByteOrder }
import ./keys { Flips, Kind }
import ./vectors { Vector, of64, vector_size }

// Numbers that are to be encoded.
pub trait Column {
  kind(self) -> Kind
  count(self) -> Size
  part(self, start: Size, count: Size) -> Self
  keys_at(self, places: [u32]) -> List<u64>

  // Fills `packed` with the keys from `start` on.
  read_keys(self, start: Size, edit packed: [u8])
}

// Numbers that are packed in bytes. They're read without ever making a float of one.
pub data Raw { bytes: [u8], of_kind: Kind, order: ByteOrder }

// A column whose numbers are these keys.
pub fn of_keys(packed: [u8], size: Size) -> Raw {
  Raw { bytes: packed, of_kind: keys.unsigned_kind(size), order: :little }
}

pub Raw is Column {
  fn kind(self) -> Kind { @of_kind }
  fn count(self) -> Size { @bytes.size / @of_kind.size }

  fn part(self, start: Size, count: Size) -> Raw {
    Raw { ..self, bytes: @bytes[start * @of_kind.size..(start + count) * @of_kind.size] }
  }

  fn keys_at(self, places: [u32]) -> List<u64> {
    var found = match @of_kind.size {
      1 => places.map(i => load(@bytes, i, 1))
      2 => places.map(i => load(@bytes, i, 2))
      4 => places.map(i => load(@bytes, i, 4))
      else => places.map(i => load(@bytes, i, 8))
    }

    each_to_key(edit found, @of_kind, @order)
    found
  }

  fn read_keys(self, start: Size, edit packed: [u8]) {
    at = start * @of_kind.size
    to_keys(@bytes[at..at + packed.size], @of_kind, @order, edit packed)
  }
}

simd fn each_to_key(edit numbers: [u64], kind: Kind, order: ByteOrder) {
  if order is :big {
    unused_bits = (64 - 8 * kind.size) & 63
    for edit number in numbers { number = number.swap_bytes() >> unused_bits }
  }

  (flips, used) = (Flips(kind), keys.all_ones(kind))
  for edit number in numbers { number = flips.to_keys(number) & used }
}

// Reads and writes one of the little-endian numbers of this size.
pub inline fn load(packed: [u8], index: Int, size: Int) -> u64 {
  match size {
    1 => packed[index]
    2 => packed.load_le16(2 * index)
    4 => packed.load_le32(4 * index)
    else => packed.load_le64(8 * index)
  }
}

pub inline fn store(edit packed: [u8], index: Int, size: Int, number: u64) {
  match size {
    1 => packed[index] = u8.wrap(number)
    2 => packed.store_le16(2 * index, u16.wrap(number))
    4 => packed.store_le32(4 * index, u32.wrap(number))
    else => packed.store_le64(8 * index, number)
  }
}

pub simd fn to_keys(numbers: [u8], kind: Kind, order: ByteOrder, edit packed: [u8]) {
  flips = Flips(kind)
  match reversed_size(kind, order) {
    1 => convert(numbers, edit packed, v => flipped_to_keys(v, flips))
    2 => convert(numbers, edit packed, v => flipped_to_keys(v.reversed<2>(), flips))
    4 => convert(numbers, edit packed, v => flipped_to_keys(v.reversed<4>(), flips))
    else => convert(numbers, edit packed, v => flipped_to_keys(v.reversed<8>(), flips))
  }
}

pub simd fn from_keys(packed: [u8], kind: Kind, order: ByteOrder, edit numbers: [u8]) {
  flips = Flips(kind)
  match reversed_size(kind, order) {
    1 => convert(packed, edit numbers, v => flipped_from_keys(v, flips))
    2 => convert(packed, edit numbers, v => flipped_from_keys(v, flips).reversed<2>())
    4 => convert(packed, edit numbers, v => flipped_from_keys(v, flips).reversed<4>())
    else => convert(packed, edit numbers, v => flipped_from_keys(v, flips).reversed<8>())
  }
}

// How many bytes at a time have to be reversed, to get between this order and little-endian.
inline fn reversed_size(kind: Kind, order: ByteOrder) -> Int {
  if order is :big { kind.size } else { 1 }
}

inline fn flipped_to_keys(v: Vector, flips: Flips) -> Vector { of64(k => flips.to_keys(v.at64(k))) }

inline fn flipped_from_keys(v: Vector, flips: Flips) -> Vector {
  of64(k => flips.from_keys(v.at64(k)))
}

inline fn convert(from: [u8], edit to: [u8], change: fn(Vector) -> Vector) {
  require to.size == from.size

  whole = from.size / vector_size * vector_size
  for at in 0..whole by vector_size { change(Vector.load(from, at)).store(edit to, at) }
  if whole < from.size {
    var last = [u8(0); vector_size]
    last[..from.size - whole].copy_from(from[whole..])
    change(Vector.load(last, 0)).store(edit last, 0)
    to[whole..].copy_from(last[..from.size - whole])
  }
}
