// Converts between the caller's numbers and keys, a vector at a time.
//
// The rest of the codec handles keys packed: each in as many bytes as its number, lowest first.

import cursor { ByteOrder }
import ./keys { Flips, KeySize, Kind, largest }
import ./vectors { Vector, number_at, of64, same_numbers, swapped, vector_size }

// Numbers that are to be encoded.
pub trait Column {
  spec all_keys(self) -> List<u64>
  pure kind(self) -> Kind

  pure count(self) -> Size
    claim result == @all_keys().size

  pure part(self, start: Size, count: Size) -> Self
    claim result.kind() == @kind()
    claim start + count <= @all_keys().size
      and result.all_keys() == @all_keys()[start..start + count]

  pure keys_at(self, places: [u32]) -> List<u64>

  // Fills `packed` with the keys from `start` on.
  pure read_keys(self, start: Size, edit packed: [u8])
    claim start + packed.size / @kind().size <= @all_keys().size
    claim every i in 0..packed.size / @kind().size {
      number_at(packed, i, @kind().size) == @all_keys()[start + i]
    }
}

// Numbers that are packed in bytes. They're read without ever making a float of one.
pub data Raw { bytes: [u8], of_kind: Kind, order: ByteOrder }

// A column whose numbers are these keys.
pub fn of_keys(packed: [u8], size: Size) -> Raw {
  Raw { bytes: packed, of_kind: keys.unsigned_kind(size), order: :little }
}

pub Raw is Column {
  spec fn all_keys(self) -> List<u64> {
    range_list(0, @bytes.size / @of_kind.size).map(i => {
      converted(number_at(@bytes, i, @of_kind.size), @of_kind, @order, :to_key)
    })
  }

  fn kind(self) -> Kind { @of_kind }
  fn count(self) -> Size { @bytes.size / @of_kind.size }

  fn part(self, start: Size, count: Size) -> Raw {
    Raw { ..self, bytes: @bytes[start * @of_kind.size..(start + count) * @of_kind.size] }
  }

  fn keys_at(self, places: [u32]) -> List<u64> {
    var found = match @of_kind.size {
      1 => places.map(i => load(@bytes, i, 1))
      2 => places.map(i => load(@bytes, i, 2))
      4 => places.map(i => load(@bytes, i, 4))
      else => places.map(i => load(@bytes, i, 8))
    }

    each_to_key(edit found, @of_kind, @order)
    found
  }

  fn read_keys(self, start: Size, edit packed: [u8]) {
    at = start * @of_kind.size
    to_keys(@bytes[at..at + packed.size], @of_kind, @order, edit packed)
  }
}

simd fn each_to_key(edit numbers: [u64], kind: Kind, order: ByteOrder) {
  if order is :big {
    unused_bits = (64 - 8 * kind.size) & 63
    for edit number in numbers { number = number.swap_bytes() >> unused_bits }
  }

  (flips, used) = (Flips(kind), keys.all_ones(kind))
  for edit number in numbers { number = flips.to_keys(number) & used }
}

// Reads and writes one of the little-endian numbers of this size.
pub inline fn load(packed: [u8], index: Int, size: Int) -> u64 {
  claim if size is 1 | 2 | 4 | 8 { result == number_at(packed, index, size) }

  match size {
    1 => packed[index]
    2 => packed.load_le16(2 * index)
    4 => packed.load_le32(4 * index)
    else => packed.load_le64(8 * index)
  }
}

pub inline fn store(edit packed: [u8], index: Int, size: Int, number: u64) {
  claim if size is 1 | 2 | 4 | 8 {
    number_at(packed, index, size) == number & (u64.max_value() >> (64 - 8 * size))
      and every i in 0..packed.size / size {
        i == index or number_at(packed, i, size) == number_at(old packed, i, size)
      }
  }

  match size {
    1 => packed[index] = u8.wrap(number)
    2 => packed.store_le16(2 * index, u16.wrap(number))
    4 => packed.store_le32(4 * index, u32.wrap(number))
    else => packed.store_le64(8 * index, number)
  }
}

// Reads the packed numbers from the one at `first` on.
pub simd fn unpack(packed: [u8], first: Size, size: KeySize, edit numbers: [u64]) {
  require (first + numbers.size) * size <= packed.size
  claim never panics
  claim every i, number in numbers { number == number_at(packed, first + i, size) }

  match size {
    1 => unpack_as<1>(packed, first, edit numbers)
    2 => unpack_as<2>(packed, first, edit numbers)
    4 => unpack_as<4>(packed, first, edit numbers)
    else => unpack_as<8>(packed, first, edit numbers)
  }
}

inline fn unpack_as<size>(packed: [u8], first: Size, edit numbers: [u64]) {
  require (first + numbers.size) * size <= packed.size
  claim every i, number in numbers { number == number_at(packed, first + i, size) }

  for i, edit number in numbers { number = load(packed, first + i, size) }
}

// Keeps only as many of each number's low bytes as fit.
pub simd fn pack(numbers: [u64], size: KeySize, edit packed: [u8]) {
  require packed.size == numbers.size * size
  claim never panics
  claim every i, number in numbers { number_at(packed, i, size) == number & largest(size) }

  match size {
    1 => pack_as<1>(numbers, edit packed)
    2 => pack_as<2>(numbers, edit packed)
    4 => pack_as<4>(numbers, edit packed)
    else => pack_as<8>(numbers, edit packed)
  }
}

inline fn pack_as<size>(numbers: [u64], edit packed: [u8]) {
  require packed.size == numbers.size * size
  claim every i, number in numbers { number_at(packed, i, size) == number & largest(size) }

  for i, number in numbers { store(edit packed, i, size, number) }
}

type Direction = to_key | from_key

// The bits of a number that's stored in this order, and the other way round.
pub spec fn in_order(number: u64, kind: Kind, order: ByteOrder) -> u64 {
  if order is :big { swapped(number, kind.size) } else { number }
}

spec fn converted(number: u64, kind: Kind, order: ByteOrder, direction: Direction) -> u64 {
  match direction {
    :to_key => keys.to_key(kind, in_order(number, kind, order))
    :from_key => in_order(keys.from_key(kind, number), kind, order)
  }
}

// Whether each of the first `count` numbers has been converted.
spec fn are_converted(
  from: [u8],
  to: [u8],
  count: Int,
  kind: Kind,
  order: ByteOrder,
  direction: Direction,
) -> Bool {
  every i in 0..count {
    number_at(to, i, kind.size) == converted(number_at(from, i, kind.size), kind, order, direction)
  }
}

pub simd fn to_keys(numbers: [u8], kind: Kind, order: ByteOrder, edit packed: [u8]) {
  require packed.size == numbers.size
  claim are_converted(numbers, packed, numbers.size / kind.size, kind, order, :to_key)

  match reversed_size(kind, order) {
    1 => convert<1>(numbers, edit packed, kind, order, :to_key)
    2 => convert<2>(numbers, edit packed, kind, order, :to_key)
    4 => convert<4>(numbers, edit packed, kind, order, :to_key)
    else => convert<8>(numbers, edit packed, kind, order, :to_key)
  }
}

pub simd fn from_keys(packed: [u8], kind: Kind, order: ByteOrder, edit numbers: [u8]) {
  require packed.size == numbers.size
  claim never panics
  claim are_converted(packed, numbers, packed.size / kind.size, kind, order, :from_key)

  match reversed_size(kind, order) {
    1 => convert<1>(packed, edit numbers, kind, order, :from_key)
    2 => convert<2>(packed, edit numbers, kind, order, :from_key)
    4 => convert<4>(packed, edit numbers, kind, order, :from_key)
    else => convert<8>(packed, edit numbers, kind, order, :from_key)
  }
}

// How many bytes at a time have to be reversed, to get between this order and little-endian.
inline fn reversed_size(kind: Kind, order: ByteOrder) -> Int {
  if order is :big { kind.size } else { 1 }
}

inline fn convert<reversed>(
  from: [u8],
  edit to: [u8],
  kind: Kind,
  order: ByteOrder,
  direction: Direction,
) {
  require to.size == from.size
  proved require reversed == reversed_size(kind, order)
  claim are_converted(from, to, from.size / kind.size, kind, order, direction)

  (flips, rows) = (Flips(kind), from.size / vector_size)
  spec lanes = vector_size / kind.size
  for row in 0..rows {
    invariant are_converted(from, to, row * lanes, kind, order, direction)

    spec before = to
    numbers = Vector.load(from, row * vector_size)
    changed = convert_row<reversed>(numbers, flips, direction, proof_only(kind), proof_only(order))
    changed.store(edit to, row * vector_size)
    proof same_numbers(from, row * lanes, numbers.bytes, 0, lanes, kind.size)
    proof same_numbers(to, row * lanes, changed.bytes, 0, lanes, kind.size)
    proof same_numbers(to, 0, before, 0, row * lanes, kind.size)
  }

  whole = rows * vector_size
  if whole < from.size {
    spec before = to
    var last = Vector {}
    last.bytes[..from.size - whole].copy_from(from[whole..])
    changed = convert_row<reversed>(last, flips, direction, proof_only(kind), proof_only(order))
    to[whole..].copy_from(changed.bytes[..from.size - whole])
    spec left = (from.size - whole) / kind.size
    proof same_numbers(from, rows * lanes, last.bytes, 0, left, kind.size)
    proof same_numbers(to, rows * lanes, changed.bytes, 0, left, kind.size)
    proof same_numbers(to, 0, before, 0, rows * lanes, kind.size)
  }
}

inline fn convert_row<reversed>(
  row: Vector,
  flips: Flips,
  direction: Direction,
  kind: ProofOnly<Kind>,
  order: ProofOnly<ByteOrder>,
) -> Vector {
  proved require reversed == reversed_size(kind, order), flips == Flips(kind)
  claim are_converted(row.bytes, result.bytes, vector_size / kind.size, kind, order, direction)

  match direction {
    :to_key => flipped(row.reversed<reversed>(), flips, direction, kind)
    :from_key => flipped(row, flips, direction, kind).reversed<reversed>()
  }
}

inline fn flipped(
  row: Vector,
  flips: Flips,
  direction: Direction,
  kind: ProofOnly<Kind>,
) -> Vector {
  proved require flips == Flips(kind)
  claim are_converted(row.bytes, result.bytes, vector_size / kind.size, kind, :little, direction)

  changed = of64(k => if direction is :to_key {
    flips.to_keys(row.at64(k))
  } else {
    flips.from_keys(row.at64(k))
  })

  prove every k in 0..8 {
    changed.at64(k)
      == if direction is :to_key {
        flips.to_keys(row.at64(k))
      } else {
        flips.from_keys(row.at64(k))
      }
  }

  prove every i in 0..vector_size / kind.size {
    changed.lane(i, kind.size) == converted(row.lane(i, kind.size), kind, :little, direction)
  } by {
    lane_is_in_word(row, i, kind)
    keys.flips_match(kind, row.at64(i / (8 / kind.size)), i % (8 / kind.size))
  }

  changed
}

proof fn lane_is_in_word(row: Vector, i: Int, kind: Kind) {
  require 0 <= i < vector_size / kind.size
  claim row.lane(i, kind.size)
    == keys.lane_of(kind, row.at64(i / (8 / kind.size)), i % (8 / kind.size))
}
