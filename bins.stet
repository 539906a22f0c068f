// Compresses arrays of numbers that are lumpy, long-tailed and in no useful order.
//
// It learns a set of value ranges, called bins, entropy-codes which bin each number is in, and
// writes the number's offset in that bin plainly.

pub module

import cursor
import parallel
import system
import ./codec/columns { Column, Raw }
import ./codec/encoding
import ./codec/errors
import ./codec/frame { Frame }
import ./codec/joining
import ./codec/keys { KeySize }
import ./codec/output { Output, Packed }
import ./codec/vectors { number_at }

pub type Kind = keys.Kind
pub type Family = keys.Family
pub type Error = errors.Error
pub type JoinError = joining.Error
pub type ByteOrder = cursor.ByteOrder

// Compresses an array of any of Stet's integers or floats of up to 64 bits. Numbers that are evenly
// spaced, such as decimals, are coded by their steps on a grid. Without `use_grids`, the result may
// be larger, but a release that only knows version 2 of the format can read it.
pub fn encode<T: Element>(values: [T], use_grids: Bool = true) -> List<u8> {
  encoding.write(Typed { values }, use_grids)
}

type Typed<T: Element> { values: [T] }

Typed<T: Element> is Column {
  spec fn all_keys(self) -> List<u64> { @values.map(value => key_of(value)) }
  fn kind(self) -> Kind { T.kind }
  fn count(self) -> Size { @values.size }

  fn part(self, start: Size, count: Size) -> Typed<T> {
    Typed { values: @values[start..start + count] }
  }

  fn keys_at(self, places: [u32]) -> List<u64> {
    places.map(i => keys.to_key(T.kind, @values[i].pattern()))
  }

  fn read_keys(self, start: Size, edit packed: [u8]) {
    pack_keys(@values[start..start + packed.size / T.kind.size], edit packed)
  }
}

spec fn key_of<T: Element>(value: T) -> u64 {
  keys.to_key(T.kind, value.pattern()) & keys.all_ones(T.kind)
}

simd fn pack_keys<T: Element>(values: [T], edit packed: [u8]) {
  require packed.size == values.size * T.kind.size
  claim every i, value in values { number_at(packed, i, T.kind.size) == key_of(value) }

  for i, value in values {
    invariant every k in 0..i { number_at(packed, k, T.kind.size) == key_of(values[k]) }

    columns.store(edit packed, i, T.kind.size, keys.to_key(T.kind, value.pattern()))
  }
}

// Returns the array that was encoded, which has to be of the same type. A few bytes can stand for a
// huge array, so if you don't trust them, set `max_bytes` to the largest result that you'd accept.
// As anywhere in Stet, every NaN pattern becomes the one NaN. To keep them apart, use decode_raw.
pub fn decode<T: Element>(encoded: [u8], max_bytes: Int = system.default_decode_limit) -> List<T>
    fails Error {
  claim never panics
  claim terminates
  claim if succeeds { result.size * T.kind.size <= max_bytes }

  array = Frame.read(encoded)
  if array.format.kind != T.kind { fail :wrong_kind(array.format.kind) }
  array.check_size(max_bytes)

  var values = room_for<T>(array)
  array.decode(Values<T> {}, edit values)
  values
}

// The cores each decode into their own part of a list, so it has to be full to begin with. Zeros
// cost the least, but a caller's own type may refuse any number that isn't in the array.
fn room_for<T: Element>(array: Frame) -> List<T> fails Error {
  claim if succeeds { result.size == array.count }

  if T.accepts_zero { return List.filled(array.count, T.from_pattern(0)) }
  key = array.any_key() else return []
  value = T.from_pattern(keys.from_key(T.kind, key))
  if array.count <= 1 << 17 { return List.filled(array.count, value) }
  parallel.filled_by(array.count, _ => value)
}

type Values<T: Element> {}

Values<T: Element> is Output {
  Item = T
  fn key_size(self) -> KeySize { T.kind.size }
  fn stride(self) -> KeySize { 1 }
  fn put(self, packed: [u8], edit items: [T]) { unpack_keys(packed, edit items) }
}

simd fn unpack_keys<T: Element>(packed: [u8], edit values: [T]) {
  require packed.size == values.size * T.kind.size
  claim every i, value in values {
    identical(value, value_of<T>(number_at(packed, i, T.kind.size)))
  }

  for i, edit value in values {
    value = T.from_pattern(keys.from_key(T.kind, columns.load(packed, i, T.kind.size)))
  }
}

spec fn value_of<T: Element>(key: u64) -> T { T.from_pattern(keys.from_key(T.kind, key)) }

// A value of each type comes back from its key, bit for bit.
pub proof fn values_come_back(
  a: u8,
  b: u16,
  c: u32,
  d: u64,
  e: i8,
  f: i16,
  g: i32,
  h: Int,
  x: F32,
  y: F64,
) {
  claim comes_back_from_key(a)
    and comes_back_from_key(b)
    and comes_back_from_key(c)
    and comes_back_from_key(d)
  claim comes_back_from_key(e)
    and comes_back_from_key(f)
    and comes_back_from_key(g)
    and comes_back_from_key(h)
  claim comes_back_from_key(x) and comes_back_from_key(y)
}

spec fn comes_back_from_key<T: Element>(value: T) -> Bool {
  identical(value_of<T>(key_of(value)), value)
}

// The keys of each type are in the order of its values, so each has been given the right kind.
pub proof fn values_keep_order(
  a: [u8; 2],
  b: [u16; 2],
  c: [u32; 2],
  d: [u64; 2],
  e: [i8; 2],
  f: [i16; 2],
  g: [i32; 2],
  h: [Int; 2],
  x: [F32; 2],
  y: [F64; 2],
) {
  claim keeps_order(a) and keeps_order(b) and keeps_order(c) and keeps_order(d)
  claim keeps_order(e) and keeps_order(f) and keeps_order(g) and keeps_order(h)
  claim if x[0] < x[1] { key_of(x[0]) < key_of(x[1]) }
  claim if y[0] < y[1] { key_of(y[0]) < key_of(y[1]) }
}

spec fn keeps_order<T: Element + Ordered>(pair: [T; 2]) -> Bool {
  (pair[0] < pair[1]) == (key_of(pair[0]) < key_of(pair[1]))
}

// The bytes that were given to encode_raw end partway through a number.
pub data PartialNumber { extra_bytes: Size }

PartialNumber is Shown {
  fn text(self) -> Text {
    "the last number is cut short, after {@extra_bytes.with_noun("byte", "bytes")}"
  }
}

// Compresses numbers that are packed in bytes, as in a FITS image, which is big-endian. Stet's
// floats have only one NaN, so this and decode_raw are the way to keep a NaN's sign and payload.
// `use_grids` is as for encode.
pub fn encode_raw(bytes: [u8], kind: Kind, order: ByteOrder, use_grids: Bool = true) -> List<u8>
    fails PartialNumber {
  if bytes.size % kind.size != 0 { fail PartialNumber { extra_bytes: bytes.size % kind.size } }
  encoding.write(Raw { bytes, of_kind: kind, order }, use_grids)
}

// Decodes an array of any kind, from encode or encode_raw, to packed numbers in this byte order.
// `describe` gives their kind, and `max_bytes` is as for decode.
pub fn decode_raw(
  encoded: [u8],
  order: ByteOrder,
  max_bytes: Int = system.default_decode_limit,
) -> List<u8> fails Error {
  claim never panics
  claim terminates
  claim if succeeds { result.size <= max_bytes }

  array = Frame.read(encoded)
  array.check_size(max_bytes)

  var bytes = List.filled(array.count * array.format.kind.size, u8(0))
  array.decode(Packed { kind: array.format.kind, order }, edit bytes)
  bytes
}

pub data Summary { kind: Kind, count: Size }

// Says what an encoded array holds, without decoding it. The checksum is tested.
pub fn describe(encoded: [u8]) -> Summary fails Error {
  claim never panics
  claim terminates

  array = Frame.read(encoded)
  Summary { kind: array.format.kind, count: array.count }
}

// Returns one array with the numbers of all these, in order. They have to be of one kind. Each is
// checked as describe checks it, and copied without being decoded, unless it's in version 1 of the
// format. `max_bytes` is as for decode, and limits all the numbers together.
pub fn join(parts: [[u8]], max_bytes: Int = system.default_decode_limit) -> List<u8>
    fails JoinError {
  joining.join(parts, max_bytes)
}

// A type that can be compressed. Its bit pattern is in as many low bits as its kind has. The other
// bits are zero in what `pattern` returns, and `from_pattern` ignores them. That only has to
// accept the numbers that are in an array, and if it panics on one, so does `decode`.
pub trait Element: Plain {
  const kind: Kind

  // Whether `from_pattern` may be given 0 even if no number has that pattern, which is quicker.
  const accepts_zero: Bool = false
  pure pattern(self) -> u64
  pure from_pattern(bits: u64) -> Self
}

pub u8 is Element {
  kind = :uint8
  accepts_zero = true
  fn pattern(self) -> u64 { self }
  fn from_pattern(bits: u64) -> u8 { u8.wrap(bits) }
}

pub u16 is Element {
  kind = :uint16
  accepts_zero = true
  fn pattern(self) -> u64 { self }
  fn from_pattern(bits: u64) -> u16 { u16.wrap(bits) }
}

pub u32 is Element {
  kind = :uint32
  accepts_zero = true
  fn pattern(self) -> u64 { self }
  fn from_pattern(bits: u64) -> u32 { u32.wrap(bits) }
}

pub u64 is Element {
  kind = :uint64
  accepts_zero = true
  fn pattern(self) -> u64 { self }
  fn from_pattern(bits: u64) -> u64 { bits }
}

pub i8 is Element {
  kind = :int8
  accepts_zero = true
  fn pattern(self) -> u64 { u8.wrap(self) }
  fn from_pattern(bits: u64) -> i8 { i8.wrap(bits) }
}

pub i16 is Element {
  kind = :int16
  accepts_zero = true
  fn pattern(self) -> u64 { u16.wrap(self) }
  fn from_pattern(bits: u64) -> i16 { i16.wrap(bits) }
}

pub i32 is Element {
  kind = :int32
  accepts_zero = true
  fn pattern(self) -> u64 { u32.wrap(self) }
  fn from_pattern(bits: u64) -> i32 { i32.wrap(bits) }
}

pub Int is Element {
  kind = :int64
  accepts_zero = true
  fn pattern(self) -> u64 { u64.wrap(self) }
  fn from_pattern(bits: u64) -> Int { Int.wrap(bits) }
}

pub F32 is Element {
  kind = :float32
  accepts_zero = true
  fn pattern(self) -> u64 { @bits() }
  fn from_pattern(bits: u64) -> F32 { F32.from_bits(u32.wrap(bits)) }
}

pub F64 is Element {
  kind = :float64
  accepts_zero = true
  fn pattern(self) -> u64 { @bits() }
  fn from_pattern(bits: u64) -> F64 { F64.from_bits(bits) }
}
