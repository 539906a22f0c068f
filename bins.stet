// Compresses arrays of numbers that are lumpy, long-tailed and in no useful order.
//
// It learns a set of value ranges, called bins, entropy-codes which bin each number is in, and
// writes the number's offset in that bin plainly.

pub module

import cursor
import system
import ./codec/frame { Frame }
import ./codec/keys
import ./codec/raw

pub type Kind = keys.Kind
pub type Family = keys.Family
pub type Error = frame.Error
pub type ByteOrder = cursor.ByteOrder

// Compresses an array of any of Stet's integers or floats of up to 64 bits.
pub fn encode<T: Element>(values: [T]) -> List<u8> {
  frame.write(T.kind, values.size, i => values[i].pattern())
}

// Returns the array that was encoded, which has to be of the same type. A few bytes can stand for a
// huge array, so if you don't trust them, set `max_bytes` to the largest result that you'd accept.
// As anywhere in Stet, every NaN pattern becomes the one NaN. To keep them apart, use decode_raw.
pub fn decode<T: Element>(encoded: [u8], max_bytes: Int = system.default_decode_limit) -> List<T>
    fails Error {
  array = Frame.read(encoded)
  if array.kind != T.kind { fail :wrong_kind(array.kind) }
  array.check_size(max_bytes)

  var values = List<T>()
  values.reserve_exact(array.count)
  array.decode(batch => push_numbers(batch, edit values))
  values
}

simd fn push_numbers<T: Element>(batch: [u64], edit values: List<T>) {
  for key in batch { values.push(T.from_pattern(keys.from_key(T.kind, key))) }
}

// The bytes that were given to encode_raw end partway through a number.
pub data PartialNumber { extra_bytes: Size }

PartialNumber is Shown {
  fn text(self) -> Text {
    "the last number is cut short, after {@extra_bytes.with_noun("byte", "bytes")}"
  }
}

// Compresses numbers that are packed in bytes, as in a FITS image, which is big-endian. Stet's
// floats have only one NaN, so this and decode_raw are the way to keep a NaN's sign and payload.
pub fn encode_raw(bytes: [u8], kind: Kind, order: ByteOrder) -> List<u8> fails PartialNumber {
  if bytes.size % kind.size != 0 { fail PartialNumber { extra_bytes: bytes.size % kind.size } }
  frame.write(kind, bytes.size / kind.size, i => raw.pattern_at(bytes, i, kind, order))
}

// Decodes an array of any kind, from encode or encode_raw, to packed numbers in this byte order.
// `describe` gives their kind, and `max_bytes` is as for decode.
pub fn decode_raw(
  encoded: [u8],
  order: ByteOrder,
  max_bytes: Int = system.default_decode_limit,
) -> List<u8> fails Error {
  array = Frame.read(encoded)
  array.check_size(max_bytes)

  var bytes = List<u8>()
  bytes.reserve_exact(array.count * array.kind.size)
  array.decode(batch => raw.put_numbers(batch, array.kind, order, edit bytes))
  bytes
}

pub data Summary { kind: Kind, count: Size }

// Says what an encoded array holds, without decoding it. The checksum is tested.
pub fn describe(encoded: [u8]) -> Summary fails Error {
  array = Frame.read(encoded)
  Summary { kind: array.kind, count: array.count }
}

// A type that can be compressed. Its bit pattern is in as many low bits as its kind has. The other
// bits are zero in what `pattern` returns, and `from_pattern` ignores them.
pub trait Element: Plain {
  const kind: Kind
  pattern(self) -> u64
  from_pattern(bits: u64) -> Self
}

pub u8 is Element {
  kind = :uint8
  fn pattern(self) -> u64 { self }
  fn from_pattern(bits: u64) -> u8 { u8.wrap(bits) }
}

pub u16 is Element {
  kind = :uint16
  fn pattern(self) -> u64 { self }
  fn from_pattern(bits: u64) -> u16 { u16.wrap(bits) }
}

pub u32 is Element {
  kind = :uint32
  fn pattern(self) -> u64 { self }
  fn from_pattern(bits: u64) -> u32 { u32.wrap(bits) }
}

pub u64 is Element {
  kind = :uint64
  fn pattern(self) -> u64 { self }
  fn from_pattern(bits: u64) -> u64 { bits }
}

pub i8 is Element {
  kind = :int8
  fn pattern(self) -> u64 { u8.wrap(self) }
  fn from_pattern(bits: u64) -> i8 { i8.wrap(bits) }
}

pub i16 is Element {
  kind = :int16
  fn pattern(self) -> u64 { u16.wrap(self) }
  fn from_pattern(bits: u64) -> i16 { i16.wrap(bits) }
}

pub i32 is Element {
  kind = :int32
  fn pattern(self) -> u64 { u32.wrap(self) }
  fn from_pattern(bits: u64) -> i32 { i32.wrap(bits) }
}

pub Int is Element {
  kind = :int64
  fn pattern(self) -> u64 { u64.wrap(self) }
  fn from_pattern(bits: u64) -> Int { Int.wrap(bits) }
}

pub F32 is Element {
  kind = :float32
  fn pattern(self) -> u64 { @bits() }
  fn from_pattern(bits: u64) -> F32 { F32.from_bits(u32.wrap(bits)) }
}

pub F64 is Element {
  kind = :float64
  fn pattern(self) -> u64 { @bits() }
  fn from_pattern(bits: u64) -> F64 { F64.from_bits(bits) }
}
