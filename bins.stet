// Compresses arrays of numbers that are lumpy, long-tailed and in no useful order.
//
// It learns a set of value ranges, called bins, entropy-codes which bin each number is in, and
// writes the number's offset in that bin plainly.

pub module

import system
import ./codec/frame { Frame }
import ./codec/keys

pub type Kind = keys.Kind
pub type Family = keys.Family
pub type Error = frame.Error

// Compresses an array of any of Stet's integers or floats of up to 64 bits.
pub fn encode<T: Element>(values: [T]) -> List<u8> {
  frame.write(T.kind, values.size, i => values[i].pattern())
}

// Returns the array that was encoded, which has to be of the same type. A few bytes can stand for a
// huge array, so if you don't trust them, set `max_bytes` to the largest result that you'd accept.
pub fn decode<T: Element>(encoded: [u8], max_bytes: Int = system.default_decode_limit) -> List<T>
    fails Error {
  array = Frame.read(encoded)
  if array.kind != T.kind { fail :wrong_kind(array.kind) }
  array.check_size(max_bytes)

  var values = List<T>()
  values.reserve_exact(array.count)
  array.decode(batch => push_numbers(batch, edit values))
  values
}

simd fn push_numbers<T: Element>(batch: [u64], edit values: List<T>) {
  for key in batch { values.push(T.from_pattern(keys.from_key(T.kind, key))) }
}

pub data Summary { kind: Kind, count: Size }

// Says what an encoded array holds, without decoding it. The checksum is tested.
pub fn describe(encoded: [u8]) -> Summary fails Error {
  array = Frame.read(encoded)
  Summary { kind: array.kind, count: array.count }
}

// A type that can be compressed. Its bit pattern is in as many low bits as its kind has. The other
// bits are zero in what `pattern` returns, and `from_pattern` ignores them.
pub trait Element: Plain {
  const kind: Kind
  pattern(self) -> u64
  from_pattern(bits: u64) -> Self
}

pub u8 is Element {
  kind = :uint8
  fn pattern(self) -> u64 { self }
  fn from_pattern(bits: u64) -> u8 { u8.wrap(bits) }
}

pub u16 is Element {
  kind = :uint16
  fn pattern(self) -> u64 { self }
  fn from_pattern(bits: u64) -> u16 { u16.wrap(bits) }
}

pub u32 is Element {
  kind = :uint32
  fn pattern(self) -> u64 { self }
  fn from_pattern(bits: u64) -> u32 { u32.wrap(bits) }
}

pub u64 is Element {
  kind = :uint64
  fn pattern(self) -> u64 { self }
  fn from_pattern(bits: u64) -> u64 { bits }
}

pub i8 is Element {
  kind = :int8
  fn pattern(self) -> u64 { u8.wrap(self) }
  fn from_pattern(bits: u64) -> i8 { i8.wrap(bits) }
}

pub i16 is Element {
  kind = :int16
  fn pattern(self) -> u64 { u16.wrap(self) }
  fn from_pattern(bits: u64) -> i16 { i16.wrap(bits) }
}

pub i32 is Element {
  kind = :int32
  fn pattern(self) -> u64 { u32.wrap(self) }
  fn from_pattern(bits: u64) -> i32 { i32.wrap(bits) }
}

pub Int is Element {
  kind = :int64
  fn pattern(self) -> u64 { u64.wrap(self) }
  fn from_pattern(bits: u64) -> Int { Int.wrap(bits) }
}

pub F32 is Element {
  kind = :float32
  fn pattern(self) -> u64 { @bits() }
  fn from_pattern(bits: u64) -> F32 { F32.from_bits(u32.wrap(bits)) }
}

pub F64 is Element {
  kind = :float64
  fn pattern(self) -> u64 { @bits() }
  fn from_pattern(bits: u64) -> F64 { F64.from_bits(bits) }
}
