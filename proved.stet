// A generic function is only proved for the types that it's given, so this gives it all of them.

import ./bins { Element }

pub fn decodes_any_bytes_as_any_type(encoded: [u8], max_bytes: Int) {
  claim never panics
  claim terminates

  try_to_decode<u8>(encoded, max_bytes)
  try_to_decode<u16>(encoded, max_bytes)
  try_to_decode<u32>(encoded, max_bytes)
  try_to_decode<u64>(encoded, max_bytes)
  try_to_decode<i8>(encoded, max_bytes)
  try_to_decode<i16>(encoded, max_bytes)
  try_to_decode<i32>(encoded, max_bytes)
  try_to_decode<Int>(encoded, max_bytes)
  try_to_decode<F32>(encoded, max_bytes)
  try_to_decode<F64>(encoded, max_bytes)
}

fn try_to_decode<T: Element>(encoded: [u8], max_bytes: Int) {
  values = bins.decode<T>(encoded, max_bytes) catch _ { return }
  if values.size * T.kind.size > max_bytes { panic("the result is within max_bytes") }
}
