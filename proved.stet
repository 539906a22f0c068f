// Claims about several calls, each on a function that makes them. Nothing else calls these.

import ./bins { Element }
import ./codec/columns { Raw }
import ./codec/keys { KeySize }
import ./codec/runs { Split }
import ./codec/vectors { number_at }

// A generic function is only proved for the types that it's given, so this gives it all of them.
pub fn decodes_any_bytes_as_any_type(encoded: [u8], max_bytes: Int) {
  claim never panics
  claim terminates

  try_to_decode<u8>(encoded, max_bytes)
  try_to_decode<u16>(encoded, max_bytes)
  try_to_decode<u32>(encoded, max_bytes)
  try_to_decode<u64>(encoded, max_bytes)
  try_to_decode<i8>(encoded, max_bytes)
  try_to_decode<i16>(encoded, max_bytes)
  try_to_decode<i32>(encoded, max_bytes)
  try_to_decode<Int>(encoded, max_bytes)
  try_to_decode<F32>(encoded, max_bytes)
  try_to_decode<F64>(encoded, max_bytes)
}

fn try_to_decode<T: Element>(encoded: [u8], max_bytes: Int) {
  values = bins.decode<T>(encoded, max_bytes) catch _ { return }
  if values.size * T.kind.size > max_bytes { panic("the result is within max_bytes") }
}

// A column that's split at its common key is joined up again from the bytes of its runs. It's
// only none for a column that isn't split.
pub fn through_runs(column: Raw) -> List<u64>? {
  claim if result is some(keys) { keys == column.all_keys() }

  key_size = KeySize(column.kind().size)
  split = try runs.split(column)
  (divisor, lengths) = split.encode()

  var keys = List<u64>()
  places = runs.decode(lengths, divisor, split.places.size, column.count()) else return keys
  Split { ..split, places }.join(key_size, (start, batch) => {
    invariant keys == column.all_keys()[..start]

    keys.append(unpacked(batch, key_size))
  })

  keys
}

fn unpacked(packed: [u8], size: KeySize) -> List<u64> {
  claim result.size == packed.size / size
    and every i, key in result { key == number_at(packed, i, size) }

  List.filled_by(packed.size / size, i => columns.load(packed, i, size))
}
