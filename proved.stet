// Claims about several calls, each on a function that makes them. Nothing else calls these.

import ./bins { Element }
import ./codec/blocks { Code }
import ./codec/columns { Raw }
import ./codec/grids { Grid }
import ./codec/joining { chunks_of, has_no_version1 }
import ./codec/keys { KeySize }
import ./codec/parting
import ./codec/ranges { Count }
import ./codec/runs { Split }
import ./codec/tables { index_size }
import ./codec/vectors { number_at, vector_size }

// A generic function is only proved for the types that it's given, so this gives it all of them.
pub fn decodes_any_bytes_as_any_type(encoded: [u8], max_bytes: Int) {
  claim never panics
  claim terminates

  try_to_decode<u8>(encoded, max_bytes)
  try_to_decode<u16>(encoded, max_bytes)
  try_to_decode<u32>(encoded, max_bytes)
  try_to_decode<u64>(encoded, max_bytes)
  try_to_decode<i8>(encoded, max_bytes)
  try_to_decode<i16>(encoded, max_bytes)
  try_to_decode<i32>(encoded, max_bytes)
  try_to_decode<Int>(encoded, max_bytes)
  try_to_decode<F32>(encoded, max_bytes)
  try_to_decode<F64>(encoded, max_bytes)
}

fn try_to_decode<T: Element>(encoded: [u8], max_bytes: Int) {
  values = bins.decode<T>(encoded, max_bytes) catch _ { return }
  if values.size * T.kind.size > max_bytes { panic("the result is within max_bytes") }
}

// A column that's split at its common key is joined up again from the bytes of its runs. It's
// only none for a column that isn't split.
pub fn through_runs(column: Raw) -> List<u64>? {
  claim if result is some(keys) { keys == column.all_keys() }

  key_size = KeySize(column.kind().size)
  split = try runs.split(column)
  (divisor, lengths) = split.encode()

  var keys = List<u64>()
  places = runs.decode(lengths, divisor, split.places.size, column.count()) else return keys
  Split { ..split, places }.join(key_size, (start, batch) => {
    invariant keys == column.all_keys()[..start]

    keys.append(unpacked(batch, key_size))
  })

  keys
}

// A column that's parted into ticks and strays is joined up again, whatever the grid.
pub fn through_grid(column: Raw, grid: Grid) -> List<u64> {
  require column.kind().size == grid.key_size
  claim result == column.all_keys()

  var keys = List<u64>()
  parting.split(column, grid).join((start, batch) => {
    invariant keys == column.all_keys()[..start]

    keys.append(unpacked(batch, grid.key_size))
  })

  keys
}

// A block's keys come back from its bytes, through the offsets, the strands and the entropy coder.
// That's so for any table, and any slots that name its bins.
pub fn through_block(
  column: Raw,
  code: Code,
  slots: [u8],
  label_of_slot: [u64],
  counts: [Count],
) -> List<u64> {
  require slots.size >= column.count().round_up(vector_size) * index_size(label_of_slot.size)
  proved require code.has_fair_widths()
  proved require blocks.are_labeled(slots, column.count(), label_of_slot, code.bins.size)
  claim result == column.all_keys()

  (head, writer) = blocks.Encoder(code, label_of_slot, counts).write(column, slots)
  block = head + writer.written()

  var keys = List<u64>()
  is_sound = blocks.Decoder(code).read(block, column.count(), (start, batch) => {
    invariant keys == column.all_keys()[..start]

    keys.append(unpacked(batch, code.key_size))
  })

  if is_sound { keys } else { [] }
}

// Joins some parts twice: with those in `middle` joined first, and all at once. Both have the same
// chunks, byte for byte. For parts in version 1, that's only tested.
pub fn joined_both_ways(before: [[u8]], middle: [[u8]], after: [[u8]]) -> (List<u8>, List<u8>)
    fails bins.JoinError {
  claim if succeeds and has_no_version1(before + middle + after) {
    chunks_of(result.0) == chunks_of(result.1)
  }

  stage = bins.join(middle)
  proof flat_map_join(before, [stage[..]], part => chunks_of(part))
  proof flat_map_join(before + middle, after, part => chunks_of(part))
  (bins.join(before + [stage[..]] + after), bins.join(before + middle + after))
}

fn unpacked(packed: [u8], size: KeySize) -> List<u64> {
  claim result.size == packed.size / size
    and every i, key in result { key == number_at(packed, i, size) }

  List.filled_by(packed.size / size, i => columns.load(packed, i, size))
}
