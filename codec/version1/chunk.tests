import ../unpacking { Keys }
import ./writing { write_chunk }

fn encoded(keys: [u64], kind: Kind) -> List<u8> {
  var out = List<u8>()
  packed = keys.flat_map(key => copy key.le_bytes()[..kind.size])
  write_chunk(columns.of_keys(packed, kind.size), edit out)
  out
}

fn decoded(bytes: [u8], kind: Kind) -> List<u64> {
  var input = cursor.new(bytes)
  chunk = Chunk.read(edit input, kind)
  var keys = List.filled(chunk.count, u64(0))
  chunk.decode(Keys { size: kind.size }, edit keys)
  keys
}

// Four keys in one bin, which starts at 10 and has offsets of 2 bits.
const small: List<u8> = [4, 0, 0, 0, 1, 0, 10, 2, 1, 0, 0, 0, 0, 0, 1, 0, 0, 0, 0b10_01_00_11]

test "a chunk, worked by hand" {
  expect encoded([13, 10, 11, 12], :uint8) == small
  expect decoded(small, :uint8) == [13, 10, 11, 12]
}

test "decoding undoes encoding" (first: u64, rest: List<u64>) {
  keys = [first].list() + rest
  expect decoded(encoded(keys, :uint64), :uint64) == keys
}

test "sizes at the edges of a batch" {
  keys = List.filled_by(each(batch_size - 1..=batch_size + 1), i => u64(1) << (i * i % 61))
  expect decoded(encoded(keys, :uint64), :uint64) == keys
}

test "an impossible field is refused" {
  (at, byte) = each(
    (0, 0),   // no keys
    (0, 5),   // more keys than offsets
    (3, 1),   // too many keys for a chunk
    (4, 0),   // no bins
    (7, 9),   // offsets that are wider than the keys
    (7, 0),   // offsets that are left over
    (8, 0),   // a weight of zero
    (8, 3),   // weights that don't fill a table
    (8, 2),   // states that are missing
    (14, 2),  // a stream that's longer than the input
  )
  var bytes = copy small
  bytes[at] = u8(byte)
  expect decoded(bytes, :uint8) fails Malformed { at: 0 }
}

test "a table with over eight states for each value is refused" {
  // Each has one seven, whose bin has all the states.
  eight: List<u8> = [1, 0, 0, 0, 1, 0, 7, 0, 8, 0, 2, 0, 0, 0, 0, 0, 0, 0, 0, 0]
  sixteen: List<u8> = [1, 0, 0, 0, 1, 0, 7, 0, 16, 0, 2, 0, 0, 0, 0, 0, 0, 0, 0, 0]
  expect decoded(eight, :uint8) == [7]
  expect decoded(sixteen, :uint8) fails Malformed { at: 0 }
}
