import ./unpacking { Keys }

fn encoded(keys: [u64], kind: Kind, block_bits: BlockBits = usual_block_bits) -> List<u8> {
  packed = keys.flat_map(key => copy key.le_bytes()[..kind.size])
  concat(write(columns.of_keys(packed, kind.size), block_bits).pieces())
}

fn decoded(bytes: [u8], kind: Kind) -> List<u64> {
  var input = cursor.new(bytes)
  chunk = Chunk.read(edit input, kind)
  var keys = List.filled(chunk.count, u64(0))
  chunk.decode(Keys { size: kind.size }, edit keys)
  keys
}

// Four keys in one class of one bin, which starts at 10 and has offsets of 2 bits. Their 8 bits all
// go to the first strand, and follow the six that count them.
const small: List<u8> = [4, 0, 17, 1, 255, 0, 10, 2, 7, 0b11_001000, 0b10_01_00, 0, 0, 0, 0, 0]

test "a chunk, worked by hand" {
  expect encoded([13, 10, 11, 12], :uint8) == small
  expect decoded(small, :uint8) == [13, 10, 11, 12]
}

test "decoding undoes encoding" (first: u64, rest: List<u64>) {
  keys = [first].list() + rest
  expect decoded(encoded(keys, :uint64), :uint64) == keys
}

test "sizes at the edges of a batch and of a block" {
  keys = List.filled_by(each(1024, 2048) + each(-1, 0, 1), i => u64(1) << (i * i % 61))
  expect decoded(encoded(keys, :uint64, 11), :uint64) == keys
}

test "extremes that the sample missed come back" {
  var keys = List.filled_by(20_000, i => u64(1000 + i % 16))
  (keys[7001], keys[13_001]) = (0, u64.max_value())
  expect decoded(encoded(keys, :uint64), :uint64) == keys
}

test "an impossible field is refused" {
  (at, byte) = each(
    (0, 0),    // no keys
    (0, 5),    // more keys than offsets
    (1, 5),    // more repeats than keys
    (2, 9),    // blocks that are too small
    (2, 23),   // or too large
    (3, 0),    // no classes
    (4, 254),  // weights that don't fill the table
    (5, 13),   // too many bins
    (7, 9),    // offsets that are wider than the keys
    (7, 0),    // offsets that are left over
    (8, 5),    // a stream that's cut short
    (8, 8),    // a stream that's longer than the input
  )
  var bytes = copy small
  bytes[at] = u8(byte)
  expect decoded(bytes, :uint8) fails Malformed { at: 0 }
}

test "a chunk can't have too many keys" {
  expect decoded(concat([[0x81, 0x80, 0x80, 2, 0, 22], small[3..]]), :uint8) fails Malformed {
    at: 0,
  }
}

test "a constant has no bins" {
  expect encoded(List.filled(100, 7), :uint16) == [100, 100, 7, 0]
  expect decoded([100, 100, 7, 0], :uint16) == List.filled(100, u64(7))
}

test "a nearly constant chunk comes back, with the others in several blocks" {
  common = each(0, 5000, u64.max_value())
  keys = List.filled_by(12_000, i => if i % 11 == 3 { u64(i * i % 9973) } else { common })
  bytes = encoded(keys, :uint64, 10)
  var input = cursor.new(bytes)
  expect Chunk.read(edit input, :uint64).common?.key == common
  expect decoded(bytes, :uint64) == keys
}

test "the survey is of the keys that are in bins" {
  expect write(columns.of_keys([13, 10, 11, 12], 1)).survey
    == Survey { count: 4, sample: [10, 11, 12, 13], bins: [Range { low: 10, high: 13, count: 4 }] }

  nearly_constant = [u8(13), 10, 11, 12].list() + List.filled(400, u8(99))
  expect write(columns.of_keys(nearly_constant, 1)).survey.sample == [10, 11, 12, 13]
}
