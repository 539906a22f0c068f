fn encoded(keys: [u64], kind: Kind) -> List<u8> {
  var out = List<u8>()
  write(keys, kind, edit out)
  out
}

fn decoded(bytes: [u8], kind: Kind) -> List<u64> {
  var input = cursor.new(bytes), keys = List<u64>()
  Chunk.read(edit input, kind).decode(batch => keys.extend(batch))
  keys
}

// Four keys in one bin, which starts at 10 and has offsets of 2 bits.
const small: List<u8> = [4, 0, 0, 0, 1, 0, 10, 2, 1, 0, 0, 0, 0, 0, 1, 0, 0, 0, 0b10_01_00_11]

test "a chunk, worked by hand" {
  expect encoded([13, 10, 11, 12], :uint8) == small
  expect decoded(small, :uint8) == [13, 10, 11, 12]
}

test "decoding undoes encoding" (first: u64, rest: List<u64>) {
  keys = [first].list() + rest
  expect decoded(encoded(keys, :uint64), :uint64) == keys
}

test "sizes at the edges of a batch" {
  keys = List.filled_by(each(batch_size - 1..=batch_size + 1), i => u64(1) << (i * i % 61))
  expect decoded(encoded(keys, :uint64), :uint64) == keys
}

test "extremes that the sample missed come back, and don't widen a busy bin" {
  var keys = List.filled_by(20_000, i => u64(1000 + i % 16))
  (keys[7001], keys[13_001]) = (0, u64.max_value())
  expect not sampling.propose_cuts(keys).any(cut => cut < 999 or cut > 1015)
  expect choose_bins(keys, :uint64).ranges.map(bin => (bin.low, bin.high))
    == [(0, 0), (1000, 1015), (u64.max_value(), u64.max_value())]
  expect decoded(encoded(keys, :uint64), :uint64) == keys
}

test "an impossible field is refused" {
  (at, byte) = each(
    (0, 0),   // no keys
    (0, 5),   // more keys than offsets
    (3, 1),   // too many keys for a chunk
    (4, 0),   // no bins
    (7, 9),   // offsets that are wider than the keys
    (7, 0),   // offsets that are left over
    (8, 0),   // a weight of zero
    (8, 3),   // weights that don't fill a table
    (8, 2),   // states that are missing
    (14, 2),  // a stream that's longer than the input
  )
  var bytes = copy small
  bytes[at] = u8(byte)
  expect decoded(bytes, :uint8) fails Malformed { at: 0 }
}
